// The first step shows the normal day, on which she checks the classes that are affected.
import icons { Icon }
import ../rules/clock { spoken }
import ../rules/day { Party }
import ../rules/school { Grade, Room, Sitting }
import ../state
import ./discard

fn set_checked(party: Party, is_checked: Bool) {
  if is_checked { state.add(party) } else { discard.request(:uncheck(party)) }
}

pub view ClassPicker() {
  <div class="sittings">
    for sitting in Sitting.all {
      grades = Grade.all.filter(grade => grade.sitting == sitting)
      if grades.is_empty() { continue }
      <section class="sitting">
        <h3 class="caps">"{spoken(sitting.starts)} " <span class="muted">{sitting.label}</span></h3>
        for grade in grades { <GradePicker grade={grade}/> }
      </section>
    }
  </div>
}

view GradePicker(grade: Grade) {
  live is_checked = grade.rooms().all(room => state.day.is_affected(room))

  <div class="grade">
    <label class="whole-grade">
      <input type="checkbox" checked={@is_checked} on.change={set_checked(:grade(grade), checked)}/>
      {grade.label}
    </label>
    for room in grade.rooms() { <RoomTile room={room}/> }
  </div>
}

view RoomTile(room: Room) {
  <label class="tile">
    <input
      type="checkbox"
      aria-label="{room.label}, {room.teacher}"
      checked={state.day.is_affected(room)}
      on.change={set_checked(:room(room), checked)}
    />
    <strong>{room.label}</strong>
    <small class="size">"{room.enrolled} children"</small>
    <span>{room.teacher}</span>
    if not room.pupils().is_empty() {
      <small class="allergies">
        <Icon name={icons.diamond}/>
        {room.pupils().size.with_noun("allergy meal", "allergy meals")}
      </small>
    }
  </label>
}
