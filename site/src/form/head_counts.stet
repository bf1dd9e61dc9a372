// A card's question on who is absent, and who brings their own lunch.
import ../rules/head_count { Attendance, HeadCount }
import ../rules/school { Pupil, Room }
import ../state
import ../wording { listed }
import ./folds { Fold, NumberPicker, PupilRow, RoomPanel }

table describe(attendance: Attendance) -> Str {
  :needs_meal => "Needs a meal"
  :from_home  => "Brings lunch"
  :absent     => "Absent"
}

pub view HeadCounts(rooms: [Room], starts_open: Bool) {
  live counts = rooms.map(room => state.day.head_count(room))
  absent = @counts.sum(count => count.all_absent())
  from_home = @counts.sum(count => count.all_from_home())

  <Fold
    key={starts_open}
    open={starts_open}
    title="Head count"
    answer="{absent} absent, {from_home} bringing lunch"
  >
    for count in @counts key count.room { <RoomCount count={count}/> }
  </Fold>
}

view RoomCount(count: HeadCount) {
  room = count.room

  <RoomPanel heading="{room.label}, {room.enrolled} children">
    for pupil in room.pupils() {
      <PupilAttendance pupil={pupil} attendance={count.attendance(pupil)}/>
    }
    if not room.pupils().is_empty() { <p>"Of the other {room.without_allergies()}:"</p> }
    <NumberPicker
      label="Absent"
      room={room}
      number={count.absent}
      most={room.without_allergies()}
      on.pick={state.recount(room, :absent(value))}
    />
    <NumberPicker
      label="Bringing lunch"
      room={room}
      number={count.from_home()}
      most={room.without_allergies() - count.absent}
      on.pick={state.recount(room, :from_home(value))}
    />
    <EveryoneBringsLunch count={count}/>
  </RoomPanel>
}

// The button leaves the allergy meals alone, which she wouldn't guess from "everyone".
view EveryoneBringsLunch(count: HeadCount) {
  room = count.room
  names = count.pupils_marked(:needs_meal).map(pupil => Text(pupil.label))

  <button
    aria-label="Everyone brings lunch in {room.label}"
    aria-describedby={if names.is_empty() { none } else { "kept-meals-{room.name}" }}
    on.click={state.recount(room, :all_from_home)}
  >
    "Everyone brings lunch"
  </button>
  if not names.is_empty() {
    <p id="kept-meals-{room.name}" class="kept-meals">
      "The kitchen still feeds {listed(names)} unless you say otherwise by name."
    </p>
  }
}

view PupilAttendance(pupil: Pupil, attendance: Attendance) {
  <PupilRow pupil={pupil}>
    <select
      aria-label={pupil.label}
      value={attendance}
      on.change={state.recount(pupil.room, :attendance(pupil, value))}
    >
      for choice in Attendance.all { <option value={choice.name}>{describe(choice)}</option> }
    </select>
  </PupilRow>
}
