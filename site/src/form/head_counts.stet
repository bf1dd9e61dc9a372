// A card's last question, which she can skip: who is absent, and who brings their own lunch.
import ../rules/head_count { Attendance, HeadCount }
import ../rules/school { Pupil, Room }
import ../state

table describe(attendance: Attendance) -> Str {
  :needs_meal => "Needs a meal"
  :from_home  => "Brings lunch"
  :absent     => "Absent"
}

pub view HeadCounts(rooms: [Room], starts_open: Bool) {
  live counts = rooms.map(room => state.day.head_count(room))

  <details key={starts_open} open={starts_open}>
    <summary>
      absent = @counts.sum(count => count.all_absent())
      from_home = @counts.sum(count => count.all_from_home())
      <span><b>"Head count:"</b> " {absent} absent, {from_home} bringing lunch"</span>
    </summary>
    <div class="rooms">
      for count in @counts key count.room { <RoomCount count={count}/> }
    </div>
  </details>
}

view RoomCount(count: HeadCount) {
  room = count.room

  <div class="room">
    <h4 class="caps">"{room.label}, {room.enrolled} children"</h4>
    for pupil in room.pupils() {
      <PupilAttendance pupil={pupil} attendance={count.attendance(pupil)}/>
    }
    if not room.pupils().is_empty() { <p>"Of the other {room.without_allergies()}:"</p> }
    <NumberPicker
      label="Absent"
      room={room}
      number={count.absent}
      most={room.without_allergies()}
      on.pick={state.set_absent(room, value)}
    />
    <NumberPicker
      label="Bringing lunch"
      room={room}
      number={count.from_home()}
      most={room.without_allergies() - count.absent}
      on.pick={state.set_from_home(room, value)}
    />
  </div>
}

view PupilAttendance(pupil: Pupil, attendance: Attendance) {
  <label>
    <span class="pupil">"◆ {pupil.label} " <small>{pupil.diet.label}</small></span>
    <select aria-label={pupil.label} value={attendance} on.change={state.mark(pupil, value)}>
      for choice in Attendance.all { <option value={choice.name}>{describe(choice)}</option> }
    </select>
  </label>
}

// A list only offers the numbers that are possible, so there's nothing to mistype.
view NumberPicker(label: Str, room: Room, number: Int, most: Int, on.pick: Int) {
  <label>
    {label}
    <select aria-label="{label} in {room.label}" value={number} on.change={on.pick(value)}>
      for choice in 0..=most { <option value="{choice}">"{choice}"</option> }
    </select>
  </label>
}
