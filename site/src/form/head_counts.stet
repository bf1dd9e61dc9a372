// A card's last questions, which she can skip: who is absent, who brings their own lunch, and who
// stays behind from a trip.
import ../rules/clock { spoken }
import ../rules/day { Obstacle, Party }
import ../rules/head_count { Attendance, HeadCount }
import ../rules/plan { stays_of }
import ../rules/school { Pupil, Room }
import ../state
import ../wording { listed, stay_name }

table describe(attendance: Attendance) -> Str {
  :needs_meal => "Needs a meal"
  :from_home  => "Brings lunch"
  :absent     => "Absent"
}

pub view HeadCounts(rooms: [Room], starts_open: Bool) {
  live counts = rooms.map(room => state.day.head_count(room))

  <details key={starts_open} open={starts_open}>
    <summary>
      absent = @counts.sum(count => count.all_absent())
      from_home = @counts.sum(count => count.all_from_home())
      <span><b>"Head count:"</b> " {absent} absent, {from_home} bringing lunch"</span>
    </summary>
    <div class="rooms">
      for count in @counts key count.room { <RoomCount count={count}/> }
    </div>
  </details>
}

view RoomCount(count: HeadCount) {
  room = count.room

  <div class="room">
    <h4 class="caps">"{room.label}, {room.enrolled} children"</h4>
    for pupil in room.pupils() {
      <PupilAttendance pupil={pupil} attendance={count.attendance(pupil)}/>
    }
    if not room.pupils().is_empty() { <p>"Of the other {room.without_allergies()}:"</p> }
    <NumberPicker
      label="Absent"
      room={room}
      number={count.absent}
      most={room.without_allergies()}
      on.pick={state.recount(room, :absent(value))}
    />
    <NumberPicker
      label="Bringing lunch"
      room={room}
      number={count.from_home()}
      most={room.without_allergies() - count.absent}
      on.pick={state.recount(room, :from_home(value))}
    />
    <EveryoneBringsLunch count={count}/>
  </div>
}

// The button leaves the allergy meals alone, which she wouldn't guess from "everyone".
view EveryoneBringsLunch(count: HeadCount) {
  room = count.room
  names = count.pupils_marked(:needs_meal).map(pupil => Text(pupil.label))

  <button
    aria-label="Everyone brings lunch in {room.label}"
    aria-describedby={if names.is_empty() { none } else { "kept-meals-{room.name}" }}
    on.click={state.recount(room, :all_from_home)}
  >
    "Everyone brings lunch"
  </button>
  if not names.is_empty() {
    <p id="kept-meals-{room.name}" class="pupil">
      "The kitchen still feeds {listed(names)} unless you say otherwise by name."
    </p>
  }
}

view PupilAttendance(pupil: Pupil, attendance: Attendance) {
  <label>
    <PupilName pupil={pupil}/>
    <select
      aria-label={pupil.label}
      value={attendance}
      on.change={state.recount(pupil.room, :attendance(pupil, value))}
    >
      for choice in Attendance.all { <option value={choice.name}>{describe(choice)}</option> }
    </select>
  </label>
}

pub view WhoStays(party: Party) {
  live stays = stays_of(state.plan.orders_of(party))

  // It's open if she comes back to finish it, and doesn't fold as she answers.
  var starts_open = @stays.any(stay => stay.host is none)

  <details class="staying" open={@starts_open}>
    <summary>
      names = @stays.map(stay_name)
      <span>
        <b>"Staying at school:"</b> if names.is_empty() { " nobody" } else { " {listed(names)}" }
      </span>
    </summary>
    <div class="rooms">
      for room in party.rooms() { <RoomStay count={state.day.head_count(room)}/> }
    </div>
  </details>
  for stay in @stays if stay.host is none {
    <p class="problem" role="alert">
      "{why_no_host(stay.room)} For now, they're counted at {spoken(stay.sitting.starts)}."
    </p>
  }
}

fn why_no_host(room: Room) -> Text {
  children = "the children who stay from {room.label}"
  chosen = state.day.head_count(room).host
  if chosen is some(host) and state.day.obstacle_to_hosting(host) is some(obstacle) {
    "{explain(obstacle, host)}, so it can't host. Choose another class for {children}."
  } else {
    "Choose a class for {children}."
  }
}

table explain(obstacle: Obstacle, host: Room) -> Text {
  :has_trip         | _ => "{host.label} has a field trip"
  :has_no_lunch     | _ => "{host.label} has “No lunch”"
  :nobody_at_school | _ => "Nobody in {host.label} is at school"
}

view RoomStay(count: HeadCount) {
  room = count.room
  pupils = count.pupils_marked(:needs_meal)

  <div class="room">
    <h4 class="caps">"Who stays from {room.label}?"</h4>
    <p>"Count only children who need a meal."</p>
    for pupil in pupils {
      <label>
        <PupilName pupil={pupil}/>
        <input
          type="checkbox"
          aria-label="{pupil.label} stays"
          checked={count.is_staying(pupil)}
          on.change={state.recount(pupil.room, :stays(pupil, checked))}
        />
      </label>
    }
    <NumberPicker
      label={if pupils.is_empty() { "Children staying" } else { "Others staying" }}
      room={room}
      number={count.others_staying()}
      most={count.regular_meals()}
      on.pick={state.recount(room, :others_staying(value))}
    />
    if state.day.has_anyone_staying(room) { <HostPicker room={room} chosen={count.host}/> }
  </div>
}

// A host that can no longer host stays in the list, so that she sees what she chose.
view HostPicker(room: Room, chosen: Room?) {
  <label>
    "Which class do they join?"
    <select
      class="host"
      aria-label="Which class do they join from {room.label}?"
      value={chosen?.name else ""}
      on.change={state.recount(room, :host(Room.from_name(value)))}
    >
      <option value="">"None chosen"</option>
      for host in Room.all if state.day.can_host(host) or chosen == host {
        <option value={host.name} disabled={not state.day.can_host(host)}>
          "{host.label}, {host.teacher}"
        </option>
      }
    </select>
  </label>
}

view PupilName(pupil: Pupil) {
  <span class="pupil">"◆ {pupil.label} " <small>{pupil.diet.label}</small></span>
}

// A list only offers the numbers that are possible, so there's nothing to mistype.
view NumberPicker(label: Str, room: Room, number: Int, most: Int, on.pick: Int) {
  <label>
    {label}
    <select aria-label="{label} in {room.label}" value={number} on.change={on.pick(value)}>
      for choice in 0..=most { <option value="{choice}">"{choice}"</option> }
    </select>
  </label>
}
