// A card's question on who stays at school while the class is on a trip, and which class they join.
import ../rules/clock { spoken }
import ../rules/day { Obstacle, Party }
import ../rules/head_count { HeadCount }
import ../rules/plan { stays_of }
import ../rules/school { Room }
import ../state
import ../wording { listed, stay_name }
import ./folds { Fold, NumberPicker, PupilRow, RoomPanel }

pub view WhoStays(party: Party) {
  live stays = stays_of(state.plan.orders_of(party))

  // It's open if she comes back to finish it, and doesn't fold as she answers.
  var starts_open = @stays.any(stay => stay.host is none)

  <Fold
    class="staying"
    open={@starts_open}
    title="Staying at school"
    answer={if @stays.is_empty() { "nobody" } else { listed(@stays.map(stay_name)) }}
  >
    for room in party.rooms() { <RoomStay count={state.day.head_count(room)}/> }
  </Fold>
  for stay in @stays if stay.host is none {
    <p class="problem" role="alert">
      "{why_no_host(stay.room)} For now, they're counted at {spoken(stay.sitting.starts)}."
    </p>
  }
}

fn why_no_host(room: Room) -> Text {
  children = "the children who stay from {room.label}"
  chosen = state.day.head_count(room).host
  if chosen is some(host) and state.day.obstacle_to_hosting(host) is some(obstacle) {
    "{explain(obstacle, host)}, so it can't host. Choose another class for {children}."
  } else {
    "Choose a class for {children}."
  }
}

table explain(obstacle: Obstacle, host: Room) -> Text {
  :has_trip         | _ => "{host.label} has a field trip"
  :has_no_lunch     | _ => "{host.label} has “No lunch”"
  :nobody_at_school | _ => "Nobody in {host.label} is at school"
}

view RoomStay(count: HeadCount) {
  room = count.room
  pupils = count.pupils_marked(:needs_meal)

  <RoomPanel heading="Who stays from {room.label}?">
    <p>"Count only children who need a meal."</p>
    for pupil in pupils {
      <PupilRow pupil={pupil}>
        <input
          type="checkbox"
          aria-label="{pupil.label} stays"
          checked={count.is_staying(pupil)}
          on.change={state.recount(pupil.room, :stays(pupil, checked))}
        />
      </PupilRow>
    }
    <NumberPicker
      label={if pupils.is_empty() { "Children staying" } else { "Others staying" }}
      room={room}
      number={count.others_staying()}
      most={count.regular_meals()}
      on.pick={state.recount(room, :others_staying(value))}
    />
    if state.day.has_anyone_staying(room) { <HostPicker room={room} chosen={count.host}/> }
  </RoomPanel>
}

// A host that can no longer host stays in the list, so that she sees what she chose.
view HostPicker(room: Room, chosen: Room?) {
  <label>
    "Which class do they join?"
    <select
      class="host"
      aria-label="Which class do they join from {room.label}?"
      value={chosen?.name else ""}
      on.change={state.recount(room, :host(Room.from_name(value)))}
    >
      <option value="">"None chosen"</option>
      for host in Room.all if state.day.can_host(host) or chosen == host {
        <option value={host.name} disabled={not state.day.can_host(host)}>
          "{host.label}, {host.teacher}"
        </option>
      }
    </select>
  </label>
}
