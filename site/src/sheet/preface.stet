// What a cook should know before starting: what's different today, and what needs care.
import icons { Icon }
import ../rules/answers { Place }
import ../rules/day { Day, Party }
import ../rules/plan { Plan }
import ../steps
import ../wording { crowding, listed, party_name, place_name }

// If a party ends up at its usual sitting, all that can be different is how many it orders.
fn difference(party: Party, place: Place, plan: Plan) -> Text {
  orders = plan.orders_of(party)
  if place != :cafeteria(party.usual_sitting()) { return place_name(place, orders) }
  meals = orders.sum(order => order.meals())
  usual = party.rooms().sum(room => room.enrolled - room.from_home)
  if meals == usual {
    "Usual sitting"
  } else {
    "Usual sitting, with {meals} hot in place of {usual}"
  }
}

// Says where the sheet has put each party whose form is unfinished.
fn where_counted(day: Day) -> Text {
  var with_sacks = List<Text>(), as_usual = List<Text>()
  for party in day.unfinished() {
    edit names = if day.place(party.first_room()) is :bus(_) { with_sacks } else { as_usual }
    names.push(party_name(party))
  }

  var phrases = List<Text>()
  if not with_sacks.is_empty() { phrases.push("{listed(with_sacks)} as sacks") }
  if not as_usual.is_empty() { phrases.push("{listed(as_usual)} at their usual sitting") }
  phrases.join(", and ")
}

pub view Preface(day: Day, plan: Plan) {
  <dl class="changes">
    for party in day.parties() key party.first_room() {
      place = day.answers(party)?.place(party.usual_sitting()) else continue
      <div><dt class="caps">{party_name(party)}</dt><dd>{difference(party, place, plan)}</dd></div>
    }
  </dl>
  if day.parties().is_empty() {
    <Notice title="Note">"No classes are checked, so this is a normal day."</Notice>
  }
  if not day.unfinished().is_empty() {
    <Notice title="Draft" is_warning={true}>
      "Answers are missing for {listed(day.unfinished().map(party_name))}. "
      "For now, this sheet counts {where_counted(day)}. "
      <button class="link" on.click={steps.go_to(:questions)}>"Finish the questions"</button>
    </Notice>
  }
  for service in plan.services if service.is_crowded() {
    <Notice title="Caution" is_warning={true}>{crowding(service)}</Notice>
  }

  skipped = plan.pupils_without_meals().map(pupil => "{pupil.label} ({pupil.room.label})")

  if not skipped.is_empty() {
    <Notice title="Note">"No allergy meal is needed for {listed(skipped)}."</Notice>
  }
}

view Notice(title: Str, is_warning: Bool = false, children: view()) {
  <div class="notice" class.is-warning={is_warning}>
    <b class="caps">
      <Icon name={if is_warning { icons.triangle_alert } else { icons.info }}/>{title}
    </b>
    <p>children()</p>
  </div>
}
