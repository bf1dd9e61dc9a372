// What a cook should know before starting: what's different today, and what needs care.
import icons { Icon }
import ../rules/answers { Place }
import ../rules/clock { spoken }
import ../rules/day { Day, Party }
import ../rules/order { Order }
import ../rules/plan { Plan, stays_of }
import ../rules/stay { Stay }
import ../steps
import ../wording { crowding, has_sacks, listed, party_name, place_name, stay_name }

// If a party ends up at its usual sitting, all that can be different is how many it orders.
fn difference(party: Party, place: Place, plan: Plan) -> Text {
  orders = plan.orders_of(party)
  if place != :cafeteria(party.usual_sitting()) { return place_name(place, orders) }
  meals = orders.sum(order => order.meals())
  usual = party.rooms().sum(room => room.enrolled - room.from_home)
  if meals == usual {
    "Usual sitting"
  } else {
    "Usual sitting, with {meals} hot in place of {usual}"
  }
}

// Says where the sheet has put each party whose form is unfinished, and those who stay behind.
fn where_counted(day: Day, plan: Plan) -> Text {
  var phrases = List<Text>()
  var with_sacks = List<Text>(), with_no_meal = List<Text>(), as_usual = List<Text>()
  for party in day.unfinished() {
    (place, orders) = (day.place(party.first_room()), plan.orders_of(party))
    stays = stays_of(orders)
    if not stays.is_empty() {
      phrases.append(stays.map(where_staying))
      phrases.push("the rest of {party_name(party)} {where_going(place, orders)}")
    } else if place is :bus(_) {
      edit names = if has_sacks(orders) { with_sacks } else { with_no_meal }
      names.push(party_name(party))
    } else {
      as_usual.push(party_name(party))
    }
  }

  if not with_sacks.is_empty() { phrases.push("{listed(with_sacks)} as sacks") }
  if not with_no_meal.is_empty() { phrases.push("{listed(with_no_meal)} as needing no meal") }
  if not as_usual.is_empty() { phrases.push("{listed(as_usual)} at their usual sitting") }
  phrases.join(", and ")
}

fn where_staying(stay: Stay) -> Text {
  whose = if stay.host is none { "their usual" } else { "the" }
  "{stay_name(stay)} as staying to eat hot at {whose} {spoken(stay.sitting.starts)} sitting"
}

fn where_going(place: Place, orders: [Order]) -> Text {
  if place is :cafeteria(sitting) { return "at the {spoken(sitting.starts)} sitting" }
  if has_sacks(orders) { "as sacks" } else { "as needing no meal" }
}

pub view Preface(day: Day, plan: Plan) {
  <dl class="changes">
    for party in day.parties() key party.first_room() {
      place = day.answers(party)?.place(party.usual_sitting()) else continue
      staying = stays_of(plan.orders_of(party)).map(stay_name)
      <div>
        <dt class="caps">{party_name(party)}</dt>
        <dd>{difference(party, place, plan)}</dd>
        if not staying.is_empty() { <dd>"Staying at school: {listed(staying)}"</dd> }
      </div>
    }
  </dl>
  if day.parties().is_empty() {
    <Notice title="Note">"No classes are checked, so this is a normal day."</Notice>
  }
  if not day.unfinished().is_empty() {
    <Notice title="Draft" is_warning={true}>
      "Answers are missing for {listed(day.unfinished().map(party_name))}. "
      "For now, this sheet counts {where_counted(day, plan)}. "
      <button class="link" on.click={steps.go_to(:questions)}>"Finish the questions"</button>
    </Notice>
  }
  for service in plan.services if service.is_crowded() {
    <Notice title="Caution" is_warning={true}>{crowding(service)}</Notice>
  }

  skipped = plan.pupils_without_meals().map(pupil => "{pupil.label} ({pupil.room.label})")

  if not skipped.is_empty() {
    <Notice title="Note">"No allergy meal is needed for {listed(skipped)}."</Notice>
  }
}

view Notice(title: Str, is_warning: Bool = false, children: view()) {
  <div class="notice" class.is-warning={is_warning}>
    <b class="caps">
      <Icon name={if is_warning { icons.triangle_alert } else { icons.info }}/>{title}
    </b>
    <p>children()</p>
  </div>
}
