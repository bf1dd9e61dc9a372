// What a cook should know before starting: what's different today, and what needs care.
import icons { Icon }
import ../rules/answers { Place }
import ../rules/clock { spoken }
import ../rules/day { Day, Party }
import ../rules/order { Order }
import ../rules/plan { Plan, stays_of }
import ../rules/stay { Stay }
import ../steps
import ../wording { crowding, has_sacks, listed, party_name, place_name, stay_name }

// If a party ends up at its usual sitting, all that can be different is how many it orders.
fn difference(party: Party, place: Place, plan: Plan) -> Text {
  orders = plan.orders_of(party)
  if place != :cafeteria(party.usual_sitting()) { return place_name(place, orders) }
  meals = orders.sum(order => order.meals())
  usual = party.rooms().sum(room => room.enrolled - room.from_home)
  if meals == usual {
    "Usual sitting"
  } else {
    "Usual sitting, with {meals} hot in place of {usual}"
  }
}

// The ways that an unfinished form can be counted, in the order that the notice lists them.
table Counted | words: Str {
  sacks       | "as sacks"
  no_meal     | "as needing no meal"
  hot         | "at their usual sitting"
}

fn how_counted(place: Place, orders: [Order]) -> Counted {
  if place is :cafeteria(_) { :hot } else if has_sacks(orders) { :sacks } else { :no_meal }
}

// Says where the sheet has put each party whose form is unfinished. Those with children who stay
// come first, one by one, and the others are grouped.
fn where_counted(day: Day, plan: Plan) -> Text {
  var phrases = List<Text>(), groups = Map<Counted, List<Text>>()
  for party in day.unfinished() {
    (place, orders) = (day.place(party.first_room()), plan.orders_of(party))
    (counted, stays) = (how_counted(place, orders), stays_of(orders))
    if stays.is_empty() {
      groups.get_or_insert(counted, []).push(party_name(party))
      continue
    }

    // If some stay and the rest eat hot, that's at a later sitting than their usual one.
    rest = if place is :cafeteria(it) {
      "at the {spoken(it.starts)} sitting"
    } else {
      Text(counted.words)
    }

    phrases.append(stays.map(where_staying))
    phrases.push("the rest of {party_name(party)} {rest}")
  }

  for counted in Counted.all {
    if groups.get(counted) is some(names) { phrases.push("{listed(names)} {counted.words}") }
  }

  phrases.join(", and ")
}

fn where_staying(stay: Stay) -> Text {
  whose = if stay.host is none { "their usual" } else { "the" }
  "{stay_name(stay)} as staying to eat hot at {whose} {spoken(stay.sitting.starts)} sitting"
}

pub view Preface(day: Day, plan: Plan) {
  <dl class="changes">
    for party in day.parties() key party.first_room() {
      place = day.answered_place(party) else continue
      staying = stays_of(plan.orders_of(party)).map(stay_name)
      <div>
        <dt class="caps">{party_name(party)}</dt>
        <dd>{difference(party, place, plan)}</dd>
        if not staying.is_empty() { <dd>"Staying at school: {listed(staying)}"</dd> }
      </div>
    }
  </dl>
  if day.parties().is_empty() {
    <Notice title="Note">"No classes are checked, so this is a normal day."</Notice>
  }
  if not day.unfinished().is_empty() {
    <Notice title="Draft" is_warning={true}>
      "Answers are missing for {listed(day.unfinished().map(party_name))}. "
      "For now, this sheet counts {where_counted(day, plan)}. "
      <button class="link" on.click={steps.go_to(:questions)}>"Finish the questions"</button>
    </Notice>
  }
  for service in plan.services if service.is_crowded() {
    <Notice title="Caution" is_warning={true}>{crowding(service)}</Notice>
  }

  skipped = plan.pupils_without_meals().map(pupil => "{pupil.label} ({pupil.room.label})")

  if not skipped.is_empty() {
    <Notice title="Note">"No allergy meal is needed for {listed(skipped)}."</Notice>
  }
}

view Notice(title: Str, is_warning: Bool = false, children: view()) {
  <div class="notice" class.is-warning={is_warning}>
    <b class="caps">
      <Icon name={if is_warning { icons.triangle_alert } else { icons.info }}/>{title}
    </b>
    <p>children()</p>
  </div>
}
