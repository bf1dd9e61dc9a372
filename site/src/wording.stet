// Phrases that both the form and the kitchen sheet use.
import ./rules/answers { Place }
import ./rules/clock { spoken }
import ./rules/day { Party }
import ./rules/order { Order }
import ./rules/plan { Service }
import ./rules/school
import ./rules/stay { Stay }

pub fn party_name(party: Party) -> Text {
  match party {
    :grade(grade) => grade.label
    :room(room) => "Class {room.label}"
  }
}

pub fn has_sacks(orders: [Order]) -> Bool { orders.any(order => order.sacks() > 0) }

// `orders` are those of the classes that are at this place.
pub fn place_name(place: Place, orders: [Order]) -> Text {
  trays = orders.sum(order => order.allergy_meals.size)
  match place {
    :cafeteria(sitting) => "{sitting.label}, {spoken(sitting.starts)}"
    :bus(_) if not has_sacks(orders) => "No sacks needed"
    :bus(bus) if bus.leaves is some(leaves) => "Sacks on the {spoken(leaves)} bus"
    :bus(_) => "Sacks, bus time missing"
    :away if trays > 0 =>
      "Only {trays.with_noun("allergy tray", "allergy trays")}, to the classroom"
    :away => "No lunch here"
  }
}

pub fn with_host(stay: Stay) -> Text {
  if stay.host is some(host) { "with {host.label}" } else { "with no host" }
}

pub fn stay_name(stay: Stay) -> Text {
  "{stay.meals().with_noun("child", "children")} from {stay.room.label} ({with_host(stay)})"
}

// Tells whoever has the cooler which meals not to look for.
pub fn left_behind(stay: Stay) -> Text {
  meals = "{stay.meals().with_noun("meal stays", "meals stay")} at school"
  if stay.allergy_meals.is_empty() { return "{meals}." }
  names = listed(stay.allergy_meals.map(pupil => "{pupil.label}'s"))
  if stay.regular_meals == 0 { "{meals}: {names}." } else { "{meals}, among them {names}." }
}

pub fn crowding(service: Service) -> Text {
  starts = spoken(service.sitting.starts)
  "The {starts} sitting has {service.seated()} children for {school.seats} seats."
}

// Joins names as a sentence does.
pub fn listed(names: [Text]) -> Text {
  if names.size <= 1 { return names.join("") }
  "{names[..names.size - 1].join(", ")} and {names[names.size - 1]}"
}

expect listed(["2A"]) == "2A"
expect listed(["2A", "2B", "3A"]) == "2A, 2B and 3A"
