// Phrases that both the form and the kitchen sheet use.
import ./rules/answers { Place }
import ./rules/clock { Time, spoken }
import ./rules/day { Party }
import ./rules/order { Order }
import ./rules/plan { Service }
import ./rules/school
import ./rules/stay { Stay }

pub fn party_name(party: Party) -> Text {
  match party {
    :grade(grade) => grade.label
    :room(room) => "Class {room.label}"
  }
}

// Where a bus is named: in a lane of the board, a cooler's job, its tag, or a class's place.
pub type Mention = lane | job | tag | place

// `leaves` is none while the departure is missing or refused.
pub table bus_name(mention: Mention, leaves: Time?) -> Text {
  :lane         | some(time) => "Bus at {spoken(time)}"
  :job          | some(time) => "for the {spoken(time)} bus"
  :tag          | some(time) => "{spoken(time)} bus"
  :place        | some(time) => "Sacks on the {spoken(time)} bus"
  :lane or :tag | none       => "Bus time missing"
  :job          | none       => "bus time missing"
  :place        | none       => "Sacks, bus time missing"
}

pub fn has_sacks(orders: [Order]) -> Bool { orders.any(order => order.sacks() > 0) }

// `orders` are those of the classes that are at this place.
pub fn place_name(place: Place, orders: [Order]) -> Text {
  trays = orders.sum(order => order.allergy_meals.size)
  match place {
    :cafeteria(sitting) => "{sitting.label}, {spoken(sitting.starts)}"
    :bus(bus) if has_sacks(orders) => bus_name(:place, bus.leaves)
    :bus(_) => "No sacks needed"
    :away if trays > 0 =>
      "Only {trays.with_noun("allergy tray", "allergy trays")}, to the classroom"
    :away => "No lunch here"
  }
}

pub fn with_host(stay: Stay) -> Text {
  if stay.host is some(host) { "with {host.label}" } else { "with no host" }
}

pub fn stay_name(stay: Stay) -> Text {
  "{stay.meals().with_noun("child", "children")} from {stay.room.label} ({with_host(stay)})"
}

// Tells whoever has the cooler which meals not to look for.
pub fn left_behind(stay: Stay) -> Text {
  meals = "{stay.meals().with_noun("meal stays", "meals stay")} at school"
  if stay.allergy_meals.is_empty() { return "{meals}." }
  names = listed(stay.allergy_meals.map(pupil => "{pupil.label}'s"))
  if stay.regular_meals == 0 { "{meals}: {names}." } else { "{meals}, among them {names}." }
}

pub fn crowding(service: Service) -> Text {
  starts = spoken(service.sitting.starts)
  "The {starts} sitting has {service.seated()} children for {school.seats} seats."
}

// Joins names as a sentence does.
pub fn listed(names: [Text]) -> Text {
  if names.size <= 1 { return names.join("") }
  "{names[..names.size - 1].join(", ")} and {names[names.size - 1]}"
}

expect listed(["2A"]) == "2A"
expect listed(["2A", "2B", "3A"]) == "2A, 2B and 3A"
