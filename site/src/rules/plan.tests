import ./answers { Answers }
import ./clock { Time, at }
import ./head_count { Attendance }

fn sack_trip(leaves: Time) -> Answers {
  Answers { reason: :trip, back: at(14, 0), late_lunch: :sacks, leaves }
}

fn day_with(forms: [(Room, Answers)]) -> Day {
  var day = Day.normal()
  for (room, given) in forms {
    day.add(room)
    day.split(room.grade)
    day.set_answers(:room(room), given)
  }

  day
}

test "the normal day" {
  plan = Plan(Day.normal())
  expect (plan.hot(), plan.sacks(), plan.no_meal()) == (221, 0, 63)
  expect plan.services.map(service => service.meals) == [63, 78, 80, 0]
  expect plan.services.map(service => service.seated()) == [82, 96, 106, 0]
}

test "allergy meals take no portion from the pans" {
  middle = Plan(Day.normal()).services[1]
  expect middle.allergy_meals == [:felix, :maya, :jonah, :priya]
  batches = [middle.batch(:ziti), middle.batch(:green_beans)]
  expect batches.map(it => (it.portions, it.pans, it.spare)) == [(74, 4, 22), (74, 2, 6)]
}

test "coolers are in order of departure, each with its own class's allergy meals" {
  plan = Plan(day_with([(:three_a, sack_trip(at(9, 30))), (:three_b, sack_trip(at(8, 15)))]))
  expect plan.coolers.map(it => (it.bus.leaves, it.order.regular_meals, it.order.allergy_meals))
    == [(at(8, 15), 16, [:jonah, :priya]), (at(9, 30), 20, [:maya])]
  expect plan.services[1].allergy_meals == [:felix]
}

test "a class that needs no lunch gets only its allergy meal, and no seats" {
  plan = Plan(day_with([(:five_a, Answers { reason: :no_lunch })]))
  expect (plan.hot(), plan.sacks(), plan.no_meal()) == (200, 0, 84)
  expect plan.services[2].allergy_meals == [:oscar, :wren] and plan.services[2].seated() == 78
}

test "children who stay take their portions, trays and seats to their host's sitting" {
  noon_trip = Answers { reason: :trip, back: at(12, 0), late_lunch: :later(:noon) }
  var day = day_with([(:three_b, noon_trip)])
  day.recount(:three_b, :stays(:jonah, true))
  day.recount(:three_b, :others_staying(2))
  day.recount(:three_b, :host(:ka))

  services = Plan(day).services
  expect services.map(it => (it.meals, it.batch(:ziti).portions, it.seated()))
    == [(66, 63, 85), (60, 58, 72), (95, 92, 127), (0, 0, 0)]
  expect services[0].allergy_meals == [:theo, :amara, :jonah]
  expect services[2].allergy_meals == [:priya, :oscar, :wren]
}

test "an allergy meal is made once if it's needed, and otherwise never" (
  forms: List<(Room, Answers)>,
  on_trips: List<Room>,
  pupil: Pupil,
  attendance: Attendance,
  wants_tray: Bool,
  stays: Bool,
  others_staying: u8,
  host: Room?,
) {
  var day = day_with(forms + on_trips.map(room => (room, sack_trip(at(9, 0)))))
  day.add(pupil.room)
  day.recount(pupil.room, :attendance(pupil, attendance))
  day.set_wants_tray(pupil, wants_tray)
  no_meal = Plan(day).no_meal()
  day.recount(pupil.room, :stays(pupil, stays))
  day.recount(pupil.room, :others_staying(min(Int(others_staying), pupil.room.without_allergies())))
  day.recount(pupil.room, :host(host))

  plan = Plan(day)
  expect plan.no_meal() == no_meal
  made = plan.services.flat_map(it => it.allergy_meals)
    + plan.coolers.flat_map(it => it.order.allergy_meals)
  has_no_lunch = day.answers_for(pupil.room)?.reason is some(:no_lunch)
  is_needed = if has_no_lunch { wants_tray } else { attendance == :needs_meal }
  expect made.count(it => it == pupil) == if is_needed { 1 } else { 0 }
}
