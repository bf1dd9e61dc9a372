import ./answers { Answers }
import ./clock { Time, at }
import ./head_count { Attendance }

fn sack_trip(leaves: Time) -> Answers {
  Answers { reason: :trip, back: at(14, 0), late_lunch: :sacks, leaves }
}

fn day_with(forms: [(Room, Answers)]) -> Day {
  var day = Day.normal()
  for (room, given) in forms {
    day.add(room)
    day.split(room.grade)
    day.set_answers(:room(room), given)
  }

  day
}

test "the normal day" {
  plan = Plan(Day.normal())
  expect (plan.hot(), plan.sacks(), plan.no_meal()) == (221, 0, 63)
  expect plan.services.map(service => service.meals) == [63, 78, 80, 0]
  expect plan.services.map(service => service.seated()) == [82, 96, 106, 0]
}

test "allergy meals take no portion from the pans" {
  middle = Plan(Day.normal()).services[1]
  expect middle.allergy_meals == [:felix, :maya, :jonah, :priya]
  batches = [middle.batch(:ziti), middle.batch(:green_beans)]
  expect batches.map(it => (it.portions, it.pans, it.spare)) == [(74, 4, 22), (74, 2, 6)]
}

test "coolers are in order of departure, each with its own class's allergy meals" {
  plan = Plan(day_with([(:three_a, sack_trip(at(9, 30))), (:three_b, sack_trip(at(8, 15)))]))
  expect plan.coolers.map(it => (it.bus.leaves, it.order.regular_meals, it.order.allergy_meals))
    == [(at(8, 15), 16, [:jonah, :priya]), (at(9, 30), 20, [:maya])]
  expect plan.services[1].allergy_meals == [:felix]
}

test "a class that needs no lunch gets only its allergy meal, and no seats" {
  plan = Plan(day_with([(:five_a, Answers { reason: :no_lunch })]))
  expect (plan.hot(), plan.sacks(), plan.no_meal()) == (200, 0, 84)
  expect plan.services[2].allergy_meals == [:oscar, :wren] and plan.services[2].seated() == 78
}

test "an allergy meal is made once if it's needed, and otherwise never" (
  forms: List<(Room, Answers)>,
  on_trips: List<Room>,
  pupil: Pupil,
  attendance: Attendance,
  wants_tray: Bool,
) {
  var day = day_with(forms + on_trips.map(room => (room, sack_trip(at(9, 0)))))
  day.add(pupil.room)
  day.mark(pupil, attendance)
  day.set_wants_tray(pupil, wants_tray)

  plan = Plan(day)
  made = plan.services.flat_map(it => it.allergy_meals)
    + plan.coolers.flat_map(it => it.order.allergy_meals)
  has_no_lunch = day.answers_for(pupil.room)?.reason is some(:no_lunch)
  is_needed = if has_no_lunch { wants_tray } else { attendance == :needs_meal }
  expect made.count(it => it == pupil) == if is_needed { 1 } else { 0 }
}
