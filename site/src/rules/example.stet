import ./answers { Answers }
import ./clock { at }
import ./day { Day }
import ./school { Room }

// A day for a first visit to start from: the third grade is at the zoo, and the fifth has exams.
pub fn zoo_day() -> Day {
  zoo = Answers {
    reason: :trip,
    back: at(14, 0),
    late_lunch: :sacks,
    leaves: at(8, 45),
    destination: "City Zoo",
  }

  exams = Answers { reason: :new_schedule, sitting: :late }

  var day = Day.normal()
  for room in [Room.three_a, :three_b, :five_a, :five_b] { day.add(room) }
  day.set_answers(:grade(:third), zoo)
  day.set_answers(:grade(:fifth), exams)
  day
}
