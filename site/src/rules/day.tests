import ./head_count { Attendance }

const exams = Answers { reason: :new_schedule, sitting: :late }

fn fifth_grade_has_exams() -> Day {
  var day = Day.normal()
  day.add(:five_a)
  day.add(:five_b)
  day.set_answers(:grade(:fifth), exams)
  day
}

test "a grade's classes share a form, and forms are listed youngest first" {
  var day = fifth_grade_has_exams()
  day.add(:one_b)
  expect day.parties() == [:room(:one_b), :grade(:fifth)]
  expect day.place(each(Room.five_a, Room.five_b)) == :cafeteria(:late)
}

test "a class whose form is unfinished stays at its usual sitting" {
  var day = fifth_grade_has_exams()
  day.add(:one_b)
  day.set_answers(:room(:one_b), Answers { reason: :trip })
  expect day.unfinished() == [:room(:one_b)]
  expect day.place(:one_b) == :cafeteria(:early)
}

test "a class that's taken off and added again starts with a blank form" {
  var day = fifth_grade_has_exams()
  day.remove(:five_b)
  day.add(:five_b)
  expect day.answers_for(:five_a) == exams
  expect day.answers_for(:five_b) == Answers {}
}

test "a grade's classes can be answered apart, and then together again" {
  var day = fifth_grade_has_exams()
  day.split(:fifth)
  day.set_answers(:room(:five_b), Answers { reason: :no_lunch })
  expect day.place(:five_a) == :cafeteria(:late) and day.place(:five_b) == :away

  day.share_with_neighbor(:five_b)
  expect day.parties() == [:grade(:fifth)] and day.place(:five_a) == :away
}

test "nothing is kept for a class that isn't affected" {
  var day = Day.normal()
  day.set_answers(:room(:ka), exams)
  day.recount(:ka, :absent(3))
  day.recount(:ka, :all_from_home)
  day.set_wants_tray(:theo, false)
  day.recount(:ka, :others_staying(2))
  day.recount(:ka, :stays(:theo, true))
  day.recount(:ka, :host(:kb))
  expect day == Day.normal()
}

test "who stays and the host are part of the head count, even while they aren't asked" {
  var day = fifth_grade_has_exams()
  match each("number", "name", "host") {
    "number" => day.recount(:five_a, :others_staying(2))
    "name" => day.recount(:five_a, :stays(:wren, true))
    else => day.recount(:five_a, :host(:ka))
  }

  expect not day.has_usual_head_counts()
  expect day.carry_over(:clear)
  expect day == fifth_grade_has_exams()
}

test "when everyone brings lunch, the absent stay absent and an allergy meal is kept" {
  var day = fifth_grade_has_exams()
  day.recount(:five_a, :absent(2))
  wren = Attendance.all[each(0..Attendance.all.size)]
  day.recount(:five_a, :attendance(:wren, wren))
  day.recount(:five_a, :all_from_home)

  count = day.head_count(:five_a)
  expect (count.absent, count.from_home(), count.regular_meals()) == (2, 25, 0)
  expect count.attendance(:wren) == wren and day.head_count(:five_b).is_usual()
}

type Move =
  | check(Room)
  | uncheck(Room)
  | split(Grade)
  | share(Room)
  | answer(Answers)
  | mark_absent(school.Pupil)
  | all_from_home(Room)
  | decline_tray(school.Pupil)
  | stay(school.Pupil, host: Room?)

test "after any moves, each affected class is on one form, and the day can be saved" (
  moves: List<Move>,
) {
  var day = fifth_grade_has_exams()
  for move in moves {
    match move {
      :check(room) => day.add(room)
      :uncheck(room) => day.remove(room)
      :split(grade) => day.split(grade)
      :share(room) => day.share_with_neighbor(room)
      :answer(given) => if day.parties().first() is some(party) { day.set_answers(party, given) }
      :mark_absent(pupil) => day.recount(pupil.room, :attendance(pupil, :absent))
      :all_from_home(room) => day.recount(room, :all_from_home)
      :decline_tray(pupil) => day.set_wants_tray(pupil, false)
      :stay(pupil, host) => {
        day.recount(pupil.room, :stays(pupil, true))
        day.recount(pupil.room, :others_staying(2))
        day.recount(pupil.room, :host(host))
      }
    }
  }

  expect day.parties().flat_map(party => party.rooms())
    == Room.all.filter(room => day.is_affected(room))
  expect json.try_decode<Day>(json.encode(day)) == day
}
