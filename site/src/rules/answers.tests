const zoo = Answers {
  reason: :trip,
  back: at(14, 0),
  late_lunch: :sacks,
  leaves: at(8, 45),
  destination: "Zoo",
}

test "each answer about a trip leads to the next question" {
  var answers = Answers {}
  expect answers.questions(:middle) == [:reason] and answers.place(:middle) is none

  answers.reason = :trip
  expect answers.questions(:middle) == [:reason, :back] and answers.place(:middle) is none

  answers.back = at(14, 0)
  expect answers.questions(:middle) == [:reason, :back, :late_lunch]
  expect answers.place(:middle) is none

  answers.late_lunch = :sacks
  expect answers.questions(:middle) == [:reason, :back, :late_lunch, :leaves, :destination]
  expect answers.place(:middle) == :bus(Bus { leaves: none, destination: "" })
  expect not answers.is_finished(:middle)

  answers.leaves = at(8, 45)
  expect answers.place(:middle) == :bus(Bus { leaves: at(8, 45), destination: "" })
  expect answers.is_finished(:middle)
}

test "a class is in time if it has ten minutes to wash up, and its sacks are forgotten" {
  in_time = Answers { ..zoo, back: at(11, 20) }
  expect in_time.questions(:middle) == [:reason, :back]
  expect in_time.place(:middle) == :cafeteria(:middle)
  expect Answers { ..zoo, back: at(11, 21) }.place(:middle) is some(:bus(_))
}

test "a later sitting stops counting once the class would miss it" {
  answers = Answers { ..zoo, back: at(12, 50), late_lunch: :later(:late) }
  expect answers.place(:middle) == :cafeteria(:late)
  expect Answers { ..answers, back: at(12, 51) }.place(:middle) is none
}

test "times that can't be right leave the form unfinished" {
  expect Answers { ..zoo, back: at(2, 0) }.place(:middle) is none

  refused = Answers { ..zoo, leaves: each(at(4, 59), at(14, 0)) }
  expect refused.place(:middle) == :bus(Bus { leaves: none, destination: "Zoo" })
  expect not refused.is_finished(:middle)
}

test "another reason sets the whole trip aside" {
  expect Answers { ..zoo, reason: :no_lunch }.place(:middle) == :away
  expect Answers { ..zoo, reason: :head_count }.place(:middle) == :cafeteria(:middle)

  exams = Answers { ..zoo, reason: :new_schedule }
  expect exams.questions(:middle) == [:reason, :sitting] and exams.place(:middle) is none
  expect Answers { ..exams, sitting: :early }.place(:middle) == :cafeteria(:early)
}

test "a late trip eats at the sitting that she chose, even if an earlier one would do" {
  chosen = each(Sitting.middle, Sitting.noon, Sitting.late)
  answers = Answers { ..zoo, back: at(11, 15), late_lunch: :later(chosen) }
  expect answers.place(:early) == :cafeteria(chosen)
}

test "the earliest departure is 5:00 am, and the earliest return is 10:00 am" {
  expect Answers { ..zoo, leaves: at(5, 0) }.place(:middle)
    == :bus(Bus { leaves: at(5, 0), destination: "Zoo" })
  expect Answers { ..zoo, back: at(10, 0) }.place(:middle) == :cafeteria(:middle)
  expect Answers { ..zoo, back: at(9, 59) }.place(:middle) is none
}
