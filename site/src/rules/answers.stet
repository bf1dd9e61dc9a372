// The branching form: which questions apply, and where the answers put a class at lunchtime.
import ./clock { Time, at }
import ./school { Sitting }

// A time before these is nearly always a slip of am for pm. It isn't accepted, since a class that's
// "back at 8:30 am" would count as in time for lunch, and would leave with no food.
pub const earliest_departure = at(5, 0)
pub const earliest_return = at(10, 0)

// A class that's really back too early to be accepted can be left at its usual sitting.
claim every sitting: Sitting { is_in_time(earliest_return, sitting) }

pub type Reason = trip | new_schedule | no_lunch | head_count
pub type LateLunch = sacks | later(Sitting)

// An answer stays here after its question stops applying, so that it's back if she changes her
// mind again. Until then it has no effect, as `only_asked_questions_count` proves.
pub data Answers {
  reason: Reason? = none,
  back: Time? = none,
  late_lunch: LateLunch? = none,
  leaves: Time? = none,
  destination: Text = "",
  sitting: Sitting? = none,
}

pub type Question = reason | back | late_lunch | leaves | destination | sitting

// What one control says. The page saves these one at a time, since the rest of the form that it
// drew may have been changed in another tab.
pub type Answer =
  | reason(Reason)
  | back(Time?)
  | late_lunch(LateLunch)
  | leaves(Time?)
  | destination(Text)
  | sitting(Sitting)

// `leaves` is none while the departure is missing or refused.
pub data Bus { leaves: Time?, destination: Text }
  where if leaves is some(time) { time >= earliest_departure } else { true }

// Where a class is at lunchtime. One that's `away` needs only its allergy meals from the kitchen.
pub type Place = cafeteria(Sitting) | bus(Bus) | away

pub fn is_in_time(back: Time, sitting: Sitting) -> Bool {
  back + school.wash_up_minutes <= sitting.starts
}

pub fn Answers.after(self, answer: Answer) -> Answers {
  // The answer is kept, and so is every other, even to a question that no longer applies.
  claim says(result, answer)
  claim Question.all.count(question => not agree_on(question, self, result))
    == if says(self, answer) { 0 } else { 1 }

  match answer {
    :reason(reason) => Answers { ..self, reason }
    :back(back) => Answers { ..self, back }
    :late_lunch(late_lunch) => Answers { ..self, late_lunch }
    :leaves(leaves) => Answers { ..self, leaves }
    :destination(destination) => Answers { ..self, destination }
    :sitting(sitting) => Answers { ..self, sitting }
  }
}

// The questions to show, in order, to a class that normally eats at `usual`.
pub fn Answers.questions(self, usual: Sitting) -> List<Question> {
  // A trip leads to its return, a late return to the choice of lunch, and sacks to the bus.
  spec is_late = @back is some(back) and back > usual.starts - 10
  claim result.first() == :reason
  claim result.has(:back) == (@reason is some(:trip))
  claim result.has(:late_lunch) == (result.has(:back) and is_late)
  claim result.has(:leaves) == (result.has(:late_lunch) and @late_lunch is some(:sacks))
  claim result.has(:destination) == result.has(:leaves)
  claim result.has(:sitting) == (@reason is some(:new_schedule))

  match @reason {
    some(:trip) => @trip_questions(usual)
    some(:new_schedule) => [:reason, :sitting]
    some(:no_lunch) | some(:head_count) | none => [:reason]
  }
}

fn Answers.trip_questions(self, usual: Sitting) -> List<Question> {
  is_late = @back is some(back) and not is_in_time(back, usual)
  if not is_late { return [:reason, :back] }
  if @late_lunch is not some(:sacks) { return [:reason, :back, :late_lunch] }
  [:reason, :back, :late_lunch, :leaves, :destination]
}

// Returns none while an answer that's needed is missing, or can't be right. Sacks don't wait for
// the bus's time, so a form can have a place and not be finished. The claims spell out README.md's
// limits, so that a slip in a constant or in `is_in_time` can't change them too.
pub fn Answers.place(self, usual: Sitting) -> Place? {
  claim if @reason is none { result is none }
  claim if @reason is some(:head_count) { result == :cafeteria(usual) }

  // A class with a new schedule eats at the sitting that she chose.
  claim if @reason is some(:new_schedule) {
    if @sitting is some(chosen) { result == :cafeteria(chosen) } else { result is none }
  }

  // A trip keeps its sitting if it's back in time, and otherwise gets the later one that she chose.
  claim if @reason is some(:trip) and @back is some(back) and back >= at(10, 0) {
    every sitting: Sitting {
      (result == :cafeteria(sitting))
        == if back <= usual.starts - 10 {
          sitting == usual
        } else {
          @late_lunch == :later(sitting) and back <= sitting.starts - 10
        }
    }
  }

  claim if @reason is some(:trip) and result is not none {
    @back is some(back) and back >= at(10, 0)
  }

  // A class on a trip is never cooked for at a sitting that it would miss.
  claim if @reason is some(:trip) and result is some(:cafeteria(sitting)) {
    @back is some(back) and back + school.wash_up_minutes <= sitting.starts
  }

  // Sacks are only packed if she chose them for a trip, and for the bus that she gave.
  claim if result is some(:bus(bus)) {
    @reason is some(:trip)
      and @late_lunch is some(:sacks)
      and (bus.leaves is none or bus.leaves == @leaves)
      and @destination == bus.destination
  }

  // A class that's too late for its sitting and asks for sacks does get them. Its bus has a time
  // just when she has given one that can be right.
  claim if @reason is some(:trip) and @late_lunch is some(:sacks) {
    if @back is some(back) and back > usual.starts - 10 {
      result is some(:bus(bus))
        and (bus.leaves is not none) == (@leaves is some(leaves) and at(5, 0) <= leaves < back)
    }
  }

  // A class only goes without lunch if she said so.
  claim (result is some(:away)) == (@reason is some(:no_lunch))

  match try @reason {
    :trip => @place_on_trip(usual)
    :new_schedule => :cafeteria(try @sitting)
    :no_lunch => :away
    :head_count => :cafeteria(usual)
  }
}

fn Answers.place_on_trip(self, usual: Sitting) -> Place? {
  back = try @back
  if back < earliest_return { return none }
  if is_in_time(back, usual) { return :cafeteria(usual) }

  match try @late_lunch {
    :later(sitting) => if is_in_time(back, sitting) { :cafeteria(sitting) } else { none }
    :sacks => {
      is_accepted = @leaves is some(leaves) and earliest_departure <= leaves < back
      :bus(Bus { leaves: if is_accepted { @leaves } else { none }, destination: @destination })
    }
  }
}

pub fn Answers.asks_who_stays(self, usual: Sitting) -> Bool {
  // It's asked while a trip has reached sacks, or a later sitting that it makes.
  spec makes_later_sitting =
    @late_lunch is some(:later(sitting)) and @back is some(back) and back <= sitting.starts - 10
  claim result
    == (@questions(usual).has(:late_lunch) and (@late_lunch is some(:sacks) or makes_later_sitting))

  @reason is some(:trip) and @place(usual) is some(place) and place != :cafeteria(usual)
}

pub fn Answers.is_finished(self, usual: Sitting) -> Bool {
  match @place(usual) {
    some(:bus(bus)) => bus.leaves is not none
    some(:cafeteria(_)) | some(:away) => true
    none => false
  }
}

spec fn says(given: Answers, answer: Answer) -> Bool {
  match answer {
    :reason(reason) => given.reason == reason
    :back(back) => given.back == back
    :late_lunch(late_lunch) => given.late_lunch == late_lunch
    :leaves(leaves) => given.leaves == leaves
    :destination(destination) => given.destination == destination
    :sitting(sitting) => given.sitting == sitting
  }
}

pub spec fn agree_on(question: Question, a: Answers, b: Answers) -> Bool {
  match question {
    :reason => a.reason == b.reason
    :back => a.back == b.back
    :late_lunch => a.late_lunch == b.late_lunch
    :leaves => a.leaves == b.leaves
    :destination => a.destination == b.destination
    :sitting => a.sitting == b.sitting
  }
}

// Whatever is left over in the questions that don't apply, the form and its outcome are the same.
pub proof fn only_asked_questions_count(a: Answers, b: Answers, usual: Sitting) {
  require every question in a.questions(usual) { agree_on(question, a, b) }
  claim a.questions(usual) == b.questions(usual)
  claim a.place(usual) == b.place(usual)
  claim a.asks_who_stays(usual) == b.asks_who_stays(usual)
}
