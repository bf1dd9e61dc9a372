// Giving a class a form, filling it in, and whether it's finished.
part of day

// Marks a class as affected. It shares its neighbor's form only if that's still blank, so it never
// takes on answers that weren't given for it.
pub fn Day.add(edit self, room: Room) {
  claim only_forms_differ(old self, self)
  claim @answers_for(room) == (old @answers_for(room) else Answers {})
  claim every other: Room {
    other == room or @answers_for(other) == old @answers_for(other)
  }

  if @is_affected(room) { return }
  if @answers(:room(room.neighbor())) == (Answers {}) {
    @forms.swap_remove(:room(room.neighbor()))
    @forms[:grade(room.grade)] = Answers {}
  } else {
    @forms[:room(room)] = Answers {}
  }
}

// Gives each of a grade's classes its own copy of the form that they shared.
pub fn Day.split(edit self, grade: Grade) {
  claim only_forms_differ(old self, self)
  claim every room: Room { @answers_for(room) == old @answers_for(room) }

  shared = @forms.swap_remove(:grade(grade)) else return
  @forms[:room(grade.room_a)] = shared
  @forms[:room(grade.room_b)] = shared
}

// Does nothing if the form has gone, as it may have in another tab.
pub fn Day.answer(edit self, party: Party, answer: Answer) {
  claim only_forms_differ(old self, self)
  claim every room: Room {
    if covers(party, room) and old @answers(party) is some(before) {
      @answers_for(room) == before.after(answer)
    } else {
      @answers_for(room) == old @answers_for(room)
    }
  }

  if @answers(party) is some(given) { @set_answers(party, given.after(answer)) }
}

// Replaces a whole form, as the example does.
pub fn Day.set_answers(edit self, party: Party, take given: Answers) {
  claim only_forms_differ(old self, self)
  claim every room: Room {
    if covers(party, room) and old @answers(party) is not none {
      @answers_for(room) == given
    } else {
      @answers_for(room) == old @answers_for(room)
    }
  }

  if @forms.has(party) { @forms[party] = given }
}

spec fn only_forms_differ(before: Day, after: Day) -> Bool {
  identical(after.head_counts, before.head_counts)
    and identical(after.declined_trays, before.declined_trays)
}

// The forms with an answer that's missing or refused. Any one of them makes the sheet a draft.
pub fn Day.unfinished(self) -> List<Party> {
  claim every party: Party {
    result.has(party)
      == (@answers(party) is some(given)
        and (lacks_an_answer(party, given) or lacks_a_host(party, self)))
  }

  // Unless the sheet is a draft, no child is left behind without a class to join.
  claim every room: Room {
    if result.is_empty() and @has_anyone_staying(room) { @host(room) is not none }
  }

  // Unless the sheet is a draft, a class on a trip takes sacks, or is back before its lunch starts.
  claim every room: Room {
    if result.is_empty() and @answers_for(room) is some(given) and given.reason is some(:trip) {
      match @place(room) {
        :bus(bus) => bus.leaves is some(leaves) and given.leaves == leaves
        :cafeteria(sitting) => given.back is some(back) and back < sitting.starts
        :away => false
      }
    }
  }

  @parties().filter(party => not @is_finished(party))
}

pub fn Day.is_finished(self, party: Party) -> Bool {
  claim result
    == (@answers(party) is some(given)
      and not lacks_an_answer(party, given)
      and not lacks_a_host(party, self))

  @answers(party)?.is_finished(party.usual_sitting()) == true
    and not party.rooms().any(room => @has_anyone_staying(room) and @host(room) is none)
}

spec fn lacks_an_answer(party: Party, given: Answers) -> Bool {
  place = given.place(party.usual_sitting()) else return true
  place is :bus(bus) and bus.leaves is none
}

spec fn lacks_a_host(party: Party, day: Day) -> Bool {
  any room: Room {
    covers(party, room) and day.has_anyone_staying(room) and day.host(room) is none
  }
}
