// All that the manager has said about the odd day: which classes are affected, and her answers.
import json { Json }
import ./answers { Answer, Answers, Place }
import ./head_count { Entry, HeadCount, records_only }
import ./school { Grade, Pupil, Room }

// Who one form is about. A grade's two classes usually do the same thing, and can share a form.
pub type Party = grade(Grade) | room(Room)

pub spec fn covers(party: Party, room: Room) -> Bool {
  party == :room(room) or party == :grade(room.grade)
}

pub fn Party.rooms(self) -> List<Room> {
  claim every room: Room { result.has(room) == covers(self, room) }

  match self {
    :grade(grade) => grade.rooms()
    :room(room) => [room]
  }
}

pub fn Party.first_room(self) -> Room { @rooms()[0] }

pub fn Party.usual_sitting(self) -> school.Sitting {
  claim every room: Room {
    if covers(self, room) { result == room.grade.sitting }
  }

  @first_room().grade.sitting
}

// `declined_trays` are the children who she has said need no meal if their class has "No lunch".
// They aren't on the forms, where a neighbor's copy could bring back a no that she had changed.
pub type Day {
  forms: Map<Party, Answers>,
  head_counts: Map<Room, HeadCount>,
  declined_trays: Set<Pupil> = Set(),
}
  // No class is on two forms, which might disagree.
  claim every room in Room.all {
    not (@forms.has(:room(room)) and @forms.has(:grade(room.grade)))
  }
  claim every room, count in @head_counts { count.room == room }
  // A class with no form has no head count, which would take off meals where she can't see it.
  claim every room, _ in @head_counts { @forms.has(:room(room)) or @forms.has(:grade(room.grade)) }
  claim every pupil in @declined_trays {
    @forms.has(:room(pupil.room)) or @forms.has(:grade(pupil.room.grade))
  }

pub Day is Json

pub fn Day.normal() -> Day {
  claim every room: Room { not result.is_affected(room) }

  Day { forms: Map(), head_counts: Map(), declined_trays: Set() }
}

pub fn Day.answers(self, party: Party) -> Answers? { @forms.get(party) }

// The answers on the form that covers a class, whether that's its own or its grade's.
pub fn Day.answers_for(self, room: Room) -> Answers? {
  claim (result is none)
    == every party: Party { not covers(party, room) or @answers(party) is none }
  claim every party: Party {
    if covers(party, room) and @answers(party) is some(given) { result == given }
  }

  if @forms.has(:room(room)) { @answers(:room(room)) } else { @answers(:grade(room.grade)) }
}

pub fn Day.is_affected(self, room: Room) -> Bool {
  claim result == any party: Party { covers(party, room) and @answers(party) is not none }

  @answers_for(room) is not none
}

// The parties that have a form, youngest first.
pub fn Day.parties(self) -> List<Party> {
  claim every party: Party { result.has(party) == (@answers(party) is not none) }

  @forms.keys().sorted_by(party => Int(party.first_room()))
}

// The forms with an answer that's missing or refused. Any one of them makes the sheet a draft.
pub fn Day.unfinished(self) -> List<Party> {
  claim every party: Party {
    result.has(party)
      == (@answers(party) is some(given)
        and (lacks_an_answer(party, given) or lacks_a_host(party, self)))
  }

  // Unless the sheet is a draft, no child is left behind without a class to join.
  claim every room: Room {
    if result.is_empty() and @has_anyone_staying(room) { @host(room) is not none }
  }

  // Unless the sheet is a draft, a class on a trip takes sacks, or is back before its lunch starts.
  claim every room: Room {
    if result.is_empty() and @answers_for(room) is some(given) and given.reason is some(:trip) {
      match @place(room) {
        :bus(bus) => bus.leaves is some(leaves) and given.leaves == leaves
        :cafeteria(sitting) => given.back is some(back) and back < sitting.starts
        :away => false
      }
    }
  }

  @parties().filter(party => not @is_finished(party))
}

pub fn Day.is_finished(self, party: Party) -> Bool {
  claim result
    == (@answers(party) is some(given)
      and not lacks_an_answer(party, given)
      and not lacks_a_host(party, self))

  @answers(party)?.is_finished(party.usual_sitting()) == true
    and not party.rooms().any(room => @has_anyone_staying(room) and @host(room) is none)
}

// Until its form gives it a place, a class is counted at its usual sitting.
pub fn Day.place(self, room: Room) -> Place {
  claim if @answers_for(room) is some(given) and given.place(room.grade.sitting) is some(place) {
    result == place
  } else {
    result == :cafeteria(room.grade.sitting)
  }

  // A class only goes without lunch if its own form says so.
  claim (result is :away) == (@answers_for(room)?.reason is some(:no_lunch))

  // It's on a bus just while her choice of sacks applies, whatever she has said of the departure.
  claim (result is :bus(_))
    == (@answers_for(room) is some(given)
      and given.questions(room.grade.sitting).has(:late_lunch)
      and given.late_lunch is some(:sacks))

  usual = room.grade.sitting
  @answers_for(room)?.place(usual) else :cafeteria(usual)
}

pub fn Day.head_count(self, room: Room) -> HeadCount {
  claim result.room == room
  claim @is_affected(room) or identical(result, HeadCount.usual(room))

  @head_counts.get(room) else HeadCount.usual(room)
}

// It includes whatever is only remembered, since its question doesn't apply.
pub fn Day.has_usual_head_counts(self) -> Bool {
  spec has_usual_numbers = every room: Room {
    @head_count(room).absent == 0 and @head_count(room).from_home() == room.from_home
  }

  spec has_no_marks = every pupil: Pupil {
    @head_count(pupil.room).attendance(pupil) == :needs_meal
  }

  spec has_no_stays = every room: Room {
    @head_count(room).given_staying == 0 and @head_count(room).host is none
  }

  spec has_none_named = every pupil: Pupil { not @head_count(pupil.room).named_to_stay.has(pupil) }

  claim result == (has_usual_numbers and has_no_marks and has_no_stays and has_none_named)

  Room.all.all(room => @head_count(room).is_usual())
}

// Whether the child still needs a meal if the class has "No lunch".
pub fn Day.wants_tray(self, pupil: Pupil) -> Bool {
  claim result or @is_affected(pupil.room)

  not @declined_trays.has(pupil)
}

pub fn Day.asks_who_stays(self, room: Room) -> Bool {
  claim if result { @place(room) is not :away } else { @place(room) is not :bus(_) }

  @answers_for(room) is some(given) and given.asks_who_stays(room.grade.sitting)
}

// How many of the children without allergies count as staying at school.
pub fn Day.others_staying(self, room: Room) -> Int {
  // It's the number that she gave, unless fewer than that need a meal.
  spec count = @head_count(room)
  spec with_meals = max(0, room.without_allergies() - count.absent - count.given_from_home)
  claim result == if @asks_who_stays(room) { min(count.given_staying, with_meals) } else { 0 }

  if @asks_who_stays(room) { @head_count(room).others_staying() } else { 0 }
}

pub fn Day.is_staying(self, pupil: Pupil) -> Bool {
  // Only a name keeps an allergy meal at school, and only while that meal is needed.
  spec count = @head_count(pupil.room)
  claim result
    == (@asks_who_stays(pupil.room)
      and count.named_to_stay.has(pupil)
      and count.attendance(pupil) == :needs_meal)

  @asks_who_stays(pupil.room) and @head_count(pupil.room).is_staying(pupil)
}

pub fn Day.has_anyone_staying(self, room: Room) -> Bool {
  @others_staying(room) > 0 or room.pupils().any(pupil => @is_staying(pupil))
}

pub fn Day.can_host(self, room: Room) -> Bool {
  spec reason = @answers_for(room)?.reason
  spec count = @head_count(room)
  spec has_anyone_at_school = count.absent < room.without_allergies()
    or any pupil: Pupil { pupil.room == room and count.attendance(pupil) != :absent }
  claim result
    == (has_anyone_at_school and (reason is none | some(:new_schedule) | some(:head_count)))

  // Nobody is left with a class that doesn't come to the cafeteria.
  claim if result { @place(room) is :cafeteria(_) }

  @answers_for(room)?.reason is not some(:trip | :no_lunch)
    and @head_count(room).all_absent() < room.enrolled
}

// The class that those who stay join. It's none unless the one that she chose is needed and can
// host.
pub fn Day.host(self, room: Room) -> Room? {
  claim every host: Room {
    (result == host)
      == (@head_count(room).host == host and @can_host(host) and @has_anyone_staying(room))
  }

  chosen = try @head_count(room).host
  if @has_anyone_staying(room) and @can_host(chosen) { chosen } else { none }
}

// Marks a class as affected. It shares its neighbor's form only if that's still blank, so it never
// takes on answers that weren't given for it.
pub fn Day.add(edit self, room: Room) {
  claim only_forms_differ(old self, self)
  claim @answers_for(room) == (old @answers_for(room) else Answers {})
  claim every other: Room {
    other == room or @answers_for(other) == old @answers_for(other)
  }

  if @is_affected(room) { return }
  if @answers(:room(room.neighbor())) == (Answers {}) {
    @forms.swap_remove(:room(room.neighbor()))
    @forms[:grade(room.grade)] = Answers {}
  } else {
    @forms[:room(room)] = Answers {}
  }
}

// Puts a class back to its normal day.
fn Day.remove(edit self, room: Room) {
  claim not @is_affected(room) and @head_count(room) == HeadCount.usual(room)
  claim every other: Room {
    other == room or @head_count(other) == old @head_count(other)
  }

  claim every other: Room {
    other == room or @answers_for(other) == old @answers_for(other)
  }

  claim every pupil: Pupil {
    @wants_tray(pupil) == (pupil.room == room or old @wants_tray(pupil))
  }

  @split(room.grade)
  @forms.swap_remove(:room(room))
  @head_counts.swap_remove(room)
  @declined_trays = outside(room, @declined_trays)
  prove not @forms.has(:room(room)) and not @forms.has(:grade(room.grade))
  prove @answers_for(room) is none
}

fn outside(room: Room, pupils: Set<Pupil>) -> Set<Pupil> {
  claim every pupil: Pupil {
    result.has(pupil) == (pupils.has(pupil) and pupil.room != room)
  }

  Set.of(Pupil.all.filter(pupil => pupils.has(pupil) and pupil.room != room))
}

// Gives each of a grade's classes its own copy of the form that they shared.
pub fn Day.split(edit self, grade: Grade) {
  claim only_forms_differ(old self, self)
  claim every room: Room { @answers_for(room) == old @answers_for(room) }

  shared = @forms.swap_remove(:grade(grade)) else return
  @forms[:room(grade.room_a)] = shared
  @forms[:room(grade.room_b)] = shared
}

// Makes a class's own form stand for its whole grade. Each class keeps its own head count.
fn Day.share_with_neighbor(edit self, room: Room) {
  claim only_forms_differ(old self, self)
  claim if old @answers(:room(room)) is some(given) {
    @answers(:grade(room.grade)) == given
  } else {
    identical(self, old self)
  }

  claim every other: Room {
    other.grade == room.grade or @answers_for(other) == old @answers_for(other)
  }

  own = @forms.swap_remove(:room(room)) else return
  @forms.swap_remove(:room(room.neighbor()))
  @forms[:grade(room.grade)] = own
}

// The edits that can throw away what she has entered for a class.
pub type Discard = uncheck(Party) | share_with_neighbor(Room)

// Makes the edit, unless a class that she hasn't `agreed` to would lose something. Then it returns
// all the classes that would, so that she can be asked about them.
pub fn Day.discard(edit self, discard: Discard, agreed: [Room]) -> List<Room> {
  // A class keeps its head count and every answer, unless she has agreed otherwise.
  claim every room: Room {
    agreed.has(room) or @head_count(room) == old @head_count(room)
  }

  claim every room: Room {
    if old @answers_for(room) is some(given) and given != (Answers {}) {
      agreed.has(room) or @answers_for(room) == given
    }
  }

  claim every pupil: Pupil {
    agreed.has(pupil.room) or @wants_tray(pupil) == old @wants_tray(pupil)
  }

  claim result.is_empty()
    or (identical(self, old self) and result.any(room => not agreed.has(room)))
  claim if result.is_empty() { carries_out(discard, old self, self) }

  edited = @after(discard)
  losers = Room.all.filter(room => loses_entries(room, self, edited))
  prove every pupil: Pupil {
    edited.wants_tray(pupil) == @wants_tray(pupil) or loses_entries(pupil.room, self, edited)
  }

  if losers.any(room => not agreed.has(room)) { return losers }
  self = edited
  []
}

fn Day.after(self, discard: Discard) -> Day {
  claim carries_out(discard, self, result)

  var day = self
  match discard {
    :uncheck(:room(room)) => day.remove(room)
    :uncheck(:grade(grade)) => {
      day.remove(grade.room_a)
      day.remove(grade.room_b)
    }
    :share_with_neighbor(room) => day.share_with_neighbor(room)
  }

  day
}

fn loses_entries(room: Room, before: Day, after: Day) -> Bool {
  given = before.answers_for(room) else Answers {}
  (given != (Answers {}) and after.answers_for(room) != given)
    or after.head_count(room) != before.head_count(room)
    or room.pupils().any(pupil => after.wants_tray(pupil) != before.wants_tray(pupil))
}

// Does nothing if the form has gone, as it may have in another tab.
pub fn Day.answer(edit self, party: Party, answer: Answer) {
  claim only_forms_differ(old self, self)
  claim every room: Room {
    if covers(party, room) and old @answers(party) is some(before) {
      @answers_for(room) == before.after(answer)
    } else {
      @answers_for(room) == old @answers_for(room)
    }
  }

  if @answers(party) is some(given) { @set_answers(party, given.after(answer)) }
}

// Replaces a whole form, as the example does.
pub fn Day.set_answers(edit self, party: Party, take given: Answers) {
  claim only_forms_differ(old self, self)
  claim every room: Room {
    if covers(party, room) and old @answers(party) is not none {
      @answers_for(room) == given
    } else {
      @answers_for(room) == old @answers_for(room)
    }
  }

  if @forms.has(party) { @forms[party] = given }
}

// Does nothing if the class has been unchecked.
pub fn Day.recount(edit self, room: Room, entry: Entry) {
  require entry.fits(room)
  require if entry is :attendance(pupil, _) | :stays(pupil, _) { pupil.room == room } else { true }
  claim identical(@forms, old @forms) and identical(@declined_trays, old @declined_trays)
  claim if @is_affected(room) {
    records_only(entry, old @head_count(room), @head_count(room))
  }

  claim every other: Room {
    other == room or @head_count(other) == old @head_count(other)
  }

  // A second press of "Everyone brings lunch" changes nothing.
  claim if entry is :all_from_home
      and old @head_count(room).given_from_home == room.without_allergies() {
    @head_count(room) == old @head_count(room)
  }

  if @is_affected(room) { @head_counts[room] = @head_count(room).after(entry) }
}

// What she wants done with the head counts and the declined trays when the date changes.
pub type Carryover = clear | keep

// Readies the day for a new date. Returns false if she has to be asked first.
pub fn Day.carry_over(edit self, carryover: Carryover?) -> Bool {
  // Nothing that she has said of a child by name is left, unless she chose to keep it.
  claim if result and carryover is not some(:keep) {
    every pupil: Pupil { says_nothing_of(pupil, self) }
  }

  // She's asked just when there's something to clear.
  spec has_no_declined_tray = every pupil: Pupil { old @wants_tray(pupil) }
  claim result == (carryover is not none or (old @has_usual_head_counts() and has_no_declined_tray))

  claim if carryover is some(:clear) {
    identical(@forms, old @forms)
      and every room: Room { @head_count(room) == HeadCount.usual(room) }
  } else {
    identical(self, old self)
  }

  if carryover is some(:clear) { self = Day { ..Day.normal(), forms: @forms } }
  carryover is not none or (@has_usual_head_counts() and Pupil.all.all(pupil => @wants_tray(pupil)))
}

// Does nothing if the class has been unchecked.
pub fn Day.set_wants_tray(edit self, pupil: Pupil, is_wanted: Bool) {
  claim identical(@forms, old @forms) and identical(@head_counts, old @head_counts)
  claim if @is_affected(pupil.room) { @wants_tray(pupil) == is_wanted }
  claim every other: Pupil {
    other == pupil or @wants_tray(other) == old @wants_tray(other)
  }

  if not @is_affected(pupil.room) { return }
  if is_wanted { @declined_trays.swap_remove(pupil) } else { @declined_trays.add(pupil) }
}

// The rest of this file is only for the proofs above.

spec fn lacks_an_answer(party: Party, given: Answers) -> Bool {
  place = given.place(party.usual_sitting()) else return true
  place is :bus(bus) and bus.leaves is none
}

spec fn lacks_a_host(party: Party, day: Day) -> Bool {
  any room: Room {
    covers(party, room) and day.has_anyone_staying(room) and day.host(room) is none
  }
}

spec fn says_nothing_of(pupil: Pupil, day: Day) -> Bool {
  count = day.head_count(pupil.room)
  day.wants_tray(pupil)
    and count.attendance(pupil) == :needs_meal
    and not count.named_to_stay.has(pupil)
}

spec fn carries_out(discard: Discard, before: Day, after: Day) -> Bool {
  match discard {
    :uncheck(party) => every room: Room {
      if covers(party, room) {
        not after.is_affected(room)
      } else {
        after.answers_for(room) == before.answers_for(room)
          and after.head_count(room) == before.head_count(room)
          and every pupil: Pupil {
            pupil.room != room or after.wants_tray(pupil) == before.wants_tray(pupil)
          }
      }
    }
    :share_with_neighbor(giver) => only_forms_differ(before, after) and every room: Room {
      if room.grade == giver.grade and before.answers(:room(giver)) is some(given) {
        after.answers_for(room) == given
      } else {
        after.answers_for(room) == before.answers_for(room)
      }
    }
  }
}

spec fn only_forms_differ(before: Day, after: Day) -> Bool {
  identical(after.head_counts, before.head_counts)
    and identical(after.declined_trays, before.declined_trays)
}
