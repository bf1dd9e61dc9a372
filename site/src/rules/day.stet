// All that the manager has said about the odd day: which classes are affected, and her answers.
// This file says which form a class is on and where that puts it, and day/ has a part for each
// other subject.
import json { Json }
import ./answers { Answer, Answers, Place }
import ./head_count { Entry, HeadCount, records_only }
import ./school { Grade, Pupil, Room }

part day/forms, day/who_eats, day/who_stays, day/discard, day/new_date

// Who one form is about. A grade's two classes usually do the same thing, and can share a form.
pub type Party = grade(Grade) | room(Room)

pub spec fn covers(party: Party, room: Room) -> Bool {
  party == :room(room) or party == :grade(room.grade)
}

pub fn Party.rooms(self) -> List<Room> {
  claim every room: Room { result.has(room) == covers(self, room) }

  match self {
    :grade(grade) => grade.rooms()
    :room(room) => [room]
  }
}

pub fn Party.first_room(self) -> Room { @rooms()[0] }

pub fn Party.usual_sitting(self) -> school.Sitting {
  claim every room: Room {
    if covers(self, room) { result == room.grade.sitting }
  }

  @first_room().grade.sitting
}

// `declined_trays` are the children who she has said need no meal if their class has "No lunch".
// They aren't on the forms, where a neighbor's copy could bring back a no that she had changed.
pub type Day {
  forms: Map<Party, Answers>,
  head_counts: Map<Room, HeadCount>,
  declined_trays: Set<Pupil> = Set(),
}
  // No class is on two forms, which might disagree.
  claim every room in Room.all {
    not (@forms.has(:room(room)) and @forms.has(:grade(room.grade)))
  }
  claim every room, count in @head_counts { count.room == room }
  // A class with no form has no head count, which would take off meals where she can't see it.
  claim every room, _ in @head_counts { @forms.has(:room(room)) or @forms.has(:grade(room.grade)) }
  claim every pupil in @declined_trays {
    @forms.has(:room(pupil.room)) or @forms.has(:grade(pupil.room.grade))
  }

pub Day is Json

pub fn Day.normal() -> Day {
  claim every room: Room { not result.is_affected(room) }

  Day { forms: Map(), head_counts: Map(), declined_trays: Set() }
}

pub fn Day.answers(self, party: Party) -> Answers? { @forms.get(party) }

// The answers on the form that covers a class, whether that's its own or its grade's.
pub fn Day.answers_for(self, room: Room) -> Answers? {
  claim (result is none)
    == every party: Party { not covers(party, room) or @answers(party) is none }
  claim every party: Party {
    if covers(party, room) and @answers(party) is some(given) { result == given }
  }

  if @forms.has(:room(room)) { @answers(:room(room)) } else { @answers(:grade(room.grade)) }
}

pub fn Day.is_affected(self, room: Room) -> Bool {
  claim result == any party: Party { covers(party, room) and @answers(party) is not none }

  @answers_for(room) is not none
}

// The parties that have a form, youngest first.
pub fn Day.parties(self) -> List<Party> {
  claim every party: Party { result.has(party) == (@answers(party) is not none) }

  @forms.keys().sorted_by(party => Int(party.first_room()))
}

// Where a party's form says that it eats, which is none until the answers get that far. Use this to
// tell her what she has said, so that a blank form isn't taken to say "the usual sitting".
pub fn Day.answered_place(self, party: Party) -> Place? {
  // It only differs from `place` by being none.
  claim every room: Room {
    if covers(party, room) and @answers(party) is not none {
      @place(room) == (result else :cafeteria(room.grade.sitting))
    }
  }

  @answers(party)?.place(party.usual_sitting())
}

// Where a class is counted, which is its usual sitting until its form gives it a place. Use this to
// tell her what the numbers mean.
pub fn Day.place(self, room: Room) -> Place {
  claim if @answers_for(room) is some(given) and given.place(room.grade.sitting) is some(place) {
    result == place
  } else {
    result == :cafeteria(room.grade.sitting)
  }

  // A class only goes without lunch if its own form says so.
  claim (result is :away) == (@answers_for(room)?.reason is some(:no_lunch))

  // It's on a bus just while her choice of sacks applies, whatever she has said of the departure.
  claim (result is :bus(_))
    == (@answers_for(room) is some(given)
      and given.questions(room.grade.sitting).has(:late_lunch)
      and given.late_lunch is some(:sacks))

  usual = room.grade.sitting
  @answers_for(room)?.place(usual) else :cafeteria(usual)
}
