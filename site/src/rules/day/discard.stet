// Unchecking a class and joining two forms, which can throw away what she has entered.
part of day

pub type Discard = uncheck(Party) | share_with_neighbor(Room)

// Makes the edit, unless a class that she hasn't `agreed` to would lose something. Then it returns
// all the classes that would, so that she can be asked about them.
pub fn Day.discard(edit self, discard: Discard, agreed: [Room]) -> List<Room> {
  // A class keeps its head count and every answer, unless she has agreed otherwise.
  claim every room: Room {
    agreed.has(room) or @head_count(room) == old @head_count(room)
  }

  claim every room: Room {
    if old @answers_for(room) is some(given) and given != (Answers {}) {
      agreed.has(room) or @answers_for(room) == given
    }
  }

  claim every pupil: Pupil {
    agreed.has(pupil.room) or @wants_tray(pupil) == old @wants_tray(pupil)
  }

  claim result.is_empty()
    or (identical(self, old self) and result.any(room => not agreed.has(room)))
  claim if result.is_empty() { carries_out(discard, old self, self) }

  edited = @after(discard)
  losers = Room.all.filter(room => loses_entries(room, self, edited))
  prove every pupil: Pupil {
    edited.wants_tray(pupil) == @wants_tray(pupil) or loses_entries(pupil.room, self, edited)
  }

  if losers.any(room => not agreed.has(room)) { return losers }
  self = edited
  []
}

spec fn carries_out(discard: Discard, before: Day, after: Day) -> Bool {
  match discard {
    :uncheck(party) => every room: Room {
      if covers(party, room) {
        not after.is_affected(room)
      } else {
        after.answers_for(room) == before.answers_for(room)
          and after.head_count(room) == before.head_count(room)
          and every pupil: Pupil {
            pupil.room != room or after.wants_tray(pupil) == before.wants_tray(pupil)
          }
      }
    }
    :share_with_neighbor(giver) => only_forms_differ(before, after) and every room: Room {
      if room.grade == giver.grade and before.answers(:room(giver)) is some(given) {
        after.answers_for(room) == given
      } else {
        after.answers_for(room) == before.answers_for(room)
      }
    }
  }
}

fn loses_entries(room: Room, before: Day, after: Day) -> Bool {
  given = before.answers_for(room) else Answers {}
  (given != (Answers {}) and after.answers_for(room) != given)
    or after.head_count(room) != before.head_count(room)
    or room.pupils().any(pupil => after.wants_tray(pupil) != before.wants_tray(pupil))
}

fn Day.after(self, discard: Discard) -> Day {
  claim carries_out(discard, self, result)

  var day = self
  match discard {
    :uncheck(:room(room)) => day.remove(room)
    :uncheck(:grade(grade)) => {
      day.remove(grade.room_a)
      day.remove(grade.room_b)
    }
    :share_with_neighbor(room) => day.share_with_neighbor(room)
  }

  day
}

// Puts a class back to its normal day.
fn Day.remove(edit self, room: Room) {
  claim not @is_affected(room) and @head_count(room) == HeadCount.usual(room)
  claim every other: Room {
    other == room or @head_count(other) == old @head_count(other)
  }

  claim every other: Room {
    other == room or @answers_for(other) == old @answers_for(other)
  }

  claim every pupil: Pupil {
    @wants_tray(pupil) == (pupil.room == room or old @wants_tray(pupil))
  }

  @split(room.grade)
  @forms.swap_remove(:room(room))
  @head_counts.swap_remove(room)
  @declined_trays = outside(room, @declined_trays)
  prove not @forms.has(:room(room)) and not @forms.has(:grade(room.grade))
  prove @answers_for(room) is none
}

fn outside(room: Room, pupils: Set<Pupil>) -> Set<Pupil> {
  claim every pupil: Pupil {
    result.has(pupil) == (pupils.has(pupil) and pupil.room != room)
  }

  Set.of(Pupil.all.filter(pupil => pupils.has(pupil) and pupil.room != room))
}

// Makes a class's own form stand for its whole grade. Each class keeps its own head count.
fn Day.share_with_neighbor(edit self, room: Room) {
  claim only_forms_differ(old self, self)
  claim if old @answers(:room(room)) is some(given) {
    @answers(:grade(room.grade)) == given
  } else {
    identical(self, old self)
  }

  claim every other: Room {
    other.grade == room.grade or @answers_for(other) == old @answers_for(other)
  }

  own = @forms.swap_remove(:room(room)) else return
  @forms.swap_remove(:room(room.neighbor()))
  @forms[:grade(room.grade)] = own
}
