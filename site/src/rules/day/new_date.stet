// What carries over when the plan's date changes.
part of day

// What she wants done with the head counts and the declined trays when the date changes.
pub type Carryover = clear | keep

// Readies the day for a new date. Returns false if she has to be asked first.
pub fn Day.carry_over(edit self, carryover: Carryover?) -> Bool {
  // Nothing that she has said of a child by name is left, unless she chose to keep it.
  claim if result and carryover is not some(:keep) {
    every pupil: Pupil { says_nothing_of(pupil, self) }
  }

  // She's asked just when there's something to clear.
  spec has_no_declined_tray = every pupil: Pupil { old @wants_tray(pupil) }
  claim result == (carryover is not none or (old @has_usual_head_counts() and has_no_declined_tray))

  claim if carryover is some(:clear) {
    identical(@forms, old @forms)
      and every room: Room { @head_count(room) == HeadCount.usual(room) }
  } else {
    identical(self, old self)
  }

  if carryover is some(:clear) { self = Day { ..Day.normal(), forms: @forms } }
  carryover is not none or (@has_usual_head_counts() and Pupil.all.all(pupil => @wants_tray(pupil)))
}

spec fn says_nothing_of(pupil: Pupil, day: Day) -> Bool {
  count = day.head_count(pupil.room)
  day.wants_tray(pupil)
    and count.attendance(pupil) == :needs_meal
    and not count.named_to_stay.has(pupil)
}

// It includes whatever is only remembered, since its question doesn't apply.
pub fn Day.has_usual_head_counts(self) -> Bool {
  spec has_usual_numbers = every room: Room {
    @head_count(room).absent == 0 and @head_count(room).from_home() == room.from_home
  }

  spec has_no_marks = every pupil: Pupil {
    @head_count(pupil.room).attendance(pupil) == :needs_meal
  }

  spec has_no_stays = every room: Room {
    @head_count(room).given_staying == 0 and @head_count(room).host is none
  }

  spec has_none_named = every pupil: Pupil { not @head_count(pupil.room).named_to_stay.has(pupil) }

  claim result == (has_usual_numbers and has_no_marks and has_no_stays and has_none_named)

  Room.all.all(room => @head_count(room).is_usual())
}
