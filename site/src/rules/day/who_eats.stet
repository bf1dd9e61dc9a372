// Who needs a meal: each class's head count, and the trays under "No lunch".
part of day

pub fn Day.head_count(self, room: Room) -> HeadCount {
  claim result.room == room
  claim @is_affected(room) or identical(result, HeadCount.usual(room))

  @head_counts.get(room) else HeadCount.usual(room)
}

// Does nothing if the class has been unchecked.
pub fn Day.recount(edit self, room: Room, entry: Entry) {
  require entry.fits(room)
  require if entry is :attendance(pupil, _) | :stays(pupil, _) { pupil.room == room } else { true }
  claim identical(@forms, old @forms) and identical(@declined_trays, old @declined_trays)
  claim if @is_affected(room) {
    records_only(entry, old @head_count(room), @head_count(room))
  }

  claim every other: Room {
    other == room or @head_count(other) == old @head_count(other)
  }

  // A second press of "Everyone brings lunch" changes nothing.
  claim if entry is :all_from_home
      and old @head_count(room).given_from_home == room.without_allergies() {
    @head_count(room) == old @head_count(room)
  }

  if @is_affected(room) { @head_counts[room] = @head_count(room).after(entry) }
}

// Whether the child still needs a meal if the class has "No lunch".
pub fn Day.wants_tray(self, pupil: Pupil) -> Bool {
  claim result or @is_affected(pupil.room)

  not @declined_trays.has(pupil)
}

// Does nothing if the class has been unchecked.
pub fn Day.set_wants_tray(edit self, pupil: Pupil, is_wanted: Bool) {
  claim identical(@forms, old @forms) and identical(@head_counts, old @head_counts)
  claim if @is_affected(pupil.room) { @wants_tray(pupil) == is_wanted }
  claim every other: Pupil {
    other == pupil or @wants_tray(other) == old @wants_tray(other)
  }

  if not @is_affected(pupil.room) { return }
  if is_wanted { @declined_trays.swap_remove(pupil) } else { @declined_trays.add(pupil) }
}
