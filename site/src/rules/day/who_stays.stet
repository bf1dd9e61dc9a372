// Who stays at school while their class is on a trip, and which class they join. What she has said
// of that is kept in the head count, and these say how much of it counts.
part of day

pub fn Day.asks_who_stays(self, room: Room) -> Bool {
  claim if result { @place(room) is not :away } else { @place(room) is not :bus(_) }

  @answers_for(room) is some(given) and given.asks_who_stays(room.grade.sitting)
}

// How many of the children without allergies count as staying at school.
pub fn Day.others_staying(self, room: Room) -> Int {
  // It's the number that she gave, unless fewer than that need a meal.
  spec count = @head_count(room)
  spec with_meals = max(0, room.without_allergies() - count.absent - count.given_from_home)
  claim result == if @asks_who_stays(room) { min(count.given_staying, with_meals) } else { 0 }

  if @asks_who_stays(room) { @head_count(room).others_staying() } else { 0 }
}

pub fn Day.is_staying(self, pupil: Pupil) -> Bool {
  // Only a name keeps an allergy meal at school, and only while that meal is needed.
  spec count = @head_count(pupil.room)
  claim result
    == (@asks_who_stays(pupil.room)
      and count.named_to_stay.has(pupil)
      and count.attendance(pupil) == :needs_meal)

  @asks_who_stays(pupil.room) and @head_count(pupil.room).is_staying(pupil)
}

pub fn Day.has_anyone_staying(self, room: Room) -> Bool {
  @others_staying(room) > 0 or room.pupils().any(pupil => @is_staying(pupil))
}

// Why a class can't host.
pub type Obstacle = has_trip | has_no_lunch | nobody_at_school

pub fn Day.obstacle_to_hosting(self, room: Room) -> Obstacle? {
  // She's only given a reason that's true.
  spec reason = @answers_for(room)?.reason
  claim (result is some(:has_trip)) == (reason is some(:trip))
  claim (result is some(:has_no_lunch)) == (reason is some(:no_lunch))
  claim if result is some(:nobody_at_school) { not has_anyone_at_school(@head_count(room)) }

  match @answers_for(room)?.reason {
    some(:trip) => :has_trip
    some(:no_lunch) => :has_no_lunch
    some(:new_schedule | :head_count) | none => if @head_count(room).all_absent() < room.enrolled {
      none
    } else {
      :nobody_at_school
    }
  }
}

spec fn has_anyone_at_school(count: HeadCount) -> Bool {
  count.absent < count.room.without_allergies() or any pupil: Pupil {
    pupil.room == count.room and count.attendance(pupil) != :absent
  }
}

pub fn Day.can_host(self, room: Room) -> Bool {
  spec reason = @answers_for(room)?.reason
  claim result
    == (has_anyone_at_school(@head_count(room))
      and (reason is none | some(:new_schedule) | some(:head_count)))

  // Nobody is left with a class that doesn't come to the cafeteria.
  claim if result { @place(room) is :cafeteria(_) }

  @obstacle_to_hosting(room) is none
}

// The class that those who stay join. It's none unless the one that she chose is needed and can
// host.
pub fn Day.host(self, room: Room) -> Room? {
  claim every host: Room {
    (result == host)
      == (@head_count(room).host == host and @can_host(host) and @has_anyone_staying(room))
  }

  chosen = try @head_count(room).host
  if @has_anyone_staying(room) and @can_host(chosen) { chosen } else { none }
}
