// What one class needs from the kitchen, and where.
import ./answers { Place }
import ./day { Day }
import ./head_count { HeadCount }
import ./school { Pupil, Room, Sitting }
import ./stay { Stay }

// The allergy meals are part of the class's order, so they go wherever the class does. `present` is
// how many are with the class, and so need a seat. Those who stay behind from a trip are only
// counted in `stay`.
pub type Order {
  pub readonly key room: Room,
  pub readonly place: Place,
  pub readonly regular_meals: Int,
  pub readonly allergy_meals: List<Pupil>,
  pub readonly no_meal: Int,
  pub readonly present: Int,
  pub readonly stay: Stay,
}
  claim @regular_meals >= 0 and @no_meal >= 0
  claim @regular_meals + @allergy_meals.size + @stay.meals() + @no_meal == @room.enrolled
  claim if @place is :away { @regular_meals == 0 and @present == 0 }

pub fn Order.new(day: Day, room: Room) -> Order {
  claim result.room == room and result.place == day.place(room)
  claim identical(result.stay, Stay(day, room))

  // A child only goes without a meal if the class is away, or the head count says so.
  spec excused = day.head_count(room).absent + day.head_count(room).given_from_home
  spec with_allergies = Pupil.all.count(pupil => pupil.room == room)
  claim result.place is :away
    or result.regular_meals + result.stay.regular_meals
      == max(0, room.enrolled - with_allergies - excused)

  // Each allergy meal that's needed is with the class or with those who stay, and is listed once.
  claim result.allergy_meals
    == Pupil.all.filter(pupil => pupil.room == room and eats_with_class(day, pupil))
  claim result.allergy_meals.size + result.stay.allergy_meals.size
    == Pupil.all.count(pupil => pupil.room == room and needs_meal(day, pupil))

  // This follows from the list above, but the proof of `orders_for` needs a long search without it.
  claim every pupil: Pupil {
    result.allergy_meals.has(pupil) == (pupil.room == room and eats_with_class(day, pupil))
  }

  // Everyone who isn't absent or counted as staying needs a seat, even with a lunch from home.
  spec absent_by_name = Pupil.all.count(
    pupil => pupil.room == room and day.head_count(room).attendance(pupil) == :absent
  )
  claim result.present
    == if result.place is :away {
      0
    } else {
      room.enrolled - day.head_count(room).absent - absent_by_name - result.stay.meals()
    }

  (place, count, stay) = (day.place(room), day.head_count(room), Stay(day, room))
  allergy_meals = allergy_meals_with_class(day, room)
  if place is :away {
    return Order {
      room,
      place,
      regular_meals: 0,
      allergy_meals,
      no_meal: room.enrolled - allergy_meals.size,
      present: 0,
      stay,
    }
  }

  proof head_count.adds_up(count)
  prove count.all_absent() == count.absent + absent_by_name
  by_head_count(count, place, allergy_meals, stay)
}

fn by_head_count(
  count: HeadCount,
  take place: Place,
  take allergy_meals: List<Pupil>,
  take stay: Stay,
) -> Order {
  proved require place is not :away and stay.regular_meals <= count.regular_meals()
  proved require allergy_meals.size + stay.allergy_meals.size
    == count.pupils_marked(:needs_meal).size

  room = count.room
  Order {
    room,
    place,
    regular_meals: count.regular_meals() - stay.regular_meals,
    allergy_meals,
    no_meal: count.all_absent() + count.all_from_home(),
    present: room.enrolled - count.all_absent() - stay.meals(),
    stay,
  }
}

fn allergy_meals_with_class(day: Day, room: Room) -> List<Pupil> {
  claim result == Pupil.all.filter(pupil => pupil.room == room and eats_with_class(day, pupil))

  spec in_all = result.size + Stay(day, room).allergy_meals.size
  claim in_all == Pupil.all.count(pupil => pupil.room == room and needs_meal(day, pupil))
  claim day.place(room) is :away or in_all == day.head_count(room).pupils_marked(:needs_meal).size

  proof allergy_meals_add_up(day, room)
  if day.place(room) is :away { return room.pupils().filter(pupil => day.wants_tray(pupil)) }
  count = day.head_count(room)
  room.pupils()
    .filter(pupil => count.attendance(pupil) == :needs_meal and not day.is_staying(pupil))
}

proof fn allergy_meals_add_up(day: Day, room: Room) {
  spec needed = Pupil.all.count(pupil => pupil.room == room and needs_meal(day, pupil))
  spec going = Pupil.all.count(pupil => pupil.room == room and eats_with_class(day, pupil))
  spec staying = Pupil.all.count(pupil => pupil.room == room and day.is_staying(pupil))
  claim going + staying == needed
  claim day.place(room) is :away or needed == day.head_count(room).pupils_marked(:needs_meal).size

  prove every pupil: Pupil { needs_meal(day, pupil) or not day.is_staying(pupil) }
}

// She's asked about the child by name, either under "No lunch" or in the head count.
pub spec fn needs_meal(day: Day, pupil: Pupil) -> Bool {
  if day.place(pupil.room) is :away {
    day.wants_tray(pupil)
  } else {
    day.head_count(pupil.room).attendance(pupil) == :needs_meal
  }
}

pub spec fn eats_with_class(day: Day, pupil: Pupil) -> Bool {
  needs_meal(day, pupil) and not day.is_staying(pupil)
}

// The meals that go wherever the class does.
pub fn Order.meals(self) -> Int { @regular_meals + @allergy_meals.size }

// The sitting at which its meals are served, or plated to be sent to the classroom.
pub fn Order.sitting(self) -> Sitting? {
  // The plan's claims rest on this one, since they call this function just as its code does.
  spec is_sent_trays = @place is :away and @meals() > 0
  claim every sitting: Sitting {
    (result == sitting)
      == (@place == :cafeteria(sitting) or (is_sent_trays and sitting == @room.grade.sitting))
  }

  match @place {
    :cafeteria(sitting) => sitting
    :away if not @allergy_meals.is_empty() => @room.grade.sitting
    :away | :bus(_) => none
  }
}

pub fn Order.hot(self) -> Int {
  @stay.meals() + if @sitting() is not none { @meals() } else { 0 }
}

pub fn Order.sacks(self) -> Int {
  if @place is :bus(_) { @meals() } else { 0 }
}
