// The promises about a whole plan that take more than one call to state, under the headings that
// README.md has for them. Each other proved rule is a claim on the function or the type that
// README.md names.
//
// A promise is its `require` and `claim` lines, and the names that they use. What comes after those
// is its proof, which a reader can skip.
part of plan

// --- Where a class eats --------------------------------------------------------------------------

// While her choice of sacks applies, the meals of all who go are in a cooler, and none is cooked.
pub proof fn chosen_sacks_are_packed(day: Day, room: Room, given: Answers) {
  require day.answers_for(room) == given and given.late_lunch is some(:sacks)
  require given.questions(room.grade.sitting).has(:late_lunch)
  claim Plan(day).coolers.any(it => it.order == Order(day, room))
  claim every service in Plan(day).services { not service.orders.any(it => it.room == room) }

  prove every service in Plan(day).services {
    every it in orders_at(service.sitting, Plan(day).orders) { it.room != room }
  }
}

// A sitting stays open while a class is counted at it, even with no meals to serve.
pub proof fn a_class_keeps_its_sitting_open(day: Day, room: Room, sitting: Sitting) {
  require day.place(room) == :cafeteria(sitting)
  claim Plan(day).services.any(it => it.sitting == sitting and it.is_open())

  spec service = Plan(day).services[Int(sitting)]
  prove service.sitting == sitting
  prove Plan(day).orders[Int(room)].sitting() == sitting
  prove not orders_at(sitting, Plan(day).orders).is_empty()
}

// --- Allergy meals -------------------------------------------------------------------------------

// A child with an allergy goes without a meal only if she has said so of that child by name.
pub proof fn only_a_name_cancels_an_allergy_meal(day: Day, pupil: Pupil) {
  require day.wants_tray(pupil) and day.head_count(pupil.room).attendance(pupil) == :needs_meal
  claim Plan(day).services.any(it => it.allergy_meals.has(pupil))
    or Plan(day).coolers.any(it => it.order.allergy_meals.has(pupil))

  prove needs_meal(day, pupil)

  if day.is_staying(pupil) {
    spec hosted = Stay(day, pupil.room).sitting
    prove Plan(day).services[Int(hosted)].sitting == hosted
  } else if Order(day, pupil.room).sitting() is some(sitting) {
    prove Plan(day).services[Int(sitting)].sitting == sitting
  } else {
    prove day.place(pupil.room) is :bus(_)
    prove Plan(day).coolers.any(it => it.order.room == pupil.room)
  }
}

// An allergy meal that's needed is at one sitting or in one cooler, and never at both or neither.
pub proof fn an_allergy_meal_is_in_one_place(day: Day, pupil: Pupil) {
  require needs_meal(day, pupil)

  // It's only off its class's bus if she has said by name that the child stays.
  spec is_on_bus =
    day.place(pupil.room) is :bus(_) and not day.head_count(pupil.room).named_to_stay.has(pupil)
  claim Plan(day).coolers.count(it => it.order.allergy_meals.has(pupil))
    == if is_on_bus { 1 } else { 0 }
  claim Plan(day).services.count(it => it.allergy_meals.has(pupil)) == if is_on_bus { 0 } else { 1 }

  prove is_on_bus == (day.place(pupil.room) is :bus(_) and not day.is_staying(pupil))
  prove every it in Plan(day).coolers {
    it.order.allergy_meals.has(pupil) == (is_on_bus and it.order.room == pupil.room)
  }

  prove Plan(day).coolers.count(it => it.order.allergy_meals.has(pupil))
    == if is_on_bus { Plan(day).coolers.count(it => it.order.room == pupil.room) } else { 0 }
  one_sitting_plates_it(day, pupil, Plan(day).services)
}

// --- Children who stay, and their hosts ----------------------------------------------------------

// Staying behind only moves a meal. Whoever stays, and whatever becomes of the host or of any other
// class, a class has as many regular meals and the same allergy meals.
pub proof fn staying_only_moves_meals(room: Room, a: Day, b: Day) {
  require a.place(room) is not :away and b.place(room) is not :away
  require keeps_who_eats(a.head_count(room), b.head_count(room))

  spec one = Order(a, room)
  spec other = Order(b, room)
  claim one.regular_meals + one.stay.regular_meals == other.regular_meals + other.stay.regular_meals
  claim every pupil: Pupil { has_meal_for(pupil, one) == has_meal_for(pupil, other) }
  claim one.hot() + one.sacks() == other.hot() + other.sacks()

  prove every pupil: Pupil {
    pupil.room != room or needs_meal(a, pupil) == needs_meal(b, pupil)
  }

  prove one.allergy_meals.size + one.stay.allergy_meals.size
    == other.allergy_meals.size + other.stay.allergy_meals.size
}

// Children who stay with a host find some of that class in the cafeteria, at their own sitting.
pub proof fn nobody_is_left_with_an_empty_class(day: Day, room: Room) {
  spec stay = Order(day, room).stay
  claim if stay.host is some(host) {
    Order(day, host).present > 0 and Order(day, host).place == :cafeteria(stay.sitting)
  }
}

// --- "Everyone brings lunch" ---------------------------------------------------------------------

// After "Everyone brings lunch" a class orders no regular meal, whatever becomes of its absences.
pub proof fn a_picnic_needs_no_regular_meal(day: Day, room: Room, absent: Int) {
  require day.is_affected(room) and 0 <= absent <= room.without_allergies()

  spec pressed = Order(with_picnic(day, room), room)
  spec recounted = Order(with_absent(with_picnic(day, room), room, absent), room)
  claim pressed.regular_meals == 0 and pressed.stay.regular_meals == 0
  claim recounted.regular_meals == 0 and recounted.stay.regular_meals == 0
}

// The button takes no child's allergy meal away, and leaves no child out of the seat count.
pub proof fn a_picnic_costs_no_allergy_meal_or_seat(day: Day, pressed_for: Room, room: Room) {
  spec before = Order(day, room)
  spec after = Order(with_picnic(day, pressed_for), room)
  claim after.place == before.place
  claim after.allergy_meals == before.allergy_meals
  claim after.stay.allergy_meals == before.stay.allergy_meals
  claim after.present + after.stay.meals() == before.present + before.stay.meals()
}

// --- Changing an answer --------------------------------------------------------------------------

// Two days that agree on every question that's asked have the same plan, down to the last pan and
// cooler, whatever is left over from the questions that no longer apply.
pub proof fn only_asked_questions_shape_the_plan(a: Day, b: Day) {
  require every room: Room { look_alike(room, a, b) }
  claim Plan(a) == Plan(b)

  prove every room: Room { identical(Order(a, room), Order(b, room)) } by {
    orders_agree(room, a, b)
  }

  prove identical(orders_for(a), orders_for(b))
}

// --- A new date ----------------------------------------------------------------------------------

// Whatever she said for the old date, each child with an allergy has a meal on the new one, and has
// it with the class, unless she chose to keep what she had said.
pub proof fn a_new_date_feeds_every_child(day: Day, carryover: Carryover?, pupil: Pupil) {
  require carryover is not some(:keep)
  claim if on_new_date(day, carryover) is some(next) {
    Order(next, pupil.room).allergy_meals.has(pupil)
  }
}

// --- The terms that the promises use -------------------------------------------------------------

spec fn has_meal_for(pupil: Pupil, order: Order) -> Bool {
  order.allergy_meals.has(pupil) or order.stay.allergy_meals.has(pupil)
}

// The day after a press of "Everyone brings lunch".
fn with_picnic(take day: Day, room: Room) -> Day {
  day.recount(room, :all_from_home)
  day
}

fn with_absent(take day: Day, room: Room, absent: Int) -> Day {
  require 0 <= absent <= room.without_allergies()

  day.recount(room, :absent(absent))
  day
}

// The head count is a question too. A class that has no lunch is asked about its trays instead.
spec fn look_alike(room: Room, a: Day, b: Day) -> Bool {
  given = a.answers_for(room) else return not b.is_affected(room)
  other = b.answers_for(room) else return false
  given.questions(room.grade.sitting).all(question => agree_on(question, given, other))
    and if given.reason is some(:no_lunch) {
      every pupil: Pupil {
        pupil.room != room or a.wants_tray(pupil) == b.wants_tray(pupil)
      }
    } else {
      keeps_who_eats(a.head_count(room), b.head_count(room))
    }
    and (not a.asks_who_stays(room) or agree_on_who_stays(room, a, b))
}

// She's only asked about the children who need a meal, and about the host while any of them stays.
spec fn agree_on_who_stays(room: Room, a: Day, b: Day) -> Bool {
  (one, other) = (a.head_count(room), b.head_count(room))
  one.others_staying() == other.others_staying()
    and (not a.has_anyone_staying(room) or one.host == other.host)
    and every pupil: Pupil {
      one.attendance(pupil) != :needs_meal
        or one.named_to_stay.has(pupil) == other.named_to_stay.has(pupil)
    }
}

// It's none if she has to be asked first.
fn on_new_date(take day: Day, carryover: Carryover?) -> Day? {
  if day.carry_over(carryover) { day } else { none }
}
