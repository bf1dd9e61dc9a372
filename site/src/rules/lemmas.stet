// Steps toward the claims in plan.stet and promises.stet. None of them is a rule of its own.
part of plan

// --- For Plan.new and its helpers ----------------------------------------------------------------

proof fn classes_add_up(orders: [Order]) {
  require orders.map(it => it.room) == Room.all
  claim orders.sum(it => it.room.enrolled) == school.enrollment

  prove orders.sum(it => it.room.enrolled) == orders.map(it => it.room).sum(it => it.enrolled)
}

proof fn children_add_up(orders: [Order]) {
  spec fed = orders.sum(it => it.hot()) + orders.sum(it => it.sacks())
  claim fed + orders.sum(it => it.no_meal) == orders.sum(it => it.room.enrolled)

  if orders.size > 0 { children_add_up(orders[..orders.size - 1]) }
}

proof fn sittings_add_up(orders: [Order]) {
  claim Sitting.all.sum(sitting => meals_at(sitting, orders)) == orders.sum(it => it.hot())

  if orders.size > 0 { sittings_add_up(orders[..orders.size - 1]) }
}

proof fn trays_are_where_they_eat(day: Day, order: Order) {
  require order.place == day.place(order.room) and has_own_allergy_meals(order, day)
  require identical(order.stay, Stay(day, order.room))
  claim every sitting: Sitting {
    every pupil: Pupil {
      has_tray_at(sitting, pupil, order)
        == (pupil.room == order.room
          and needs_meal(day, pupil)
          and is_plated_at(sitting, pupil, day))
    }
  }
}

// --- For an_allergy_meal_is_in_one_place ---------------------------------------------------------

proof fn one_sitting_plates_it(day: Day, pupil: Pupil, services: [Service]) {
  require services.map(it => it.sitting) == Sitting.all
  require every it in services {
    it.allergy_meals.has(pupil) == is_plated_at(it.sitting, pupil, day)
  }

  spec is_on_bus = day.place(pupil.room) is :bus(_) and not day.is_staying(pupil)
  claim services.count(it => it.allergy_meals.has(pupil)) == if is_on_bus { 0 } else { 1 }

  prove services.count(it => it.allergy_meals.has(pupil))
    == services.map(it => it.sitting).count(it => is_plated_at(it, pupil, day))
}

// --- For only_asked_questions_shape_the_plan -----------------------------------------------------

proof fn orders_agree(room: Room, a: Day, b: Day) {
  require every other: Room { look_alike(other, a, b) }
  claim identical(Order(a, room), Order(b, room))

  forms_agree(room, a, b)
  stays_agree(room, a, b)
  prove every pupil: Pupil {
    pupil.room != room or needs_meal(a, pupil) == needs_meal(b, pupil)
  }

  prove Order(a, room).allergy_meals == Order(b, room).allergy_meals

  // The head counts agree, or the class is away and orders no regular meals.
  prove Order(a, room).regular_meals == Order(b, room).regular_meals
  prove every pupil: Pupil {
    a.place(room) is :away
      or a.head_count(room).attendance(pupil) == b.head_count(room).attendance(pupil)
  }

  prove Order(a, room).present == Order(b, room).present
}

proof fn forms_agree(room: Room, a: Day, b: Day) {
  require look_alike(room, a, b)
  claim a.place(room) == b.place(room) and a.can_host(room) == b.can_host(room)
  claim a.asks_who_stays(room) == b.asks_who_stays(room)
  claim a.others_staying(room) == b.others_staying(room)
  claim every pupil: Pupil {
    pupil.room != room or a.is_staying(pupil) == b.is_staying(pupil)
  }

  if a.answers_for(room) is some(given) and b.answers_for(room) is some(other) {
    answers.only_asked_questions_count(given, other, room.grade.sitting)
  }
}

// Where they eat depends on the host's form too.
proof fn stays_agree(room: Room, a: Day, b: Day) {
  require every other: Room { look_alike(other, a, b) }
  claim identical(Stay(a, room), Stay(b, room))

  forms_agree(room, a, b)
  if a.head_count(room).host is some(host) { forms_agree(host, a, b) }
  prove a.has_anyone_staying(room) == b.has_anyone_staying(room)
  prove a.host(room) == b.host(room)
  prove Stay(a, room).allergy_meals == Stay(b, room).allergy_meals
}
