// The kitchen's plan for a day: what to cook for each sitting, and what to pack for each bus.
import ./answers { Answers, Bus, agree_on }
import ./clock { Time }
import ./day { Carryover, Day, Party, keeps_who_eats }
import ./menu { Batch, Dish }
import ./order { Order, eats_with_class, needs_meal }
import ./school { Pupil, Room, Sitting }
import ./stay { Stay, is_hosted_at }

pub const sacks_per_cooler = 28

// One sitting, and the classes that come to it or are sent trays from it. Its `guests` have stayed
// behind from their classes' trips.
pub type Service {
  pub readonly key sitting: Sitting,
  pub readonly orders: List<Order>,
  pub readonly guests: List<Stay>,
  pub readonly meals: Int,
  pub readonly allergy_meals: List<Pupil>,
}
  claim @meals
    == @orders.sum(it => it.regular_meals)
      + @guests.sum(it => it.regular_meals)
      + @allergy_meals.size
  claim @allergy_meals
    == @orders.flat_map(it => it.allergy_meals) + @guests.flat_map(it => it.allergy_meals)

// Each class on a trip has a cooler to itself, so two buses that leave together never share one.
pub data Cooler { bus: Bus, order: Order }

claim every room: Room { room.enrolled <= sacks_per_cooler }

pub type Plan {
  pub readonly orders: List<Order>,
  pub readonly services: List<Service>,
  pub readonly coolers: List<Cooler>,
}
  claim is_by_departure(@coolers)

pub fn Plan.new(day: Day) -> Plan {
  claim never panics
  claim terminates

  // Every child is counted exactly once.
  claim result.orders.map(it => it.room) == Room.all
  claim result.orders == Room.all.map(room => Order(day, room))
  claim result.hot() + result.sacks() + result.no_meal() == school.enrollment

  // A sitting cooks for the classes that come to it or are sent its trays, for its guests, and for
  // no others.
  claim every it in result.orders { it.place == day.place(it.room) }
  claim every it in result.services { it.meals == meals_at(it.sitting, result.orders) }
  claim every it in result.services { it.orders == orders_at(it.sitting, result.orders) }
  claim every it in result.services { it.guests == guests_at(it.sitting, result.orders) }

  // An allergy meal is made for the sitting that its class comes to, or for its usual one if the
  // class has no lunch, or for the host's if the child stays, and for no other.
  claim result.services.map(it => it.sitting) == Sitting.all
  claim every pupil: Pupil {
    every service in result.services {
      service.allergy_meals.has(pupil)
        == (needs_meal(day, pupil) and is_plated_at(service.sitting, pupil, day))
    }
  }

  // If the child goes with sacks, the meal is in the class's cooler, on its bus, and in no other.
  claim every room: Room {
    (day.place(room) is :bus(_)) == result.coolers.any(it => it.order.room == room)
  }

  claim every cooler in result.coolers { day.place(cooler.order.room) == :bus(cooler.bus) }
  claim every cooler in result.coolers { has_own_allergy_meals(cooler.order, day) }

  // A class has only one cooler, which holds the meals of all who go.
  claim every cooler in result.coolers { result.orders.has(cooler.order) }
  claim every room: Room { result.coolers.count(it => it.order.room == room) <= 1 }

  orders = orders_for(day)
  proof children_add_up(orders)
  prove every it in orders {
    every sitting: Sitting {
      every pupil: Pupil {
        has_tray_at(sitting, pupil, it)
          == (pupil.room == it.room
            and needs_meal(day, pupil)
            and is_plated_at(sitting, pupil, day))
      }
    }
  } by {
    trays_are_where_they_eat(day, it)
  }

  Plan { orders, services: services_for(orders), coolers: coolers_for(orders) }
}

fn orders_for(day: Day) -> List<Order> {
  claim result == Room.all.map(room => Order(day, room))
  claim result.map(it => it.room) == Room.all
  claim result.sum(it => it.room.enrolled) == school.enrollment
  claim every room: Room { result.any(it => it.room == room) }
  claim every room: Room { result.count(it => it.room == room) == 1 }
  claim every it in result {
    it.place == day.place(it.room) and has_own_allergy_meals(it, day)
  }

  claim every it in result { identical(it.stay, Stay(day, it.room)) }

  orders = Room.all.map(room => Order(day, room))
  proof classes_add_up(orders)
  orders
}

fn services_for(orders: [Order]) -> List<Service> {
  claim result.map(service => service.sitting) == Sitting.all
  claim every service in result { service.meals == meals_at(service.sitting, orders) }
  claim every service in result { service.orders == orders_at(service.sitting, orders) }
  claim every service in result { service.guests == guests_at(service.sitting, orders) }
  claim every service in result { has_allergy_meals_of(service, orders) }
  claim result.sum(service => service.meals) == orders.sum(it => it.hot())

  proof sittings_add_up(orders)
  Sitting.all.map(sitting => service_for(sitting, orders))
}

fn service_for(sitting: Sitting, orders: [Order]) -> Service {
  claim result.sitting == sitting and result.meals == meals_at(sitting, orders)
  claim result.orders == orders_at(sitting, orders)
  claim result.guests == guests_at(sitting, orders)
  claim has_allergy_meals_of(result, orders)

  var here = List<Order>(), guests = List<Stay>(), meals = 0
  var trays = List<Pupil>(), guest_trays = List<Pupil>()
  for at, order in orders {
    invariant 0 <= meals <= at * sacks_per_cooler

    if order.sitting() == sitting {
      here.push(order)
      meals += order.meals()
      trays.extend(order.allergy_meals)
    }

    if order.stay.meals() > 0 and order.stay.sitting == sitting {
      guests.push(order.stay)
      meals += order.stay.meals()
      guest_trays.extend(order.stay.allergy_meals)
    }
  }

  Service { sitting, orders: here, guests, meals, allergy_meals: trays + guest_trays }
}

// It leaves out the classes in which nobody stays.
pub fn stays_of(orders: [Order]) -> List<Stay> {
  orders.map(it => it.stay).filter(it => it.meals() > 0)
}

fn coolers_for(orders: [Order]) -> List<Cooler> {
  claim result.sum(cooler => cooler.order.meals()) == orders.sum(it => it.sacks())
  claim every cooler in result { cooler.order.place == :bus(cooler.bus) }
  claim every cooler in result {
    any it in orders { identical(it, cooler.order) }
  }

  claim every it in orders {
    it.place is not :bus(_) or result.any(cooler => cooler.order.room == it.room)
  }

  claim every room: Room {
    result.count(it => it.order.room == room) <= orders.count(it => it.room == room)
  }

  claim is_by_departure(result)

  var coolers = List<Cooler>()
  for order in orders {
    if order.place is :bus(bus) { coolers.push(Cooler { bus, order }) }
  }

  // A bus with no time yet may turn out to be the first to leave.
  coolers.sorted_by(cooler => (cooler.bus.leaves else 0, Int(cooler.order.room)))
}

pub fn Plan.hot(self) -> Int { @services.sum(service => service.meals) }
pub fn Plan.sacks(self) -> Int { @coolers.sum(cooler => cooler.order.meals()) }
pub fn Plan.no_meal(self) -> Int { @orders.sum(it => it.no_meal) }

pub fn Plan.orders_of(self, party: Party) -> List<Order> {
  @orders.filter(it => party.rooms().has(it.room))
}

// Each sitting gets fresh pans, so one's spare portions aren't counted toward the next.
pub fn Plan.pans(self, dish: Dish) -> Int { @services.sum(service => service.batch(dish).pans) }

// The times at which a bus leaves, earliest first, after none if a bus has no time yet.
pub fn Plan.departures(self) -> List<Time?> {
  var times = List<Time?>()
  for cooler in @coolers {
    if not times.has(cooler.bus.leaves) { times.push(cooler.bus.leaves) }
  }

  times
}

pub fn Plan.coolers_leaving(self, time: Time?) -> List<Cooler> {
  @coolers.filter(cooler => cooler.bus.leaves == time)
}

// A class in which everyone brings their own lunch has nothing to put in its cooler.
pub fn Plan.coolers_to_pack(self) -> List<Cooler> {
  claim result.sum(cooler => cooler.order.meals()) == @sacks()
  claim every cooler in @coolers {
    result.has(cooler)
      == (cooler.order.regular_meals > 0 or not cooler.order.allergy_meals.is_empty())
  }

  claim every cooler in result { @coolers.has(cooler) }
  claim is_by_departure(result)

  @coolers.filter(cooler => cooler.order.meals() > 0)
}

pub fn Plan.pupils_without_meals(self) -> List<Pupil> {
  Pupil.all.filter(
    pupil => not @orders.any(it => it.allergy_meals.has(pupil) or it.stay.allergy_meals.has(pupil))
  )
}

pub fn Service.is_open(self) -> Bool {
  // The sheet leaves out a closed sitting, so no meal may be waiting there.
  claim result or (@meals == 0 and @allergy_meals.is_empty())

  not @orders.is_empty() or not @guests.is_empty()
}

// The children whose class has no lunch, so that their trays go to the classroom.
pub fn Service.trays_to_send(self) -> List<Pupil> {
  @orders.filter(it => it.place is :away).flat_map(it => it.allergy_meals)
}

pub fn Service.seated(self) -> Int {
  @orders.sum(it => it.present) + @guests.sum(it => it.meals())
}

pub fn Service.is_crowded(self) -> Bool { @seated() > school.seats }

// Allergy meals are made apart, so they take no portion from the pans.
pub fn Service.batch(self, dish: Dish) -> Batch {
  claim result.dish == dish and result.portions + @allergy_meals.size == @meals

  Batch(dish, @orders.sum(it => it.regular_meals) + @guests.sum(it => it.regular_meals))
}

// The rest of this file is only for the proofs above.

spec fn is_by_departure(coolers: [Cooler]) -> Bool {
  every later in 0..coolers.size {
    every earlier in 0..later { may_come_before(coolers[earlier], coolers[later]) }
  }
}

// The coolers whose bus has no time come before all the others, in class order.
spec fn may_come_before(a: Cooler, b: Cooler) -> Bool {
  match (a.bus.leaves, b.bus.leaves) {
    (some(first), some(second)) => first <= second
    (some(_), none) => false
    (none, some(_)) => true
    (none, none) => Int(a.order.room) <= Int(b.order.room)
  }
}

spec fn is_plated_at(sitting: Sitting, pupil: Pupil, day: Day) -> Bool {
  room = pupil.room
  if day.is_staying(pupil) { return is_hosted_at(sitting, room, day) }
  day.place(room) == :cafeteria(sitting)
    or (day.place(room) is :away and room.grade.sitting == sitting)
}

spec fn orders_at(sitting: Sitting, orders: [Order]) -> [Order] {
  orders.filter(it => it.sitting() == sitting)
}

spec fn guests_at(sitting: Sitting, orders: [Order]) -> [Stay] {
  orders.map(it => it.stay).filter(it => it.meals() > 0 and it.sitting == sitting)
}

spec fn has_own_allergy_meals(order: Order, day: Day) -> Bool {
  every pupil: Pupil {
    order.allergy_meals.has(pupil) == (pupil.room == order.room and eats_with_class(day, pupil))
  }
}

spec fn has_allergy_meals_of(service: Service, orders: [Order]) -> Bool {
  every pupil: Pupil {
    service.allergy_meals.has(pupil) == orders.any(it => has_tray_at(service.sitting, pupil, it))
  }
}

spec fn has_tray_at(sitting: Sitting, pupil: Pupil, order: Order) -> Bool {
  (order.sitting() == sitting and order.allergy_meals.has(pupil))
    or (order.stay.sitting == sitting and order.stay.allergy_meals.has(pupil))
}

proof fn trays_are_where_they_eat(day: Day, order: Order) {
  require order.place == day.place(order.room) and has_own_allergy_meals(order, day)
  require identical(order.stay, Stay(day, order.room))
  claim every sitting: Sitting {
    every pupil: Pupil {
      has_tray_at(sitting, pupil, order)
        == (pupil.room == order.room
          and needs_meal(day, pupil)
          and is_plated_at(sitting, pupil, day))
    }
  }
}

proof fn classes_add_up(orders: [Order]) {
  require orders.map(it => it.room) == Room.all
  claim orders.sum(it => it.room.enrolled) == school.enrollment

  prove orders.sum(it => it.room.enrolled) == orders.map(it => it.room).sum(it => it.enrolled)
}

proof fn children_add_up(orders: [Order]) {
  spec fed = orders.sum(it => it.hot()) + orders.sum(it => it.sacks())
  claim fed + orders.sum(it => it.no_meal) == orders.sum(it => it.room.enrolled)

  if orders.size > 0 { children_add_up(orders[..orders.size - 1]) }
}

spec fn meals_at(sitting: Sitting, orders: [Order]) -> Int {
  orders.sum(it => if it.sitting() == sitting { it.meals() } else { 0 })
    + orders.sum(it => if it.stay.sitting == sitting { it.stay.meals() } else { 0 })
}

proof fn sittings_add_up(orders: [Order]) {
  claim Sitting.all.sum(sitting => meals_at(sitting, orders)) == orders.sum(it => it.hot())

  if orders.size > 0 { sittings_add_up(orders[..orders.size - 1]) }
}

// A child with an allergy goes without a meal only if she has said so of that child by name.
pub proof fn only_a_name_cancels_an_allergy_meal(day: Day, pupil: Pupil) {
  require day.wants_tray(pupil) and day.head_count(pupil.room).attendance(pupil) == :needs_meal
  claim Plan(day).services.any(it => it.allergy_meals.has(pupil))
    or Plan(day).coolers.any(it => it.order.allergy_meals.has(pupil))

  prove needs_meal(day, pupil)

  if day.is_staying(pupil) {
    spec hosted = Stay(day, pupil.room).sitting
    prove Plan(day).services[Int(hosted)].sitting == hosted
  } else if Order(day, pupil.room).sitting() is some(sitting) {
    prove Plan(day).services[Int(sitting)].sitting == sitting
  } else {
    prove day.place(pupil.room) is :bus(_)
    prove Plan(day).coolers.any(it => it.order.room == pupil.room)
  }
}

// Whatever she said for the old date, each child with an allergy has a meal on the new one, and has
// it with the class, unless she chose to keep what she had said.
pub proof fn a_new_date_feeds_every_child(day: Day, carryover: Carryover?, pupil: Pupil) {
  require carryover is not some(:keep)
  claim if on_new_date(day, carryover) is some(next) {
    Order(next, pupil.room).allergy_meals.has(pupil)
  }
}

fn on_new_date(take day: Day, carryover: Carryover?) -> Day? {
  if day.carry_over(carryover) { day } else { none }
}

// Staying behind only moves a meal. Whoever stays, and whatever becomes of the host or of any other
// class, a class has as many regular meals and the same allergy meals.
pub proof fn staying_only_moves_meals(room: Room, a: Day, b: Day) {
  require a.place(room) is not :away and b.place(room) is not :away
  require keeps_who_eats(a.head_count(room), b.head_count(room))

  spec one = Order(a, room)
  spec other = Order(b, room)
  claim one.regular_meals + one.stay.regular_meals == other.regular_meals + other.stay.regular_meals
  claim every pupil: Pupil { has_meal_for(pupil, one) == has_meal_for(pupil, other) }
  claim one.hot() + one.sacks() == other.hot() + other.sacks()

  prove every pupil: Pupil {
    pupil.room != room or needs_meal(a, pupil) == needs_meal(b, pupil)
  }

  prove one.allergy_meals.size + one.stay.allergy_meals.size
    == other.allergy_meals.size + other.stay.allergy_meals.size
}

spec fn has_meal_for(pupil: Pupil, order: Order) -> Bool {
  order.allergy_meals.has(pupil) or order.stay.allergy_meals.has(pupil)
}

// Children who stay with a host find some of that class in the cafeteria, at their own sitting.
pub proof fn nobody_is_left_with_an_empty_class(day: Day, room: Room) {
  spec stay = Order(day, room).stay
  claim if stay.host is some(host) {
    Order(day, host).present > 0 and Order(day, host).place == :cafeteria(stay.sitting)
  }
}

// An allergy meal that's needed is at one sitting or in one cooler, and never at both or neither.
pub proof fn an_allergy_meal_is_in_one_place(day: Day, pupil: Pupil) {
  require needs_meal(day, pupil)

  // It's only off its class's bus if she has said by name that the child stays.
  spec is_on_bus =
    day.place(pupil.room) is :bus(_) and not day.head_count(pupil.room).named_to_stay.has(pupil)
  claim Plan(day).coolers.count(it => it.order.allergy_meals.has(pupil))
    == if is_on_bus { 1 } else { 0 }
  claim Plan(day).services.count(it => it.allergy_meals.has(pupil)) == if is_on_bus { 0 } else { 1 }

  prove is_on_bus == (day.place(pupil.room) is :bus(_) and not day.is_staying(pupil))
  prove every it in Plan(day).coolers {
    it.order.allergy_meals.has(pupil) == (is_on_bus and it.order.room == pupil.room)
  }

  prove Plan(day).coolers.count(it => it.order.allergy_meals.has(pupil))
    == if is_on_bus { Plan(day).coolers.count(it => it.order.room == pupil.room) } else { 0 }
  one_sitting_plates_it(day, pupil, Plan(day).services)
}

proof fn one_sitting_plates_it(day: Day, pupil: Pupil, services: [Service]) {
  require services.map(it => it.sitting) == Sitting.all
  require every it in services {
    it.allergy_meals.has(pupil) == is_plated_at(it.sitting, pupil, day)
  }

  spec is_on_bus = day.place(pupil.room) is :bus(_) and not day.is_staying(pupil)
  claim services.count(it => it.allergy_meals.has(pupil)) == if is_on_bus { 0 } else { 1 }

  prove services.count(it => it.allergy_meals.has(pupil))
    == services.map(it => it.sitting).count(it => is_plated_at(it, pupil, day))
}

// While her choice of sacks applies, the meals of all who go are in a cooler, and none is cooked.
pub proof fn chosen_sacks_are_packed(day: Day, room: Room, given: Answers) {
  require day.answers_for(room) == given and given.late_lunch is some(:sacks)
  require given.questions(room.grade.sitting).has(:late_lunch)
  claim Plan(day).coolers.any(it => it.order == Order(day, room))
  claim every service in Plan(day).services { not service.orders.any(it => it.room == room) }

  prove every service in Plan(day).services {
    every it in orders_at(service.sitting, Plan(day).orders) { it.room != room }
  }
}

// A sitting stays open while a class is counted at it, even with no meals to serve.
pub proof fn a_class_keeps_its_sitting_open(day: Day, room: Room, sitting: Sitting) {
  require day.place(room) == :cafeteria(sitting)
  claim Plan(day).services.any(it => it.sitting == sitting and it.is_open())

  spec service = Plan(day).services[Int(sitting)]
  prove service.sitting == sitting
  prove Plan(day).orders[Int(room)].sitting() == sitting
  prove not orders_at(sitting, Plan(day).orders).is_empty()
}

// After "Everyone brings lunch" a class orders no regular meal, whatever becomes of its absences.
pub proof fn a_picnic_needs_no_regular_meal(day: Day, room: Room, absent: Int) {
  require day.is_affected(room) and 0 <= absent <= room.without_allergies()

  spec pressed = Order(with_picnic(day, room), room)
  spec recounted = Order(with_absent(with_picnic(day, room), room, absent), room)
  claim pressed.regular_meals == 0 and pressed.stay.regular_meals == 0
  claim recounted.regular_meals == 0 and recounted.stay.regular_meals == 0
}

// That button takes no child's allergy meal away, and leaves no child out of the seat count.
pub proof fn a_picnic_costs_no_allergy_meal_or_seat(day: Day, pressed_for: Room, room: Room) {
  spec before = Order(day, room)
  spec after = Order(with_picnic(day, pressed_for), room)
  claim after.place == before.place
  claim after.allergy_meals == before.allergy_meals
  claim after.stay.allergy_meals == before.stay.allergy_meals
  claim after.present + after.stay.meals() == before.present + before.stay.meals()
}

fn with_picnic(take day: Day, room: Room) -> Day {
  day.set_all_from_home(room)
  day
}

fn with_absent(take day: Day, room: Room, absent: Int) -> Day {
  require 0 <= absent <= room.without_allergies()

  day.set_absent(room, absent)
  day
}

// Two days that agree on every question that's asked have the same plan, down to the last pan and
// cooler, whatever is left over from the questions that no longer apply.
pub proof fn only_asked_questions_shape_the_plan(a: Day, b: Day) {
  require every room: Room { look_alike(room, a, b) }
  claim Plan(a) == Plan(b)

  prove every room: Room { identical(Order(a, room), Order(b, room)) } by {
    orders_agree(room, a, b)
  }

  prove identical(orders_for(a), orders_for(b))
}

proof fn orders_agree(room: Room, a: Day, b: Day) {
  require every other: Room { look_alike(other, a, b) }
  claim identical(Order(a, room), Order(b, room))

  forms_agree(room, a, b)
  stays_agree(room, a, b)
  prove every pupil: Pupil {
    pupil.room != room or needs_meal(a, pupil) == needs_meal(b, pupil)
  }

  prove Order(a, room).allergy_meals == Order(b, room).allergy_meals

  // The head counts agree, or the class is away and orders no regular meals.
  prove Order(a, room).regular_meals == Order(b, room).regular_meals
  prove every pupil: Pupil {
    a.place(room) is :away
      or a.head_count(room).attendance(pupil) == b.head_count(room).attendance(pupil)
  }

  prove Order(a, room).present == Order(b, room).present
}

proof fn forms_agree(room: Room, a: Day, b: Day) {
  require look_alike(room, a, b)
  claim a.place(room) == b.place(room) and a.can_host(room) == b.can_host(room)
  claim a.asks_who_stays(room) == b.asks_who_stays(room)
  claim a.others_staying(room) == b.others_staying(room)
  claim every pupil: Pupil {
    pupil.room != room or a.is_staying(pupil) == b.is_staying(pupil)
  }

  if a.answers_for(room) is some(given) and b.answers_for(room) is some(other) {
    answers.only_asked_questions_count(given, other, room.grade.sitting)
  }
}

// Where they eat depends on the host's form too.
proof fn stays_agree(room: Room, a: Day, b: Day) {
  require every other: Room { look_alike(other, a, b) }
  claim identical(Stay(a, room), Stay(b, room))

  forms_agree(room, a, b)
  if a.head_count(room).host is some(host) { forms_agree(host, a, b) }
  prove a.has_anyone_staying(room) == b.has_anyone_staying(room)
  prove a.host(room) == b.host(room)
  prove Stay(a, room).allergy_meals == Stay(b, room).allergy_meals
}

// The head count is a question too. A class that has no lunch is asked about its trays instead.
spec fn look_alike(room: Room, a: Day, b: Day) -> Bool {
  given = a.answers_for(room) else return not b.is_affected(room)
  other = b.answers_for(room) else return false
  given.questions(room.grade.sitting).all(question => agree_on(question, given, other))
    and if given.reason is some(:no_lunch) {
      every pupil: Pupil {
        pupil.room != room or a.wants_tray(pupil) == b.wants_tray(pupil)
      }
    } else {
      keeps_who_eats(a.head_count(room), b.head_count(room))
    }
    and (not a.asks_who_stays(room) or agree_on_who_stays(room, a, b))
}

// She's only asked about the children who need a meal, and about the host while any of them stays.
spec fn agree_on_who_stays(room: Room, a: Day, b: Day) -> Bool {
  (one, other) = (a.head_count(room), b.head_count(room))
  one.others_staying() == other.others_staying()
    and (not a.has_anyone_staying(room) or one.host == other.host)
    and every pupil: Pupil {
      one.attendance(pupil) != :needs_meal
        or one.named_to_stay.has(pupil) == other.named_to_stay.has(pupil)
    }
}
