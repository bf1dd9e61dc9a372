// The kitchen's plan for a day: what to cook for each sitting, and what to pack for each bus.
// promises.stet states what holds of every plan, beyond the claims here.
import ./answers { Answers, Bus, agree_on }
import ./clock { Time }
import ./day { Carryover, Day, Party }
import ./head_count { keeps_who_eats }
import ./menu { Batch, Dish }
import ./order { Order, eats_with_class, needs_meal }
import ./school { Pupil, Room, Sitting }
import ./stay { Stay, is_hosted_at }

part promises, lemmas

pub const sacks_per_cooler = 28

// One sitting, and the classes that come to it or are sent trays from it. Its `guests` have stayed
// behind from their classes' trips.
pub type Service {
  pub readonly key sitting: Sitting,
  pub readonly orders: List<Order>,
  pub readonly guests: List<Stay>,
  pub readonly meals: Int,
  pub readonly allergy_meals: List<Pupil>,
}
  claim @meals
    == @orders.sum(it => it.regular_meals)
      + @guests.sum(it => it.regular_meals)
      + @allergy_meals.size
  claim @allergy_meals
    == @orders.flat_map(it => it.allergy_meals) + @guests.flat_map(it => it.allergy_meals)

// Each class on a trip has a cooler to itself, so two buses that leave together never share one.
pub data Cooler { bus: Bus, order: Order }

claim every room: Room { room.enrolled <= sacks_per_cooler }

pub type Plan {
  pub readonly orders: List<Order>,
  pub readonly services: List<Service>,
  pub readonly coolers: List<Cooler>,
}
  claim is_by_departure(@coolers)

pub fn Plan.new(day: Day) -> Plan {
  claim never panics
  claim terminates

  // Every child is counted exactly once.
  claim result.orders.map(it => it.room) == Room.all
  claim result.orders == Room.all.map(room => Order(day, room))
  claim result.hot() + result.sacks() + result.no_meal() == school.enrollment

  // A sitting cooks for the classes that come to it or are sent its trays, for its guests, and for
  // no others.
  claim every it in result.orders { it.place == day.place(it.room) }
  claim every it in result.services { it.meals == meals_at(it.sitting, result.orders) }
  claim every it in result.services { it.orders == orders_at(it.sitting, result.orders) }
  claim every it in result.services { it.guests == guests_at(it.sitting, result.orders) }

  // An allergy meal is made for the sitting that its class comes to, or for its usual one if the
  // class has no lunch, or for the host's if the child stays, and for no other.
  claim result.services.map(it => it.sitting) == Sitting.all
  claim every pupil: Pupil {
    every service in result.services {
      service.allergy_meals.has(pupil)
        == (needs_meal(day, pupil) and is_plated_at(service.sitting, pupil, day))
    }
  }

  // If the child goes with sacks, the meal is in the class's cooler, on its bus, and in no other.
  claim every room: Room {
    (day.place(room) is :bus(_)) == result.coolers.any(it => it.order.room == room)
  }

  claim every cooler in result.coolers { day.place(cooler.order.room) == :bus(cooler.bus) }
  claim every cooler in result.coolers { has_own_allergy_meals(cooler.order, day) }

  // A class has only one cooler, which holds the meals of all who go.
  claim every cooler in result.coolers { result.orders.has(cooler.order) }
  claim every room: Room { result.coolers.count(it => it.order.room == room) <= 1 }

  orders = orders_for(day)
  proof children_add_up(orders)
  prove every it in orders {
    every sitting: Sitting {
      every pupil: Pupil {
        has_tray_at(sitting, pupil, it)
          == (pupil.room == it.room
            and needs_meal(day, pupil)
            and is_plated_at(sitting, pupil, day))
      }
    }
  } by {
    trays_are_where_they_eat(day, it)
  }

  Plan { orders, services: services_for(orders), coolers: coolers_for(orders) }
}

fn orders_for(day: Day) -> List<Order> {
  claim result == Room.all.map(room => Order(day, room))
  claim result.map(it => it.room) == Room.all
  claim result.sum(it => it.room.enrolled) == school.enrollment
  claim every room: Room { result.any(it => it.room == room) }
  claim every room: Room { result.count(it => it.room == room) == 1 }
  claim every it in result {
    it.place == day.place(it.room) and has_own_allergy_meals(it, day)
  }

  claim every it in result { identical(it.stay, Stay(day, it.room)) }

  orders = Room.all.map(room => Order(day, room))
  proof classes_add_up(orders)
  orders
}

fn services_for(orders: [Order]) -> List<Service> {
  claim result.map(service => service.sitting) == Sitting.all
  claim every service in result { service.meals == meals_at(service.sitting, orders) }
  claim every service in result { service.orders == orders_at(service.sitting, orders) }
  claim every service in result { service.guests == guests_at(service.sitting, orders) }
  claim every service in result { has_allergy_meals_of(service, orders) }
  claim result.sum(service => service.meals) == orders.sum(it => it.hot())

  proof sittings_add_up(orders)
  Sitting.all.map(sitting => service_for(sitting, orders))
}

fn service_for(sitting: Sitting, orders: [Order]) -> Service {
  claim result.sitting == sitting and result.meals == meals_at(sitting, orders)
  claim result.orders == orders_at(sitting, orders)
  claim result.guests == guests_at(sitting, orders)
  claim has_allergy_meals_of(result, orders)

  var here = List<Order>(), guests = List<Stay>(), meals = 0
  var trays = List<Pupil>(), guest_trays = List<Pupil>()
  for at, order in orders {
    invariant 0 <= meals <= at * sacks_per_cooler

    if order.sitting() == sitting {
      here.push(order)
      meals += order.meals()
      trays.extend(order.allergy_meals)
    }

    if order.stay.meals() > 0 and order.stay.sitting == sitting {
      guests.push(order.stay)
      meals += order.stay.meals()
      guest_trays.extend(order.stay.allergy_meals)
    }
  }

  Service { sitting, orders: here, guests, meals, allergy_meals: trays + guest_trays }
}

// It leaves out the classes in which nobody stays.
pub fn stays_of(orders: [Order]) -> List<Stay> {
  orders.map(it => it.stay).filter(it => it.meals() > 0)
}

fn coolers_for(orders: [Order]) -> List<Cooler> {
  claim result.sum(cooler => cooler.order.meals()) == orders.sum(it => it.sacks())
  claim every cooler in result { cooler.order.place == :bus(cooler.bus) }
  claim every cooler in result {
    any it in orders { identical(it, cooler.order) }
  }

  claim every it in orders {
    it.place is not :bus(_) or result.any(cooler => cooler.order.room == it.room)
  }

  claim every room: Room {
    result.count(it => it.order.room == room) <= orders.count(it => it.room == room)
  }

  claim is_by_departure(result)

  var coolers = List<Cooler>()
  for order in orders {
    if order.place is :bus(bus) { coolers.push(Cooler { bus, order }) }
  }

  // A bus with no time yet may turn out to be the first to leave.
  coolers.sorted_by(cooler => (cooler.bus.leaves else 0, Int(cooler.order.room)))
}

pub fn Plan.hot(self) -> Int { @services.sum(service => service.meals) }
pub fn Plan.sacks(self) -> Int { @coolers.sum(cooler => cooler.order.meals()) }
pub fn Plan.no_meal(self) -> Int { @orders.sum(it => it.no_meal) }

pub fn Plan.orders_of(self, party: Party) -> List<Order> {
  @orders.filter(it => party.rooms().has(it.room))
}

// Each sitting gets fresh pans, so one's spare portions aren't counted toward the next.
pub fn Plan.pans(self, dish: Dish) -> Int { @services.sum(service => service.batch(dish).pans) }

// The times at which a bus leaves, earliest first, after none if a bus has no time yet.
pub fn Plan.departures(self) -> List<Time?> {
  var times = List<Time?>()
  for cooler in @coolers {
    if not times.has(cooler.bus.leaves) { times.push(cooler.bus.leaves) }
  }

  times
}

pub fn Plan.coolers_leaving(self, time: Time?) -> List<Cooler> {
  @coolers.filter(cooler => cooler.bus.leaves == time)
}

// A class in which everyone brings their own lunch has nothing to put in its cooler.
pub fn Plan.coolers_to_pack(self) -> List<Cooler> {
  claim result.sum(cooler => cooler.order.meals()) == @sacks()
  claim every cooler in @coolers {
    result.has(cooler)
      == (cooler.order.regular_meals > 0 or not cooler.order.allergy_meals.is_empty())
  }

  claim every cooler in result { @coolers.has(cooler) }
  claim is_by_departure(result)

  @coolers.filter(cooler => cooler.order.meals() > 0)
}

pub fn Plan.pupils_without_meals(self) -> List<Pupil> {
  Pupil.all.filter(
    pupil => not @orders.any(it => it.allergy_meals.has(pupil) or it.stay.allergy_meals.has(pupil))
  )
}

pub fn Service.is_open(self) -> Bool {
  // The sheet leaves out a closed sitting, so no meal may be waiting there.
  claim result or (@meals == 0 and @allergy_meals.is_empty())

  not @orders.is_empty() or not @guests.is_empty()
}

// The children whose class has no lunch, so that their trays go to the classroom.
pub fn Service.trays_to_send(self) -> List<Pupil> {
  @orders.filter(it => it.place is :away).flat_map(it => it.allergy_meals)
}

pub fn Service.seated(self) -> Int {
  @orders.sum(it => it.present) + @guests.sum(it => it.meals())
}

pub fn Service.is_crowded(self) -> Bool { @seated() > school.seats }

// Allergy meals are made apart, so they take no portion from the pans.
pub fn Service.batch(self, dish: Dish) -> Batch {
  claim result.dish == dish and result.portions + @allergy_meals.size == @meals

  Batch(dish, @orders.sum(it => it.regular_meals) + @guests.sum(it => it.regular_meals))
}

// The rest of this file defines the terms that the claims above use.

spec fn is_by_departure(coolers: [Cooler]) -> Bool {
  every later in 0..coolers.size {
    every earlier in 0..later { may_come_before(coolers[earlier], coolers[later]) }
  }
}

// The coolers whose bus has no time come before all the others, in class order.
spec fn may_come_before(a: Cooler, b: Cooler) -> Bool {
  match (a.bus.leaves, b.bus.leaves) {
    (some(first), some(second)) => first <= second
    (some(_), none) => false
    (none, some(_)) => true
    (none, none) => Int(a.order.room) <= Int(b.order.room)
  }
}

spec fn is_plated_at(sitting: Sitting, pupil: Pupil, day: Day) -> Bool {
  room = pupil.room
  if day.is_staying(pupil) { return is_hosted_at(sitting, room, day) }
  day.place(room) == :cafeteria(sitting)
    or (day.place(room) is :away and room.grade.sitting == sitting)
}

spec fn orders_at(sitting: Sitting, orders: [Order]) -> [Order] {
  orders.filter(it => it.sitting() == sitting)
}

spec fn guests_at(sitting: Sitting, orders: [Order]) -> [Stay] {
  orders.map(it => it.stay).filter(it => it.meals() > 0 and it.sitting == sitting)
}

spec fn has_own_allergy_meals(order: Order, day: Day) -> Bool {
  every pupil: Pupil {
    order.allergy_meals.has(pupil) == (pupil.room == order.room and eats_with_class(day, pupil))
  }
}

spec fn has_allergy_meals_of(service: Service, orders: [Order]) -> Bool {
  every pupil: Pupil {
    service.allergy_meals.has(pupil) == orders.any(it => has_tray_at(service.sitting, pupil, it))
  }
}

spec fn has_tray_at(sitting: Sitting, pupil: Pupil, order: Order) -> Bool {
  (order.sitting() == sitting and order.allergy_meals.has(pupil))
    or (order.stay.sitting == sitting and order.stay.allergy_meals.has(pupil))
}

spec fn meals_at(sitting: Sitting, orders: [Order]) -> Int {
  orders.sum(it => if it.sitting() == sitting { it.meals() } else { 0 })
    + orders.sum(it => if it.stay.sitting == sitting { it.stay.meals() } else { 0 })
}
