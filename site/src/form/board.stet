// A picture of lunchtime with a mark for every child, which follows the answers as they're given.
import ../rules/clock { spoken }
import ../rules/order { Order }
import ../rules/plan { Plan, Service, stays_of }
import ../rules/school { Room }
import ../rules/stay { Stay }
import ../totals { Totals }
import ../wording { bus_name }

const width = 336
const heading_height = 34
const row_height = 15

type Mark = hot | sack | allergy | no_meal

// The children in one row: those who are with their class, or those who stay behind from its trip.
type Group = with_class(Room) | staying(Room)

// A heading, and the rows that are drawn under it.
data Lane { key title: Text, note: Text, groups: List<Group>, top: Int = 0 }

fn Lane.height(self) -> Int { heading_height + @groups.size * row_height }

fn lane(title: Str, note: Str, orders: [Order], guests: [Stay] = []) -> Lane {
  groups = orders.map(it => Group.with_class(it.room)) + guests.map(it => Group.staying(it.room))
  Lane { title, note, groups }
}

fn sitting_note(service: Service) -> Text {
  if not service.is_open() { return "closed" }
  sent = service.trays_to_send().size
  if sent == 0 { "{service.meals} hot" } else { "{service.meals} hot ({sent} sent to class)" }
}

fn lay_out(plan: Plan) -> List<Lane> {
  var lanes = List<Lane>()
  for service in plan.services {
    title = "{spoken(service.sitting.starts)} {service.sitting.label}"
    lanes.push(lane(title, sitting_note(service), service.orders, guests: service.guests))
  }

  for leaves in plan.departures() {
    orders = plan.coolers_leaving(leaves).map(cooler => cooler.order)
    sacks = orders.sum(order => order.sacks()).with_noun("sack", "sacks")
    lanes.push(lane(bus_name(:lane, leaves), sacks, orders))
  }

  away = plan.orders.filter(order => order.place is :away and order.sitting() is none)
  if not away.is_empty() { lanes.push(lane("No lunch here", "", away)) }

  for i in 1..lanes.size { lanes[i].top = lanes[i - 1].top + lanes[i - 1].height() }
  lanes
}

fn row_top(lanes: [Lane], group: Group) -> Int {
  for it in lanes {
    if it.groups.find(group) is some(row) { return it.top + heading_height + row * row_height }
  }

  panic("every class is somewhere at lunchtime")
}

fn marks(order: Order) -> List<Mark> {
  regular = if order.place is :bus(_) { Mark.sack } else { Mark.hot }
  List.filled(order.allergy_meals.size, Mark.allergy)
    + List.filled(order.regular_meals, regular)
    + List.filled(order.no_meal, Mark.no_meal)
}

fn stay_marks(stay: Stay) -> List<Mark> {
  List.filled(stay.allergy_meals.size, Mark.allergy) + List.filled(stay.regular_meals, Mark.hot)
}

pub view Board(plan: Plan) {
  live lanes = lay_out(plan)

  <aside aria-label="Where everyone eats">
    <h2 class="caps">"Where everyone eats"</h2>
    <Totals plan={plan}/>
    <svg class="board" viewBox="0 0 {width} {@lanes.sum(it => it.height())}">
      for it in @lanes { <LaneHeading lane={it}/> }
      // The rows aren't inside their lanes, so that one can slide from its old lane to its new one.
      for order in plan.orders {
        <Row room={order.room} row={marks(order)} top={row_top(@lanes, :with_class(order.room))}/>
      }
      for stay in stays_of(plan.orders) {
        <Row room={stay.room} row={stay_marks(stay)} top={row_top(@lanes, :staying(stay.room))}/>
      }
    </svg>
    <p class="legend">"Each mark is one child. " <b>"◆"</b> " is an allergy meal."</p>
  </aside>
}

view LaneHeading(lane: Lane) {
  <g class="lane" style.translate="0 {lane.top}px">
    <line x1="0" x2={width} y1="9" y2="9"/>
    <text y="27">{lane.title}</text>
    <text class="note" x={width} y="27">{lane.note}</text>
  </g>
}

view Row(room: Room, row: [Mark], top: Int) {
  <g class="children" data-room={room} style.translate="0 {top}px" aria-hidden="true">
    <text y="11">{room.label}</text>
    for i, mark in row key i {
      <rect
        data-mark={mark}
        x={28 + i * 11}
        y="3"
        width="8"
        height="8"
        rx={if mark is :hot | :no_meal { 4 } else { 1 }}
      />
    }
  </g>
}
