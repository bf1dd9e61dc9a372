// The chapter that accounts for every child, class by class.
import fields
import extra/data_table { column }
import ../rules/order { Order }
import ../rules/plan { Plan }
import ../rules/school
import ../wording { place_name, with_host }
import ./manual { Chapter }

pub data Line { name: Text, place: Text, hot: Int, sacks: Int, no_meal: Int, children: Int }
pub Line is fields.Fields

fn class_line(order: Order) -> Line {
  var place = place_name(order.place, [order])
  staying = order.stay.meals()
  if staying > 0 {
    place.add("; {staying.with_noun("stays", "stay")} {with_host(order.stay)}")
  }

  Line {
    name: "{order.room.label}, {order.room.teacher}",
    place,
    hot: order.hot(),
    sacks: order.sacks(),
    no_meal: order.no_meal,
    children: order.room.enrolled,
  }
}

fn total_line(plan: Plan) -> Line {
  Line {
    name: "Whole school",
    place: "",
    hot: plan.hot(),
    sacks: plan.sacks(),
    no_meal: plan.no_meal(),
    children: school.enrollment,
  }
}

pub view RollChapter(number: Int, plan: Plan) {
  // The columns don't sort, since the total has to stay at the bottom.
  live columns = [
    column("name", "Class", sortable: false),
    column("place", "Lunch", sortable: false),
    column("hot", "Hot", sortable: false),
    column("sacks", "Sack", sortable: false),
    column("no_meal", "No meal", sortable: false),
    column("children", "Children", sortable: false),
  ]
  live lines = plan.orders.map(class_line) + [total_line(plan)]
  live table = data_table.table(@lines, line => line.name, @columns)

  <Chapter
    number={number}
    title="Check the count"
    summary="“No meal” is absent, away or bringing lunch"
  >
    <data_table.Table table={@table} label="Count by class" class="roll" cards={false}/>
  </Chapter>
}
