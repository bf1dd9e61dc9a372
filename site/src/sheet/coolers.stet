// The chapter on what to pack for each bus.
import ../rules/clock { spoken }
import ../rules/menu { usual_sack }
import ../rules/order { Order }
import ../rules/plan { Cooler, Plan, sacks_per_cooler }
import ../wording { bus_name, left_behind }
import ./manual { AllergyInstruction, Chapter, Job }

const loading_minutes = 15
const sacks_per_row = 7

pub view CoolersChapter(number: Int, plan: Plan) {
  coolers = plan.coolers_to_pack()
  summary =
    "{plan.sacks().with_noun("sack", "sacks")} in {coolers.size.with_noun("cooler", "coolers")}"

  <Chapter
    number={number}
    title="Pack the coolers"
    summary={if coolers.is_empty() { "There are none to pack" } else { summary }}
  >
    for i, cooler in coolers key cooler.order.room {
      <CoolerJob number="{number}.{i + 1}" cooler={cooler}/>
    }
    for cooler in plan.coolers key cooler.order.room {
      if cooler.order.meals() > 0 { continue }
      <p>
        <i>"Nobody in {cooler.order.room.label} needs a sack, so that class takes no cooler."</i>
        if cooler.order.stay.meals() > 0 { " " <i>{left_behind(cooler.order.stay)}</i> }
      </p>
    }
  </Chapter>
}

view CoolerJob(number: Str, cooler: Cooler) {
  (order, bus) = (cooler.order, cooler.bus)

  <Job
    number={number}
    title="Cooler {order.room.label}, {bus_name(:job, bus.leaves)}"
    caption="Cooler {order.room.label} with its lid off."
  >
    view drawing() { <CoolerDrawing order={order}/> }
    <p>
      <b>{order.meals().with_noun("sack", "sacks")}</b>
      " for {order.room.teacher}'s class."
      if not bus.destination.is_blank() { " Destination: " <i>{bus.destination}</i> }
    </p>
    if order.stay.meals() > 0 { <p>{left_behind(order.stay)}</p> }
    <ul>
      for pupil in order.allergy_meals {
        <AllergyInstruction verb="seal and label 1 sack" pupil={pupil} contents={pupil.diet.sack}/>
      }
      if order.regular_meals > 0 {
        <li>
          "Pack "
          <b>{order.regular_meals.with_noun("regular sack", "regular sacks")}</b>
          ". {usual_sack}."
        </li>
      }
      <li>
        "Add ice packs, and hand it to {order.room.teacher} "
        if bus.leaves is some(leaves) {
          "by " <b>"{spoken(leaves - loading_minutes)}."</b>
        } else {
          <b>"before the bus leaves."</b>
        }
      </li>
    </ul>
  </Job>
}

fn slot_corner(slot: Int) -> (Int, Int) {
  (22 + slot % sacks_per_row * 29, 50 + slot / sacks_per_row * 22)
}

view CoolerDrawing(order: Order) {
  <svg class="cooler" viewBox="0 0 244 150" aria-hidden="true">
    <rect class="handles" x="1" y="72" width="242" height="40" rx="6"/>
    <rect class="shell" x="9" y="37" width="226" height="110" rx="12"/>
    <rect class="well" x="17" y="45" width="210" height="94" rx="5"/>
    for slot in 0..sacks_per_cooler {
      (x, y) = slot_corner(slot)
      if slot < order.meals() {
        <rect
          class={if slot < order.allergy_meals.size { "special" } else { "regular" }}
          x={x}
          y={y}
          width="26"
          height="18"
          rx="1.5"
        />
        <path class="fold" d="M {x} {y + 5} l 13 4 l 13 -4"/>
      } else {
        <rect class="vacant" x={x} y={y} width="26" height="18" rx="1.5"/>
      }
    }
    // Each label is lower than the one before, so that their leader lines don't cross.
    for slot, pupil in order.allergy_meals key pupil {
      (x, y) = slot_corner(slot)
      label_y = 8 + slot * 16
      <path class="leader" d="M {x + 13} {y} V {label_y} H 84"/>
      <text x="88" y={label_y + 4}>"{pupil.label} · {pupil.diet.label}"</text>
    }
  </svg>
}
