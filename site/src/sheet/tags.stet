// A tag for each cooler, so that the teacher can check it before the bus pulls out.
import icons { Icon }
import ../rules/plan { Cooler }
import ../wording { bus_name, left_behind }
import ./manual { Chapter }

pub view TagsChapter(number: Int, coolers: [Cooler]) {
  if coolers.is_empty() { return }
  <Chapter
    number={number}
    title="Tag the coolers"
    summary="Cut these out, and tape one to each lid"
  >
    <div class="tags">
      for cooler in coolers key cooler.order.room { <Tag cooler={cooler}/> }
    </div>
  </Chapter>
}

view Tag(cooler: Cooler) {
  (order, bus) = (cooler.order, cooler.bus)

  <div class="cooler-tag">
    <p class="bus">
      <Icon name={icons.bus}/>
      {bus_name(:tag, bus.leaves)}
      if not bus.destination.is_blank() { " · {bus.destination}" }
    </p>
    <p class="room">{order.room.label}</p>
    <div>
      <p><b>"{order.room.teacher}, {order.meals().with_noun("sack", "sacks")}"</b></p>
      for pupil in order.allergy_meals {
        <p class="named"><b>"◆ {pupil.diet.label}:"</b> " {pupil.label}"</p>
      }
      if order.allergy_meals.is_empty() { <p>"No allergy meals"</p> }
      if order.stay.meals() > 0 { <p><i>{left_behind(order.stay)}</i></p> }
    </div>
  </div>
}
