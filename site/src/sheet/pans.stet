// The chapter on what to cook for each sitting.
import unicode
import ../rules/clock { spoken }
import ../rules/menu { Batch, Dish, Menu }
import ../rules/plan { Plan, Service }
import ../rules/school { Pupil }
import ../wording { listed, stay_name, with_host }
import ./manual { AllergyInstruction, Chapter, Job }

// The inside of a pan, in the drawing's units.
const pan_width = 120.0
const pan_height = 80.0

fn pans_of(dish: Dish, pans: Int) -> Text {
  "{pans.with_noun("pan", "pans")} of {unicode.lower(dish.label)}"
}

// It's none unless the child has stayed behind from a trip.
fn host_of(pupil: Pupil, service: Service) -> Text? {
  for stay in service.guests {
    if stay.allergy_meals.has(pupil) { return with_host(stay) }
  }

  none
}

pub view PansChapter(number: Int, plan: Plan, menu: Menu) {
  totals = menu.dishes().map(dish => pans_of(dish, plan.pans(dish)))

  <Chapter number={number} title="Cook the pans" summary="{listed(totals)} in all">
    for i, service in plan.services.filter(it => it.is_open()) {
      <SittingJob number="{number}.{i + 1}" service={service} menu={menu}/>
    }
    for service in plan.services if not service.is_open() {
      <p class="closed">
        <i>"Nobody comes at {spoken(service.sitting.starts)}, so that sitting stays closed."</i>
      </p>
    }
  </Chapter>
}

view SittingJob(number: Str, service: Service, menu: Menu) {
  sitting = service.sitting
  batches = menu.dishes().map(dish => service.batch(dish)).filter(batch => batch.pans > 0)
  diners = service.orders.map(order => Text(order.room.label)) + service.guests.map(stay_name)
  away = service.orders.filter(order => order.place is :away).map(order => Text(order.room.label))

  <Job
    number={number}
    title="{sitting.label}, {spoken(sitting.starts)}"
    caption={
      if batches.is_empty() {
        "No pans are needed."
      } else {
        "The pans from above. Slashed portions are spare."
      }
    }
  >
    view drawing() {
      for batch in batches key batch.dish { <BatchDrawing batch={batch}/> }
    }
    <p class="who">
      <b>{service.meals.with_noun("hot lunch", "hot lunches")}</b>
      " for {listed(diners)}."
      if not away.is_empty() { " Only allergy trays go to {listed(away)}." }
    </p>
    <ul>
      for batch in batches key batch.dish {
        <li>
          "Put " <b>{pans_of(batch.dish, batch.pans)}</b>
          " in the oven at {spoken(sitting.starts - batch.dish.oven_minutes)}. "
          "Serve {batch.portions}, with {batch.spare} spare."
        </li>
      }
      for pupil in service.allergy_meals {
        <AllergyInstruction
          verb="plate 1 tray"
          pupil={pupil}
          contents={pupil.diet.tray}
          is_sent={service.trays_to_send().has(pupil)}
          with_host={host_of(pupil, service)}
        />
      }
    </ul>
  </Job>
}

view BatchDrawing(batch: Batch) {
  per_pan = batch.dish.per_pan()

  <div class="batch" data-dish={batch.dish}>
    <div class="sum">
      <b class="caps">{batch.dish.label}</b>
      " {batch.pans} × {per_pan} = {batch.portions} + {batch.spare} spare"
    </div>
    <div class="pans" aria-hidden="true">
      for i in 0..batch.pans {
        <Pan dish={batch.dish} served={min(per_pan, batch.portions - i * per_pan)}/>
      }
    </div>
  </div>
}

view Pan(dish: Dish, served: Int) {
  (width, height) = (pan_width / F64(dish.across), pan_height / F64(dish.down))

  <svg class="pan" viewBox="-8 -8 {pan_width + 16.0} {pan_height + 16.0}">
    <rect class="rim" x="-7" y="-7" width={pan_width + 14.0} height={pan_height + 14.0} rx="7"/>
    for i in 0..dish.per_pan() {
      (x, y) = (F64(i % dish.across) * width, F64(i / dish.across) * height)
      <rect
        class={if i < served { "served" } else { "spare" }}
        x={x}
        y={y}
        width={width}
        height={height}
      />
      if i >= served { <line x1={x} y1={y + height} x2={x + width} y2={y}/> }
    }
  </svg>
}
