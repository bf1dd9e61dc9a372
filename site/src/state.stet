// What the manager has entered, which is saved in the browser, and the plan that follows from it.
import json { Json }
import locale
import storage
import time
import ./rules/answers { Answer }
import ./rules/day { Carryover, Day, Discard, Party }
import ./rules/example
import ./rules/head_count { Entry }
import ./rules/menu { Menu }
import ./rules/plan { Plan }
import ./rules/school { Grade, Pupil, Room }

data Saved { date: time.Date, menu: Menu, day: Day }
Saved is Json

pub var today = read_calendar()

live saved = storage.slot("odd-day", blank(@today))

pub live day = @saved.value.day
pub live plan = Plan(@day)
pub live date = @saved.value.date
pub live menu = @saved.value.menu
pub live is_unreadable = @saved.is_unreadable

// The page may stay open on the kitchen's computer for days.
task follow_calendar {
  loop {
    await sleep(10m)
    @today = read_calendar()
  }
}

fn read_calendar() -> time.Date {
  locale.local_date(Clock.now()) else panic("the clock is outside the calendar")
}

fn blank(made_on: time.Date) -> Saved {
  Saved { date: school.next_school_day(made_on), menu: :ziti, day: Day.normal() }
}

pub fn start_over() {
  @today = read_calendar()
  @saved.set(Saved { ..blank(@today), menu: @menu })
}

// Another tab may have started a real day since the example was offered.
pub fn load_example() {
  @saved.change(it => if it.day.parties().is_empty() { it.day = example.zoo_day() })
}

// Returns false, and changes nothing, if she has yet to say what carries over to that date.
pub fn set_date(chosen: time.Date, carryover: Carryover?) -> Bool {
  @saved.change(it => {
    is_ready = it.day.carry_over(carryover)
    if not is_ready and chosen != it.date { return false }
    it.date = chosen
    true
  })
}

pub fn set_menu(chosen: Menu) { @saved.change(it => it.menu = chosen) }

pub fn add(party: Party) {
  @saved.change(it => {
    for room in party.rooms() { it.day.add(room) }
  })
}

// Returns the classes to ask her about, if it wasn't done.
pub fn discard(chosen: Discard, agreed: [Room]) -> List<Room> {
  @saved.change(it => it.day.discard(chosen, agreed))
}

pub fn answer(party: Party, given: Answer) { @saved.change(it => it.day.answer(party, given)) }

pub fn split(grade: Grade) { @saved.change(it => it.day.split(grade)) }

pub fn recount(room: Room, entry: Entry) { @saved.change(it => it.day.recount(room, entry)) }

pub fn set_wants_tray(pupil: Pupil, is_wanted: Bool) {
  @saved.change(it => it.day.set_wants_tray(pupil, is_wanted))
}
