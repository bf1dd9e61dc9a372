import json { Json }
import test_tabs { BrowserTab, css, open_blank_tab, open_tab }
import ./helpers {
  change_date, choose, choose_host, fill, job, leave_jonah_and_two_others, open_head_count,
  open_questions, open_who_stays, send_with_sacks, totals, tray_choice,
}
import ./rules/day { Day }
import ./rules/school { Room }

with test_tabs

test "what she has entered is there after a reload, and in another tab" {
  tab = open_tab("/")
  tab.click("4B, Mr. Haddad")
  tab.reload()
  expect tab.is_checked("4B, Mr. Haddad")
  expect open_tab("/").is_checked("4B, Mr. Haddad")
}

test "a plan that was saved before trays were asked about loads, and has its trays" {
  form = `{"reason":"no_lunch","back":840,"late_lunch":"sacks","leaves":525,"destination":"Zoo"}`
  count = `{"room":"three_b","absent":3,"from_home":6,"pupils":[["jonah","absent"]]}`
  day = `{"forms":[[{"room":"three_b"},` + form + `]],"head_counts":[["three_b",` + count + `]]}`
  tab = open_blank_tab()
  tab.store(:local, "odd-day", `{"date":"2027-03-02","menu":"ziti","day":` + day + `}`)
  tab.visit("/?step=questions")
  expect tab.is_checked(tray_choice(:jonah, true)) and totals(tab) == "205 + 0 + 79"
  tab.click("Field trip")
  expect totals(tab) == "203 + 14 + 67" and tab.is_visible("Staying at school: nobody")
}

test "going on moves the focus to the next step, and Back returns" {
  tab = open_questions(["Third grade"])
  expect tab.is_focused(css("h2", text: "What happens to their lunch?"))
  tab.back()
  expect tab.is_checked("Third grade")
}

test "with no classes checked, the questions point back to the first step" {
  tab = open_questions([])
  tab.click("Choose classes")
  expect tab.is_visible("Try a zoo day")
}

test "the example fills in the form, and is only offered while there's nothing to lose" {
  tab = open_tab("/")
  tab.click("Try a zoo day")
  expect tab.texts(css(".outcome")) == ["Sacks on the 8:45 am bus", "Late sitting, 1:00 pm"]
  expect tab.is_visible("Nothing is left to answer.") and totals(tab) == "182 + 39 + 63"
  tab.back()
  expect not tab.is_visible("Try a zoo day")
}

test "the zoo day reads as README.md shows it" {
  tab = open_tab("/")
  for target in ["Try a zoo day", "See the kitchen sheet"] { tab.click(target) }
  expect tab.texts(css(".totals")) == ["182 hot + 39 sack + 63 no meal = 284 children"]
  expect tab.is_visible("39 sacks in 2 coolers")
  expect job(tab, "1.1")[..2] + job(tab, "1.2")[..2] == [
    "1.1 Cooler 3A, for the 8:45 am bus",
    "21 sacks for Ms. Okafor's class. Destination: City Zoo",
    "1.2 Cooler 3B, for the 8:45 am bus",
    "18 sacks for Mr. Brennan's class. Destination: City Zoo",
  ]
}

test "every step fits a phone" {
  tab = open_tab("/")
  tab.resize(360, 740)
  tab.click("Try a zoo day")
  tab.type("Destination", "W".repeat(40))
  if each(false, true) {
    open_who_stays(tab, "Third grade")
    for box in ["Jonah K. stays", "Priya S. stays"] { tab.click(box) }
  }

  for step in ["Classes", "Questions", "Kitchen sheet"] {
    tab.click(step)
    expect not tab.overflows_horizontally(css("html"))
  }

  expect not tab.overflows_horizontally(css(".roll"))
}

test "a printout has the sheet and none of the controls" {
  tab = open_tab("/?step=sheet")
  controls = ["Print", "New day", "Questions"]
  expect controls.all(control => tab.is_visible(control))
  tab.set_printing(true)
  expect tab.is_visible("Kitchen manual") and not controls.any(control => tab.is_visible(control))
}

test "a printout keeps its draft notice, its allergy meals and its spare portions" {
  tab = open_tab("/")
  for target in ["Try a zoo day", "Classes", "KA, Ms. Abara", "Kitchen sheet"] { tab.click(target) }
  tab.set_printing(true)
  printed = tab.screen()
  for line in [
    "Answers are missing for Class KA.",
    "No dairy: seal and label 1 sack for Priya S., 3B.",
    "No gluten: plate 1 tray for Wren T., 5A.",
    "Serve 40, with 8 spare.",
    "Whole school",
    "◆ No dairy: Priya S.",
  ] {
    expect printed.contains(line)
  }

  expect not printed.contains("Change an answer")
}

test "two tabs can fill in one form between them" {
  office = open_questions(["Third grade"])
  kitchen = open_tab("/?step=questions")
  office.click("Field trip")
  kitchen.click("2:00 pm")
  office.click("Sack lunches")
  kitchen.click("8:45 am")
  expect totals(office) == "182 + 39 + 63" and totals(kitchen) == "182 + 39 + 63"
}

// Takes some steps in a second tab, whose saves `tab` doesn't hear of.
fn unheard_by(tab: BrowserTab, steps: fn(BrowserTab)) {
  other = open_blank_tab(browser: "other")
  other.store(:local, "odd-day", tab.stored(:local, "odd-day"))
  other.visit(tab.address())
  steps(other)
  tab.store(:local, "odd-day", other.stored(:local, "odd-day"), is_heard: false)
}

test "a tab that's behind doesn't put back the old time of the bus" {
  tab = open_questions(["Third grade"])
  send_with_sacks(tab, "Third grade", "08:45", "Zoo")
  unheard_by(tab, other => other.click("8:15 am"))
  tab.type("Destination", "Farm")
  expect tab.texts(css(".outcome")) == ["Sacks on the 8:15 am bus"]
}

test "a tab that's behind doesn't replace a real day with the example" {
  tab = open_tab("/")
  unheard_by(tab, other => other.click("KA, Ms. Abara"))
  tab.click("Try a zoo day")
  expect tab.texts(css(".party h3")) == ["Class KA"]
}

test "a tab that's behind doesn't cancel a tray that another has brought back" {
  tab = open_questions(["3B, Mr. Brennan"])
  for target in ["No lunch", tray_choice(:jonah, false)] { tab.click(target) }
  unheard_by(tab, other => other.click(tray_choice(:jonah, true)))
  tab.click(tray_choice(:priya, false))
  expect tab.is_checked(tray_choice(:jonah, true)) and totals(tab) == "204 + 0 + 80"
}

test "a tab that's behind still asks about the head counts on a new date" {
  tab = open_questions(["3B, Mr. Brennan"])
  tab.click("Head count")
  unheard_by(tab, other => other.type("Jonah K.", "Absent"))
  change_date(tab, "2027-03-05")
  tab.click("Clear them")
  expect tab.value("Jonah K.") == "needs_meal" and totals(tab) == "221 + 0 + 63"
}

test "everyone brings lunch, even if another tab has just lowered the absences" {
  tab = open_questions(["1A, Mrs. Patel"])
  tab.click("Head count")
  tab.type("Absent in 1A", "3")
  unheard_by(tab, other => other.type("Absent in 1A", "1"))
  tab.click("Everyone brings lunch in 1A")
  expect tab.texts(css("summary")) == ["Head count: 1 absent, 21 bringing lunch"]
}

type StayEdit = pupil | number | host

fn change_who_stays(tab: BrowserTab, change: StayEdit) {
  match change {
    :pupil => tab.click("Priya S. stays")
    :number => tab.type("Others staying in 3B", "5")
    :host => choose_host(tab, :three_b, :ka)
  }
}

test "a tab that's behind keeps what another has said of who stays" {
  tab = leave_jonah_and_two_others(:two_a)
  last = each(StayEdit.pupil, StayEdit.number, StayEdit.host)
  unheard_by(tab, other => {
    open_who_stays(other, "Third grade")
    for it in StayEdit.all.filter(change => change != last) { change_who_stays(other, it) }
  })

  change_who_stays(tab, last)
  expect tab.is_visible("Staying at school: 7 children from 3B (with KA)")
}

// Changes something in each part of the zoo day.
fn change_plans(tab: BrowserTab) {
  for label in ["New schedule", "Early sitting", "Field trip"] { choose(tab, "Third grade", label) }
  for time in ["12:45 pm", "8:15 am"] { tab.click(time) }
  tab.type("Destination", "Farm")

  choose(tab, "Fifth grade", "Head count")
  for field in ["Absent in 5A", "Bringing lunch in 5A"] { tab.type(field, "1") }
  tab.type("Wren T.", "Absent")
  choose(tab, "Fifth grade", "Field trip")
  fill(tab, "Fifth grade", "Back at school", "10:00")
  choose(tab, "Fifth grade", "New schedule")

  tab.type("Menu", "Enchilada bake and corn")
  change_date(tab, "2027-03-04")
  tab.click("Keep them")
}

test "each control saves the same day, whether or not its tab is behind" {
  set_time_limit(120s)
  (target, text) = each(
    (css("[aria-label='Third grade'] [aria-label='No lunch']"), ""),
    ("12:00 pm", ""),
    (css("[aria-label='Third grade'] [aria-label='Late sitting']"), ""),
    ("9:15 am", ""),
    ("Destination", "Museum"),
    (css("[aria-label='Fifth grade'] [aria-label='Early sitting']"), ""),
    ("Absent in 5A", "2"),
    ("Bringing lunch in 5A", "2"),
    ("Everyone brings lunch in 5A", ""),
    ("Wren T.", "Brings lunch"),
    ("Answer for 3A and 3B separately", ""),
    ("Menu", "Square pizza and broccoli"),
    ("Date", "2027-03-05"),
  )

  saves = ["behind", "up to date"].map(browser => {
    tab = open_tab("/", browser: browser)
    tab.click("Try a zoo day")
    tab.type("Back at school", "12:30")
    unheard_by(tab, change_plans)
    if browser == "up to date" { tab.reload() }

    open_head_count(tab, "Fifth grade")
    if text.is_empty() { tab.click(target) } else { tab.type(target, text) }
    tab.focus("New day")
    if target == "Date" { tab.click("Keep them") }
    tab.stored(:local, "odd-day")
  })

  expect saves[0] == saves[1]
}

test "the form still works when the browser can't save" {
  tab = open_tab("/")
  tab.set_storage_full(true)
  for target in ["Third grade", "Questions", "No lunch"] { tab.click(target) }
  expect totals(tab) == "185 + 0 + 99"
}

data Stored { day: Day }
Stored is Json

fn stored_day(tab: BrowserTab) -> Day {
  json.decode<Stored>(tab.stored(:local, "odd-day") else "").day
}

// A click on one of a step's boxes and buttons, other than those that answer a question.
data StrayClick { is_on_classes: Bool, position: u8 }
type StrayClicks = List<StrayClick> where it.size <= 6

fn StrayClick.make(self, tab: BrowserTab) {
  tab.click(if @is_on_classes { "Classes" } else { "Questions" })
  controls = "header button, .whole-grade, .tile strong, .party > button"
  labels = tab.texts(css(controls))
  tab.click(css(controls, text: labels[@position % labels.size]))
}

test "no clicks lose what she has entered, unless she agrees to that" (clicks: StrayClicks) {
  set_time_limit(120s)
  tab = open_tab("/")
  for target in ["Try a zoo day", "Answer for 3A and 3B separately"] { tab.click(target) }
  choose(tab, "Class 3B", "Head count")
  tab.type("Jonah K.", "Absent")
  before = stored_day(tab)

  for click in clicks {
    click.make(tab)
    tab.press("escape")
  }

  after = stored_day(tab)
  for room in [Room.three_a, :three_b, :five_a, :five_b] {
    expect after.answers_for(room) == before.answers_for(room)
    expect after.head_count(room) == before.head_count(room)
  }
}

test "clicking and typing at random never breaks the page or loses a child" {
  set_time_limit(120s)
  simulate(only: [], () => {
    tab = open_tab("/")
    tab.click("Try a zoo day")
    tab.run_random_steps(40)
    tab.visit("/")
    expect tab.count(css("[data-mark]")) == 284 and not tab.screen().contains("couldn't be read")
  })
}
