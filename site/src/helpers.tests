// Steps that the page tests share.
import test_tabs { BrowserTab, css, open_tab }
import ./rules/school { Pupil, Room }

// Opens the page, checks each of the boxes, and goes on to the questions.
pub fn open_questions(boxes: [Str]) -> BrowserTab {
  tab = open_tab("/")
  for box in boxes { tab.click(box) }
  tab.click("On to the questions")
  tab
}

pub fn choose(tab: BrowserTab, party: Str, label: Str) {
  tab.click(css("[aria-label='{party}'] [aria-label='{label}']"))
}

pub fn fill(tab: BrowserTab, party: Str, label: Str, text: Str) {
  tab.type(css("[aria-label='{party}'] [aria-label='{label}']"), text)
}

pub fn send_with_sacks(tab: BrowserTab, party: Str, leaves: Str, destination: Str) {
  choose(tab, party, "Field trip")
  fill(tab, party, "Back at school", "14:00")
  choose(tab, party, "Sack lunches")
  fill(tab, party, "Bus leaves", leaves)
  fill(tab, party, "Destination", destination)
}

// One of the two answers to whether a child with "No lunch" still needs a meal.
pub fn tray_choice(pupil: Pupil, is_wanted: Bool) -> Text {
  label = if is_wanted { "Yes, send a tray" } else { "No" }
  css("[data-pupil={pupil.name}] [aria-label='{label}']")
}

// The numbers of hot lunches, sacks and children with no meal that the page shows.
pub fn totals(tab: BrowserTab) -> Text { tab.texts(css(".totals b"))[..3].join(" + ") }

// Opens the sheet for the day in the brief: the third grade is at the zoo, and the fifth eats late.
pub fn open_zoo_day_sheet() -> BrowserTab {
  tab = open_questions(["Third grade", "Fifth grade"])
  send_with_sacks(tab, "Third grade", "08:45", "Zoo")
  choose(tab, "Fifth grade", "New schedule")
  choose(tab, "Fifth grade", "Late sitting")
  tab.click("See the kitchen sheet")
  tab
}

pub fn host_field(room: Room) -> Text { "Which class do they join from {room.label}?" }

pub fn choose_host(tab: BrowserTab, room: Room, host: Room) {
  tab.type(host_field(room), "{host.label}, {host.teacher}")
}

// Opens the zoo day's questions, and has Jonah and two others of 3B stay at school.
pub fn leave_the_three(host: Room?) -> BrowserTab {
  tab = open_tab("/")
  tab.click("Try a zoo day")
  tab.click(css(".staying summary"))
  tab.click("Jonah K. stays")
  tab.type("Others staying in 3B", "2")
  if host is some(chosen) { choose_host(tab, :three_b, chosen) }
  tab
}

// The heading and instructions of one of the sheet's numbered jobs.
pub fn job(tab: BrowserTab, number: Str) -> List<Text> {
  tab.texts(css("[data-job='{number}'] :is(h4, p, li)"))
}
