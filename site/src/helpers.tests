// Steps that the page tests share.
import test_tabs { BrowserTab, css, open_tab }
import ./rules/school { Pupil, Room }

// Opens the page, checks each of the boxes, and goes on to the questions.
pub fn open_questions(boxes: [Str]) -> BrowserTab {
  tab = open_tab("/")
  for box in boxes { tab.click(box) }
  tab.click("On to the questions")
  tab
}

pub fn choose(tab: BrowserTab, party: Str, label: Str) {
  tab.click(css("[aria-label='{party}'] [aria-label='{label}']"))
}

pub fn fill(tab: BrowserTab, party: Str, label: Str, text: Str) {
  tab.type(css("[aria-label='{party}'] [aria-label='{label}']"), text)
}

pub fn send_with_sacks(tab: BrowserTab, party: Str, leaves: Str, destination: Str) {
  choose(tab, party, "Field trip")
  fill(tab, party, "Back at school", "14:00")
  choose(tab, party, "Sack lunches")
  fill(tab, party, "Bus leaves", leaves)
  fill(tab, party, "Destination", destination)
}

// These two unfold a card's last questions, or fold them if they're open.
pub fn open_head_count(tab: BrowserTab, party: Str) {
  tab.click(css("[aria-label='{party}'] details:not(.staying) summary"))
}

pub fn open_who_stays(tab: BrowserTab, party: Str) {
  tab.click(css("[aria-label='{party}'] .staying summary"))
}

// Types a date such as "2027-03-05", and presses Enter.
pub fn change_date(tab: BrowserTab, date: Str) {
  tab.type("Date", date)
  tab.press("enter")
}

// One of the two answers to whether a child with "No lunch" still needs a meal.
pub fn tray_choice(pupil: Pupil, is_wanted: Bool) -> Text {
  label = if is_wanted { "Yes, send a tray" } else { "No" }
  css("[data-pupil={pupil.name}] [aria-label='{label}']")
}

// The numbers of hot lunches, sacks and children with no meal that the page shows.
pub fn totals(tab: BrowserTab) -> Text { tab.texts(css(".totals b"))[..3].join(" + ") }

// What the board says of each of the four sittings.
pub fn sittings(tab: BrowserTab) -> Text { tab.texts(css(".lane .note"))[..4].join(", ") }

// What each card says of who stays, even while that question is folded.
pub fn staying(tab: BrowserTab) -> List<Text> { tab.texts(css(".staying summary")) }

// Opens the sheet for the zoo day: the third grade is at the zoo, and the fifth eats late.
pub fn open_zoo_day_sheet() -> BrowserTab {
  tab = open_questions(["Third grade", "Fifth grade"])
  send_with_sacks(tab, "Third grade", "08:45", "Zoo")
  choose(tab, "Fifth grade", "New schedule")
  choose(tab, "Fifth grade", "Late sitting")
  tab.click("See the kitchen sheet")
  tab
}

// Opens the questions with 3B's head count, in which Jonah and three others are absent.
pub fn open_3b_with_absences() -> BrowserTab {
  tab = open_questions(["3B, Mr. Brennan"])
  tab.click("Head count")
  tab.type("Absent in 3B", "3")
  tab.type("Jonah K.", "Absent")
  tab
}

pub fn host_field(room: Room) -> Text { "Which class do they join from {room.label}?" }

pub fn choose_host(tab: BrowserTab, room: Room, host: Room) {
  tab.type(host_field(room), "{host.label}, {host.teacher}")
}

// Opens the zoo day's questions, and has Jonah and two others of 3B stay at school.
pub fn leave_jonah_and_two_others(host: Room?) -> BrowserTab {
  tab = open_tab("/")
  tab.click("Try a zoo day")
  open_who_stays(tab, "Third grade")
  tab.click("Jonah K. stays")
  tab.type("Others staying in 3B", "2")
  if host is some(chosen) { choose_host(tab, :three_b, chosen) }
  tab
}

// Sends 3A on a trip with sacks on the 8:45 am bus, and has Maya stay at school.
pub fn leave_maya(tab: BrowserTab, host: Room?) {
  send_with_sacks(tab, "Class 3A", "08:45", "")
  open_who_stays(tab, "Class 3A")
  tab.click("Maya R. stays")
  if host is some(chosen) { choose_host(tab, :three_a, chosen) }
}

// The heading and instructions of one of the sheet's numbered jobs.
pub fn job(tab: BrowserTab, number: Str) -> List<Text> {
  tab.texts(css("[data-job='{number}'] :is(h4, p, li)"))
}

// One line of the count by class. `counts` is written as `totals` writes the whole school's.
pub data RollLine { text: Text, lunch: Text, counts: Text }

// The count by class has a line for each class, and then one for the whole school.
pub fn roll_lines(tab: BrowserTab) -> List<RollLine> {
  tab.texts(css(".roll td")).chunks(6).map(cells => RollLine {
    text: cells.join(" | "),
    lunch: cells[1],
    counts: cells[2..5].join(" + "),
  })
}

pub fn roll_line(tab: BrowserTab, room: Room) -> RollLine { roll_lines(tab)[Int(room)] }
