// The head count's button "Everyone brings lunch".
import test_tabs { BrowserTab, css, open_tab }
import ../helpers {
  change_date, choose, job, leave_jonah_and_two_others, open_head_count, open_questions,
  open_who_stays, roll_line, send_with_sacks, sittings, staying, totals,
}

with test_tabs

fn open_picnic_for_2b() -> BrowserTab {
  tab = open_questions(["2B, Ms. Whitlock"])
  for target in ["Head count", "Everyone brings lunch in 2B"] { tab.click(target) }
  tab
}

test "one press has everyone bring lunch, and a second press or a reload changes nothing" {
  tab = open_picnic_for_2b()
  saved = tab.stored(:local, "odd-day")
  match each("once", "twice", "reloaded") {
    "twice" => tab.click("Everyone brings lunch in 2B")
    "reloaded" => tab.reload()
    else => {}
  }

  expect tab.stored(:local, "odd-day") == saved and totals(tab) == "200 + 0 + 84"
  expect tab.texts(css("summary")) == ["Head count: 0 absent, 24 bringing lunch"]
  expect sittings(tab) == "63 hot, 57 hot, 80 hot, closed"
  expect tab.count(css("[data-room=two_b] [data-mark=no_meal]")) == 24

  tab.click("Kitchen sheet")
  expect job(tab, "2.2")[1..3] == [
    "57 hot lunches for 2A, 2B, 3A and 3B.",
    "Put 3 pans of baked ziti in the oven at 10:45 am. Serve 53, with 19 spare.",
  ]
}

test "each class has its own button for everyone bringing lunch, except under No lunch" {
  tab = open_questions(["Second grade"])
  choose(tab, "Second grade", "Head count")
  expect tab.texts(css(".room button")) == ["Everyone brings lunch", "Everyone brings lunch"]
  expect ["2A", "2B"].all(room => tab.is_visible("Everyone brings lunch in {room}"))
  choose(tab, "Second grade", "No lunch")
  expect tab.count(css(".room button")) == 0
}

test "the focus stays on the button when everyone brings lunch" {
  tab = leave_jonah_and_two_others(none)
  open_head_count(tab, "Third grade")
  tab.focus("Everyone brings lunch in 3B")
  for key in ["enter", "space"] {
    tab.press(key)
    expect tab.is_focused("Everyone brings lunch in 3B") and totals(tab) == "183 + 22 + 79"
  }
}

fn open_trip_for_4a() -> BrowserTab {
  tab = open_questions(["4A, Mrs. Tanaka"])
  send_with_sacks(tab, "Class 4A", "08:45", "Farm")
  open_head_count(tab, "Class 4A")
  tab
}

test "a trip on which everyone brings lunch has no cooler, until she lowers the number" {
  tab = open_trip_for_4a()
  expect totals(tab) == "202 + 19 + 63"
  for target in ["Everyone brings lunch in 4A", "Kitchen sheet"] { tab.click(target) }
  expect totals(tab) == "202 + 0 + 82" and not tab.is_visible("Draft")
  expect job(tab, "1.1").is_empty() and tab.count(css(".cooler-tag")) == 0

  tab.click("Questions")
  open_head_count(tab, "Class 4A")
  tab.type("Bringing lunch in 4A", "24")
  tab.click("Kitchen sheet")
  expect totals(tab) == "202 + 2 + 80" and tab.count(css(".cooler-tag")) == 1
  expect job(tab, "1.1")[1] == "2 sacks for Mrs. Tanaka's class. Destination: Farm"
}

test "everyone brings lunch in one class, and its neighbor and their form are as they were" {
  tab = open_tab("/")
  tab.click("Try a zoo day")
  open_head_count(tab, "Fifth grade")
  tab.click("Everyone brings lunch in 5B")
  expect totals(tab) == "163 + 39 + 82"
  expect tab.texts(css(".party h3")) == ["Third grade", "Fifth grade"]
  expect tab.texts(css(".outcome")) == ["Sacks on the 8:45 am bus", "Late sitting, 1:00 pm"]

  tab.click("Kitchen sheet")
  expect job(tab, "2.4")[1..3] == [
    "22 hot lunches for 5A and 5B.",
    "Put 1 pan of baked ziti in the oven at 12:15 pm. Serve 21, with 3 spare.",
  ]
  expect roll_line(tab, :five_a).text == "5A, Ms. Novak | Late sitting, 1:00 pm | 22 | 0 | 6 | 28"
}

test "when everyone brings lunch, so do those who turn out not to be absent" {
  tab = open_questions(["1A, Mrs. Patel"])
  tab.click("Head count")
  tab.type("Absent in 1A", "3")
  tab.click("Everyone brings lunch in 1A")
  expect tab.texts(css("summary")) == ["Head count: 3 absent, 19 bringing lunch"]
  expect tab.value("Bringing lunch in 1A") == "19" and totals(tab) == "203 + 0 + 81"

  tab.type("Absent in 1A", "0")
  expect tab.texts(css("summary")) == ["Head count: 0 absent, 22 bringing lunch"]
  expect tab.value("Bringing lunch in 1A") == "22" and totals(tab) == "203 + 0 + 81"
}

fn is_draft(tab: BrowserTab) -> Bool {
  tab.click("Kitchen sheet")
  has_notice = tab.is_visible("Draft")
  tab.click("Questions")
  has_notice
}

test "nobody counts as staying while everyone brings lunch" {
  tab = open_trip_for_4a()
  open_who_stays(tab, "Class 4A")
  tab.type("Children staying in 4A", "2")
  expect is_draft(tab) and totals(tab) == "204 + 17 + 63"

  open_head_count(tab, "Class 4A")
  tab.click("Everyone brings lunch in 4A")
  expect staying(tab) == ["Staying at school: nobody"]
  expect not is_draft(tab) and totals(tab) == "202 + 0 + 82"

  open_head_count(tab, "Class 4A")
  tab.type("Bringing lunch in 4A", "7")
  expect staying(tab) == ["Staying at school: 2 children from 4A (with no host)"]
  expect is_draft(tab) and totals(tab) == "204 + 17 + 63"
}

test "a class in which everyone brings lunch keeps its sitting open, and keeps its seats" {
  tab = open_questions(["KB, Mr. Lindqvist"])
  for target in ["New schedule", "Late sitting"] { tab.click(target) }
  open_head_count(tab, "Class KB")
  tab.click("Everyone brings lunch in KB")
  expect sittings(tab) == "48 hot, 78 hot, 80 hot, 0 hot" and totals(tab) == "206 + 0 + 78"
  tab.click("Kitchen sheet")
  expect job(tab, "2.4") == ["2.4 Late sitting, 1:00 pm", "0 hot lunches for KB."]
  expect tab.count(css("[data-job='2.4'] .pan")) == 0 and tab.count(css(".closed")) == 0

  for target in ["Questions", "Noon sitting", "Classes", "1A, Mrs. Patel", "Questions"] {
    tab.click(target)
  }

  for label in ["New schedule", "Noon sitting"] { choose(tab, "Class 1A", label) }
  open_head_count(tab, "Class 1A")
  for target in ["Everyone brings lunch in 1A", "Kitchen sheet"] { tab.click(target) }
  expect totals(tab) == "188 + 0 + 96"
  expect tab.texts(css(".notice p")) == ["The 12:10 pm sitting has 147 children for 130 seats."]
}

test "a new date asks about a class in which everyone brings lunch" {
  (answer, expected, from_home) =
    each(("Keep them", "200 + 0 + 84", "24"), ("Clear them", "221 + 0 + 63", "3"))
  tab = open_picnic_for_2b()
  change_date(tab, "2027-03-05")
  tab.click(answer)
  expect totals(tab) == expected and tab.value("Bringing lunch in 2B") == from_home
}

test "unchecking a class in which everyone brings lunch asks, even if its form is blank" {
  tab = open_questions(["2B, Ms. Whitlock"])
  open_head_count(tab, "Class 2B")
  for target in ["Everyone brings lunch in 2B", "Classes", "2B, Ms. Whitlock"] { tab.click(target) }
  expect totals(tab) == "200 + 0 + 84"
  tab.click("Forget them")
  expect totals(tab) == "221 + 0 + 63"
}

// The line that a screen reader reads out with the button.
fn kept_meals(tab: BrowserTab) -> List<Text> {
  id = tab.attribute("Everyone brings lunch in 3B", "aria-describedby") else return []
  tab.texts(css("#{id}"))
}

test "when everyone brings lunch, a child with an allergy is fed until she says so by name" {
  tab = open_questions(["3B, Mr. Brennan"])
  for target in ["Head count", "Everyone brings lunch in 3B"] { tab.click(target) }
  expect tab.texts(css("summary")) == ["Head count: 0 absent, 22 bringing lunch"]
  expect totals(tab) == "205 + 0 + 79"
  expect kept_meals(tab)
    == ["The kitchen still feeds Jonah K. and Priya S. unless you say otherwise by name."]

  tab.type("Jonah K.", "Absent")
  tab.click("Everyone brings lunch in 3B")
  expect tab.texts(css("summary")) == ["Head count: 1 absent, 22 bringing lunch"]
  expect kept_meals(tab) == ["The kitchen still feeds Priya S. unless you say otherwise by name."]

  tab.type("Priya S.", "Brings lunch")
  expect kept_meals(tab).is_empty() and not tab.screen().contains("still feeds")
  expect totals(tab) == "203 + 0 + 81"
}

test "when everyone brings lunch on a trip, the allergy meals stay where they were" {
  tab = leave_jonah_and_two_others(:two_a)
  open_head_count(tab, "Third grade")
  tab.click("Everyone brings lunch in 3B")
  expect staying(tab) == ["Staying at school: 1 child from 3B (with 2A)"]
  tab.click("Kitchen sheet")
  expect totals(tab) == "183 + 22 + 79"
  expect tab.is_visible("No gluten: plate 1 tray for Jonah K., 3B, with 2A.")
  expect tab.is_visible("No dairy: seal and label 1 sack for Priya S., 3B.")
}
