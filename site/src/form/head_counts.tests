import test_tabs { BrowserTab, css, open_tab }
import ../helpers {
  change_date, choose, host_field, job, leave_jonah_and_two_others, open_3b_with_absences,
  open_head_count, open_questions, open_who_stays, roll_line, send_with_sacks, totals,
}

with test_tabs

test "children who are absent or bring lunch need no meal" {
  tab = open_3b_with_absences()
  tab.type("Bringing lunch in 3B", "8")
  expect tab.texts(css("summary")) == ["Head count: 4 absent, 8 bringing lunch"]
  expect totals(tab) == "215 + 0 + 69"
  tab.type("Priya S.", "Brings lunch")
  tab.reload()
  expect tab.texts(css("summary")) == ["Head count: 4 absent, 9 bringing lunch"]
  expect totals(tab) == "214 + 0 + 70"
}

test "more absences leave fewer to bring lunch" {
  tab = open_3b_with_absences()
  tab.type("Bringing lunch in 3B", "8")
  tab.type("Absent in 3B", "21")
  expect tab.value("Bringing lunch in 3B") == "1" and totals(tab) == "204 + 0 + 80"
}

test "correcting too many absences brings back the lunches from home" {
  tab = open_3b_with_absences()
  tab.type("Bringing lunch in 3B", "8")
  tab.type("Absent in 3B", "22")
  if each(false, true) { tab.reload() }
  tab.type("Absent in 3B", "3")
  expect tab.value("Bringing lunch in 3B") == "8" and totals(tab) == "215 + 0 + 69"
}

test "there's no head count for a class that has no lunch" {
  tab = open_3b_with_absences()
  tab.type("Bringing lunch in 3B", "8")
  tab.click("No lunch")
  expect tab.count(css("summary")) == 0 and totals(tab) == "205 + 0 + 79"
}

test "unchecking a class forgets its head count" {
  tab = open_3b_with_absences()
  tab.type("Bringing lunch in 3B", "8")
  tab.back()
  tab.click("3B, Mr. Brennan")
  for target in ["Forget them", "3B, Mr. Brennan"] {
    tab.click(target)
    expect totals(tab) == "221 + 0 + 63"
  }
}

test "a class keeps its head count as its neighbor is checked, joined, parted and unchecked" {
  tab = open_3b_with_absences()
  tab.type("Bringing lunch in 3B", "8")
  for target in ["Classes", "3A, Ms. Okafor", "Questions"] { tab.click(target) }
  choose(tab, "Class 3A", "Head count")
  tab.type("Absent in 3A", "2")
  expect totals(tab) == "213 + 0 + 71"

  tab.click(each("Use 3A's answers for both", "Use 3B's answers for both"))
  expect totals(tab) == "213 + 0 + 71"
  if each(true, false) { tab.click("Answer for 3A and 3B separately") }
  expect totals(tab) == "213 + 0 + 71"

  for target in ["Classes", "3A, Ms. Okafor", "Forget them"] { tab.click(target) }
  expect totals(tab) == "215 + 0 + 69"
}

fn staying(tab: BrowserTab) -> List<Text> { tab.texts(css(".staying summary")) }

fn sittings(tab: BrowserTab) -> Text { tab.texts(css(".lane .note"))[..4].join(", ") }

test "who stays is asked once a trip has sacks, or a later sitting that it makes" {
  tab = open_questions(["Third grade"])
  for (answer, is_asked) in [
    ("Field trip", false),
    ("12:00 pm", false),
    ("Noon sitting", true),
    ("12:45 pm", false),
    ("Sack lunches", true),
    ("8:45 am", true),
    ("10:30 am", false),
    ("2:00 pm", true),
    ("Head count", false),
  ] {
    tab.click(answer)
    expect staying(tab).join("") == if is_asked { "Staying at school: nobody" } else { "" }
    expect not tab.screen().contains("Which class")
  }
}

test "the form says how many stay even when it's folded" {
  tab = leave_jonah_and_two_others(:two_a)
  expect not tab.is_visible(host_field(:three_a))
  tab.reload()
  expect not tab.is_visible("Jonah K. stays") and totals(tab) == "185 + 36 + 63"
  expect staying(tab) == ["Staying at school: 3 children from 3B (with 2A)"]
}

test "any class can host, unless it has a trip or no lunch" {
  tab = leave_jonah_and_two_others(none)
  tab.click("Answer for 5A and 5B separately")
  choose(tab, "Class 5B", "No lunch")
  expect tab.value(host_field(:three_b)) == ""
  expect tab.texts(css(".host option")).map(it => Text(it.cut(',').0))
    == ["None chosen", "KA", "KB", "1A", "1B", "2A", "2B", "4A", "4B", "5A"]
}

test "those who stay follow their host, even once it's unchecked" {
  tab = leave_jonah_and_two_others(:five_a)
  expect sittings(tab) == "63 hot, 39 hot, 39 hot, 44 hot"
  for target in ["Classes", "Fifth grade", "Forget them"] { tab.click(target) }
  expect sittings(tab) == "63 hot, 39 hot, 83 hot, closed"
}

test "absences bring the number who stay down, until she undoes them" {
  tab = leave_jonah_and_two_others(:two_a)
  open_head_count(tab, "Third grade")
  tab.type("Absent in 3B", "15")
  expect tab.value("Others staying in 3B") == "1" and totals(tab) == "184 + 22 + 78"
  tab.type("Absent in 3B", "0")
  expect tab.value("Others staying in 3B") == "2" and totals(tab) == "185 + 36 + 63"

  tab.type("Jonah K.", each("Absent", "Brings lunch"))
  expect not tab.is_visible("Jonah K. stays") and totals(tab) == "184 + 36 + 64"
  tab.type("Jonah K.", "Needs a meal")
  expect tab.is_checked("Jonah K. stays") and totals(tab) == "185 + 36 + 63"
}

test "no more can stay than need a meal" {
  tab = leave_jonah_and_two_others(:two_a)
  expect tab.texts(css("[aria-label='Others staying in 3B'] option")).last() == "16"
}

test "who stays is remembered, and has no effect, while it isn't asked" {
  tab = leave_jonah_and_two_others(:ka)
  tab.click("10:30 am")
  expect staying(tab).is_empty() and sittings(tab) == "63 hot, 78 hot, 39 hot, 41 hot"
  tab.click("2:00 pm")
  expect sittings(tab) == "66 hot, 39 hot, 39 hot, 41 hot"
}

test "parting and joining leave who stays alone, and a new date asks" {
  tab = leave_jonah_and_two_others(:two_a)
  join = each("Use 3A's answers for both", "Use 3B's answers for both")
  for button in ["Answer for 3A and 3B separately", join] {
    tab.click(button)
    expect staying(tab).last() == "Staying at school: 3 children from 3B (with 2A)"
    expect totals(tab) == "185 + 36 + 63"
  }

  change_date(tab, "2027-03-05")
  tab.click("Keep them")
  expect totals(tab) == "185 + 36 + 63"

  change_date(tab, "2027-03-08")
  for button in ["Clear them", "Kitchen sheet"] { tab.click(button) }
  expect totals(tab) == "182 + 39 + 63" and not tab.is_visible("Draft")
  expect tab.is_visible("No gluten: seal and label 1 sack for Jonah K., 3B.")

  tab.click("Questions")
  open_who_stays(tab, "Third grade")
  tab.click("Jonah K. stays")
  expect staying(tab) == ["Staying at school: 1 child from 3B (with no host)"]
}

test "unchecking a class asks first, and forgets who stays" {
  tab = leave_jonah_and_two_others(:two_a)
  for target in ["Classes", "3B, Mr. Brennan", "Forget them", "3B, Mr. Brennan", "Questions"] {
    tab.click(target)
  }

  tab.click("Use 3A's answers for both")
  expect staying(tab) == ["Staying at school: nobody"] and totals(tab) == "182 + 39 + 63"
}

fn open_picnic_for_2b() -> BrowserTab {
  tab = open_questions(["2B, Ms. Whitlock"])
  for target in ["Head count", "Everyone brings lunch in 2B"] { tab.click(target) }
  tab
}

test "one press has everyone bring lunch, and a second press or a reload changes nothing" {
  tab = open_picnic_for_2b()
  saved = tab.stored(:local, "odd-day")
  match each("once", "twice", "reloaded") {
    "twice" => tab.click("Everyone brings lunch in 2B")
    "reloaded" => tab.reload()
    else => {}
  }

  expect tab.stored(:local, "odd-day") == saved and totals(tab) == "200 + 0 + 84"
  expect tab.texts(css("summary")) == ["Head count: 0 absent, 24 bringing lunch"]
  expect sittings(tab) == "63 hot, 57 hot, 80 hot, closed"
  expect tab.count(css("[data-room=two_b] [data-mark=no_meal]")) == 24

  tab.click("Kitchen sheet")
  expect job(tab, "2.2")[1..3] == [
    "57 hot lunches for 2A, 2B, 3A and 3B.",
    "Put 3 pans of baked ziti in the oven at 10:45 am. Serve 53, with 19 spare.",
  ]
}

test "each class has its own button for everyone bringing lunch, except under No lunch" {
  tab = open_questions(["Second grade"])
  choose(tab, "Second grade", "Head count")
  expect tab.texts(css(".room button")) == ["Everyone brings lunch", "Everyone brings lunch"]
  expect ["2A", "2B"].all(room => tab.is_visible("Everyone brings lunch in {room}"))
  choose(tab, "Second grade", "No lunch")
  expect tab.count(css(".room button")) == 0
}

test "the focus stays on the button when everyone brings lunch" {
  tab = leave_jonah_and_two_others(none)
  open_head_count(tab, "Third grade")
  tab.focus("Everyone brings lunch in 3B")
  for key in ["enter", "space"] {
    tab.press(key)
    expect tab.is_focused("Everyone brings lunch in 3B") and totals(tab) == "183 + 22 + 79"
  }
}

fn open_trip_for_4a() -> BrowserTab {
  tab = open_questions(["4A, Mrs. Tanaka"])
  send_with_sacks(tab, "Class 4A", "08:45", "Farm")
  open_head_count(tab, "Class 4A")
  tab
}

test "a trip on which everyone brings lunch has no cooler, until she lowers the number" {
  tab = open_trip_for_4a()
  expect totals(tab) == "202 + 19 + 63"
  for target in ["Everyone brings lunch in 4A", "Kitchen sheet"] { tab.click(target) }
  expect totals(tab) == "202 + 0 + 82" and not tab.is_visible("Draft")
  expect job(tab, "1.1").is_empty() and tab.count(css(".cooler-tag")) == 0

  tab.click("Questions")
  open_head_count(tab, "Class 4A")
  tab.type("Bringing lunch in 4A", "24")
  tab.click("Kitchen sheet")
  expect totals(tab) == "202 + 2 + 80" and tab.count(css(".cooler-tag")) == 1
  expect job(tab, "1.1")[1] == "2 sacks for Mrs. Tanaka's class. Destination: Farm"
}

test "everyone brings lunch in one class, and its neighbor and their form are as they were" {
  tab = open_tab("/")
  tab.click("Try a zoo day")
  open_head_count(tab, "Fifth grade")
  tab.click("Everyone brings lunch in 5B")
  expect totals(tab) == "163 + 39 + 82"
  expect tab.texts(css(".party h3")) == ["Third grade", "Fifth grade"]
  expect tab.texts(css(".outcome")) == ["Sacks on the 8:45 am bus", "Late sitting, 1:00 pm"]

  tab.click("Kitchen sheet")
  expect job(tab, "2.4")[1..3] == [
    "22 hot lunches for 5A and 5B.",
    "Put 1 pan of baked ziti in the oven at 12:15 pm. Serve 21, with 3 spare.",
  ]
  expect roll_line(tab, :five_a).text == "5A, Ms. Novak | Late sitting, 1:00 pm | 22 | 0 | 6 | 28"
}

test "when everyone brings lunch, so do those who turn out not to be absent" {
  tab = open_questions(["1A, Mrs. Patel"])
  tab.click("Head count")
  tab.type("Absent in 1A", "3")
  tab.click("Everyone brings lunch in 1A")
  expect tab.texts(css("summary")) == ["Head count: 3 absent, 19 bringing lunch"]
  expect tab.value("Bringing lunch in 1A") == "19" and totals(tab) == "203 + 0 + 81"

  tab.type("Absent in 1A", "0")
  expect tab.texts(css("summary")) == ["Head count: 0 absent, 22 bringing lunch"]
  expect tab.value("Bringing lunch in 1A") == "22" and totals(tab) == "203 + 0 + 81"
}

fn is_draft(tab: BrowserTab) -> Bool {
  tab.click("Kitchen sheet")
  has_notice = tab.is_visible("Draft")
  tab.click("Questions")
  has_notice
}

test "nobody counts as staying while everyone brings lunch" {
  tab = open_trip_for_4a()
  open_who_stays(tab, "Class 4A")
  tab.type("Children staying in 4A", "2")
  expect is_draft(tab) and totals(tab) == "204 + 17 + 63"

  open_head_count(tab, "Class 4A")
  tab.click("Everyone brings lunch in 4A")
  expect staying(tab) == ["Staying at school: nobody"]
  expect not is_draft(tab) and totals(tab) == "202 + 0 + 82"

  open_head_count(tab, "Class 4A")
  tab.type("Bringing lunch in 4A", "7")
  expect staying(tab) == ["Staying at school: 2 children from 4A (with no host)"]
  expect is_draft(tab) and totals(tab) == "204 + 17 + 63"
}

test "a class in which everyone brings lunch keeps its sitting open, and keeps its seats" {
  tab = open_questions(["KB, Mr. Lindqvist"])
  for target in ["New schedule", "Late sitting"] { tab.click(target) }
  open_head_count(tab, "Class KB")
  tab.click("Everyone brings lunch in KB")
  expect sittings(tab) == "48 hot, 78 hot, 80 hot, 0 hot" and totals(tab) == "206 + 0 + 78"
  tab.click("Kitchen sheet")
  expect job(tab, "2.4") == ["2.4 Late sitting, 1:00 pm", "0 hot lunches for KB."]
  expect tab.count(css("[data-job='2.4'] .pan")) == 0 and tab.count(css(".closed")) == 0

  for target in ["Questions", "Noon sitting", "Classes", "1A, Mrs. Patel", "Questions"] {
    tab.click(target)
  }

  for label in ["New schedule", "Noon sitting"] { choose(tab, "Class 1A", label) }
  open_head_count(tab, "Class 1A")
  for target in ["Everyone brings lunch in 1A", "Kitchen sheet"] { tab.click(target) }
  expect totals(tab) == "188 + 0 + 96"
  expect tab.texts(css(".notice p")) == ["The 12:10 pm sitting has 147 children for 130 seats."]
}

test "a new date asks about a class in which everyone brings lunch" {
  (answer, expected, from_home) =
    each(("Keep them", "200 + 0 + 84", "24"), ("Clear them", "221 + 0 + 63", "3"))
  tab = open_picnic_for_2b()
  change_date(tab, "2027-03-05")
  tab.click(answer)
  expect totals(tab) == expected and tab.value("Bringing lunch in 2B") == from_home
}

test "unchecking a class in which everyone brings lunch asks, even if its form is blank" {
  tab = open_questions(["2B, Ms. Whitlock"])
  open_head_count(tab, "Class 2B")
  for target in ["Everyone brings lunch in 2B", "Classes", "2B, Ms. Whitlock"] { tab.click(target) }
  expect totals(tab) == "200 + 0 + 84"
  tab.click("Forget them")
  expect totals(tab) == "221 + 0 + 63"
}

// The line that a screen reader reads out with the button.
fn kept_meals(tab: BrowserTab) -> List<Text> {
  id = tab.attribute("Everyone brings lunch in 3B", "aria-describedby") else return []
  tab.texts(css("#{id}"))
}

test "when everyone brings lunch, a child with an allergy is fed until she says so by name" {
  tab = open_questions(["3B, Mr. Brennan"])
  for target in ["Head count", "Everyone brings lunch in 3B"] { tab.click(target) }
  expect tab.texts(css("summary")) == ["Head count: 0 absent, 22 bringing lunch"]
  expect totals(tab) == "205 + 0 + 79"
  expect kept_meals(tab)
    == ["The kitchen still feeds Jonah K. and Priya S. unless you say otherwise by name."]

  tab.type("Jonah K.", "Absent")
  tab.click("Everyone brings lunch in 3B")
  expect tab.texts(css("summary")) == ["Head count: 1 absent, 22 bringing lunch"]
  expect kept_meals(tab) == ["The kitchen still feeds Priya S. unless you say otherwise by name."]

  tab.type("Priya S.", "Brings lunch")
  expect kept_meals(tab).is_empty() and not tab.screen().contains("still feeds")
  expect totals(tab) == "203 + 0 + 81"
}

test "when everyone brings lunch on a trip, the allergy meals stay where they were" {
  tab = leave_jonah_and_two_others(:two_a)
  open_head_count(tab, "Third grade")
  tab.click("Everyone brings lunch in 3B")
  expect staying(tab) == ["Staying at school: 1 child from 3B (with 2A)"]
  tab.click("Kitchen sheet")
  expect totals(tab) == "183 + 22 + 79"
  expect tab.is_visible("No gluten: plate 1 tray for Jonah K., 3B, with 2A.")
  expect tab.is_visible("No dairy: seal and label 1 sack for Priya S., 3B.")
}
