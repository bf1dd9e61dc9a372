import test_tabs { BrowserTab, css }
import ../helpers { choose, choose_host, fill, host_field, leave_the_three, open_questions, totals }

with test_tabs

fn recount_3b() -> BrowserTab {
  tab = open_questions(["3B, Mr. Brennan"])
  tab.click("Head count")
  tab.type("Absent in 3B", "3")
  tab.type("Bringing lunch in 3B", "8")
  tab.type("Jonah K.", "Absent")
  tab
}

test "children who are absent or bring lunch need no meal" {
  tab = recount_3b()
  expect tab.texts(css("summary")) == ["Head count: 4 absent, 8 bringing lunch"]
  expect totals(tab) == "215 + 0 + 69"
  tab.type("Priya S.", "Brings lunch")
  tab.reload()
  expect tab.texts(css("summary")) == ["Head count: 4 absent, 9 bringing lunch"]
  expect totals(tab) == "214 + 0 + 70"
}

test "more absences leave fewer to bring lunch" {
  tab = recount_3b()
  tab.type("Absent in 3B", "21")
  expect tab.value("Bringing lunch in 3B") == "1" and totals(tab) == "204 + 0 + 80"
}

test "correcting too many absences brings back the lunches from home" {
  tab = recount_3b()
  tab.type("Absent in 3B", "22")
  if each(false, true) { tab.reload() }
  tab.type("Absent in 3B", "3")
  expect tab.value("Bringing lunch in 3B") == "8" and totals(tab) == "215 + 0 + 69"
}

test "there's no head count for a class that has no lunch" {
  tab = recount_3b()
  tab.click("No lunch")
  expect tab.count(css("summary")) == 0 and totals(tab) == "205 + 0 + 79"
}

test "unchecking a class forgets its head count" {
  tab = recount_3b()
  tab.back()
  tab.click("3B, Mr. Brennan")
  for target in ["Forget them", "3B, Mr. Brennan"] {
    tab.click(target)
    expect totals(tab) == "221 + 0 + 63"
  }
}

test "a class keeps its head count as its neighbor is checked, joined, parted and unchecked" {
  tab = recount_3b()
  for target in ["Classes", "3A, Ms. Okafor", "Questions"] { tab.click(target) }
  choose(tab, "Class 3A", "Head count")
  tab.type("Absent in 3A", "2")
  expect totals(tab) == "213 + 0 + 71"

  tab.click(each("Use 3A's answers for both", "Use 3B's answers for both"))
  expect totals(tab) == "213 + 0 + 71"
  if each(true, false) { tab.click("Answer for 3A and 3B separately") }
  expect totals(tab) == "213 + 0 + 71"

  for target in ["Classes", "3A, Ms. Okafor", "Forget them"] { tab.click(target) }
  expect totals(tab) == "215 + 0 + 69"
}

fn staying(tab: BrowserTab) -> List<Text> { tab.texts(css(".staying summary")) }

fn sittings(tab: BrowserTab) -> Text { tab.texts(css(".lane .note"))[..4].join(", ") }

test "who stays is asked once a trip has sacks, or a later sitting that it makes" {
  tab = open_questions(["Third grade"])
  for (answer, is_asked) in [
    ("Field trip", false),
    ("12:00 pm", false),
    ("Noon sitting", true),
    ("12:45 pm", false),
    ("Sack lunches", true),
    ("8:45 am", true),
    ("10:30 am", false),
    ("2:00 pm", true),
    ("Head count", false),
  ] {
    tab.click(answer)
    expect staying(tab).join("") == if is_asked { "Staying at school: nobody" } else { "" }
    expect not tab.screen().contains("Which class")
  }
}

test "the form says how many stay even when it's folded" {
  tab = leave_the_three(:two_a)
  expect not tab.is_visible(host_field(:three_a))
  tab.reload()
  expect not tab.is_visible("Jonah K. stays") and totals(tab) == "185 + 36 + 63"
  expect staying(tab) == ["Staying at school: 3 children from 3B (with 2A)"]
}

test "any class can host, unless it has a trip or no lunch" {
  tab = leave_the_three(none)
  tab.click("Answer for 5A and 5B separately")
  choose(tab, "Class 5B", "No lunch")
  expect tab.value(host_field(:three_b)) == ""
  expect tab.texts(css(".host option")).map(it => Text(it.cut(',').0))
    == ["None chosen", "KA", "KB", "1A", "1B", "2A", "2B", "4A", "4B", "5A"]
}

test "those who stay follow their host, even once it's unchecked" {
  tab = leave_the_three(:five_a)
  expect sittings(tab) == "63 hot, 39 hot, 39 hot, 44 hot"
  for target in ["Classes", "Fifth grade", "Forget them"] { tab.click(target) }
  expect sittings(tab) == "63 hot, 39 hot, 83 hot, closed"
}

test "absences bring the number who stay down, until she undoes them" {
  tab = leave_the_three(:two_a)
  tab.click(css("[aria-label='Third grade'] details:not(.staying) summary"))
  tab.type("Absent in 3B", "15")
  expect tab.value("Others staying in 3B") == "1" and totals(tab) == "184 + 22 + 78"
  tab.type("Absent in 3B", "0")
  expect tab.value("Others staying in 3B") == "2" and totals(tab) == "185 + 36 + 63"

  tab.type("Jonah K.", each("Absent", "Brings lunch"))
  expect not tab.is_visible("Jonah K. stays") and totals(tab) == "184 + 36 + 64"
  tab.type("Jonah K.", "Needs a meal")
  expect tab.is_checked("Jonah K. stays") and totals(tab) == "185 + 36 + 63"
}

test "no more can stay than need a meal" {
  tab = leave_the_three(:two_a)
  expect tab.texts(css("[aria-label='Others staying in 3B'] option")).last() == "16"
}

test "who stays is remembered, and has no effect, while it isn't asked" {
  tab = leave_the_three(:ka)
  tab.click("10:30 am")
  expect staying(tab).is_empty() and sittings(tab) == "63 hot, 78 hot, 39 hot, 41 hot"
  tab.click("2:00 pm")
  expect sittings(tab) == "66 hot, 39 hot, 39 hot, 41 hot"
}

test "parting and joining leave who stays alone, and a new date asks" {
  tab = leave_the_three(:two_a)
  join = each("Use 3A's answers for both", "Use 3B's answers for both")
  for button in ["Answer for 3A and 3B separately", join] {
    tab.click(button)
    expect staying(tab).last() == "Staying at school: 3 children from 3B (with 2A)"
    expect totals(tab) == "185 + 36 + 63"
  }

  tab.type("Date", "2027-03-05")
  tab.press("enter")
  tab.click("Keep them")
  expect totals(tab) == "185 + 36 + 63"

  tab.type("Date", "2027-03-08")
  tab.press("enter")
  for button in ["Clear them", "Kitchen sheet"] { tab.click(button) }
  expect totals(tab) == "182 + 39 + 63" and not tab.is_visible("Draft")
  expect tab.is_visible("No gluten: seal and label 1 sack for Jonah K., 3B.")

  for target in ["Questions", css(".staying summary"), "Jonah K. stays"] { tab.click(target) }
  expect staying(tab) == ["Staying at school: 1 child from 3B (with no host)"]
}

test "unchecking a class asks first, and forgets who stays" {
  tab = leave_the_three(:two_a)
  for target in ["Classes", "3B, Mr. Brennan", "Forget them", "3B, Mr. Brennan", "Questions"] {
    tab.click(target)
  }

  tab.click("Use 3A's answers for both")
  expect staying(tab) == ["Staying at school: nobody"] and totals(tab) == "182 + 39 + 63"
}
