import test_tabs { BrowserTab, css }
import ../helpers {
  change_date, choose, choose_host, fill, host_field, leave_jonah_and_two_others, leave_maya,
  open_head_count, open_questions, open_who_stays, sittings, staying, totals,
}

with test_tabs

test "who stays is asked once a trip has sacks, or a later sitting that it makes" {
  tab = open_questions(["Third grade"])
  for (answer, is_asked) in [
    ("Field trip", false),
    ("12:00 pm", false),
    ("Noon sitting", true),
    ("12:45 pm", false),
    ("Sack lunches", true),
    ("8:45 am", true),
    ("10:30 am", false),
    ("2:00 pm", true),
    ("Head count", false),
  ] {
    tab.click(answer)
    expect staying(tab).join("") == if is_asked { "Staying at school: nobody" } else { "" }
    expect not tab.screen().contains("Which class")
  }
}

test "the form says how many stay even when it's folded" {
  tab = leave_jonah_and_two_others(:two_a)
  expect not tab.is_visible(host_field(:three_a))
  tab.reload()
  expect not tab.is_visible("Jonah K. stays") and totals(tab) == "185 + 36 + 63"
  expect staying(tab) == ["Staying at school: 3 children from 3B (with 2A)"]
}

test "any class can host, unless it has a trip or no lunch" {
  tab = leave_jonah_and_two_others(none)
  tab.click("Answer for 5A and 5B separately")
  choose(tab, "Class 5B", "No lunch")
  expect tab.value(host_field(:three_b)) == ""
  expect tab.texts(css(".host option")).map(it => Text(it.cut(',').0))
    == ["None chosen", "KA", "KB", "1A", "1B", "2A", "2B", "4A", "4B", "5A"]
}

test "those who stay follow their host, even once it's unchecked" {
  tab = leave_jonah_and_two_others(:five_a)
  expect sittings(tab) == "63 hot, 39 hot, 39 hot, 44 hot"
  for target in ["Classes", "Fifth grade", "Forget them"] { tab.click(target) }
  expect sittings(tab) == "63 hot, 39 hot, 83 hot, closed"
}

test "absences bring the number who stay down, until she undoes them" {
  tab = leave_jonah_and_two_others(:two_a)
  open_head_count(tab, "Third grade")
  tab.type("Absent in 3B", "15")
  expect tab.value("Others staying in 3B") == "1" and totals(tab) == "184 + 22 + 78"
  tab.type("Absent in 3B", "0")
  expect tab.value("Others staying in 3B") == "2" and totals(tab) == "185 + 36 + 63"

  tab.type("Jonah K.", each("Absent", "Brings lunch"))
  expect not tab.is_visible("Jonah K. stays") and totals(tab) == "184 + 36 + 64"
  tab.type("Jonah K.", "Needs a meal")
  expect tab.is_checked("Jonah K. stays") and totals(tab) == "185 + 36 + 63"
}

test "no more can stay than need a meal" {
  tab = leave_jonah_and_two_others(:two_a)
  expect tab.texts(css("[aria-label='Others staying in 3B'] option")).last() == "16"
}

test "who stays is remembered, and has no effect, while it isn't asked" {
  tab = leave_jonah_and_two_others(:ka)
  tab.click("10:30 am")
  expect staying(tab).is_empty() and sittings(tab) == "63 hot, 78 hot, 39 hot, 41 hot"
  tab.click("2:00 pm")
  expect sittings(tab) == "66 hot, 39 hot, 39 hot, 41 hot"
}

test "parting and joining leave who stays alone, and a new date asks" {
  tab = leave_jonah_and_two_others(:two_a)
  join = each("Use 3A's answers for both", "Use 3B's answers for both")
  for button in ["Answer for 3A and 3B separately", join] {
    tab.click(button)
    expect staying(tab).last() == "Staying at school: 3 children from 3B (with 2A)"
    expect totals(tab) == "185 + 36 + 63"
  }

  change_date(tab, "2027-03-05")
  tab.click("Keep them")
  expect totals(tab) == "185 + 36 + 63"

  change_date(tab, "2027-03-08")
  for button in ["Clear them", "Kitchen sheet"] { tab.click(button) }
  expect totals(tab) == "182 + 39 + 63" and not tab.is_visible("Draft")
  expect tab.is_visible("No gluten: seal and label 1 sack for Jonah K., 3B.")

  tab.click("Questions")
  open_who_stays(tab, "Third grade")
  tab.click("Jonah K. stays")
  expect staying(tab) == ["Staying at school: 1 child from 3B (with no host)"]
}

test "unchecking a class asks first, and forgets who stays" {
  tab = leave_jonah_and_two_others(:two_a)
  for target in ["Classes", "3B, Mr. Brennan", "Forget them", "3B, Mr. Brennan", "Questions"] {
    tab.click(target)
  }

  tab.click("Use 3A's answers for both")
  expect staying(tab) == ["Staying at school: nobody"] and totals(tab) == "182 + 39 + 63"
}

test "with no host the form asks for one, and is open when she comes back to finish it" {
  tab = leave_jonah_and_two_others(none)
  tab.click("12:00 pm")
  choose(tab, "Third grade", each("Sack lunches", "Noon sitting"))
  open_who_stays(tab, "Third grade")
  expect tab.texts(css(".outcome"))[0] == "Needs an answer"
  expect tab.is_visible(
    "Choose a class for the children who stay from 3B. For now, they're counted at 11:30 am."
  )

  for target in ["Kitchen sheet", "Finish the questions"] { tab.click(target) }
  choose_host(tab, :three_b, :two_a)
  expect tab.is_visible(host_field(:three_b)) and tab.is_visible("Nothing is left to answer.")
}

test "it's a draft for as long as the host can't host" {
  tab = leave_jonah_and_two_others(:five_a)
  for (reason, why, total) in [
    ("No lunch", "“No lunch”", "145 + 36 + 103"),
    ("Field trip", "a field trip", "185 + 36 + 63"),
  ] {
    choose(tab, "Fifth grade", reason)
    if reason == "Field trip" { fill(tab, "Fifth grade", "Back at school", "10:30") }
    expect tab.has_text(css(".problem"), "5A has {why}, so it can't host.")
    expect tab.value(host_field(:three_b)) == "five_a"
    tab.click("Kitchen sheet")
    expect tab.is_visible("Draft") and totals(tab) == total
    expect tab.texts(css(".who b"))[1] == "42 hot lunches"
    expect tab.has_text(css("[data-job='2.2']"), "tray for Jonah K.")
    tab.click("Questions")
  }

  choose(tab, "Fifth grade", "New schedule")
  tab.click("Kitchen sheet")
  expect not tab.is_visible("Draft") and tab.texts(css(".who b"))[3] == "44 hot lunches"
}

// Sends 3A on a trip, and has Maya stay with a class whose head count is open.
fn leave_maya_with(host: Room) -> BrowserTab {
  tab = open_questions(["3A, Ms. Okafor", "{host.label}, {host.teacher}"])
  leave_maya(tab, host)
  choose(tab, "Class {host.label}", "Head count")
  tab
}

test "a class can host while one child in it is at school, even with a lunch from home" {
  tab = leave_maya_with(:four_b)
  expect totals(tab) == "201 + 20 + 63"
  tab.type("Absent in 4B", "24")
  for (oscar, total, is_draft, number, host) in [
    ("Needs a meal", "182 + 20 + 82", false, "2.3", "4B"),
    ("Absent", "181 + 20 + 83", true, "2.2", "no host"),
    ("Brings lunch", "181 + 20 + 83", false, "2.3", "4B"),
  ] {
    tab.type("Oscar L.", oscar)
    tab.click("Kitchen sheet")
    expect totals(tab) == total and tab.is_visible("Draft") == is_draft
    expect tab.has_text(css("[data-job='{number}']"), "tray for Maya R., 3A, with {host}.")
    tab.click("Questions")
  }
}

test "a host with nobody at school says so, still shows as her choice, and can't be chosen afresh" {
  tab = leave_maya_with(:two_b)
  option = css(".host option[value=two_b]")
  expect tab.attribute(option, "disabled") is none
  tab.type("Absent in 2B", "24")
  expect tab.texts(css(".problem")) == [
    "Nobody in 2B is at school, so it can't host. Choose another class for the children who stay "
      + "from 3A. For now, they're counted at 11:30 am.",
  ]
  expect tab.value(host_field(:three_a)) == "two_b"
    and tab.attribute(option, "disabled") is not none

  choose_host(tab, :three_a, :two_a)
  expect tab.count(option) == 0 and tab.is_visible("Nothing is left to answer.")
}
