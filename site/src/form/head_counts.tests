import test_tabs { css }
import ../helpers { choose, open_3b_with_absences, totals }

with test_tabs

test "children who are absent or bring lunch need no meal" {
  tab = open_3b_with_absences()
  tab.type("Bringing lunch in 3B", "8")
  expect tab.texts(css("summary")) == ["Head count: 4 absent, 8 bringing lunch"]
  expect totals(tab) == "215 + 0 + 69"
  tab.type("Priya S.", "Brings lunch")
  tab.reload()
  expect tab.texts(css("summary")) == ["Head count: 4 absent, 9 bringing lunch"]
  expect totals(tab) == "214 + 0 + 70"
}

test "more absences leave fewer to bring lunch" {
  tab = open_3b_with_absences()
  tab.type("Bringing lunch in 3B", "8")
  tab.type("Absent in 3B", "21")
  expect tab.value("Bringing lunch in 3B") == "1" and totals(tab) == "204 + 0 + 80"
}

test "correcting too many absences brings back the lunches from home" {
  tab = open_3b_with_absences()
  tab.type("Bringing lunch in 3B", "8")
  tab.type("Absent in 3B", "22")
  if each(false, true) { tab.reload() }
  tab.type("Absent in 3B", "3")
  expect tab.value("Bringing lunch in 3B") == "8" and totals(tab) == "215 + 0 + 69"
}

test "there's no head count for a class that has no lunch" {
  tab = open_3b_with_absences()
  tab.type("Bringing lunch in 3B", "8")
  tab.click("No lunch")
  expect tab.count(css("summary")) == 0 and totals(tab) == "205 + 0 + 79"
}

test "unchecking a class forgets its head count" {
  tab = open_3b_with_absences()
  tab.type("Bringing lunch in 3B", "8")
  tab.back()
  tab.click("3B, Mr. Brennan")
  for target in ["Forget them", "3B, Mr. Brennan"] {
    tab.click(target)
    expect totals(tab) == "221 + 0 + 63"
  }
}

test "a class keeps its head count as its neighbor is checked, joined, parted and unchecked" {
  tab = open_3b_with_absences()
  tab.type("Bringing lunch in 3B", "8")
  for target in ["Classes", "3A, Ms. Okafor", "Questions"] { tab.click(target) }
  choose(tab, "Class 3A", "Head count")
  tab.type("Absent in 3A", "2")
  expect totals(tab) == "213 + 0 + 71"

  tab.click(each("Use 3A's answers for both", "Use 3B's answers for both"))
  expect totals(tab) == "213 + 0 + 71"
  if each(true, false) { tab.click("Answer for 3A and 3B separately") }
  expect totals(tab) == "213 + 0 + 71"

  for target in ["Classes", "3A, Ms. Okafor", "Forget them"] { tab.click(target) }
  expect totals(tab) == "215 + 0 + 69"
}
