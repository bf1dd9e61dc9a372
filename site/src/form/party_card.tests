import test_tabs { BrowserTab, css }
import ../helpers { choose, open_questions, send_with_sacks, totals, tray_choice }

with test_tabs

test "a grade's classes can part ways, and join up again" {
  tab = open_questions(["Third grade"])
  send_with_sacks(tab, "Third grade", "08:45", "Zoo")
  tab.click("Answer for 3A and 3B separately")
  choose(tab, "Class 3A", "No lunch")
  expect tab.texts(css(".outcome"))
    == ["Only 1 allergy tray, to the classroom", "Sacks on the 8:45 am bus"]
  expect totals(tab) == "183 + 18 + 83"

  tab.click("Use 3B's answers for both")
  tab.click("Forget them")
  expect tab.texts(css(".party h3")) == ["Third grade"] and tab.is_checked("Field trip")
  expect totals(tab) == "182 + 39 + 63"
}

test "her latest answer about a child's tray stands as forms are parted and joined" {
  is_wanted = each(true, false)
  tab = open_questions(["Third grade"])
  for target in [
    "No lunch",
    tray_choice(:priya, not is_wanted),
    "Answer for 3A and 3B separately",
  ] {
    tab.click(target)
  }

  expect tab.is_checked(tray_choice(:priya, not is_wanted))
  for target in [tray_choice(:priya, is_wanted), "Use 3A's answers for both"] { tab.click(target) }
  expect tab.texts(css(".party h3")) == ["Third grade"]
  expect totals(tab) == if is_wanted { "185 + 0 + 99" } else { "184 + 0 + 100" }
}

test "a class that's checked later isn't sent on its neighbor's trip" {
  tab = open_questions(["3A, Ms. Okafor"])
  send_with_sacks(tab, "Class 3A", "08:45", "Zoo")
  tab.back()
  tab.click("3B, Mr. Brennan")
  tab.forward()
  expect tab.texts(css(".outcome")) == ["Sacks on the 8:45 am bus", "Needs an answer"]
  expect tab.is_visible("Use 3A's answers for both")
    and not tab.is_visible("Use 3B's answers for both")
}

test "unchecking one class of a trip leaves the other on the bus" {
  tab = open_questions(["Third grade"])
  send_with_sacks(tab, "Third grade", "08:45", "Zoo")
  tab.back()
  tab.click("3A, Ms. Okafor")
  tab.click("Forget them")
  expect totals(tab) == "203 + 18 + 63"
}

test "only the classes at a crowded sitting are warned about it" {
  tab = open_questions(["KA, Ms. Abara", "Fifth grade"])
  choose(tab, "Class KA", "Head count")
  choose(tab, "Fifth grade", "New schedule")
  choose(tab, "Fifth grade", "Middle sitting")
  expect tab.texts(css(".party .alert")) == ["The 11:30 am sitting has 151 children for 130 seats."]
}

test "a stray click on a class doesn't cost it its bus" {
  tab = open_questions(["Third grade"])
  send_with_sacks(tab, "Third grade", "08:45", "Zoo")
  tab.back()
  box = each("3B, Mr. Brennan", "Third grade")
  tab.click(box)
  tab.press("escape")
  expect tab.is_checked(box) and totals(tab) == "182 + 39 + 63"
}

test "a stray click doesn't replace a finished form with its neighbor's" {
  tab = open_questions(["Third grade"])
  tab.click("Answer for 3A and 3B separately")
  choose(tab, "Class 3A", "Field trip")
  send_with_sacks(tab, "Class 3B", "08:45", "Zoo")
  tab.click("Use 3A's answers for both")
  tab.press("escape")
  expect tab.texts(css(".outcome")) == ["Needs an answer", "Sacks on the 8:45 am bus"]
}

test "joining two forms by keyboard leaves the focus on the joined form, from either card" {
  tab = open_questions(["Third grade"])
  for target in ["Head count", "Answer for 3A and 3B separately"] { tab.click(target) }
  tab.press_in(each("Use 3B's answers for both", "Use 3A's answers for both"), "enter")
  expect tab.is_focused(css(".party[aria-label='Third grade']"))
}

// The third grade is parted between two other cards, so a lost focus can't land on it by luck.
fn open_parted_forms(reason_for_3b: Str) -> BrowserTab {
  tab = open_questions(["KA, Ms. Abara", "Third grade", "Fifth grade"])
  send_with_sacks(tab, "Third grade", "08:45", "Zoo")
  tab.click("Answer for 3A and 3B separately")
  choose(tab, "Class 3B", reason_for_3b)
  tab
}

test "whichever of a card's buttons she presses, the focus stays on that class's form" {
  tab = open_parted_forms(each("Field trip", "No lunch"))
  buttons = tab.texts(css(".party > button"))
  button = buttons[each(0..buttons.size)]
  tab.focus(button)
  [teachers] = tab.texts(css(".party:focus-within header .muted")) else panic("it's on no card")

  tab.press("enter")
  if tab.is_visible("Forget them") { tab.press_in(each("Forget them", "Cancel"), "enter") }
  expect tab.texts(css(".party:focus-within header .muted"))
    .any(now => now.contains(teachers) or teachers.contains(now))
}
