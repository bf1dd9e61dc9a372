import test_tabs { BrowserTab, css, open_tab, role, wait }
import ./helpers {
  change_date, job, open_questions, open_who_stays, open_zoo_day_sheet, send_with_sacks, totals,
  tray_choice,
}

with test_tabs

// The tests' clock starts on the morning of Monday, March 1, 2027.
test "the sheet is for tomorrow, until she chooses another date" {
  tab = open_zoo_day_sheet()
  expect tab.is_visible("Tuesday, March 2, 2027")
  change_date(tab, "2027-03-05")
  tab.reload()
  expect tab.is_visible("Friday, March 5, 2027") and totals(tab) == "182 + 39 + 63"

  change_date(tab, "")
  expect tab.is_visible("Friday, March 5, 2027")
}

test "another menu changes the pans, and not the count" {
  tab = open_zoo_day_sheet()
  tab.type("Menu", "Square pizza and broccoli")
  expect job(tab, "2.1")[1..4] == [
    "63 hot lunches for KA, KB, 1A and 1B.",
    "Put 2 pans of roasted broccoli in the oven at 10:25 am. Serve 61, with 9 spare.",
    "Put 4 pans of square pizza in the oven at 10:30 am. Serve 61, with 3 spare.",
  ]
}

test "a menu has its own pans and oven times, and is kept for a new day" {
  tab = open_zoo_day_sheet()
  tab.type("Menu", "Enchilada bake and corn")
  expect job(tab, "2.1")[2..4] == [
    "Put 4 pans of enchilada bake in the oven at 10:10 am. Serve 61, with 19 spare.",
    "Put 2 pans of roasted corn in the oven at 10:30 am. Serve 61, with 29 spare.",
  ]

  for target in ["New day", "Clear the answers", "Kitchen sheet"] { tab.click(target) }
  expect tab.value("Menu") == "enchiladas" and totals(tab) == "221 + 0 + 63"
  expect tab.is_visible("12 pans of enchilada bake and 6 pans of roasted corn in all")
}

test "a plan is flagged once its day is over, and a new day clears it" {
  tab = open_zoo_day_sheet()
  wait(24h)
  expect tab.count(role(:alert)) == 0
  wait(24h)
  expect tab.has_text(role(:alert), "This plan was for Tuesday, March 2, 2027.")

  tab.click("New day")
  tab.click("Clear the answers")
  expect tab.count(role(:alert)) == 0 and tab.value("Date") == "2027-03-04"
  expect not tab.is_checked("Third grade") and totals(tab) == "221 + 0 + 63"
}

test "backing out of a new day keeps the answers" {
  tab = open_zoo_day_sheet()
  tab.click("New day")
  tab.press("escape")
  expect totals(tab) == "182 + 39 + 63"
}

fn reload_with_change(tab: BrowserTab, good: Str, bad: Str) {
  saved = tab.stored(:local, "odd-day") else ""
  expect saved.contains(good)
  tab.store(:local, "odd-day", saved.replace(good, bad))
  tab.reload()
}

test "saved answers that would count a child twice, or hide a head count, are refused, and she's told" {
  (good, bad) = each(
    (`{"room":"ka"}`, `{"room":"three_a"}`),
    (`{"room":"ka"}`, `{"room":"kb"}`),
    (`"absent":1`, `"absent":20`),
    (`"from_home":5`, `"from_home":20`),
  )
  tab = open_tab("/")
  for target in ["KA, Ms. Abara", "Questions", "Head count"] { tab.click(target) }
  tab.type("Absent in KA", "1")
  for target in ["Classes", "Third grade"] { tab.click(target) }

  reload_with_change(tab, good, bad)
  expect tab.has_text(role(:alert), "couldn't be read") and totals(tab) == "221 + 0 + 63"
}

test "saved answers with a no for an unchecked class, or too many staying, are refused" {
  (good, bad) = each((`"priya"`, `"theo"`), (`"given_staying":2`, `"given_staying":23`))
  tab = open_questions(["3B, Mr. Brennan"])
  send_with_sacks(tab, "Class 3B", "08:45", "")
  open_who_stays(tab, "Class 3B")
  tab.type("Others staying in 3B", "2")
  for target in ["No lunch", tray_choice(:priya, false)] { tab.click(target) }

  reload_with_change(tab, good, bad)
  expect tab.texts(role(:alert))
    == ["The saved answers couldn't be read, so this is a normal day again."]
  expect totals(tab) == "221 + 0 + 63"
}
