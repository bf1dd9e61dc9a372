import test_tabs { BrowserTab, becomes_true, css, open_tab, role, wait }
import ./helpers {
  change_date, open_3b_with_absences, open_questions, open_zoo_day_sheet, totals, tray_choice,
}

with test_tabs

fn is_asked(tab: BrowserTab) -> Bool { tab.is_visible("Clear them") }

test "a new date clears the head counts or keeps them, and backing out changes nothing" {
  (answer, field, heading, expected) = each(
    ("Clear them", "2027-03-05", "Friday, March 5, 2027", "221 + 0 + 63"),
    ("Keep them", "2027-03-05", "Friday, March 5, 2027", "217 + 0 + 67"),
    ("Cancel", "2027-03-02", "Tuesday, March 2, 2027", "217 + 0 + 67"),
    ("escape", "2027-03-02", "Tuesday, March 2, 2027", "217 + 0 + 67"),
  )
  tab = open_3b_with_absences()
  tab.click("Kitchen sheet")
  change_date(tab, "2027-03-05")
  expect tab.is_visible("Clear the head counts for Friday, March 5, 2027?")
  if answer == "escape" { tab.press(answer) } else { tab.click(answer) }

  expect not is_asked(tab) and tab.is_focused("Date")
  expect tab.value("Date") == field and tab.is_visible(heading) and totals(tab) == expected
  expect tab.screen().contains("plate 1 tray for Jonah K.") == (answer == "Clear them")
  tab.visit("/")
  expect tab.is_checked("3B, Mr. Brennan")
    and tab.value("Date") == field
    and totals(tab) == expected
}

test "nothing is asked about a day with no head counts" {
  tab = open_zoo_day_sheet()
  change_date(tab, "2027-03-05")
  expect not is_asked(tab) and tab.is_visible("Friday, March 5, 2027")
  expect totals(tab) == "182 + 39 + 63"
}

test "any one entry is asked about, until it's put back to the usual" {
  (field, odd, usual) = each(
    ("Absent in 3B", "1", "0"),
    ("Bringing lunch in 3B", "0", "6"),
    ("Priya S.", "Brings lunch", "Needs a meal"),
  )
  tab = open_questions(["3B, Mr. Brennan"])
  tab.click("Head count")
  tab.type(field, odd)
  change_date(tab, "2027-03-05")
  expect is_asked(tab)
  tab.click("Cancel")

  tab.type(field, usual)
  change_date(tab, "2027-03-05")
  expect not is_asked(tab) and open_tab("/").value("Date") == "2027-03-05"
}

test "a remembered head count is cleared too, along with a no under No lunch" {
  tab = open_3b_with_absences()
  for target in ["No lunch", tray_choice(:priya, false)] { tab.click(target) }
  change_date(tab, "2027-03-05")
  tab.click("Clear them")
  expect tab.is_checked(tray_choice(:priya, true)) and totals(tab) == "205 + 0 + 79"
  tab.click("Head count")
  expect totals(tab) == "221 + 0 + 63"
}

fn open_with_no_for_priya() -> BrowserTab {
  tab = open_questions(["3B, Mr. Brennan"])
  for target in ["No lunch", tray_choice(:priya, false)] { tab.click(target) }
  expect totals(tab) == "204 + 0 + 80"
  tab
}

test "a new date asks about a no under No lunch, and clearing puts it back to yes" {
  (answer, date, expected, trays) = each<(Str, Str, Str, List<Str>)>(
    ("Clear them", "2027-03-05", "205 + 0 + 79", ["Jonah K.", "Priya S."]),
    ("Keep them", "2027-03-05", "204 + 0 + 80", ["Jonah K."]),
    ("Cancel", "2027-03-02", "204 + 0 + 80", ["Jonah K."]),
  )
  tab = open_with_no_for_priya()
  change_date(tab, "2027-03-05")
  expect is_asked(tab)
  expect tab.has_text(css("#carryover-detail"), "every no under “No lunch” back to yes")
  tab.click(answer)
  tab.reload()
  expect tab.value("Date") == date and totals(tab) == expected and tab.is_checked("No lunch")

  tab.click("Kitchen sheet")
  sent = tab.texts(css("li.allergy", showing: "Send it to the classroom."))
  expect sent.size == trays.size and trays.all(name => sent.any(line => line.contains(name)))
}

test "a no that was kept is asked about again, even on going back to the old date" {
  tab = open_with_no_for_priya()
  change_date(tab, "2027-03-05")
  tab.click("Keep them")
  change_date(tab, "2027-03-02")
  expect tab.is_visible("Clear the head counts for Tuesday, March 2, 2027?")
  tab.click("Cancel")
  expect tab.value("Date") == "2027-03-05" and saved_date(tab) == "2027-03-05"
  expect totals(tab) == "204 + 0 + 80"
}

test "a new date asks about a no that's only remembered" {
  tab = open_with_no_for_priya()
  tab.click("Head count")
  expect totals(tab) == "221 + 0 + 63"
  change_date(tab, "2027-03-05")
  for target in ["Clear them", "No lunch"] { tab.click(target) }
  expect totals(tab) == "205 + 0 + 79"
}

test "nothing is asked about a no that she has put back to yes" {
  tab = open_with_no_for_priya()
  tab.click(tray_choice(:priya, true))
  change_date(tab, "2027-03-05")
  expect not is_asked(tab) and open_tab("/").value("Date") == "2027-03-05"
}

// Only Chromium has the parts of a date field, and asking for its box moves the test there.
fn press_keys_in_date(tab: BrowserTab, keys: Str) {
  _ = tab.bounding_box("Date")
  tab.focus("Date")
  for key in keys.words() {
    tab.press(key)
    expect not is_asked(tab)
  }
}

test "she can type a whole date, and is asked when she presses Enter or leaves the field" {
  tab = open_3b_with_absences()
  press_keys_in_date(tab, "0 4 1 2 2 0 2 8")
  leave_date(tab, each("enter", "tab", "click"))
  expect tab.is_visible("Clear the head counts for Wednesday, April 12, 2028?")
  tab.click("Clear them")
  expect tab.value("Date") == "2028-04-12" and totals(tab) == "221 + 0 + 63"
  expect tab.is_focused("Date")
}

test "nothing is asked if she ends up at the same date" {
  tab = open_3b_with_absences()
  press_keys_in_date(tab, "up down")
  tab.focus("Menu")
  expect not is_asked(tab) and totals(tab) == "217 + 0 + 67"
}

test "a date from the field's calendar is asked about at once" {
  tab = open_3b_with_absences()
  press_keys_in_date(tab, "space right right right")
  tab.press("enter")

  // The calendar is a window of its own, which may hand over its date a moment after the key.
  expect becomes_true(1s, () => tab.value("Date") == "2027-03-05")
  expect tab.is_visible("Clear the head counts for Friday, March 5, 2027?")
}

fn leave_date(tab: BrowserTab, how: Str) {
  match how {
    "enter" => tab.press("enter")
    "tab" => while tab.is_focused("Date") { tab.press("tab") }
    else => tab.click(css("h1"))
  }
}

fn sheet_date(tab: BrowserTab) -> Text { tab.texts(css("#step-heading")).join("") }

test "a date that's impossible, unfinished or refused leaves the plan where it was" {
  keys = each("0 4 3 1 2 0 2 7", "0 2 2 9 2 0 2 7", "0 1 0 3 2 8", "0 4 backspace")
  tab = open_tab("/")
  for target in ["Try a zoo day", "Kitchen sheet"] { tab.click(target) }
  press_keys_in_date(tab, keys)
  leave_date(tab, each("enter", "click"))
  expect sheet_date(tab) == "Tuesday, March 2, 2027" and tab.value("Date") == "2027-03-02"
  tab.reload()
  expect sheet_date(tab) == "Tuesday, March 2, 2027"

  press_keys_in_date(tab, "0 2 2 9 2 0 2 8")
  tab.press("enter")
  expect sheet_date(tab) == "Tuesday, February 29, 2028"
}

test "nothing is asked about an impossible date, and she can go on to type a real one" {
  tab = open_questions(["3B, Mr. Brennan"])
  tab.click("Head count")
  tab.type("Absent in 3B", "3")
  press_keys_in_date(tab, "0 4 3 1 2 0 2 7")
  leave_date(tab, each("enter", "click"))
  expect not is_asked(tab) and tab.value("Date") == "2027-03-02" and totals(tab) == "218 + 0 + 66"

  press_keys_in_date(tab, "0 4 3 0 2 0 2 7")
  tab.press("enter")
  expect tab.is_visible("Clear the head counts for Friday, April 30, 2027?")
  tab.click("Keep them")
  expect tab.texts(role(:alert)).is_empty()
}

table Key   | word: Str {
  zero      | "0"
  one       | "1"
  two       | "2"
  three     | "3"
  nine      | "9"
  backspace | "backspace"
  up        | "up"
  left      | "left"
  right     | "right"
}

type Stroke = press(Key) | click_year
type Strokes = List<Stroke> where it.size <= 10

fn saved_date(tab: BrowserTab) -> Text {
  saved = tab.stored(:local, "odd-day") else panic("nothing is saved")
  (saved.cut_text(`"date":"`).1 else panic("no date is saved")).first_bytes(10)
}

fn expect_only_the_last_date_counts(strokes: [Stroke], how: Str, has_absences: Bool) {
  tab = if has_absences { open_3b_with_absences() } else { open_questions(["Third grade"]) }
  press_keys_in_date(tab, "")
  for stroke in strokes {
    match stroke {
      :press(key) => tab.press(key.word)
      :click_year => {
        tab.point_at("Date", 85.0, 18.0)
        tab.pointer_down()
        tab.pointer_up()
      }
    }

    expect saved_date(tab) == "2027-03-02" and not is_asked(tab)
  }

  // The field holds nothing while its date is impossible or unfinished.
  last = tab.value("Date")
  has_full_year = last.size == 10 and not last.starts_with("0")
  expected = if has_full_year { last } else { "2027-03-02" }
  leave_date(tab, how)
  expect is_asked(tab) == (has_absences and expected != "2027-03-02")
  if is_asked(tab) { tab.click("Keep them") }

  tab.click(css("h1"))
  expect saved_date(tab) == expected and tab.value("Date") == expected and not is_asked(tab)
}

test "whatever she types, the plan only takes a whole date that she leaves in the field" (
  strokes: Strokes,
  presses_enter: Bool,
  has_absences: Bool,
) {
  set_time_limit(120s)
  how = if presses_enter { "enter" } else { "click" }
  expect_only_the_last_date_counts(strokes, how, has_absences)
}

// Chromium turns a lone 0 into 01 when the focus leaves that part of the field.
test "a month or a day that's only begun doesn't move the plan" {
  strokes = each<List<Stroke>>(
    [:press(:zero)],
    [:press(:nine), :press(:zero)],
    [:press(:nine), :press(:zero), :click_year, :press(:two)],
  )
  expect_only_the_last_date_counts(strokes, each("enter", "click"), each(false, true))
}

test "a typed date is on the sheet if she goes straight to Print, or to the browser's own" {
  tab = open_zoo_day_sheet()
  press_keys_in_date(tab, "0 4 3 0")
  if each(true, false) { tab.click("Print") } else { tab.set_printing(true) }
  expect sheet_date(tab) == "Friday, April 30, 2027" and saved_date(tab) == "2027-04-30"
}

test "the browser's own Print has the old date while the question about a new one waits" {
  tab = open_questions(["3B, Mr. Brennan"])
  tab.click("Head count")
  tab.type("Absent in 3B", "3")
  tab.click("Kitchen sheet")
  press_keys_in_date(tab, "0 4 3 0")
  tab.set_printing(true)
  expect sheet_date(tab) == "Tuesday, March 2, 2027" and totals(tab) == "218 + 0 + 66"

  tab.set_printing(false)
  expect tab.is_visible("Clear the head counts for Friday, April 30, 2027?")
  tab.click("Clear them")
  expect sheet_date(tab) == "Friday, April 30, 2027" and totals(tab) == "221 + 0 + 63"
}

test "a year of five digits doesn't count, and a past date counts with a warning" {
  tab = open_zoo_day_sheet()
  press_keys_in_date(tab, "0 4 3 0 2 0 2 7 7")
  leave_date(tab, each("enter", "click"))
  expect tab.value("Date") == "2027-03-02" and saved_date(tab) == "2027-03-02"

  change_date(tab, "2027-02-26")
  expect tab.texts(css("header .alert")) == [
    "This plan was for Friday, February 26, 2027. Start a new day, or change the date to use it again.",
  ]
  change_date(tab, "2027-03-01")
  expect tab.count(css("header .alert")) == 0 and totals(tab) == "182 + 39 + 63"
  expect sheet_date(tab) == "Monday, March 1, 2027"
}

test "the warning about a past date doesn't move Print as she leaves the field for it" {
  (days, keys, warnings) = each((2, "0 4 3 0", 0), (0, "0 2 2 6", 1))
  tab = open_zoo_day_sheet()
  wait(24h * days)
  press_keys_in_date(tab, keys)
  expect not tab.screen().contains("February 26")
  aimed_at = tab.bounding_box("Print")
  tab.focus("Print")
  expect tab.bounding_box("Print") == aimed_at and tab.texts(role(:alert)).size == warnings
}

test "the field follows another tab's date, and passing through it doesn't bring back the old one" {
  tab = open_zoo_day_sheet()
  tab.focus("Date")
  change_date(open_tab("/"), "2027-03-05")
  tab.focus("Menu")
  expect tab.value("Date") == "2027-03-05" and saved_date(tab) == "2027-03-05"
}

test "a day that's only begun doesn't count if she leaves by a shortcut, the calendar or printing" {
  tab = open_zoo_day_sheet()
  press_keys_in_date(tab, "0 4 0")
  match each("shortcut", "calendar", "printing") {
    "shortcut" => tab.key_down("alt")
    "calendar" => for key in ["space", "escape"] { tab.press(key) }
    else => {
      tab.key_down("ctrl")
      for is_printing in [true, false] { tab.set_printing(is_printing) }
      tab.key_up("ctrl")
    }
  }

  tab.focus("Menu")
  expect saved_date(tab) == "2027-03-02" and tab.value("Date") == "2027-03-02"
}
