import test_tabs { css, open_tab }
import ../helpers { choose, fill, open_questions, open_zoo_day_sheet, send_with_sacks, totals }

with test_tabs

test "the sheet begins with what's different" {
  tab = open_zoo_day_sheet()
  expect tab.texts(css(".changes :is(dt, dd)"))
    == ["Third grade", "Sacks on the 8:45 am bus", "Fifth grade", "Late sitting, 1:00 pm"]
  expect tab.count(css(".notice")) == 0
}

test "a class that keeps its sitting is compared with its usual count" {
  tab = open_questions(["2B, Ms. Whitlock"])
  for button in ["Head count", "See the kitchen sheet"] { tab.click(button) }
  expect tab.texts(css(".changes dd")) == ["Usual sitting"]
  tab.click("Change an answer")
  tab.type("Absent in 2B", "9")
  tab.click("See the kitchen sheet")
  expect tab.texts(css(".changes dd")) == ["Usual sitting, with 12 hot in place of 21"]
}

test "a class with no lunch is only said to get nothing if it has no tray" {
  tab = open_questions(["2B, Ms. Whitlock", "Fourth grade"])
  for party in ["Class 2B", "Fourth grade"] { choose(tab, party, "No lunch") }
  expected: List<Text> = ["No lunch here", "Only 1 allergy tray, to the classroom"]
  expect tab.texts(css(".outcome")) == expected
  tab.click("See the kitchen sheet")
  expect tab.texts(css(".changes dd")) == expected and tab.count(css(".notice")) == 0
}

test "with nothing different, it says so" {
  tab = open_tab("/?step=sheet")
  expect tab.texts(css(".notice p")) == ["No classes are checked, so this is a normal day."]
}

test "a form that's left half filled makes the sheet a draft" {
  tab = open_questions(["Third grade", "KB, Mr. Lindqvist"])
  choose(tab, "Third grade", "Field trip")
  expect tab.is_visible("Still to answer: Class KB and Third grade")
  tab.click("See the kitchen sheet")
  expect tab.has_text(css(".notice"), "Answers are missing for Class KB and Third grade.")
  expect totals(tab) == "221 + 0 + 63"

  tab.click("Finish the questions")
  tab.click("10:30 am")
  choose(tab, "Class KB", "No lunch")
  tab.click("See the kitchen sheet")
  expect tab.count(css(".notice")) == 0
}

test "a time that's refused makes the sheet a draft, though every question has an answer" {
  (field, time, coolers) =
    each(("Bus leaves", "04:59", 2), ("Bus leaves", "14:00", 2), ("Back at school", "07:59", 0))
  tab = open_zoo_day_sheet()
  tab.back()
  fill(tab, "Third grade", field, time)
  expect tab.is_visible("Still to answer: Third grade")
  tab.forward()
  expect tab.texts(css(".notice b")) == ["Draft"] and tab.count(css(".cooler-tag")) == coolers
  expect tab.has_text(css(".notice"), "Answers are missing for Third grade.")
}

test "the draft's notice says where each unfinished class is counted" {
  (with_sacks, counted) = each<(List<Text>, Str)>(
    ([], "Class KB and Third grade at their usual sitting"),
    (["Third grade"], "Third grade as sacks, and Class KB at their usual sitting"),
    (["Class KB", "Third grade"], "Class KB and Third grade as sacks"),
  )
  tab = open_questions(["Third grade", "KB, Mr. Lindqvist"])
  for party in with_sacks { send_with_sacks(tab, party, "", "") }
  tab.click("See the kitchen sheet")
  expect tab.texts(css(".notice p")) == [
    "Answers are missing for Class KB and Third grade. "
      + "For now, this sheet counts {counted}. Finish the questions",
  ]
}

test "a sitting with too few seats is flagged on the form and on the sheet" {
  warning = "The 12:10 pm sitting has 131 children for 130 seats."
  tab = open_questions(["3A, Ms. Okafor"])
  for answer in ["New schedule", "Noon sitting"] { tab.click(answer) }
  expect tab.texts(css(".party .alert")) == [warning]
  tab.click("See the kitchen sheet")
  expect tab.texts(css(".notice p")) == [warning]

  tab.back()
  tab.click(css("summary"))
  tab.type("Absent in 3A", "1")
  expect tab.count(css(".party .alert")) == 0
}

test "the sheet names each allergy meal that isn't to be made" {
  tab = open_questions(["Kindergarten", "3B, Mr. Brennan"])
  choose(tab, "Kindergarten", "Head count")
  tab.type("Theo B.", "Brings lunch")
  choose(tab, "Class 3B", "Head count")
  tab.type("Priya S.", "Absent")
  tab.click("See the kitchen sheet")
  expect tab.texts(css(".notice p"))
    == ["No allergy meal is needed for Theo B. (KA) and Priya S. (3B)."]
  expect tab.count(css("li.allergy")) == 6
}
