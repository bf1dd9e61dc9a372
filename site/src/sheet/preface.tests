import test_tabs { css, open_tab }
import ../helpers {
  choose, choose_host, fill, leave_jonah_and_two_others, leave_maya, open_head_count,
  open_questions, open_who_stays, open_zoo_day_sheet, send_with_sacks, totals,
}

with test_tabs

test "the sheet begins with what's different" {
  tab = open_zoo_day_sheet()
  expect tab.texts(css(".changes :is(dt, dd)"))
    == ["Third grade", "Sacks on the 8:45 am bus", "Fifth grade", "Late sitting, 1:00 pm"]
  expect tab.count(css(".notice")) == 0
}

test "a class that keeps its sitting is compared with its usual count" {
  tab = open_questions(["2B, Ms. Whitlock"])
  for button in ["Head count", "See the kitchen sheet"] { tab.click(button) }
  expect tab.texts(css(".changes dd")) == ["Usual sitting"]
  tab.click("Change an answer")
  tab.type("Absent in 2B", "9")
  tab.click("See the kitchen sheet")
  expect tab.texts(css(".changes dd")) == ["Usual sitting, with 12 hot in place of 21"]
}

test "a class with no lunch is only said to get nothing if it has no tray" {
  tab = open_questions(["2B, Ms. Whitlock", "Fourth grade"])
  for party in ["Class 2B", "Fourth grade"] { choose(tab, party, "No lunch") }
  expected: List<Text> = ["No lunch here", "Only 1 allergy tray, to the classroom"]
  expect tab.texts(css(".outcome")) == expected
  tab.click("See the kitchen sheet")
  expect tab.texts(css(".changes dd")) == expected and tab.count(css(".notice")) == 0
}

test "with nothing different, it says so" {
  tab = open_tab("/?step=sheet")
  expect tab.texts(css(".notice p")) == ["No classes are checked, so this is a normal day."]
}

test "a form that's left half filled makes the sheet a draft" {
  tab = open_questions(["Third grade", "KB, Mr. Lindqvist"])
  choose(tab, "Third grade", "Field trip")
  expect tab.is_visible("Still to answer: Class KB and Third grade")
  tab.click("See the kitchen sheet")
  expect tab.has_text(css(".notice"), "Answers are missing for Class KB and Third grade.")
  expect totals(tab) == "221 + 0 + 63"

  tab.click("Finish the questions")
  tab.click("10:30 am")
  choose(tab, "Class KB", "No lunch")
  tab.click("See the kitchen sheet")
  expect tab.count(css(".notice")) == 0
}

test "a time that's refused makes the sheet a draft, though every question has an answer" {
  (field, time, coolers) =
    each(("Bus leaves", "04:59", 2), ("Bus leaves", "14:00", 2), ("Back at school", "07:59", 0))
  tab = open_zoo_day_sheet()
  tab.back()
  fill(tab, "Third grade", field, time)
  expect tab.is_visible("Still to answer: Third grade")
  tab.forward()
  expect tab.texts(css(".notice b")) == ["Draft"] and tab.count(css(".cooler-tag")) == coolers
  expect tab.has_text(css(".notice"), "Answers are missing for Third grade.")
}

test "the draft's notice says where each unfinished class is counted" {
  (with_sacks, counted) = each<(List<Text>, Str)>(
    ([], "Class KB and Third grade at their usual sitting"),
    (["Third grade"], "Third grade as sacks, and Class KB at their usual sitting"),
    (["Class KB", "Third grade"], "Class KB and Third grade as sacks"),
  )
  tab = open_questions(["Third grade", "KB, Mr. Lindqvist"])
  for party in with_sacks { send_with_sacks(tab, party, "", "") }
  tab.click("See the kitchen sheet")
  expect tab.texts(css(".notice p")) == [
    "Answers are missing for Class KB and Third grade. "
      + "For now, this sheet counts {counted}. Finish the questions",
  ]
}

test "the draft's notice tells the classes with sacks from those that need none" {
  tab = open_questions(["KB, Mr. Lindqvist", "2B, Ms. Whitlock", "4A, Mrs. Tanaka"])
  for party in ["Class 2B", "Class 4A"] { send_with_sacks(tab, party, "", "") }
  open_head_count(tab, "Class 2B")
  for target in ["Everyone brings lunch in 2B", "Kitchen sheet"] { tab.click(target) }
  expect tab.has_text(
    css(".notice"),
    "Class 4A as sacks, and Class 2B as needing no meal, and Class KB at their usual sitting.",
  )
}

test "the draft's notice begins with those who stay, and then groups the other classes" {
  tab = open_questions([
    "KB, Mr. Lindqvist", "2B, Ms. Whitlock", "3A, Ms. Okafor", "4A, Mrs. Tanaka",
  ])
  leave_maya(tab, none)
  for party in ["Class 2B", "Class 4A"] { send_with_sacks(tab, party, "", "") }
  open_head_count(tab, "Class 2B")
  for target in ["Everyone brings lunch in 2B", "Kitchen sheet"] { tab.click(target) }
  expect totals(tab) == "161 + 39 + 84" and tab.texts(css(".cooler-tag .room")) == ["4A", "3A"]
  expect tab.texts(css(".notice p")) == [
    "Answers are missing for Class KB, Class 2B, Class 3A and Class 4A. For now, this sheet counts "
      + "1 child from 3A (with no host) as staying to eat hot at their usual 11:30 am sitting, "
      + "and the rest of Class 3A as sacks, and Class 4A as sacks, and Class 2B as needing no meal, "
      + "and Class KB at their usual sitting. Finish the questions",
  ]
}

test "a sitting with too few seats is flagged on the form and on the sheet" {
  warning = "The 12:10 pm sitting has 131 children for 130 seats."
  tab = open_questions(["3A, Ms. Okafor"])
  for answer in ["New schedule", "Noon sitting"] { tab.click(answer) }
  expect tab.texts(css(".party .alert")) == [warning]
  tab.click("See the kitchen sheet")
  expect tab.texts(css(".notice p")) == [warning]

  tab.back()
  open_head_count(tab, "Class 3A")
  tab.type("Absent in 3A", "1")
  expect tab.count(css(".party .alert")) == 0
}

test "the sheet names each allergy meal that isn't to be made" {
  tab = open_questions(["Kindergarten", "3B, Mr. Brennan"])
  choose(tab, "Kindergarten", "Head count")
  tab.type("Theo B.", "Brings lunch")
  choose(tab, "Class 3B", "Head count")
  tab.type("Priya S.", "Absent")
  tab.click("See the kitchen sheet")
  expect tab.texts(css(".notice p"))
    == ["No allergy meal is needed for Theo B. (KA) and Priya S. (3B)."]
  expect tab.count(css("li.allergy")) == 6
}

test "the top of the sheet says how many stay" {
  tab = leave_jonah_and_two_others(:two_a)
  tab.click("Kitchen sheet")
  expect tab.texts(css(".changes dd"))[..2]
    == ["Sacks on the 8:45 am bus", "Staying at school: 3 children from 3B (with 2A)"]
  expect totals(tab) == "185 + 36 + 63" and tab.count(css(".notice")) == 0
}

test "with no host it's a draft, which says where those who stay and the rest are counted" {
  (lunch, rest, total) = each(
    ("Sack lunches", "as sacks", "185 + 36 + 63"),
    ("Noon sitting", "at the 12:10 pm sitting", "221 + 0 + 63"),
  )
  tab = leave_jonah_and_two_others(none)
  tab.click("12:00 pm")
  choose(tab, "Third grade", lunch)
  tab.click("Kitchen sheet")
  expect totals(tab) == total and tab.texts(css(".who b"))[1] == "42 hot lunches"
  expect tab.texts(css(".notice p")) == [
    "Answers are missing for Third grade. For now, this sheet counts 3 children from 3B "
      + "(with no host) as staying to eat hot at their usual 11:30 am sitting, "
      + "and the rest of Third grade {rest}. Finish the questions",
  ]
}

test "a draft that only lacks its bus time counts those who stay with their host" {
  tab = leave_jonah_and_two_others(:five_a)
  for target in ["Priya S. stays", "Answer for 3A and 3B separately"] { tab.click(target) }
  open_who_stays(tab, "Class 3B")
  tab.type("Others staying in 3B", "16")
  fill(tab, "Class 3B", "Bus leaves", "")
  tab.click("Kitchen sheet")
  expect tab.texts(css(".notice p")) == [
    "Answers are missing for Class 3B. For now, this sheet counts 18 children from 3B (with 5A) "
      + "as staying to eat hot at the 1:00 pm sitting, "
      + "and the rest of Class 3B as needing no meal. Finish the questions",
  ]
}

test "those who stay take seats at their hosts' sitting" {
  tab = open_tab("/")
  for target in ["Try a zoo day", "Classes", "Fifth grade", "Forget them", "Questions"] {
    tab.click(target)
  }

  open_who_stays(tab, "Third grade")
  tab.click("Maya R. stays")
  tab.type("Others staying in 3A", "20")
  tab.type("Others staying in 3B", "3")
  choose_host(tab, :three_a, :four_a)
  choose_host(tab, :three_b, :four_b)
  expect totals(tab) == "206 + 15 + 63"

  (others, warnings) = each<(Str, List<Text>)>(
    ("3", []),
    ("4", ["The 12:10 pm sitting has 131 children for 130 seats."]),
  )
  tab.type("Others staying in 3B", others)
  expect tab.texts(css(".party .alert")) == warnings
  tab.click("Kitchen sheet")
  expect tab.texts(css(".notice p")) == warnings
}
