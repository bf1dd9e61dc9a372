import test_tabs { css, open_tab }
import ../helpers { choose, job, leave_maya, open_head_count, open_questions, totals, tray_choice }

with test_tabs

test "a head count is worth asking about, even on a blank form" {
  tab = open_questions(["Third grade"])
  open_head_count(tab, "Third grade")
  tab.type("Jonah K.", "Absent")
  for target in ["Classes", "Third grade"] { tab.click(target) }
  expect tab.is_visible("Forget the answers for 3B?")
}

test "she's asked again if another tab answers for a second class meanwhile" {
  tab = open_questions(["Third grade"])
  tab.click("Answer for 3A and 3B separately")
  choose(tab, "Class 3A", "No lunch")
  for target in ["Classes", "Third grade"] { tab.click(target) }
  expect tab.is_visible("Forget the answers for 3A?")

  choose(open_tab("/?step=questions"), "Class 3B", "No lunch")
  tab.click("Forget them")
  expect tab.is_visible("Forget the answers for 3A and 3B?")
  tab.click("Forget them")
  expect not tab.is_checked("3A, Ms. Okafor") and totals(tab) == "221 + 0 + 63"
}

test "unchecking a class forgets its own children's declined trays, and not its neighbor's" {
  tab = open_questions(["Third grade"])
  for target in ["No lunch", tray_choice(:maya, false), tray_choice(:priya, false)] {
    tab.click(target)
  }

  for target in ["Classes", "3B, Mr. Brennan", "Forget them", "3B, Mr. Brennan", "Questions"] {
    tab.click(target)
  }

  choose(tab, "Class 3B", "No lunch")
  expect tab.is_checked(tray_choice(:maya, false)) and tab.is_checked(tray_choice(:priya, true))
}

test "unchecking a host that had nobody at school lets it host again" {
  tab = open_questions(["2B, Ms. Whitlock", "3A, Ms. Okafor"])
  leave_maya(tab, :two_b)
  choose(tab, "Class 2B", "Head count")
  tab.type("Absent in 2B", "24")
  expect totals(tab) == "180 + 20 + 84" and tab.is_visible("Still to answer: Class 3A")

  for target in ["Classes", "2B, Ms. Whitlock"] { tab.click(target) }
  expect tab.is_visible("An unchecked class goes back to its usual sitting and head count.")
  for target in ["Forget them", "Kitchen sheet"] { tab.click(target) }
  expect totals(tab) == "201 + 20 + 63" and not tab.is_visible("Draft")
  expect job(tab, "2.2")[0] == "2.2 Middle sitting, 11:30 am"
  expect tab.has_text(css("[data-job='2.2']"), "plate 1 tray for Maya R., 3A, with 2B.")
}
