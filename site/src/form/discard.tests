import test_tabs { css, open_tab }
import ../helpers { choose, open_questions, totals }

with test_tabs

test "a head count is worth asking about, even on a blank form" {
  tab = open_questions(["Third grade"])
  tab.click(css("summary"))
  tab.type("Jonah K.", "Absent")
  for target in ["Classes", "Third grade"] { tab.click(target) }
  expect tab.is_visible("Forget the answers for 3B?")
}

test "she's asked again if another tab answers for a second class meanwhile" {
  tab = open_questions(["Third grade"])
  tab.click("Answer for 3A and 3B separately")
  choose(tab, "Class 3A", "No lunch")
  for target in ["Classes", "Third grade"] { tab.click(target) }
  expect tab.is_visible("Forget the answers for 3A?")

  choose(open_tab("/?step=questions"), "Class 3B", "No lunch")
  tab.click("Forget them")
  expect tab.is_visible("Forget the answers for 3A and 3B?")
  tab.click("Forget them")
  expect not tab.is_checked("3A, Ms. Okafor") and totals(tab) == "221 + 0 + 63"
}
