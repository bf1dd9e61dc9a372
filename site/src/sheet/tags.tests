import test_tabs { css }
import ../helpers { open_questions, open_zoo_day_sheet, send_with_sacks }

with test_tabs

test "two buses that leave together each get their own tag" {
  tab = open_questions(["2B, Ms. Whitlock", "4B, Mr. Haddad"])
  send_with_sacks(tab, "Class 2B", "09:15", "")
  send_with_sacks(tab, "Class 4B", "09:15", "Aquarium")
  tab.click("See the kitchen sheet")
  expect tab.texts(css(".cooler-tag:first-child p"))
    == ["9:15 am bus", "2B", "Ms. Whitlock, 21 sacks", "No allergy meals"]
  expect tab.texts(css(".cooler-tag:last-child p"))
    == ["9:15 am bus · Aquarium", "4B", "Mr. Haddad, 20 sacks", "◆ No egg: Oscar L."]
}

test "a tag names every allergy meal in its cooler" {
  tab = open_zoo_day_sheet()
  expect tab.texts(css(".cooler-tag:first-child .named")) == ["◆ No nuts: Maya R."]
  expect tab.texts(css(".cooler-tag:last-child .named"))
    == ["◆ No gluten: Jonah K.", "◆ No dairy: Priya S."]
}
