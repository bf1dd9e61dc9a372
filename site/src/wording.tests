import test_tabs { BrowserTab, css }
import ./helpers { choose_host, fill, open_questions, send_with_sacks, totals }

with test_tabs

const no_sacks = "No sacks needed"
const on_the_bus = "Sacks on the 8:45 am bus"

const head_count = css("details:not(.staying) summary")

// What the form, the top of the sheet, and then 4A's and 4B's lines say. It leaves the sheet open.
fn words_for_fourth_grade(tab: BrowserTab) -> List<Text> {
  on_form = tab.texts(css(".outcome"))
  tab.click("Kitchen sheet")
  on_form
    + tab.texts(css(".changes dd:first-of-type"))
    + tab.texts(css(".roll td:nth-child(2)"))[8..10]
}

test "a trip on which everyone brings lunch needs no sacks, until she lowers the number" {
  tab = open_questions(["4A, Mrs. Tanaka"])
  send_with_sacks(tab, "Class 4A", "", "")
  for target in [head_count, "Everyone brings lunch in 4A"] { tab.click(target) }
  expect words_for_fourth_grade(tab)[..3] == ["Needs an answer", no_sacks, no_sacks]
  expect tab.is_visible("Draft") and totals(tab) == "202 + 0 + 82"
  expect tab.has_text(css(".notice"), "For now, this sheet counts Class 4A as needing no meal.")

  tab.click("Questions")
  fill(tab, "Class 4A", "Bus leaves", "08:45")
  expect words_for_fourth_grade(tab)[..3] == [no_sacks, no_sacks, no_sacks]
  expect not tab.is_visible("Draft")

  for target in ["Questions", head_count] { tab.click(target) }
  tab.type("Bringing lunch in 4A", "25")
  expect words_for_fourth_grade(tab)[..3] == [on_the_bus, on_the_bus, on_the_bus]
  expect totals(tab) == "202 + 1 + 81"
}

test "a grade still has sacks if only one of its classes needs none" {
  tab = open_questions(["Fourth grade"])
  send_with_sacks(tab, "Fourth grade", "08:45", "")
  for target in [head_count, "Everyone brings lunch in 4A"] { tab.click(target) }
  expect words_for_fourth_grade(tab) == [on_the_bus, on_the_bus, no_sacks, on_the_bus]
  expect totals(tab) == "182 + 20 + 82"
}

test "a class needs no sacks if all who need a meal stay" {
  tab = open_questions(["4A, Mrs. Tanaka"])
  send_with_sacks(tab, "Class 4A", "08:45", "")
  tab.click(css(".staying summary"))
  tab.type("Children staying in 4A", "19")
  choose_host(tab, :four_a, :two_a)
  expect words_for_fourth_grade(tab)[..3] == [no_sacks, no_sacks, "{no_sacks}; 19 stay with 2A"]
  expect totals(tab) == "221 + 0 + 63"
}
