import test_tabs { BrowserTab, css }
import ./helpers {
  choose_host, fill, open_head_count, open_questions, open_who_stays, roll_line, send_with_sacks,
  totals,
}
import ./rules/school { Room }

with test_tabs

const no_sacks = "No sacks needed"
const on_the_bus = "Sacks on the 8:45 am bus"

// What the form, the top of the sheet, and then 4A's and 4B's lines say. It leaves the sheet open.
fn words_for_fourth_grade(tab: BrowserTab) -> List<Text> {
  on_form = tab.texts(css(".outcome"))
  tab.click("Kitchen sheet")
  on_lines = [Room.four_a, :four_b].map(room => roll_line(tab, room).lunch)
  on_form + tab.texts(css(".changes dd:first-of-type")) + on_lines
}

test "a trip on which everyone brings lunch needs no sacks, until she lowers the number" {
  tab = open_questions(["4A, Mrs. Tanaka"])
  send_with_sacks(tab, "Class 4A", "", "")
  open_head_count(tab, "Class 4A")
  tab.click("Everyone brings lunch in 4A")
  expect words_for_fourth_grade(tab)[..3] == ["Needs an answer", no_sacks, no_sacks]
  expect tab.is_visible("Draft") and totals(tab) == "202 + 0 + 82"
  expect tab.has_text(css(".notice"), "For now, this sheet counts Class 4A as needing no meal.")

  tab.click("Questions")
  fill(tab, "Class 4A", "Bus leaves", "08:45")
  expect words_for_fourth_grade(tab)[..3] == [no_sacks, no_sacks, no_sacks]
  expect not tab.is_visible("Draft")

  tab.click("Questions")
  open_head_count(tab, "Class 4A")
  tab.type("Bringing lunch in 4A", "25")
  expect words_for_fourth_grade(tab)[..3] == [on_the_bus, on_the_bus, on_the_bus]
  expect totals(tab) == "202 + 1 + 81"
}

test "a grade still has sacks if only one of its classes needs none" {
  tab = open_questions(["Fourth grade"])
  send_with_sacks(tab, "Fourth grade", "08:45", "")
  open_head_count(tab, "Fourth grade")
  tab.click("Everyone brings lunch in 4A")
  expect words_for_fourth_grade(tab) == [on_the_bus, on_the_bus, no_sacks, on_the_bus]
  expect totals(tab) == "182 + 20 + 82"
}

test "a class needs no sacks if all who need a meal stay" {
  tab = open_questions(["4A, Mrs. Tanaka"])
  send_with_sacks(tab, "Class 4A", "08:45", "")
  open_who_stays(tab, "Class 4A")
  tab.type("Children staying in 4A", "19")
  choose_host(tab, :four_a, :two_a)
  expect words_for_fourth_grade(tab)[..3] == [no_sacks, no_sacks, "{no_sacks}; 19 stay with 2A"]
  expect totals(tab) == "221 + 0 + 63"
}

// What becomes of the grade's regular meals, and of Oscar's in 4B.
type Fate = goes | absent | from_home | stays

// All of the class's regular meals meet this fate, or all but one if it `spares_one`.
fn enter_fate(tab: BrowserTab, room: Room, fate: Fate, spares_one: Bool) {
  spared = if spares_one { 1 } else { 0 }
  meals = room.without_allergies() - room.from_home - spared
  match fate {
    :goes => {}
    :absent => tab.type("Absent in {room.label}", "{meals}")
    :from_home => tab.type("Bringing lunch in {room.label}", "{room.from_home + meals}")
    :stays => tab.type(css("[aria-label$=' staying in {room.label}']"), "{meals}")
  }
}

test "the words name sacks just when there are some to pack, whatever became of the rest" (
  fate: Fate,
  spares_in_4a: Bool,
  spares_in_4b: Bool,
  oscar: Fate,
  has_bus_time: Bool,
) {
  set_time_limit(120s)
  tab = open_questions(["Fourth grade"])
  send_with_sacks(tab, "Fourth grade", if has_bus_time { "08:45" } else { "" }, "")
  open_head_count(tab, "Fourth grade")
  open_who_stays(tab, "Fourth grade")
  enter_fate(tab, :four_a, fate, spares_in_4a)
  enter_fate(tab, :four_b, fate, spares_in_4b)
  match oscar {
    :goes => {}
    :absent => tab.type("Oscar L.", "Absent")
    :from_home => tab.type("Oscar L.", "Brings lunch")
    :stays => tab.click("Oscar L. stays")
  }

  if fate == :stays { choose_host(tab, :four_a, :two_a) }
  if fate == :stays or oscar == :stays { choose_host(tab, :four_b, :two_a) }

  packs_4a = fate == :goes or spares_in_4a
  packs_4b = fate == :goes or spares_in_4b or oscar == :goes
  with_sacks = if has_bus_time { on_the_bus } else { "Sacks, bus time missing" }
  expected = [packs_4a or packs_4b, packs_4a, packs_4b].map(
    packs => Text(if packs { with_sacks } else { no_sacks })
  )

  words = words_for_fourth_grade(tab).map(it => Text(it.cut(';').0))
  expect words[1..] == expected
  expect words[0] == if has_bus_time { expected[0] } else { "Needs an answer" }
  expect tab.is_visible("Draft") != has_bus_time
  if not has_bus_time {
    counted = if packs_4a or packs_4b { "as sacks" } else { "as needing no meal" }
    expect tab.texts(css(".notice p"))[0].contains("Fourth grade {counted}.")
  }
}
