import test_tabs { BrowserTab, css, open_tab }
import ../helpers { choose, leave_jonah_and_two_others, open_questions, send_with_sacks }

with test_tabs

// How many hot, sack, allergy and no-meal marks a class has.
fn marks_of(tab: BrowserTab, room: Room) -> List<Int> {
  Mark.all.map(mark => Int(tab.count(css("[data-room={room.name}] [data-mark={mark.name}]"))))
}

test "the normal day has a mark for every child" {
  tab = open_tab("/")
  expect tab.texts(css(".totals")) == ["221 hot + 0 sack + 63 no meal = 284 children"]
  expect tab.texts(css(".lane .note")) == ["63 hot", "78 hot", "80 hot", "closed"]
  expect tab.count(css("[data-mark]")) == 284
  expect marks_of(tab, :three_b) == [16, 0, 2, 6]
}

// The headings and the classes' names, from the top of the drawing down.
fn top_to_bottom(tab: BrowserTab) -> Text {
  var lines = List<(Int, Text)>()
  for i in 1..=tab.count(css(".board g")) {
    group = ".board g:nth-of-type({i})"
    style = tab.attribute(css(group), "style") else ""
    top = style.replace("px", "").replace(";", "").words().list().last()?.to_int()
      else panic("no position")
    lines.push((top, tab.texts(css("{group} text")).join(" ").trim()))
  }

  lines.sorted().map(line => line.1).join(", ")
}

test "each class moves to where it eats, and its allergy marks go with it" {
  tab = open_questions(["Kindergarten", "Third grade", "Fifth grade"])
  choose(tab, "Kindergarten", "No lunch")
  send_with_sacks(tab, "Third grade", "08:45", "Zoo")
  choose(tab, "Fifth grade", "New schedule")
  choose(tab, "Fifth grade", "Late sitting")
  expect top_to_bottom(tab)
    == [
      "10:50 am Early sitting 34 hot (1 sent to class), KA, 1A, 1B",
      "11:30 am Middle sitting 39 hot, 2A, 2B",
      "12:10 pm Noon sitting 39 hot, 4A, 4B",
      "1:00 pm Late sitting 41 hot, 5A, 5B",
      "Bus at 8:45 am 39 sacks, 3A, 3B",
      "No lunch here, KB",
    ].join(", ")
  expect marks_of(tab, :three_b) == [0, 16, 2, 6] and marks_of(tab, :ka) == [0, 0, 1, 19]
  expect marks_of(tab, :kb) == [0, 0, 0, 19]
  expect tab.count(css("[data-mark]")) == 284
}

test "each departure has its own lane, earliest first" {
  tab = open_questions(["2B, Ms. Whitlock", "4B, Mr. Haddad"])
  send_with_sacks(tab, "Class 2B", "09:45", "Farm")
  send_with_sacks(tab, "Class 4B", "08:15", "Aquarium")
  expect top_to_bottom(tab)
    .ends_with("closed, Bus at 8:15 am 20 sacks, 4B, Bus at 9:45 am 21 sacks, 2B")
}

test "the classes whose bus has no time share a lane, ahead of the other buses" {
  tab = open_questions(["KA, Ms. Abara", "2B, Ms. Whitlock", "4B, Mr. Haddad"])
  send_with_sacks(tab, "Class KA", "", "")
  send_with_sacks(tab, "Class 2B", "05:00", "")
  send_with_sacks(tab, "Class 4B", "14:00", "")
  expect top_to_bottom(tab)
    .ends_with("closed, Bus time missing 35 sacks, KA, 4B, Bus at 5:00 am 21 sacks, 2B")
  expect marks_of(tab, :ka) == [0, 14, 1, 5]
}

test "the marks of those who stay move to the sitting where they eat" {
  tab = leave_jonah_and_two_others(:two_a)
  expect top_to_bottom(tab).contains("Middle sitting 42 hot, 2A, 2B, 3B, 12:10 pm")
  expect top_to_bottom(tab).ends_with("36 sacks, 3A, 3B")
  expect marks_of(tab, :three_b) == [2, 14, 2, 6] and tab.count(css("[data-mark]")) == 284
  expect Mark.all.map(it => tab.count(css(".children:last-of-type [data-mark={it.name}]")))
    == [2, 0, 1, 0]
}
