import test_tabs { BrowserTab, css, open_tab }

with test_tabs

// How many hot, sack, allergy and no-meal marks a class has.
fn marks_of(tab: BrowserTab, room: Room) -> List<Int> {
  Mark.all.map(mark => Int(tab.count(css("[data-room={room.name}] [data-mark={mark.name}]"))))
}

test "the normal day has a mark for every child" {
  tab = open_tab("/")
  expect tab.texts(css(".totals")) == ["221 hot + 0 sack + 63 no meal = 284 children"]
  expect tab.texts(css(".lane .note")) == ["63 hot", "78 hot", "80 hot", "closed"]
  expect tab.count(css("[data-mark]")) == 284
  expect marks_of(tab, :three_b) == [16, 0, 2, 6]
}
