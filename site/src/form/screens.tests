import test_tabs { BrowserTab, css, open_tab }
import ../helpers { choose }
import ../rules/school { Grade, Room }

with test_tabs

// Tab goes from the step's heading to the bar's button, and nothing on the way is behind the bar.
fn expect_focus_in_sight(tab: BrowserTab, width: Int, height: Int) {
  tab.press_in(css("#step-heading"), "tab")
  loop {
    focused = tab.bounding_box(css(":focus"))
    expect focused.y >= -1.0 and focused.y + focused.height <= F64(height + 1)
    expect focused.x >= 0.0 and focused.x + focused.width <= F64(width)
    if tab.is_focused(css(".step-footer .primary")) { return }
    expect not focused.overlaps(tab.bounding_box(css(".step-footer")))
    tab.press("tab")
  }
}

test "with the whole school checked, the bar at the foot hides no control in a small window" {
  set_time_limit(120s)
  (width, height) = each((320, 160), (320, 180), (320, 568), (390, 800))
  is_parted = each(false, true)
  tab = open_tab("/")
  tab.resize(width, height)
  for grade in Grade.all { tab.click(grade.label) }
  if is_parted {
    tab.click("Questions")
    for grade in Grade.all {
      tab.click("Answer for {grade.room_a.label} and {grade.room_b.label} separately")
    }

    tab.click("Classes")
  }

  expect_focus_in_sight(tab, width, height)
  tab.click("On to the questions")
  expect_focus_in_sight(tab, width, height)
  choose(tab, if is_parted { "Class 3A" } else { "Third grade" }, "No lunch")
  tab.click("See the kitchen sheet")
  expect tab.is_visible("Draft")
}
