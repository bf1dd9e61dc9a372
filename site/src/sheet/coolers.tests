import test_tabs { BrowserTab, css }
import ../helpers {
  choose, fill, job, leave_jonah_and_two_others, open_head_count, open_questions,
  open_zoo_day_sheet, roll_line, send_with_sacks, totals,
}

with test_tabs

test "a cooler has its class's sacks and allergy meals, which leave the cafeteria's list" {
  tab = open_zoo_day_sheet()
  expect tab.is_visible("39 sacks in 2 coolers")
  expect job(tab, "1.2") == [
    "1.2 Cooler 3B, for the 8:45 am bus",
    "18 sacks for Mr. Brennan's class. Destination: Zoo",
    "No gluten: seal and label 1 sack for Jonah K., 3B. Turkey and cheese in a corn tortilla.",
    "No dairy: seal and label 1 sack for Priya S., 3B. Turkey sandwich, no cheese, with soy milk.",
    "Pack 16 regular sacks. Turkey and cheese sandwich, apple, granola bar and milk.",
    "Add ice packs, and hand it to Mr. Brennan by 8:30 am.",
  ]
  expect tab.count(css("li.allergy")) == 8
  expect tab.texts(css("[data-job='2.2'] .allergy b"))
    == ["No dairy: plate 1 tray for Felix D., 2A."]
}

test "the figure has every sack, and names the special ones" {
  tab = open_zoo_day_sheet()
  expect [".regular", ".special", ".vacant"].map(part => tab.count(css("[data-job='1.2'] {part}")))
    == [16, 2, 10]
  expect tab.texts(css("[data-job='1.2'] text")) == ["Jonah K. · No gluten", "Priya S. · No dairy"]
}

test "when a class takes an earlier bus, its cooler and allergy meals come first" {
  tab = open_zoo_day_sheet()
  tab.back()
  tab.click("Answer for 3A and 3B separately")
  fill(tab, "Class 3B", "Bus leaves", "07:50")
  tab.forward()
  expect tab.texts(css("h4"))[..2]
    == ["1.1 Cooler 3B, for the 7:50 am bus", "1.2 Cooler 3A, for the 8:45 am bus"]
  expect tab.texts(css("[data-job='1.2'] .allergy b"))
    == ["No nuts: seal and label 1 sack for Maya R., 3A."]
}

test "when the trip is back in time after all, its allergy meals are trays again" {
  tab = open_zoo_day_sheet()
  tab.back()
  tab.click("10:30 am")
  tab.forward()
  expect tab.is_visible("There are none to pack") and not tab.screen().contains("Zoo")
  expect tab.count(css("[data-job='2.2'] .allergy")) == 4
}

test "a cooler goes for one allergy meal, but not for none" {
  tab = open_questions(["3A, Ms. Okafor"])
  choose(tab, "Class 3A", "Head count")
  tab.type("Bringing lunch in 3A", "24")
  maya = each("Needs a meal", "Absent")
  tab.type("Maya R.", maya)
  send_with_sacks(tab, "Class 3A", "08:45", " ")
  tab.click("See the kitchen sheet")
  if maya == "Absent" {
    expect tab.is_visible("Nobody in 3A needs a sack, so that class takes no cooler.")
    expect job(tab, "1.1").is_empty() and tab.count(css(".cooler-tag")) == 0
  } else {
    expect job(tab, "1.1")[1] == "1 sack for Ms. Okafor's class."
    expect tab.count(css(".cooler-tag")) == 1
  }
}

fn open_zoo_day_with_ka_on_a_bus_with_no_time() -> BrowserTab {
  tab = open_zoo_day_sheet()
  for target in ["Classes", "KA, Ms. Abara", "Questions"] { tab.click(target) }
  send_with_sacks(tab, "Class KA", "", "Farm")
  tab.click("Kitchen sheet")
  tab
}

fn change_ka(tab: BrowserTab, field: Str, time: Str) {
  tab.click("Questions")
  fill(tab, "Class KA", field, time)
  tab.click("Kitchen sheet")
}

test "sacks are packed first if their bus has no time, on a draft" {
  tab = open_zoo_day_with_ka_on_a_bus_with_no_time()
  expect tab.is_visible("Draft") and totals(tab) == "167 + 54 + 63"
  expect tab.texts(css(".cooler-tag .room")) == ["KA", "3A", "3B"]
  expect job(tab, "1.1") == [
    "1.1 Cooler KA, bus time missing",
    "15 sacks for Ms. Abara's class. Destination: Farm",
    "No egg: seal and label 1 sack for Theo B., KA. Turkey on egg-free bread, no mayonnaise.",
    "Pack 14 regular sacks. Turkey and cheese sandwich, apple, granola bar and milk.",
    "Add ice packs, and hand it to Ms. Abara before the bus leaves.",
  ]
  expect tab.texts(css(".cooler-tag:first-child p"))
    == ["Bus time missing · Farm", "KA", "Ms. Abara, 15 sacks", "◆ No egg: Theo B."]
  expect roll_line(tab, :ka).text == "KA, Ms. Abara | Sacks, bus time missing | 0 | 15 | 5 | 20"

  expect job(tab, "2.1")[1..3] == [
    "48 hot lunches for KB, 1A and 1B.",
    "Put 2 pans of baked ziti in the oven at 10:05 am. Serve 47, with 1 spare.",
  ]
  expect tab.texts(css("[data-job='2.1'] .allergy b"))
    == ["No nuts: plate 1 tray for Amara J., 1B."]
}

test "a departure that's refused gives the same sheet as none" {
  tab = open_zoo_day_with_ka_on_a_bus_with_no_time()
  with_none = tab.texts(css(".manual-page"))
  change_ka(tab, "Bus leaves", each("04:30", "14:00"))
  expect tab.texts(css(".manual-page")) == with_none
}

test "once its bus has a time, a cooler takes its turn" {
  tab = open_zoo_day_with_ka_on_a_bus_with_no_time()
  change_ka(tab, "Bus leaves", "09:15")
  expect tab.texts(css(".cooler-tag .room")) == ["3A", "3B", "KA"] and not tab.is_visible("Draft")
}

test "a class that's back in time needs no cooler, and no time for its bus" {
  tab = open_zoo_day_with_ka_on_a_bus_with_no_time()
  change_ka(tab, "Back at school", "10:30")
  expect totals(tab) == "182 + 39 + 63" and not tab.is_visible("Draft")
  expect tab.texts(css(".cooler-tag .room")) == ["3A", "3B"]
  expect tab.is_visible("No egg: plate 1 tray for Theo B., KA.")
}

test "a cooler's job and its tag say which meals stay at school" {
  tab = leave_jonah_and_two_others(:two_a)
  tab.click("Kitchen sheet")
  expect job(tab, "1.2")[1..5] == [
    "15 sacks for Mr. Brennan's class. Destination: City Zoo",
    "3 meals stay at school, among them Jonah K.'s.",
    "No dairy: seal and label 1 sack for Priya S., 3B. Turkey sandwich, no cheese, with soy milk.",
    "Pack 14 regular sacks. Turkey and cheese sandwich, apple, granola bar and milk.",
  ]
  expect tab.texts(css(".cooler-tag:last-child p"))[2..] == [
    "Mr. Brennan, 15 sacks",
    "◆ No dairy: Priya S.",
    "3 meals stay at school, among them Jonah K.'s.",
  ]
}

test "a child who was to stay, but is absent, has no tray and no sack" {
  tab = leave_jonah_and_two_others(:two_a)
  open_head_count(tab, "Third grade")
  tab.type("Jonah K.", "Absent")
  tab.click("Kitchen sheet")
  expect not tab.texts(css(".chapter")).join(" ").contains("Jonah")
  expect job(tab, "1.2")[2] == "2 meals stay at school."
  expect tab.texts(css(".notice p")) == ["No allergy meal is needed for Jonah K. (3B)."]
}

test "a number never takes an allergy meal off the bus, even when absences leave too few others" {
  tab = leave_jonah_and_two_others(:two_a)
  open_head_count(tab, "Third grade")
  tab.type("Absent in 3B", "15")
  tab.click("Kitchen sheet")
  expect tab.texts(css(".cooler-tag:last-child p"))[2..] == [
    "Mr. Brennan, 1 sack",
    "◆ No dairy: Priya S.",
    "2 meals stay at school, among them Jonah K.'s.",
  ]
}

test "if every meal stays, there's no cooler to pack" {
  tab = leave_jonah_and_two_others(:two_a)
  tab.type("Others staying in 3B", "16")
  for target in ["Priya S. stays", "Kitchen sheet"] { tab.click(target) }
  expect totals(tab) == "200 + 21 + 63" and tab.texts(css(".who b"))[1] == "57 hot lunches"
  expect job(tab, "1.2").is_empty() and tab.texts(css(".cooler-tag .room")) == ["3A"]
  expect tab.is_visible("18 meals stay at school, among them Jonah K.'s and Priya S.'s.")
}
