import test_tabs { css, open_tab }
import ../helpers {
  choose, choose_host, job, leave_jonah_and_two_others, leave_maya, open_questions, open_who_stays,
  open_zoo_day_sheet, roll_line, totals, tray_choice,
}
import ../rules/school { Pupil }

with test_tabs

test "each sitting has its own pans, spare portions and allergy trays" {
  tab = open_zoo_day_sheet()
  expect tab.texts(css(".who")) == [
    "63 hot lunches for KA, KB, 1A and 1B.",
    "39 hot lunches for 2A and 2B.",
    "39 hot lunches for 4A and 4B.",
    "41 hot lunches for 5A and 5B.",
  ]
  expect job(tab, "2.4") == [
    "2.4 Late sitting, 1:00 pm",
    "41 hot lunches for 5A and 5B.",
    "Put 2 pans of baked ziti in the oven at 12:15 pm. Serve 40, with 8 spare.",
    "Put 1 pan of green beans in the oven at 12:45 pm. Serve 40, with 0 spare.",
    "No gluten: plate 1 tray for Wren T., 5A. Chicken and a baked potato.",
  ]
  expect tab.is_visible("9 pans of baked ziti and 5 pans of green beans in all")
}

test "the figure has every pan and portion" {
  tab = open_zoo_day_sheet()
  expect tab.texts(css("[data-job='2.1'] .sum"))
    == ["Baked ziti 3 × 24 = 61 + 11 spare", "Green beans 2 × 40 = 61 + 19 spare"]
  ziti = "[data-job='2.1'] [data-dish=ziti]"
  expect [".pan", ".served", ".spare", "line"].map(part => tab.count(css("{ziti} {part}")))
    == [3, 61, 11, 11]
}

test "a sitting that nobody comes to is closed" {
  tab = open_tab("/?step=sheet")
  expect tab.count(css(".job")) == 3
  expect tab.texts(css(".closed")) == ["Nobody comes at 1:00 pm, so that sitting stays closed."]
}

test "an allergy tray is made even if its sitting needs no pans" {
  tab = open_questions(["5A, Ms. Novak"])
  tab.click("Head count")
  tab.type("Bringing lunch in 5A", "27")
  for button in ["New schedule", "Late sitting", "See the kitchen sheet"] { tab.click(button) }
  expect job(tab, "2.4")[1..] == [
    "1 hot lunch for 5A.",
    "No gluten: plate 1 tray for Wren T., 5A. Chicken and a baked potato.",
  ]
}

test "a class with no lunch is sent its allergy trays, which take no portion" {
  tab = open_questions(["3B, Mr. Brennan"])
  for button in ["No lunch", "See the kitchen sheet"] { tab.click(button) }
  expect totals(tab) == "205 + 0 + 79"
  expect job(tab, "2.2") == [
    "2.2 Middle sitting, 11:30 am",
    "62 hot lunches for 2A, 2B, 3A and 3B. Only allergy trays go to 3B.",
    "Put 3 pans of baked ziti in the oven at 10:45 am. Serve 58, with 14 spare.",
    "Put 2 pans of green beans in the oven at 11:15 am. Serve 58, with 22 spare.",
    "No dairy: plate 1 tray for Felix D., 2A. Chicken, rice and peas, no butter.",
    "No nuts: plate 1 tray for Maya R., 3A. Sealed nut-free entrée.",
    "No gluten: plate 1 tray for Jonah K., 3B. Chicken and a baked potato. Send it to the classroom.",
    "No dairy: plate 1 tray for Priya S., 3B. Chicken, rice and peas, no butter. Send it to the classroom.",
  ]
  expect roll_line(tab, :three_b).text
    == "3B, Mr. Brennan | Only 2 allergy trays, to the classroom | 2 | 0 | 22 | 24"
}

test "trays for the classroom keep their sitting open, until she says no to them all" {
  tab = open_questions(["Fourth grade", "Fifth grade"])
  for party in ["Fourth grade", "Fifth grade"] { choose(tab, party, "No lunch") }
  tab.click("See the kitchen sheet")
  expect totals(tab) == "143 + 0 + 141" and tab.is_visible("Fig. 2.3 No pans are needed.")
  expect job(tab, "2.3") == [
    "2.3 Noon sitting, 12:10 pm",
    "2 hot lunches for 4B and 5A. Only allergy trays go to 4B and 5A.",
    "No egg: plate 1 tray for Oscar L., 4B. Bean and rice bowl. Send it to the classroom.",
    "No gluten: plate 1 tray for Wren T., 5A. Chicken and a baked potato. Send it to the classroom.",
  ]
  expect tab.count(css(".closed")) == 1

  tab.back()
  for pupil in [Pupil.oscar, :wren] { tab.click(tray_choice(pupil, false)) }
  tab.forward()
  expect totals(tab) == "141 + 0 + 143" and job(tab, "2.3").is_empty()
  expect tab.is_visible("Nobody comes at 12:10 pm, so that sitting stays closed.")
}

test "a sitting's job has the children who stay, with their class and their host" {
  tab = leave_jonah_and_two_others(:two_a)
  tab.click("Kitchen sheet")
  expect job(tab, "2.2")[1..] == [
    "42 hot lunches for 2A, 2B and 3 children from 3B (with 2A).",
    "Put 2 pans of baked ziti in the oven at 10:45 am. Serve 40, with 8 spare.",
    "Put 1 pan of green beans in the oven at 11:15 am. Serve 40, with 0 spare.",
    "No dairy: plate 1 tray for Felix D., 2A. Chicken, rice and peas, no butter.",
    "No gluten: plate 1 tray for Jonah K., 3B, with 2A. Chicken and a baked potato.",
  ]

  tab.click("Questions")
  open_who_stays(tab, "Third grade")
  tab.type("Others staying in 3A", "1")
  choose_host(tab, :three_a, :two_a)
  tab.click("Kitchen sheet")
  expect totals(tab) == "186 + 35 + 63"
  expect job(tab, "2.2")[3]
    == "Put 2 pans of green beans in the oven at 11:15 am. Serve 41, with 39 spare."
  expect tab.is_visible("No nuts: seal and label 1 sack for Maya R., 3A.")
}

test "a tray follows its host's sitting" {
  tab = leave_jonah_and_two_others(:five_a)
  tray = "No gluten: plate 1 tray for Jonah K., 3B, with 5A."
  tab.click("Kitchen sheet")
  expect tab.texts(css("[data-job='2.4'] .allergy b")).last() == tray
  for target in ["Classes", "Fifth grade", "Forget them", "Kitchen sheet"] { tab.click(target) }
  expect tab.texts(css("[data-job='2.3'] .allergy b")).last() == tray
  expect job(tab, "2.4").is_empty() and not tab.is_visible("Draft")
}

test "a tray is at its host's usual sitting until the host's form gives another" {
  tray = "No nuts: plate 1 tray for Maya R., 3A, with 5A."
  tab = open_questions(["3A, Ms. Okafor", "5A, Ms. Novak"])
  choose(tab, "Class 5A", "New schedule")
  leave_maya(tab, :five_a)
  expect totals(tab) == "201 + 20 + 63" and tab.is_visible("Still to answer: Class 5A")
  tab.click("Kitchen sheet")
  expect tab.is_visible("Draft") and tab.has_text(css("[data-job='2.3']"), tray)
  expect tab.texts(css("[data-job='2.3'] :is(h4, .who b)"))
    == ["2.3 Noon sitting, 12:10 pm", "81 hot lunches"]

  tab.click("Questions")
  choose(tab, "Class 5A", "Late sitting")
  tab.click("Kitchen sheet")
  expect not tab.is_visible("Draft") and tab.has_text(css("[data-job='2.4']"), tray)
  expect job(tab, "2.4")[..2]
    == ["2.4 Late sitting, 1:00 pm", "23 hot lunches for 5A and 1 child from 3A (with 5A)."]
}

test "those who stay take no portion at their own class's later sitting" {
  tab = leave_jonah_and_two_others(:ka)
  tab.click("12:00 pm")
  choose(tab, "Third grade", "Noon sitting")
  tab.click("Kitchen sheet")
  expect totals(tab) == "221 + 0 + 63"
  expect job(tab, "2.1")[1] == "66 hot lunches for KA, KB, 1A, 1B and 3 children from 3B (with KA)."
  expect tab.has_text(css("[data-job='2.1']"), "tray for Jonah K., 3B, with KA.")
  expect job(tab, "2.3")[1..3] == [
    "75 hot lunches for 3A, 3B, 4A and 4B.",
    "Put 3 pans of baked ziti in the oven at 11:25 am. Serve 72, with 0 spare.",
  ]
  expect tab.texts(css("[data-job='2.3'] .allergy b")) == [
    "No nuts: plate 1 tray for Maya R., 3A.",
    "No dairy: plate 1 tray for Priya S., 3B.",
    "No egg: plate 1 tray for Oscar L., 4B.",
  ]

  for target in ["Questions", "10:30 am", "Kitchen sheet"] { tab.click(target) }
  expect tab.texts(css(".who b"))[..2] == ["63 hot lunches", "78 hot lunches"]
  expect tab.has_text(css("[data-job='2.2']"), "tray for Jonah K., 3B.")
}

test "children with no host keep their usual sitting open" {
  tab = leave_jonah_and_two_others(none)
  for target in ["Classes", "Second grade", "Questions"] { tab.click(target) }
  for answer in ["New schedule", "Late sitting"] { choose(tab, "Second grade", answer) }
  tab.click("Kitchen sheet")
  expect tab.texts(css("[data-job='2.2'] :is(h4, .who, .allergy b)")) == [
    "2.2 Middle sitting, 11:30 am",
    "3 hot lunches for 3 children from 3B (with no host).",
    "No gluten: plate 1 tray for Jonah K., 3B, with no host.",
  ]
}
