import test_tabs { css }
import ../helpers { choose, open_questions, send_with_sacks, totals, tray_choice }

with test_tabs

test "a trip unfolds a question at a time, and counts once she has chosen sacks" {
  tab = open_questions(["Third grade"])
  for answer in ["Field trip", "2:00 pm", "Sack lunches"] {
    asked = tab.count(css("legend"))
    tab.click(answer)
    expect tab.count(css("legend")) > asked
    expect tab.texts(css(".outcome")) == ["Needs an answer"]
    expect totals(tab) == if answer == "Sack lunches" { "182 + 39 + 63" } else { "221 + 0 + 63" }
  }

  tab.click("8:45 am")
  expect tab.value("Bus leaves") == "08:45"
  expect tab.texts(css(".outcome")) == ["Sacks on the 8:45 am bus"]
  expect totals(tab) == "182 + 39 + 63"
}

test "an earlier return takes away the sacks, and a late one brings them back" {
  tab = open_questions(["Third grade"])
  send_with_sacks(tab, "Third grade", "08:45", "Zoo")
  tab.click("11:15 am")
  expect tab.texts(css(".questions legend"))
    == ["What's different?", "When are they back at school?"]
  expect tab.is_visible("That leaves time to wash up and eat at 11:30 am as usual.")
  expect totals(tab) == "221 + 0 + 63"

  tab.click("2:00 pm")
  expect tab.is_checked("Sack lunches") and tab.value("Destination") == "Zoo"
  expect totals(tab) == "182 + 39 + 63"
}

test "a later sitting, or another reason, takes away the bus" {
  tab = open_questions(["Third grade"])
  send_with_sacks(tab, "Third grade", "08:45", "Zoo")
  tab.click("12:45 pm")
  tab.click("Late sitting")
  expect tab.count(css("input[type=time]")) == 1
  expect tab.texts(css(".outcome")) == ["Late sitting, 1:00 pm"] and totals(tab) == "221 + 0 + 63"

  tab.click("Sack lunches")
  tab.click("No lunch")
  expect tab.texts(css(".outcome")) == ["Only 3 allergy trays, to the classroom"]
  expect totals(tab) == "185 + 0 + 99"
}

test "every answer is remembered through a visit to each of the form's other branches" {
  tab = open_questions(["Third grade"])
  for answer in ["New schedule", "Early sitting"] { tab.click(answer) }
  send_with_sacks(tab, "Third grade", "08:45", "Zoo")
  for answer in ["9:15 am", "12:45 pm", "Late sitting", "No lunch", "Head count", "New schedule"] {
    tab.click(answer)
  }

  expect tab.is_checked("Early sitting")
  tab.click("Field trip")
  expect tab.value("Back at school") == "12:45" and tab.is_checked("Late sitting")
  tab.click("Sack lunches")
  expect tab.value("Bus leaves") == "09:15" and tab.value("Destination") == "Zoo"
}

test "a late trip is sent to whichever later sitting she chooses" {
  (choice, starts, lanes) = each(
    ("Middle sitting", "11:30 am", "33 hot, 108 hot, 80 hot, closed"),
    ("Noon sitting", "12:10 pm", "33 hot, 78 hot, 110 hot, closed"),
    ("Late sitting", "1:00 pm", "33 hot, 78 hot, 80 hot, 30 hot"),
  )
  tab = open_questions(["Kindergarten"])
  for answer in ["Field trip", "11:15 am", choice] { tab.click(answer) }
  expect tab.is_checked(choice) and tab.texts(css(".outcome")) == ["{choice}, {starts}"]
  expect tab.texts(css(".lane .note")).join(", ") == lanes
}

test "a sitting that they'd now miss has to be chosen again" {
  tab = open_questions(["Third grade"])
  for answer in ["Field trip", "12:00 pm", "Noon sitting", "12:45 pm"] { tab.click(answer) }
  expect tab.is_disabled("Noon sitting") and not tab.is_checked("Noon sitting")
  expect tab.texts(css(".problem"))
    == ["To eat at 12:10 pm they'd have to be back by 12:00 pm. Choose again."]
  expect tab.texts(css(".outcome")) == ["Needs an answer"]
}

const too_early = "is too early for a return. Did you mean pm? "
  + "A class that's really back before 10:00 am eats as usual, so “Head count” will do."

test "an evening return that's typed as am makes the sheet a draft" {
  (back, problems, expected) = each<(Str, List<Text>, Str)>(
    ("08:30", ["8:30 am {too_early}"], "221 + 0 + 63"),
    ("09:59", ["9:59 am {too_early}"], "221 + 0 + 63"),
    ("10:00", [], "221 + 0 + 63"),
    ("20:30", [], "180 + 41 + 63"),
  )
  tab = open_questions(["Fifth grade"])
  send_with_sacks(tab, "Fifth grade", "07:00", "")
  tab.type("Back at school", back)
  expect tab.texts(css(".problem")) == problems

  tab.click("See the kitchen sheet")
  expect totals(tab) == expected and tab.is_visible("Draft") != problems.is_empty()
}

test "a time that can't be right is explained, and only a return takes away the sacks" {
  (field, time, problem) = each(
    ("Back at school", "02:00", "2:00 am {too_early}"),
    ("Bus leaves", "14:00", "The bus has to leave before it's back, at 2:00 pm."),
    ("Bus leaves", "00:15", "The kitchen can't pack for a bus before 5:00 am. Did you mean pm?"),
  )
  tab = open_questions(["Third grade"])
  send_with_sacks(tab, "Third grade", "08:45", "Zoo")
  tab.type(field, time)
  expect tab.texts(css(".problem")) == [problem]
  expect tab.texts(css(".outcome")) == ["Needs an answer"]
  expect totals(tab) == if field == "Bus leaves" { "182 + 39 + 63" } else { "221 + 0 + 63" }
}

test "a time that's cleared is unanswered again" {
  tab = open_questions(["Third grade"])
  send_with_sacks(tab, "Third grade", "08:45", "Zoo")
  (field, expected) = each(("Back at school", "221 + 0 + 63"), ("Bus leaves", "182 + 39 + 63"))
  tab.type(field, "")
  expect tab.texts(css(".outcome")) == ["Needs an answer"] and totals(tab) == expected
}

test "she's told if the bus doesn't leave until their lunch is over" {
  tab = open_questions(["Third grade"])
  send_with_sacks(tab, "Third grade", "11:59", "Zoo")
  expect tab.count(css(".remark")) == 0
  tab.type("Bus leaves", "12:00")
  expect tab.has_text(css(".remark"), "Their usual sitting is over by then.")
}

test "each card keeps its own answers" {
  tab = open_questions(["Fifth grade", "1B, Ms. Moreau"])
  choose(tab, "Fifth grade", "New schedule")
  choose(tab, "Class 1B", "New schedule")
  choose(tab, "Fifth grade", "Late sitting")
  choose(tab, "Class 1B", "Middle sitting")
  expect tab.texts(css(".outcome")) == ["Middle sitting, 11:30 am", "Late sitting, 1:00 pm"]
  expect tab.count(css(".choice input:checked")) == 4
}

test "deleting the hour keeps the minutes, and the answers that follow" {
  tab = open_questions(["Third grade"])
  send_with_sacks(tab, "Third grade", "08:45", "Zoo")
  tab.click("12:45 pm")

  // Only Chromium has the parts of a time field, and asking for its box moves the test there.
  _ = tab.bounding_box("Back at school")
  tab.press_in("Back at school", "backspace")
  expect tab.texts(css(".outcome")) == ["Needs an answer"]
  tab.press("2")
  expect tab.value("Back at school") == "14:45"
  expect tab.texts(css(".outcome")) == ["Sacks on the 8:45 am bus"]
}

test "no lunch asks by name about each child with an allergy, and starts at yes" {
  tab = open_questions(["2B, Ms. Whitlock", "Third grade"])
  for party in ["Class 2B", "Third grade"] { choose(tab, party, "No lunch") }
  expect tab.texts(css(".questions legend")) == [
    "What's different?",
    "What's different?",
    "Does Maya R. still need a meal?",
    "Does Jonah K. still need a meal?",
    "Does Priya S. still need a meal?",
  ]
  expect [Pupil.maya, :jonah, :priya].all(pupil => tab.is_checked(tray_choice(pupil, true)))
  expect tab.is_visible("Nothing is left to answer.")
}

test "a no by name is remembered, and has no effect under another reason" {
  tab = open_questions(["3B, Mr. Brennan"])
  for target in ["No lunch", tray_choice(:priya, false), "Kitchen sheet"] { tab.click(target) }
  expect totals(tab) == "204 + 0 + 80"
  expect tab.texts(css(".notice p")) == ["No allergy meal is needed for Priya S. (3B)."]

  tab.click("Questions")
  send_with_sacks(tab, "Class 3B", "08:45", "Zoo")
  expect tab.count(css("[data-pupil]")) == 0
  tab.click("Kitchen sheet")
  expect totals(tab) == "203 + 18 + 63" and tab.count(css(".notice")) == 0
  expect tab.texts(css(".cooler-tag .named")) == ["◆ No gluten: Jonah K.", "◆ No dairy: Priya S."]

  tab.reload()
  for target in ["Questions", "No lunch"] { tab.click(target) }
  expect tab.is_checked(tray_choice(:priya, false)) and totals(tab) == "204 + 0 + 80"
  tab.click(tray_choice(:priya, true))
  expect totals(tab) == "205 + 0 + 79"
}
