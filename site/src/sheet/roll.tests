import test_tabs
import ../helpers { leave_jonah_and_two_others, open_zoo_day_sheet, roll_line, roll_lines, totals }

with test_tabs

test "the roll accounts for each class, and agrees with the totals at the top" {
  tab = open_zoo_day_sheet()
  expect roll_lines(tab).map(line => line.text) == [
    "KA, Ms. Abara | Early sitting, 10:50 am | 15 | 0 | 5 | 20",
    "KB, Mr. Lindqvist | Early sitting, 10:50 am | 15 | 0 | 4 | 19",
    "1A, Mrs. Patel | Early sitting, 10:50 am | 18 | 0 | 4 | 22",
    "1B, Ms. Moreau | Early sitting, 10:50 am | 15 | 0 | 6 | 21",
    "2A, Mr. Castillo | Middle sitting, 11:30 am | 18 | 0 | 5 | 23",
    "2B, Ms. Whitlock | Middle sitting, 11:30 am | 21 | 0 | 3 | 24",
    "3A, Ms. Okafor | Sacks on the 8:45 am bus | 0 | 21 | 4 | 25",
    "3B, Mr. Brennan | Sacks on the 8:45 am bus | 0 | 18 | 6 | 24",
    "4A, Mrs. Tanaka | Noon sitting, 12:10 pm | 19 | 0 | 7 | 26",
    "4B, Mr. Haddad | Noon sitting, 12:10 pm | 20 | 0 | 5 | 25",
    "5A, Ms. Novak | Late sitting, 1:00 pm | 22 | 0 | 6 | 28",
    "5B, Mr. Begay | Late sitting, 1:00 pm | 19 | 0 | 8 | 27",
    "Whole school |  | 182 | 39 | 63 | 284",
  ]
  expect totals(tab) == "182 + 39 + 63"
}

test "those who stay are on their own class's line, and not on their host's" {
  tab = leave_jonah_and_two_others(:two_a)
  tab.click("Kitchen sheet")
  expect roll_line(tab, :two_a).text
    == "2A, Mr. Castillo | Middle sitting, 11:30 am | 18 | 0 | 5 | 23"
  expect roll_line(tab, :three_b).text
    == "3B, Mr. Brennan | Sacks on the 8:45 am bus; 3 stay with 2A | 3 | 15 | 6 | 24"
}
