# Reviews

## 2027-01-08, at 9d4bd8c

Two small bugs, and no wrong count of meals, pans or coolers. Totals are hot + sacks + no meal.

### What I tried

All of it was on the release build, in Chromium.

- 5,520 random edits to the forms, with times at each limit, and 184 kitchen sheets. The totals, the
  controls' values, and each sheet's pans, trays, coolers, "Draft" and seat warnings agreed with a
  model written from README.md's rules. The wording of the notices was only read.
- Dates and times typed key by key, half typed and impossible, the calendar, three time zones, and a
  page left open for five days. Destinations with markup, emoji and other scripts.
- Double clicks, backing out of questions, two tabs, a tab that was frozen or came back by Back, and
  saved answers that were cut short or out of range.
- The whole school on twelve buses, at one sitting and with one host, on Letter, A4 and a phone
  320 px wide. The zoo day, printed from dark mode.

### Bugs

**1. A date that's refused still moves the plan, to a day that she never chose.**

- Input: choose "Try a zoo day", and open the kitchen sheet. In the date field, type 04/31/2027 key
  by key, and click elsewhere.
- Right answer: the plan keeps its date. There's no April 31, and the page itself tells her "Please
  enter a valid value".
- What it did: beside that message, the sheet and its printout are for Saturday, April 3, 2027, and
  so is the plan after a reload. 02/30/2027 gives February 3. If a head count isn't as usual, it
  asks "Clear the head counts for Saturday, April 3, 2027?", and "Keep them" saves that date.
  Likewise 01/03/28, on a plan for December 31, 2027, is refused with "Enter the year in full", and
  moves the plan to January 3, 2027.

**2. A draft's notice says that a class is counted as sacks when it has none.**

- Input: check 4A, and choose "Field trip", 2:00 pm and "Sack lunches", with no bus time. Press
  "Everyone brings lunch", and open the kitchen sheet.
- Right answer: the notice says that 4A is counted as needing no meal. README.md has it say where
  each unfinished class is counted, and it uses those words when all of a class's meals stay behind.
- What it did: "For now, this sheet counts Class 4A as sacks." The same sheet has 202 + 0 + 82,
  "Nobody in 4A needs a sack", and 26 with no meal on 4A's line. Those numbers are right.

### For the owner to decide

These follow README.md's rules, so they aren't counted as bugs. I saw each of them.

1. **"Everyone brings lunch" can hide a crowded sitting.** On the zoo day, uncheck the fifth grade.
   Let Maya and 20 others of 3A stay with 4A, and 4 of 3B with 4B. The sheet warns of 131 children
   for 130 seats. Press the button for 3B, and the warning goes, though those 4 still sit with 4B.
   Should children who stay with a lunch from home keep their seats at the host's sitting?
2. **A no under "No lunch" carries to a new date, with no question.** Give 3B "No lunch", say no for
   Priya, and change the date. Nothing is asked, and Priya has no meal on the new date either. The
   sheet does name her. You've settled that clearing leaves that no alone. Should a new date ask?
3. **Correcting a slip can lose a remembered number.** On the zoo day, let 4 others of 3B stay with
   2A: 186 + 35 + 63. Make 14 absent, so that 2 stay. Slip to 1 staying, put it back to 2, and put
   the absences back to 0. It's 184 + 37 + 63, so two children's lunches go to the zoo without them.
   "Bringing lunch" does the same, and then too many meals are made. Is that acceptable?
4. **"Everyone brings lunch" leaves the allergy meals,** though its ticket says all who aren't
   absent. A press for 3B gives 205 + 0 + 79, with Jonah and Priya fed. That's README.md's open
   question, and the page says so under the button.

Two gaps that you've already settled are as README.md says. A return of 10:30 am, typed for pm,
gives a final sheet with no sacks. A bus that leaves after lunch gets sacks, with a remark on the
form and none on the sheet.
