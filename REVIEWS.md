# Reviews

## 2027-01-08, at 9d4bd8c

Two small bugs, and no wrong count of meals, pans or coolers. Totals are hot + sacks + no meal.

### What I tried

All of it was on the release build, in Chromium.

- 5,520 random edits to the forms, with times at each limit, and 184 kitchen sheets. The totals, the
  controls' values, and each sheet's pans, trays, coolers, "Draft" and seat warnings agreed with a
  model written from README.md's rules. The wording of the notices was only read.
- Dates and times typed key by key, half typed and impossible, the calendar, three time zones, and a
  page left open for five days. Destinations with markup, emoji and other scripts.
- Double clicks, backing out of questions, two tabs, a tab that was frozen or came back by Back, and
  saved answers that were cut short or out of range.
- The whole school on twelve buses, at one sitting and with one host, on Letter, A4 and a phone
  320 px wide. The zoo day, printed from dark mode.

### Bugs

**1. A date that's refused still moves the plan, to a day that she never chose.**

- Input: choose "Try a zoo day", and open the kitchen sheet. In the date field, type 04/31/2027 key
  by key, and click elsewhere.
- Right answer: the plan keeps its date. There's no April 31, and the page itself tells her "Please
  enter a valid value".
- What it did: beside that message, the sheet and its printout are for Saturday, April 3, 2027, and
  so is the plan after a reload. 02/30/2027 gives February 3. If a head count isn't as usual, it
  asks "Clear the head counts for Saturday, April 3, 2027?", and "Keep them" saves that date.
  Likewise 01/03/28, on a plan for December 31, 2027, is refused with "Enter the year in full", and
  moves the plan to January 3, 2027.

**2. A draft's notice says that a class is counted as sacks when it has none.**

- Input: check 4A, and choose "Field trip", 2:00 pm and "Sack lunches", with no bus time. Press
  "Everyone brings lunch", and open the kitchen sheet.
- Right answer: the notice says that 4A is counted as needing no meal. README.md has it say where
  each unfinished class is counted, and it uses those words when all of a class's meals stay behind.
- What it did: "For now, this sheet counts Class 4A as sacks." The same sheet has 202 + 0 + 82,
  "Nobody in 4A needs a sack", and 26 with no meal on 4A's line. Those numbers are right.

### For the owner to decide

These follow README.md's rules, so they aren't counted as bugs. I saw each of them.

1. **"Everyone brings lunch" can hide a crowded sitting.** On the zoo day, uncheck the fifth grade.
   Let Maya and 20 others of 3A stay with 4A, and 4 of 3B with 4B. The sheet warns of 131 children
   for 130 seats. Press the button for 3B, and the warning goes, though those 4 still sit with 4B.
   Should children who stay with a lunch from home keep their seats at the host's sitting?
2. **A no under "No lunch" carries to a new date, with no question.** Give 3B "No lunch", say no for
   Priya, and change the date. Nothing is asked, and Priya has no meal on the new date either. The
   sheet does name her. You've settled that clearing leaves that no alone. Should a new date ask?
3. **Correcting a slip can lose a remembered number.** On the zoo day, let 4 others of 3B stay with
   2A: 186 + 35 + 63. Make 14 absent, so that 2 stay. Slip to 1 staying, put it back to 2, and put
   the absences back to 0. It's 184 + 37 + 63, so two children's lunches go to the zoo without them.
   "Bringing lunch" does the same, and then too many meals are made. Is that acceptable?
4. **"Everyone brings lunch" leaves the allergy meals,** though its ticket says all who aren't
   absent. A press for 3B gives 205 + 0 + 79, with Jonah and Priya fed. That's README.md's open
   question, and the page says so under the button.

Two gaps that you've already settled are as README.md says. A return of 10:30 am, typed for pm,
gives a final sheet with no sacks. A bus that leaves after lunch gets sacks, with a remark on the
form and none on the sheet.

## 2027-01-08, a second review, at 1b30724

One bug, in the layout, and again no wrong count. The code hasn't changed since the review above, so
its two bugs and four questions still stand.

### What I tried

All of it was on the release build, in Chromium, and chosen because the review above left it out.

- 600 random days, sent from another tab to a form and a sheet that were already open. The board's
  marks and lanes, the tags, the cooler figures, the loading times and the note on who needs no
  allergy meal agreed with a model. Each pan figure agreed with its sum. On every fourth day I also
  compared the open tabs with a fresh load, and they matched.
- About 8,000 random key presses, with the controls compared with a fresh load as I went. No answer
  or dialog lost the focus. The time picker, the mouse wheel, undo and an input method.
- A typed date followed at once by a click or a tap on Print or "New day". Back with a question
  open, Back after another tab had started a new day, and odd addresses.
- Storage that's blocked or cleared, a restart, a killed browser, and a plan in the oldest layout.
- Six locales, high contrast, the controls' names for a screen reader, and zoom up to 400%, which I
  emulated by the window's size and scale. Printing in landscape, on Legal and half Letter, and at
  150%, of which I checked only the text.

### Bug

**1. The bar at the foot of the form can cover the whole form.**

- Input: zoom to 400% in a window of 1280 × 720, which leaves the page 320 × 180. Check kindergarten
  and the first, second and third grades, and go on to the questions.
- Right answer: she can scroll to each question and answer it. The page is meant to fit 320 px, and
  someone with poor sight may work at this zoom.
- What it did: the bar with "Still to answer" and "See the kitchen sheet" grows with its list, and
  stays over the questions however she scrolls. None of the 16 choices can be seen or clicked. With
  three grades checked, they can. At 1366 × 640, with all six grades checked, the first step's bar
  hides all of its checkboxes too.
- It's milder on a phone of 320 × 568. With all six grades checked, the bar takes 209 px, and Tab
  puts the focus on controls that are wholly behind it, such as "Head count: 0 absent".

### For the owner to decide

None of these breaks a rule in README.md, so they aren't counted as bugs. I saw each of them.

1. **A crash can silently put an allergy meal back on the bus.** On the zoo day, let Maya stay with
   2A: 183 + 38 + 63. I killed the browser 20 seconds later. It came back with 182 + 39 + 63, as a
   final sheet with Maya's sack in the cooler, and no warning. After 70 seconds nothing was lost.
   README.md names this gap. Is it acceptable, given that the older plan looks finished?
2. **A final sheet can say "Sacks on the 8:45 am bus" when there are none.** Send 4A on a trip
   that's back at 2:00 pm, with sacks on that bus, and press "Everyone brings lunch". The top of the
   sheet and 4A's line use those words, while the coolers' chapter rightly says "There are none to
   pack". Should they say that the class takes no sacks? It's akin to bug 2 of the review above.
3. **A class in which every child is absent can host.** Make all 24 of 2B absent, send 3A on that
   trip, and let Maya stay with 2B. The sheet is final, and plates her tray "with 2B". Should that
   ask for another host?
4. **The built page doesn't open from a file.** Opening site/dist/index.html gives "This page doesn't
   run from a file. Put it on a web server." Any host of plain files will do. Is that what the
   spec's "no server" means?
