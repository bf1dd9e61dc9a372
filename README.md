# Odd Day Lunch Counts

This page is for the manager of a school cafeteria. Tomorrow the third grade is at the zoo and the
fifth has exams, so the usual numbers are no use. You say which classes are affected and answer a
few questions, and the page works out the pans to cook for each sitting and the coolers to pack for
each bus. The school, its children and its menus are made up, and the allergy meals aren't dietary
advice.

## Start the page

The page is written in Stet. You need the `stet` command, and Node 22.15 or later. Run this in the
project's folder, and open http://127.0.0.1:8080 in a browser.

    stet run --watch

To put the page online, run `stet release`, and copy site/dist to any host of plain files.

## An example: the zoo day

1. Start the page, and choose **Try a zoo day** at the foot. If it isn't there, an earlier plan is
   still saved, so choose **New day** and **Clear the answers** first.
2. The questions are now answered for you. The third grade is back at 2:00 pm, and takes sack
   lunches on the 8:45 am bus. The fifth grade eats at the late sitting.
3. Choose **See the kitchen sheet**. Its top has the totals:

       182 hot + 39 sack + 63 no meal = 284 children

4. Its first chapter has "39 sacks in 2 coolers". Each cooler's instructions begin like this:

       1.1 Cooler 3A, for the 8:45 am bus
       21 sacks for Ms. Okafor's class. Destination: City Zoo

       1.2 Cooler 3B, for the 8:45 am bus
       18 sacks for Mr. Brennan's class. Destination: City Zoo

   Maya's allergy meal is one of 3A's sacks, and Jonah's and Priya's are two of 3B's.

## Plan a day

The page starts with the next school day. You can change the date and the menu at the top.

1. **Classes.** Check each class whose day is different.
2. **Questions.** Each checked class gets a *form*, which is a card of questions. A grade's two
   classes can share one form, or have one each. A form first asks for a reason, which is "Field
   trip", "New schedule", "No lunch" or "Head count", and each answer leads to the next question.
   Its *head count* takes off the children who are absent or bring their own lunch. If a trip misses
   its sitting, the form also asks who stays at school, and which class they join. That class is
   their *host*. Beside the forms, a mark for each child moves as you answer.
3. **Kitchen sheet.** Print it. It has the coolers, the pans, a count by class and a tag for each
   lid. It's marked as a draft until every form is finished.

Your answers are saved in the browser until you choose **New day**.

## The rules

SPEC.md is the owner's description of the page, and these rules fill it in. A rule that begins in
**bold** must always hold, and is proved. It ends with the names of the functions or types that
state it, which are in site/src/rules. A name that reads as a sentence is in promises.stet, under
the same heading as here, unless another file is given. Take any other rule as only tested.

### The count, the pans and the coolers

- **Every child is counted exactly once.** In each class, the meals and the children with no meal
  add up to the class. The hot lunches, the sacks and the children with no meal add up to the
  school. A child only goes without if the class has "No lunch", or its head count says so.
  (`Order`, `Order.new`, `Plan.new`)
- **Pans round up.** A sitting has a portion for each hot lunch that isn't an allergy tray. Its pans
  hold just those portions and the spare, which is less than one pan. (`Service.batch`, `Batch`)
- One sitting's spare portions aren't carried over to the next.
- **Each class with sacks has one cooler of its own, and it's packed just when it has a meal in
  it.** Coolers with no bus time come first, in class order, and then the rest in order of
  departure. (`Plan.new`, `Plan.coolers_to_pack`)
- If a class with sack lunches has none to pack, for whatever reason, its finished form, the top of
  the sheet and its line in the count say "No sacks needed". That's said of a grade only if neither
  class has a sack.
- A sitting with more than 130 children gets a warning, but is still planned.

### Where a class eats

- **A question about a trip, a sitting or who stays applies just when the answers before it call for
  it.** (`Answers.questions`, `Answers.asks_who_stays`)
- **A class eats where its form says,** at the sitting that you chose or from the cooler on its bus.
  It keeps its usual sitting if it's back ten minutes before that starts, or if its form has yet to
  say where it eats. It only gets a later sitting if it's back ten minutes before that one. On a
  trip, this covers the children who go. (`Answers.place`, `Day.place`, `Plan.new`)
- **A return before 10:00 am is refused,** since it's likely a slip of am for pm. So is a departure
  before 5:00 am, or one that isn't before the return. (`Answers.place`)
- A class that's really back so early eats as usual, so the form suggests "Head count". A trip that
  leaves after its lunch gets sacks, and a remark that "Head count" will do if it eats before it
  goes.
- **A late trip with sacks has a meal in its cooler for all who go and need one,** even if the bus
  time is missing or refused. None of those meals is at a sitting. (`chosen_sacks_are_packed`)
- **A sitting is open if it has a meal to serve, or a class is counted at it.** (`Service.is_open`,
  `a_class_keeps_its_sitting_open`)
- **A form is unfinished just when an answer that it needs is missing or refused.** That includes a
  host, and a bus time even with no sack to pack. If no form is unfinished, every class on a trip
  takes sacks or is back before its lunch starts, and every child who counts as staying has a host.
  (`Day.unfinished`)
- An unfinished form makes the sheet a draft, whose notice says where each such class is counted. A
  class with no sack to pack is counted "as needing no meal". A cooler says if its bus time is
  missing.

### Allergy meals

- **A child with an allergy goes without a meal only if you say so by name.** You say so under "No
  lunch" if that's the class's reason, and otherwise in its head count. No number or other edit says
  it for you. (`only_a_name_cancels_an_allergy_meal`, `Day.recount`, `Day.set_wants_tray`)
- **Each allergy meal that's needed is in exactly one place, where that child eats.** That's the
  class's sitting, or its cooler, or the sitting of those who stay. Only a name moves it off the
  bus. With "No lunch" it's at the class's usual sitting, where that class takes no portion and no
  seat. (`an_allergy_meal_is_in_one_place`, `Plan.new`, `Order`)
- "No lunch" asks by name whether each child with an allergy still needs a meal, and starts at yes.
  That child counts as eating hot, and the tray is sent to the classroom. The rest have no meal.

### Children who stay, and their hosts

- A trip asks who in each class stays at school once it has reached sacks, with or without a bus
  time, or a later sitting that it makes. The answer starts at nobody.
- **Only children who need a meal count as staying.** Those are the children with allergies whom you
  named, and the number of others that you gave. If the head count leaves too few, the number comes
  down, and it goes back up when you undo that. (`Day.is_staying`, `Day.others_staying`)
- **Nobody is left with an empty class.** A class can host just when it has no trip, doesn't have
  "No lunch", and has a child who isn't absent, even one with a lunch from home. Those who stay with
  it share a sitting with at least one of its children. (`Day.can_host`,
  `nobody_is_left_with_an_empty_class`)
- A host needn't be checked, and stays the host if you uncheck it. One class can host several. If a
  host can no longer host, the form says why.
- **Those who stay eat hot at their host's sitting,** or at their own usual one if the host is
  missing or can't host. (`Stay.new`, `Plan.new`)
- They take their portions, trays and seats there, but the count by class keeps them on their own
  class's line.
- **Staying behind only moves a meal.** A class has as many regular meals and the same allergy
  meals, whoever stays and whatever becomes of the host. (`staying_only_moves_meals`)

### "Everyone brings lunch"

Each class's head count has this button, for a picnic. There's none under "No lunch", which has no
head count. It counts all of the class's children without allergies who aren't absent as bringing
lunch, and you can still change that number by hand.

- **It changes only its own class's number bringing lunch,** and a second press changes nothing. The
  class then orders no regular meal, even if you go on to change the number absent. (`Day.recount`,
  `a_picnic_needs_no_regular_meal`)
- **It never cancels or moves an allergy meal, and the children keep their seats with their class.**
  (`a_picnic_costs_no_allergy_meal_or_seat`)
- A line under the button names the children whom the kitchen still feeds.

### Changing an answer

- **A question that no longer applies has no effect.** So the plan ignores the head count under "No
  lunch", the answers about trays under any other reason, who stays while that isn't asked, and the
  host while nobody stays. (`only_asked_questions_shape_the_plan`)
- Such an answer is remembered, and shows again if its question comes back.
- **An edit changes only what it's about.** An answer or a head count changes only the classes that
  it's given for, and none of their other answers. Checking a class, or parting or joining a grade's
  forms, changes no head count and no answer about a tray. Who stays and the host are part of the
  head count. (`Answers.after`, `Day.answer`, `Day.recount`, `Day.add`, `Day.split`, `Day.discard`)
- **Unchecking a class or joining two forms loses nothing unless you agree.** Unchecking forgets
  that class's form, head count and trays, and no other's. That the page asks you is only tested.
  (`Day.discard`)
- **Correcting a slip in a head count is as good as entering it right.** If your next entry corrects
  it, the class needs the same meals, and the same children stay.
  (`a_corrected_slip_leaves_no_trace`, in head_count.stet)
- If absences leave too few children for the lunches from home, that number comes down. It goes back
  up if you lower the absences.

### A new date

- **Nothing that you said of a child by name carries to a new date unless you keep it.** Otherwise
  every child with an allergy has a meal there, with the class. (`Day.carry_over`,
  `a_new_date_feeds_every_child`)
- **You have to choose between clearing and keeping just when there's something to clear.** That's a
  head count that isn't as usual, or a no about a tray, even if it's only remembered. Clearing puts
  every head count back to the usual, with nobody staying and no host, and every no back to yes. It
  changes no other answer, so a class still has "No lunch". (`Day.carry_over`)
- The date field goes by those two rules. Backing out of its question changes nothing, not even the
  date.
- A date counts, or is asked about, once you pick it from the calendar, press Enter, leave the field
  or print. Going to another window counts as leaving. Until then the plan keeps its date.
- If the date that you leave is impossible, unfinished or refused, nothing is asked, and the field
  shows the plan's date again. The keys that open the calendar first put back that date too, if the
  field has none. A month or a day that's only a 0 is unfinished, until you move on within the field
  and see it become 01.
- The page warns of a plan whose date has passed. **New day** clears the answers and keeps the menu.

### Saved answers

Saved answers are checked each time that they're read. If they put a class on two forms, give a
class more children absent, bringing lunch or staying than it has, or have a head count or a no
about a tray for a class that isn't checked, the page says so and starts from a normal day.

### Small windows

The bar at the foot of the first two steps stays in sight if the window is at least 512 px high, and
otherwise comes after the questions. From 320 × 160 up, it keeps no control out of reach. A narrow
screen hides the "Lunch" column of the count by class.

## Known limits

- The page holds one day's plan, in one browser. Planning tomorrow replaces today's, and a browser
  that's killed can lose the last minute's answers.
- A slip of am for pm from 10:00 on, such as 10:30 am for 10:30 pm, can't be caught.
- Children who stay at school with a lunch from home take no seat at their host's sitting. So
  "Everyone brings lunch" can hide a warning of too few seats there.
- A number that you enter in a head count replaces any larger one that was remembered, so it won't
  go back up if you then lower the absences.
- The built page doesn't open from a file, though it needs no server of its own.
- Stet's pages are experimental, and this one has only been tried in Chromium.

## What's proved, and what's only tested

The rules in bold are proved for every set of answers, whenever the code returns. Working out the
classes' meals, the sittings and the coolers is also proved to end and never to panic. The rest of
the code isn't. The proofs say nothing of which date the answers are for, and take the school's
tables as given.

The proofs stop at the values that the page is given, so all that it draws and does is only tested.
That includes which questions it shows, that each control makes the right edit, the numbers and
words as they're printed, the warnings, the figures, the oven and loading times, the focus, saving,
two tabs at once, and the layout. Some of the sums are only tested too: the dishes of a menu, the
portions in a pan, the day's total of pans, the list of children who need no allergy meal, and a
sitting's total of seats. So is that an empty sitting is closed, and that parting a grade gives each
class a form.

- The page tests compare what's shown with answers that were worked out by hand.
- sheet/sheet.tests answers the questions for generated days, and compares the coolers, tags, pans
  and counts with a plain model.
- date_field.tests types generated keys in the date, and checks that only a whole date that's left
  there moves the plan.
- test/paper.py prints the sheet on Letter and A4. It checks that each page has the date, says if
  it's a draft, and doesn't split a set of instructions or the count by class.
- test/reach.py gives each control of the first two steps the focus, in windows from 320 × 160 up,
  and checks that it can be clicked.

These commands run the checks.

    stet prove --thorough  # proves the claims
    stet test              # runs the tests, a few of which need Chromium
    stet test --scripts    # also runs the scripts in test/, with Python and Chromium

## The code

The code is in site/src. Its comments call the cafeteria manager "she", a class a "room", and the
class or grade that one form is about a "party".

| Where | What it has |
|-|-|
| rules/school.stet, rules/menu.stet | The made-up school and its menus |
| rules/answers.stet, rules/head_count.stet | One form's answers, and one class's head count |
| rules/day.stet, rules/day/ | Every answer for the day, and the edits to them |
| rules/order.stet, rules/stay.stet, rules/plan.stet | What each class, sitting and cooler needs |
| rules/promises.stet, rules/lemmas.stet | The rules that span those files, and steps to prove them |
| state.stet | What's saved in the browser |
| date_field.stet, date_input.stet | When a date counts, and the workarounds for Chromium |
| form/, sheet/, wording.stet | The first two steps, the last step, and the phrases that both use |
| helpers.tests | The steps that the page tests share |

The page uses Stet's look, icons, tabs, dialog and data table. It leaves out the combobox's
MultiSelect, since the classes' checkboxes also show the normal day, and tooltips, since each hint
is written on its choice. It leaves out toasts and extra/undo too: an answer can simply be changed
back, and whatever throws answers away asks first.
