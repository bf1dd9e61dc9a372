# Odd Day Lunch Counts

Tomorrow the third grade is at the zoo and the fifth has exams. This page turns a day like that into
pans to cook for each sitting and coolers to pack for each bus. The school, its children and its
menus are made up, and the allergy meals aren't dietary advice.

1. **Classes.** Check the classes that are affected, or choose "Try a zoo day".
2. **Questions.** A trip asks when they're back. A late return asks for sack lunches or a later
   sitting, and sacks ask when the bus leaves. Beside the form, a mark for each child moves as you
   answer. "Head count" takes off children who are absent or bring their own lunch, and has a button
   for a picnic, "Everyone brings lunch". "No lunch" asks whether each child with an allergy still
   needs a meal. A trip that misses its sitting asks who stays at school, and which class they join.
3. **Kitchen sheet.** Print it. It has the coolers, the pans, a count by class and a tag for each lid.

The answers are saved in the browser until you choose "New day". There's no server of its own, but
the built page needs a host for plain files, and doesn't open from a file.

    stet run --watch    # serves it at http://127.0.0.1:8080, with Node 22.15 or later
    stet prove          # proves the claims
    stet test           # runs the tests, a few of which need Chromium
    stet test --scripts # also checks printouts and small windows, with Python and Chromium
    stet release        # writes the site to site/dist

It's written in Stet, whose pages are experimental. It has only been tried in Chromium.

## What's proved

These hold for every set of answers, whenever the code returns. Working out the classes' meals, the
sittings and the coolers is also proved to end and never to panic. The rest of the code isn't. The
proofs are about the answers, and say nothing of which date they're for. The files are in
site/src/rules.

- **Every child is counted exactly once.** In each class, the meals and the children with no meal
  add up to the class. The sittings' hot lunches, the coolers' sacks and the children with no meal
  add up to the school. A child only goes without if the class has "No lunch", or the head count
  says so. (order.stet, plan.stet)
- **A class eats where its form says:** at the sitting that she chose, or from the cooler on its
  bus. It keeps its usual sitting if it's back in time, or if its form has yet to say where it eats.
  On a trip, this covers the children who go. (answers.stet, day.stet, plan.stet)
- **A question about a trip, a sitting or who stays applies just when the answers before it call
  for it.** (answers.stet)
- **A late trip with sacks has a meal in its cooler for all who go and need one,** even if the bus
  time is missing or refused. None of those meals is at a sitting. (day.stet, plan.stet)
- **Children who stay behind eat hot at their host's sitting,** or at their own usual one if the
  host is missing or can't host. Those who stay are the children that she named and the number of
  others that she gave, as far as they need a meal. (day.stet, stay.stet, plan.stet)
- **Nobody is left with an empty class.** A class can host just when it has no trip, doesn't have
  "No lunch", and has a child who isn't absent. Those who stay with it share a sitting with at least
  one of its children. (day.stet, plan.stet)
- **Staying behind only moves a meal.** A class has as many regular meals and the same allergy meals,
  whoever stays and whatever becomes of the host. (order.stet, plan.stet)
- **A child with an allergy goes without a meal only if she has said so by name.** She says so under
  "No lunch" if that's the class's reason, and otherwise in its head count. No other edit says it
  for her. (day.stet, order.stet, plan.stet)
- **Nothing that she said of a child by name carries to a new date unless she keeps it.** Otherwise
  every child with an allergy has a meal there, with the class. She has to be asked just when a head
  count isn't as usual or a no is held. Clearing puts those back, and changes no form. That the date
  field goes by this rule is only tested. (day.stet, plan.stet)
- **Each allergy meal that's needed is in exactly one place, where that child eats.** That's the
  class's sitting, or its one cooler on its bus, or the sitting of those who stay. Only a name moves
  it off the bus, and never a number. With "No lunch" it's at the class's usual sitting, where that
  class takes no portion and no seat. (day.stet, order.stet, plan.stet)
- **A question that no longer applies has no effect.** The plan depends only on the questions that
  are asked now. So it ignores the head count under "No lunch", the answers about trays under any
  other reason, who stays while that isn't asked, and the host while nobody stays.
  (answers.stet, plan.stet)
- **An edit changes only what it's about.** An answer or a head count changes only the classes that
  it's given for, and none of their other answers. Unchecking a class forgets only its own entries.
  Checking a class, or parting or joining a grade's forms, changes no head count.
  (answers.stet, day.stet)
- **Unchecking a class or joining two forms loses nothing unless she agrees.** Asking her is only
  tested. (day.stet)
- **"Everyone brings lunch" changes only its own class's number bringing lunch,** and never who is
  absent. The class then orders no regular meal, even if she goes on to change the number absent. Its
  allergy meals are as they were, and a second press changes nothing. Children who eat with the class
  keep their seats. Those who were to stay behind from a trip lose theirs at the host's sitting, which
  can hide a warning of too few seats. (day.stet, plan.stet)
- **Correcting a slip in a head count is as good as entering it right.** If her next entry corrects
  it, the class needs the same meals, and the same children stay. But a number that she enters
  replaces any larger one that was remembered, so it won't go back up if she lowers the absences.
  (head_count.stet)
- **Pans round up.** A sitting has a portion for each hot lunch that isn't an allergy tray. Its pans
  hold just those portions and the spare, which is less than one pan. (menu.stet, plan.stet)
- **A form counts as unfinished just when an answer that it needs is missing or refused,** which
  includes a host. If none is unfinished, every class on a trip takes sacks, or is back before its
  lunch starts, and every child who counts as staying has a host. (answers.stet, day.stet)
- **The coolers to pack are just those with a meal in them.** Any with no bus time come first, in
  class order, and then the rest in order of departure. (plan.stet)
- **A sitting is open** if it has a meal to serve, or a class is counted at it. (plan.stet)

## What's only tested

The proofs stop at the values that the page is given. So all that it draws and does is only tested:
that each control makes the right edit, which questions it shows, the numbers and names as they're
printed, the tags, the "Draft" notice and the other warnings, the figures, the oven and loading
times, saving, two tabs at once, and the layout on a phone and in print. So are the dishes of a
menu, the portions in a pan, the day's total of pans, the list of children who need no allergy meal,
a sitting's total of seats, that an empty sitting is closed, and that parting a grade gives each
class a form. So is where the focus goes. The school's tables are taken as given.

The page tests compare what's shown with answers that were worked out by hand. sheet/sheet.tests
also fills in the form for generated days, and compares the coolers, tags, pans and counts with a
plain model. test/paper.py prints it on Letter and A4, and checks that each page has the date, says
if it's a draft, and doesn't split a job or the count by class. test/reach.py gives each control of
the first two steps the focus, in windows from 320 × 160 up, and checks that it can be clicked.
date_field.tests types generated keys in the date, and checks that only a whole date that's left
there moves the plan.

## What's checked as it runs

Saved answers are checked whenever they're read. If they put a class on two forms, give a class more
children absent, bringing lunch or staying than it has, or have a head count or a declined tray for
a class that isn't checked, the page says so and starts from a normal day.

## Rules that the brief left open

- Changing the date asks whether to clear the head counts or keep them, unless all are as usual and
  no child has a no under "No lunch", remembered ones included. Clearing puts every number and every
  mark by name back to the usual, with nobody staying and no host, and every no back to yes. It
  leaves the other answers alone, so a class still has "No lunch". Backing out changes nothing, not
  even the date.
- A date counts, or is asked about, once she picks it from the calendar, presses Enter, leaves the
  field or prints. Until then the plan keeps its date. If what she leaves is impossible, unfinished
  or refused, nothing is asked, and the field shows the plan's date again. A month or a day that's
  only a 0 is unfinished, until she moves on within the field and sees it become 01. The keys that
  open the calendar first put back the plan's date, if the field has none. Going to another window
  counts as leaving the field.
- A return before 10:00 am is taken for a slip of am for pm, and isn't accepted. A class that's really
  back so early eats as usual, so "Head count" will do. A later slip, such as 10:30 am for 10:30 pm,
  can't be caught.
- A departure before 5:00 am isn't accepted either. Nor is a bus that doesn't leave before it's back.
- While "Sack lunches" is chosen and its question applies, the class is counted as sacks and has its
  cooler, allergy meals included, even if the departure is missing or refused. Such coolers come
  before all the others, in class order, and say that the bus time is missing. The form is still
  unfinished.
- If such a class has no sack to pack, for whatever reason, its finished form, the top of the sheet
  and its line in the count say "No sacks needed", and a draft's notice counts it "as needing no
  meal". That's said of a grade only if neither class has a sack. A missing bus time still makes a
  draft.
- Any other class whose form is unfinished is counted at its usual sitting, unless all that it lacks
  is a host. An unfinished form makes the sheet a draft, whose notice says where each such class is
  counted.
- While a trip has reached sacks, with or without a bus time, or a later sitting that it makes, it
  asks who in each class stays at school. That starts at nobody. A class's sitting or cooler is then
  for the children who go. If every meal stays, there's no cooler.
- Only children who need a meal count as staying: those with allergies by name, and the others by a
  number. If the head count leaves too few, the number comes down, and goes back up when she undoes
  that. Children who stay with a lunch from home aren't moved for the seat count.
- While anyone in a class stays, it needs a host. That's any class, checked or not, whose reason
  isn't "Field trip" or "No lunch", and that has a child at school. One is enough, with or without
  an allergy, and even with a lunch from home. One class can host several. The children eat hot at
  the sitting where the host is counted, and take their portions, trays and seats there. The count
  by class keeps them on their own class's line.
- If the host is missing, or can no longer host, the trip's form is unfinished. The children still
  stay, and eat hot at their own class's usual sitting, which they keep open.
- Who stays and the host are part of the class's head count. Unchecking the host leaves it the host.
- "No lunch" asks by name whether each child with an allergy still needs a meal. It starts at yes,
  also in a plan that was saved before the question was added. That child counts as eating hot. The
  tray is plated at the class's usual sitting and sent to the classroom. It takes no portion and no
  seat, and keeps that sitting open. The rest of the class has no meal, and its head count, marks
  included, has no effect.
- That answer has no effect under any other reason. Like a head count, it stays with the child's
  class when forms are parted or joined, and is forgotten when the class is unchecked.
- A trip that leaves after lunch gets sacks, and a remark that "Head count" will do if the class eats
  before it goes.
- The page holds one day's plan, in one browser. Planning tomorrow replaces today's, and a browser
  that's killed can lose the last minute's answers.
- An answer that stops applying is remembered, and shows again if its question comes back.
- Unchecking a class, or giving it its neighbor's answers, asks first if anything would be lost.
- Absences can leave too few children for the lunches from home. That number then comes down, and
  goes back up if the absences are lowered.
- Each class's head count has a button, "Everyone brings lunch", so there's none under "No lunch". It
  counts all of the class's children without allergies who aren't absent as bringing lunch, and also
  any whose absence she takes back afterwards. That's an ordinary head count, which she can change by
  hand. The children keep their seats with their class. They don't count as staying while they bring
  lunch, so they take no seats with a host.
- That button never cancels an allergy meal, and leaves each of those children as she has marked
  them. One who needs a meal still gets it, and still stays behind if she has said so. A line under
  the button names those children.
- A sitting stays open while a class is counted at it, even with no meals to serve.
- A class makes a sitting if it's back ten minutes before that starts.
- Children with allergies are marked absent by name, so a number never cancels their meal.
- Each class on a trip has its own cooler, so two buses never share one.
- One sitting's spare portions aren't carried over to the next.
- A sitting with more than 130 children gets a warning, but is still planned.
- The bar at the foot of the first two steps stays in sight if the window is at least 512 px high.
  In a lower one it comes after the form. From 320 × 160 up, it keeps no control out of reach.
- A narrow screen hides the "Lunch" column of the count by class.

## The code

In site/src, rules/ has no vars or views, state.stet has what's saved, form/ draws the first two
steps and sheet/ draws the last. The school is in rules/school.stet, and the menus in rules/menu.stet.

The page uses Stet's look, icons, tabs, dialog and data table. It leaves out the combobox's
MultiSelect, since the classes' checkboxes also show the normal day, and tooltips, since each hint
is written on its choice. It leaves out toasts and extra/undo too: an answer can simply be changed
back, and whatever throws answers away asks first.
