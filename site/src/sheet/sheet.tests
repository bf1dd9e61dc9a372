// Fills in the form for a generated day, and compares the whole sheet with a plain model. The model
// shares only the school's tables and `spoken` with the page. Keep it from calling any other rule.
import test_tabs { BrowserTab, css, open_tab }
import ../helpers {
  choose, choose_host, fill, open_head_count, open_who_stays, roll_lines, send_with_sacks, totals,
  tray_choice,
}
import ../rules/clock { Time, at, spoken }
import ../rules/menu { Menu }
import ../rules/school { Pupil, Room, Sitting }

with test_tabs

// There are only a few departures, so that buses often leave together.
table Departure | field: Str | time: Time? {
  missing       | ""         | none
  too_early     | "04:59"    | none
  earliest      | "05:00"    | at(5, 0)
  morning       | "08:45"    | at(8, 45)
  latest        | "13:59"    | at(13, 59)
  too_late      | "14:00"    | none
}

type Lunch = hot(Sitting) | sacks(Departure) | back_late | away | refused_return
type Few = Int where 0 <= it <= 9

// What she says about one class. `excused` is the first child with an allergy, if there is one.
// If she `declines_tray`, she says under "No lunch" that the last such child needs no meal. If she
// `keeps_pupil`, she says that the same child stays at school, and `staying` is how many others do.
// If the class `has_picnic`, she presses "Everyone brings lunch" after all that. If it
// `has_flu`, all of its children without allergies are absent, whatever the numbers say.
type Excuse = absent | from_home

data Entry {
  room: Room,
  lunch: Lunch,
  absent: Few,
  from_home: Few,
  excused: Excuse? = none,
  declines_tray: Bool = false,
  keeps_pupil: Bool = false,
  staying: Few = 0,
  host: Room? = none,
  has_picnic: Bool = false,
  has_flu: Bool = false,
}

type Entries = List<Entry> where it.size <= 4

fn plain_entry(room: Room, lunch: Lunch) -> Entry {
  Entry { room, lunch, absent: 0, from_home: room.from_home }
}

fn pupils_in(room: Room) -> List<Pupil> { Pupil.all.filter(pupil => pupil.room == room) }

fn Entry.excused_pupil(self) -> Pupil? {
  if @excused is none { none } else { pupils_in(@room).first() }
}

fn Entry.declined_pupil(self) -> Pupil? {
  if @declines_tray { pupils_in(@room).last() } else { none }
}

fn Entry.allergy_meals(self) -> List<Pupil> {
  left_out = if @lunch is :away { @declined_pupil() } else { @excused_pupil() }
  pupils_in(@room).filter(pupil => left_out != pupil)
}

fn Entry.meals(self) -> Int {
  if @lunch is :away or @has_picnic or @has_flu { return @allergy_meals().size }
  @room.enrolled - @absent - @from_home - if @excused_pupil() is none { 0 } else { 1 }
}

// These two are who would stay if the class had a trip that asks.
fn Entry.kept_pupils(self) -> List<Pupil> {
  pupils_in(@room)
    .filter(it => @keeps_pupil and pupils_in(@room).last() == it and @excused_pupil() != it)
}

fn Entry.kept_others(self) -> Int {
  if @has_flu { return 0 }
  min(@staying, @room.enrolled - pupils_in(@room).size - @absent - @from_home)
}

fn Entry.pupils_staying(self) -> List<Pupil> {
  if @lunch is :sacks(_) | :back_late { @kept_pupils() } else { [] }
}

fn Entry.meals_staying(self) -> Int {
  others = if @has_picnic { 0 } else { @kept_others() }
  if @lunch is :sacks(_) | :back_late { @kept_pupils().size + others } else { 0 }
}

fn Entry.pupils_going(self) -> List<Pupil> {
  @allergy_meals().filter(it => not @pupils_staying().has(it))
}

fn Entry.meals_going(self) -> Int { @meals() - @meals_staying() }

fn Entry.can_host(self) -> Bool {
  is_empty = @has_flu and pupils_in(@room).all(it => @excused_pupil() == it and @excused == :absent)
  @lunch is :hot(_) and not is_empty
}

fn Entry.has_host(self, classes: [Entry]) -> Bool {
  classes.any(it => it.room == @host and it.can_host())
}

// Where those who stay eat, and with whom.
fn Entry.hosted(self, classes: [Entry]) -> (Sitting, Text) {
  for it in classes {
    if it.room == @host and it.can_host() and it.lunch is :hot(sitting) {
      return (sitting, "with {it.room.label}")
    }
  }

  (@room.grade.sitting, "with no host")
}

fn Entry.sitting(self) -> Sitting? {
  match @lunch {
    :hot(sitting) => sitting
    :back_late => :late
    :refused_return => @room.grade.sitting
    :away => if @meals() > 0 { @room.grade.sitting } else { none }
    :sacks(_) => none
  }
}

fn Entry.is_unfinished(self, classes: [Entry]) -> Bool {
  if @meals_staying() > 0 and not @has_host(classes) { return true }
  @lunch is :refused_return or (@lunch is :sacks(departure) and departure.time is none)
}

// Each dish's name and its portions to a pan, in the order that they go into the oven.
fn dishes_of(menu: Menu) -> List<(Text, Int)> {
  match menu {
    :ziti => [("Baked ziti", 24), ("Green beans", 40)]
    :enchiladas => [("Enchilada bake", 20), ("Roasted corn", 45)]
    :pizza => [("Roasted broccoli", 35), ("Square pizza", 16)]
  }
}

// Every class is first sent on a trip with sacks, so that most forms have answers left over.
fn enter(tab: BrowserTab, entry: Entry, is_host_offered: Bool) {
  room = entry.room
  party = "Class {room.label}"
  for target in ["Classes", "{room.label}, {room.teacher}", "Questions"] { tab.click(target) }

  choose(tab, party, "Head count")
  tab.type("Absent in {room.label}", "{entry.absent}")
  tab.type("Bringing lunch in {room.label}", "{entry.from_home}")
  if entry.has_flu {
    tab.type("Absent in {room.label}", "{room.enrolled - pupils_in(room).size}")
  }

  if entry.excused_pupil() is some(pupil) {
    tab.type(pupil.label, if entry.excused == :absent { "Absent" } else { "Brings lunch" })
  }

  if entry.declined_pupil() is some(pupil) {
    choose(tab, party, "No lunch")
    tab.click(tray_choice(pupil, false))
  }

  send_with_sacks(tab, party, "09:30", "Farm {room.label}")
  if entry.kept_others() + entry.kept_pupils().size > 0 {
    open_who_stays(tab, party)
    tab.type(css("[aria-label$=' staying in {room.label}']"), "{entry.kept_others()}")
    for pupil in entry.kept_pupils() { tab.click("{pupil.label} stays") }
    if is_host_offered and entry.host is some(host) { choose_host(tab, room, host) }
  }

  if entry.has_picnic {
    open_head_count(tab, party)
    tab.click("Everyone brings lunch in {room.label}")
  }

  match entry.lunch {
    :back_late => {
      fill(tab, party, "Back at school", "12:45")
      choose(tab, party, "Late sitting")
    }
    :hot(sitting) => for label in ["New schedule", sitting.label] { choose(tab, party, label) }
    :sacks(departure) => fill(tab, party, "Bus leaves", departure.field)
    :away => choose(tab, party, "No lunch")
    :refused_return => fill(tab, party, "Back at school", "09:59")
  }
}

fn lines_on_who_stays(entry: Entry) -> List<Text> {
  match (entry.meals_staying(), entry.pupils_staying().first()) {
    (0, _) => []
    (1, none) => ["1 meal stays at school."]
    (1, some(pupil)) => ["1 meal stays at school: {pupil.label}'s."]
    (meals, none) => ["{meals} meals stay at school."]
    (meals, some(pupil)) => ["{meals} meals stay at school, among them {pupil.label}'s."]
  }
}

fn expect_coolers(tab: BrowserTab, classes: [Entry]) {
  var number = 0
  for time in [none, some(at(5, 0)), some(at(8, 45)), some(at(13, 59))] {
    (in_job, loading, on_tag) = if time is some(leaves) {
      ("for the {spoken(leaves)} bus", "{spoken(leaves - 15)}.", "{spoken(leaves)} bus")
    } else {
      ("bus time missing", "before the bus leaves.", "Bus time missing")
    }

    for entry in classes.filter(it => it.lunch is :sacks(departure) and departure.time == time) {
      if entry.meals_going() == 0 { continue }
      number += 1
      (room, pupils) = (entry.room, entry.pupils_going())
      sacks = entry.meals_going().with_noun("sack", "sacks")
      regular = [entry.meals_going() - pupils.size].filter(it => it > 0)

      job = "[data-job='1.{number}']"
      expect tab.texts(css("{job} :is(h4, p)"))
        == [
          "1.{number} Cooler {room.label}, {in_job}",
          "{sacks} for {room.teacher}'s class. Destination: Farm {room.label}",
        ] + lines_on_who_stays(entry)
      expect tab.texts(css("{job} li b"))
        == pupils.map(it => "{it.diet.label}: seal and label 1 sack for {it.label}, {room.label}.")
          + regular.map(it => it.with_noun("regular sack", "regular sacks"))
          + [loading]

      tag = ".cooler-tag:nth-child({number})"
      expect tab.texts(css("{tag} p"))[..3]
        == ["{on_tag} · Farm {room.label}", "{room.label}", "{room.teacher}, {sacks}"]
      expect tab.texts(css("{tag} .named")) == pupils.map(it => "◆ {it.diet.label}: {it.label}")
      expect tab.has_text(css(tag), "No allergy meals") == pupils.is_empty()
      expect tab.texts(css("{tag} i")) == lines_on_who_stays(entry)
    }
  }

  expect tab.count(css("[data-job^='1.']")) == number and tab.count(css(".cooler-tag")) == number
}

fn expect_pans(tab: BrowserTab, classes: [Entry], menu: Menu) {
  var number = 0, pans_in_all = [0, 0]
  for sitting in Sitting.all {
    here = classes.filter(it => it.sitting() == sitting)
    guests = classes.filter(it => it.meals_staying() > 0 and it.hosted(classes).0 == sitting)
    if here.is_empty() and guests.is_empty() { continue }
    number += 1
    meals = here.sum(it => it.meals_going()) + guests.sum(it => it.meals_staying())
    pupils = here.flat_map(it => it.pupils_going()) + guests.flat_map(it => it.pupils_staying())

    job = "[data-job='2.{number}']"
    expect tab.texts(css("{job} :is(h4, .who b)")) == [
      "2.{number} {sitting.label}, {spoken(sitting.starts)}",
      meals.with_noun("hot lunch", "hot lunches"),
    ]
    var who = tab.texts(css("{job} .who"))[0], hosts = Map<Pupil, Text>()
    for it in guests {
      host = it.hosted(classes).1
      phrase = " {it.meals_staying().with_noun("child", "children")} from {it.room.label} ({host})"
      expect who.contains(phrase)
      who = who.replace(phrase, "")
      for pupil in it.pupils_staying() { hosts[pupil] = ", {host}" }
    }

    expect classes.filter(it => who.contains(it.room.label)) == here
    expect tab.texts(css("{job} .allergy b")) == pupils.map(
      it => "{it.diet.label}: plate 1 tray for {it.label}, {it.room.label}{hosts.get(it) else ""}."
    )
    sent = here.filter(it => it.lunch is :away).flat_map(it => it.allergy_meals())
    expect tab.texts(css("{job} .allergy")).map(line => line.ends_with("Send it to the classroom."))
      == pupils.map(it => sent.has(it))

    portions = meals - pupils.size
    var sums = List<Text>()
    for i, (name, per_pan) in dishes_of(menu) {
      var pans = 0
      while pans * per_pan < portions { pans += 1 }
      if pans == 0 { continue }
      sums.push("{name} {pans} × {per_pan} = {portions} + {pans * per_pan - portions} spare")
      pans_in_all[i] += pans
    }

    expect tab.texts(css("{job} .sum")) == sums
  }

  expect tab.count(css("[data-job^='2.']")) == number
  summary = tab.texts(css("[aria-label='Cook the pans'] .summary"))[0]
  expect summary.words().list().filter_map(word => word.to_int()) == pans_in_all
}

fn expect_count(tab: BrowserTab, classes: [Entry]) {
  lines = roll_lines(tab)
  var all_hot = 0, all_sacks = 0
  for i, entry in classes {
    (hot, sacks) = if entry.lunch is :sacks(_) {
      (entry.meals_staying(), entry.meals_going())
    } else {
      (entry.meals(), 0)
    }

    expect lines[i].counts == "{hot} + {sacks} + {entry.room.enrolled - entry.meals()}"
    expect lines[i].lunch.starts_with("Sacks") == (sacks > 0)
    expect lines[i].lunch.starts_with("No sacks needed")
      == (entry.lunch is :sacks(_) and sacks == 0)
    all_hot += hot
    all_sacks += sacks
  }

  expect totals(tab) == "{all_hot} + {all_sacks} + {284 - all_hot - all_sacks}"
  expect lines[classes.size..].map(line => line.counts) == [totals(tab)]
}

fn expect_notices(tab: BrowserTab, classes: [Entry]) {
  notices = tab.texts(css(".notice p")).join(" ")
  expect tab.is_visible("Draft") == classes.any(it => it.is_unfinished(classes))
  for entry in classes {
    expect notices.contains("Class {entry.room.label}") == entry.is_unfinished(classes)
    for pupil in pupils_in(entry.room) {
      expect notices.contains(pupil.label) != entry.allergy_meals().has(pupil)
    }
  }
}

// If a class has several entries, only the first counts.
fn expect_sheet(entries: [Entry], menu: Menu) {
  tab = open_tab("/")
  tab.type("Menu", menu.label)
  var entered = Map<Room, Entry>()
  for entry in entries {
    if entered.has(entry.room) { continue }
    is_host_away = entered.any((room, it) => room == entry.host and not it.can_host())
    enter(tab, entry, entry.host != entry.room and not is_host_away)
    entered[entry.room] = entry
  }

  tab.click("Kitchen sheet")
  classes = Room.all.map(room => entered.get(room) else plain_entry(room, :hot(room.grade.sitting)))
  expect_coolers(tab, classes)
  expect_pans(tab, classes, menu)
  expect_count(tab, classes)
  expect_notices(tab, classes)
}

test "the sheet agrees with a plain model of the day" (entries: Entries, menu: Menu) {
  set_time_limit(120s)
  expect_sheet(entries, menu)
}

test "the sheet is right when the whole school does the same thing" {
  set_time_limit(120s)
  lunch = each(
    Lunch.sacks(:morning),
    Lunch.hot(:late),
    Lunch.away,
    Lunch.sacks(:too_early),
    Lunch.refused_return,
  )
  expect_sheet(Room.all.map(room => plain_entry(room, lunch)), :enchiladas)
}

test "the sheet is right when children from every other class stay with one" {
  set_time_limit(120s)
  host = plain_entry(:five_b, each(Lunch.hot(:early), Lunch.away))
  trips = Room.all.filter(room => room != :five_b).map(room => Entry {
    ..plain_entry(room, if Int(room) % 2 == 0 { :sacks(:morning) } else { :back_late }),
    keeps_pupil: true,
    staying: 9,
    host: :five_b,
  })

  expect_sheet(trips + [host], :pizza)
}

test "the sheet is right when the host has no child at school, or only those with allergies" {
  room = each(Room.ka, Room.kb, Room.three_b)
  excused = each<Excuse?>(none, Excuse.absent, Excuse.from_home)
  host = Entry { ..plain_entry(room, :hot(:late)), has_flu: true, excused }
  trip = Entry { ..plain_entry(:three_a, :sacks(:morning)), keeps_pupil: true, host: room }
  expect_sheet([trip, host], :ziti)
}

test "the sheet is right when everyone in the school brings lunch" {
  set_time_limit(120s)
  lunch = each(Lunch.sacks(:morning), Lunch.hot(:late))
  expect_sheet(Room.all.map(room => Entry { ..plain_entry(room, lunch), has_picnic: true }), :ziti)
}
