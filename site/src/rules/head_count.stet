// Who in a class wants a lunch from the kitchen, and which of them stay behind if it's on a trip.
import json { Json }
import ./school { Pupil, Room }

pub type Attendance = needs_meal | from_home | absent

// The numbers leave out the children with allergies, who are marked by name. That way no child can
// be taken off twice, and "two are absent" or "two stay" never touches somebody's allergy meal.
pub type HeadCount {
  pub readonly room: Room,
  pub readonly absent: Int,
  pub readonly given_from_home: Int,
  pupils: Map<Pupil, Attendance>,
  pub readonly given_staying: Int = 0,
  pub readonly named_to_stay: Set<Pupil> = Set(),
  pub readonly host: Room? = none,
}
  where 0 <= absent <= room.without_allergies()
    and 0 <= given_from_home <= room.without_allergies()
    and 0 <= given_staying <= room.without_allergies()

pub HeadCount is Json { given_from_home as "from_home" }

pub fn HeadCount.usual(room: Room) -> HeadCount {
  claim result.room == room and result.absent == 0 and result.from_home() == room.from_home
  claim every pupil: Pupil { result.attendance(pupil) == :needs_meal }
  claim result.given_staying == 0 and result.named_to_stay.is_empty() and result.host is none

  HeadCount { room, absent: 0, given_from_home: room.from_home, pupils: Map() }
}

// An entry that she has put back counts as usual, as if she had never made it.
pub fn HeadCount.is_usual(self) -> Bool {
  spec has_no_names = every pupil: Pupil {
    pupil.room != @room or (@attendance(pupil) == :needs_meal and not @named_to_stay.has(pupil))
  }

  claim result
    == (@absent == 0
      and @from_home() == @room.from_home
      and @given_staying == 0
      and @host is none
      and has_no_names)

  @absent == 0
    and @given_from_home == @room.from_home
    and @room.pupils().all(pupil => @attendance(pupil) == :needs_meal)
    and @given_staying == 0
    and not @room.pupils().any(pupil => @named_to_stay.has(pupil))
    and @host is none
}

pub fn HeadCount.attendance(self, pupil: Pupil) -> Attendance {
  @pupils.get(pupil) else :needs_meal
}

pub fn HeadCount.pupils_marked(self, attendance: Attendance) -> List<Pupil> {
  @room.pupils().filter(pupil => @attendance(pupil) == attendance)
}

// Only a child who is at school can bring a lunch. The number that she gave is kept as it was, so
// that it counts in full again if she lowers the absences.
pub fn HeadCount.from_home(self) -> Int {
  min(@given_from_home, @room.without_allergies() - @absent)
}

pub fn HeadCount.regular_meals(self) -> Int { @room.without_allergies() - @absent - @from_home() }

pub fn HeadCount.all_absent(self) -> Int { @absent + @pupils_marked(:absent).size }

pub fn HeadCount.all_from_home(self) -> Int { @from_home() + @pupils_marked(:from_home).size }

pub proof fn adds_up(count: HeadCount) {
  spec with_meals = count.regular_meals() + count.pupils_marked(:needs_meal).size
  claim with_meals + count.all_absent() + count.all_from_home() == count.room.enrolled
  claim count.all_absent()
    == count.absent
      + Pupil.all.count(pupil => pupil.room == count.room and count.attendance(pupil) == :absent)
}

// Only a child who needs a meal counts as staying. What she gave is kept here too, so that it
// counts again if the child turns out to need one.
pub fn HeadCount.others_staying(self) -> Int { min(@given_staying, @regular_meals()) }

pub fn HeadCount.is_staying(self, pupil: Pupil) -> Bool {
  @named_to_stay.has(pupil) and @attendance(pupil) == :needs_meal
}

// Who needs a meal is the same in both, whoever stays and with whom.
pub spec fn keeps_who_eats(before: HeadCount, after: HeadCount) -> Bool {
  after.absent == before.absent
    and after.given_from_home == before.given_from_home
    and every pupil: Pupil { after.attendance(pupil) == before.attendance(pupil) }
}

// What one control of a head count says. `all_from_home` is "Everyone brings lunch".
pub type Entry =
  | absent(Int)
  | from_home(Int)
  | all_from_home
  | attendance(Pupil, Attendance)
  | others_staying(Int)
  | stays(Pupil, Bool)
  | host(Room?)

// Whether the class has as many children as the entry counts.
pub fn Entry.fits(self, room: Room) -> Bool {
  match self {
    :absent(number) | :from_home(number) | :others_staying(number) =>
      0 <= number <= room.without_allergies()
    :all_from_home | :attendance(_, _) | :stays(_, _) | :host(_) => true
  }
}

pub fn HeadCount.after(take self, entry: Entry) -> HeadCount {
  require entry.fits(@room)
  claim records_only(entry, old self, result)

  match entry {
    :absent(number) => @absent = number
    :from_home(number) => @given_from_home = number
    // The number covers the absent too, so that they bring lunch if she lowers the absences.
    :all_from_home => @given_from_home = @room.without_allergies()
    :attendance(pupil, attendance) => @pupils[pupil] = attendance
    :others_staying(number) => @given_staying = number
    :stays(pupil, true) => @named_to_stay.add(pupil)
    :stays(pupil, false) => @named_to_stay.swap_remove(pupil)
    :host(host) => @host = host
  }

  self
}

// The entry is kept, and nothing else changes. So a number never cancels or moves an allergy meal.
pub spec fn records_only(entry: Entry, before: HeadCount, after: HeadCount) -> Bool {
  require entry.fits(before.room)

  match entry {
    :absent(absent) => identical(after, HeadCount { ..before, absent })
    :from_home(given_from_home) => identical(after, HeadCount { ..before, given_from_home })
    :all_from_home =>
      identical(after, HeadCount { ..before, given_from_home: before.room.without_allergies() })
    :attendance(pupil, attendance) => identical(after, HeadCount { ..before, pupils: after.pupils })
      and every it: Pupil {
        after.attendance(it) == if it == pupil { attendance } else { before.attendance(it) }
      }
    :others_staying(given_staying) => identical(after, HeadCount { ..before, given_staying })
    :stays(pupil, stays) => identical(after, HeadCount {
      ..before,
      named_to_stay: after.named_to_stay,
    })
      and every it: Pupil {
        after.named_to_stay.has(it)
          == if it == pupil { stays } else { before.named_to_stay.has(it) }
      }
    :host(host) => identical(after, HeadCount { ..before, host })
  }
}

spec fn answer_the_same_question(a: Entry, b: Entry) -> Bool {
  match a {
    :absent(_) => b is :absent(_)
    :from_home(_) | :all_from_home => b is :from_home(_) | :all_from_home
    :attendance(pupil, _) => b is :attendance(other, _) and other == pupil
    :others_staying(_) => b is :others_staying(_)
    :stays(pupil, _) => b is :stays(other, _) and other == pupil
    :host(_) => b is :host(_)
  }
}

// Once a slip has been corrected, the class orders what it would have without the slip.
pub proof fn a_corrected_slip_leaves_no_trace(count: HeadCount, slip: Entry, meant: Entry) {
  require answer_the_same_question(slip, meant)
  require slip.fits(count.room) and meant.fits(count.room)

  spec corrected = count.after(slip).after(meant)
  claim corrected.regular_meals() == count.after(meant).regular_meals()
  claim every pupil: Pupil {
    corrected.attendance(pupil) == count.after(meant).attendance(pupil)
  }

  claim corrected.others_staying() == count.after(meant).others_staying()
  claim every pupil: Pupil {
    corrected.is_staying(pupil) == count.after(meant).is_staying(pupil)
  }
}

test "absent children and home lunches come off the regular meals" {
  var count = HeadCount.usual(:three_b)
  expect count.regular_meals() == 16
  count = count.after(:absent(2))
  count = count.after(:from_home(9))
  expect count.regular_meals() == 11
  expect count.pupils_marked(:needs_meal) == [:jonah, :priya]
}

test "no child is both absent and eating a lunch from home" {
  var count = HeadCount.usual(:three_b)
  count = count.after(:absent(20))
  expect (count.from_home(), count.regular_meals()) == (2, 0)
  count = count.after(:from_home(5))
  expect (count.from_home(), count.regular_meals()) == (2, 0)
}

test "a child with an allergy is taken off by name" {
  var count = HeadCount.usual(:three_b)
  count = count.after(:attendance(:jonah, :absent))
  expect count.pupils_marked(:needs_meal) == [:priya]
  expect (count.regular_meals(), count.all_absent(), count.all_from_home()) == (16, 1, 6)
}

test "only children who need a meal count as staying" {
  var count = HeadCount.usual(:three_b)
  count = count.after(:others_staying(2))
  count = count.after(:stays(:jonah, true))
  count = count.after(:absent(15))
  count = count.after(:attendance(:jonah, each(Attendance.absent, Attendance.from_home)))
  expect count.others_staying() == 1 and not count.is_staying(:jonah)
  count = count.after(:absent(0))
  count = count.after(:attendance(:jonah, :needs_meal))
  expect count.others_staying() == 2 and count.is_staying(:jonah)
}
