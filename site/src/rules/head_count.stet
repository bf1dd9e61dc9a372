// Who in a class wants a lunch from the kitchen, and which of them stay behind if it's on a trip.
import json { Json }
import ./school { Pupil, Room }

pub type Attendance = needs_meal | from_home | absent

// The numbers leave out the children with allergies, who are marked by name. That way no child can
// be taken off twice, and "two are absent" or "two stay" never touches somebody's allergy meal.
pub type HeadCount {
  pub readonly room: Room,
  pub readonly absent: Int,
  pub readonly given_from_home: Int,
  pupils: Map<Pupil, Attendance>,
  pub readonly given_staying: Int = 0,
  pub readonly named_to_stay: Set<Pupil> = Set(),
  pub readonly host: Room? = none,
}
  where 0 <= absent <= room.without_allergies()
    and 0 <= given_from_home <= room.without_allergies()
    and 0 <= given_staying <= room.without_allergies()

pub HeadCount is Json { given_from_home as "from_home" }

pub fn HeadCount.usual(room: Room) -> HeadCount {
  claim result.room == room and result.absent == 0 and result.from_home() == room.from_home
  claim every pupil: Pupil { result.attendance(pupil) == :needs_meal }
  claim result.given_staying == 0 and result.named_to_stay.is_empty() and result.host is none

  HeadCount { room, absent: 0, given_from_home: room.from_home, pupils: Map() }
}

// An entry that she has put back counts as usual, as if she had never made it.
pub fn HeadCount.is_usual(self) -> Bool {
  spec has_no_names = every pupil: Pupil {
    pupil.room != @room or (@attendance(pupil) == :needs_meal and not @named_to_stay.has(pupil))
  }

  claim result
    == (@absent == 0
      and @from_home() == @room.from_home
      and @given_staying == 0
      and @host is none
      and has_no_names)

  @absent == 0
    and @given_from_home == @room.from_home
    and @room.pupils().all(pupil => @attendance(pupil) == :needs_meal)
    and @given_staying == 0
    and not @room.pupils().any(pupil => @named_to_stay.has(pupil))
    and @host is none
}

pub fn HeadCount.attendance(self, pupil: Pupil) -> Attendance {
  @pupils.get(pupil) else :needs_meal
}

pub fn HeadCount.pupils_marked(self, attendance: Attendance) -> List<Pupil> {
  @room.pupils().filter(pupil => @attendance(pupil) == attendance)
}

// Only a child who is at school can bring a lunch. The number that she gave is kept as it was, so
// that it counts in full again if she lowers the absences.
pub fn HeadCount.from_home(self) -> Int {
  min(@given_from_home, @room.without_allergies() - @absent)
}

pub fn HeadCount.regular_meals(self) -> Int { @room.without_allergies() - @absent - @from_home() }

pub fn HeadCount.all_absent(self) -> Int { @absent + @pupils_marked(:absent).size }

pub fn HeadCount.all_from_home(self) -> Int { @from_home() + @pupils_marked(:from_home).size }

pub proof fn adds_up(count: HeadCount) {
  spec with_meals = count.regular_meals() + count.pupils_marked(:needs_meal).size
  claim with_meals + count.all_absent() + count.all_from_home() == count.room.enrolled
  claim count.all_absent()
    == count.absent
      + Pupil.all.count(pupil => pupil.room == count.room and count.attendance(pupil) == :absent)
}

// Only a child who needs a meal counts as staying. What she gave is kept here too, so that it
// counts again if the child turns out to need one.
pub fn HeadCount.others_staying(self) -> Int { min(@given_staying, @regular_meals()) }

pub fn HeadCount.is_staying(self, pupil: Pupil) -> Bool {
  @named_to_stay.has(pupil) and @attendance(pupil) == :needs_meal
}

pub fn HeadCount.set_absent(edit self, absent: Int) {
  require 0 <= absent <= @room.without_allergies()

  @absent = absent
}

pub fn HeadCount.set_from_home(edit self, from_home: Int) {
  require 0 <= from_home <= @room.without_allergies()

  @given_from_home = from_home
}

pub fn HeadCount.mark(edit self, pupil: Pupil, attendance: Attendance) {
  @pupils[pupil] = attendance
}

pub fn HeadCount.set_others_staying(edit self, staying: Int) {
  require 0 <= staying <= @room.without_allergies()

  @given_staying = staying
}

pub fn HeadCount.set_stays(edit self, pupil: Pupil, stays: Bool) {
  if stays { @named_to_stay.add(pupil) } else { @named_to_stay.swap_remove(pupil) }
}

pub fn HeadCount.set_host(edit self, host: Room?) { @host = host }

// One answer to one of a head count's questions. It's only for the proof below.
pub type Entry =
  | absent(Size)
  | from_home(Size)
  | pupil(Pupil, Attendance)
  | others_staying(Size)
  | stays(Pupil, Bool)

fn HeadCount.after(take self, entry: Entry) -> HeadCount {
  most = @room.without_allergies()
  match entry {
    :absent(number) => @set_absent(min(number, most))
    :from_home(number) => @set_from_home(min(number, most))
    :pupil(pupil, attendance) => @mark(pupil, attendance)
    :others_staying(number) => @set_others_staying(min(number, most))
    :stays(pupil, stays) => @set_stays(pupil, stays)
  }

  self
}

spec fn answer_the_same_question(a: Entry, b: Entry) -> Bool {
  match a {
    :absent(_) => b is :absent(_)
    :from_home(_) => b is :from_home(_)
    :pupil(pupil, _) => b is :pupil(other, _) and other == pupil
    :others_staying(_) => b is :others_staying(_)
    :stays(pupil, _) => b is :stays(other, _) and other == pupil
  }
}

// Once a slip has been corrected, the class orders what it would have without the slip.
pub proof fn a_corrected_slip_leaves_no_trace(count: HeadCount, slip: Entry, meant: Entry) {
  require answer_the_same_question(slip, meant)

  spec corrected = count.after(slip).after(meant)
  claim corrected.regular_meals() == count.after(meant).regular_meals()
  claim every pupil: Pupil {
    corrected.attendance(pupil) == count.after(meant).attendance(pupil)
  }

  claim corrected.others_staying() == count.after(meant).others_staying()
  claim every pupil: Pupil {
    corrected.is_staying(pupil) == count.after(meant).is_staying(pupil)
  }
}

test "absent children and home lunches come off the regular meals" {
  var count = HeadCount.usual(:three_b)
  expect count.regular_meals() == 16
  count.set_absent(2)
  count.set_from_home(9)
  expect count.regular_meals() == 11
  expect count.pupils_marked(:needs_meal) == [:jonah, :priya]
}

test "no child is both absent and eating a lunch from home" {
  var count = HeadCount.usual(:three_b)
  count.set_absent(20)
  expect (count.from_home(), count.regular_meals()) == (2, 0)
  count.set_from_home(5)
  expect (count.from_home(), count.regular_meals()) == (2, 0)
}

test "a child with an allergy is taken off by name" {
  var count = HeadCount.usual(:three_b)
  count.mark(:jonah, :absent)
  expect count.pupils_marked(:needs_meal) == [:priya]
  expect (count.regular_meals(), count.all_absent(), count.all_from_home()) == (16, 1, 6)
}

test "only children who need a meal count as staying" {
  var count = HeadCount.usual(:three_b)
  count.set_others_staying(2)
  count.set_stays(:jonah, true)
  count.set_absent(15)
  count.mark(:jonah, each(Attendance.absent, Attendance.from_home))
  expect count.others_staying() == 1 and not count.is_staying(:jonah)
  count.set_absent(0)
  count.mark(:jonah, :needs_meal)
  expect count.others_staying() == 2 and count.is_staying(:jonah)
}
