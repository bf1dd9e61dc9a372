// Larkspur Elementary on a normal day. The school and everyone in it are made up.
import time
import ./clock { Time, at }

pub const name = "Larkspur Elementary"
pub const seats = 130

// How long a class needs to get from the bus to the lunch line.
pub const wash_up_minutes = 10
pub const sitting_minutes = 30

// No class has the late sitting on a normal day.
pub table Sitting | label: Str       | starts: Time {
  early           | "Early sitting"  | at(10, 50)
  middle          | "Middle sitting" | at(11, 30)
  noon            | "Noon sitting"   | at(12, 10)
  late            | "Late sitting"   | at(13, 0)
}

pub table Grade | label: Str     | sitting: Sitting | room_a: Room | room_b: Room {
  kindergarten  | "Kindergarten" | :early           | :ka          | :kb
  first         | "First grade"  | :early           | :one_a       | :one_b
  second        | "Second grade" | :middle          | :two_a       | :two_b
  third         | "Third grade"  | :middle          | :three_a     | :three_b
  fourth        | "Fourth grade" | :noon            | :four_a      | :four_b
  fifth         | "Fifth grade"  | :noon            | :five_a      | :five_b
}

// A class. The code calls it a room, since "class" means something else in markup. `from_home` is
// how many of its children usually bring their own lunch.
pub table Room | label: Str | grade: Grade  | teacher: Str    | enrolled: Int | from_home: Int {
  ka           | "KA"       | :kindergarten | "Ms. Abara"     | 20            | 5
  kb           | "KB"       | :kindergarten | "Mr. Lindqvist" | 19            | 4
  one_a        | "1A"       | :first        | "Mrs. Patel"    | 22            | 4
  one_b        | "1B"       | :first        | "Ms. Moreau"    | 21            | 6
  two_a        | "2A"       | :second       | "Mr. Castillo"  | 23            | 5
  two_b        | "2B"       | :second       | "Ms. Whitlock"  | 24            | 3
  three_a      | "3A"       | :third        | "Ms. Okafor"    | 25            | 4
  three_b      | "3B"       | :third        | "Mr. Brennan"   | 24            | 6
  four_a       | "4A"       | :fourth       | "Mrs. Tanaka"   | 26            | 7
  four_b       | "4B"       | :fourth       | "Mr. Haddad"    | 25            | 5
  five_a       | "5A"       | :fifth        | "Ms. Novak"     | 28            | 6
  five_b       | "5B"       | :fifth        | "Mr. Begay"     | 27            | 8
}

// `tray` takes the place of the hot lunch, and `sack` of the usual sack.
pub table Diet | label: Str  | tray: Str                           | sack: Str {
  no_dairy     | "No dairy"  | "Chicken, rice and peas, no butter" | "Turkey sandwich, no cheese, with soy milk"
  no_egg       | "No egg"    | "Bean and rice bowl"                | "Turkey on egg-free bread, no mayonnaise"
  no_gluten    | "No gluten" | "Chicken and a baked potato"        | "Turkey and cheese in a corn tortilla"
  no_nuts      | "No nuts"   | "Sealed nut-free entrée"            | "Turkey and cheese, with no granola bar"
}

// The children who have an allergy meal. They're the only ones that the kitchen counts by name, and
// none of them usually brings lunch from home.
pub table Pupil | label: Str | room: Room | diet: Diet {
  theo          | "Theo B."  | :ka        | :no_egg
  amara         | "Amara J." | :one_b     | :no_nuts
  felix         | "Felix D." | :two_a     | :no_dairy
  maya          | "Maya R."  | :three_a   | :no_nuts
  jonah         | "Jonah K." | :three_b   | :no_gluten
  priya         | "Priya S." | :three_b   | :no_dairy
  oscar         | "Oscar L." | :four_b    | :no_egg
  wren          | "Wren T."  | :five_a    | :no_gluten
}

pub const enrollment = Room.all.sum(room => room.enrolled)

pub fn Grade.rooms(self) -> List<Room> {
  claim every room: Room { result.has(room) == (room.grade == self) }

  [@room_a, @room_b]
}

// The other class in the same grade.
pub fn Room.neighbor(self) -> Room {
  claim result != self and result.grade == @grade

  if self == @grade.room_a { @grade.room_b } else { @grade.room_a }
}

pub fn Room.pupils(self) -> List<Pupil> { Pupil.all.filter(pupil => pupil.room == self) }

// How many of the class can eat the regular menu.
pub fn Room.without_allergies(self) -> Int { @enrolled - @pupils().size }

// The school is closed on weekends. Holidays are left to the manager, who can change the date.
pub fn next_school_day(today: time.Date) -> time.Date {
  days = match today.weekday() {
    5 => 3
    6 => 2
    else => 1
  }

  today.plus_days(days) else panic("the calendar has run out")
}

expect enrollment == 284
expect Room.three_b.pupils() == [:jonah, :priya]
expect Room.three_b.without_allergies() == 22

test "everyone has a seat on a normal day" (sitting: Sitting) {
  expect Room.all.filter(room => room.grade.sitting == sitting).sum(room => room.enrolled) <= seats
}

test "from Friday on, the next school day is Monday" {
  (today, next) = each((4, 5), (5, 8), (6, 8), (7, 8))
  expect time.Date.of(2027, 3, today).map(next_school_day) == time.Date.of(2027, 3, next)
}
