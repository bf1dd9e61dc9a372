// Times of day, as the clock on the kitchen's wall shows them.

// The minutes since midnight.
pub type Time = Int where 0 <= it < 24 * 60

pub fn at(hour: Int, minute: Int) -> Time { hour * 60 + minute }

// Writes a time as people say it, such as "1:05 pm".
pub fn spoken(time: Time) -> Text {
  hour = (time / 60 + 11) % 12 + 1
  half = if time < at(12, 0) { "am" } else { "pm" }
  "{hour}:{(time % 60).zero_pad(2)} {half}"
}

// Writes a time as a time field holds it, such as "13:05".
pub fn to_field(time: Time) -> Text { "{(time / 60).zero_pad(2)}:{(time % 60).zero_pad(2)}" }

// Reads a time field, which is empty for as long as it's only half filled in.
pub fn from_field(text: Str) -> Time? {
  (hour_text, minute_text) = text.cut(':')
  hour = try hour_text.to_int()
  minute = try (try minute_text).to_int()
  if 0 <= hour < 24 and 0 <= minute < 60 { at(hour, minute) } else { none }
}

expect spoken(at(0, 5)) == "12:05 am"
expect spoken(at(11, 59)) == "11:59 am"
expect spoken(at(12, 0)) == "12:00 pm"
expect spoken(at(13, 5)) == "1:05 pm"
expect to_field(at(8, 5)) == "08:05"
expect from_field(each("", "8", "08:", "24:00", "08:60", "-1:30")) is none

test "a time reads back from its field" (time: Time) { expect from_field(to_field(time)) == time }
