// The approved tables, as the rest of the program sees them.
import time

// A date, as a count of days from 1970-01-01.
pub type Day = time.DayNumber

// A time of day on the town's own clock, in minutes after midnight.
pub type Minute = Int where 0 <= it <= last_minute

pub const last_minute = 24 * 60 - 1

// One day's times. A "kind" of time, such as subuh, is a position in this list.
pub type Times = List<Minute> where it.is_sorted()

// One town's table. A day that the source lacks has no entry.
pub data Timetable { town: Text, days: Map<Day, Times> }

pub fn Timetable.has_kinds(self, count: Size) -> Bool {
  every _, times in @days { times.size == count }
}

// `kinds` names each of a day's times.
pub data Approved { kinds: List<Text>, tables: List<Timetable> }

// Reads a time such as 04:31 or 4:31.
pub fn parse_minute(text: Str) -> Minute? {
  claim result == minute_in(text)

  (hour_text, some(minute_text)) = text.cut(':') else return none
  if hour_text.size > 2 or minute_text.size != 2 { return none }
  hour = try hour_text.parse_digits(10)
  minute = try minute_text.parse_digits(10)
  if hour > 23 or minute > 59 { return none }
  Int(hour) * 60 + Int(minute)
}

// Returns the time that a text spells as H:MM or HH:MM, on a 24-hour clock.
pub spec fn minute_in(text: [u8]) -> Int? {
  if not 4 <= text.size <= 5 or text[text.size - 3] != ':' { return none }
  (hours, minutes) = (text[..text.size - 3], text[text.size - 2..])
  if not (hours + minutes).all(byte => '0' <= byte <= '9') { return none }
  (hour, minute) = (value_of_digits(hours, 10), value_of_digits(minutes, 10))
  if hour < 24 and minute < 60 { 60 * hour + minute } else { none }
}

// Returns the day that a text spells as YYYY-MM-DD.
pub spec fn day_in(text: [u8]) -> Int? { time.epoch_day(try time.parsed_date(text)) }

pub fn clock_text(minute: Minute) -> Text {
  claim minute_in(result) == Int(minute)

  "{(minute / 60).zero_pad(2)}:{(minute % 60).zero_pad(2)}"
}

pub fn date_text(day: Day) -> Text {
  claim day_in(result) == Int(day)

  "{time.Date.from_day_number(day)}"
}

expect parse_minute("04:31") == 271
expect parse_minute("4:31") == 271
expect clock_text(271) == "04:31"
expect date_text(20_819) == "2027-01-01"

test "every time of day reads back" {
  for minute in 0..=last_minute { expect parse_minute(clock_text(minute)) == minute }
}

test "anything but a 24-hour time is refused" {
  text = each("", ":", ":30", "4:3", "24:00", "12:60", "-1:30", "4:+3", "004:31", "4.31", "4:31:00")
  expect parse_minute(text) is none
}
