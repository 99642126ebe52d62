// Times of day. A practice day runs from 06:00 to 06:00 the next morning, so that a session at
// 01:00 belongs to the evening before it, and is after a curfew of 22:00.
import time

pub const day_minutes = 1440
const day_starts_at = 360

// The minutes since the practice day began.
pub type Time = Int where 0 <= it <= day_minutes

pub data Hours { start: Time, end: Time }

pub fn Hours.overlap(self, other: Hours) -> Bool { @start < other.end and other.start < @end }

// Reads HH:MM as the time at which something starts, so 06:00 is the start of the day.
pub fn parse_start(text: Str) -> Time? {
  if text.size != "HH:MM".size { return none }
  parsed = try time.TimeOfDay.parse(text)
  (parsed.hour * 60 + parsed.minute - day_starts_at).floor_mod(day_minutes)
}

// Reads HH:MM as the time at which something ends, so 06:00 is the end of the day.
pub fn parse_end(text: Str) -> Time? {
  parsed = try parse_start(text)
  if parsed == 0 { day_minutes } else { parsed }
}

pub fn format(at: Time) -> Text {
  since_midnight = (at + day_starts_at) % day_minutes
  "{(since_midnight / 60).zero_pad(2)}:{(since_midnight % 60).zero_pad(2)}"
}

expect parse_start("06:00") == 0 and parse_end("06:00") == day_minutes
expect parse_start("22:00") == 960 and parse_start("01:00") == 1140

test "a time has to be written as HH:MM" {
  expect parse_start(each("", "7:00", "24:00", "19:60", "19:00:30", "19.00")) is none
}

test "every time reads back as it's printed" {
  for at in 0..day_minutes {
    expect parse_start(format(at)) == at
    expect parse_end(format(at + 1)) == at + 1
  }
}
