// Times as the store's own clock shows them. They have no zone, since opening hours have none.
import time

pub const seconds_per_hour = 3600
pub const seconds_per_day = 86_400

// Days and seconds since the start of 1970, in the years 0 to 9999.
pub type Day = Int where -719_528 <= it < 2_932_897
pub type Time = Int where -719_528 * seconds_per_day <= it < 2_932_897 * seconds_per_day

pub const earliest: Time = -719_528 * seconds_per_day
pub const latest: Time = 2_932_897 * seconds_per_day - 1

// Reads a time such as "2027-01-04 09:30". It may have seconds, and a T in place of the space.
pub fn parse(text: Str) -> Time? {
  (date_text, time_text) = text.cut(if text.has('T') { 'T' } else { ' ' })
  date = try time.Date.parse(date_text)
  time_of_day = try time.TimeOfDay.parse(try time_text)
  date.day_number() * seconds_per_day + time_of_day.ms_since_midnight() / 1000
}

// Writes a time as `parse` reads it, with seconds only if it has some.
pub fn format(at: Time) -> Text {
  date = time.Date.from_day_number(day_of(at))
  second = at.floor_mod(seconds_per_day)
  to_minute = "{date} {(second / 3600).zero_pad(2)}:{(second / 60 % 60).zero_pad(2)}"
  if second % 60 == 0 { to_minute } else { "{to_minute}:{(second % 60).zero_pad(2)}" }
}

pub fn day_of(at: Time) -> Day {
  claim result * seconds_per_day <= at < (result + 1) * seconds_per_day

  at.floor_div(seconds_per_day)
}

pub type Weekday = monday | tuesday | wednesday | thursday | friday | saturday | sunday

// Day 0 was a Thursday.
pub fn weekday(day: Int) -> Weekday { Weekday.all[(day.floor_mod(7) + 3) % 7] }

test "weekdays agree with the calendar" (day: Day) {
  expect Int(weekday(day)) + 1 == time.Date.from_day_number(day).weekday()
}

test parse {
  "1970-01-02 00:01"        => 86_460
  "1970-01-01T01:00:05"     => 3605
  "1970-01-01 01:00:05.900" => 3605
  "1969-12-31 23:59"        => -60
  "2027-02-29 09:00"        => none
  "2027-01-04"              => none
  "2027-01-04T09:00Z"       => none
}

test "a time reads back as it was written" (at: Time) { expect parse(format(at)) == at }
