// Days and times as the village sees them. Bangladesh is six hours ahead of UTC all year.
import time

pub const minute = 60
pub const hour = 60 * minute
pub const day_length = 24 * hour

const utc_offset = 6 * hour
const first_day = 10_957  // 2000-01-01. An earlier date means that a logger's clock was reset.
const last_day = 47_481   // 2099-12-31

// These count from the start of 1970 in Bangladesh.
pub type DayNumber = Int where first_day <= it <= last_day
pub type Second = Int where first_day * day_length <= it < (last_day + 1) * day_length

pub const end_of_days = last_day + 1

// Both ends are included.
pub data Period { first: DayNumber, last: DayNumber } where first <= last

pub fn Period.has(self, day: DayNumber) -> Bool { @first <= day <= @last }

pub fn day_of(second: Second) -> DayNumber { second / day_length }

// Reads an RFC 3339 time with any offset, in whole seconds.
pub fn parse_time(word: Str) -> Second? {
  moment = try time.parse(word)
  if moment.micros() % 1_000_000 != 0 { return none }
  Second.of(moment.seconds() + utc_offset)
}

pub fn parse_day(word: Str) -> DayNumber? { DayNumber.of((try time.Date.parse(word)).day_number()) }

pub fn format_day(day: DayNumber) -> Text { "{time.Date.from_day_number(day)}" }

// Writes the seconds since midnight as "19:05".
pub fn format_clock(seconds: Int) -> Text {
  "{(seconds / hour).zero_pad(2)}:{(seconds % hour / minute).zero_pad(2)}"
}

pub fn format_time(second: Second) -> Text {
  clock = time.TimeOfDay.from_ms_since_midnight(second % day_length * 1_000)
  "{format_day(day_of(second))}T{clock}+06:00"
}

expect format_day(first_day) == "2000-01-01" and format_day(last_day) == "2099-12-31"
expect parse_time("2027-01-01T18:00:00Z").map(at => format_time(at)) == "2027-01-02T00:00:00+06:00"
expect parse_time("2027-01-01T18:00:00") is none and parse_time("2027-01-01T18:00:00.5Z") is none
expect parse_time("1970-01-01T00:00:00Z") is none
