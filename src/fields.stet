// Reads the names, times and dates in requests and readings, and refuses a bad one with advice.
import ./calendar { DayNumber, Period, Second }
import ./kit { Name }
import ./refusal { refuse }

pub fn parse_name(word: Str) -> Name {
  Name.of(word) else fail refuse(:bad, "a name is 1 to 64 letters, digits, dots, - or _")
}

pub fn parse_time(word: Str) -> Second {
  calendar.parse_time(word)
    else fail refuse(:bad, "write a time like 2027-01-31T18:05:00+06:00, in 2000 to 2099")
}

pub fn parse_period(first_word: Str, last_word: Str) -> Period {
  (first, last) = (parse_day(first_word), parse_day(last_word))
  if first > last { fail refuse(:bad, "the first date is after the last") }
  Period { first, last }
}

fn parse_day(word: Str) -> DayNumber {
  calendar.parse_day(word) else fail refuse(:bad, "write a date like 2027-01-31, in 2000 to 2099")
}
