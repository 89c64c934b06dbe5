// The hours of the day that count as daylight, and as the evening.
part proofs/hours

import ./calendar { day_length, hour, Second }
import ./measures

pub data Hours { from: Int, until: Int }  // Counted from midnight.

pub const daylight = Hours { from: 5 * hour, until: 19 * hour }  // This covers a Bangladeshi June.
pub const evening = Hours { from: 18 * hour, until: 23 * hour }

// With more than this missing, nothing is assumed about what the sun did.
pub const max_missing_daylight = 2 * hour

pub fn Hours.overlap(self, other: Hours) -> Size {
  max(min(@until, other.until) - max(@from, other.from), 0)
}

// All the daylight since the start of 1970.
fn daylight_before(time: Size) -> Int {
  time / day_length * (daylight.until - daylight.from)
    + daylight.overlap(Hours { from: 0, until: time % day_length })
}

// Whether a gap between these times is so long that the sun may have recharged a battery unseen.
pub fn misses_daylight(from: Second, until: Second) -> Bool {
  claim if from <= until {
    result == (measures.daylight_between(from, until) > 2 * 3_600)
  }

  proof daylight_adds_up(from, until)
  daylight_before(until) - daylight_before(from) > max_missing_daylight
}
