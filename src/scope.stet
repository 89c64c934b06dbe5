// Picks the days that a diagnosis covers, and the battery that it judges.
import ./calendar { Period, Second }
import ./days { Day }

const usual_day_count = 30

pub data Scope {
  // The days are at `first..end` of the kit's history.
  first: Size,
  end: Size,
  dates: Period?,  // This is none if there are no such days.

  // Runs and low readings up to this second are left out, as a replaced battery's.
  old_battery_until: Second?,
}

// With no period, this covers the log's last 30 days, less any before the swap's day.
pub fn Scope.new(history: [Day], period: Period?, swapped: Second?) -> Scope {
  proved require every at in 0..history.size { history[at].number == history[0].number + at }
  claim result.first <= result.end <= history.size
  claim every at in 0..history.size {
    (result.first <= at < result.end) == match period {
      some(wanted) => wanted.first <= history[at].number <= wanted.last
      none => history[at].number > history[history.size - 1].number - 30
        and if swapped is some(swap) { history[at].number >= swap / 86_400 }
    }
  }

  claim are_dates_of(result.dates, history[result.first..result.end])

  // The old battery is judged only for dates that end before the swap's day.
  claim result.old_battery_until is none or result.old_battery_until == swapped
  claim if swapped is some(swap) {
    (result.old_battery_until is none) == (period is some(wanted) and wanted.last < swap / 86_400)
  }

  (first, end) = positions(history, period, swapped)
  dates = dates_of(history[first..end])
  Scope { first, end, dates, old_battery_until: swap_reached_by(period, swapped) }
}

fn positions(history: [Day], period: Period?, swapped: Second?) -> (Size, Size) {
  match period {
    some(wanted) => (count_before(history, wanted.first), count_before(history, wanted.last + 1))
    none => {
      before_swap = swapped.map(swap => count_before(history, calendar.day_of(swap))) else 0
      (max(history.size - usual_day_count, before_swap), history.size)
    }
  }
}

fn count_before(history: [Day], number: Int) -> Size {
  history.partition_point(day => day.number < number)
}

fn dates_of(covered: [Day]) -> Period? {
  Period { first: (try covered.first()).number, last: (try covered.last()).number }
}

// The swap, unless the period ends before its day.
fn swap_reached_by(period: Period?, swapped: Second?) -> Second? {
  swap = try swapped
  if period is some(wanted) and wanted.last < calendar.day_of(swap) { none } else { swap }
}

// Whether a reading at this time, or a run that ended then, is from the battery being judged.
pub fn Scope.judges(self, time: Second) -> Bool {
  swap = @old_battery_until else return true
  time > swap
}

pub spec fn are_dates_of(dates: Period?, covered: [Day]) -> Bool {
  Period { first, last } = dates else return covered.size == 0
  covered.size > 0 and first == covered[0].number and last == covered[covered.size - 1].number
}
