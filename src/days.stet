// Goes through a log, and keeps an account for each calendar day. A reading's currents are taken to
// hold until the next reading, unless there's a gap between them, in which nothing is counted.
import ./account { Account, Meter }
import ./battery { Run, Watcher }
import ./calendar { day_length, DayNumber, Second }
import ./kit { Kit }
import ./readings { Reading }
import ./tally { Held, Tally }

pub data Day {
  number: DayNumber,
  account: Account,
  reading_count: Int = 0,
  seen_seconds: Int = 0,
  is_anchored: Bool = false,  // The estimate was counted from full or empty, with no gap since.
  was_full: Bool = false,
  run: Run? = none,  // The last one that ended on this day.
  tally: Tally = Tally {},
}

// Returns every day from the first reading's to the last one's, including those with no readings.
pub fn summarize(kit: Kit, log: [Reading]) -> List<Day> {
  require every i in 1..log.size { log[i - 1].time < log[i].time }

  // **Rule 2.** No charge appears or vanishes at midnight, or over a missing day.
  claim follow_on(result)
  claim if log.is_empty() {
    result.is_empty()
  } else {
    result.size > 0
      and result[0].number == log[0].time / 86_400
      and result[result.size - 1].number == log[log.size - 1].time / 86_400
  }

  // **Rule 1.**
  claim runs_were_observed(kit, log, result)

  first = log.first() else return []
  var watcher = Watcher(kit), books = Books(first.time, opening: kit.usable_mah / 2)
  var previous: Held? = none
  for at, reading in log {
    // The watcher has seen each earlier reading, which is why the runs that it reports are real.
    invariant watcher.has_seen(kit, log, at)
    invariant books.now == log[max(at - 1, 0)].time
    invariant runs_were_observed(kit, log, books.days)

    is_held = previous is some(held) and battery.is_unbroken(kit, held.reading, reading)
    books.pass_time(kit, reading.time, if is_held { previous } else { none }, watcher.capacity_mah)
    event = watcher.observe(kit, log, at)
    books.note(event, watcher.capacity_mah)
    previous = Held { reading, is_cut_off: tally.is_cut_off(kit, previous, reading) }
  }

  take books.days
}

spec fn follow_on(days: [Day]) -> Bool {
  every i in 1..days.size {
    days[i].number == days[i - 1].number + 1
      and days[i].account.opening == days[i - 1].account.estimate
  }
}

pub spec fn runs_were_observed(kit: Kit, log: [Reading], days: [Day]) -> Bool {
  every day in days {
    if day.run is some(run) { battery.was_observed(kit, log, run) }
  }
}

// The days so far. The last one is today, and is still being written.
type Books { days: List<Day>, now: Second, panel: Meter = Meter(), load: Meter = Meter() }
  claim @days.size > 0 and @days[@days.size - 1].number == @now / 86_400
  claim follow_on(@days)

fn Books.new(now: Second, opening: Size) -> Books {
  Books { days: [Day { number: calendar.day_of(now), account: Account(opening) }], now }
}

// `known` is the reading that stands for this time, or none in a gap.
fn Books.pass_time(edit self, kit: Kit, until: Second, known: Held?, capacity: Size) {
  while @now < until {
    edit today = @days[@days.size - 1]
    midnight = (today.number + 1) * day_length
    end = min(until, midnight)
    if known is some(held) {
      seconds = end - @now
      charge_in = @panel.count(held.reading.panel_ma, seconds)
      today.account.count(charge_in, @load.count(held.reading.load_ma, seconds), capacity)
      today.seen_seconds += seconds
      today.tally.add(kit, held, @now, seconds)
    } else {
      today.is_anchored = false
    }

    @now = end
    if end == midnight { @days.push(today.next()) }
  }
}

fn Day.next(self) -> Day {
  Day { number: @number + 1, account: Account(@account.estimate), is_anchored: @is_anchored }
}

// Records a reading that was taken just now, and what it showed.
fn Books.note(edit self, event: battery.Event, capacity: Size) {
  edit today = @days[@days.size - 1]
  today.reading_count += 1
  match event {
    :nothing => {}
    :full => {
      today.account.reset_to_full(capacity)
      today.is_anchored = true
      today.was_full = true
    }
    :empty(run) => {
      today.account.reset_to_empty()
      today.is_anchored = true
      today.run = run else today.run
    }
  }
}
