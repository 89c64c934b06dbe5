// Goes through a log, and keeps an account for each calendar day. A reading's currents are taken to
// hold until the next reading, unless there's a gap between them, in which nothing is counted.
part proofs/days

import ./account { Account, Meter }
import ./battery { Run, Watcher }
import ./calendar { day_length, DayNumber, Second }
import ./controller { Held }
import ./kit { Kit }
import ./measures { is_steady, steady_total, total }
import ./readings { Reading }
import ./tally { Tally }

pub data Day {
  number: DayNumber,
  account: Account,
  reading_count: Size = 0,
  seen_seconds: Int = 0,
  is_anchored: Bool = false,  // The estimate was counted from full or empty, with no gap since.
  was_full: Bool = false,
  runs: List<Run> = [],  // Those that ended on this day, in order.
  tally: Tally = Tally {},
}

// **Rules 2 and 3.** The day's charge and missing time are the log's, up to `now`. Charge is
// rounded down as a running total, so that no fraction is lost at midnight.
spec fn Day.is_counted_to(self, kit: Kit, log: [Reading], now: Int) -> Bool {
  opaque
  midnight = @number * 86_400
  @seen_seconds == total(kit, log, :seen, midnight, now)
    and @account.charge_in
      == total(kit, log, :panel, 0, now) / 3_600 - total(kit, log, :panel, 0, midnight) / 3_600
    and @account.charge_out
      == total(kit, log, :load, 0, now) / 3_600 - total(kit, log, :load, 0, midnight) / 3_600
    and @tally.matches(kit, log, midnight, now)
}

spec fn Day.is_counted(self, kit: Kit, log: [Reading]) -> Bool {
  @is_counted_to(kit, log, (@number + 1) * 86_400)
}

// **Rule 2.** The day has a reset only if one of its own readings, among the first `count`, showed
// a full, an empty or a new battery. **Rules 3, 7 and 10.** Each of those readings counts, with
// its current, and with any sign of the load cut off or of the full voltage.
spec fn Day.has_its_events(self, kit: Kit, log: [Reading], count: Int) -> Bool {
  opaque
  0 <= count <= log.size
    and (@reading_count > 0) == measures.has_reading(log, @number, count)
    and @was_full == has_full(kit, log, @number, count)
    and (@account.at_full == 0 or @was_full)
    and (@account.at_cutoff == 0 or has_empty(kit, log, @number, count))
    and (@account.at_swap == 0 or has_swap(kit, log, @number, count))
    and @tally.evening_cut == measures.has_evening_cut(kit, log, @number, count)
    and @tally.reached_full_voltage == measures.reaches_full_voltage(kit, log, @number, count)
    and @tally.peak_panel_ma >= measures.highest_current(log, @number, count)
    and every run in @runs { run.ended / 86_400 == @number }
}

pub spec fn has_full(kit: Kit, log: [Reading], number: Int, count: Int) -> Bool {
  any at in 0..min(count, log.size) {
    log[at].time / 86_400 == number and battery.shows_full(kit, log, at)
  }
}

spec fn has_empty(kit: Kit, log: [Reading], number: Int, count: Int) -> Bool {
  any at in 0..min(count, log.size) {
    log[at].time / 86_400 == number and battery.shows_empty(kit, log, at)
  }
}

spec fn has_swap(kit: Kit, log: [Reading], number: Int, count: Int) -> Bool {
  any at in 0..min(count, log.size) {
    log[at].time / 86_400 == number and battery.shows_swap(kit, log, at)
  }
}

pub spec fn Day.comes_from(self, kit: Kit, log: [Reading]) -> Bool {
  @is_counted(kit, log) and @has_its_events(kit, log, log.size)
}

// Returns every day from the first reading's to the last one's, including those with no readings.
pub fn summarize(kit: Kit, log: [Reading]) -> List<Day> {
  require every i in 1..log.size { log[i - 1].time < log[i].time }

  // **Rule 8.** Every day and verdict comes from here, so none can rest on a doubted reading.
  proved require every reading in log { measures.is_believed(kit, reading) }

  // **Rule 2.** No charge appears or vanishes at midnight, or over a missing day.
  claim follow_on(result)
  claim every at in 0..result.size { result[at].number == result[0].number + at }
  claim if log.is_empty() {
    result.is_empty()
  } else {
    result.size > 0
      and result[0].number == log[0].time / 86_400
      and result[result.size - 1].number == log[log.size - 1].time / 86_400
  }

  // **Rules 2 and 3.**
  claim every day in result { day.comes_from(kit, log) }

  // **Rule 1.**
  claim runs_were_observed(kit, log, result)

  first = log.first() else return []
  var watcher = Watcher(kit), books = Books(first.time, opening: first_guess(kit.usable_mah))
  var previous: Held? = none
  for at, reading in log {
    // The watcher has seen each earlier reading, which is why the runs that it reports are real.
    invariant watcher.has_seen(kit, log, at)
    invariant books.now == log[max(at - 1, 0)].time

    // The books agree with the log so far.
    invariant books.are_counted(kit, log) and books.have_noted(kit, log, at)
    invariant match previous {
      some(held) => at > 0
        and held.reading == log[at - 1]
        and held.is_kept_off == measures.is_kept_off(kit, log, at - 1)
      none => at == 0
    }

    // One reading, or none, stands for all of the time since the last one.
    proof measures.steady_between(kit, log, at)
    proof measures.kept_off_follows_on(kit, log, at)
    is_held = previous is some(held) and battery.is_unbroken(kit, held.reading, reading)
    known = if is_held { previous } else { none }
    books.pass_time(kit, proof_only(log), proof_only(at), reading.time, known, watcher.capacity_mah)
    event = watcher.observe(kit, log, at)
    is_cut = controller.shows_cut_off(kit, previous, reading)
    books.note(kit, log, at, event, is_cut, watcher.capacity_mah)
    previous = Held { reading, is_kept_off: controller.is_kept_off(kit, previous, reading) }
  }

  // The rest of the last day is a gap.
  proof gap_adds_nothing(books.today(), kit, log, books.now, books.today().end())
  take books.days
}

// **Rule 13.** Whatever the swap, there are the same days, with the same charge in and out.
pub proof fn a_swap_changes_no_charge(kit: Kit, log: [Reading], swapped: Second?) {
  require readings.in_order(log), every reading in log { measures.is_believed(kit, reading) }

  claim if summarize(kit, log) returns one
      and summarize(Kit { ..kit, swapped }, log) returns other {
    one.size == other.size and every at in 0..one.size {
      one[at].number == other[at].number
        and one[at].account.charge_in == other[at].account.charge_in
        and one[at].account.charge_out == other[at].account.charge_out
    }
  }

  // Charge is counted from the log's totals, which ignore the swap.
  prove every until: Int {
    every measure: measures.Measure {
      total(kit, log, measure, 0, until) == total(Kit { ..kit, swapped }, log, measure, 0, until)
    }
  }
}

// The estimate for a battery that hasn't been seen full or empty.
fn first_guess(capacity: Size) -> Size { capacity / 2 }

spec fn follow_on(days: [Day]) -> Bool {
  every i in 1..days.size {
    days[i].number == days[i - 1].number + 1
      and days[i].account.opening == days[i - 1].account.estimate
  }
}

pub spec fn runs_were_observed(kit: Kit, log: [Reading], days: [Day]) -> Bool {
  every day in days {
    every run in day.runs { battery.was_observed(kit, log, run) }
  }
}

// The days so far. The last one is today, and is still being written.
type Books { days: List<Day>, now: Second, panel: Meter = Meter(), load: Meter = Meter() }
  claim @days.size > 0 and @days[@days.size - 1].number == @now / 86_400
  claim follow_on(@days)

spec fn Books.today(self) -> Day { @days[@days.size - 1] }

spec fn Day.end(self) -> Int { (@number + 1) * 86_400 }

spec fn Books.are_counted(self, kit: Kit, log: [Reading]) -> Bool {
  (every i in 0..@days.size - 1 { @days[i].is_counted(kit, log) })
    and @today().is_counted_to(kit, log, @now)
    and @panel.carry == total(kit, log, :panel, 0, @now) % 3_600
    and @load.carry == total(kit, log, :load, 0, @now) % 3_600
}

spec fn Books.have_noted(self, kit: Kit, log: [Reading], count: Int) -> Bool {
  0 <= count <= log.size
    and (every at in 0..count { log[at].time <= @now })
    and runs_were_observed(kit, log, @days)
    and every day in @days { day.has_its_events(kit, log, count) }
}

fn Books.new(now: Second, opening: Size) -> Books {
  Books { days: [Day { number: calendar.day_of(now), account: Account(opening) }], now }
}

// `known` is the reading that stands for this time, or none in a gap. `count` readings have been
// noted so far.
fn Books.pass_time(
  edit self,
  kit: Kit,
  log: ProofOnly<[Reading]>,
  count: ProofOnly<Int>,
  until: Second,
  known: Held?,
  capacity: Size,
) {
  proved require @now <= until
    and is_steady(kit, log, known, @now, until)
    and @are_counted(kit, log)
  proved require @have_noted(kit, log, count) and @today().account.estimate <= capacity
  claim @now == until and @are_counted(kit, log)
  claim @have_noted(kit, log, count) and @today().account.estimate <= capacity
  claim @days[0].number == old @days[0].number

  while @now < until {
    invariant @now <= until and is_steady(kit, log, known, @now, until) and @are_counted(kit, log)
    invariant @have_noted(kit, log, count) and @today().account.estimate <= capacity

    edit today = @days[@days.size - 1]
    midnight = (today.number + 1) * day_length
    end = min(until, midnight)
    proof steady_total(kit, log, known, @now, end, 0, end)
    if known is some(held) {
      seconds = end - @now
      charge_in = @panel.count(held.reading.panel_ma, seconds)
      today.account.count(charge_in, @load.count(held.reading.load_ma, seconds), capacity)
      today.seen_seconds += seconds
      today.tally.add(kit, log, held, @now, seconds)
      proof steady_total(kit, log, known, @now, end, today.number * 86_400, end)
    } else {
      proof gap_adds_nothing(today, kit, log, @now, end)
      today.is_anchored = false
    }

    prove today.is_counted_to(kit, log, end)
    @now = end
    if end == midnight { @days.push(today.next()) }
  }
}

fn Day.next(self) -> Day {
  Day { number: @number + 1, account: Account(@account.estimate), is_anchored: @is_anchored }
}

// Records the reading at position `at`, which was taken just now, and what it showed.
fn Books.note(
  edit self,
  kit: Kit,
  log: [Reading],
  at: Size,
  event: battery.Event,
  shows_cut_off: Bool,
  capacity: Size,
) {
  proved require @are_counted(kit, log) and @have_noted(kit, log, at)
  proved require event.is_shown_at(kit, log, at) and @now == log[at].time
  proved require shows_cut_off == measures.shows_cut_off(kit, log, at)
  proved require event is :empty(_) | :swapped or @today().account.estimate <= capacity
  claim @are_counted(kit, log) and @have_noted(kit, log, at + 1)
  claim @today().account.estimate <= capacity
  claim if event is :swapped {
    @today().account.estimate == capacity / 2 and not @today().is_anchored
  }

  edit today = @days[@days.size - 1]
  today.reading_count += 1
  today.tally.note(kit, log[at])
  if shows_cut_off { today.tally.note_cut_off(@now) }
  match event {
    :nothing => {}
    :full => {
      today.account.reset_to_full(capacity)
      today.is_anchored = true
      today.was_full = true
    }
    :empty(measured) => {
      today.account.reset_to_empty()
      today.is_anchored = true
      if measured is some(run) { today.runs.push(run) }
    }
    :swapped => {
      today.account.start_again(first_guess(capacity))
      today.is_anchored = false
    }
  }
}
