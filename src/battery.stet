// Watches a log for a battery that's clearly full or empty, and measures the runs between the two.
part proofs/battery

import ./calendar { hour, minute, Second }
import ./kit { Kit }
import ./readings { Reading }

const full_hold = 30 * minute
const taper_hours = 20  // A charge has tapered once it would take this long to fill the battery.
const strain_hours = 5  // A load that would empty it sooner drags the voltage down to cutoff early.
const worn_percent = 70

// ## What readings show

pub fn is_unbroken(kit: Kit, before: Reading, after: Reading) -> Bool {
  after.time - before.time <= kit.gap_minutes * minute
}

// A reading at the swap's own second is still the old battery's.
fn spans_swap(kit: Kit, before: Reading, after: Reading) -> Bool {
  kit.swapped is some(swap) and before.time <= swap < after.time
}

// The controller is holding its full voltage, and the battery is taking little.
fn is_topped_up(kit: Kit, reading: Reading) -> Bool {
  reading.battery_mv >= kit.full_mv
    and (reading.panel_ma - reading.load_ma) * taper_hours <= kit.usable_mah
}

// The load stopped at a low voltage. A dip that the load rides through isn't a cutoff.
pub fn is_cutoff(kit: Kit, before: Reading, after: Reading) -> Bool {
  is_unbroken(kit, before, after)
    and before.battery_mv <= kit.cutoff_mv
    and before.has_load(kit)
    and not after.has_load(kit)
}

fn is_strained(kit: Kit, reading: Reading) -> Bool {
  reading.load_ma * strain_hours > kit.usable_mah
}

// The half hour up to this position was all at full voltage and a low current, with no gap
// or swap.
pub spec fn shows_full(kit: Kit, log: [Reading], at: Int) -> Bool {
  opaque
  any topped in 0..at { held_full(kit, log, topped, at) }
}

// A load that was too light to drag the voltage down was cut off just before this position.
pub spec fn shows_empty(kit: Kit, log: [Reading], at: Int) -> Bool {
  opaque
  has_no_break(kit, log, at - 1, at)
    and log[at - 1].battery_mv <= kit.cutoff_mv
    and kit.idle_ma < log[at - 1].load_ma
    and log[at - 1].load_ma * 5 <= kit.usable_mah
    and log[at].load_ma <= kit.idle_ma
}

// This is the first reading after the swap, and there was one before it.
pub spec fn shows_swap(kit: Kit, log: [Reading], at: Int) -> Bool {
  0 < at < log.size and kit.swapped is some(swap) and log[at - 1].time <= swap < log[at].time
}

spec fn held_full(kit: Kit, log: [Reading], first: Int, last: Int) -> Bool {
  stayed_topped_up(kit, log, first, last) and log[last].time - log[first].time >= 30 * 60
}

spec fn stayed_topped_up(kit: Kit, log: [Reading], first: Int, last: Int) -> Bool {
  has_no_break(kit, log, first, last) and every i in first..last + 1 {
    log[i].battery_mv >= kit.full_mv and (log[i].panel_ma - log[i].load_ma) * 20 <= kit.usable_mah
  }
}

// There's no gap between these positions, and no swap.
spec fn has_no_break(kit: Kit, log: [Reading], first: Int, last: Int) -> Bool {
  0 <= first <= last < log.size and every i in first + 1..last + 1 {
    log[i].time - log[i - 1].time <= kit.gap_minutes * 60 and not shows_swap(kit, log, i)
  }
}

// ## Runs

// Some of the charge that goes back in during a run is lost, and nobody knows how much. So a run
// puts the usable capacity between two figures, which are equal if there was no charging.
pub data Run {
  span: Span,
  started: Second,
  ended: Second,
  at_least_mah: Size,  // What the battery gave, less what it took back.
  at_most_mah: Size,   // All that it gave.
}

// Positions in the log: where the full voltage was reached, last held, and where the load stopped.
pub data Span { topped: Size, full: Size, cutoff: Size }

pub type Health = sound | worn | unclear

pub fn Run.health(self, kit: Kit) -> Health {
  claim (result is :worn) == (@at_most_mah * 100 < kit.usable_mah * 70)
  claim (result is :sound) == (min(@at_least_mah, @at_most_mah) * 100 >= kit.usable_mah * 70)

  if @at_most_mah * 100 < kit.usable_mah * worn_percent { return :worn }
  if @at_least_mah * 100 >= kit.usable_mah * worn_percent { :sound } else { :unclear }
}

// **Rule 1.** The log shows this run from full to cutoff, and both of its figures come from it.
pub spec fn was_observed(kit: Kit, log: [Reading], run: Run) -> Bool {
  opaque
  Span { topped, full, cutoff } = run.span
  topped < full < cutoff < log.size
    and run.started == log[full].time
    and run.ended == log[cutoff].time
    and held_full(kit, log, topped, full)
    and has_no_break(kit, log, topped, cutoff)
    and shows_empty(kit, log, cutoff)
    and run.at_most_mah == discharge(log, full, cutoff).ceil_div(3_600)
    and run.at_least_mah <= run.at_most_mah
    and run.at_least_mah == deepest_fall(log, full, cutoff) / 3_600
}

// The milliamp-seconds that left the battery between two positions.
spec fn discharge(log: [Reading], first: Int, last: Int) -> Int {
  if not (0 <= first < last < log.size) { return 0 }
  held = log[last - 1]
  discharge(log, first, last - 1)
    + max(held.load_ma - held.panel_ma, 0) * (log[last].time - held.time)
}

// The same, less all that went back in.
spec fn fall(log: [Reading], first: Int, last: Int) -> Int {
  if not (0 <= first < last < log.size) { return 0 }
  held = log[last - 1]
  fall(log, first, last - 1) + (held.load_ma - held.panel_ma) * (log[last].time - held.time)
}

// The largest fall that ends at `last`. A battery can't fall by more than it holds, so this is what
// stands behind `sound`.
spec fn deepest_fall(log: [Reading], first: Int, last: Int) -> Int {
  claim if 0 <= first <= last < log.size {
    any from in first..last + 1 { result == fall(log, from, last) }
  }

  claim if 0 <= first <= last < log.size {
    every from in first..last + 1 { result >= fall(log, from, last) }
  }

  if not (0 <= first < last < log.size) { return 0 }
  max(deepest_fall(log, first, last - 1) + fall(log, last - 1, last), 0)
}

// ## Watching a log

pub type Event = nothing | full | empty(Run?) | swapped

pub spec fn Event.is_shown_at(self, kit: Kit, log: [Reading], at: Int) -> Bool {
  0 <= at < log.size
    and (self is :full) == shows_full(kit, log, at)
    and (self is :empty(_)) == shows_empty(kit, log, at)
    and (self is :swapped) == shows_swap(kit, log, at)
    and if self is :empty(some(run)) { was_observed(kit, log, run) and run.ended == log[at].time }
}

// A run that hasn't reached cutoff yet. Its amounts are in milliamp-seconds.
data OpenRun { topped: Size, full: Size, net: Size = 0, gross: Size = 0 }

pub type Watcher {
  // The capacity when new, moved just far enough to agree with each of this battery's runs.
  pub readonly capacity_mah: Size,
  topped: Size? = none,  // Since this position, every reading has been topped up.
  run: OpenRun? = none,
}

pub fn Watcher.new(kit: Kit) -> Watcher { Watcher { capacity_mah: kit.usable_mah } }

// What the watcher remembers is true of the first `count` readings.
pub spec fn Watcher.has_seen(self, kit: Kit, log: [Reading], count: Int) -> Bool {
  (match @topped {
    some(topped) => stayed_topped_up(kit, log, topped, count - 1)
      and not stayed_topped_up(kit, log, topped - 1, topped)
    none => not stayed_topped_up(kit, log, count - 1, count - 1)
  })
    and (if @run is some(run) {
      run.topped < run.full < count
        and held_full(kit, log, run.topped, run.full)
        and has_no_break(kit, log, run.topped, count - 1)
        and run.gross == discharge(log, run.full, count - 1)
        and run.net <= run.gross
        and run.net == deepest_fall(log, run.full, count - 1)
    })
}

// Call this for each position in turn.
pub fn Watcher.observe(edit self, kit: Kit, log: [Reading], at: Size) -> Event {
  proved require at < log.size and readings.in_order(log) and @has_seen(kit, log, at)
  claim @has_seen(kit, log, at + 1)
  claim @capacity_mah >= old @capacity_mah or result is :empty(_) | :swapped
  claim if result is :swapped { @capacity_mah == kit.usable_mah }
  claim result.is_shown_at(kit, log, at)

  reading = log[at]
  is_new = at > 0 and spans_swap(kit, log[at - 1], reading)
  if at > 0 and is_unbroken(kit, log[at - 1], reading) and not is_new {
    @extend_run(log[at - 1], reading.time)
  } else {
    @topped = none
    @run = none
  }

  @topped = if is_topped_up(kit, reading) { @topped else at } else { none }
  if is_new {
    @capacity_mah = kit.usable_mah
    return :swapped
  }

  if at > 0 and is_cutoff(kit, log[at - 1], reading) and not is_strained(kit, log[at - 1]) {
    return :empty(@end_run(log, at))
  }

  if @topped is some(topped) and reading.time - log[topped].time >= full_hold {
    @run = OpenRun { topped, full: at }
    return :full
  }

  :nothing
}

fn Watcher.extend_run(edit self, held: Reading, until: Second) {
  edit run = @run else return
  seconds = until - held.time
  drain = held.load_ma - held.panel_ma
  run.gross += max(drain, 0) * seconds
  run.net = max(run.net + drain * seconds, 0)  // A full battery stores no more.

  // A battery that was replaced with no SWAP may never reach cutoff, so it's credited as soon as it
  // outlasts the old one.
  @capacity_mah = max(@capacity_mah, run.net / hour)
}

fn Watcher.end_run(edit self, log: [Reading], cutoff: Size) -> Run? {
  OpenRun { topped, full, net, gross } = try @run.take()
  at_most_mah = gross.ceil_div(hour)
  @capacity_mah = min(@capacity_mah, at_most_mah)
  Run {
    span: Span { topped, full, cutoff },
    started: log[full].time,
    ended: log[cutoff].time,
    at_least_mah: net / hour,
    at_most_mah,
  }
}
