// What a log says about each second, for claims to be measured against. It's written apart from the
// code that counts, and shares none of its helpers or constants.
part proofs/measures

import ./controller { Held }
import ./kit { Kit }
import ./readings { Reading }

// **Rule 8.** The reading is at three quarters of the kit's cutoff voltage, or more.
pub spec fn is_believed(kit: Kit, reading: Reading) -> Bool {
  4 * reading.battery_mv >= 3 * kit.cutoff_mv
}

// What can be added up over the seconds that aren't in a gap.
pub type Measure =
  | seen       // The seconds themselves.
  | held_back  // Those at the float voltage or more.
  | lit        // Those with a load on.
  | dark       // Those with the load cut off.
  | panel      // This and the next two are in milliamp-seconds.
  | load
  | lit_load

// Adds up a measure over `from..until`, one second at a time.
pub spec fn total(kit: Kit, log: [Reading], measure: Measure, from: Int, until: Int) -> Int {
  decreases until - from
  claim result >= 0

  if until <= from { return 0 }
  total(kit, log, measure, from, until - 1) + rate(kit, measure, standing_for(kit, log, until - 1))
}

// The latest reading, unless there's a gap after it or it's the last.
spec fn standing_for(kit: Kit, log: [Reading], second: Int) -> Held? {
  next = log.find_where(reading => reading.time > second) else return none
  held_until(kit, log, next)
}

pub spec fn held_until(kit: Kit, log: [Reading], next: Int) -> Held? {
  if not (0 < next < log.size) { return none }
  if log[next].time - log[next - 1].time > kit.gap_minutes * 60 { return none }
  Held { reading: log[next - 1], is_kept_off: is_kept_off(kit, log, next - 1) }
}

// The load went off at a low voltage, and since then it's stayed off and the battery hasn't
// recovered. **Rule 3.** Nor can it have recovered unseen, in a long stretch of missing daylight.
pub spec fn is_kept_off(kit: Kit, log: [Reading], at: Int) -> Bool {
  at < log.size and any start in 0..at + 1 {
    (log[start].battery_mv <= kit.cutoff_mv or follows_a_low_load(kit, log, start))
      and (every i in start..at + 1 {
        log[i].load_ma <= kit.idle_ma and log[i].battery_mv < kit.reconnect_mv
      })
      and every i in start + 1..at + 1 { not follows_missing_daylight(log, i) }
  }
}

pub spec fn follows_missing_daylight(log: [Reading], at: Int) -> Bool {
  opaque
  0 < at < log.size and daylight_between(log[at - 1].time, log[at].time) > 2 * 3_600
}

pub spec fn daylight_between(from: Int, until: Int) -> Int {
  decreases until - from

  if until <= from { return 0 }
  daylight_between(from, until - 1)
    + if 5 * 3_600 <= (until - 1) % 86_400 < 19 * 3_600 { 1 } else { 0 }
}

// One of the first `count` readings was taken in this day's evening, and shows the load cut off.
// That may be a cutoff with no dark second after it.
pub spec fn has_evening_cut(kit: Kit, log: [Reading], number: Int, count: Int) -> Bool {
  any at in 0..min(count, log.size) {
    number * 86_400 + 18 * 3_600 <= log[at].time < number * 86_400 + 23 * 3_600
      and shows_cut_off(kit, log, at)
  }
}

pub spec fn shows_cut_off(kit: Kit, log: [Reading], at: Int) -> Bool {
  opaque
  is_kept_off(kit, log, at) or (follows_a_low_load(kit, log, at) and log[at].load_ma <= kit.idle_ma)
}

spec fn follows_a_low_load(kit: Kit, log: [Reading], at: Int) -> Bool {
  0 < at < log.size
    and log[at].time - log[at - 1].time <= kit.gap_minutes * 60
    and log[at - 1].battery_mv <= kit.cutoff_mv
    and log[at - 1].load_ma > kit.idle_ma
}

// One of the first `count` readings was taken on this day.
pub spec fn has_reading(log: [Reading], number: Int, count: Int) -> Bool {
  any at in 0..min(count, log.size) { log[at].time / 86_400 == number }
}

// One of them was also at the full voltage or more.
pub spec fn reaches_full_voltage(kit: Kit, log: [Reading], number: Int, count: Int) -> Bool {
  any at in 0..min(count, log.size) {
    log[at].time / 86_400 == number and log[at].battery_mv >= kit.full_mv
  }
}

// The highest panel current among those of the first `count` readings that were taken on this day.
pub spec fn highest_current(log: [Reading], number: Int, count: Int) -> Int {
  decreases count
  claim result >= 0
  claim result == 0 or has_reading(log, number, count)

  if not (0 < count <= log.size) { return 0 }
  last = log[count - 1]
  max(
    highest_current(log, number, count - 1),
    if last.time / 86_400 == number { last.panel_ma } else { 0 },
  )
}

// What one second adds to a measure.
pub spec fn rate(kit: Kit, measure: Measure, known: Held?) -> Int {
  claim result >= 0

  held = known else return 0
  reading = held.reading
  match measure {
    :seen => 1
    :held_back => if reading.battery_mv >= kit.float_mv { 1 } else { 0 }
    :lit => if reading.load_ma > kit.idle_ma { 1 } else { 0 }
    :dark => if reading.load_ma <= kit.idle_ma and held.is_kept_off { 1 } else { 0 }
    :panel => reading.panel_ma
    :load => reading.load_ma
    :lit_load => if reading.load_ma > kit.idle_ma { reading.load_ma } else { 0 }
  }
}

// One reading, or none, stands for all of `start..end`.
pub spec fn is_steady(kit: Kit, log: [Reading], known: Held?, start: Int, end: Int) -> Bool {
  every second in start..end { standing_for(kit, log, second) == known }
}
