// Judges one day against the daily use that its kit was sized for.
part proofs/evidence

import ./calendar { day_length, hour, minute }
import ./days { Day }
import ./hours { max_missing_daylight }
import ./kit { Kit }
import ./measures { Measure, total }
import ./readings { Reading }

const fast_hours = 3  // Kits are sized for about four hours of light.
const min_lit_for_pace = 30 * minute

pub type Charging = enough | weak | unknown
pub type Use = normal | heavy | unknown
pub type Evening = lit | dark | unknown

// Charging is weak only if it would still fall short had the panel been in full sun whenever
// readings were missing, or the controller may have been holding it back.
pub fn charging(kit: Kit, day: Day) -> Charging {
  // **Rule 3.** Missing daylight is never taken for darkness.
  claim (result is :weak) == is_weak(kit, day)

  // A panel isn't blamed for a battery with no room.
  claim (result is :enough) == (day.was_full or day.account.charge_in >= kit.daily_mah)

  if day.was_full or day.account.charge_in >= kit.daily_mah { return :enough }
  if day.tally.daylight_missing > max_missing_daylight { return :unknown }

  // **Rule 3.** The gap may have hidden the rest of a half hour at full.
  if day.tally.daylight_missing > 0 and day.tally.reached_full_voltage { return :unknown }
  if best_case_mah(kit, day) < kit.daily_mah { :weak } else { :unknown }
}

// The day's charge in, plus full sun for its missing daylight and for its daylight at the float
// voltage or more. A kit's own day is judged by this.
pub fn best_case_mah(kit: Kit, day: Day) -> Int {
  claim result == credited(kit, day)

  with_full_sun(kit, day, day.tally.daylight_missing + day.tally.daylight_held_back)
}

// The day's charge in, plus full sun for its missing daylight only. A neighbor is credited with
// this.
pub fn with_gaps_filled_mah(kit: Kit, day: Day) -> Int {
  claim result == credited_for_gaps(kit, day)

  with_full_sun(kit, day, day.tally.daylight_missing)
}

fn with_full_sun(kit: Kit, day: Day, seconds: Size) -> Int {
  full_sun_ma = max(kit.panel_ma, day.tally.peak_panel_ma)
  day.account.charge_in + (seconds * full_sun_ma).ceil_div(hour)
}

pub fn use(kit: Kit, day: Day) -> Use {
  claim (result is :heavy) == is_heavy(kit, day)
  claim (result is :normal) == (not is_heavy(kit, day) and day.seen_seconds == 86_400)

  if day.account.charge_out > kit.daily_mah or was_cut_short_at_a_fast_pace(kit, day) {
    return :heavy
  }

  if day.seen_seconds == day_length { :normal } else { :unknown }
}

// A cutoff caps what a household can use, so on a dark evening its pace counts too.
fn was_cut_short_at_a_fast_pace(kit: Kit, day: Day) -> Bool {
  tally = day.tally
  evening(day) is :dark
    and tally.evening_lit >= min_lit_for_pace
    and tally.evening_load * fast_hours > kit.daily_mah * tally.evening_lit
}

// An evening in which nothing was switched on doesn't show that the lights work.
pub fn evening(day: Day) -> Evening {
  claim (result is :dark) == is_dark(day)
  claim (result is :lit) == is_lit(day)

  if day.tally.evening_cut or day.tally.evening_dark > 0 { return :dark }
  if day.tally.evening_missing == 0 and day.tally.evening_lit > 0 { :lit } else { :unknown }
}

// ## The rules, for claims

pub spec fn is_weak(kit: Kit, day: Day) -> Bool {
  opaque
  not day.was_full
    and day.tally.daylight_missing <= 2 * 3_600
    and (day.tally.daylight_missing == 0 or not day.tally.reached_full_voltage)
    and credited(kit, day) < kit.daily_mah
}

pub spec fn credited(kit: Kit, day: Day) -> Int {
  tally = day.tally
  credit =
    (tally.daylight_missing + tally.daylight_held_back) * max(kit.panel_ma, tally.peak_panel_ma)
  day.account.charge_in + credit.ceil_div(3_600)
}

pub spec fn credited_for_gaps(kit: Kit, day: Day) -> Int {
  credit = day.tally.daylight_missing * max(kit.panel_ma, day.tally.peak_panel_ma)
  day.account.charge_in + credit.ceil_div(3_600)
}

pub spec fn is_heavy(kit: Kit, day: Day) -> Bool {
  opaque
  lit = day.tally.evening_lit
  day.account.charge_out > kit.daily_mah
    or (is_dark(day) and lit >= 30 * 60 and day.tally.evening_load * 3 > kit.daily_mah * lit)
}

pub spec fn is_dark(day: Day) -> Bool { day.tally.evening_cut or day.tally.evening_dark > 0 }

pub spec fn is_lit(day: Day) -> Bool {
  not is_dark(day) and day.tally.evening_missing == 0 and day.tally.evening_lit > 0
}

// ## What they mean in the log

// **Rule 3.** The battery didn't fill, and the day would have fallen short even with full sun in
// every second of daylight that the log doesn't cover. If there's any such second, the day has no
// reading at the full voltage.
pub spec fn fell_short(kit: Kit, log: [Reading], number: Int) -> Bool {
  opaque
  missing = 14 * 3_600 - in_hours(kit, log, :seen, number, 5, 19)
  untested = missing + in_hours(kit, log, :held_back, number, 5, 19)
  not days.has_full(kit, log, number, log.size)
    and missing <= 2 * 3_600
    and (missing == 0 or not measures.reaches_full_voltage(kit, log, number, log.size))
    and in_hours(kit, log, :panel, number, 0, 24) + untested * full_sun(kit, log, number)
      < kit.daily_mah * 3_600
}

// **Rule 10.** This is no less than the day's whole mAh would have been, had the panel been in
// full sun in every second of daylight that the log doesn't cover.
pub spec fn allows_for_gaps(kit: Kit, log: [Reading], number: Int, charge_mah: Int) -> Bool {
  opaque
  missing = 14 * 3_600 - in_hours(kit, log, :seen, number, 5, 19)
  charge_mah
    >= (in_hours(kit, log, :panel, number, 0, 24) + missing * full_sun(kit, log, number)) / 3_600
}

spec fn full_sun(kit: Kit, log: [Reading], number: Int) -> Int {
  max(kit.panel_ma, measures.highest_current(log, number, log.size))
}

pub spec fn used_too_much(kit: Kit, log: [Reading], number: Int) -> Bool {
  opaque
  lit = in_hours(kit, log, :lit, number, 18, 23)
  was_fast =
    lit >= 30 * 60 and in_hours(kit, log, :lit_load, number, 18, 23) * 3 > kit.daily_mah * lit
  in_hours(kit, log, :load, number, 0, 24) > kit.daily_mah * 3_600
    or (went_dark(kit, log, number) and was_fast)
}

// **Rule 7.** The log shows the load cut off in the evening, for any time or at any reading.
pub spec fn went_dark(kit: Kit, log: [Reading], number: Int) -> Bool {
  opaque
  in_hours(kit, log, :dark, number, 18, 23) > 0
    or measures.has_evening_cut(kit, log, number, log.size)
}

spec fn in_hours(
  kit: Kit,
  log: [Reading],
  measure: Measure,
  number: Int,
  from: Int,
  until: Int,
) -> Int {
  total(kit, log, measure, number * 86_400 + from * 3_600, number * 86_400 + until * 3_600)
}
