// Lemmas for measures.stet.
part of measures

// A steady stretch adds to a total for as long as it overlaps the total's `from..until`.
pub proof fn steady_total(
  kit: Kit,
  log: [Reading],
  known: Held?,
  start: Int,
  end: Int,
  from: Int,
  until: Int,
) {
  decreases end - start
  require start <= end, is_steady(kit, log, known, start, end)
  claim every measure: Measure {
    total(kit, log, measure, from, min(end, until))
      == total(kit, log, measure, from, min(start, until))
        + rate(kit, measure, known) * max(min(end, until) - max(start, from), 0)
  }

  if start < end { steady_total(kit, log, known, start, end - 1, from, until) }
}

pub proof fn steady_between(kit: Kit, log: [Reading], next: Int) {
  require readings.in_order(log), 0 <= next < log.size
  claim is_steady(kit, log, held_until(kit, log, next), log[max(next - 1, 0)].time, log[next].time)
}

pub proof fn nothing_outside(kit: Kit, log: [Reading], start: Int, end: Int) {
  require readings.in_order(log), log.size > 0
  require end <= log[0].time or log[log.size - 1].time <= start
  claim is_steady(kit, log, none, start, end)
}

pub proof fn kept_off_follows_on(kit: Kit, log: [Reading], at: Int) {
  require 0 <= at < log.size
  claim is_kept_off(kit, log, at)
    == (log[at].load_ma <= kit.idle_ma
      and log[at].battery_mv < kit.reconnect_mv
      and (log[at].battery_mv <= kit.cutoff_mv
        or follows_a_low_load(kit, log, at)
        or (is_kept_off(kit, log, at - 1) and not follows_missing_daylight(log, at))))
}

pub proof fn total_splits(
  kit: Kit,
  log: [Reading],
  measure: Measure,
  from: Int,
  middle: Int,
  until: Int,
) {
  decreases until - middle
  require from <= middle <= until
  claim total(kit, log, measure, from, until)
    == total(kit, log, measure, from, middle) + total(kit, log, measure, middle, until)
}
