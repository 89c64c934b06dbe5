// Searches a period's readings for a low battery, whose cutoffs the log may not have shown.
import ./calendar { Period, Second }
import ./kit { Kit }
import ./readings { Reading }
import ./scope { Scope }
import ./units { Milliamps }

pub data Signs {
  ran_low: Bool,              // The battery that's being judged was at cutoff or lower.
  least_load_ma: Milliamps?,  // The lowest load, if a standby draw may be hiding cutoffs.
}

pub fn search(kit: Kit, log: [Reading], scope: Scope) -> Signs {
  proved require readings.in_order(log)
  claim result.ran_low == runs_low(kit, log, scope.dates, scope.old_battery_until)
  claim (result.least_load_ma is not none) == could_hide_cutoffs(kit, log, scope.dates)
  claim if result.least_load_ma is some(least) { is_least_load(least, log, scope.dates) }

  covered = readings_on(log, scope.dates)
  last_low = covered.last_where(reading => reading.battery_mv <= kit.cutoff_mv)
    else return Signs { ran_low: false, least_load_ma: none }
  Signs {
    ran_low: scope.judges(last_low.time),
    least_load_ma: least_load_if_never_off(kit, covered),
  }
}

fn readings_on(log: [Reading], dates: Period?) -> [Reading] {
  proved require readings.in_order(log)
  claim readings.in_order(result)
  claim every reading in result { is_from(reading, dates) and log.has(reading) }
  claim every reading in log {
    if is_from(reading, dates) { result.has(reading) }
  }

  Period { first, last } = dates else return log[..0]
  from = log.partition_point(reading => calendar.day_of(reading.time) < first)
  until = log.partition_point(reading => calendar.day_of(reading.time) <= last)
  log[from..until]
}

fn least_load_if_never_off(kit: Kit, covered: [Reading]) -> Milliamps? {
  if covered.any(reading => not reading.has_load(kit)) { return none }
  covered.min_by(reading => reading.load_ma)?.load_ma
}

// ## Rule 9, for claims

// On these dates, and after any old battery's time, there's a reading at cutoff or lower.
pub spec fn runs_low(kit: Kit, log: [Reading], dates: Period?, old_battery_until: Second?) -> Bool {
  any reading in log {
    is_from(reading, dates)
      and reading.battery_mv <= kit.cutoff_mv
      and if old_battery_until is some(swap) { reading.time > swap }
  }
}

// On these dates, the battery got as low as cutoff, and yet the load was never seen to be off.
pub spec fn could_hide_cutoffs(kit: Kit, log: [Reading], dates: Period?) -> Bool {
  runs_low(kit, log, dates, none) and every reading in log {
    if is_from(reading, dates) { reading.load_ma > kit.idle_ma }
  }
}

pub spec fn is_least_load(least: Int, log: [Reading], dates: Period?) -> Bool {
  (any reading in log { is_from(reading, dates) and reading.load_ma == least })
    and every reading in log {
      if is_from(reading, dates) { reading.load_ma >= least }
    }
}

spec fn is_from(reading: Reading, dates: Period?) -> Bool {
  dates is some(covered) and covered.first <= reading.time / 86_400 <= covered.last
}
