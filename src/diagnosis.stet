// Says whether a period's dark evenings point to the panel, the weather, the battery or the load.
part proofs/diagnosis

import ./battery { Run }
import ./calendar { DayNumber, Period, Second }
import ./days { Day }
import ./evidence
import ./kit { Kit }
import ./measures
import ./readings { Reading }
import ./units { Milliamps }
import ./verdict { Culprits, Verdict }
import ./weather { Neighbors }

const usual_day_count = 30
const lead_up_days = 3  // About as long as a battery can cover a shortfall.

pub data Diagnosis {
  days: List<Day>,
  dark_count: Size,
  dark_after_weak: Size,   // Dark evenings with weak charging in their lead-up.
  dark_after_heavy: Size,  // Those with heavy use in it.
  run: Run?,               // The last one that showed the battery to be worn or sound.
  blames_charging: Bool,   // That's the panel, unless the weather explains it.
  blames_battery: Bool,
  blames_load: Bool,
  ran_low: Bool = false,             // The battery that's being judged was at cutoff or lower.
  least_load_ma: Milliamps? = none,  // Only if a standby draw may be hiding cutoffs.
  comparison: Comparison? = none,    // Only for a kit in a village.
}

// What the neighbors showed about the kit's weak days.
pub data Comparison {
  weather_count: Size,
  unchecked_count: Size,
  dark_after_weather: Size,  // Those of `dark_after_weak` whose weak days were all the weather's.
}

// With no period, this covers the log's last 30 days, less any before the swap's day.
pub fn diagnose(
  kit: Kit,
  log: [Reading],
  period: Period?,
  neighbors: Neighbors? = none,
) -> Diagnosis {
  proved require every reading in log { measures.is_believed(kit, reading) }

  // **Rule 1.** The run that's reported is in the log, and the battery isn't blamed without one.
  claim if result.run is some(run) { battery.was_observed(kit, log, run) }
  claim if result.blames_battery {
    result.run is some(run) and run.at_most_mah * 100 < kit.usable_mah * 70
  }

  // The old battery is only reported for dates that end before the swap's day, so the crew isn't
  // sent back to replace it again.
  claim if result.run is some(run) and kit.swapped is some(swap) {
    min(run.started, run.ended) > swap or (period is some(wanted) and wanted.last < swap / 86_400)
  }

  // **Rule 6.** The counts and the blame are those of the period's days and their lead-ups.
  spec every_day = days.summarize(kit, log)
  spec covered = positions(every_day, period, kit.swapped)
  claim result.weighs(kit, every_day, covered.0, covered.1, runs_count_after(kit, period))

  // Nothing is blamed unless the log itself shows a dark evening in the period, and evidence
  // from that time.
  claim result.rests_on(kit, log)
  claim if period is some(wanted) {
    every day in result.days { wanted.first <= day.number <= wanted.last }
  }

  // **Rule 9.** A kit isn't cleared by a log that couldn't have shown its cutoffs.
  claim if could_hide_cutoffs(kit, log, result.days) { result.verdict() is not :cleared }
  claim (result.least_load_ma is not none) == could_hide_cutoffs(kit, log, result.days)
  claim if result.least_load_ma is some(least) { is_least_load(least, log, result.days) }

  // Nor is it cleared if its battery ran low. Otherwise, lit evenings do clear it.
  claim (result.verdict() is :cleared)
    == (result.dark_count == 0
      and (any day in result.days { evidence.is_lit(day) })
      and not could_hide_cutoffs(kit, log, result.days)
      and not shows_low_battery(kit, log, period, result.days))

  // **Rule 10.** The weather is blamed only if the neighbors saw cloud before a dark evening.
  claim match neighbors {
    some(others) => result.comparison is some(found)
      and found.compares(kit, every_day, covered.0, covered.1, others)
    none => result.comparison is none
  }

  claim if result.blames_weather() {
    neighbors is some(others) and any day in result.days { went_dark_after_cloud(day, others) }
  }

  all = days.summarize(kit, log)
  (first, end) = positions(all, period, kit.swapped)
  since = runs_count_after(kit, period)
  found = weigh(kit, all, first, end, since)
  proof blame_rests_on_the_log(kit, log, all, first, end, since, found)
  prove if found.run is some(run) and since is some(swap) { run.started > swap } by {
    if found.run is some(run) { battery.is_on_one_battery(kit, log, run) }
  }

  Diagnosis {
    ..found,
    ran_low: has_low_reading(kit, log, found.days, since),
    least_load_ma: load_hiding_cutoffs(kit, log, found.days),
    comparison: neighbors.map(others => compare(kit, all, first, end, others)),
  }
}

// Whether a reading on these days, and after `since`, is at cutoff or lower.
fn has_low_reading(kit: Kit, log: [Reading], covered: [Day], since: Second?) -> Bool {
  if covered.is_empty() { return false }

  (first, last) = (covered[0].number, covered[covered.size - 1].number)
  log.any(reading => {
    reading.battery_mv <= kit.cutoff_mv
      and reading.time > (since else 0)
      and first <= calendar.day_of(reading.time) <= last
  })
}

// The lowest load on these days, if the battery got as low as cutoff and the load was never off.
fn load_hiding_cutoffs(kit: Kit, log: [Reading], covered: [Day]) -> Milliamps? {
  claim (result is not none) == could_hide_cutoffs(kit, log, covered)
  claim if result is some(least) { is_least_load(least, log, covered) }

  (first, last) = ((try covered.first()).number, (try covered.last()).number)
  var least: Milliamps? = none, got_low = false
  for at, reading in log {
    invariant match least {
      some(lowest) => is_least_load(lowest, log[..at], covered)
      none => every earlier in log[..at] { not is_from(earlier, covered) }
    }

    if not (first <= calendar.day_of(reading.time) <= last) { continue }
    if not reading.has_load(kit) { return none }

    least = min(least else reading.load_ma, reading.load_ma)
    if reading.battery_mv <= kit.cutoff_mv { got_low = true }
  }

  if got_low { least } else { none }
}

// Where the period's days begin and end in a list of consecutive days.
fn positions(all: [Day], period: Period?, swapped: Second?) -> (Size, Size) {
  proved require every at in 0..all.size { all[at].number == all[0].number + at }
  claim result.0 <= result.1 <= all.size
  claim every at in 0..all.size {
    (result.0 <= at < result.1) == match period {
      some(wanted) => wanted.first <= all[at].number <= wanted.last
      none => all[at].number > all[all.size - 1].number - 30
        and if swapped is some(swap) { all[at].number >= swap / 86_400 }
    }
  }

  match period {
    some(wanted) => (count_before(all, wanted.first), count_before(all, wanted.last + 1))
    none => {
      before_swap = swapped.map(swap => count_before(all, calendar.day_of(swap))) else 0
      (max(all.size - usual_day_count, before_swap), all.size)
    }
  }
}

fn count_before(all: [Day], number: Int) -> Size { all.partition_point(day => day.number < number) }

// Runs that ended at or before this time are left out as the old battery's, and so are low
// readings.
fn runs_count_after(kit: Kit, period: Period?) -> Second? {
  claim result is none or result == kit.swapped
  claim if kit.swapped is some(swap) {
    (result is none) == (period is some(wanted) and wanted.last < swap / 86_400)
  }

  swap = try kit.swapped
  if period is some(wanted) and wanted.last < calendar.day_of(swap) { none } else { swap }
}

// Covers the days at `first..end`, and their runs that ended after `since`. The earlier days can be
// in an evening's lead-up.
fn weigh(kit: Kit, history: [Day], first: Size, end: Size, since: Second?) -> Diagnosis {
  proved require first <= end <= history.size
  claim result.weighs(kit, history, first, end, since)

  var dark_count = 0, dark_after_weak = 0, dark_after_heavy = 0
  var run: Run? = none
  for at in first..end {
    invariant dark_count == count_dark(history, first, at)
    invariant dark_after_weak == count_dark_after(:weak, kit, history, first, at)
    invariant dark_after_heavy == count_dark_after(:heavy, kit, history, first, at)
    invariant run == last_clear_run(kit, history, first, at, since)

    last_clear = history[at].runs.last_where(
      each => each.ended > (since else 0) and each.health(kit) is not :unclear
    )
    if last_clear is some(clear) { run = clear }

    if evidence.evening(history[at]) is not :dark { continue }

    dark_count += 1
    lead_up = history[lead_up_start(history, at)..at + 1]
    if lead_up.any(day => evidence.charging(kit, day) is :weak) { dark_after_weak += 1 }
    if lead_up.any(day => evidence.use(kit, day) is :heavy) { dark_after_heavy += 1 }
  }

  Diagnosis {
    days: history[first..end],
    dark_count,
    dark_after_weak,
    dark_after_heavy,
    run,
    blames_charging: is_a_pattern(dark_after_weak, dark_count),
    blames_battery: dark_count > 0 and run?.health(kit) is some(:worn),
    blames_load: is_a_pattern(dark_after_heavy, dark_count),
  }
}

// Covers the same days as `weigh`.
fn compare(kit: Kit, history: [Day], first: Size, end: Size, neighbors: Neighbors) -> Comparison {
  proved require first <= end <= history.size
  proved require every at in 0..history.size { history[at].number == history[0].number + at }
  claim result.compares(kit, history, first, end, neighbors)
  claim if result.dark_after_weather > 0 {
    any day in history[first..end] { went_dark_after_cloud(day, neighbors) }
  }

  causes = history.map(day => weather.cause(kit, day, neighbors))
  var dark_after_weather = 0
  for at in first..end {
    invariant dark_after_weather == count_dark_after_weather(kit, history, first, at, neighbors)
    invariant if dark_after_weather > 0 {
      any dark in first..at { went_dark_after_cloud(history[dark], neighbors) }
    }

    if evidence.evening(history[at]) is not :dark { continue }

    lead_up = causes[lead_up_start(history, at)..at + 1]
    if lead_up.has(:weather) and lead_up.all(cause => cause is none | some(:weather)) {
      dark_after_weather += 1
    }
  }

  Comparison {
    weather_count: causes[first..end].count(cause => cause == :weather),
    unchecked_count: causes[first..end].count(cause => cause == :unchecked),
    dark_after_weather,
  }
}

// A full charge makes up for whatever came before it.
fn lead_up_start(history: [Day], dark: Size) -> Size {
  proved require dark < history.size
  claim result <= dark
    and every at in 0..dark + 1 { (result <= at) == leads_up_to(history, at, dark) }

  var start = dark
  while start > 0 and dark - start + 1 < lead_up_days and not history[start].was_full { start -= 1 }
  start
}

// Every home has the odd cloudy day or long night, so a cause has to fit half of the dark evenings.
fn is_a_pattern(count: Size, dark_count: Size) -> Bool { count > 0 and 2 * count >= dark_count }

// The first and last of its days, if it has any.
pub fn Diagnosis.covered(self) -> (DayNumber, DayNumber)? {
  ((try @days.first()).number, (try @days.last()).number)
}

pub fn Diagnosis.blames_weather(self) -> Bool {
  claim result
    == (@blames_charging and (@comparison?.dark_after_weather else 0) > @dark_after_weak / 2)

  @blames_charging
    and @comparison is some(found)
    and 2 * found.dark_after_weather > @dark_after_weak
}

// **Rule 11.** Whatever the neighbors show, they can only turn `panel` into `weather`.
pub proof fn a_village_only_excuses_the_panel(
  kit: Kit,
  log: [Reading],
  period: Period?,
  neighbors: Neighbors,
) {
  require readings.in_order(log), every reading in log { measures.is_believed(kit, reading) }

  claim if diagnose(kit, log, period, none) returns alone
      and diagnose(kit, log, period, neighbors) returns joined {
    alone == Diagnosis { ..joined, comparison: none }
      and (joined.verdict() == alone.verdict() or is_excused(alone.verdict(), joined.verdict()))
  }
}

spec fn is_excused(alone: Verdict, joined: Verdict) -> Bool {
  (alone, joined) is (:blames(before), :blames(after))
    and before.panel
    and after.weather
    and (before.battery, before.load) == (after.battery, after.load)
}

pub fn Diagnosis.verdict(self) -> Verdict {
  // **Rule 6.** The verdict has all that's blamed, and nothing else.
  claim (result is :blames(_)) == (@blames_charging or @blames_battery or @blames_load)
  claim if result is :blames(culprits) {
    culprits.panel == (@blames_charging and not @blames_weather())
      and culprits.weather == @blames_weather()
      and culprits.battery == @blames_battery
      and culprits.load == @blames_load
  } else {
    (result is :cleared)
      == (@dark_count == 0
        and not @ran_low
        and @least_load_ma is none
        and any day in @days { evidence.is_lit(day) })
  }

  if @blames_charging or @blames_battery or @blames_load {
    return :blames(Culprits {
      panel: @blames_charging and not @blames_weather(),
      weather: @blames_weather(),
      battery: @blames_battery,
      load: @blames_load,
    })
  }

  was_lit = @days.any(day => evidence.evening(day) is :lit)
  may_have_gone_dark = @dark_count > 0 or @ran_low or @least_load_ma is not none
  if was_lit and not may_have_gone_dark { :cleared } else { :unknown }
}

// ## Rule 6, for claims

type Fault = weak | heavy

spec fn Diagnosis.weighs(
  self,
  kit: Kit,
  history: [Day],
  first: Int,
  end: Int,
  since: Second?,
) -> Bool {
  0 <= first <= end <= history.size
    and @days == history[first..end]
    and @dark_count == count_dark(history, first, end)
    and @dark_after_weak == count_dark_after(:weak, kit, history, first, end)
    and @dark_after_heavy == count_dark_after(:heavy, kit, history, first, end)
    and @run == last_clear_run(kit, history, first, end, since)
    and @blames_charging == (0 < @dark_count <= 2 * @dark_after_weak)
    and @blames_load == (0 < @dark_count <= 2 * @dark_after_heavy)
    and @blames_battery
      == (@dark_count > 0 and @run is some(run) and run.at_most_mah * 100 < kit.usable_mah * 70)
}

spec fn count_dark(history: [Day], first: Int, end: Int) -> Int {
  range_list(first, end).count(at => history.get(at) is some(day) and evidence.is_dark(day))
}

spec fn count_dark_after(fault: Fault, kit: Kit, history: [Day], first: Int, end: Int) -> Int {
  range_list(first, end).count(at => is_dark_after(fault, kit, history, at))
}

spec fn is_dark_after(fault: Fault, kit: Kit, history: [Day], dark: Int) -> Bool {
  opaque
  0 <= dark < history.size and evidence.is_dark(history[dark]) and any at in 0..dark + 1 {
    leads_up_to(history, at, dark) and match fault {
      :weak => evidence.is_weak(kit, history[at])
      :heavy => evidence.is_heavy(kit, history[at])
    }
  }
}

spec fn leads_up_to(history: [Day], at: Int, dark: Int) -> Bool {
  0 <= at <= dark < history.size
    and dark - at <= 2
    and every later in at + 1..dark + 1 { not history[later].was_full }
}

spec fn last_clear_run(kit: Kit, history: [Day], first: Int, end: Int, since: Second?) -> Run? {
  decreases end - first
  claim if result is some(run) {
    0 <= first and end <= history.size and any at in first..end { history[at].runs.has(run) }
  }

  claim if result is some(run) and since is some(swap) { run.ended > swap }

  if not (0 <= first < end <= history.size) { return none }
  clear = history[end - 1].runs.last_where(
    run => (if since is some(swap) { run.ended > swap })
      and (run.at_most_mah * 100 < kit.usable_mah * 70
        or run.at_least_mah * 100 >= kit.usable_mah * 70)
  )
  if clear is some(run) { some(run) } else { last_clear_run(kit, history, first, end - 1, since) }
}

spec fn Diagnosis.rests_on(self, kit: Kit, log: [Reading]) -> Bool {
  (if @blames_charging {
    any day in @days { went_dark_after(:weak, kit, log, day.number) }
  })
    and (if @blames_load {
      any day in @days { went_dark_after(:heavy, kit, log, day.number) }
    })
    and (if @blames_battery {
      any day in @days { evidence.went_dark(kit, log, day.number) }
    })
    and (if @run is some(run) {
      any day in @days { run.ended / 86_400 == day.number }
    })
}

// The log shows a dark evening on this day, and the fault on it or one of the two before, with no
// full charge on a day since.
spec fn went_dark_after(fault: Fault, kit: Kit, log: [Reading], dark: Int) -> Bool {
  opaque
  evidence.went_dark(kit, log, dark) and any number in dark - 2..dark + 1 {
    (every later in number + 1..dark + 1 { not days.has_full(kit, log, later, log.size) })
      and match fault {
        :weak => evidence.fell_short(kit, log, number)
        :heavy => evidence.used_too_much(kit, log, number)
      }
  }
}

// ## Rule 9, for claims

// On these days, the battery that's being judged was at cutoff or lower.
spec fn shows_low_battery(kit: Kit, log: [Reading], period: Period?, covered: [Day]) -> Bool {
  any reading in log {
    is_from(reading, covered)
      and reading.battery_mv <= kit.cutoff_mv
      and if kit.swapped is some(swap) {
        reading.time > swap or (period is some(wanted) and wanted.last < swap / 86_400)
      }
  }
}

// On these days, the battery got as low as cutoff, and yet the load was never seen to be off.
spec fn could_hide_cutoffs(kit: Kit, log: [Reading], covered: [Day]) -> Bool {
  (any reading in log {
    is_from(reading, covered) and reading.battery_mv <= kit.cutoff_mv
  })
    and every reading in log {
      if is_from(reading, covered) { reading.load_ma > kit.idle_ma }
    }
}

spec fn is_least_load(least: Int, log: [Reading], covered: [Day]) -> Bool {
  (any reading in log { is_from(reading, covered) and reading.load_ma == least })
    and every reading in log {
      if is_from(reading, covered) { reading.load_ma >= least }
    }
}

spec fn is_from(reading: Reading, covered: [Day]) -> Bool {
  covered.size > 0
    and covered[0].number <= reading.time / 86_400 <= covered[covered.size - 1].number
}

// ## Rule 10, for claims

spec fn Comparison.compares(
  self,
  kit: Kit,
  history: [Day],
  first: Int,
  end: Int,
  neighbors: Neighbors,
) -> Bool {
  0 <= first <= end <= history.size
    and @weather_count
      == history[first..end].count(day => weather.cause_by_rule(kit, day, neighbors) == :weather)
    and @unchecked_count
      == history[first..end].count(day => weather.cause_by_rule(kit, day, neighbors) == :unchecked)
    and @dark_after_weather == count_dark_after_weather(kit, history, first, end, neighbors)
}

spec fn count_dark_after_weather(
  kit: Kit,
  history: [Day],
  first: Int,
  end: Int,
  neighbors: Neighbors,
) -> Int {
  range_list(first, end).count(at => is_dark_after_weather(kit, history, at, neighbors))
}

spec fn is_dark_after_weather(kit: Kit, history: [Day], dark: Int, neighbors: Neighbors) -> Bool {
  opaque
  is_dark_after(:weak, kit, history, dark) and every at in 0..dark + 1 {
    if leads_up_to(history, at, dark) and evidence.is_weak(kit, history[at]) {
      weather.cause_by_rule(kit, history[at], neighbors) == :weather
    }
  }
}

pub spec fn went_dark_after_cloud(day: Day, neighbors: Neighbors) -> Bool {
  evidence.is_dark(day)
    and any number in day.number - 2..day.number + 1 { weather.saw_cloud(neighbors, number) }
}
