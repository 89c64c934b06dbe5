// Says whether a period's dark evenings point to the panel, the weather, the battery or the load.
part proofs/diagnosis

import ./battery { Run }
import ./calendar { Period, Second }
import ./days { Day }
import ./evidence
import ./kit { Kit }
import ./low_battery
import ./measures
import ./readings { Reading }
import ./scope { are_dates_of, Scope }
import ./verdict { Culprits, Verdict }
import ./weather { Neighbors }

const lead_up_days = 3  // About as long as a battery can cover a shortfall.

pub data Diagnosis {
  days: List<Day>,
  dates: Period?,  // The first and last of those, if there are any.
  dark_count: Size,
  dark_after_weak: Size,   // Dark evenings with weak charging in their lead-up.
  dark_after_heavy: Size,  // Those with heavy use in it.
  run: Run?,               // The last one that showed the battery to be worn or sound.
  blames_charging: Bool,   // That's the panel, unless the weather explains it.
  blames_battery: Bool,
  blames_load: Bool,
  low: low_battery.Signs = low_battery.Signs { ran_low: false, least_load_ma: none },
  comparison: Comparison? = none,  // Only for a kit in a village.
}

// What the neighbors showed about the kit's weak days.
pub data Comparison {
  weather_count: Size,
  unchecked_count: Size,
  dark_after_weather: Size,  // Those of `dark_after_weak` whose weak days were all the weather's.
}

pub fn diagnose(
  kit: Kit,
  log: [Reading],
  period: Period?,
  neighbors: Neighbors? = none,
) -> Diagnosis {
  proved require every reading in log { measures.is_believed(kit, reading) }

  // **Rule 1.** The run that's reported is in the log, and the battery isn't blamed without one.
  claim if result.run is some(run) { battery.was_observed(kit, log, run) }
  claim if result.blames_battery {
    result.run is some(run) and run.at_most_mah * 100 < kit.usable_mah * 70
  }

  // The old battery is only reported for dates that end before the swap's day, so the crew isn't
  // sent back to replace it again.
  claim if result.run is some(run) and kit.swapped is some(swap) {
    min(run.started, run.ended) > swap or (period is some(wanted) and wanted.last < swap / 86_400)
  }

  // **Rule 6.** The counts and the blame are those of the period's days and their lead-ups.
  spec every_day = days.summarize(kit, log)
  spec covered = Scope(every_day, period, kit.swapped)
  claim result.weighs(kit, every_day, covered)

  // Nothing is blamed unless the log itself shows a dark evening in the period, and evidence
  // from that time.
  claim result.rests_on(kit, log)
  claim if period is some(wanted) {
    every day in result.days { wanted.first <= day.number <= wanted.last }
  }

  claim are_dates_of(result.dates, result.days)

  // **Rule 9.** A kit isn't cleared if its battery ran low, or by a log that couldn't have shown
  // its cutoffs. Otherwise, lit evenings do clear it.
  claim (result.verdict() is :cleared)
    == (result.dark_count == 0
      and (any day in result.days { evidence.is_lit(day) })
      and not low_battery.runs_low(kit, log, result.dates, covered.old_battery_until)
      and not low_battery.could_hide_cutoffs(kit, log, result.dates))
  claim (result.low.least_load_ma is not none)
    == low_battery.could_hide_cutoffs(kit, log, result.dates)
  claim if result.low.least_load_ma is some(least) {
    low_battery.is_least_load(least, log, result.dates)
  }

  // **Rule 10.** The weather is blamed only if the neighbors saw cloud before a dark evening.
  claim match neighbors {
    some(others) => result.comparison is some(found)
      and found.compares(kit, every_day, covered.first, covered.end, others)
    none => result.comparison is none
  }

  claim if result.blames_weather() {
    neighbors is some(others) and any day in result.days { went_dark_after_cloud(day, others) }
  }

  history = days.summarize(kit, log)
  scope = Scope(history, period, kit.swapped)
  found = weigh(kit, history, scope)
  proof blame_rests_on_the_log(kit, log, history, scope, found)
  prove if found.run is some(run) and scope.old_battery_until is some(swap) {
    run.started > swap
  } by {
    if found.run is some(run) { battery.is_on_one_battery(kit, log, run) }
  }

  Diagnosis {
    ..found,
    low: low_battery.search(kit, log, scope),
    comparison: neighbors.map(others => compare(kit, history, scope.first, scope.end, others)),
  }
}

// Days before the scope can still be in an evening's lead-up.
fn weigh(kit: Kit, history: [Day], scope: Scope) -> Diagnosis {
  proved require scope.first <= scope.end <= history.size
  claim result.weighs(kit, history, scope)

  (first, end) = (scope.first, scope.end)
  var dark_count = 0, dark_after_weak = 0, dark_after_heavy = 0
  var run: Run? = none
  for at in first..end {
    invariant dark_count == count_dark(history, first, at)
    invariant dark_after_weak == count_dark_after(:weak, kit, history, first, at)
    invariant dark_after_heavy == count_dark_after(:heavy, kit, history, first, at)
    invariant run == last_clear_run(kit, history, first, at, scope.old_battery_until)

    last_clear = history[at].runs.last_where(
      each => scope.judges(each.ended) and each.health(kit) is not :unclear
    )
    if last_clear is some(clear) { run = clear }

    if evidence.evening(history[at]) is not :dark { continue }

    dark_count += 1
    lead_up = history[lead_up_start(history, at)..at + 1]
    if lead_up.any(day => evidence.charging(kit, day) is :weak) { dark_after_weak += 1 }
    if lead_up.any(day => evidence.use(kit, day) is :heavy) { dark_after_heavy += 1 }
  }

  Diagnosis {
    days: history[first..end],
    dates: scope.dates,
    dark_count,
    dark_after_weak,
    dark_after_heavy,
    run,
    blames_charging: is_a_pattern(dark_after_weak, dark_count),
    blames_battery: dark_count > 0 and run?.health(kit) is some(:worn),
    blames_load: is_a_pattern(dark_after_heavy, dark_count),
  }
}

// Covers the same days as `weigh`.
fn compare(kit: Kit, history: [Day], first: Size, end: Size, neighbors: Neighbors) -> Comparison {
  proved require first <= end <= history.size
  proved require every at in 0..history.size { history[at].number == history[0].number + at }
  claim result.compares(kit, history, first, end, neighbors)
  claim if result.dark_after_weather > 0 {
    any day in history[first..end] { went_dark_after_cloud(day, neighbors) }
  }

  causes = history.map(day => weather.cause(kit, day, neighbors))
  var dark_after_weather = 0
  for at in first..end {
    invariant dark_after_weather == count_dark_after_weather(kit, history, first, at, neighbors)
    invariant if dark_after_weather > 0 {
      any dark in first..at { went_dark_after_cloud(history[dark], neighbors) }
    }

    if evidence.evening(history[at]) is not :dark { continue }

    lead_up = causes[lead_up_start(history, at)..at + 1]
    if lead_up.has(:weather) and lead_up.all(cause => cause is none | some(:weather)) {
      dark_after_weather += 1
    }
  }

  Comparison {
    weather_count: causes[first..end].count(cause => cause == :weather),
    unchecked_count: causes[first..end].count(cause => cause == :unchecked),
    dark_after_weather,
  }
}

// A full charge makes up for whatever came before it.
fn lead_up_start(history: [Day], dark: Size) -> Size {
  proved require dark < history.size
  claim result <= dark
    and every at in 0..dark + 1 { (result <= at) == leads_up_to(history, at, dark) }

  var start = dark
  while start > 0 and dark - start + 1 < lead_up_days and not history[start].was_full { start -= 1 }
  start
}

// Every home has the odd cloudy day or long night, so a cause has to fit half of the dark evenings.
fn is_a_pattern(count: Size, dark_count: Size) -> Bool { count > 0 and 2 * count >= dark_count }

pub fn Diagnosis.blames_weather(self) -> Bool {
  claim result
    == (@blames_charging and (@comparison?.dark_after_weather else 0) > @dark_after_weak / 2)

  @blames_charging
    and @comparison is some(found)
    and 2 * found.dark_after_weather > @dark_after_weak
}

// **Rule 11.** Whatever the neighbors show, they can only turn `panel` into `weather`.
pub proof fn a_village_only_excuses_the_panel(
  kit: Kit,
  log: [Reading],
  period: Period?,
  neighbors: Neighbors,
) {
  require readings.in_order(log), every reading in log { measures.is_believed(kit, reading) }

  claim if diagnose(kit, log, period, none) returns alone
      and diagnose(kit, log, period, neighbors) returns joined {
    alone == Diagnosis { ..joined, comparison: none }
      and (joined.verdict() == alone.verdict() or is_excused(alone.verdict(), joined.verdict()))
  }
}

spec fn is_excused(alone: Verdict, joined: Verdict) -> Bool {
  (alone, joined) is (:blames(before), :blames(after))
    and before.panel
    and after.weather
    and (before.battery, before.load) == (after.battery, after.load)
}

pub fn Diagnosis.verdict(self) -> Verdict {
  // **Rule 6.** The verdict has all that's blamed, and nothing else.
  claim (result is :blames(_)) == (@blames_charging or @blames_battery or @blames_load)
  claim if result is :blames(culprits) {
    culprits.panel == (@blames_charging and not @blames_weather())
      and culprits.weather == @blames_weather()
      and culprits.battery == @blames_battery
      and culprits.load == @blames_load
  } else {
    (result is :cleared)
      == (@dark_count == 0
        and not @low.ran_low
        and @low.least_load_ma is none
        and any day in @days { evidence.is_lit(day) })
  }

  if @blames_charging or @blames_battery or @blames_load {
    return :blames(Culprits {
      panel: @blames_charging and not @blames_weather(),
      weather: @blames_weather(),
      battery: @blames_battery,
      load: @blames_load,
    })
  }

  was_lit = @days.any(day => evidence.evening(day) is :lit)
  may_have_gone_dark = @dark_count > 0 or @low.ran_low or @low.least_load_ma is not none
  if was_lit and not may_have_gone_dark { :cleared } else { :unknown }
}

// ## Rule 6, for claims

type Fault = weak | heavy

spec fn Diagnosis.weighs(self, kit: Kit, history: [Day], scope: Scope) -> Bool {
  (first, end) = (scope.first, scope.end)
  0 <= first <= end <= history.size
    and @days == history[first..end]
    and @dark_count == count_dark(history, first, end)
    and @dark_after_weak == count_dark_after(:weak, kit, history, first, end)
    and @dark_after_heavy == count_dark_after(:heavy, kit, history, first, end)
    and @run == last_clear_run(kit, history, first, end, scope.old_battery_until)
    and @blames_charging == (0 < @dark_count <= 2 * @dark_after_weak)
    and @blames_load == (0 < @dark_count <= 2 * @dark_after_heavy)
    and @blames_battery
      == (@dark_count > 0 and @run is some(run) and run.at_most_mah * 100 < kit.usable_mah * 70)
}

spec fn count_dark(history: [Day], first: Int, end: Int) -> Int {
  range_list(first, end).count(at => history.get(at) is some(day) and evidence.is_dark(day))
}

spec fn count_dark_after(fault: Fault, kit: Kit, history: [Day], first: Int, end: Int) -> Int {
  range_list(first, end).count(at => is_dark_after(fault, kit, history, at))
}

spec fn is_dark_after(fault: Fault, kit: Kit, history: [Day], dark: Int) -> Bool {
  opaque
  0 <= dark < history.size and evidence.is_dark(history[dark]) and any at in 0..dark + 1 {
    leads_up_to(history, at, dark) and match fault {
      :weak => evidence.is_weak(kit, history[at])
      :heavy => evidence.is_heavy(kit, history[at])
    }
  }
}

spec fn leads_up_to(history: [Day], at: Int, dark: Int) -> Bool {
  0 <= at <= dark < history.size
    and dark - at <= 2
    and every later in at + 1..dark + 1 { not history[later].was_full }
}

spec fn last_clear_run(
  kit: Kit,
  history: [Day],
  first: Int,
  end: Int,
  old_battery_until: Second?,
) -> Run? {
  decreases end - first
  claim if result is some(run) {
    0 <= first and end <= history.size and any at in first..end { history[at].runs.has(run) }
  }

  claim if result is some(run) and old_battery_until is some(swap) { run.ended > swap }

  if not (0 <= first < end <= history.size) { return none }
  clear = history[end - 1].runs.last_where(
    run => (if old_battery_until is some(swap) { run.ended > swap })
      and (run.at_most_mah * 100 < kit.usable_mah * 70
        or run.at_least_mah * 100 >= kit.usable_mah * 70)
  )
  if clear is some(run) {
    some(run)
  } else {
    last_clear_run(kit, history, first, end - 1, old_battery_until)
  }
}

spec fn Diagnosis.rests_on(self, kit: Kit, log: [Reading]) -> Bool {
  (if @blames_charging {
    any day in @days { went_dark_after(:weak, kit, log, day.number) }
  })
    and (if @blames_load {
      any day in @days { went_dark_after(:heavy, kit, log, day.number) }
    })
    and (if @blames_battery {
      any day in @days { evidence.went_dark(kit, log, day.number) }
    })
    and (if @run is some(run) {
      any day in @days { run.ended / 86_400 == day.number }
    })
}

// The log shows a dark evening on this day, and the fault on it or one of the two before, with no
// full charge on a day since.
spec fn went_dark_after(fault: Fault, kit: Kit, log: [Reading], dark: Int) -> Bool {
  opaque
  evidence.went_dark(kit, log, dark) and any number in dark - 2..dark + 1 {
    (every later in number + 1..dark + 1 { not days.has_full(kit, log, later, log.size) })
      and match fault {
        :weak => evidence.fell_short(kit, log, number)
        :heavy => evidence.used_too_much(kit, log, number)
      }
  }
}

// ## Rule 10, for claims

spec fn Comparison.compares(
  self,
  kit: Kit,
  history: [Day],
  first: Int,
  end: Int,
  neighbors: Neighbors,
) -> Bool {
  0 <= first <= end <= history.size
    and @weather_count
      == history[first..end].count(day => weather.cause_by_rule(kit, day, neighbors) == :weather)
    and @unchecked_count
      == history[first..end].count(day => weather.cause_by_rule(kit, day, neighbors) == :unchecked)
    and @dark_after_weather == count_dark_after_weather(kit, history, first, end, neighbors)
}

spec fn count_dark_after_weather(
  kit: Kit,
  history: [Day],
  first: Int,
  end: Int,
  neighbors: Neighbors,
) -> Int {
  range_list(first, end).count(at => is_dark_after_weather(kit, history, at, neighbors))
}

spec fn is_dark_after_weather(kit: Kit, history: [Day], dark: Int, neighbors: Neighbors) -> Bool {
  opaque
  is_dark_after(:weak, kit, history, dark) and every at in 0..dark + 1 {
    if leads_up_to(history, at, dark) and evidence.is_weak(kit, history[at]) {
      weather.cause_by_rule(kit, history[at], neighbors) == :weather
    }
  }
}

pub spec fn went_dark_after_cloud(day: Day, neighbors: Neighbors) -> Bool {
  evidence.is_dark(day)
    and any number in day.number - 2..day.number + 1 { weather.saw_cloud(neighbors, number) }
}
