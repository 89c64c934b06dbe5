// Says whether a period's dark evenings point to the panel, the weather, the battery or the load.
import ./battery
import ./blame { Blame, blame_rests_on_the_log, weigh }
import ./calendar { Period }
import ./comparison { compare, Comparison, went_dark_after_cloud }
import ./days { Day }
import ./evidence
import ./kit { Kit }
import ./low_battery
import ./measures
import ./readings { Reading }
import ./scope { are_dates_of, Scope }
import ./verdict { Culprits, Verdict }
import ./weather { Neighbors }

pub data Diagnosis {
  days: List<Day>,
  dates: Period?,  // The first and last of those, if there are any.
  blame: Blame,
  low: low_battery.Signs,
  comparison: Comparison?,  // Only for a kit in a village.
}

pub fn diagnose(
  kit: Kit,
  log: [Reading],
  period: Period?,
  neighbors: Neighbors? = none,
) -> Diagnosis {
  proved require every reading in log { measures.is_believed(kit, reading) }

  // **Rule 1.** The run that's reported is in the log, and the battery isn't blamed without one.
  claim if result.blame.run is some(run) { battery.was_observed(kit, log, run) }
  claim if result.blame.on_battery {
    result.blame.run is some(run) and run.at_most_mah * 100 < kit.usable_mah * 70
  }

  // The old battery is only reported for dates that end before the swap's day, so the crew isn't
  // sent back to replace it again.
  claim if result.blame.run is some(run) and kit.swapped is some(swap) {
    min(run.started, run.ended) > swap or (period is some(wanted) and wanted.last < swap / 86_400)
  }

  // **Rule 6.** The counts and the blame are those of the period's days and their lead-ups.
  spec every_day = days.summarize(kit, log)
  spec covered = Scope(every_day, period, kit.swapped)
  claim result.days == every_day[covered.first..covered.end]
  claim result.blame.weighs(kit, every_day, covered)

  // Nothing is blamed unless the log itself shows a dark evening in the period, and evidence
  // from that time.
  claim result.blame.rests_on(kit, log, result.days)
  claim if period is some(wanted) {
    every day in result.days { wanted.first <= day.number <= wanted.last }
  }

  claim are_dates_of(result.dates, result.days)

  // **Rule 9.** A kit isn't cleared if its battery ran low, or by a log that couldn't have shown
  // its cutoffs. Otherwise, lit evenings do clear it.
  claim (result.verdict() is :cleared)
    == (result.blame.dark_count == 0
      and (any day in result.days { evidence.is_lit(day) })
      and not low_battery.runs_low(kit, log, result.dates, covered.old_battery_until)
      and not low_battery.could_hide_cutoffs(kit, log, result.dates))
  claim (result.low.least_load_ma is not none)
    == low_battery.could_hide_cutoffs(kit, log, result.dates)
  claim if result.low.least_load_ma is some(least) {
    low_battery.is_least_load(least, log, result.dates)
  }

  // **Rule 10.** The weather is blamed only if the neighbors saw cloud before a dark evening.
  claim match neighbors {
    some(others) => result.comparison is some(found)
      and found.compares(kit, every_day, covered.first, covered.end, others)
    none => result.comparison is none
  }

  claim if result.blames_weather() {
    neighbors is some(others) and any day in result.days { went_dark_after_cloud(day, others) }
  }

  history = days.summarize(kit, log)
  scope = Scope(history, period, kit.swapped)
  blame = weigh(kit, history, scope)
  proof blame_rests_on_the_log(kit, log, history, scope, blame)
  prove if blame.run is some(run) and scope.old_battery_until is some(swap) {
    run.started > swap
  } by {
    if blame.run is some(run) { battery.is_on_one_battery(kit, log, run) }
  }

  Diagnosis {
    days: history[scope.first..scope.end],
    dates: scope.dates,
    blame,
    low: low_battery.search(kit, log, scope),
    comparison: neighbors.map(others => compare(kit, history, scope.first, scope.end, others)),
  }
}

pub fn Diagnosis.blames_weather(self) -> Bool {
  claim result
    == (@blame.on_charging
      and (@comparison?.dark_after_weather else 0) > @blame.dark_after_weak / 2)

  @blame.on_charging
    and @comparison is some(found)
    and 2 * found.dark_after_weather > @blame.dark_after_weak
}

pub fn Diagnosis.verdict(self) -> Verdict {
  // **Rule 6.** The verdict has all that's blamed, and nothing else.
  claim (result is :blames(_)) == (@blame.on_charging or @blame.on_battery or @blame.on_load)
  claim if result is :blames(culprits) {
    culprits.panel == (@blame.on_charging and not @blames_weather())
      and culprits.weather == @blames_weather()
      and culprits.battery == @blame.on_battery
      and culprits.load == @blame.on_load
  } else {
    (result is :cleared)
      == (@blame.dark_count == 0
        and not @low.ran_low
        and @low.least_load_ma is none
        and any day in @days { evidence.is_lit(day) })
  }

  if @blame.on_charging or @blame.on_battery or @blame.on_load {
    return :blames(Culprits {
      panel: @blame.on_charging and not @blames_weather(),
      weather: @blames_weather(),
      battery: @blame.on_battery,
      load: @blame.on_load,
    })
  }

  was_lit = @days.any(day => evidence.evening(day) is :lit)
  may_have_gone_dark = @blame.dark_count > 0 or @low.ran_low or @low.least_load_ma is not none
  if was_lit and not may_have_gone_dark { :cleared } else { :unknown }
}

// **Rule 11.** Whatever the neighbors show, they can only turn `panel` into `weather`.
pub proof fn a_village_only_excuses_the_panel(
  kit: Kit,
  log: [Reading],
  period: Period?,
  neighbors: Neighbors,
) {
  require readings.in_order(log), every reading in log { measures.is_believed(kit, reading) }

  claim if diagnose(kit, log, period, none) returns alone
      and diagnose(kit, log, period, neighbors) returns joined {
    alone == Diagnosis { ..joined, comparison: none }
      and (joined.verdict() == alone.verdict() or is_excused(alone.verdict(), joined.verdict()))
  }
}

spec fn is_excused(alone: Verdict, joined: Verdict) -> Bool {
  (alone, joined) is (:blames(before), :blames(after))
    and before.panel
    and after.weather
    and (before.battery, before.load) == (after.battery, after.load)
}
