// Says whether a period's dark evenings point to the panel, the battery or the load.
import ./battery { Run }
import ./calendar { Period }
import ./days { Day }
import ./evidence
import ./kit { Kit }
import ./readings { Reading }

const usual_day_count = 30
const lead_up_days = 3  // About as long as a battery can cover a shortfall.

pub data Diagnosis {
  days: List<Day>,
  dark_count: Size,
  dark_after_weak: Size,   // Dark evenings with weak charging in their lead-up.
  dark_after_heavy: Size,  // Those with heavy use in it.
  run: Run?,               // The last one that showed the battery to be worn or sound.
  blames_panel: Bool,
  blames_battery: Bool,
  blames_load: Bool,
}

// With no period, this covers the log's last 30 days.
pub fn diagnose(kit: Kit, log: [Reading], period: Period?) -> Diagnosis {
  // **Rule 1.** The run that's reported is in the log, and the battery isn't blamed without one.
  claim if result.run is some(run) { battery.was_observed(kit, log, run) }
  claim if result.blames_battery {
    result.run is some(run) and run.at_most_mah * 100 < kit.usable_mah * 70
  }

  all = days.summarize(kit, log)
  (first, end) = match period {
    some(wanted) =>
      (all.count(day => day.number < wanted.first), all.count(day => day.number <= wanted.last))
    none => (max(all.size - usual_day_count, 0), all.size)
  }

  weigh(kit, all[..end], first)
}

// Covers the days from position `first` on. The earlier ones can be in an evening's lead-up.
fn weigh(kit: Kit, history: [Day], first: Size) -> Diagnosis {
  claim if result.run is some(run) {
    any day in history { day.runs.has(run) }
  }

  // **Rule 6.** Nothing is blamed without a dark evening, and evidence against it.
  claim if result.blames_panel or result.blames_battery or result.blames_load {
    any at in first..history.size { history[at].tally.evening_dark > 0 }
  }

  claim if result.blames_panel {
    any day in history { evidence.charging(kit, day) is :weak }
  }

  claim if result.blames_load {
    any day in history { evidence.use(kit, day) is :heavy }
  }

  claim if result.blames_battery { result.run is some(run) and run.health(kit) is :worn }

  var dark_count = 0, dark_after_weak = 0, dark_after_heavy = 0
  var run: Run? = none
  for at in first..history.size {
    if history[at].runs.last_where(ended => ended.health(kit) is not :unclear) is some(clear) {
      run = clear
    }

    if evidence.evening(history[at]) is not :dark { continue }

    dark_count += 1
    lead_up = history[lead_up_start(history, at)..at + 1]
    if lead_up.any(day => evidence.charging(kit, day) is :weak) { dark_after_weak += 1 }
    if lead_up.any(day => evidence.use(kit, day) is :heavy) { dark_after_heavy += 1 }
  }

  Diagnosis {
    days: history[first..],
    dark_count,
    dark_after_weak,
    dark_after_heavy,
    run,
    blames_panel: is_a_pattern(dark_after_weak, dark_count),
    blames_battery: dark_count > 0 and run?.health(kit) is some(:worn),
    blames_load: is_a_pattern(dark_after_heavy, dark_count),
  }
}

// A full charge makes up for whatever came before it.
fn lead_up_start(history: [Day], dark: Size) -> Size {
  var start = dark
  while start > 0 and dark - start + 1 < lead_up_days and not history[start].was_full { start -= 1 }
  start
}

// Every home has the odd cloudy day or long night, so a cause has to fit half of the dark evenings.
fn is_a_pattern(count: Size, dark_count: Size) -> Bool { count > 0 and 2 * count >= dark_count }

// The causes, or "none" if the lights were seen to stay on, or else "unknown".
pub fn Diagnosis.verdict(self) -> Text {
  var causes = List<Text>()
  if @blames_panel { causes.push("panel") }
  if @blames_battery { causes.push("battery") }
  if @blames_load { causes.push("load") }
  if not causes.is_empty() { return causes.join(",") }

  was_lit = @days.any(day => evidence.evening(day) is :lit)
  if @dark_count == 0 and was_lit { "none" } else { "unknown" }
}
