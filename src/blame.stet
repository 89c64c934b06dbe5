// Weighs a period's dark evenings against weak charging, a worn battery and heavy use.
part proofs/blame

import ./battery { Run }
import ./calendar { Second }
import ./days { Day }
import ./evidence
import ./kit { Kit }
import ./readings { Reading }
import ./scope { Scope }

const lead_up_days = 3  // About as long as a battery can cover a shortfall.

pub data Blame {
  dark_count: Size,
  dark_after_weak: Size,   // Dark evenings with weak charging in their lead-up.
  dark_after_heavy: Size,  // Those with heavy use in it.
  run: Run?,               // The last one that showed the battery to be worn or sound.
  on_charging: Bool,       // That's the panel, unless the weather explains it.
  on_battery: Bool,
  on_load: Bool,
}

// Days before the scope can still be in an evening's lead-up.
pub fn weigh(kit: Kit, history: [Day], scope: Scope) -> Blame {
  proved require scope.first <= scope.end <= history.size
  claim result.weighs(kit, history, scope)

  (first, end) = (scope.first, scope.end)
  var dark_count = 0, dark_after_weak = 0, dark_after_heavy = 0
  var run: Run? = none
  for at in first..end {
    invariant dark_count == count_dark(history, first, at)
    invariant dark_after_weak == count_dark_after(:weak, kit, history, first, at)
    invariant dark_after_heavy == count_dark_after(:heavy, kit, history, first, at)
    invariant run == last_clear_run(kit, history, first, at, scope.old_battery_until)

    last_clear = history[at].runs.last_where(
      each => scope.judges(each.ended) and each.health(kit) is not :unclear
    )
    if last_clear is some(clear) { run = clear }

    if evidence.evening(history[at]) is not :dark { continue }

    dark_count += 1
    lead_up = history[lead_up_start(history, at)..at + 1]
    if lead_up.any(day => evidence.charging(kit, day) is :weak) { dark_after_weak += 1 }
    if lead_up.any(day => evidence.use(kit, day) is :heavy) { dark_after_heavy += 1 }
  }

  Blame {
    dark_count,
    dark_after_weak,
    dark_after_heavy,
    run,
    on_charging: is_a_pattern(dark_after_weak, dark_count),
    on_battery: dark_count > 0 and run?.health(kit) is some(:worn),
    on_load: is_a_pattern(dark_after_heavy, dark_count),
  }
}

// A full charge makes up for whatever came before it.
pub fn lead_up_start(history: [Day], dark: Size) -> Size {
  proved require dark < history.size
  claim result <= dark
    and every at in 0..dark + 1 { (result <= at) == leads_up_to(history, at, dark) }

  var start = dark
  while start > 0 and dark - start + 1 < lead_up_days and not history[start].was_full { start -= 1 }
  start
}

// Every home has the odd cloudy day or long night, so a cause has to fit half of the dark evenings.
fn is_a_pattern(count: Size, dark_count: Size) -> Bool { count > 0 and 2 * count >= dark_count }

// ## Rule 6, for claims

pub type Fault = weak | heavy

pub spec fn Blame.weighs(self, kit: Kit, history: [Day], scope: Scope) -> Bool {
  (first, end) = (scope.first, scope.end)
  0 <= first <= end <= history.size
    and @dark_count == count_dark(history, first, end)
    and @dark_after_weak == count_dark_after(:weak, kit, history, first, end)
    and @dark_after_heavy == count_dark_after(:heavy, kit, history, first, end)
    and @run == last_clear_run(kit, history, first, end, scope.old_battery_until)
    and @on_charging == (0 < @dark_count <= 2 * @dark_after_weak)
    and @on_load == (0 < @dark_count <= 2 * @dark_after_heavy)
    and @on_battery
      == (@dark_count > 0 and @run is some(run) and run.at_most_mah * 100 < kit.usable_mah * 70)
}

spec fn count_dark(history: [Day], first: Int, end: Int) -> Int {
  range_list(first, end).count(at => history.get(at) is some(day) and evidence.is_dark(day))
}

spec fn count_dark_after(fault: Fault, kit: Kit, history: [Day], first: Int, end: Int) -> Int {
  range_list(first, end).count(at => is_dark_after(fault, kit, history, at))
}

pub spec fn is_dark_after(fault: Fault, kit: Kit, history: [Day], dark: Int) -> Bool {
  opaque
  0 <= dark < history.size and evidence.is_dark(history[dark]) and any at in 0..dark + 1 {
    leads_up_to(history, at, dark) and match fault {
      :weak => evidence.is_weak(kit, history[at])
      :heavy => evidence.is_heavy(kit, history[at])
    }
  }
}

pub spec fn leads_up_to(history: [Day], at: Int, dark: Int) -> Bool {
  0 <= at <= dark < history.size
    and dark - at <= 2
    and every later in at + 1..dark + 1 { not history[later].was_full }
}

spec fn last_clear_run(
  kit: Kit,
  history: [Day],
  first: Int,
  end: Int,
  old_battery_until: Second?,
) -> Run? {
  decreases end - first
  claim if result is some(run) {
    0 <= first and end <= history.size and any at in first..end { history[at].runs.has(run) }
  }

  claim if result is some(run) and old_battery_until is some(swap) { run.ended > swap }

  if not (0 <= first < end <= history.size) { return none }
  clear = history[end - 1].runs.last_where(
    run => (if old_battery_until is some(swap) { run.ended > swap })
      and (run.at_most_mah * 100 < kit.usable_mah * 70
        or run.at_least_mah * 100 >= kit.usable_mah * 70)
  )
  if clear is some(run) {
    some(run)
  } else {
    last_clear_run(kit, history, first, end - 1, old_battery_until)
  }
}

pub spec fn Blame.rests_on(self, kit: Kit, log: [Reading], covered: [Day]) -> Bool {
  (if @on_charging {
    any day in covered { went_dark_after(:weak, kit, log, day.number) }
  })
    and (if @on_load {
      any day in covered { went_dark_after(:heavy, kit, log, day.number) }
    })
    and (if @on_battery {
      any day in covered { evidence.went_dark(kit, log, day.number) }
    })
    and (if @run is some(run) {
      any day in covered { run.ended / 86_400 == day.number }
    })
}

// The log shows a dark evening on this day, and the fault on it or one of the two before, with no
// full charge on a day since.
spec fn went_dark_after(fault: Fault, kit: Kit, log: [Reading], dark: Int) -> Bool {
  opaque
  evidence.went_dark(kit, log, dark) and any number in dark - 2..dark + 1 {
    (every later in number + 1..dark + 1 { not days.has_full(kit, log, later, log.size) })
      and match fault {
        :weak => evidence.fell_short(kit, log, number)
        :heavy => evidence.used_too_much(kit, log, number)
      }
  }
}
