// These tests simulate a house with a known fault, and see whether its log points to that fault.
import ./fixtures { log_of, new_year, Stretch, usual_kit }

data House {
  capacity_mah: Int = 30_000,
  sun_percents: List<Int> = [100],  // For each day. The last one repeats.
  lamps_ma: Int = 2_000,            // From 18:00 to 22:00.
  standby_ma: Int = 0,              // What the controller draws whenever the lamps are off.
  day_count: Int = 30,
}

// The battery starts full, and keeps 85% of the charge that it takes.
fn House.log(self) -> List<Reading> {
  capacity = @capacity_mah * 3_600
  var log = List<Reading>(), stored = capacity, is_cut = false
  for elapsed in 0..@day_count * 86_400 by 300 {
    clock = elapsed % 86_400
    percent = @sun_percents[min(elapsed / 86_400, @sun_percents.size - 1)]
    sun_ma = 2_800 * percent * max(18_000 - (clock - 43_200).abs(), 0) / 1_800_000
    is_full = stored >= capacity and sun_ma > 0
    panel_ma = if is_full { min(sun_ma, 300) } else { sun_ma }

    if stored > capacity / 10 { is_cut = false }
    lamps_ma = if 64_800 <= clock < 79_200 and not is_cut { @lamps_ma } else { 0 }
    load_ma = max(lamps_ma, @standby_ma)
    stored = (stored + (panel_ma * 85 / 100 - load_ma) * 300).clamp(0, capacity)
    if stored == 0 { is_cut = true }

    battery_mv = if is_full {
      14_300
    } else if stored == 0 and load_ma > 0 {
      11_500
    } else if lamps_ma > 0 {
      11_700 + 900 * stored / capacity
    } else {
      if is_cut { 11_900 } else { 12_600 + 500 * stored / capacity }
    }

    log.push(Reading { time: new_year + elapsed, battery_mv, panel_ma, load_ma })
  }

  log
}

fn verdict_on(log: [Reading]) -> Text { diagnose(usual_kit, log, none).verdict().words() }

fn days_of_january(first: Int, last: Int) -> Period {
  Period { first: new_year / 86_400 + first - 1, last: new_year / 86_400 + last - 1 }
}

test "each fault is found, and nothing else is blamed" {
  expect verdict_on(House {}.log()) == "none"
  expect verdict_on(House { sun_percents: [100, 45] }.log()) == "panel"
  expect verdict_on(House { sun_percents: [100, 0] }.log()) == "panel"
  expect verdict_on(House { capacity_mah: 6_000 }.log()) == "battery"
  expect verdict_on(House { lamps_ma: 4_500 }.log()) == "load"
  expect verdict_on(House { capacity_mah: 9_000, lamps_ma: 4_500 }.log()) == "battery,load"
}

test "a worn battery that never fills isn't called worn" {
  expect verdict_on(House { capacity_mah: 12_000, sun_percents: [30] }.log()[288..]) == "panel"
}

test "a fault with no dark evening isn't blamed" {
  expect verdict_on(House { lamps_ma: 2_500 }.log()) == "none"
  expect verdict_on(House { sun_percents: [100, 20, 100] }.log()) == "none"
}

test "one cloudy day doesn't share the blame with heavy use" {
  sun_percents = List.filled(15, 100) + [20, 100]
  expect verdict_on(House { lamps_ma: 4_500, sun_percents }.log()) == "load"
}

test "with the daytime readings missing, dark evenings don't point to the panel" {
  log = House { sun_percents: [30] }.log()
  expect verdict_on(log.filter(reading => reading.time % 86_400 >= 17 * 3_600)) == "unknown"
  expect verdict_on([]) == "unknown" and verdict_on(log[..1]) == "unknown"
}

test "a cutoff before ten missing days doesn't get the load blamed after them" {
  log = log_of([
    :steady(5, 11_500, 0, 2_000),
    :steady(5, 11_900, 0, 0),
    :silent(10 * 1_440 + 1_070),
    :steady(30, 12_500, 0, 0),
    :steady(120, 12_300, 0, 3_200),
    :steady(215, 12_400, 0, 0),
  ])
  found = diagnose(usual_kit, log, none)

  // The battery did run low.
  expect found.blame.dark_count == 0 and found.verdict().words() == "unknown"
  expect diagnose(usual_kit, log, days_of_january(2, 12)).verdict().words() == "none"
}

test "a diagnosis covers the last 30 days, or the period that's asked for" {
  log = House { sun_percents: List.filled(8, 10) + [100], day_count: 45 }.log()
  expect verdict_on(log) == "none" and diagnose(usual_kit, log, none).days.size == 30

  early = diagnose(usual_kit, log, days_of_january(7, 8))
  expect early.verdict().words() == "panel" and early.days.size == 2 and early.blame.dark_count == 2
  expect diagnose(usual_kit, log, each(days_of_january(-9, 0), days_of_january(46, 50))).days == []
}

test "a lead-up is three days long, and stops at a full charge" {
  dull: List<Stretch> = [:steady(1_440, 12_400, 0, 0)]
  bright: List<Stretch> = [:steady(1_440, 12_400, 500, 0)]
  full: List<Stretch> = [:steady(720, 12_400, 0, 0), :steady(720, 14_200, 0, 0)]
  dark: List<Stretch> = [:steady(1_080, 12_400, 600, 0), :steady(360, 11_500, 0, 0)]
  expect verdict_on(log_of(dull + bright + dark)) == "panel"
  expect verdict_on(log_of(dull + bright + bright + dark)) == "unknown"
  expect verdict_on(log_of(dull + full + dark)) == "unknown"
}

// The battery fills in 35 minutes, goes through these stretches, and is cut off 10 minutes later.
fn run_of(stretches: List<Stretch>) -> List<Stretch> {
  [:steady(35, 14_200, 500, 0)]
    + stretches
    + [:steady(5, 11_500, 0, 6_000), :steady(5, 11_900, 0, 0)]
}

fn draining(minutes: Int) -> Stretch { :steady(minutes, 12_200, 0, 6_000) }

test "an unclear run doesn't hide a clear one from earlier in its day" {
  worn = run_of([draining(60)])
  sound = run_of([draining(240)])
  unclear = run_of([draining(120), :steady(240, 12_800, 2_800, 0), draining(120)])
  off: List<Stretch> = [:steady(1_335, 11_900, 0, 0)]
  expect diagnose(usual_kit, log_of(worn + unclear + off), none).blame.on_battery
  expect healths_in(log_of(worn + unclear + off)) == [:worn, :unclear]

  // The battery is replaced on the second morning.
  replaced = diagnose(usual_kit, log_of(worn + off + sound + unclear + off), none)
  expect not replaced.blame.on_battery and replaced.blame.run?.health(usual_kit) is some(:sound)
}

fn healths_in(log: [Reading]) -> List<battery.Health> {
  days.summarize(usual_kit, log).flat_map(day => day.runs.map(run => run.health(usual_kit)))
}

type Percent = Int where 0 <= it <= 100
type Lamps = Int where 0 <= it <= 12_000

test "a good battery is never called worn, whatever the weather, load and gaps" (
  sun_percents: List<Percent>,
  lamps_ma: Lamps,
  missing_hours: List<u8>,
) {
  house = House { capacity_mah: 21_000, sun_percents: sun_percents + [40], lamps_ma, day_count: 10 }
  log = house.log().filter(reading => not missing_hours.has(u8((reading.time - new_year) / 3_600)))
  expect not healths_in(log).has(:worn)
}

test "a worn battery is never called sound, whatever the weather, load and gaps" (
  sun_percents: List<Percent>,
  lamps_ma: Lamps,
  missing_hours: List<u8>,
) {
  house = House { capacity_mah: 20_000, sun_percents: sun_percents + [40], lamps_ma, day_count: 10 }
  log = house.log().filter(reading => not missing_hours.has(u8((reading.time - new_year) / 3_600)))
  expect not healths_in(log).has(:sound)
}

type Standby = Int where 0 <= it <= 1_000
type Worn = Int where 1_000 <= it <= 7_000  // An evening's light takes 8 Ah.

test "a home that goes dark is never cleared, whatever its controller draws" (
  standby_ma: Standby,
  capacity_mah: Worn,
  sun_percents: List<Percent>,
) {
  house = House { capacity_mah, standby_ma, sun_percents: [100] + sun_percents, day_count: 4 }
  expect verdict_on(house.log()) != "none"
}

// Its battery is new on the first day, and worn from then on.
test "a home that goes dark is never cleared, though its logger dies with its lights" (
  capacity_mah: Worn,
  sun_percents: List<Percent>,
) {
  worn = House { capacity_mah, sun_percents: [100, 100] + sun_percents, day_count: 4 }.log()
  var log = House { day_count: 1 }.log(), is_dead = false
  for reading in worn[288..] {
    if reading.panel_ma > 0 { is_dead = false }
    if not is_dead { log.push(reading) }
    if reading.battery_mv == 11_500 { is_dead = true }
  }

  expect verdict_on(log[..288]) == "none" and verdict_on(log) != "none"
}

test "with idle_a at the standby draw, the same evenings are dark as with no draw" (
  standby_ma: Standby,
  capacity_mah: Worn,
  sun_percents: List<Percent>,
) {
  plain = House { capacity_mah, sun_percents: [100] + sun_percents, day_count: 4 }.log()
  drawing = plain.map(reading => Reading { ..reading, load_ma: max(reading.load_ma, standby_ma) })
  found = diagnose(Kit { ..usual_kit, idle_ma: standby_ma }, drawing, none)
  expect evenings_in(found) == evenings_in(diagnose(usual_kit, plain, none))
  expect found.blame.on_battery and found.low.least_load_ma is none
}

fn evenings_in(found: Diagnosis) -> List<(evidence.Evening, Int?, Int, Int)> {
  found.days.map(day => {
    (evidence.evening(day), day.tally.dark_from, day.tally.evening_dark, day.tally.evening_load)
  })
}

// Each day's lights stay on all evening. The load at midnight is the day's lowest.
fn least_load_in(period: Period?, home_days: [(Int, Int)]) -> Int? {
  log = log_of(home_days.flat_map(((battery_mv, load_ma)) => {
    [Stretch.steady(5, battery_mv, 0, load_ma), :silent(60), :steady(1_375, 12_400, 0, 2_000)]
  }))

  found = diagnose(usual_kit, log, period)
  was_low = found.days.any(day => home_days[day.number - new_year / 86_400].0 == 11_600)
  expect found.verdict().words() == if was_low { "unknown" } else { "none" }
  found.low.least_load_ma
}

test "only the period's own readings say whether a cutoff could have been seen, even lone ones" {
  home_days = [(12_700, 30), (11_600, 50), (11_601, 31), (12_700, 0)]
  expect least_load_in(days_of_january(2, 2), home_days) == 50
  expect least_load_in(days_of_january(2, 3), home_days) == 31
  expect least_load_in(each(days_of_january(1, 3), days_of_january(2, 4)), home_days) is none
  expect least_load_in(days_of_january(3, 3), home_days) is none

  month = List.filled(29, (12_400, 60))
  expect least_load_in(none, home_days[..2] + month) == 50
  expect least_load_in(none, home_days[..3] + month) is none
}

// The house is in a village with three sound ones, which get this sun.
fn verdict_in_village(house: House, sun_percents: List<Int>) -> Text {
  neighbor = weather.Neighbor("other", usual_kit, House { sun_percents }.log())
  diagnose(usual_kit, house.log(), none, List.filled(3, Frozen.of(neighbor))).verdict().words()
}

test "nine days of fog are blamed on the weather, and don't hide a house's own faults" {
  fog = List.filled(10, 100) + List.filled(9, 20) + [100]
  expect verdict_on(House { sun_percents: fog }.log()) == "panel"
  expect verdict_in_village(House { sun_percents: fog }, fog) == "weather"
  expect verdict_in_village(House { sun_percents: fog.map(sun => sun / 2) }, fog) == "panel"
  expect verdict_in_village(House { sun_percents: fog, capacity_mah: 12_000 }, fog)
    == "weather,battery"
  expect verdict_in_village(House { sun_percents: fog }, [100]) == "panel"
}

test "a few foggy evenings aren't named when the panel wouldn't have been" {
  fog = List.filled(15, 100) + [20, 100]
  expect verdict_in_village(House { lamps_ma: 4_500, sun_percents: fog }, fog) == "load"
}

test "a swap shortens the last 30 days, and never lengthens them or a period that's asked for" {
  log = House { day_count: 45 }.log()
  (swap_day, second, count) =
    each((0, 0, 30), (15, 0, 30), (16, -1, 30), (16, 0, 29), (45, -1, 1), (45, 0, 0))
  kit = Kit { ..usual_kit, swapped: new_year + swap_day * 86_400 + second }
  expect diagnose(kit, log, none).days.size == count
  expect diagnose(kit, log, days_of_january(1, 45)).days.size == 45
}

test "of two runs on the swap's day, only the one that ended after it counts" {
  (worn, sound) = (run_of([draining(60)]), run_of([draining(240)]))
  kit = Kit { ..usual_kit, swapped: new_year + 100 * 60 }  // The second of the first one's cutoff.
  period = each(none, some(days_of_january(1, 1)))
  expect diagnose(kit, log_of(worn), period).blame.run is none
  expect diagnose(kit, log_of(worn + sound), period).blame.run?.at_most_mah == 24_500
  expect diagnose(kit, log_of(worn + worn), period).blame.run?.ended == new_year + 205 * 60
}

test "the old battery's low readings are left out just when its runs are, and least_a keeps them" {
  lit_day: List<Stretch> = [:steady(1_435, 12_400, 0, 2_000)]
  load_ma = each(0, 2_000)
  log = log_of([Stretch.steady(5, 11_600, 0, load_ma)] + lit_day + lit_day)
  kit = Kit { ..usual_kit, swapped: new_year + 86_400 }
  expect diagnose(kit, log, days_of_january(1, 1)).verdict().words() == "unknown"

  across = diagnose(kit, log, days_of_january(1, 2))
  expect (across.verdict().words(), across.low.least_load_ma)
    == if load_ma == 0 { ("none", none) } else { ("unknown", some(2_000)) }
}

type Minute = Int where 0 <= it < 1_440

test "a worn battery that's replaced at any time of day is no longer blamed" (minute: Minute) {
  swap = new_year + 5 * 86_400 + minute * 60
  log = House { capacity_mah: 6_000, day_count: 6 }.log().filter(reading => reading.time <= swap)
    + House { day_count: 19 }.log().filter(reading => reading.time > swap)
  expect verdict_on(log) == "battery"

  found = diagnose(Kit { ..usual_kit, swapped: swap }, log, none)
  expect found.blame.run is none
  expect found.verdict().words() == if found.blame.dark_count == 0 { "none" } else { "unknown" }
}
