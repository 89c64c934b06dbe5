import ./fixtures { log_of, new_year, Stretch, usual_kit }
import ./readings { Reading }

fn idle(minutes: Int) -> Stretch { :steady(minutes, 12_400, 0, 0) }
fn sun(minutes: Int, panel_ma: Int) -> Stretch { :steady(minutes, 13_000, panel_ma, 0) }
fn lamps(minutes: Int, load_ma: Int) -> Stretch { :steady(minutes, 12_200, 0, load_ma) }
fn fading(load_ma: Int) -> Stretch { :steady(5, 11_550, 0, load_ma) }
fn resting(minutes: Int) -> Stretch { :steady(minutes, 11_900, 0, 0) }

fn first_day(log: [Reading]) -> Day { days.summarize(usual_kit, log)[0] }

// The stretches begin at 09:00, and the rest of the day is idle.
fn charging_with(stretches: List<Stretch>) -> Charging {
  charging(usual_kit, first_day(log_of([idle(540)] + stretches + [idle(900)])))
}

// The stretches begin at 18:00.
fn evening_of(stretches: List<Stretch>) -> Day { first_day(log_of([idle(1_080)] + stretches)) }

fn use_with(stretches: List<Stretch>) -> Use { use(usual_kit, evening_of(stretches)) }

test "charging is weak when it brings in less than a day's use" {
  expect charging_with([sun(360, 1_500)]) is :enough
  expect charging_with([sun(360, 1_499)]) is :weak
  expect charging_with([]) is :weak
}

test "a panel isn't blamed when the battery won't take more" {
  expect charging_with([:steady(60, 14_200, 300, 0)]) is :enough
  expect charging_with([:steady(360, 13_600, 300, 0)]) is :unknown
}

test "a gap counts as full sun, and a long one leaves the day unknown" {
  expect charging_with([sun(180, 1_000), :silent(60), sun(180, 1_000)]) is :weak
  expect charging_with([sun(180, 1_100), :silent(60), sun(180, 1_100)]) is :unknown
  expect charging_with([:silent(115)]) is :weak
  expect charging_with([:silent(120)]) is :unknown
  expect charging(usual_kit, first_day(log_of([:silent(720), idle(900)]))) is :unknown
  expect charging(usual_kit, first_day(log_of([idle(720)]))) is :unknown
}

type Slot = Int where 0 <= it <= 288

test "no readings that go missing make a sunny day look weak" (holes: List<(Slot, Slot)>) {
  var log = log_of([idle(600), sun(195, 2_800), idle(900)])  // This is only just enough.
  expect charging(usual_kit, first_day(log)) is :enough

  // Each hole is long enough to be a gap.
  for (slot, length) in holes {
    from = new_year + slot * 300
    log.retain(reading => not (from <= reading.time < from + (3 + length % 40) * 300))
  }

  expect days.summarize(usual_kit, log).all(day => charging(usual_kit, day) is not :weak)
}

type Finish = Int where 7 <= it <= 12  // Readings at the full voltage. Seven span half an hour.
type Near = Int where -6 <= it <= 12
type Lost = Int where 3 <= it <= 8

// The battery is small, so it fills on much less than a day's use.
test "no gaps make a day that filled look weak, while any reading of its finish is left" (
  finish: Finish,
  holes: List<(Near, Lost)>,
) {
  var log = log_of([idle(600), sun(60, 1_000), :steady(finish * 5, 14_100, 200, 0), idle(900)])
  expect charging(usual_kit, first_day(log)) is :enough

  for (slot, lost) in holes {
    from = new_year + 11 * 3_600 + slot * 300
    log.retain(reading => not (from <= reading.time < from + lost * 300))
    if log.any(reading => reading.battery_mv == 14_100) {
      expect charging(usual_kit, first_day(log)) is not :weak
    }
  }
}

test "use is heavy over the daily amount, or at a fast pace that a cutoff ends" {
  expect use_with([lamps(240, 2_250), idle(125)]) is :normal
  expect use_with([lamps(240, 2_251), idle(125)]) is :heavy
  expect use_with([lamps(240, 2_250), idle(60)]) is :unknown
  expect use_with([lamps(60, 5_000), idle(305)]) is :normal
  expect use_with([lamps(55, 3_001), fading(3_001), resting(305)]) is :heavy
  expect use_with([lamps(55, 3_000), fading(3_000), resting(305)]) is :normal
  expect use_with([fading(5_000), resting(360)]) is :normal
}

test "an evening is dark from a cutoff, and not from bedtime" {
  cut = evening_of([lamps(85, 2_000), fading(2_000), resting(300)])
  expect evening(cut) is :dark
  expect cut.tally.evening_dark == 210 * 60 and cut.tally.dark_from == 19 * 3_600 + 30 * 60

  expect evening(evening_of([lamps(90, 2_000), resting(300)])) is :lit
  expect evening(evening_of([lamps(295, 2_000), fading(2_000), resting(60)])) is :lit
  expect evening(evening_of([lamps(90, 2_000), :silent(60), resting(300)])) is :unknown
  expect evening(evening_of([idle(360)])) is :unknown
}

test "a cutoff darkens the evening, even if the voltage springs back or the log stops" {
  rebound: Stretch = :steady(305, 12_600, 0, 0)
  after: List<Stretch> = each([rebound], [resting(5)], [resting(5), :silent(300), resting(5)])
  load_ma = each(2_000, 7_000)  // The second may be sag.
  day = evening_of([lamps(55, load_ma), fading(load_ma)] + after)
  expect evening(day) is :dark
  expect day.tally.dark_from == 19 * 3_600 and day.tally.evening_dark == 0
  expect (use(usual_kit, day) is :heavy) == (load_ma == 7_000)
}

test "an evening that was cut off in the afternoon is dark from its start" {
  afternoon = log_of([
    idle(1_000),
    :steady(5, 11_500, 0, 2_000),
    :steady(10, 11_900, 0, 0),
    :silent(55),
    resting(5),
    :silent(10),
    resting(360),
  ])
  expect first_day(afternoon).tally.dark_from == 18 * 3_600
}

test "a cutoff lasts until the battery recovers, and missing time isn't counted as dark" {
  log = log_of([fading(2_000), resting(1_135), :silent(55), resting(965), sun(60, 900), idle(660)])
  [first, second] = days.summarize(usual_kit, log)[..] else panic("there are two days")
  expect first.tally.evening_dark == 240 * 60 and first.tally.dark_from == 18 * 3_600
  expect evening(second) is :unknown
}

// The load is cut off at 20:00. Then the next evening's lamps go on at 18:30, and stay on.
fn evening_after_a_cutoff(until_18: List<Stretch>) -> Evening {
  cut = [idle(1_195), fading(2_000), resting(240)]
  log = log_of(cut + until_18 + [idle(30), lamps(120, 2_000), idle(215)])
  evening(days.summarize(usual_kit, log)[1])
}

test "a cutoff doesn't outlast a missing day, whose sun may have ended it" {
  expect evening_after_a_cutoff([resting(600), sun(420, 2_000), idle(60)]) is :lit
  expect evening_after_a_cutoff([:silent(1_080)]) is :lit
  expect evening_after_a_cutoff([resting(600), :silent(120), idle(360)]) is :lit

  // It does outlast a shorter gap, or one that's mostly at night.
  expect evening_after_a_cutoff([resting(600), :silent(115), idle(365)]) is :dark
  expect evening_after_a_cutoff([:silent(420), resting(660)]) is :dark
  expect evening_after_a_cutoff([:silent(425), resting(655)]) is :lit
}

type Lamps = unused | lit | cut

// The logger may miss a little over two hours from 10:00, and some slots before and after those.
data HomeDay { has_sun: Bool, lamps: Lamps, hole: (Slot, Slot)? }
type HomeDays = List<HomeDay> where it.size <= 6

fn HomeDay.stretches(self) -> List<Stretch> {
  noon = if @has_sun { sun(120, 2_000) } else { resting(120) }
  after_dusk = match @lamps {
    :unused => resting(5)
    :lit => lamps(5, 2_000)
    :cut => fading(2_000)
  }

  [resting(600), noon, resting(390), after_dusk, resting(325)]
}

fn dark_days(log: [Reading]) -> List<Int> {
  days.summarize(usual_kit, log).filter(day => evening(day) is :dark).map(day => day.number)
}

test "a long gap in the daylight never makes an evening dark" (home_days: HomeDays) {
  whole = log_of(home_days.flat_map(day => day.stretches()))
  var log = copy whole
  for number, day in home_days {
    (before, after) = day.hole else continue
    ten = new_year + number * 86_400 + 10 * 3_600
    log.retain(reading => not (-before * 300 <= reading.time - ten <= 7_200 + after * 300))
  }

  really_dark = dark_days(whole)
  expect dark_days(log).all(number => really_dark.has(number))
}
