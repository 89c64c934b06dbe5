import ./fixtures { dull_day, log_of, Stretch, usual_kit }

// The cause of a kit's first day, given its neighbors' logs.
fn cause_among(own: [Reading], others: [List<Stretch>]) -> Cause? {
  neighbors = others.map(other => Frozen.of(Neighbor("other", usual_kit, log_of(other))))
  cause(usual_kit, days.summarize(usual_kit, own)[0], neighbors)
}

test "a kit may lag half of its witnesses, and no more" {
  (alike, better) = (dull_day(600), dull_day(901))
  expect cause_among(log_of(alike), [alike, alike, better, better]) == :weather
  expect cause_among(log_of(alike), [alike, better, better]) == :panel
}

test "a log that begins later, ends earlier, is empty or has a long gap isn't a witness" {
  today = [Stretch.silent(1_440)] + dull_day()
  tomorrow = [Stretch.silent(1_440)] + today
  from_eight: List<Stretch> = [:silent(1_440 + 480), :steady(960, 12_000, 0, 0)]
  absent = each(tomorrow, dull_day(), List<Stretch>(), from_eight)
  expect cause_among(log_of(today), [today, today, absent]) == :unchecked
  expect cause_among(log_of(today), [today, today, absent, dull_day() + dull_day()]) == :weather
}

test "in a day with no sun at all, no kit lags" {
  expect cause_among(log_of(dull_day(0)), List.filled(3, dull_day(0))) == :weather
}

test "time at the float voltage is credited to the kit, and not to its witnesses" {
  floating = [Stretch.steady(480, 12_000, 0, 0), :steady(60, 13_400, 0, 0)] + dull_day(200)[1..]
  expect cause_among(log_of(dull_day(200)), List.filled(3, dull_day())) == :panel
  expect cause_among(log_of(floating), List.filled(3, dull_day())) == :weather
  expect cause_among(log_of(dull_day(200)), List.filled(3, floating)) == :weather
}

// A dull day, but for these stretches from 09:00 to 15:00.
fn with_daytime(stretches: List<Stretch>) -> List<Stretch> {
  dull_day()[..1] + stretches + dull_day()[2..]
}

test "a day is unchecked if the kit may lag more than half of its witnesses, for their gaps" {
  own = log_of(dull_day(399))
  (alike, with_gap) = (dull_day(399), with_daytime([:silent(60), :steady(300, 12_200, 600, 0)]))
  expect cause_among(own, List.filled(3, dull_day())) == :panel
  expect cause_among(own, List.filled(3, with_gap)) == :unchecked
  expect cause_among(own, [alike, alike, with_gap, with_gap]) == :weather
  expect cause_among(own, [alike, dull_day(), with_gap]) == :unchecked
  expect cause_among(own, [dull_day(), dull_day(), with_gap]) == :panel
}

// Each witness misses 35 minutes. That's 1,633.3 mAh at panel_a, and 2,100 at 3.6 A.
test "a witness's credit is rounded up, and goes by its highest current if that's over panel_a" {
  (peak_ma, own_mah, expected) = each(
    (2_000, 1_200, Cause.weather),  // 166 + 1,634 is 1,800.
    (2_004, 1_200, Cause.unchecked),
    (3_600, 1_600, Cause.weather),  // 300 + 2,100 is 2,400.
    (3_600, 1_599, Cause.unchecked),
  )
  own = with_daytime([:steady(60, 12_200, own_mah, 0), :steady(300, 12_200, 0, 0)])
  witness = with_daytime([:silent(30), :steady(5, 12_200, peak_ma, 0), :steady(325, 12_200, 0, 0)])
  expect cause_among(log_of(own), List.filled(3, witness)) == expected
}

test "a witness gets no credit for a gap at night" {
  late = [Stretch.silent(300), :steady(240, 12_000, 0, 0)] + dull_day()[1..]
  expect cause_among(log_of(dull_day(400)), List.filled(3, late)) == :weather
}

// Both days are unknown. The first brings in 1.8 Ah, and the second 10.1 with its gap credited.
fn floating_day() -> List<Stretch> { with_daytime([:steady(360, 13_400, 300, 0)]) }
fn patchy_day() -> List<Stretch> { with_daytime([:silent(180), :steady(180, 12_200, 500, 0)]) }

test "a neighbor whose day is unknown counts as not weak, and isn't one of the three witnesses" {
  (own, alike) = (log_of(dull_day()), List.filled(3, dull_day()))
  unknown = each(floating_day(), patchy_day())
  expect cause_among(own, alike + List.filled(2, unknown)) == :weather
  expect cause_among(own, alike + List.filled(3, unknown)) == :unchecked
  expect cause_among(own, alike[1..] + [unknown]) == :unchecked
}

test "a neighbor's unknown day is credited for its gaps, and not for time at the float voltage" {
  (own, witnesses) = (log_of(dull_day()), [dull_day(), dull_day(), dull_day(901)])
  expect cause_among(own, witnesses + [patchy_day()]) == :weather
  expect cause_among(own, witnesses + [patchy_day(), patchy_day()]) == :unchecked
  expect cause_among(own, witnesses + [floating_day(), floating_day()]) == :weather
}

// The kit may lag two of its three witnesses, which is only half of the four that logged the day.
test "a neighbor's unknown day never lets the witnesses' gaps excuse a panel" {
  (own, with_gap) = (log_of(dull_day(399)), with_hole(600, 0, 12))
  expect cause_among(own, [dull_day(399), dull_day(), dull_day(), floating_day()]) == :panel
  expect cause_among(own, [dull_day(399), with_gap, with_gap, floating_day()]) == :unchecked
}

type Current = Int where 0 <= it <= 700
type Slot = Int where 0 <= it <= 72
type Lost = Int where 3 <= it <= 18  // That's a gap, but too short to stop a kit being a witness.
data Witness { panel_ma: Current, hole: (Slot, Lost)? }

// A dull day that has lost this many readings, from that slot of its sun or as late as they fit.
fn with_hole(panel_ma: Int, slot: Int, lost: Int) -> List<Stretch> {
  before = min(slot, 72 - lost)
  with_daytime([
    :steady(before * 5, 12_200, panel_ma, 0),
    :silent(lost * 5),
    :steady((72 - before - lost) * 5, 12_200, panel_ma, 0),
  ])
}

test "no gap in its witnesses' logs excuses a panel" (own_ma: Current, witnesses: List<Witness>) {
  whole = witnesses.map(witness => dull_day(witness.panel_ma))
  holed = witnesses.map(witness => {
    (slot, lost) = witness.hole else return dull_day(witness.panel_ma)
    with_hole(witness.panel_ma, slot, lost)
  })

  own = log_of(dull_day(own_ma))
  if cause_among(own, holed) == :weather { expect cause_among(own, whole) == :weather }
}

type Sun = Int where 0 <= it <= 2_800
type AnyLost = Int where 3 <= it <= 72
data Holed { panel_ma: Sun, slot: Slot, lost: AnyLost }

// Three whole logs are like the kit's own, so that the others decide.
test "no gap of any length, in the log of any neighbor, excuses a panel" (
  own_ma: Current,
  others: List<Holed>,
) {
  alike = List.filled(3, dull_day(own_ma))
  whole = alike + others.map(other => dull_day(other.panel_ma))
  holed = alike + others.map(other => with_hole(other.panel_ma, other.slot, other.lost))
  own = log_of(dull_day(own_ma))
  if cause_among(own, holed) == :weather { expect cause_among(own, whole) == :weather }
}
