import ./fixtures { dull_day, log_of, Stretch, usual_kit }

// The cause of a kit's first day, given its neighbors' logs.
fn cause_among(own: [Reading], others: [List<Stretch>]) -> Cause? {
  neighbors = others.map(other => Frozen.of(Neighbor("other", usual_kit, log_of(other))))
  cause(usual_kit, days.summarize(usual_kit, own)[0], neighbors)
}

test "a kit may lag half of its witnesses, and no more" {
  (alike, better) = (dull_day(600), dull_day(901))
  expect cause_among(log_of(alike), [alike, alike, better, better]) == :weather
  expect cause_among(log_of(alike), [alike, better, better]) == :panel
}

test "a log that begins later, ends earlier, is empty or has a long gap isn't a witness" {
  today = [Stretch.silent(1_440)] + dull_day()
  tomorrow = [Stretch.silent(1_440)] + today
  from_eight: List<Stretch> = [:silent(1_440 + 480), :steady(960, 12_000, 0, 0)]
  absent = each(tomorrow, dull_day(), List<Stretch>(), from_eight)
  expect cause_among(log_of(today), [today, today, absent]) == :unchecked
  expect cause_among(log_of(today), [today, today, absent, dull_day() + dull_day()]) == :weather
}

test "in a day with no sun at all, no kit lags" {
  expect cause_among(log_of(dull_day(0)), List.filled(3, dull_day(0))) == :weather
}

test "time at the float voltage is credited to the kit, and not to its witnesses" {
  floating = [Stretch.steady(480, 12_000, 0, 0), :steady(60, 13_400, 0, 0)] + dull_day(200)[1..]
  expect cause_among(log_of(dull_day(200)), List.filled(3, dull_day())) == :panel
  expect cause_among(log_of(floating), List.filled(3, dull_day())) == :weather
  expect cause_among(log_of(dull_day(200)), List.filled(3, floating)) == :weather
}

// NOTES.md has this as an open question.
test "a gap in the witnesses' logs lowers what a kit is compared with" {
  with_gap = dull_day()[..1] + [Stretch.silent(60), :steady(300, 12_200, 600, 0)] + dull_day()[2..]
  expect cause_among(log_of(dull_day(399)), List.filled(3, dull_day())) == :panel
  expect cause_among(log_of(dull_day(399)), List.filled(3, with_gap)) == :weather
}
