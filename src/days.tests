import ./fixtures { log_of, log_through, new_year, Phase, usual_kit }
import ./kit { GapMinutes }

test "a day with a full charge and a cutoff" {
  log = log_of([
    :steady(600, 13_000, 1_200, 0),
    :steady(60, 14_200, 600, 0),
    :steady(420, 12_900, 0, 0),
    :steady(115, 12_200, 0, 3_000),
    :steady(5, 11_500, 0, 3_000),
    :steady(245, 11_900, 0, 0),
  ])
  [day, next] = summarize(usual_kit, log)[..] else panic("there are two days")
  account = day.account
  expect (account.opening, account.charge_in, account.charge_out) == (15_000, 12_600, 6_000)
  expect (account.at_full, account.at_cutoff, account.at_limits) == (2_700, -24_000, -300)
  expect day.was_full and day.is_anchored and day.runs.map(run => run.at_most_mah) == [6_000]
  expect next.account.opening == 0 and next.is_anchored and next.seen_seconds == 0
}

test "the estimate is carried over missing days, and is a guess from then on" {
  log = log_of([:steady(60, 14_200, 0, 0), :silent(48 * 60), :steady(65, 12_500, 0, 1_000)])
  days = summarize(usual_kit, log)
  expect days.map(day => day.account.estimate) == [30_000, 30_000, 29_000]
  expect days.map(day => day.seen_seconds) == [55 * 60, 0, 60 * 60]
  expect days.all(day => not day.is_anchored)
}

test "a log may be empty, or span the whole century" {
  expect summarize(usual_kit, []).is_empty()

  log = ["2000-01-01T00:00:00+06:00", "2099-12-31T23:59:59+06:00"].map(word => {
    time = calendar.parse_time(word) else panic("that's a time")
    Reading { time, battery_mv: 12_000, panel_ma: 0, load_ma: 0 }
  })

  expect summarize(usual_kit, log).size == 36_525
}

// ## A model that counts one second at a time

type Seconds = Int where 1 <= it <= 1_200
type Wait = lasting(Seconds) | longest_held | shortest_gap
type Start = Int where 0 <= it <= 2_000
type Level = empty | middling | full
data Step { wait: Wait, level: Level, panel_ma: u16, load_ma: u16 }

fn log_from(kit: Kit, start: Int, steps: [Step]) -> List<Reading> {
  var log = List<Reading>(), time = start
  for step in steps {
    time += match step.wait {
      :lasting(seconds) => seconds
      :longest_held => kit.gap_minutes * 60
      :shortest_gap => kit.gap_minutes * 60 + 1
    }

    battery_mv = [11_000, 12_500, 14_200][Int(step.level)]
    log.push(Reading { time, battery_mv, panel_ma: step.panel_ma, load_ma: step.load_ma })
  }

  log
}

// The reading that stands for each second that isn't in a gap.
fn each_second(kit: Kit, log: [Reading]) -> List<Reading> {
  var seconds = List<Reading>()
  for i in 1..log.size {
    if log[i].time - log[i - 1].time > kit.gap_minutes * 60 { continue }
    for time in log[i - 1].time..log[i].time { seconds.push(Reading { ..log[i - 1], time }) }
  }

  seconds
}

// The log starts just before midnight, or either end of daylight or of the evening.
test "each day's charge, missing time and highest current match the model" (
  early: Start,
  gap_minutes: GapMinutes,
  steps: List<Step>,
) {
  kit = Kit { ..usual_kit, gap_minutes }
  log = log_from(kit, new_year + each(0, 5, 18, 19, 23) * 3_600 - early, steps)
  seconds = each_second(kit, log)
  var total_in = 0, total_out = 0
  for day in summarize(kit, log) {
    total_in += day.account.charge_in
    total_out += day.account.charge_out
    so_far = seconds.filter(second => second.time / 86_400 <= day.number)
    expect total_in == so_far.sum(second => second.panel_ma) / 3_600
    expect total_out == so_far.sum(second => second.load_ma) / 3_600

    hours = so_far.filter_map(second => {
      if second.time / 86_400 == day.number { second.time / 3_600 % 24 } else { none }
    })

    expect day.seen_seconds == hours.size
    expect day.tally.daylight_missing == 14 * 3_600 - hours.count(hour => 5 <= hour < 19)
    expect day.tally.evening_missing == 5 * 3_600 - hours.count(hour => 18 <= hour < 23)
    expect day.reading_count == log.count(reading => reading.time / 86_400 == day.number)

    // Each of its readings counts, and so does a current that holds over midnight.
    currents = (log + so_far).filter(reading => reading.time / 86_400 == day.number)
    expect day.tally.peak_panel_ma == (currents.map(reading => reading.panel_ma).max() else 0)
  }
}

// ## A model of the runs and the estimate, which looks back through the log at each reading

type Phases = List<Phase> where it.size <= 30

fn follows_gap(log: [Reading], at: Int) -> Bool { at == 0 or log[at].time - log[at - 1].time > 300 }

fn is_full_at(log: [Reading], at: Int) -> Bool {
  at >= 6
    and log[at].time - log[at - 6].time == 1_800
    and log[at - 6..at + 1].all(reading => reading.battery_mv == 14_200)
}

fn is_empty_at(log: [Reading], at: Int) -> Bool {
  not follows_gap(log, at) and log[at - 1].load_ma == 2_400 and log[at].load_ma <= 30
}

// Where the battery was last full, if there's been no gap or cutoff since.
fn run_start(log: [Reading], at: Int) -> Int? {
  for start in reverse 0..at {
    if follows_gap(log, start + 1) or is_empty_at(log, start) { return none }
    if is_full_at(log, start) { return start }
  }

  none
}

// The least and the most that the battery can hold, going by these readings.
fn capacity_range(run: [Reading]) -> (Int, Int) {
  var fall = 0, deepest = 0
  for _, reading in reverse run {
    fall += (reading.load_ma - reading.panel_ma) / 12
    deepest = max(deepest, fall)
  }

  (deepest, run.sum(reading => max(reading.load_ma - reading.panel_ma, 0) / 12))
}

data Model {
  capacity: Int = 30_000,
  estimate: Int = 15_000,
  is_anchored: Bool = false,
  runs: List<(Second, Second, Size, Size)> = [],  // Each one's start, end and range.
}

fn Model.pass_five_minutes(edit self, held: Reading) {
  @estimate = (@estimate + (held.panel_ma - held.load_ma) / 12).clamp(0, @capacity)
}

fn Model.read(edit self, log: [Reading], at: Int) {
  if run_start(log, at) is some(start) {
    (at_least, at_most) = capacity_range(log[start..at])
    @capacity = max(@capacity, at_least)
    if is_empty_at(log, at) {
      @capacity = min(@capacity, at_most)
      @runs.push((log[start].time, log[at].time, at_least, at_most))
    }
  }

  if is_full_at(log, at) { @estimate = @capacity }
  if is_empty_at(log, at) { @estimate = 0 }
  if is_full_at(log, at) or is_empty_at(log, at) { @is_anchored = true }
}

// After a swap, the model starts again and can't look back at the old battery's readings.
fn expect_the_models_days(phases: [Phase], swapped: Second? = none) {
  log = log_through(phases)
  old_count = log.count(reading => swapped is some(swap) and reading.time <= swap)
  var model = Model {}
  for day in summarize(Kit { ..usual_kit, swapped }, log) {
    model.runs.clear()
    for at, reading in log {
      if reading.time / 86_400 != day.number { continue }
      if at == old_count { model = Model { runs: model.runs } }
      if at < old_count {
        model.read(log, at)
      } else {
        model.read(log[old_count..], at - old_count)
      }

      if at + 1 == log.size { break }
      if follows_gap(log, at + 1) {
        model.is_anchored = false
      } else {
        model.pass_five_minutes(reading)
      }
    }

    expect (day.account.estimate, day.is_anchored) == (model.estimate, model.is_anchored)
    expect day.runs.map(run => (run.started, run.ended, run.at_least_mah, run.at_most_mah))
      == model.runs
  }
}

test "each day's runs and closing estimate match the model" (phases: Phases) {
  expect_the_models_days(phases)
}

test "runs that span midnight and recharge on the way move the capacity as the model does" {
  first: List<Phase> = [:fill, :idle, :light, :charge, :idle, :light, :cut_off]
  second: List<Phase> = [:fill, :light, :charge, :light, :charge, :light, :idle]
  expect_the_models_days(
    first + [Phase.fill, :idle, :idle] + second + [Phase.fill, :idle, :idle, :idle]
  )
}

// ## Swaps

// A second before one of the log's readings, at it, or a second after it.
fn times_around(log: [Reading]) -> List<Second> {
  log.flat_map(reading => [reading.time - 1, reading.time, reading.time + 1])
}

// Small choices are the commonest, so they're spread over the whole log.
fn swap_in(phases: [Phase], choice: u16) -> Second {
  times = times_around(log_through(phases))
  if times.is_empty() { new_year } else { times[Int(choice) * 7_919 % times.size] }
}

test "with a swap, each day's runs and closing estimate match the model" (
  phases: Phases,
  choice: u16,
) {
  expect_the_models_days(phases, swap_in(phases, choice))
}

test "days match the model with a swap at any point of a fill, a run, a cutoff or a gap" {
  phases: List<Phase> = [:fill, :cut_off, :fill, :fill, :light, :cut_off, :gap, :fill, :light]
  for swap in times_around(log_through(phases)) { expect_the_models_days(phases, swap) }
}

test "a swap changes no earlier day, and no day's charge or evening" (later: Phases, choice: u16) {
  phases = [Phase.idle, :idle, :light, :fill] + later + [Phase.fill, :light, :cut_off, :idle]
  (log, swap) = (log_through(phases), swap_in(phases, choice))
  without = summarize(usual_kit, log)
  swapped = summarize(Kit { ..usual_kit, swapped: swap }, log)
  expect swapped.size == without.size
  for at, day in swapped {
    other = without[at]
    if day.number < swap / 86_400 { expect day == other }
    expect (day.account.charge_in, day.account.charge_out, day.tally)
      == (other.account.charge_in, other.account.charge_out, other.tally)
  }
}

test "a swap in a gap takes effect at the next reading, even days later" {
  log = log_of([:steady(60, 14_200, 0, 0), :silent(48 * 60), :steady(65, 12_500, 0, 1_000)])
  days = summarize(Kit { ..usual_kit, swapped: new_year + 7_200 }, log)
  expect days.map(day => (day.account.at_swap, day.account.estimate))
    == [(0, 30_000), (0, 30_000), (-15_000, 14_000)]
}
