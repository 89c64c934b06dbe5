import ./diagnosis
import ./fixtures { log_of, new_year, Phase, Stretch, usual_kit }
import ./readings { Reading }

// A field that's left out counts as 0.
fn amount_in(line: Str, name: Str) -> Int {
  (_, some(rest)) = line.cut_text(" {name}=") else return 0
  rest.cut(' ').0.replace(".", "").to_int() else panic("{name} is a number")
}

fn checkup_of(log: [Reading]) -> Checkup {
  Checkup { kit: usual_kit, diagnosis: diagnosis.diagnose(usual_kit, log, none), doubted: none }
}

test "the printed figures add up to the last digit" (phases: List<(Phase, u8)>, swap: u16?) {
  kit = Kit { ..usual_kit, swapped: swap.map(minutes => new_year + Int(minutes) % 3_000 * 60) }
  log = log_of(phases.flat_map(((phase, extra_ma)) => phase.stretches(extra_ma)))
  var estimate = 15_000
  for day in days.summarize(kit, log) {
    line = day_line(kit, day)
    expect amount_in(line, "open_ah") == estimate

    correction = amount_in(line, "correction_ah")
    expect correction == ["at_full_ah", "at_cutoff_ah", "at_limits_ah", "at_swap_ah"].sum(
      name => amount_in(line, name)
    )

    account = day.account
    expect ["in_ah", "out_ah", "at_full_ah", "at_cutoff_ah"].map(name => amount_in(line, name))
      == [account.charge_in, account.charge_out, account.at_full, account.at_cutoff]

    estimate += amount_in(line, "in_ah") - amount_in(line, "out_ah") + correction
    expect amount_in(line, "close_ah") == estimate
    expect line.contains(" in_ah=") == not line.contains(" missing_min=1440 ")
  }
}

test "a day whose readings are all too far apart doesn't show zero sun" {
  hourly = log_of([:steady(1_440, 13_000, 1_000, 0)]).filter(reading => reading.time % 3_600 == 0)
  line = day_line(usual_kit, days.summarize(usual_kit, hourly)[0])
  expect line.starts_with("2027-01-01 readings=24 missing_min=1440 open_ah=15.000 correction_ah=")
  expect line.contains(" charging=unknown ")
}

test "a day with two runs shows the later one" {
  run: List<Stretch> = [
    :steady(40, 14_200, 0, 11),
    :steady(200, 12_200, 0, 2_000),
    :steady(5, 11_500, 0, 2_000),
    :steady(100, 11_900, 0, 11),
  ]
  log = log_of(run + run[..2] + run[1..])
  expect day_line(usual_kit, days.summarize(usual_kit, log)[0])
    .ends_with(" capacity_ah=13.500..13.501")
}

test "half a minute of a day is printed, and its minutes are rounded up" {
  log = [
    Reading { time: new_year + 18 * 3_600, battery_mv: 11_500, panel_ma: 1_200, load_ma: 0 },
    Reading { time: new_year + 18 * 3_600 + 30, battery_mv: 11_500, panel_ma: 0, load_ma: 0 },
  ]
  expect day_line(usual_kit, days.summarize(usual_kit, log)[0])
    == "2027-01-01 readings=2 missing_min=1440 open_ah=15.000 in_ah=0.010 out_ah=0.000 "
      + "correction_ah=0.000 close_ah=15.010 estimate=guess charging=unknown use=unknown "
      + "evening=dark dark_from=18:00 dark_min=1"
}

// The battery is full at 00:30, and gives 24 Ah by 04:35.
const sound_run: List<Stretch> = [
  :steady(35, 14_200, 0, 0),
  :steady(235, 12_200, 0, 6_000),
  :steady(5, 11_500, 0, 6_000),
  :steady(1_165, 11_900, 100, 0),
]

test "a sound battery is printed as sound" {
  line = day_line(usual_kit, days.summarize(usual_kit, log_of(sound_run))[0])
  expect line.ends_with(" full=yes battery=sound capacity_ah=24.000..24.000")
}

test "a worn battery is blamed when its voltage springs back after the cutoff" {
  log = log_of([
    :steady(1_080, 14_200, 500, 0),
    :steady(55, 12_200, 0, 2_000),
    :steady(5, 11_500, 0, 2_000),
    :steady(305, 12_700, 0, 0),
  ])
  checkup = checkup_of(log)
  expect checkup_lines(checkup)[0] == "verdict battery from=2027-01-01 to=2027-01-02"
  expect day_line(usual_kit, checkup.diagnosis.days[0])
    .contains(" evening=dark dark_from=19:00 dark_min=0 ")
}

test "a check prints each cause's own evidence, and no peak from a day with a gap in its daylight" {
  dull_day: List<Stretch> = [:steady(1_440, 11_900, 200, 0)]
  with_gap: List<Stretch> = [:steady(720, 11_900, 300, 0), :silent(30), :steady(695, 11_900, 0, 0)]
  log = log_of(sound_run + dull_day + with_gap + dull_day + dull_day)
  expect checkup_lines(checkup_of(log)) == [
    "verdict panel,load from=2027-01-01 to=2027-01-06",
    "evenings lit=0 dark=5 unknown=1",
    "panel enough=1 weak=4 unknown=1 dark_after_weak=4 peak_a=0.200",
    "battery sound capacity_ah=24.000..24.000 full=2027-01-01T00:30:00+06:00 cutoff=2027-01-01T04:35:00+06:00",
    "load normal=3 heavy=1 unknown=2 dark_after_heavy=3",
  ]
}
