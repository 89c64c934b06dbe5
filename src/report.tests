import ./fixtures { log_of, Stretch, usual_kit }

type Kind = charging | topped_up | lit | fading | dark | silent | silent_for_days

fn stretch_of(kind: Kind, extra_ma: u8) -> Stretch {
  match kind {
    :charging => :steady(400, 13_000, 2_500 + Int(extra_ma), 11)
    :topped_up => :steady(40, 14_200, Int(extra_ma), 11)
    :lit => :steady(200, 12_200, 0, 2_000 + Int(extra_ma))
    :fading => :steady(5, 11_500, 0, 2_000)
    :dark => :steady(100, 11_900, 0, 11)
    :silent => :silent(30)
    :silent_for_days => :silent(3_000)
  }
}

// A field that's left out counts as 0.
fn amount_in(line: Str, name: Str) -> Int {
  (_, some(rest)) = line.cut_text(" {name}=") else return 0
  rest.cut(' ').0.replace(".", "").to_int() else panic("{name} is a number")
}

test "the printed figures add up to the last digit" (kinds: List<(Kind, u8)>) {
  log = log_of(kinds.map(((kind, extra_ma)) => stretch_of(kind, extra_ma)))
  var estimate = 15_000
  for day in days.summarize(usual_kit, log) {
    line = day_line(usual_kit, day)
    expect amount_in(line, "open_ah") == estimate

    correction = amount_in(line, "correction_ah")
    expect correction
      == ["at_full_ah", "at_cutoff_ah", "at_limits_ah"].sum(name => amount_in(line, name))

    estimate += amount_in(line, "in_ah") - amount_in(line, "out_ah") + correction
    expect amount_in(line, "close_ah") == estimate
    expect line.contains(" in_ah=") == not line.contains(" missing_min=1440 ")
  }
}

test "a day whose readings are all too far apart doesn't show zero sun" {
  hourly = log_of([:steady(1_440, 13_000, 1_000, 0)]).filter(reading => reading.time % 3_600 == 0)
  line = day_line(usual_kit, days.summarize(usual_kit, hourly)[0])
  expect line.starts_with("2027-01-01 readings=24 missing_min=1440 open_ah=15.000 correction_ah=")
  expect line.contains(" charging=unknown ")
}

test "a day with two runs shows the later one" {
  run = [Kind.topped_up, :lit, :fading, :dark].map(kind => stretch_of(kind, 0))
  log = log_of(run + run[..2] + run[1..])
  expect day_line(usual_kit, days.summarize(usual_kit, log)[0])
    .ends_with(" capacity_ah=13.500..13.501")
}
