// Writes the lines of replies.
import ./battery { Run }
import ./calendar { day_length, format_clock, format_day, format_time, minute, Period }
import ./comparison { Comparison }
import ./days { Day }
import ./doubt { Doubted }
import ./evidence { Charging, Evening, Use }
import ./examine { Checkup, Diary }
import ./kit { Kit, Name }
import ./state { Home }
import ./survey { Row }
import ./units { format_milli, Milliamps }
import ./weather { Cause }

// "OK n", and then the n lines.
pub fn listing(lines: [Text]) -> Text {
  var reply = "OK {lines.size}"
  for line in lines { reply.add("\n{line}") }
  reply
}

pub fn kit_line(name: Name, home: Home) -> Text {
  kit = home.kit
  var fields: List<Text> = [
    name,
    "usable_ah={format_milli(kit.usable_mah)}",
    "panel_a={format_milli(kit.panel_ma)}",
    "daily_ah={format_milli(kit.daily_mah)}",
    "cutoff_v={format_milli(kit.cutoff_mv)}",
    "reconnect_v={format_milli(kit.reconnect_mv)}",
    "float_v={format_milli(kit.float_mv)}",
    "full_v={format_milli(kit.full_mv)}",
    "gap_min={kit.gap_minutes}",
    "idle_a={format_milli(kit.idle_ma)}",
  ]
  if home.village is some(village) { fields.push("village={village}") }
  if kit.swapped is some(time) { fields.push("swapped={format_time(time)}") }
  fields.push("readings={home.reading_count}")
  fields.join(" ")
}

pub fn diary_lines(diary: Diary) -> List<Text> {
  diary.days.map(((day, cause)) => day_line(diary.kit, day, cause))
}

fn day_line(kit: Kit, day: Day, cause: Cause? = none) -> Text {
  // **Rule 1.** The word for the battery is that of the day's last run.
  claim if day.runs.last() is some(run) {
    result.ends_with(run_fields(kit, run) + cause_field(cause))
  }

  account = day.account
  var fields: List<Text> = [
    format_day(day.number),
    "readings={day.reading_count}",
    "missing_min={(day_length - day.seen_seconds).ceil_div(minute)}",
    "open_ah={format_milli(account.opening)}",
  ]

  // A day that's all gap has no `in_ah`, since a 0 would be read as a day without sun.
  if day.seen_seconds > 0 {
    fields.push("in_ah={format_milli(account.charge_in)}")
    fields.push("out_ah={format_milli(account.charge_out)}")
  }

  if day.reading_count > 0 {
    fields.push("correction_ah={format_milli(account.correction())}")
  }

  for (reason, amount) in [
    ("at_full_ah", account.at_full),
    ("at_cutoff_ah", account.at_cutoff),
    ("at_limits_ah", account.at_limits),
    ("at_swap_ah", account.at_swap),
  ] {
    if amount != 0 { fields.push("{reason}={format_milli(amount)}") }
  }

  fields.push("close_ah={format_milli(account.estimate)}")
  fields.push("estimate={if day.is_anchored { "counted" } else { "guess" }}")
  fields.push("charging={evidence.charging(kit, day).name}")
  fields.push("use={evidence.use(kit, day).name}")
  fields.push("evening={evidence.evening(day).name}")
  if day.tally.dark_from is some(from) {
    fields.push("dark_from={format_clock(from)} dark_min={day.tally.evening_dark.ceil_div(minute)}")
  }

  if day.was_full { fields.push("full=yes") }
  if day.runs.last() is some(run) { fields.push(run_fields(kit, run)) }

  fields.join(" ") + cause_field(cause)
}

fn cause_field(cause: Cause?) -> Text { cause.map(known => " cause={known.name}") else "" }

fn run_fields(kit: Kit, run: Run) -> Text {
  claim result.starts_with("battery={run.health(kit).name} ")

  "battery={run.health(kit).name} {capacity_field(run)}"
}

fn capacity_field(run: Run) -> Text {
  "capacity_ah={format_milli(run.at_least_mah)}..{format_milli(run.at_most_mah)}"
}

// The verdict, the evidence about the evenings and the three causes, and any doubted readings.
pub fn checkup_lines(checkup: Checkup) -> List<Text> {
  // **Rule 6.** The verdict is printed whole, and nothing runs on from it.
  spec opening = "verdict {checkup.diagnosis.verdict().words()}"
  claim result.size == if checkup.doubted is none { 5 } else { 6 }
  claim result[0] == opening or result[0].starts_with(opening + " from=")
  claim result[3] == battery_line(checkup.kit, checkup.diagnosis.blame.run)

  Checkup { kit, diagnosis: found, doubted } = checkup
  verdict = "verdict {found.verdict().words()}" + period_fields(found.dates)
  evenings = Evening.all.map(kind => {
    "{kind.name}={found.days.count(day => evidence.evening(day) == kind)}"
  })

  charging = Charging.all.map(kind => {
    "{kind.name}={found.days.count(day => evidence.charging(kit, day) == kind)}"
  })

  use = Use.all.map(kind => "{kind.name}={found.days.count(day => evidence.use(kit, day) == kind)}")
  least = least_field(found.low.least_load_ma)
  var lines: List<Text> = [
    verdict,
    "evenings {evenings.join(" ")}",
    "panel {charging.join(" ")} dark_after_weak={found.blame.dark_after_weak}{peak_field(found.days)}"
      + weather_fields(found.comparison),
    battery_line(kit, found.blame.run),
    "load {use.join(" ")} dark_after_heavy={found.blame.dark_after_heavy}{least}",
  ]
  if doubted is some(set_aside) { lines.push(doubted_line(set_aside)) }
  lines
}

fn period_fields(dates: Period?) -> Text {
  Period { first, last } = dates else return ""
  " from={format_day(first)} to={format_day(last)}"
}

fn least_field(least_load_ma: Milliamps?) -> Text {
  least_load_ma.map(load_ma => " least_a={format_milli(load_ma)}") else ""
}

// Only days whose daylight was all seen count, since the peak may have been in a gap.
fn peak_field(covered: [Day]) -> Text {
  seen = covered.filter(day => day.tally.daylight_missing == 0)
  peak_ma = seen.map(day => day.tally.peak_panel_ma).max() else return ""
  " peak_a={format_milli(peak_ma)}"
}

fn weather_fields(comparison: Comparison?) -> Text {
  Comparison { weather_count, unchecked_count, dark_after_weather } = comparison else return ""
  " weather={weather_count} unchecked={unchecked_count} dark_after_weather={dark_after_weather}"
}

fn battery_line(kit: Kit, measured: Run?) -> Text {
  // **Rule 1.**
  claim match measured {
    some(run) => result.starts_with("battery {run.health(kit).name} ")
    none => result == "battery unknown"
  }

  run = measured else return "battery unknown"
  times = "full={format_time(run.started)} cutoff={format_time(run.ended)}"
  "battery {run.health(kit).name} {capacity_field(run)} {times}"
}

fn doubted_line(doubted: Doubted) -> Text {
  "doubted readings={doubted.count} last={format_time(doubted.last)}"
}

pub fn survey_lines(rows: [Row]) -> List<Text> { rows.map(row => survey_line(row)) }

fn survey_line(row: Row) -> Text {
  "{row.name} verdict={row.verdict.words()} dark={row.dark_count} lit={row.lit_count} "
    + "full={row.full_count} unchecked={row.unchecked_count}"
    + period_fields(row.dates)
    + least_field(row.least_load_ma)
    + (row.doubted_count.map(count => " doubted={count}") else "")
}
