// Writes the lines of replies.
import ./battery { Run }
import ./calendar { day_length, format_clock, format_day, minute }
import ./days { Day }
import ./evidence
import ./kit { Kit, Name }
import ./state { Home }
import ./units { format_milli }

// "OK n", and then the n lines.
pub fn listing(lines: [Text]) -> Text {
  var reply = "OK {lines.size}"
  for line in lines { reply.add("\n{line}") }
  reply
}

pub fn kit_line(name: Name, home: Home) -> Text {
  kit = home.kit
  fields: List<Text> = [
    name,
    "usable_ah={format_milli(kit.usable_mah)}",
    "panel_a={format_milli(kit.panel_ma)}",
    "daily_ah={format_milli(kit.daily_mah)}",
    "cutoff_v={format_milli(kit.cutoff_mv)}",
    "reconnect_v={format_milli(kit.reconnect_mv)}",
    "float_v={format_milli(kit.float_mv)}",
    "full_v={format_milli(kit.full_mv)}",
    "gap_min={kit.gap_minutes}",
    "readings={home.reading_count}",
  ]
  fields.join(" ")
}

pub fn day_line(kit: Kit, day: Day) -> Text {
  account = day.account
  var fields: List<Text> = [
    format_day(day.number),
    "readings={day.reading_count}",
    "missing_min={(day_length - day.seen_seconds).ceil_div(minute)}",
    "open_ah={format_milli(account.opening)}",
  ]

  // A day with no readings has no `in_ah`, since a 0 would be read as a day without sun.
  if day.reading_count > 0 {
    fields += [
      "in_ah={format_milli(account.charge_in)}",
      "out_ah={format_milli(account.charge_out)}",
      "correction_ah={format_milli(account.correction())}",
    ]
  }

  for (reason, amount) in [
    ("at_full_ah", account.at_full),
    ("at_cutoff_ah", account.at_cutoff),
    ("at_limits_ah", account.at_limits),
  ] {
    if amount != 0 { fields.push("{reason}={format_milli(amount)}") }
  }

  fields.push("close_ah={format_milli(account.estimate)}")
  fields.push("estimate={if day.is_anchored { "counted" } else { "guess" }}")
  fields.push("charging={evidence.charging(kit, day).name}")
  fields.push("use={evidence.use(kit, day).name}")
  fields.push("evening={evidence.evening(day).name}")
  if day.tally.dark_from is some(from) {
    fields.push("dark_from={format_clock(from)} dark_min={day.tally.evening_dark.ceil_div(minute)}")
  }

  if day.was_full { fields.push("full=yes") }
  if day.run is some(run) { fields.push(run_fields(kit, run)) }
  fields.join(" ")
}

fn run_fields(kit: Kit, run: Run) -> Text {
  capacity = "{format_milli(run.at_least_mah)}..{format_milli(run.at_most_mah)}"
  "battery={run.health(kit).name} capacity_ah={capacity}"
}
