// Writes the lines of replies.
import ./kit { Name }
import ./state { Home }
import ./units { format_milli }

// "OK n", and then the n lines.
pub fn listing(lines: [Text]) -> Text {
  var reply = "OK {lines.size}"
  for line in lines { reply.add("\n{line}") }
  reply
}

pub fn kit_line(name: Name, home: Home) -> Text {
  kit = home.kit
  fields: List<Text> = [
    name,
    "usable_ah={format_milli(kit.usable_mah)}",
    "panel_a={format_milli(kit.panel_ma)}",
    "daily_ah={format_milli(kit.daily_mah)}",
    "cutoff_v={format_milli(kit.cutoff_mv)}",
    "reconnect_v={format_milli(kit.reconnect_mv)}",
    "float_v={format_milli(kit.float_mv)}",
    "full_v={format_milli(kit.full_mv)}",
    "gap_min={kit.gap_minutes}",
    "readings={home.reading_count}",
  ]
  fields.join(" ")
}
