// What the scenes in this folder share. Each runs the real server, and talks to it as a crew would.
import server/scenarios { write_bytes }
import ../calendar
import ../fixtures { dull_day, log_of, three_days }
import ../main { with_server }
import ../readings { Reading }
import ../units { format_milli }

// ## Sending

pub const new_kit = "KIT rahima usable_ah=30 panel_a=2.8 daily_ah=9"

pub const before_midnight = "2027-01-01T23:55:00+06:00 12.4 0 1.2"
pub const after_midnight = "2027-01-02T00:05:00+06:00 12.3 0 0"

// Sends a request on the named connection, which stays open, and returns the reply, if any.
pub fn send(connection: Str, request: Str) -> Text {
  write_bytes(connection, "{request}\n", 10s).bytes().utf8_lossy().trim_end()
}

pub fn upload(connection: Str, lines: [Str]) -> Text {
  send(connection, "UPLOAD rahima\n{lines.join("\n")}\nEND")
}

pub fn upload_log(log: [Reading], name: Str = "rahima") -> Text {
  lines = log.map(reading => {
    numbers = [reading.battery_mv, reading.panel_ma, reading.load_ma].map(n => format_milli(n))
    "{calendar.format_time(reading.time)} {numbers.join(" ")}"
  })

  send("crew", "UPLOAD {name}\n{lines.join("\n")}\nEND")
}

pub fn add_kit(name: Str) { expect send("crew", new_kit.replace("rahima", name)) == "OK" }

pub fn add_home(name: Str, log: [Reading]) {
  add_kit(name)
  expect upload_log(log, name) == "OK added={log.size} repeated=0 blank=0"
}

pub fn add_to_char(name: Str, log: [Reading]) {
  add_home(name, log)
  expect send("crew", "JOIN {name} char").starts_with("OK kits=")
}

// Kits a, b, c and d are in char, and each has three dull days.
pub fn with_foggy_village(scenario: fn()) {
  with_server(() => {
    for name in ["a", "b", "c", "d"] { add_to_char(name, three_days(dull_day())) }
    scenario()
  })
}

// Takes away d's 2 January, and may send it again with an impossible voltage.
pub fn lose_a_day_of_d(is_doubted: Bool) {
  expect send("crew", "FORGET d 2027-01-02 2027-01-02") == "OK removed=288"
  if is_doubted {
    faulty = log_of([:silent(1_440), :steady(1_440, 1_200, 0, 0)])
    expect upload_log(faulty, "d") == "OK added=288 repeated=0 blank=0"
  }
}

// ## Reading replies

// What follows `name=` in a line, or "" if it has no such field.
pub fn field_in(line: Str, name: Str) -> Text { (line.cut_text(" {name}=").1 else "").cut(' ').0 }

// How many readings the last kit in KITS has.
pub fn saved_count() -> Int {
  (_, count) = send("counter", "KITS").cut_last('=')
  (count else "").to_int() else panic("KITS ends with a count")
}

// What each line of KITS has after the kit's settings: any village and swap, and the count.
pub fn kits_after_settings(connection: Str) -> List<Text> {
  send(connection, "KITS").lines()[1..].map(line => line.cut_text(" idle_a=0.030 ").1 else "")
}

// The lines of DAYS. Here and below, `asked` is a kit's name, with or without dates.
pub fn days_of(asked: Str) -> List<Text> {
  send("crew", "DAYS {asked}").lines()[1..].map(line => Text(line))
}

// One field of each of those lines, with "-" for a line that hasn't got it.
pub fn each_day(asked: Str, field: Str) -> Text {
  days_of(asked)
    .map(line => if line.contains(" {field}=") { field_in(line, field) } else { "-" })
    .join(" ")
}

pub fn verdict_of(asked: Str) -> Text { send("crew", "CHECK {asked}").lines()[1].words().list()[1] }

// The last three fields of CHECK's panel line.
pub fn weather_of(asked: Str) -> Text {
  send("crew", "CHECK {asked}").lines()[3].words().list().last_items(3).join(" ")
}

// The kit's line in KITS, its DAYS and its CHECK.
pub fn own_answers(name: Str) -> List<Text> {
  listed = send("crew", "KITS").lines().filter(line => line.starts_with("{name} ")).join("")
  [listed, send("crew", "DAYS {name}"), send("crew", "CHECK {name}")]
}
