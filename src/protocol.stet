// Parses a line into a request. README.md lists the commands.
import ./calendar { Period, Second }
import ./fields { parse_name, parse_period, parse_time }
import ./kit { GapMinutes, IdleMilliamps, Kit, Name }
import ./refusal { refuse }
import ./units { MilliampHours, Milliamps, Millivolts }
import ./upload { Batch, Upload }

pub type Request =
  | set_kit(name: Name, kit: Kit)
  | list_kits
  | upload(name: Name, batch: Batch)
  | list_days(name: Name, period: Period?)
  | check(name: Name, period: Period?)
  | forget(name: Name, period: Period)
  | swap(name: Name, time: Second?)
  | join(name: Name, village: Name)
  | leave(name: Name)
  | survey(village: Name, period: Period?)

// Whether this line is followed by readings, up to one that ends the upload.
pub fn begins_upload(line: Str) -> Bool { line.words().first() == "UPLOAD" }

pub fn ends_upload(line: Str) -> Bool { line.trim() == "END" }

pub fn ends_connection(line: Str) -> Bool { line.trim() == "QUIT" }

pub fn parse(line: Str, take body: Upload = Upload()) -> Request {
  words = line.words().list()
  match words[..] {
    ["KIT", name, ..] => :set_kit(parse_name(name), parse_kit(words[2..]))
    ["KIT"] => fail refuse(:bad, "write KIT name usable_ah=N panel_a=N daily_ah=N")
    ["KITS"] => :list_kits
    ["KITS", ..] => fail refuse(:bad, "write KITS alone")
    ["UPLOAD", name] => :upload(parse_name(name), body.finish())
    ["UPLOAD", ..] => fail refuse(:bad, "write UPLOAD name")
    ["DAYS", name] => :list_days(parse_name(name), none)
    ["DAYS", name, first, last] => :list_days(parse_name(name), parse_period(first, last))
    ["DAYS", ..] => fail refuse(:bad, "write DAYS name, or DAYS name first-date last-date")
    ["CHECK", name] => :check(parse_name(name), none)
    ["CHECK", name, first, last] => :check(parse_name(name), parse_period(first, last))
    ["CHECK", ..] => fail refuse(:bad, "write CHECK name, or CHECK name first-date last-date")
    ["FORGET", name, first, last] => :forget(parse_name(name), parse_period(first, last))
    ["FORGET", ..] => fail refuse(:bad, "write FORGET name first-date last-date")
    ["SWAP", name, "none"] => :swap(parse_name(name), none)
    ["SWAP", name, time] => :swap(parse_name(name), parse_time(time))
    ["SWAP", ..] => fail refuse(:bad, "write SWAP name time, or SWAP name none")
    ["JOIN", name, village] => :join(parse_name(name), parse_name(village))
    ["JOIN", ..] => fail refuse(:bad, "write JOIN name village")
    ["LEAVE", name] => :leave(parse_name(name))
    ["LEAVE", ..] => fail refuse(:bad, "write LEAVE name")
    ["SURVEY", village] => :survey(parse_name(village), none)
    ["SURVEY", village, first, last] => :survey(parse_name(village), parse_period(first, last))
    ["SURVEY", ..] =>
      fail refuse(:bad, "write SURVEY village, or SURVEY village first-date last-date")
    else => fail refuse(:unknown, "there's no such command")
  }
}

// ## A kit's settings

// The defaults suit a 12 V lead-acid battery.
table Setting | default: Str? {
  usable_ah   | none
  panel_a     | none
  daily_ah    | none
  cutoff_v    | "11.6"
  reconnect_v | "12.6"
  float_v     | "13.4"
  full_v      | "14.1"
  gap_min     | "15"
  idle_a      | "0.030"
}

type Settings { given: Map<Setting, Text> = Map() }

fn parse_kit(words: [Str]) -> Kit {
  var settings = Settings {}
  for word in words { settings.add(word) }

  usable_mah = settings.amp_hours(:usable_ah)
  panel_ma = settings.amps(:panel_a)
  daily_mah = settings.amp_hours(:daily_ah)
  if usable_mah == 0 or panel_ma == 0 or daily_mah == 0 {
    fail refuse(:bad, "usable_ah, panel_a and daily_ah must be over 0")
  }

  (cutoff_mv, reconnect_mv) = (settings.volts(:cutoff_v), settings.volts(:reconnect_v))
  (float_mv, full_mv) = (settings.volts(:float_v), settings.volts(:full_v))
  if not (cutoff_mv < reconnect_mv <= float_mv <= full_mv) {
    fail refuse(:bad, "the voltages must rise: cutoff_v, reconnect_v, float_v, full_v")
  }

  gap_minutes = settings.minutes(:gap_min)
  idle_ma =
    IdleMilliamps.of(settings.milli(:idle_a)) else fail refuse(:bad, "idle_a must be 0 to 1")
  Kit {
    usable_mah,
    panel_ma,
    daily_mah,
    cutoff_mv,
    reconnect_mv,
    float_mv,
    full_mv,
    gap_minutes,
    idle_ma,
  }
}

fn Settings.add(edit self, word: Str) {
  (key, some(value)) = word.cut('=') else fail refuse(:bad, "write each setting as name=number")
  setting = Setting.from_name(key)
    else fail refuse(:bad, "the settings are {Setting.all.map(each => each.name).join(", ")}")
  if @given.has(setting) { fail refuse(:bad, "{setting.name} is given twice") }
  @given[setting] = value
}

fn Settings.text(self, setting: Setting) -> Text {
  if @given.get(setting) is some(text) { return text }
  setting.default else fail refuse(:bad, "{setting.name} is needed")
}

fn Settings.milli(self, setting: Setting) -> Int {
  units.parse_milli(@text(setting))
    else fail refuse(:bad, "{setting.name} must be a number with at most 3 decimals")
}

fn Settings.amp_hours(self, setting: Setting) -> MilliampHours {
  MilliampHours.of(@milli(setting)) else fail refuse(:bad, "{setting.name} must be 0.001 to 2000")
}

fn Settings.amps(self, setting: Setting) -> Milliamps {
  Milliamps.of(@milli(setting)) else fail refuse(:bad, "{setting.name} must be 0.001 to 100")
}

fn Settings.volts(self, setting: Setting) -> Millivolts {
  Millivolts.of(@milli(setting)) else fail refuse(:bad, "{setting.name} must be 1 to 100")
}

fn Settings.minutes(self, setting: Setting) -> GapMinutes {
  if @text(setting).to_int() is some(count) and GapMinutes.of(count) is some(minutes) {
    return minutes
  }

  fail refuse(:bad, "{setting.name} must be a whole number from 1 to 60")
}
