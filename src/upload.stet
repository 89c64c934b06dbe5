// Collects the lines between UPLOAD and END.
import ./fields { parse_time }
import ./readings { Reading }
import ./refusal { Refusal, refuse }
import ./units { Milliamps, Millivolts }

// Nearly four years at one reading a minute. This is the most for an upload, and for a kit.
pub const max_readings = 2_000_000

const separators = ascii_set(" \t,")

pub type Upload {
  room: Size = max_readings,
  line_count: Int = 0,
  readings: List<Reading> = [],
  blank_count: Int = 0,
  problem: Refusal? = none,  // The first one. Later lines are only read to find the END.
}

pub data Batch { readings: List<Reading>, blank_count: Int }

pub fn Upload.new() -> Upload { Upload {} }

pub fn Upload.add_line(edit self, line: Str) {
  @line_count += 1
  if @problem is not none or line.is_blank() { return }
  @add_reading(line) catch refusal {
    @problem = refuse(refusal.code, "line {@line_count}: {refusal.advice}")
  }
}

pub fn Upload.finish(take self) -> Batch {
  if @problem is some(refusal) { fail refusal }
  Batch { readings: take @readings, blank_count: @blank_count }
}

fn Upload.add_reading(edit self, line: Str) {
  reading = parse_reading(line) else {
    @blank_count += 1
    return
  }

  if @readings.size >= @room { fail refuse(:full, "an upload has at most {@room} readings") }
  @readings.push(reading)
}

// Returns none for a blank reading. No battery shows under a volt, so the logger had come loose,
// and its zero currents say nothing about the sun.
fn parse_reading(line: Str) -> Reading? {
  [stamp, volts, panel, load] =
    fields_of(line)[..] else fail refuse(:bad, "write TIME VOLTS PANEL_AMPS LOAD_AMPS")
  time = parse_time(stamp)
  (panel_ma, load_ma) = (parse_amps(panel), parse_amps(load))

  millivolts = parse_number(volts)
  if 0 <= millivolts < 1_000 { return none }
  battery_mv = Millivolts.of(millivolts) else fail refuse(:bad, "volts must be 0 to 100")
  Reading { time, battery_mv, panel_ma, load_ma }
}

// Returns no fields if a cell between two others is empty, or the later columns would move up.
fn fields_of(line: Str) -> List<Str> {
  if line.trim_chars(separators).split(',').any(cell => cell.is_blank()) { return [] }
  line.split_in(separators).filter(word => not word.is_empty())
}

fn parse_amps(word: Str) -> Milliamps {
  Milliamps.of(parse_number(word)) else fail refuse(:bad, "amps must be 0 to 100")
}

fn parse_number(word: Str) -> Int {
  units.parse_milli(word) else fail refuse(:bad, "write numbers with at most 3 decimals")
}
