import ./calendar

const noon = "2027-01-01T12:00:00+06:00"

fn collect(lines: [Text], room: Size = max_readings) -> Batch {
  var upload = Upload { room }
  for line in lines { upload.add_line(line) }
  upload.finish()
}

fn problem_with(lines: [Text], room: Size = max_readings) -> Text {
  _ = collect(lines, room) catch refusal { return refusal.line() }
  "none"
}

test "fields are separated by spaces or commas" {
  time = calendar.parse_time(noon) else panic("that's a time")
  expect collect([each("{noon} 12.5 2.25 0", "{noon},12.500, 2.25,\t0.0")]).readings
    == [Reading { time, battery_mv: 12_500, panel_ma: 2_250, load_ma: 0 }]
}

test "an empty cell doesn't let the later columns move up" {
  expect problem_with(["{noon},12.5,,1.2,25"])
    == "ERR bad line 1: write TIME VOLTS PANEL_AMPS LOAD_AMPS"
  expect problem_with(["{noon},12.5,2,1.2,"]) == "none"
}

type Cell = number | padded | empty | spaces
type Cells = List<Cell> where it.size <= 6

test "a row with commas is a reading only if its numbers are in their own columns" (cells: Cells) {
  var line: Text = noon, filled = List<Int>()
  for column, cell in cells {
    if cell is :number | :padded { filled.push(column) }
    line.add(match cell {
      :number => ",{column + 1}"
      :padded => ", {column + 1}\t"
      :empty => ","
      :spaces => ",  "
    })
  }

  if filled == [0, 1, 2] {
    reading = collect([line]).readings[0]
    expect (reading.battery_mv, reading.panel_ma, reading.load_ma) == (1_000, 2_000, 3_000)
  } else {
    expect problem_with([line]) == "ERR bad line 1: write TIME VOLTS PANEL_AMPS LOAD_AMPS"
  }
}

test "a reading from a loose logger is counted and left out" {
  batch = collect(["{noon} 0 0 0", "{noon} 0.999 0 0", "{noon} 0 1 1", "{noon} 1 0 0"])
  expect batch.blank_count == 3 and batch.readings.size == 1
}

test "the first bad line is named" {
  (line, advice) = each(
    ("12.5 0 0", "write TIME VOLTS PANEL_AMPS LOAD_AMPS"),
    ("noon 12.5 0 0", "write a time like 2027-01-31T18:05:00+06:00, in 2000 to 2099"),
    ("2027-01-01T06:00:00Z 100.001 0 0", "volts must be 0 to 100"),
    ("2027-01-01T06:00:00Z -12 0 0", "volts must be 0 to 100"),
    ("2027-01-01T06:00:00Z 12 0 -0.1", "amps must be 0 to 100"),
    ("2027-01-01T06:00:00Z 12 NaN 0", "write numbers with at most 3 decimals"),
  )
  expect problem_with(["{noon} 12 0 0", "", line, "worse"]) == "ERR bad line 3: {advice}"
}

test "an upload has a limit" {
  line = "{noon} 12 0 0"
  expect problem_with([line, line], room: 2) == "none"
  expect problem_with([line, line, line], room: 2)
    == "ERR full line 3: an upload has at most 2 readings"
}

test "no line makes an upload panic" (text: Text) {
  _ = problem_with([each(text, "{noon} {text} 0 0", "{text} 12 0 0", "{noon} 12 {text} 0")])
}
