// Gaps that could get a good panel blamed, or a bad one excused.
import server/scenarios
import ../fixtures { bright_morning, dull_day, is_between, missing, three_days }
import ../main { with_server }
import ../readings { Reading }
import ./crew {
  add_home, add_to_char, days_of, each_day, field_in, lose_a_day_of_d, send, upload_log, verdict_of,
  weather_of, with_foggy_village,
}

with scenarios

// Dull days, whose 12:00 reading is 3.3 A, and is followed by a gap through this time.
fn peak_before_gap(through: Str) -> List<Reading> {
  missing(three_days(dull_day()), "12:05", through).map(reading => {
    if is_between(reading, "12:00", "12:00") {
      Reading { ..reading, panel_ma: 3_300 }
    } else {
      reading
    }
  })
}

// Kits a to d have bad panels. Of e to h, the first `gap_count` lose 20 minutes of each morning.
fn with_bad_and_better_panels(gap_count: Int, scenario: fn()) {
  with_server(() => {
    for name in ["a", "b", "c", "d"] { add_to_char(name, three_days(dull_day(300))) }
    for at, name in ["e", "f", "g", "h"] {
      whole = three_days(dull_day(1_400))
      add_to_char(name, if at < gap_count { missing(whole, "06:05", "06:15") } else { whole })
    }

    scenario()
  })
}

// ## In a kit's own log

test "a gap that hides a full charge doesn't count against the panel" {
  with_server(() => {
    add_home("a", missing(three_days(bright_morning), "11:25", "11:35"))
    expect each_day("a", "charging") == "unknown unknown unknown"
    expect send("crew", "CHECK a") == """
      OK 5
      verdict unknown from=2027-01-01 to=2027-01-03
      evenings lit=0 dark=3 unknown=0
      panel enough=0 weak=0 unknown=3 dark_after_weak=0
      battery unknown
      load normal=0 heavy=0 unknown=3 dark_after_heavy=0
      """

    expect upload_log(three_days(bright_morning), "a") == "OK added=9 repeated=855 blank=0"
    expect each_day("a", "charging") == "enough enough enough" and verdict_of("a") == "battery"
  })
}

test "a day that touches full_v is weak only if none of its daylight is missing" {
  (battery_mv, hole, charging, verdict) = each(
    (14_100, none, "weak", "panel"),
    (14_100, some(("02:00", "02:55")), "weak", "panel"),
    (14_100, some(("15:00", "15:10")), "unknown", "unknown"),
    (14_099, some(("15:00", "15:10")), "weak", "panel"),
  )
  log = three_days(dull_day()).map(reading => {
    if is_between(reading, "12:00", "12:05") { Reading { ..reading, battery_mv } } else { reading }
  })

  with_server(() => {
    add_home("a", if hole is some((from, through)) { missing(log, from, through) } else { log })
    expect each_day("a", "charging") == "{charging} {charging} {charging}"
      and verdict_of("a") == verdict
  })
}

test "a day's highest current is its full sun, even if a gap follows it" {
  with_server(() => {
    add_home("a", peak_before_gap("13:55"))
    expect days_of("a").all(line => field_in(line, "in_ah") == "2.400")
    expect each_day("a", "charging") == "unknown unknown unknown" and verdict_of("a") == "unknown"
  })
}

test "a kit is credited with full sun in its gaps before it's said to lag" {
  with_foggy_village(() => {
    add_to_char("e", missing(three_days(dull_day(399)), "12:00", "12:55"))
    day = send("crew", "DAYS e 2027-01-02 2027-01-02")
    for field in [" missing_min=65 ", " in_ah=1.962 ", " charging=weak "] {
      expect day.contains(field)
    }

    expect day.ends_with(" cause=weather") and verdict_of("e") == "weather"
  })
}

// ## In its neighbors' logs

test "a neighbor's missing or doubted day isn't evidence of cloud" {
  is_doubted = each(false, true)
  with_foggy_village(() => {
    lose_a_day_of_d(is_doubted)
    expect each_day("a", "cause") == "weather unchecked weather"
    expect verdict_of("a") == "panel"
    expect weather_of("a") == "weather=2 unchecked=1 dark_after_weather=1"
    expect verdict_of("a 2027-01-01 2027-01-01") == "weather"

    // The unchecked day is before this period, but in its evening's lead-up.
    expect verdict_of("a 2027-01-03 2027-01-03") == "panel"
    expect weather_of("a 2027-01-03 2027-01-03") == "weather=1 unchecked=0 dark_after_weather=0"

    // Half of the evenings isn't enough.
    expect verdict_of("a 2027-01-01 2027-01-02") == "panel"
  })
}

test "gaps that hide the neighbors' full charges aren't evidence of cloud" {
  with_server(() => {
    for name in ["a", "b", "c"] {
      add_to_char(name, missing(three_days(bright_morning), "11:25", "11:35"))
    }

    add_to_char("e", three_days(dull_day(700)))
    expect send("crew", "SURVEY char") == """
      OK 4
      e verdict=panel dark=3 lit=0 full=0 unchecked=3 from=2027-01-01 to=2027-01-03
      a verdict=unknown dark=3 lit=0 full=0 unchecked=0 from=2027-01-01 to=2027-01-03
      b verdict=unknown dark=3 lit=0 full=0 unchecked=0 from=2027-01-01 to=2027-01-03
      c verdict=unknown dark=3 lit=0 full=0 unchecked=0 from=2027-01-01 to=2027-01-03
      """
  })
}

test "gaps in the witnesses' logs leave a panel unchecked until the rest is uploaded" {
  (panel_ma, cause, unchecked) = each((399, "unchecked", 3), (300, "panel", 0))
  with_server(() => {
    names = ["a", "b", "c", "d"]
    for name in names {
      add_to_char(name, missing(three_days(dull_day()), "12:00", "12:55"))
    }

    add_to_char("e", three_days(dull_day(panel_ma)))
    expect each_day("e", "cause") == "{cause} {cause} {cause}"
    expect verdict_of("e") == "panel" and verdict_of("a") == "weather"
    expect weather_of("e") == "weather=0 unchecked={unchecked} dark_after_weather=0"

    for name in names {
      expect upload_log(three_days(dull_day()), name) == "OK added=36 repeated=828 blank=0"
    }

    expect each_day("e", "cause") == "panel panel panel"
  })
}

test "a witness's gap is credited with its highest current, even if that came just before the gap" {
  with_server(() => {
    for name in ["b", "c", "d"] { add_to_char(name, peak_before_gap("12:55")) }
    add_to_char("e", three_days(dull_day(680)))
    expect verdict_of("e") == "panel" and each_day("e", "cause") == "unchecked unchecked unchecked"
  })
}

test "a short gap in the better neighbors' logs doesn't excuse a bad panel" {
  with_bad_and_better_panels(each(4, 2), () => {
    expect each_day("e", "charging") == "unknown unknown unknown"
    expect verdict_of("a") == "panel"
    expect weather_of("a") == "weather=0 unchecked=3 dark_after_weather=0"
  })
}

test "a neighbor with no reading that day counts for nothing, and one with a single reading counts" {
  names = ["e", "f", "g", "h"]
  with_bad_and_better_panels(0, () => {
    expect each_day("a", "cause") == "panel panel panel"
    for name in names {
      expect send("crew", "FORGET {name} 2027-01-01 2027-01-03") == "OK removed=864"
    }

    expect verdict_of("a") == "weather"

    // The reading on 2 January is doubted.
    log = ["01T02:00:00+06:00 12", "02T12:00:00+06:00 5", "03T23:59:59+06:00 12"]
      .map(start => "2027-01-{start} 0 0\n")
      .join("")
    for name in names {
      expect send("crew", "UPLOAD {name}\n{log}END") == "OK added=3 repeated=0 blank=0"
    }

    expect each_day("a", "cause") == "unchecked weather unchecked"
  })
}
