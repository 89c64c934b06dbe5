// Answers that could mislead a crew. README.md gives each as a limit, so change it if one changes.
import server/scenarios
import ../fixtures {
  bright_morning, dull_day, good_day, log_of, missing, repeated, Stretch, three_days, worn_day,
}
import ../main { with_server }
import ./crew {
  add_home, add_kit, add_to_char, each_day, field_in, saved_count, send, upload, verdict_of,
}

with scenarios

test "a cleaned panel is still blamed, unless dates are given" {
  with_server(() => {
    add_home("a", log_of(repeated(dull_day(300), 3) + repeated(good_day, 27)))
    lines = send("crew", "CHECK a").lines()
    expect lines[1] == "verdict panel from=2027-01-01 to=2027-01-30"
    expect lines[2] == "evenings lit=27 dark=3 unknown=0"
    expect verdict_of("a 2027-01-04 2027-01-30") == "none"
  })
}

test "a cutoff that's taken for sag can hide a small kit's worn battery" {
  with_server(() => {
    for (name, load_ma) in [("a", 2_400), ("b", 2_401)] {
      add_home(name, three_days(worn_day(60, load_ma)))
      expect send("crew", "KIT {name} usable_ah=12 panel_a=2.8 daily_ah=9") == "OK"
    }

    expect verdict_of("a") == "battery"
    expect send("crew", "CHECK a").contains(" capacity_ah=2.400..2.400 ")

    expect verdict_of("b") == "unknown"
    lines = send("crew", "CHECK b").lines()
    expect lines[2] == "evenings lit=0 dark=3 unknown=0" and lines[4] == "battery unknown"
  })
}

test "dead panels on most homes look like weather" {
  with_server(() => {
    for name in ["a", "b", "c", "d"] { add_to_char(name, three_days(dull_day(0))) }
    for name in ["e", "f"] { add_to_char(name, three_days(good_day)) }
    expect send("crew", "SURVEY char") == """
      OK 6
      a verdict=weather dark=3 lit=0 full=0 unchecked=0 from=2027-01-01 to=2027-01-03
      b verdict=weather dark=3 lit=0 full=0 unchecked=0 from=2027-01-01 to=2027-01-03
      c verdict=weather dark=3 lit=0 full=0 unchecked=0 from=2027-01-01 to=2027-01-03
      d verdict=weather dark=3 lit=0 full=0 unchecked=0 from=2027-01-01 to=2027-01-03
      e verdict=none dark=0 lit=3 full=3 unchecked=0 from=2027-01-01 to=2027-01-03
      f verdict=none dark=0 lit=3 full=3 unchecked=0 from=2027-01-01 to=2027-01-03
      """
    expect field_in(send("crew", "CHECK a").lines()[3], "peak_a") == "0.000"
  })
}

test "weak days before a swap can still get the panel blamed" {
  with_server(() => {
    add_home("a", log_of(repeated(dull_day(), 2) + dull_day(1_500)))
    expect send("crew", "SWAP a 2027-01-03T08:00:00+06:00") == "OK"
    expect send("crew", "CHECK a") == """
      OK 5
      verdict panel from=2027-01-03 to=2027-01-03
      evenings lit=0 dark=1 unknown=0
      panel enough=1 weak=0 unknown=0 dark_after_weak=1 peak_a=1.500
      battery unknown
      load normal=0 heavy=0 unknown=1 dark_after_heavy=0
      """
  })
}

test "a dead battery's doubted readings still show after its swap" {
  with_server(() => {
    add_home("b", log_of([Stretch.steady(1_440, 5_000, 0, 0)] + repeated(good_day, 2)))
    expect send("crew", "SWAP b 2027-01-01T23:59:00+06:00") == "OK"
    lines = send("crew", "CHECK b").lines()
    expect lines[1] == "verdict none from=2027-01-02 to=2027-01-03"
    expect lines.last() == "doubted readings=288 last=2027-01-01T23:55:00+06:00"
  })
}

test "a mistyped year in SWAP hides a fault" {
  with_server(() => {
    add_home("a", three_days(dull_day()))
    expect verdict_of("a") == "panel"
    expect send("crew", "SWAP a 2072-01-01T10:00:00+06:00") == "OK"
    lines = send("crew", "CHECK a").lines()
    expect lines[1] == "verdict unknown" and lines[2] == "evenings lit=0 dark=0 unknown=0"
  })
}

test "a header, a byte-order mark or a current just under zero refuses a whole upload" {
  noon = "2027-01-01T12:00:00+06:00,12.4,0,0"
  bad_time = "ERR bad line 1: write a time like 2027-01-31T18:05:00+06:00, in 2000 to 2099"
  with_server(() => {
    add_kit("rahima")
    expect upload("crew", ["time,volts,panel,load", noon]) == bad_time
    expect upload("crew", ["\u{feff}{noon}"]) == bad_time
    expect upload("crew", [noon, "2027-01-01T12:05:00+06:00,12.4,-0.001,0"])
      == "ERR bad line 2: amps must be 0 to 100"
    expect saved_count() == 0
  })
}

test "a day is still weak if a gap hides the whole finish of its charge" {
  with_server(() => {
    add_home("b", missing(three_days(bright_morning), "11:00", "11:55"))
    expect each_day("b", "charging") == "weak weak weak"
  })
}
