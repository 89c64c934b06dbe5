// DAYS and CHECK, for one kit by itself.
import server/scenarios { power_loss, start }
import ../fixtures { dull_day, good_day, log_of, missing, three_days, worn_day }
import ../main { with_server }
import ./crew {
  add_home, after_midnight, before_midnight, days_of, field_in, new_kit, send, upload, upload_log,
  verdict_of,
}

with scenarios

// ## DAYS

test "days come back the same whichever part of a log is sent first" {
  early: List<Str> = [before_midnight, after_midnight]
  late: List<Str> = ["2027-01-04T12:00:00+06:00 13 2 0.5", "2027-01-04T12:15:00+06:00 13 2 0"]
  parts = each([early, late], [late, early])
  with_server(() => {
    expect send("crew", new_kit) == "OK"
    expect send("crew", "DAYS rahima") == "OK 0"
    for part in parts {
      expect upload("crew", part) == "OK added=2 repeated=0 blank=0"
    }

    power_loss()
    start([])
    expect send("after", "DAYS rahima 2027-01-02 2027-12-31") == """
      OK 3
      2027-01-02 readings=1 missing_min=1435 open_ah=14.900 in_ah=0.000 out_ah=0.100 correction_ah=0.000 close_ah=14.800 estimate=guess charging=unknown use=unknown evening=unknown
      2027-01-03 readings=0 missing_min=1440 open_ah=14.800 close_ah=14.800 estimate=guess charging=unknown use=unknown evening=unknown
      2027-01-04 readings=2 missing_min=1425 open_ah=14.800 in_ah=0.500 out_ah=0.125 correction_ah=0.000 close_ah=15.175 estimate=guess charging=unknown use=unknown evening=unknown
      """
    expect send("after", "DAYS rahima").starts_with("OK 4\n2027-01-01 ")
  })
}

test "DAYS needs a known kit and real dates in order" {
  with_server(() => {
    expect send("crew", "DAYS karim").starts_with("ERR missing ")
    expect send("crew", "DAYS karim 2027-01-01").starts_with("ERR bad write DAYS name")
    expect send("crew", "DAYS karim 2027-02-30 2027-03-01").starts_with("ERR bad write a date")
    expect send("crew", "DAYS karim 2027-01-02 2027-01-01")
      == "ERR bad the first date is after the last"
  })
}

// ## CHECK

test "a dark evening after a full charge points to the battery" {
  with_server(() => {
    expect send("crew", new_kit) == "OK"
    expect upload_log(three_days(worn_day(120))[..289]).starts_with("OK added=289 ")
    expect send("crew", "DAYS rahima 2027-01-01 2027-01-01") == """
      OK 1
      2027-01-01 readings=288 missing_min=0 open_ah=15.000 in_ah=9.300 out_ah=4.000 correction_ah=-20.300 at_full_ah=6.750 at_cutoff_ah=-26.000 at_limits_ah=-1.050 close_ah=0.000 estimate=counted charging=enough use=normal evening=dark dark_from=20:00 dark_min=180 full=yes battery=worn capacity_ah=4.000..4.000
      """
    expect send("crew", "CHECK rahima") == """
      OK 5
      verdict battery from=2027-01-01 to=2027-01-02
      evenings lit=0 dark=1 unknown=1
      panel enough=1 weak=0 unknown=1 dark_after_weak=0 peak_a=2.000
      battery worn capacity_ah=4.000..4.000 full=2027-01-01T13:55:00+06:00 cutoff=2027-01-01T20:00:00+06:00
      load normal=1 heavy=0 unknown=1 dark_after_heavy=0
      """

    // Corrected settings apply to the readings that are already saved.
    expect send("crew", "KIT rahima usable_ah=5 panel_a=2.8 daily_ah=3 cutoff_v=11") == "OK"
    expect send("crew", "CHECK rahima").starts_with("OK 5\nverdict none ")
  })
}

test "a check of a period with no readings blames nothing" {
  with_server(() => {
    expect send("crew", "CHECK rahima").starts_with("ERR missing ")
    expect send("crew", new_kit) == "OK"
    expect upload("crew", [before_midnight]).starts_with("OK ")
    expect send("crew", "CHECK rahima 2026-01-01 2026-12-31") == """
      OK 5
      verdict unknown
      evenings lit=0 dark=0 unknown=0
      panel enough=0 weak=0 unknown=0 dark_after_weak=0
      battery unknown
      load normal=0 heavy=0 unknown=0 dark_after_heavy=0
      """
  })
}

test "peak_a counts a lone reading and the log's last one, but not a doubted one" {
  (reading, peak) = each(
    ("02:30:00+06:00 12 3.3 0", "3.300"),
    ("23:59:00+06:00 12 3.3 0", "3.300"),
    ("23:59:00+06:00 5 3.3 0", "0.600"),
  )
  with_server(() => {
    add_home("rahima", missing(three_days(dull_day()), "02:00", "02:55"))
    expect upload("crew", ["2027-01-03T{reading}"]) == "OK added=1 repeated=0 blank=0"
    expect field_in(send("crew", "CHECK rahima").lines()[3], "peak_a") == peak
  })
}

test "an unclear run shows in DAYS, and not in CHECK" {
  with_server(() => {
    add_home("a", log_of(good_day + dull_day()))
    expect send("crew", "KIT a usable_ah=10 panel_a=2.8 daily_ah=9") == "OK"
    expect days_of("a")[1].ends_with(" dark_min=180 battery=unclear capacity_ah=4.400..8.000")
    expect verdict_of("a") == "panel" and send("crew", "CHECK a").lines()[4] == "battery unknown"
  })
}
