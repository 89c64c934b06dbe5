// Homes that mustn't be cleared, since their logs may not show the lights going out.
import server/scenarios { power_loss, start }
import ../fixtures {
  good_day, is_between, log_of, repeated, Stretch, three_days, with_standby, worn_day,
}
import ../main { with_server }
import ./crew { add_home, days_of, new_kit, send, upload, verdict_of }

with scenarios

// ## A battery that runs low

test "one lit evening doesn't clear a home whose logger dies with its lights" {
  worn = log_of([Stretch.silent(1_440)] + repeated(worn_day(), 29))

  // After the first day, the logger starts with the sun, and stops just before the cutoff.
  log = log_of(good_day) + worn.filter(reading => is_between(reading, "08:00", "20:55"))
  with_server(() => {
    add_home("a", log)
    checked = send("crew", "CHECK a")
    expect checked.lines()[1] == "verdict unknown from=2027-01-01 to=2027-01-30"
    expect checked.lines()[2] == "evenings lit=1 dark=0 unknown=29"
    expect not checked.contains("least_a")
    expect verdict_of("a 2027-01-01 2027-01-01") == "none"

    expect send("crew", "JOIN a char") == "OK kits=1"
    expect send("crew", "SURVEY char")
      == "OK 1\na verdict=unknown dark=0 lit=1 full=30 unchecked=0 from=2027-01-01 to=2027-01-30"
  })
}

test "a reading at cutoff_v, at any hour, keeps a home from being cleared unless its battery is gone" {
  (battery_mv, swap, verdict) = each(
    (11_600, "none", "unknown"),
    (11_601, "none", "none"),
    (11_600, "2027-01-01T00:00:00+06:00", "none"),
    (11_600, "2026-12-31T23:59:59+06:00", "unknown"),
  )
  var log = log_of(good_day + good_day)
  log[0].battery_mv = battery_mv
  with_server(() => {
    add_home("a", log)
    expect send("crew", "SWAP a {swap}") == "OK"
    expect verdict_of("a") == verdict
    expect send("crew", "CHECK a").lines()[2] == "evenings lit=2 dark=0 unknown=0"
  })
}

// ## A standby draw

test "a worn battery isn't cleared when a standby draw hides its cutoffs" {
  later_settings = each("", "idle_a=0.039")
  with_server(() => {
    add_home("rahima", with_standby(three_days(worn_day(120))))
    expect send("crew", "{new_kit} {later_settings}") == "OK"
    reply = send("crew", "CHECK rahima")
    expect reply.starts_with("OK 5\nverdict unknown ")
    expect reply.contains("\nevenings lit=3 dark=0 unknown=0\n")
    expect reply.ends_with("\nload normal=2 heavy=0 unknown=1 dark_after_heavy=0 least_a=0.040")
  })
}

test "a doubted reading is neither a low battery nor a load that's off" {
  (day, verdict) = each((good_day, "none"), (worn_day(120), "unknown"))
  load = each("0", "0.035", "2")
  with_server(() => {
    add_home("rahima", with_standby(three_days(day)))
    before = send("crew", "CHECK rahima").lines()
    expect before[1].starts_with("verdict {verdict} ")
    expect upload("crew", ["2027-01-02T22:01:00+06:00 5 0 {load}"]).starts_with("OK added=1 ")
    expect send("crew", "CHECK rahima").lines()[1..6] == before[1..]
  })
}

test "a standby draw doesn't matter if the battery never gets low" {
  with_server(() => {
    add_home("rahima", with_standby(three_days(good_day)))
    reply = send("crew", "CHECK rahima")
    expect reply.starts_with("OK 5\nverdict none ") and not reply.contains("least_a")
  })
}

test "with idle_a at the standby draw, the cutoffs are seen and the draw is still counted" {
  with_server(() => {
    add_home("rahima", with_standby(three_days(worn_day(120))))
    expect send("crew", "{new_kit} idle_a=0.04") == "OK"
    [day] = days_of("rahima 2027-01-02 2027-01-02")[..] else panic("that's one day")
    expect day.contains(" out_ah=4.880 ")
    expect day.contains(" evening=dark dark_from=20:00 dark_min=180 ")

    reply = send("crew", "CHECK rahima")
    expect reply.starts_with("OK 5\nverdict battery ")
    expect reply.contains("\nevenings lit=0 dark=3 unknown=0\n")
    expect reply.contains(" capacity_ah=4.040..4.040 ") and not reply.contains("least_a")

    power_loss()
    start([])
    expect send("after", "KITS").ends_with(" gap_min=15 idle_a=0.040 readings=864")
  })
}

test "idle_a is from 0 to 1, and goes back to its default if KIT leaves it out" {
  (given, shown) = each(("0", "0.000"), ("1", "1.000"))
  with_server(() => {
    expect send("crew", "{new_kit} idle_a={given}") == "OK"
    expect send("crew", "{new_kit} gap_min=30 idle_a=1.001").starts_with("ERR bad ")
    expect send("crew", "KITS").ends_with(" gap_min=15 idle_a={shown} readings=0")
    expect send("crew", new_kit) == "OK"
    expect send("crew", "KITS").ends_with(" idle_a=0.030 readings=0")
  })
}
