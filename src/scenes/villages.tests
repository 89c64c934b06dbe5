// JOIN and LEAVE, and the causes that a village gives to weak days.
import tasks
import server/scenarios { power_loss, start }
import ../fixtures { dull_day, good_day, three_days }
import ../main { with_server }
import ./crew {
  add_home, add_kit, add_to_char, after_midnight, before_midnight, each_day, kits_after_settings,
  own_answers, send, upload, verdict_of, weather_of, with_foggy_village,
}

with scenarios

// ## Joining and leaving

test "a kit is in one village at most, which KIT, UPLOAD, FORGET and a power cut leave alone" {
  with_server(() => {
    for name in ["a", "rahima"] { add_kit(name) }
    expect send("crew", "JOIN a char") == "OK kits=1"
    for _ in 0..2 { expect send("crew", "JOIN rahima char") == "OK kits=2" }
    add_kit("rahima")
    expect upload("crew", [before_midnight, after_midnight]).starts_with("OK added=2 ")
    expect send("crew", "FORGET rahima 2027-01-01 2027-01-01") == "OK removed=1"

    power_loss()
    start([])
    expect kits_after_settings("after") == ["village=char readings=0", "village=char readings=1"]
    expect send("after", "JOIN rahima a") == "OK kits=1"
    expect send("after", "JOIN a char") == "OK kits=1"
    for _ in 0..2 { expect send("after", "LEAVE a") == "OK" }

    power_loss()
    start([])
    expect kits_after_settings("later") == ["readings=0", "village=a readings=1"]
  })
}

test "JOIN and LEAVE need a known kit and good names" {
  with_server(() => {
    add_kit("a")
    for request in ["JOIN zz char", "LEAVE zz"] {
      expect send("crew", request).starts_with("ERR missing ")
    }

    for request in ["JOIN a", "JOIN a x/y", "JOIN a char haor", "LEAVE", "LEAVE a char"] {
      expect send("crew", request).starts_with("ERR bad ")
    }

    expect kits_after_settings("crew") == ["readings=0"]
  })
}

test "of two kits that ask for a village's last place, one gets it and the other stays put" {
  with_server(() => {
    for number in 1..500 {
      add_kit("k{number}")
      expect send("crew", "JOIN k{number} char") == "OK kits={number}"
    }

    names = ["a", "b"]
    for name in names {
      add_kit(name)
      expect send("crew", "JOIN {name} haor").starts_with("OK ")
    }

    replies = tasks.map(names, name => send(name, "JOIN {name} char"))
    expect replies.sorted() == ["ERR full a village has room for 500 kits", "OK kits=500"]
    for at, reply in replies {
      village = if reply.starts_with("OK") { "char" } else { "haor" }
      expect kits_after_settings("crew")[at] == "village={village} readings=0"
    }

    expect send("crew", "JOIN k1 char") == "OK kits=500"
  })
}

test "whatever fails, a kit that's moving is in one village, and a confirmed move lasts" {
  with_server(() => {
    add_kit("a")
    expect send("crew", "JOIN a char") == "OK kits=1"
    reply = simulate(() => send("crew", "JOIN a haor"))

    power_loss()
    start([])
    villages = kits_after_settings("after")
    expect villages == ["village=haor readings=0"]
      or (villages == ["village=char readings=0"] and not reply.starts_with("OK"))
  })
}

// ## Weak days

test "a weak day is unchecked until three others in its village saw it, and is then the weather's" {
  with_server(() => {
    for name in ["a", "b", "c", "d", "far"] {
      add_home(name, three_days(dull_day()))
      expect verdict_of(name) == "panel"
    }

    for at, name in ["a", "b", "c"] {
      expect send("crew", "JOIN {name} char") == "OK kits={at + 1}"
    }

    expect send("crew", "JOIN far haor") == "OK kits=1"
    expect each_day("a", "cause") == "unchecked unchecked unchecked"
    expect verdict_of("a") == "panel" and verdict_of("d") == "panel"
    expect weather_of("a") == "weather=0 unchecked=3 dark_after_weather=0"
    alone = send("crew", "DAYS d")

    expect send("crew", "JOIN d char") == "OK kits=4"
    expect send("crew", "DAYS a")
      .lines()[1..]
      .all(line => line.ends_with(" dark_min=180 cause=weather"))
    expect send("crew", "DAYS d") == alone.replace(" dark_min=180", " dark_min=180 cause=weather")
    expect send("crew", "CHECK a") == """
      OK 5
      verdict weather from=2027-01-01 to=2027-01-03
      evenings lit=0 dark=3 unknown=0
      panel enough=0 weak=3 unknown=0 dark_after_weak=3 peak_a=0.600 weather=3 unchecked=0 dark_after_weather=3
      battery unknown
      load normal=2 heavy=0 unknown=1 dark_after_heavy=0
      """
  })
}

test "a panel that gives under two thirds of its neighbors', for its size, isn't excused" {
  (panel_ma, panel_a, cause) =
    each((399, "2.8", "panel"), (400, "2.8", "weather"), (300, "1.4", "weather"))
  with_foggy_village(() => {
    add_to_char("e", three_days(dull_day(panel_ma)))
    expect send("crew", "KIT e usable_ah=30 panel_a={panel_a} daily_ah=9") == "OK"
    expect each_day("e", "cause") == "{cause} {cause} {cause}" and verdict_of("e") == cause
    expect each_day("a", "cause") == "weather weather weather" and verdict_of("a") == "weather"
  })
}

test "the weather is blamed only while more than half of the witnesses were weak" {
  with_foggy_village(() => {
    for name in ["f", "g"] { add_to_char(name, three_days(good_day)) }
    expect each_day("f", "cause") == "- - -" and each_day("g", "cause") == "- - -"
    expect verdict_of("f") == "none" and verdict_of("g") == "none"
    expect each_day("a", "cause") == "weather weather weather" and verdict_of("a") == "weather"

    add_to_char("h", three_days(good_day))
    expect each_day("a", "cause") == "panel panel panel" and verdict_of("a") == "panel"
  })
}

test "a witness is judged by its own present settings" {
  (settings, cause) = each(
    ("panel_a=2.8 daily_ah=3.6", "panel"),  // Its charging was enough.
    ("panel_a=1.866 daily_ah=9", "panel"),  // It did half as well again, for its size.
    ("panel_a=1.867 daily_ah=9", "weather"),
    ("panel_a=2.8 daily_ah=9 gap_min=4", "unchecked"),
    ("panel_a=2.8 daily_ah=9 cutoff_v=23 reconnect_v=25 float_v=27 full_v=28", "unchecked"),
  )
  with_foggy_village(() => {
    for name in ["b", "c"] {
      expect send("crew", "KIT {name} usable_ah=30 {settings}") == "OK"
    }

    expect each_day("a", "cause") == "{cause} {cause} {cause}"
  })
}

test "verdicts follow the present villages, and a kit that leaves gets its old answers" {
  with_server(() => {
    for name in ["a", "b", "c"] { add_to_char(name, three_days(dull_day())) }
    add_home("d", three_days(dull_day()))
    alone = own_answers("d")
    for _ in 0..2 { expect send("crew", "JOIN d char") == "OK kits=4" }
    add_kit("d")

    scenarios.close("crew")
    power_loss()
    start([])
    expect own_answers("d")[0].ends_with(" idle_a=0.030 village=char readings=864")
    expect verdict_of("a") == "weather"
    expect send("crew", "JOIN d haor") == "OK kits=1"
    expect verdict_of("a") == "panel"
    for _ in 0..2 { expect send("crew", "LEAVE d") == "OK" }
    expect send("crew", "SURVEY haor").starts_with("ERR missing ")
    expect own_answers("d") == alone
  })
}
