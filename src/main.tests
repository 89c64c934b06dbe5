// These tests run the real main on a simulated network, disk and clock.
import tasks
import server/scenarios { power_loss, send_sigterm, start, write_bytes }
import ./fixtures { dull_day, good_day, log_of, Stretch, three_days, with_standby, worn_day }
import ./units { format_milli }
import ./scenes/crew {
  add_home, add_kit, add_to_char, after_midnight, before_midnight, days_of, each_day, field_in,
  kits_after_settings, lose_a_day_of_d, new_kit, own_answers, send, upload, upload_log, verdict_of,
  weather_of, with_foggy_village,
}

with scenarios

pub fn with_server(scenario: fn()) { scenarios.run(main, settings: ["--port", "8090"], scenario) }

test "a kit's latest settings survive a power cut" {
  with_server(() => {
    expect send("before", new_kit) == "OK"
    expect send("before", "{new_kit} gap_min=30 cutoff_v=11.5") == "OK"
    expect send("before", "KIT rahima") == "ERR bad usable_ah is needed"

    power_loss()
    start([])
    expect send("after", "KITS")
      == "OK 1\nrahima usable_ah=30.000 panel_a=2.800 daily_ah=9.000 cutoff_v=11.500 "
        + "reconnect_v=12.600 float_v=13.400 full_v=14.100 gap_min=30 idle_a=0.030 readings=0"
  })
}

test "a line that isn't a command closes the connection, and the lines after it aren't run" {
  with_server(() => {
    reply = write_bytes("stranger", "HELLO\n{new_kit}\n", 1s)
    expect reply.bytes().starts_with("ERR unknown ") and reply.is_closed()
    expect send("crew", "\r\nKITS\r") == "OK 0"
  })
}

test "QUIT closes the connection after the earlier replies" {
  with_server(() => {
    reply = write_bytes("crew", "KITS\nQUIT\nKITS\n", 1s)
    expect reply.bytes() == "OK 0\nOK\n" and reply.is_closed()
  })
}

test "a line that's too long is refused" {
  with_server(() => {
    expect send("crew", "x".repeat(1_025)) == "ERR bad a line has at most 1024 bytes"
  })
}

test "a shutdown doesn't wait for an idle client" {
  with_server(() => {
    expect send("crew", new_kit) == "OK"
    since = scenarios.checkpoint()
    send_sigterm()
    expect since.exit_codes() == [0]
    expect scenarios.checkpoint().at - since.at < 1_000
  })
}

test "a client that leaves its replies unread for a minute is dropped, with its later requests" {
  (pause, is_served) = each((50s, true), (70s, false))
  requests = """
    {new_kit}
    UPLOAD rahima
    2027-01-01T00:00:00Z 12 0 0
    2036-12-31T00:00:00Z 12 0 0
    END
    DAYS rahima
    KIT later usable_ah=30 panel_a=2.8 daily_ah=9
    QUIT
    """
  with_server(() => {
    _ = write_bytes("crew", "{requests}\n", 0s)
    scenarios.wait(pause)
    rest = write_bytes("crew", "", 10s)
    expect rest.is_closed() and not rest.bytes().contains("ERR")
    expect rest.bytes().ends_with("\nOK\nOK\n") == is_served
    expect send("checker", "KITS").contains("\nlater ") == is_served
  })
}

// ## Villages

test "a kit is in one village at most, which KIT, UPLOAD, FORGET and a power cut leave alone" {
  with_server(() => {
    for name in ["a", "rahima"] { add_kit(name) }
    expect send("crew", "JOIN a char") == "OK kits=1"
    for _ in 0..2 { expect send("crew", "JOIN rahima char") == "OK kits=2" }
    add_kit("rahima")
    expect upload("crew", [before_midnight, after_midnight]).starts_with("OK added=2 ")
    expect send("crew", "FORGET rahima 2027-01-01 2027-01-01") == "OK removed=1"

    power_loss()
    start([])
    expect kits_after_settings("after") == ["village=char readings=0", "village=char readings=1"]
    expect send("after", "JOIN rahima a") == "OK kits=1"
    expect send("after", "JOIN a char") == "OK kits=1"
    for _ in 0..2 { expect send("after", "LEAVE a") == "OK" }

    power_loss()
    start([])
    expect kits_after_settings("later") == ["readings=0", "village=a readings=1"]
  })
}

test "JOIN and LEAVE need a known kit and good names" {
  with_server(() => {
    add_kit("a")
    for request in ["JOIN zz char", "LEAVE zz"] {
      expect send("crew", request).starts_with("ERR missing ")
    }

    for request in ["JOIN a", "JOIN a x/y", "JOIN a char haor", "LEAVE", "LEAVE a char"] {
      expect send("crew", request).starts_with("ERR bad ")
    }

    expect kits_after_settings("crew") == ["readings=0"]
  })
}

test "of two kits that ask for a village's last place, one gets it and the other stays put" {
  with_server(() => {
    for number in 1..500 {
      add_kit("k{number}")
      expect send("crew", "JOIN k{number} char") == "OK kits={number}"
    }

    names = ["a", "b"]
    for name in names {
      add_kit(name)
      expect send("crew", "JOIN {name} haor").starts_with("OK ")
    }

    replies = tasks.map(names, name => send(name, "JOIN {name} char"))
    expect replies.sorted() == ["ERR full a village has room for 500 kits", "OK kits=500"]
    for at, reply in replies {
      village = if reply.starts_with("OK") { "char" } else { "haor" }
      expect kits_after_settings("crew")[at] == "village={village} readings=0"
    }

    expect send("crew", "JOIN k1 char") == "OK kits=500"
  })
}

test "whatever fails, a kit that's moving is in one village, and a confirmed move lasts" {
  with_server(() => {
    add_kit("a")
    expect send("crew", "JOIN a char") == "OK kits=1"
    reply = simulate(() => send("crew", "JOIN a haor"))

    power_loss()
    start([])
    villages = kits_after_settings("after")
    expect villages == ["village=haor readings=0"]
      or (villages == ["village=char readings=0"] and not reply.starts_with("OK"))
  })
}

// ## Weak days in a village

test "a weak day is unchecked until three others in its village saw it, and is then the weather's" {
  with_server(() => {
    for name in ["a", "b", "c", "d", "far"] {
      add_home(name, three_days(dull_day()))
      expect verdict_of(name) == "panel"
    }

    for at, name in ["a", "b", "c"] {
      expect send("crew", "JOIN {name} char") == "OK kits={at + 1}"
    }

    expect send("crew", "JOIN far haor") == "OK kits=1"
    expect each_day("a", "cause") == "unchecked unchecked unchecked"
    expect verdict_of("a") == "panel" and verdict_of("d") == "panel"
    expect weather_of("a") == "weather=0 unchecked=3 dark_after_weather=0"
    alone = send("crew", "DAYS d")

    expect send("crew", "JOIN d char") == "OK kits=4"
    expect send("crew", "DAYS a")
      .lines()[1..]
      .all(line => line.ends_with(" dark_min=180 cause=weather"))
    expect send("crew", "DAYS d") == alone.replace(" dark_min=180", " dark_min=180 cause=weather")
    expect send("crew", "CHECK a") == """
      OK 5
      verdict weather from=2027-01-01 to=2027-01-03
      evenings lit=0 dark=3 unknown=0
      panel enough=0 weak=3 unknown=0 dark_after_weak=3 peak_a=0.600 weather=3 unchecked=0 dark_after_weather=3
      battery unknown
      load normal=2 heavy=0 unknown=1 dark_after_heavy=0
      """
  })
}

test "a panel that gives under two thirds of its neighbors', for its size, isn't excused" {
  (panel_ma, panel_a, cause) =
    each((399, "2.8", "panel"), (400, "2.8", "weather"), (300, "1.4", "weather"))
  with_foggy_village(() => {
    add_to_char("e", three_days(dull_day(panel_ma)))
    expect send("crew", "KIT e usable_ah=30 panel_a={panel_a} daily_ah=9") == "OK"
    expect each_day("e", "cause") == "{cause} {cause} {cause}" and verdict_of("e") == cause
    expect each_day("a", "cause") == "weather weather weather" and verdict_of("a") == "weather"
  })
}

test "the weather is blamed only while more than half of the witnesses were weak" {
  with_foggy_village(() => {
    for name in ["f", "g"] { add_to_char(name, three_days(good_day)) }
    expect each_day("f", "cause") == "- - -" and each_day("g", "cause") == "- - -"
    expect verdict_of("f") == "none" and verdict_of("g") == "none"
    expect each_day("a", "cause") == "weather weather weather" and verdict_of("a") == "weather"

    add_to_char("h", three_days(good_day))
    expect each_day("a", "cause") == "panel panel panel" and verdict_of("a") == "panel"
  })
}

test "a witness is judged by its own present settings" {
  (settings, cause) = each(
    ("panel_a=2.8 daily_ah=3.6", "panel"),  // Its charging was enough.
    ("panel_a=1.866 daily_ah=9", "panel"),  // It did half as well again, for its size.
    ("panel_a=1.867 daily_ah=9", "weather"),
    ("panel_a=2.8 daily_ah=9 gap_min=4", "unchecked"),
    ("panel_a=2.8 daily_ah=9 cutoff_v=23 reconnect_v=25 float_v=27 full_v=28", "unchecked"),
  )
  with_foggy_village(() => {
    for name in ["b", "c"] {
      expect send("crew", "KIT {name} usable_ah=30 {settings}") == "OK"
    }

    expect each_day("a", "cause") == "{cause} {cause} {cause}"
  })
}

test "verdicts follow the present villages, and a kit that leaves gets its old answers" {
  with_server(() => {
    for name in ["a", "b", "c"] { add_to_char(name, three_days(dull_day())) }
    add_home("d", three_days(dull_day()))
    alone = own_answers("d")
    for _ in 0..2 { expect send("crew", "JOIN d char") == "OK kits=4" }
    add_kit("d")

    scenarios.close("crew")
    power_loss()
    start([])
    expect own_answers("d")[0].ends_with(" idle_a=0.030 village=char readings=864")
    expect verdict_of("a") == "weather"
    expect send("crew", "JOIN d haor") == "OK kits=1"
    expect verdict_of("a") == "panel"
    for _ in 0..2 { expect send("crew", "LEAVE d") == "OK" }
    expect send("crew", "SURVEY haor").starts_with("ERR missing ")
    expect own_answers("d") == alone
  })
}

// ## Surveys

test "a survey lists faults, then unknown, weather and none, with the darkest first in each" {
  with_foggy_village(() => {
    add_to_char("w", log_of(good_day + dull_day() + dull_day()))
    add_to_char("n", [])
    add_to_char("f", three_days(good_day))
    add_to_char("e", three_days(dull_day(399)))
    expect send("crew", "SURVEY char") == """
      OK 8
      e verdict=panel dark=3 lit=0 full=0 unchecked=0 from=2027-01-01 to=2027-01-03
      w verdict=weather,battery dark=2 lit=1 full=1 unchecked=0 from=2027-01-01 to=2027-01-03
      n verdict=unknown dark=0 lit=0 full=0 unchecked=0
      a verdict=weather dark=3 lit=0 full=0 unchecked=0 from=2027-01-01 to=2027-01-03
      b verdict=weather dark=3 lit=0 full=0 unchecked=0 from=2027-01-01 to=2027-01-03
      c verdict=weather dark=3 lit=0 full=0 unchecked=0 from=2027-01-01 to=2027-01-03
      d verdict=weather dark=3 lit=0 full=0 unchecked=0 from=2027-01-01 to=2027-01-03
      f verdict=none dark=0 lit=3 full=3 unchecked=0 from=2027-01-01 to=2027-01-03
      """

    lines = send("crew", "SURVEY char 2027-01-01 2027-01-01").lines()[1..]
    expect lines.map(line => line.cut(' ').0).join(" ") == "e n a b c d f w"
    expect lines[7]
      == "w verdict=none dark=0 lit=1 full=1 unchecked=0 from=2027-01-01 to=2027-01-01"
  })
}

test "a survey shows unchecked days, least_a and doubted readings" {
  with_foggy_village(() => {
    lose_a_day_of_d(is_doubted: true)
    lines = send("crew", "SURVEY char").lines()
    expect lines[1]
      == "a verdict=panel dark=3 lit=0 full=0 unchecked=1 from=2027-01-01 to=2027-01-03"
    expect lines.last()
      == "d verdict=weather dark=2 lit=0 full=0 unchecked=0 from=2027-01-01 to=2027-01-03 doubted=288"

    add_home("rahima", with_standby(three_days(worn_day(120))))
    expect upload("crew", ["2027-01-02T22:01:00+06:00 5 0 0"]).starts_with("OK added=1 ")
    expect send("crew", "JOIN rahima haor") == "OK kits=1"
    expect send("crew", "SURVEY haor 2027-01-03 2027-01-09")
      == "OK 1\nrahima verdict=unknown dark=0 lit=1 full=1 unchecked=0 from=2027-01-03 to=2027-01-03 "
        + "least_a=0.040 doubted=1"
  })
}

test "SURVEY needs a village with a kit, and real dates in order" {
  with_server(() => {
    add_kit("a")
    expect send("crew", "SURVEY a").starts_with("ERR missing ")
    for asked in ["", "x/y", "char 2027-01-01", "char 2027-01-03 2027-01-01"] {
      expect send("crew", "SURVEY {asked}").starts_with("ERR bad ")
    }
  })
}

test "a survey during a LEAVE and a FORGET shows the village at one moment" {
  with_foggy_village(() => {
    (during, _, _) = simulate(
      only: [],
      () => tasks.all(
        () => send("one", "SURVEY char 2027-01-01 2027-01-01"),
        () => send("two", "LEAVE d"),
        () => send("three", "FORGET d 2027-01-01 2027-01-03"),
      ),
    )
    verdicts = during.lines()[1..].map(line => line.words().list()[..2].join(" ")).join(", ")
    expect verdicts.replace("verdict=", "") is "a weather, b weather, c weather, d weather"
      | "a panel, b panel, c panel, d unknown" | "a panel, b panel, c panel"
  })
}

test "kits that join at the same time are each counted once, and each survey sees its own JOIN" {
  with_server(() => {
    names = ["a", "b", "c"]
    for name in names { add_kit(name) }
    replies = simulate(only: [], () => tasks.map(names, name => {
      joined = send(name, "JOIN {name} char")
      expect send(name, "SURVEY char").count("\n{name} verdict=unknown ") == 1
      joined
    }))

    expect replies.sorted() == ["OK kits=1", "OK kits=2", "OK kits=3"]
  })
}

// ## Any village, against a plain model

type Sky = black | dim | dull | fair | bright | full | gappy | patchy | floating | lost | doubted
data Spell { sky: Sky, goes_dark: Bool }

// A kit's days begin on 1 or 2 January. Most kits have the village's sky on most days.
data Plan { begins_late: Bool, is_small: Bool, own_skies: [Sky?; 4], goes_dark: [Bool; 4] }
type Date = Int where 1 <= it <= 3
type Plans = List<Plan> where 3 <= it.size <= 6

fn Spell.stretches(self) -> List<Stretch> {
  daytime: List<Stretch> = match @sky {
    :lost => return [:silent(1_440)]
    :doubted => return [:steady(1_440, 1_200, 0, 0)]
    :black => [:steady(360, 12_200, 0, 0)]
    :dim => [:steady(360, 12_200, 400, 0)]
    :dull => [:steady(360, 12_200, 600, 0)]
    :fair => [:steady(360, 12_200, 601, 0)]
    :bright => [:steady(360, 13_000, 1_500, 0)]
    :full => [:steady(360, 14_200, 300, 0)]
    :gappy => [:steady(180, 12_200, 100, 0), :silent(30), :steady(150, 12_200, 100, 0)]
    :patchy => [:steady(180, 12_200, 100, 0), :silent(150), :steady(30, 12_200, 100, 0)]
    :floating => [:steady(360, 13_600, 300, 0)]
  }

  evening = if @goes_dark { dull_day()[2..] } else { [Stretch.steady(540, 12_500, 0, 500)] }
  [Stretch.steady(540, 12_400, 0, 0)] + daytime + evening
}

// The model reads what DAYS says of each kit while it's in no village.
data Modeled { name: Text, panel_ma: Int, lines: List<Text> }

fn charge_in(line: Str) -> Int {
  units.parse_milli(field_in(line, "in_ah")) else panic("no in_ah")
}

// Only gappy and patchy days have readings and daylight missing. The log's last five minutes may be
// too.
fn credit_for(line: Str, panel_ma: Int) -> Int {
  minutes = match field_in(line, "missing_min") {
    "35" | "40" => 35
    "155" | "160" => 155
    else => 0
  }

  (minutes * panel_ma).ceil_div(60)
}

fn modeled_cause(home: Modeled, line: Str, everyone: [Modeled]) -> Text {
  if field_in(line, "charging") != "weak" { return "" }

  credited = charge_in(line) + credit_for(line, home.panel_ma)
  logged = everyone.filter(other => other.name != home.name).flat_map(other => {
    other.lines
      .filter(each => each[..10] == line[..10] and field_in(each, "readings") != "0")
      .map(each => (Text(each), other.panel_ma))
  })

  witnesses = logged.filter(other => field_in(other.0, "charging") != "unknown")
  if witnesses.size < 3 { return "unchecked" }

  [as_logged, all_credited, witnesses_credited] = [
    (witnesses, false),
    (logged, true),
    (witnesses, true),
  ].map(((compared, credits_them)) => {
    weak = compared.count(other => field_in(other.0, "charging") == "weak")
    lagged = compared.count(((day, panel_ma)) => {
      charge = charge_in(day) + if credits_them { credit_for(day, panel_ma) } else { 0 }
      credited * (2_800 / home.panel_ma) * 3 < charge * (2_800 / panel_ma) * 2
    })

    weak > compared.size / 2 and lagged <= compared.size / 2
  })[..] else panic("there are three comparisons")

  if not as_logged { return "panel" }
  if all_credited and witnesses_credited { "weather" } else { "unchecked" }
}

// What CHECK should say from `since` on, given what it says in no village.
fn modeled_check(home: Modeled, causes: [Text], since: Str, alone: Str) -> Text {
  var weather = 0, unchecked = 0, dark_after_weather = 0
  for at, line in home.lines {
    if line[..10] < since { continue }
    if causes[at] == "weather" { weather += 1 }
    if causes[at] == "unchecked" { unchecked += 1 }

    var lead_up = Set<Text>()
    for earlier in reverse max(at - 2, 0)..at + 1 {
      if causes[earlier] != "" { lead_up.add(causes[earlier]) }
      if home.lines[earlier].contains(" full=yes") { break }
    }

    if line.contains(" evening=dark") and lead_up.keys() == ["weather"] { dark_after_weather += 1 }
  }

  dark_after_weak = field_in(alone.lines()[3], "dark_after_weak").to_int() else panic("no count")
  is_excused = dark_after_weather > dark_after_weak / 2
  fields = " weather={weather} unchecked={unchecked} dark_after_weather={dark_after_weather}"
  alone
    .replace("verdict panel", if is_excused { "verdict weather" } else { "verdict panel" })
    .replace("\nbattery ", "{fields}\nbattery ")
}

// A kit's line in SURVEY, after what it's sorted by.
fn modeled_row(home: Modeled, since: Str, checked: Str) -> (Int, Int, Text) {
  lines = checked.lines()
  verdict = lines[1].words().list()[1]
  dark = field_in(lines[2], "dark").to_int() else panic("no count")
  full = home.lines.count(line => line[..10] >= since and line.contains(" full=yes"))
  var row = "{home.name} verdict={verdict} dark={dark} lit={field_in(lines[2], "lit")} full={full}"
  for (name, value) in [
    ("unchecked", field_in(lines[3], "unchecked")),
    ("from", field_in(lines[1], "from")),
    ("to", field_in(lines[1], "to")),
    ("least_a", field_in(lines[5], "least_a")),
    ("doubted", field_in(lines.get(6) else "", "readings")),
  ] {
    if value != "" { row.add(" {name}={value}") }
  }

  (["unknown", "weather", "none"].find(verdict) else -1, -dark, row)
}

test "DAYS, CHECK and SURVEY match a model, in any village" (
  skies: [Sky; 4],
  plans: Plans,
  date: Date,
) {
  set_time_limit(120s)
  since = "2027-01-0{date}"
  dates = if date == 1 { "" } else { "{since} 2027-01-09" }
  with_server(() => {
    var homes = List<Modeled>(), alone = List<Text>()
    for number, plan in plans {
      (name, panel_ma) = ("k{number}", if plan.is_small { 1_400 } else { 2_800 })
      spells = List.filled_by(4, at => {
        sky = if at == 0 and plan.begins_late { :lost } else { plan.own_skies[at] else skies[at] }
        Spell { sky, goes_dark: plan.goes_dark[at] }
      })

      log = log_of(spells.flat_map(spell => spell.stretches()))
      add_home(name, log)
      expect send("crew", "KIT {name} usable_ah=30 panel_a={format_milli(panel_ma)} daily_ah=9")
        == "OK"
      homes.push(Modeled {
        name,
        panel_ma,
        lines: send("crew", "DAYS {name}").lines()[1..].map(line => Text(line)),
      })

      alone.push(send("crew", "CHECK {name} {dates}"))
    }

    for home in reverse homes {
      expect send("crew", "JOIN {home.name} char").starts_with("OK ")
    }

    var rows = List<(Int, Int, Text)>()
    for number, home in homes {
      causes = home.lines.map(line => modeled_cause(home, line, homes))
      listed = send("crew", "DAYS {home.name}").lines()
      expect listed.size == 1 + home.lines.size
      for at, cause in causes {
        expect listed[1 + at] == home.lines[at] + if cause == "" { "" } else { " cause={cause}" }
      }

      checked = send("crew", "CHECK {home.name} {dates}")
      expect checked == modeled_check(home, causes, since, alone[number])
      rows.push(modeled_row(home, since, checked))
    }

    expect send("crew", "SURVEY char {dates}")
      == "OK {homes.size}\n{rows.sorted().map(row => row.2).join("\n")}"
  })
}

// ## Swaps

const swap_time = "2027-01-03T11:30:00+06:00"

test "a kit keeps one swap, which only SWAP changes, and which survives a power cut" {
  with_server(() => {
    for name in ["a", "rahima"] { add_kit(name) }
    expect send("crew", "SWAP rahima 2027-02-01T09:00:00+06:00") == "OK"
    expect send("crew", "SWAP rahima 2027-01-03T05:30:00Z") == "OK"
    expect send("crew", "JOIN rahima haor") == "OK kits=1"
    add_kit("rahima")
    expect upload("crew", [before_midnight, after_midnight]).starts_with("OK added=2 ")

    power_loss()
    start([])
    expect kits_after_settings("after")
      == ["readings=0", "village=haor swapped={swap_time} readings=2"]
    expect send("after", "LEAVE rahima") == "OK"
    expect send("after", "FORGET rahima 2027-01-01 2027-01-04") == "OK removed=2"
    expect kits_after_settings("after") == ["readings=0", "swapped={swap_time} readings=0"]
    for _ in 0..2 { expect send("after", "SWAP rahima none") == "OK" }

    power_loss()
    start([])
    expect kits_after_settings("later") == ["readings=0", "readings=0"]
  })
}

test "SWAP needs a known kit and a time like a reading's" {
  with_server(() => {
    add_kit("r")
    expect send("crew", "SWAP r {swap_time}") == "OK"
    for asked in ["zz none", "zz {swap_time}"] {
      expect send("crew", "SWAP {asked}").starts_with("ERR missing ")
    }

    for asked in [
      "",
      "r",
      "r 2027-01-03",
      "r 2027-02-30T11:30:00+06:00",
      "r 1999-06-01T11:30:00+06:00",
      "r 2027-01-03T11:30:00",
      "r 2027-01-03T11:30:00.5Z",
      "r none none",
      "x/y none",
    ] {
      expect send("crew", "SWAP {asked}").starts_with("ERR bad ")
    }

    expect kits_after_settings("crew") == ["swapped={swap_time} readings=0"]
  })
}

test "whatever fails, a kit has its old swap or its new one, and a confirmed one lasts" {
  with_server(() => {
    add_kit("a")
    expect send("crew", "SWAP a 2026-12-01T09:00:00+06:00") == "OK"
    reply = simulate(() => send("crew", "SWAP a {swap_time}"))

    power_loss()
    start([])
    kept = kits_after_settings("after")
    expect kept == ["swapped={swap_time} readings=0"]
      or (kept == ["swapped=2026-12-01T09:00:00+06:00 readings=0"] and not reply.starts_with("OK"))
  })
}

test "a SWAP, a KIT and a JOIN at the same time all take effect" {
  with_server(() => {
    add_kit("rahima")
    requests: List<Text> = ["SWAP rahima {swap_time}", "{new_kit} gap_min=30", "JOIN rahima char"]
    replies = simulate(only: [], () => tasks.map_index(3, i => send("crew-{i}", requests[i])))
    expect replies == ["OK", "OK", "OK kits=1"]
    expect send("crew", "KITS")
      .ends_with(" gap_min=30 idle_a=0.030 village=char swapped={swap_time} readings=0")
  })
}

// Kit r has two worn days and then two good ones.
fn with_replaced_battery(scenario: fn()) {
  with_server(() => {
    expect send("crew", "KIT r usable_ah=12 panel_a=2.8 daily_ah=9") == "OK"
    log = log_of(worn_day() + worn_day() + good_day + good_day)
    expect upload_log(log, "r") == "OK added=1152 repeated=0 blank=0"
    scenario()
  })
}

test "the estimate starts again after a swap, and a full charge is worth usable_ah" {
  with_replaced_battery(() => {
    before = days_of("r")
    expect before.map(line => field_in(line, "close_ah")) == List.filled(4, Text("0.000"))
    expect send("crew", "SWAP r {swap_time}") == "OK"
    after = days_of("r")
    expect after[..2] == before[..2]
    expect after[2]
      == "2027-01-03 readings=288 missing_min=0 open_ah=0.000 in_ah=9.300 out_ah=6.000 "
        + "correction_ah=2.700 at_full_ah=4.916 at_limits_ah=-2.216 close_ah=6.000 "
        + "estimate=counted charging=enough use=normal evening=lit full=yes"
    expect field_in(after[3], "open_ah") == "6.000" and field_in(after[3], "close_ah") == "6.000"
  })
}

test "a run that's under way at a swap is neither battery's, but its evening is still dark" {
  (clock, ending) = each(
    (
      "20:59:59",
      " estimate=guess charging=enough use=normal evening=dark dark_from=21:00 dark_min=120 full=yes",
    ),
    ("21:00:00", " full=yes battery=worn capacity_ah=6.000..6.000"),
  )
  with_replaced_battery(() => {
    expect send("crew", "SWAP r 2027-01-02T{clock}+06:00") == "OK"
    day = days_of("r")[1]
    expect day.ends_with(ending) and day.contains(" at_swap_ah=6.000 close_ah=6.000 ")
  })
}

test "a doubted reading isn't the first one after a swap" {
  with_replaced_battery(() => {
    expect send("crew", "SWAP r 2027-01-02T23:56:00+06:00") == "OK"
    before = days_of("r")
    expect field_in(before[2], "at_swap_ah") == "6.000"
    expect send("crew", "UPLOAD r\n2027-01-02T23:57:00+06:00 5 0 0\nEND").starts_with("OK added=1 ")
    expect days_of("r") == before
  })
}

// The swap is on the morning of the first good day.
fn with_recorded_swap(scenario: fn()) {
  with_replaced_battery(() => {
    expect send("crew", "CHECK r").contains("\nverdict battery from=2027-01-01 to=2027-01-04\n")
    expect send("crew", "SWAP r {swap_time}") == "OK"
    scenario()
  })
}

test "CHECK and SURVEY begin on the swap's day, and no longer blame the old battery" {
  with_recorded_swap(() => {
    checked = send("crew", "CHECK r")
    expect checked == """
      OK 5
      verdict none from=2027-01-03 to=2027-01-04
      evenings lit=2 dark=0 unknown=0
      panel enough=2 weak=0 unknown=0 dark_after_weak=0 peak_a=2.000
      battery unknown
      load normal=1 heavy=0 unknown=1 dark_after_heavy=0
      """

    answers = own_answers("r")
    expect send("crew", "SWAP r 2027-01-03T05:30:00Z") == "OK"
    expect own_answers("r") == answers
    expect send("crew", "JOIN r haor") == "OK kits=1"
    expect send("crew", "KIT r usable_ah=12 panel_a=2.8 daily_ah=9") == "OK"

    power_loss()
    start([])
    expect kits_after_settings("after") == ["village=haor swapped={swap_time} readings=1152"]
    expect send("after", "SURVEY haor")
      == "OK 1\nr verdict=none dark=0 lit=2 full=2 unchecked=0 from=2027-01-03 to=2027-01-04"
    expect send("after", "LEAVE r") == "OK"
    expect send("after", "FORGET r 2027-01-01 2027-01-04") == "OK removed=1152"
    expect kits_after_settings("after") == ["swapped={swap_time} readings=0"]
  })
}

test "the old battery's runs count only for dates that end before the swap's day" {
  with_recorded_swap(() => {
    early = send("crew", "CHECK r 2027-01-01 2027-01-02").lines()
    expect early[1] == "verdict battery from=2027-01-01 to=2027-01-02"
    expect early[4]
      == "battery worn capacity_ah=6.000..6.000 full=2027-01-02T13:55:00+06:00 "
        + "cutoff=2027-01-02T21:00:00+06:00"

    across = send("crew", "CHECK r 2027-01-01 2027-01-03").lines()
    expect across[1] == "verdict unknown from=2027-01-01 to=2027-01-03"
    expect across[2] == "evenings lit=1 dark=2 unknown=0" and across[4] == "battery unknown"

    // It goes by the dates that are given, even if the log ends sooner.
    expect send("crew", "FORGET r 2027-01-03 2027-01-04") == "OK removed=576"
    expect verdict_of("r 2027-01-01 2027-01-03") == "unknown"
  })
}

test "a new battery is blamed for a worn run of its own" {
  with_recorded_swap(() => {
    fifth = log_of([Stretch.silent(4 * 1_440)] + worn_day())
    expect upload_log(fifth, "r") == "OK added=288 repeated=0 blank=0"
    lines = send("crew", "CHECK r").lines()
    expect lines[1] == "verdict battery from=2027-01-03 to=2027-01-05"
    expect lines[4]
      == "battery worn capacity_ah=6.000..6.000 full=2027-01-05T13:55:00+06:00 "
        + "cutoff=2027-01-05T21:00:00+06:00"
  })
}

test "a swap after the log leaves nothing to check, and one that's removed or before it changes nothing" {
  with_replaced_battery(() => {
    before = own_answers("r")
    expect send("crew", "SWAP r {swap_time}") == "OK"
    expect send("crew", "SWAP r 2027-01-10T09:00:00+06:00") == "OK"
    expect send("crew", "DAYS r") == before[1]
    expect send("crew", "CHECK r") == """
      OK 5
      verdict unknown
      evenings lit=0 dark=0 unknown=0
      panel enough=0 weak=0 unknown=0 dark_after_weak=0
      battery unknown
      load normal=0 heavy=0 unknown=0 dark_after_heavy=0
      """

    for _ in 0..2 { expect send("crew", "SWAP r none") == "OK" }
    expect own_answers("r") == before
    expect send("crew", "SWAP r 2026-12-01T09:00:00+06:00") == "OK"
    expect own_answers("r")[1..] == before[1..]
  })
}

test "a kit is still a witness for the days before its swap" {
  with_foggy_village(() => {
    before = own_answers("a")
    expect send("crew", "SWAP d {swap_time}") == "OK"
    expect own_answers("a") == before
    expect each_day("d", "cause") == "weather weather weather"
    expect send("crew", "SURVEY char").lines().last()
      == "d verdict=weather dark=1 lit=0 full=0 unchecked=0 from=2027-01-03 to=2027-01-03"
  })
}
