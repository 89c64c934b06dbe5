// These tests run the real main on a simulated network, disk and clock.
import tasks
import server/scenarios { power_loss, send_sigterm, start, write_bytes }
import ./fixtures { dull_day, good_day, log_of, Stretch, three_days, with_standby, worn_day }
import ./units { format_milli }
import ./scenes/crew {
  add_home, add_kit, add_to_char, after_midnight, before_midnight, each_day, field_in,
  kits_after_settings, lose_a_day_of_d, new_kit, own_answers, send, upload, verdict_of, weather_of,
  with_foggy_village,
}

with scenarios

pub fn with_server(scenario: fn()) { scenarios.run(main, settings: ["--port", "8090"], scenario) }

test "a kit's latest settings survive a power cut" {
  with_server(() => {
    expect send("before", new_kit) == "OK"
    expect send("before", "{new_kit} gap_min=30 cutoff_v=11.5") == "OK"
    expect send("before", "KIT rahima") == "ERR bad usable_ah is needed"

    power_loss()
    start([])
    expect send("after", "KITS")
      == "OK 1\nrahima usable_ah=30.000 panel_a=2.800 daily_ah=9.000 cutoff_v=11.500 "
        + "reconnect_v=12.600 float_v=13.400 full_v=14.100 gap_min=30 idle_a=0.030 readings=0"
  })
}

test "a line that isn't a command closes the connection, and the lines after it aren't run" {
  with_server(() => {
    reply = write_bytes("stranger", "HELLO\n{new_kit}\n", 1s)
    expect reply.bytes().starts_with("ERR unknown ") and reply.is_closed()
    expect send("crew", "\r\nKITS\r") == "OK 0"
  })
}

test "QUIT closes the connection after the earlier replies" {
  with_server(() => {
    reply = write_bytes("crew", "KITS\nQUIT\nKITS\n", 1s)
    expect reply.bytes() == "OK 0\nOK\n" and reply.is_closed()
  })
}

test "a line that's too long is refused" {
  with_server(() => {
    expect send("crew", "x".repeat(1_025)) == "ERR bad a line has at most 1024 bytes"
  })
}

test "a shutdown doesn't wait for an idle client" {
  with_server(() => {
    expect send("crew", new_kit) == "OK"
    since = scenarios.checkpoint()
    send_sigterm()
    expect since.exit_codes() == [0]
    expect scenarios.checkpoint().at - since.at < 1_000
  })
}

test "a client that leaves its replies unread for a minute is dropped, with its later requests" {
  (pause, is_served) = each((50s, true), (70s, false))
  requests = """
    {new_kit}
    UPLOAD rahima
    2027-01-01T00:00:00Z 12 0 0
    2036-12-31T00:00:00Z 12 0 0
    END
    DAYS rahima
    KIT later usable_ah=30 panel_a=2.8 daily_ah=9
    QUIT
    """
  with_server(() => {
    _ = write_bytes("crew", "{requests}\n", 0s)
    scenarios.wait(pause)
    rest = write_bytes("crew", "", 10s)
    expect rest.is_closed() and not rest.bytes().contains("ERR")
    expect rest.bytes().ends_with("\nOK\nOK\n") == is_served
    expect send("checker", "KITS").contains("\nlater ") == is_served
  })
}

// ## Villages

test "a kit is in one village at most, which KIT, UPLOAD, FORGET and a power cut leave alone" {
  with_server(() => {
    for name in ["a", "rahima"] { add_kit(name) }
    expect send("crew", "JOIN a char") == "OK kits=1"
    for _ in 0..2 { expect send("crew", "JOIN rahima char") == "OK kits=2" }
    add_kit("rahima")
    expect upload("crew", [before_midnight, after_midnight]).starts_with("OK added=2 ")
    expect send("crew", "FORGET rahima 2027-01-01 2027-01-01") == "OK removed=1"

    power_loss()
    start([])
    expect kits_after_settings("after") == ["village=char readings=0", "village=char readings=1"]
    expect send("after", "JOIN rahima a") == "OK kits=1"
    expect send("after", "JOIN a char") == "OK kits=1"
    for _ in 0..2 { expect send("after", "LEAVE a") == "OK" }

    power_loss()
    start([])
    expect kits_after_settings("later") == ["readings=0", "village=a readings=1"]
  })
}

test "JOIN and LEAVE need a known kit and good names" {
  with_server(() => {
    add_kit("a")
    for request in ["JOIN zz char", "LEAVE zz"] {
      expect send("crew", request).starts_with("ERR missing ")
    }

    for request in ["JOIN a", "JOIN a x/y", "JOIN a char haor", "LEAVE", "LEAVE a char"] {
      expect send("crew", request).starts_with("ERR bad ")
    }

    expect kits_after_settings("crew") == ["readings=0"]
  })
}

test "of two kits that ask for a village's last place, one gets it and the other stays put" {
  with_server(() => {
    for number in 1..500 {
      add_kit("k{number}")
      expect send("crew", "JOIN k{number} char") == "OK kits={number}"
    }

    names = ["a", "b"]
    for name in names {
      add_kit(name)
      expect send("crew", "JOIN {name} haor").starts_with("OK ")
    }

    replies = tasks.map(names, name => send(name, "JOIN {name} char"))
    expect replies.sorted() == ["ERR full a village has room for 500 kits", "OK kits=500"]
    for at, reply in replies {
      village = if reply.starts_with("OK") { "char" } else { "haor" }
      expect kits_after_settings("crew")[at] == "village={village} readings=0"
    }

    expect send("crew", "JOIN k1 char") == "OK kits=500"
  })
}

test "whatever fails, a kit that's moving is in one village, and a confirmed move lasts" {
  with_server(() => {
    add_kit("a")
    expect send("crew", "JOIN a char") == "OK kits=1"
    reply = simulate(() => send("crew", "JOIN a haor"))

    power_loss()
    start([])
    villages = kits_after_settings("after")
    expect villages == ["village=haor readings=0"]
      or (villages == ["village=char readings=0"] and not reply.starts_with("OK"))
  })
}

// ## Weak days in a village

test "a weak day is unchecked until three others in its village saw it, and is then the weather's" {
  with_server(() => {
    for name in ["a", "b", "c", "d", "far"] {
      add_home(name, three_days(dull_day()))
      expect verdict_of(name) == "panel"
    }

    for at, name in ["a", "b", "c"] {
      expect send("crew", "JOIN {name} char") == "OK kits={at + 1}"
    }

    expect send("crew", "JOIN far haor") == "OK kits=1"
    expect each_day("a", "cause") == "unchecked unchecked unchecked"
    expect verdict_of("a") == "panel" and verdict_of("d") == "panel"
    expect weather_of("a") == "weather=0 unchecked=3 dark_after_weather=0"
    alone = send("crew", "DAYS d")

    expect send("crew", "JOIN d char") == "OK kits=4"
    expect send("crew", "DAYS a")
      .lines()[1..]
      .all(line => line.ends_with(" dark_min=180 cause=weather"))
    expect send("crew", "DAYS d") == alone.replace(" dark_min=180", " dark_min=180 cause=weather")
    expect send("crew", "CHECK a") == """
      OK 5
      verdict weather from=2027-01-01 to=2027-01-03
      evenings lit=0 dark=3 unknown=0
      panel enough=0 weak=3 unknown=0 dark_after_weak=3 peak_a=0.600 weather=3 unchecked=0 dark_after_weather=3
      battery unknown
      load normal=2 heavy=0 unknown=1 dark_after_heavy=0
      """
  })
}

test "a panel that gives under two thirds of its neighbors', for its size, isn't excused" {
  (panel_ma, panel_a, cause) =
    each((399, "2.8", "panel"), (400, "2.8", "weather"), (300, "1.4", "weather"))
  with_foggy_village(() => {
    add_to_char("e", three_days(dull_day(panel_ma)))
    expect send("crew", "KIT e usable_ah=30 panel_a={panel_a} daily_ah=9") == "OK"
    expect each_day("e", "cause") == "{cause} {cause} {cause}" and verdict_of("e") == cause
    expect each_day("a", "cause") == "weather weather weather" and verdict_of("a") == "weather"
  })
}

test "the weather is blamed only while more than half of the witnesses were weak" {
  with_foggy_village(() => {
    for name in ["f", "g"] { add_to_char(name, three_days(good_day)) }
    expect each_day("f", "cause") == "- - -" and each_day("g", "cause") == "- - -"
    expect verdict_of("f") == "none" and verdict_of("g") == "none"
    expect each_day("a", "cause") == "weather weather weather" and verdict_of("a") == "weather"

    add_to_char("h", three_days(good_day))
    expect each_day("a", "cause") == "panel panel panel" and verdict_of("a") == "panel"
  })
}

test "a witness is judged by its own present settings" {
  (settings, cause) = each(
    ("panel_a=2.8 daily_ah=3.6", "panel"),  // Its charging was enough.
    ("panel_a=1.866 daily_ah=9", "panel"),  // It did half as well again, for its size.
    ("panel_a=1.867 daily_ah=9", "weather"),
    ("panel_a=2.8 daily_ah=9 gap_min=4", "unchecked"),
    ("panel_a=2.8 daily_ah=9 cutoff_v=23 reconnect_v=25 float_v=27 full_v=28", "unchecked"),
  )
  with_foggy_village(() => {
    for name in ["b", "c"] {
      expect send("crew", "KIT {name} usable_ah=30 {settings}") == "OK"
    }

    expect each_day("a", "cause") == "{cause} {cause} {cause}"
  })
}

test "verdicts follow the present villages, and a kit that leaves gets its old answers" {
  with_server(() => {
    for name in ["a", "b", "c"] { add_to_char(name, three_days(dull_day())) }
    add_home("d", three_days(dull_day()))
    alone = own_answers("d")
    for _ in 0..2 { expect send("crew", "JOIN d char") == "OK kits=4" }
    add_kit("d")

    scenarios.close("crew")
    power_loss()
    start([])
    expect own_answers("d")[0].ends_with(" idle_a=0.030 village=char readings=864")
    expect verdict_of("a") == "weather"
    expect send("crew", "JOIN d haor") == "OK kits=1"
    expect verdict_of("a") == "panel"
    for _ in 0..2 { expect send("crew", "LEAVE d") == "OK" }
    expect send("crew", "SURVEY haor").starts_with("ERR missing ")
    expect own_answers("d") == alone
  })
}

// ## Surveys

test "a survey lists faults, then unknown, weather and none, with the darkest first in each" {
  with_foggy_village(() => {
    add_to_char("w", log_of(good_day + dull_day() + dull_day()))
    add_to_char("n", [])
    add_to_char("f", three_days(good_day))
    add_to_char("e", three_days(dull_day(399)))
    expect send("crew", "SURVEY char") == """
      OK 8
      e verdict=panel dark=3 lit=0 full=0 unchecked=0 from=2027-01-01 to=2027-01-03
      w verdict=weather,battery dark=2 lit=1 full=1 unchecked=0 from=2027-01-01 to=2027-01-03
      n verdict=unknown dark=0 lit=0 full=0 unchecked=0
      a verdict=weather dark=3 lit=0 full=0 unchecked=0 from=2027-01-01 to=2027-01-03
      b verdict=weather dark=3 lit=0 full=0 unchecked=0 from=2027-01-01 to=2027-01-03
      c verdict=weather dark=3 lit=0 full=0 unchecked=0 from=2027-01-01 to=2027-01-03
      d verdict=weather dark=3 lit=0 full=0 unchecked=0 from=2027-01-01 to=2027-01-03
      f verdict=none dark=0 lit=3 full=3 unchecked=0 from=2027-01-01 to=2027-01-03
      """

    lines = send("crew", "SURVEY char 2027-01-01 2027-01-01").lines()[1..]
    expect lines.map(line => line.cut(' ').0).join(" ") == "e n a b c d f w"
    expect lines[7]
      == "w verdict=none dark=0 lit=1 full=1 unchecked=0 from=2027-01-01 to=2027-01-01"
  })
}

test "a survey shows unchecked days, least_a and doubted readings" {
  with_foggy_village(() => {
    lose_a_day_of_d(is_doubted: true)
    lines = send("crew", "SURVEY char").lines()
    expect lines[1]
      == "a verdict=panel dark=3 lit=0 full=0 unchecked=1 from=2027-01-01 to=2027-01-03"
    expect lines.last()
      == "d verdict=weather dark=2 lit=0 full=0 unchecked=0 from=2027-01-01 to=2027-01-03 doubted=288"

    add_home("rahima", with_standby(three_days(worn_day(120))))
    expect upload("crew", ["2027-01-02T22:01:00+06:00 5 0 0"]).starts_with("OK added=1 ")
    expect send("crew", "JOIN rahima haor") == "OK kits=1"
    expect send("crew", "SURVEY haor 2027-01-03 2027-01-09")
      == "OK 1\nrahima verdict=unknown dark=0 lit=1 full=1 unchecked=0 from=2027-01-03 to=2027-01-03 "
        + "least_a=0.040 doubted=1"
  })
}

test "SURVEY needs a village with a kit, and real dates in order" {
  with_server(() => {
    add_kit("a")
    expect send("crew", "SURVEY a").starts_with("ERR missing ")
    for asked in ["", "x/y", "char 2027-01-01", "char 2027-01-03 2027-01-01"] {
      expect send("crew", "SURVEY {asked}").starts_with("ERR bad ")
    }
  })
}

test "a survey during a LEAVE and a FORGET shows the village at one moment" {
  with_foggy_village(() => {
    (during, _, _) = simulate(
      only: [],
      () => tasks.all(
        () => send("one", "SURVEY char 2027-01-01 2027-01-01"),
        () => send("two", "LEAVE d"),
        () => send("three", "FORGET d 2027-01-01 2027-01-03"),
      ),
    )
    verdicts = during.lines()[1..].map(line => line.words().list()[..2].join(" ")).join(", ")
    expect verdicts.replace("verdict=", "") is "a weather, b weather, c weather, d weather"
      | "a panel, b panel, c panel, d unknown" | "a panel, b panel, c panel"
  })
}

test "kits that join at the same time are each counted once, and each survey sees its own JOIN" {
  with_server(() => {
    names = ["a", "b", "c"]
    for name in names { add_kit(name) }
    replies = simulate(only: [], () => tasks.map(names, name => {
      joined = send(name, "JOIN {name} char")
      expect send(name, "SURVEY char").count("\n{name} verdict=unknown ") == 1
      joined
    }))

    expect replies.sorted() == ["OK kits=1", "OK kits=2", "OK kits=3"]
  })
}

// ## Any village, against a plain model

type Sky = black | dim | dull | fair | bright | full | gappy | patchy | floating | lost | doubted
data Spell { sky: Sky, goes_dark: Bool }

// A kit's days begin on 1 or 2 January. Most kits have the village's sky on most days.
data Plan { begins_late: Bool, is_small: Bool, own_skies: [Sky?; 4], goes_dark: [Bool; 4] }
type Date = Int where 1 <= it <= 3
type Plans = List<Plan> where 3 <= it.size <= 6

fn Spell.stretches(self) -> List<Stretch> {
  daytime: List<Stretch> = match @sky {
    :lost => return [:silent(1_440)]
    :doubted => return [:steady(1_440, 1_200, 0, 0)]
    :black => [:steady(360, 12_200, 0, 0)]
    :dim => [:steady(360, 12_200, 400, 0)]
    :dull => [:steady(360, 12_200, 600, 0)]
    :fair => [:steady(360, 12_200, 601, 0)]
    :bright => [:steady(360, 13_000, 1_500, 0)]
    :full => [:steady(360, 14_200, 300, 0)]
    :gappy => [:steady(180, 12_200, 100, 0), :silent(30), :steady(150, 12_200, 100, 0)]
    :patchy => [:steady(180, 12_200, 100, 0), :silent(150), :steady(30, 12_200, 100, 0)]
    :floating => [:steady(360, 13_600, 300, 0)]
  }

  evening = if @goes_dark { dull_day()[2..] } else { [Stretch.steady(540, 12_500, 0, 500)] }
  [Stretch.steady(540, 12_400, 0, 0)] + daytime + evening
}

// The model reads what DAYS says of each kit while it's in no village.
data Modeled { name: Text, panel_ma: Int, lines: List<Text> }

fn charge_in(line: Str) -> Int {
  units.parse_milli(field_in(line, "in_ah")) else panic("no in_ah")
}

// Only gappy and patchy days have readings and daylight missing. The log's last five minutes may be
// too.
fn credit_for(line: Str, panel_ma: Int) -> Int {
  minutes = match field_in(line, "missing_min") {
    "35" | "40" => 35
    "155" | "160" => 155
    else => 0
  }

  (minutes * panel_ma).ceil_div(60)
}

fn modeled_cause(home: Modeled, line: Str, everyone: [Modeled]) -> Text {
  if field_in(line, "charging") != "weak" { return "" }

  credited = charge_in(line) + credit_for(line, home.panel_ma)
  logged = everyone.filter(other => other.name != home.name).flat_map(other => {
    other.lines
      .filter(each => each[..10] == line[..10] and field_in(each, "readings") != "0")
      .map(each => (Text(each), other.panel_ma))
  })

  witnesses = logged.filter(other => field_in(other.0, "charging") != "unknown")
  if witnesses.size < 3 { return "unchecked" }

  [as_logged, all_credited, witnesses_credited] = [
    (witnesses, false),
    (logged, true),
    (witnesses, true),
  ].map(((compared, credits_them)) => {
    weak = compared.count(other => field_in(other.0, "charging") == "weak")
    lagged = compared.count(((day, panel_ma)) => {
      charge = charge_in(day) + if credits_them { credit_for(day, panel_ma) } else { 0 }
      credited * (2_800 / home.panel_ma) * 3 < charge * (2_800 / panel_ma) * 2
    })

    weak > compared.size / 2 and lagged <= compared.size / 2
  })[..] else panic("there are three comparisons")

  if not as_logged { return "panel" }
  if all_credited and witnesses_credited { "weather" } else { "unchecked" }
}

// What CHECK should say from `since` on, given what it says in no village.
fn modeled_check(home: Modeled, causes: [Text], since: Str, alone: Str) -> Text {
  var weather = 0, unchecked = 0, dark_after_weather = 0
  for at, line in home.lines {
    if line[..10] < since { continue }
    if causes[at] == "weather" { weather += 1 }
    if causes[at] == "unchecked" { unchecked += 1 }

    var lead_up = Set<Text>()
    for earlier in reverse max(at - 2, 0)..at + 1 {
      if causes[earlier] != "" { lead_up.add(causes[earlier]) }
      if home.lines[earlier].contains(" full=yes") { break }
    }

    if line.contains(" evening=dark") and lead_up.keys() == ["weather"] { dark_after_weather += 1 }
  }

  dark_after_weak = field_in(alone.lines()[3], "dark_after_weak").to_int() else panic("no count")
  is_excused = dark_after_weather > dark_after_weak / 2
  fields = " weather={weather} unchecked={unchecked} dark_after_weather={dark_after_weather}"
  alone
    .replace("verdict panel", if is_excused { "verdict weather" } else { "verdict panel" })
    .replace("\nbattery ", "{fields}\nbattery ")
}

// A kit's line in SURVEY, after what it's sorted by.
fn modeled_row(home: Modeled, since: Str, checked: Str) -> (Int, Int, Text) {
  lines = checked.lines()
  verdict = lines[1].words().list()[1]
  dark = field_in(lines[2], "dark").to_int() else panic("no count")
  full = home.lines.count(line => line[..10] >= since and line.contains(" full=yes"))
  var row = "{home.name} verdict={verdict} dark={dark} lit={field_in(lines[2], "lit")} full={full}"
  for (name, value) in [
    ("unchecked", field_in(lines[3], "unchecked")),
    ("from", field_in(lines[1], "from")),
    ("to", field_in(lines[1], "to")),
    ("least_a", field_in(lines[5], "least_a")),
    ("doubted", field_in(lines.get(6) else "", "readings")),
  ] {
    if value != "" { row.add(" {name}={value}") }
  }

  (["unknown", "weather", "none"].find(verdict) else -1, -dark, row)
}

test "DAYS, CHECK and SURVEY match a model, in any village" (
  skies: [Sky; 4],
  plans: Plans,
  date: Date,
) {
  set_time_limit(120s)
  since = "2027-01-0{date}"
  dates = if date == 1 { "" } else { "{since} 2027-01-09" }
  with_server(() => {
    var homes = List<Modeled>(), alone = List<Text>()
    for number, plan in plans {
      (name, panel_ma) = ("k{number}", if plan.is_small { 1_400 } else { 2_800 })
      spells = List.filled_by(4, at => {
        sky = if at == 0 and plan.begins_late { :lost } else { plan.own_skies[at] else skies[at] }
        Spell { sky, goes_dark: plan.goes_dark[at] }
      })

      log = log_of(spells.flat_map(spell => spell.stretches()))
      add_home(name, log)
      expect send("crew", "KIT {name} usable_ah=30 panel_a={format_milli(panel_ma)} daily_ah=9")
        == "OK"
      homes.push(Modeled {
        name,
        panel_ma,
        lines: send("crew", "DAYS {name}").lines()[1..].map(line => Text(line)),
      })

      alone.push(send("crew", "CHECK {name} {dates}"))
    }

    for home in reverse homes {
      expect send("crew", "JOIN {home.name} char").starts_with("OK ")
    }

    var rows = List<(Int, Int, Text)>()
    for number, home in homes {
      causes = home.lines.map(line => modeled_cause(home, line, homes))
      listed = send("crew", "DAYS {home.name}").lines()
      expect listed.size == 1 + home.lines.size
      for at, cause in causes {
        expect listed[1 + at] == home.lines[at] + if cause == "" { "" } else { " cause={cause}" }
      }

      checked = send("crew", "CHECK {home.name} {dates}")
      expect checked == modeled_check(home, causes, since, alone[number])
      rows.push(modeled_row(home, since, checked))
    }

    expect send("crew", "SURVEY char {dates}")
      == "OK {homes.size}\n{rows.sorted().map(row => row.2).join("\n")}"
  })
}
