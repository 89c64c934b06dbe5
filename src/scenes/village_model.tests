// Any village, against a plain model of the rules for the weather and for a survey's order.
import server/scenarios
import ../fixtures { dull_day, log_of, Stretch }
import ../main { with_server }
import ../units { format_milli }
import ./crew { add_home, field_in, send }

with scenarios

type Sky = black | dim | dull | fair | bright | full | gappy | patchy | floating | lost | doubted
data Spell { sky: Sky, goes_dark: Bool }

// A kit's days begin on 1 or 2 January. Most kits have the village's sky on most days.
data Plan { begins_late: Bool, is_small: Bool, own_skies: [Sky?; 4], goes_dark: [Bool; 4] }
type Date = Int where 1 <= it <= 3
type Plans = List<Plan> where 3 <= it.size <= 6

fn Spell.stretches(self) -> List<Stretch> {
  daytime: List<Stretch> = match @sky {
    :lost => return [:silent(1_440)]
    :doubted => return [:steady(1_440, 1_200, 0, 0)]
    :black => [:steady(360, 12_200, 0, 0)]
    :dim => [:steady(360, 12_200, 400, 0)]
    :dull => [:steady(360, 12_200, 600, 0)]
    :fair => [:steady(360, 12_200, 601, 0)]
    :bright => [:steady(360, 13_000, 1_500, 0)]
    :full => [:steady(360, 14_200, 300, 0)]
    :gappy => [:steady(180, 12_200, 100, 0), :silent(30), :steady(150, 12_200, 100, 0)]
    :patchy => [:steady(180, 12_200, 100, 0), :silent(150), :steady(30, 12_200, 100, 0)]
    :floating => [:steady(360, 13_600, 300, 0)]
  }

  evening = if @goes_dark { dull_day()[2..] } else { [Stretch.steady(540, 12_500, 0, 500)] }
  [Stretch.steady(540, 12_400, 0, 0)] + daytime + evening
}

// The model reads what DAYS says of each kit while it's in no village.
data Modeled { name: Text, panel_ma: Int, lines: List<Text> }

fn charge_in(line: Str) -> Int {
  units.parse_milli(field_in(line, "in_ah")) else panic("no in_ah")
}

// Only gappy and patchy days have readings and daylight missing. The log's last five minutes may be
// too.
fn credit_for(line: Str, panel_ma: Int) -> Int {
  minutes = match field_in(line, "missing_min") {
    "35" | "40" => 35
    "155" | "160" => 155
    else => 0
  }

  (minutes * panel_ma).ceil_div(60)
}

fn modeled_cause(home: Modeled, line: Str, everyone: [Modeled]) -> Text {
  if field_in(line, "charging") != "weak" { return "" }

  credited = charge_in(line) + credit_for(line, home.panel_ma)
  logged = everyone.filter(other => other.name != home.name).flat_map(other => {
    other.lines
      .filter(each => each[..10] == line[..10] and field_in(each, "readings") != "0")
      .map(each => (Text(each), other.panel_ma))
  })

  witnesses = logged.filter(other => field_in(other.0, "charging") != "unknown")
  if witnesses.size < 3 { return "unchecked" }

  [as_logged, all_credited, witnesses_credited] = [
    (witnesses, false),
    (logged, true),
    (witnesses, true),
  ].map(((compared, credits_them)) => {
    weak = compared.count(other => field_in(other.0, "charging") == "weak")
    lagged = compared.count(((day, panel_ma)) => {
      charge = charge_in(day) + if credits_them { credit_for(day, panel_ma) } else { 0 }
      credited * (2_800 / home.panel_ma) * 3 < charge * (2_800 / panel_ma) * 2
    })

    weak > compared.size / 2 and lagged <= compared.size / 2
  })[..] else panic("there are three comparisons")

  if not as_logged { return "panel" }
  if all_credited and witnesses_credited { "weather" } else { "unchecked" }
}

// What CHECK should say from `since` on, given what it says in no village.
fn modeled_check(home: Modeled, causes: [Text], since: Str, alone: Str) -> Text {
  var weather = 0, unchecked = 0, dark_after_weather = 0
  for at, line in home.lines {
    if line[..10] < since { continue }
    if causes[at] == "weather" { weather += 1 }
    if causes[at] == "unchecked" { unchecked += 1 }

    var lead_up = Set<Text>()
    for earlier in reverse max(at - 2, 0)..at + 1 {
      if causes[earlier] != "" { lead_up.add(causes[earlier]) }
      if home.lines[earlier].contains(" full=yes") { break }
    }

    if line.contains(" evening=dark") and lead_up.keys() == ["weather"] { dark_after_weather += 1 }
  }

  dark_after_weak = field_in(alone.lines()[3], "dark_after_weak").to_int() else panic("no count")
  is_excused = dark_after_weather > dark_after_weak / 2
  fields = " weather={weather} unchecked={unchecked} dark_after_weather={dark_after_weather}"
  alone
    .replace("verdict panel", if is_excused { "verdict weather" } else { "verdict panel" })
    .replace("\nbattery ", "{fields}\nbattery ")
}

// A kit's line in SURVEY, after what it's sorted by.
fn modeled_row(home: Modeled, since: Str, checked: Str) -> (Int, Int, Text) {
  lines = checked.lines()
  verdict = lines[1].words().list()[1]
  dark = field_in(lines[2], "dark").to_int() else panic("no count")
  full = home.lines.count(line => line[..10] >= since and line.contains(" full=yes"))
  var row = "{home.name} verdict={verdict} dark={dark} lit={field_in(lines[2], "lit")} full={full}"
  for (name, value) in [
    ("unchecked", field_in(lines[3], "unchecked")),
    ("from", field_in(lines[1], "from")),
    ("to", field_in(lines[1], "to")),
    ("least_a", field_in(lines[5], "least_a")),
    ("doubted", field_in(lines.get(6) else "", "readings")),
  ] {
    if value != "" { row.add(" {name}={value}") }
  }

  (["unknown", "weather", "none"].find(verdict) else -1, -dark, row)
}

test "DAYS, CHECK and SURVEY match a model, in any village" (
  skies: [Sky; 4],
  plans: Plans,
  date: Date,
) {
  set_time_limit(120s)
  since = "2027-01-0{date}"
  dates = if date == 1 { "" } else { "{since} 2027-01-09" }
  with_server(() => {
    var homes = List<Modeled>(), alone = List<Text>()
    for number, plan in plans {
      (name, panel_ma) = ("k{number}", if plan.is_small { 1_400 } else { 2_800 })
      spells = List.filled_by(4, at => {
        sky = if at == 0 and plan.begins_late { :lost } else { plan.own_skies[at] else skies[at] }
        Spell { sky, goes_dark: plan.goes_dark[at] }
      })

      log = log_of(spells.flat_map(spell => spell.stretches()))
      add_home(name, log)
      expect send("crew", "KIT {name} usable_ah=30 panel_a={format_milli(panel_ma)} daily_ah=9")
        == "OK"
      homes.push(Modeled {
        name,
        panel_ma,
        lines: send("crew", "DAYS {name}").lines()[1..].map(line => Text(line)),
      })

      alone.push(send("crew", "CHECK {name} {dates}"))
    }

    for home in reverse homes {
      expect send("crew", "JOIN {home.name} char").starts_with("OK ")
    }

    var rows = List<(Int, Int, Text)>()
    for number, home in homes {
      causes = home.lines.map(line => modeled_cause(home, line, homes))
      listed = send("crew", "DAYS {home.name}").lines()
      expect listed.size == 1 + home.lines.size
      for at, cause in causes {
        expect listed[1 + at] == home.lines[at] + if cause == "" { "" } else { " cause={cause}" }
      }

      checked = send("crew", "CHECK {home.name} {dates}")
      expect checked == modeled_check(home, causes, since, alone[number])
      rows.push(modeled_row(home, since, checked))
    }

    expect send("crew", "SURVEY char {dates}")
      == "OK {homes.size}\n{rows.sorted().map(row => row.2).join("\n")}"
  })
}
