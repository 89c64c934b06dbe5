// Checks each of a village's kits, and lists first those that most need a visit.
import ./calendar { Period }
import ./diagnosis { Diagnosis }
import ./evidence
import ./examine { Checkup }
import ./kit { Name }
import ./refusal { refuse }
import ./state { State }
import ./units { Milliamps }
import ./verdict { Verdict }
import ./village
import ./weather { Neighbors }

// In the order that they're listed.
pub type Group = faulty | unknown | weather | fine

// A diagnosis without its days, which for a whole village wouldn't fit in memory.
pub data Row {
  name: Name,
  verdict: Verdict,
  group: Group,
  dark_count: Size,
  lit_count: Size,
  full_count: Size,
  unchecked_count: Size,
  dates: Period?,
  least_load_ma: Milliamps?,
  doubted_count: Size?,
}

// Each log is read twice, as a neighbor's and then as the kit's own, so that only one is held.
pub fn survey(state: State, village_name: Name, period: Period?) -> List<Row> {
  // **Rule 12.** Each of the village's kits is listed once, and no other.
  claim if succeeds {
    every name: Name {
      (any row in result { row.name == name }) == (state.village_of(name) == village_name)
    }
  }

  claim if succeeds {
    every later in 0..result.size {
      every at in 0..later {
        result[at].name != result[later].name and comes_before(result[at], result[later])
      }
    }
  }

  claim if fails {
    every name: Name { state.village_of(name) != village_name }
  }

  everyone = village.read_all(state, village_name)
  if everyone.is_empty() {
    fail refuse(:missing, "there's no kit in {village_name}, so add one with JOIN")
  }

  var rows = List<Row>()
  for done, home in everyone {
    invariant rows.size == done and every at in 0..done { rows[at].name == everyone[at].name }

    rows.push(row_for(state, home.name, period, village.without(everyone, home.name)))
  }

  rows.sorted_by(row => (Int(row.group), -row.dark_count))
}

fn row_for(state: State, name: Name, period: Period?, neighbors: Neighbors) -> Row {
  proved require village.are_neighbors(state, name, neighbors)
  claim if succeeds { result.name == name } else { state.kit_of(name) is none }

  Checkup { diagnosis: found, doubted, .. } = examine.checkup_among(state, name, period, neighbors)
  Row {
    name,
    verdict: found.verdict(),
    group: group_of(found),
    dark_count: found.blame.dark_count,
    lit_count: found.days.count(day => evidence.evening(day) is :lit),
    full_count: found.days.count(day => day.was_full),
    unchecked_count: found.comparison?.unchecked_count else panic("the kit is in a village"),
    dates: found.dates,
    least_load_ma: found.low.least_load_ma,
    doubted_count: doubted?.count,
  }
}

fn group_of(found: Diagnosis) -> Group {
  // A fault is never listed with the weather, or with the homes that are fine.
  claim (result is :faulty)
    == ((found.blame.on_charging and not found.blames_weather())
      or found.blame.on_battery
      or found.blame.on_load)

  match found.verdict() {
    :blames(culprits) if culprits.panel or culprits.battery or culprits.load => :faulty
    :blames(_) => :weather
    :unknown => :unknown
    :cleared => :fine
  }
}

spec fn comes_before(row: Row, next: Row) -> Bool {
  if row.group != next.group { return Int(row.group) < Int(next.group) }
  if row.dark_count != next.dark_count {
    row.dark_count > next.dark_count
  } else {
    row.name < next.name
  }
}
