// Works out one kit's days for DAYS, and its checkup for CHECK and SURVEY.
import ./calendar { Period }
import ./comparison
import ./days { Day }
import ./diagnosis { Diagnosis }
import ./doubt { Doubted }
import ./kit { Kit, Name }
import ./logbook { Logbook }
import ./state { State }
import ./village { are_neighbors }
import ./weather { Cause, Neighbors }

// A day has a cause only if it was weak, and the kit is in a village.
pub data Diary { kit: Kit, days: List<(Day, Cause?)> }

pub data Checkup { kit: Kit, diagnosis: Diagnosis, doubted: Doubted? }

pub fn diary(state: State, name: Name, period: Period?) -> Diary {
  neighbors = village.neighbors_of(state, name)
  Logbook { kit, log, .. } = logbook.load(state, name)
  var listed = List<(Day, Cause?)>()
  for day in days.summarize(kit, log) {
    if period is some(wanted) and not wanted.has(day.number) { continue }
    cause = if neighbors is some(others) { weather.cause(kit, day, others) } else { none }
    listed.push((day, cause))
  }

  Diary { kit, days: listed }
}

pub fn checkup(state: State, name: Name, period: Period?) -> Checkup {
  checkup_among(state, name, period, village.neighbors_of(state, name))
}

// A survey calls this for each kit, so that it only has to read the neighbors once.
pub fn checkup_among(state: State, name: Name, period: Period?, neighbors: Neighbors?) -> Checkup {
  // **Rule 10.** No caller can pass the kit itself, a kit twice, or one from another village.
  proved require are_neighbors(state, name, neighbors)
  claim succeeds == (state.kit_of(name) is not none)
  claim if succeeds and result.diagnosis.blames_weather() {
    neighbors is some(others)
      and any day in result.diagnosis.days { comparison.went_dark_after_cloud(day, others) }
  }

  Logbook { kit, log, doubted } = logbook.load(state, name)
  Checkup { kit, diagnosis: diagnosis.diagnose(kit, log, period, neighbors), doubted }
}
