// Counts how many of a period's weak days and dark evenings the weather explains.
import ./blame { is_dark_after, lead_up_start, leads_up_to }
import ./days { Day }
import ./evidence
import ./kit { Kit }
import ./weather { Neighbors }

// What the neighbors showed about the kit's weak days.
pub data Comparison {
  weather_count: Size,
  unchecked_count: Size,
  dark_after_weather: Size,  // Those of `dark_after_weak` whose weak days were all the weather's.
}

// Covers the days at `first..end`. The earlier ones can still be in an evening's lead-up.
pub fn compare(
  kit: Kit,
  history: [Day],
  first: Size,
  end: Size,
  neighbors: Neighbors,
) -> Comparison {
  proved require first <= end <= history.size
  proved require every at in 0..history.size { history[at].number == history[0].number + at }
  claim result.compares(kit, history, first, end, neighbors)
  claim if result.dark_after_weather > 0 {
    any day in history[first..end] { went_dark_after_cloud(day, neighbors) }
  }

  causes = history.map(day => weather.cause(kit, day, neighbors))
  var dark_after_weather = 0
  for at in first..end {
    invariant dark_after_weather == count_dark_after_weather(kit, history, first, at, neighbors)
    invariant if dark_after_weather > 0 {
      any dark in first..at { went_dark_after_cloud(history[dark], neighbors) }
    }

    if evidence.evening(history[at]) is not :dark { continue }

    lead_up = causes[lead_up_start(history, at)..at + 1]
    if lead_up.has(:weather) and lead_up.all(cause => cause is none | some(:weather)) {
      dark_after_weather += 1
    }
  }

  Comparison {
    weather_count: causes[first..end].count(cause => cause == :weather),
    unchecked_count: causes[first..end].count(cause => cause == :unchecked),
    dark_after_weather,
  }
}

// ## Rule 10, for claims

pub spec fn Comparison.compares(
  self,
  kit: Kit,
  history: [Day],
  first: Int,
  end: Int,
  neighbors: Neighbors,
) -> Bool {
  0 <= first <= end <= history.size
    and @weather_count
      == history[first..end].count(day => weather.cause_by_rule(kit, day, neighbors) == :weather)
    and @unchecked_count
      == history[first..end].count(day => weather.cause_by_rule(kit, day, neighbors) == :unchecked)
    and @dark_after_weather == count_dark_after_weather(kit, history, first, end, neighbors)
}

spec fn count_dark_after_weather(
  kit: Kit,
  history: [Day],
  first: Int,
  end: Int,
  neighbors: Neighbors,
) -> Int {
  range_list(first, end).count(at => is_dark_after_weather(kit, history, at, neighbors))
}

spec fn is_dark_after_weather(kit: Kit, history: [Day], dark: Int, neighbors: Neighbors) -> Bool {
  opaque
  is_dark_after(:weak, kit, history, dark) and every at in 0..dark + 1 {
    if leads_up_to(history, at, dark) and evidence.is_weak(kit, history[at]) {
      weather.cause_by_rule(kit, history[at], neighbors) == :weather
    }
  }
}

pub spec fn went_dark_after_cloud(day: Day, neighbors: Neighbors) -> Bool {
  evidence.is_dark(day)
    and any number in day.number - 2..day.number + 1 { weather.saw_cloud(neighbors, number) }
}
