// What CHECK and SURVEY conclude about a home, and the words for it.

pub type Verdict =
  | blames(Culprits)
  | cleared  // The lights were seen to stay on, and the battery never ran low.
  | unknown

pub data Culprits { panel: Bool, weather: Bool, battery: Bool, load: Bool }
  where (panel or weather or battery or load) and not (panel and weather)

pub fn Verdict.words(self) -> Text {
  // **Rule 6.** The words name all that's blamed, and nothing else.
  claim match self {
    :blames(culprits) => result == culprits.spelled_out()
    :cleared => result == "none"
    :unknown => result == "unknown"
  }

  match self {
    :blames(culprits) => culprits.names().join(",")
    :cleared => "none"
    :unknown => "unknown"
  }
}

fn Culprits.names(self) -> List<Text> {
  var names = List<Text>()
  if @panel { names.push("panel") }
  if @weather { names.push("weather") }
  if @battery { names.push("battery") }
  if @load { names.push("load") }
  names
}

spec fn Culprits.spelled_out(self) -> Str {
  match (@panel, @weather, @battery, @load) {
    (true, _, false, false) => "panel"
    (true, _, true, false) => "panel,battery"
    (true, _, false, true) => "panel,load"
    (true, _, true, true) => "panel,battery,load"
    (false, true, false, false) => "weather"
    (false, true, true, false) => "weather,battery"
    (false, true, false, true) => "weather,load"
    (false, true, true, true) => "weather,battery,load"
    (false, false, true, false) => "battery"
    (false, false, true, true) => "battery,load"
    (false, false, false, _) => "load"
  }
}
