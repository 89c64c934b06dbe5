import ./fixtures { new_year, usual_kit }

type Slot = Int where 0 <= it < 12

// There are four slots in a day, and the first is at midnight.
fn reading_in(slot: Slot) -> Reading {
  time = new_year + slot * 6 * calendar.hour
  Reading { time, battery_mv: 12_000, panel_ma: slot, load_ma: 0 }
}

fn two_kits() -> State {
  var state = State {}
  for name in ["a", "ab"] { state.set_kit(name, usual_kit) }
  state
}

test "however uploads overlap, a kit has each reading once, in order" (uploads: List<List<Slot>>) {
  var state = two_kits(), seen = Set<Slot>()
  _ = state.add_readings("ab", [reading_in(3)])
  for slots in uploads {
    count_before = seen.size
    seen.extend(slots)
    expect state.add_readings("a", slots.map(slot => reading_in(slot))) == seen.size - count_before
  }

  state.set_kit("a", Kit { ..usual_kit, daily_mah: 1 })
  expect state.log("a") == seen.keys().sorted().map(slot => reading_in(slot))
  expect state.home("a").reading_count == seen.size
}

test "repeats take none of a kit's room" {
  var state = two_kits()
  expect state.add_readings("a", [reading_in(0), reading_in(1)], room: 2) == 2
  expect state.add_readings("a", [reading_in(1)], room: 2) == 0
  expect state.add_readings("a", [reading_in(2)], room: 2) fails refusal.Refusal { code: :full, .. }
}

test "forgetting a day frees its room, and leaves other days and kits alone" {
  var state = two_kits()
  log = List.filled_by(12, slot => reading_in(slot))
  for name in ["a", "ab"] { _ = state.add_readings(name, log) }

  middle = calendar.day_of(new_year) + 1
  expect state.forget("a", Period { first: middle, last: middle }) == 4
  expect state.log("a") == log[..4] + log[8..] and state.log("ab") == log
  expect state.add_readings("a", log, room: 12) == 4
}

test "when there's no room for another kit, settings can still be changed" {
  var state = two_kits()
  for number in 2..max_kits { state.set_kit("{number}", usual_kit) }
  expect state.set_kit("new", usual_kit) fails refusal.Refusal { code: :full, .. }
  state.set_kit("a", usual_kit)
}
