import ./fixtures { log_of, Stretch, usual_kit }

const topped_up: Stretch = :steady(35, 14_200, 500, 0)
const fading: Stretch = :steady(5, 11_600, 0, 3_000)  // This takes 250 mAh.
const dark: Stretch = :steady(30, 11_900, 0, 0)

fn lit(minutes: Int) -> Stretch { :steady(minutes, 12_300, 0, 3_000) }

data Seen { runs: List<Run> = [], full_count: Int = 0, empty_count: Int = 0, capacity_mah: Int = 0 }

fn watch(stretches: [Stretch]) -> Seen {
  log = log_of(stretches)
  var watcher = Watcher(usual_kit), seen = Seen {}
  for at in 0..log.size {
    match watcher.observe(usual_kit, log, at) {
      :nothing => {}
      :swapped => panic("the usual kit has no swap")
      :full => seen.full_count += 1
      :empty(measured) => {
        seen.empty_count += 1
        if measured is some(run) { seen.runs.push(run) }
      }
    }
  }

  Seen { ..seen, capacity_mah: watcher.capacity_mah }
}

fn measure(stretches: [Stretch]) -> List<(Int, Int, Health)> {
  watch(stretches).runs.map(run => (run.at_least_mah, run.at_most_mah, run.health(usual_kit)))
}

test "a battery is clearly full after half an hour at full voltage and a low current" {
  expect watch([topped_up]).full_count == 1
  expect watch([:steady(35, 14_100, 2_500, 1_000)]).full_count == 1
  expect watch([:steady(30, 14_200, 500, 0)]).full_count == 0
  expect watch([:steady(90, 14_099, 500, 0)]).full_count == 0
  expect watch([:steady(90, 14_200, 1_501, 0)]).full_count == 0

  half: Stretch = :steady(20, 14_200, 500, 0)
  expect watch([half, each(Stretch.silent(15), :steady(5, 13_000, 100, 0)), half]).full_count == 0
}

test "the half hour can begin at the reading that shows a cutoff" {
  expect watch([fading, topped_up]) == Seen { full_count: 1, empty_count: 1, capacity_mah: 30_000 }
}

test "a battery is worn under 70% of its capacity" {
  expect measure([topped_up, lit(410), fading, dark]) == [(20_750, 20_750, :worn)]
  expect measure([topped_up, lit(415), fading, dark]) == [(21_000, 21_000, :sound)]
}

test "charge that went back in during a run never makes a battery look worn" {
  sun: Stretch = :steady(300, 12_800, 2_000, 0)
  expect measure([topped_up, lit(240), sun, lit(235), fading, dark]) == [(14_000, 24_000, :unclear)]

  floating: Stretch = :steady(240, 13_600, 200, 0)
  expect measure([topped_up, floating, lit(115), fading, dark]) == [(6_000, 6_000, :worn)]
}

test "there's no run without a full charge, or across a gap" {
  expect watch([lit(60), fading, dark]) == Seen { empty_count: 1, capacity_mah: 30_000 }
  expect measure([topped_up, lit(60), :silent(15), lit(60), fading, dark]).is_empty()
  expect measure([topped_up, lit(60), fading, :silent(15), dark]).is_empty()
  expect measure([topped_up, lit(60), :silent(10), fading, dark]) == [(3_750, 3_750, :worn)]
  expect measure([topped_up, lit(60), fading, dark, lit(10), fading, dark]).size == 1
}

test "bedtime, a glitch and the sag under a heavy load don't show an empty battery" {
  expect watch([topped_up, lit(60), dark]).empty_count == 0
  expect watch([topped_up, lit(60), fading, lit(60), dark]).empty_count == 0
  expect watch([topped_up, lit(60), :steady(5, 5_000, 0, 0), lit(60)]).empty_count == 0

  iron: Stretch = :steady(5, 11_500, 0, 12_000)
  expect measure([topped_up, lit(60), iron, dark, lit(515), fading, dark])
    == [(30_000, 30_000, :sound)]
}

test "the capacity follows a worn battery down, and its replacement up" {
  worn: List<Stretch> = [topped_up, lit(115), fading, dark]
  expect watch(worn).capacity_mah == 6_000
  expect watch(worn + [topped_up, lit(180), dark]).capacity_mah == 9_000
}
