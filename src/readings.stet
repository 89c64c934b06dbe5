// A kit's readings, kept in order of time with one for each second at most.
import ./calendar { Second }
import ./kit { Kit }
import ./units { Milliamps, Millivolts }

pub data Reading { time: Second, battery_mv: Millivolts, panel_ma: Milliamps, load_ma: Milliamps }

pub fn Reading.has_load(self, kit: Kit) -> Bool { @load_ma > kit.idle_ma }

// Two different readings claim the same second.
pub data Conflict { time: Second }

pub spec fn in_order(log: [Reading]) -> Bool {
  every i in 1..log.size { log[i - 1].time < log[i].time }
}

pub spec fn has_conflict(log: [Reading]) -> Bool {
  any one in log {
    any other in log { one.time == other.time and one != other }
  }
}

// Returns the readings of both lists, in order and without repeats.
pub fn merge(saved: [Reading], sent: [Reading]) -> List<Reading> fails Conflict {
  // No second is counted twice, and no reading is lost or made up.
  claim if succeeds { in_order(result) and result.size <= saved.size + sent.size }
  claim if succeeds {
    every reading in saved + sent { result.has(reading) }
  }

  claim if succeeds {
    every reading in result { (saved + sent).has(reading) }
  }

  // Only a real conflict is refused.
  claim if fails { has_conflict(saved + sent) }

  all = (saved + sent).sorted_by(reading => reading.time)
  var merged = List<Reading>()
  for reading in all {
    if merged.last() is some(previous) and previous.time == reading.time {
      if previous != reading { fail Conflict { time: reading.time } }
    } else {
      merged.push(reading)
    }
  }

  merged
}
