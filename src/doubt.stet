// Readings can't tell a faulty logger from a dead battery, so those with an impossible voltage are
// set aside. They stay saved, since whether one is doubted depends on the kit's present settings.
import ./calendar { Second }
import ./kit { Kit }
import ./measures { is_believed }
import ./readings { Reading }

fn is_doubted(kit: Kit, reading: Reading) -> Bool { reading.battery_mv * 4 < kit.cutoff_mv * 3 }

pub data Doubted { count: Size, last: Second }

// Leaves the log as if its doubted readings had never been sent, and reports any that it had.
pub fn set_aside(kit: Kit, edit log: List<Reading>) -> Doubted? {
  // **Rule 8.** Nothing else is left out, and the order is kept.
  claim log == (old log).filter(reading => is_believed(kit, reading))

  // A dead battery isn't hidden: each reading that's set aside is counted.
  claim (result?.count else 0) == (old log).count(reading => not is_believed(kit, reading))
  claim if result is some(found) {
    any reading in old log { not is_believed(kit, reading) and reading.time == found.last }
  }

  claim if result is some(found) and readings.in_order(old log) {
    every reading in old log { is_believed(kit, reading) or reading.time <= found.last }
  }

  last = (try log.last_where(reading => is_doubted(kit, reading))).time
  size_before = log.size
  log.retain(reading => not is_doubted(kit, reading))
  Doubted { count: size_before - log.size, last }
}
