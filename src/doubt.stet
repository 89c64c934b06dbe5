// Readings can't tell a faulty logger from a dead battery, so those with an impossible voltage are
// set aside. They stay saved, since whether one is doubted depends on the kit's present settings.
import ./calendar { Second }
import ./kit { Kit }
import ./measures { is_believed }
import ./readings { Reading }

fn is_doubted(kit: Kit, reading: Reading) -> Bool { reading.battery_mv * 4 < kit.cutoff_mv * 3 }

// The log as if its doubted readings had never been sent.
pub fn believed(kit: Kit, take log: List<Reading>) -> List<Reading> {
  // **Rule 8.** Nothing else is left out, and the order is kept.
  claim result == (old log).filter(reading => is_believed(kit, reading))

  log.retain(reading => not is_doubted(kit, reading))
  log
}

pub data Doubted { count: Size, last: Second }

// What `believed` leaves out, if anything.
pub fn doubted(kit: Kit, log: [Reading]) -> Doubted? {
  // A dead battery isn't hidden: each reading that's set aside is counted.
  claim (result?.count else 0) == log.count(reading => not is_believed(kit, reading))
  claim if result is some(found) {
    any reading in log { not is_believed(kit, reading) and reading.time == found.last }
  }

  claim if result is some(found) and readings.in_order(log) {
    every reading in log { is_believed(kit, reading) or reading.time <= found.last }
  }

  last = try log.last_where(reading => is_doubted(kit, reading))
  Doubted { count: log.count(reading => is_doubted(kit, reading)), last: last.time }
}
