// Readings can't tell a faulty logger from a dead battery, so those with an impossible voltage are
// set aside. They stay saved, since whether one is doubted depends on the kit's present settings.
import ./kit { Kit }
import ./measures { is_believed }
import ./readings { Reading }

fn is_doubted(kit: Kit, reading: Reading) -> Bool { reading.battery_mv * 4 < kit.cutoff_mv * 3 }

// The log as if its doubted readings had never been sent.
pub fn believed(kit: Kit, take log: List<Reading>) -> List<Reading> {
  // **Rule 8.** Nothing else is left out, and the order is kept.
  claim result == (old log).filter(reading => is_believed(kit, reading))

  log.retain(reading => not is_doubted(kit, reading))
  log
}
