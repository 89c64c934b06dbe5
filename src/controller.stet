// Follows the charge controller from one reading to the next, to tell when it has the load off.
import ./battery
import ./hours
import ./kit { Kit }
import ./readings { Reading }

// A reading that stands for the time until the next one.
pub data Held { reading: Reading, is_kept_off: Bool }

// Whether the controller is keeping the load off, and not the household. The voltage recovers a
// little after a cutoff, so one reading can't tell. A gap doesn't end a cutoff, unless it hides
// so much daylight that the sun may have.
pub fn is_kept_off(kit: Kit, before: Held?, reading: Reading) -> Bool {
  if reading.has_load(kit) or reading.battery_mv >= kit.reconnect_mv { return false }
  if reading.battery_mv <= kit.cutoff_mv { return true }
  held = before else return false
  battery.is_cutoff(kit, held.reading, reading)
    or (held.is_kept_off and not hours.misses_daylight(held.reading.time, reading.time))
}

// A cutoff counts even if the voltage has already sprung back, as a worn battery's does.
pub fn shows_cut_off(kit: Kit, before: Held?, reading: Reading) -> Bool {
  is_kept_off(kit, before, reading)
    or (before is some(held) and battery.is_cutoff(kit, held.reading, reading))
}
