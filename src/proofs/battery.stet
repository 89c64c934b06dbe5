// Lemmas for battery.stet.
part of battery

// **Rule 1.** A run that ends on the new battery began on it too.
pub proof fn is_on_one_battery(kit: Kit, log: [Reading], run: Run) {
  require was_observed(kit, log, run)
  claim if kit.swapped is some(swap) { not (run.started <= swap < run.ended) }
}
