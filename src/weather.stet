// Tells bad weather from a bad panel, by comparing a kit's weak day with its neighbors' same day.
import ./days { Day }
import ./evidence
import ./kit { Kit, Name }
import ./measures
import ./readings { Reading }
import ./units { Milliamps }

const min_witnesses = 3

// A day whose charging was `enough` or `weak`. It's kept small, since a request holds these for
// a whole village.
data Harvest { charge_in: u32, is_weak: Bool }

// What one kit's log says about the sun, with an entry for each day from its first.
pub type Neighbor {
  pub readonly name: Name,
  panel_ma: Milliamps,
  first_day: Int,
  harvests: List<Harvest?>,
}

// The other kits in a kit's village. They're shared, since a survey makes this list for each kit.
pub type Neighbors = List<Frozen<Neighbor>>

pub fn Neighbor.new(take name: Name, kit: Kit, log: [Reading]) -> Neighbor {
  proved require every reading in log { measures.is_believed(kit, reading) }

  history = days.summarize(kit, log)
  Neighbor {
    name,
    panel_ma: kit.panel_ma,
    first_day: history.first()?.number else 0,
    harvests: history.map(day => harvest_of(kit, day)),
  }
}

fn harvest_of(kit: Kit, day: Day) -> Harvest? {
  charging = evidence.charging(kit, day)
  if charging is :unknown { return none }
  Harvest { charge_in: u32(day.account.charge_in), is_weak: charging is :weak }
}

// This is none unless the neighbor is a witness for that day.
fn Neighbor.harvest_on(self, number: Int) -> Harvest? { try @harvests.get(number - @first_day) }

pub type Cause = weather | panel | unchecked

// Why the day's charging was weak, or none if it wasn't.
pub fn cause(kit: Kit, day: Day, neighbors: Neighbors) -> Cause? {
  if evidence.charging(kit, day) is not :weak { return none }

  best_case_mah = evidence.best_case_mah(kit, day)
  var witnesses = 0, weak = 0, lagged = 0
  for neighbor in neighbors {
    harvest = neighbor.value.harvest_on(day.number) else continue
    witnesses += 1
    if harvest.is_weak { weak += 1 }

    // The kit's charge for each amp of its panel is under two thirds of the witness's.
    if 3 * best_case_mah * neighbor.panel_ma < 2 * Int(harvest.charge_in) * kit.panel_ma {
      lagged += 1
    }
  }

  if witnesses < min_witnesses { return :unchecked }
  if 2 * weak > witnesses and 2 * lagged <= witnesses { :weather } else { :panel }
}
