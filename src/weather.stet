// Tells bad weather from a bad panel, by comparing a kit's weak day with its neighbors' same day.
import ./days { Day }
import ./evidence { Charging }
import ./kit { Kit, Name }
import ./measures
import ./readings { Reading }
import ./units { Milliamps }

const min_witnesses = 3

// A day that a kit logged. It's kept small, since a request holds these for a whole village.
data Harvest { charge_in: u32, with_gaps_filled: u32, charging: Charging }

// What one kit's log says about the sun, with an entry for each day from its first.
pub type Neighbor {
  pub readonly name: Name,
  panel_ma: Milliamps,
  first_day: Int,
  harvests: List<Harvest?>,
}

// The other kits in a kit's village. They're shared, since a survey makes this list for each kit.
pub type Neighbors = List<Frozen<Neighbor>>

pub fn Neighbor.new(take name: Name, kit: Kit, log: [Reading]) -> Neighbor {
  proved require every reading in log { measures.is_believed(kit, reading) }
  claim result.name == name and result.records(kit, days.summarize(kit, log))
  claim result.rests_on(kit, log)

  history = days.summarize(kit, log)
  prove every day in history {
    (if evidence.is_weak(kit, day) { evidence.fell_short(kit, log, day.number) })
      and evidence.allows_for_gaps(kit, log, day.number, evidence.credited_for_gaps(kit, day))
  } by {
    evidence.judgments_rest_on_the_log(kit, log, day)
  }

  Neighbor {
    name,
    panel_ma: kit.panel_ma,
    first_day: history.first()?.number else 0,
    harvests: history.map(day => harvest_of(kit, day)),
  }
}

fn harvest_of(kit: Kit, day: Day) -> Harvest? {
  claim is_harvest_of(result, kit, day)

  charging = evidence.charging(kit, day)
  if charging is :unknown and day.reading_count == 0 { return none }
  Harvest {
    charge_in: u32(day.account.charge_in),
    with_gaps_filled: u32(evidence.with_gaps_filled_mah(kit, day)),
    charging,
  }
}

// This is none unless the neighbor logged that day.
fn Neighbor.harvest_on(self, number: Int) -> Harvest? { try @harvests.get(number - @first_day) }

pub type Cause = weather | panel | unchecked

// Why the day's charging was weak, or none if it wasn't.
pub fn cause(kit: Kit, day: Day, neighbors: Neighbors) -> Cause? {
  claim result == cause_by_rule(kit, day, neighbors)

  // **Rule 10.**
  claim if result == :weather { saw_cloud(neighbors, day.number) }

  // An excused panel keeps up with half of its witnesses, and with half of all the neighbors that
  // logged the day, whatever their gaps hid.
  claim if result == :weather {
    2 * count_lagged_credited_witnesses(kit, day, neighbors)
        <= count_witnesses(neighbors, day.number)
      and 2 * count_lagged_credited_neighbors(kit, day, neighbors)
        <= count_logged(neighbors, day.number)
  }

  // A panel isn't blamed on a day when all of its neighbors fell short, and none did better.
  claim if result == :panel {
    any other in neighbors {
      other.value.witnessed(day.number) is some(harvest)
        and (harvest.charging is :enough
          or harvest.charge_in * kit.panel_ma > day.account.charge_in * other.panel_ma)
    }
  }

  if evidence.charging(kit, day) is not :weak { return none }

  polls = poll_neighbors(kit, day, neighbors)
  if polls.witnesses.size < min_witnesses { return :unchecked }
  if not polls.witnesses.shows_weather() { return :panel }

  // It has to be the weather whatever the neighbors' gaps hid. An unknown day can only count
  // against that, so the witnesses have to show it by themselves too.
  if polls.credited_witnesses.shows_weather() and polls.credited_neighbors.shows_weather() {
    :weather
  } else {
    :unchecked
  }
}

// Of a group of neighbors, how many were weak, and how many the kit lags.
data Poll { size: Size = 0, weak: Size = 0, lagged: Size = 0 }

fn Poll.shows_weather(self) -> Bool { 2 * @weak > @size and 2 * @lagged <= @size }

fn Poll.add(edit self, is_weak: Bool, is_lagged: Bool) {
  @size += 1
  if is_weak { @weak += 1 }
  if is_lagged { @lagged += 1 }
}

data Polls {
  witnesses: Poll,           // Those whose charging was enough or weak, by what they logged.
  credited_witnesses: Poll,  // The same ones, with full sun for their missing daylight.
  credited_neighbors: Poll,  // All that logged the day, credited in the same way.
}

// A survey does this for every weak day of every kit, so one pass takes all three polls.
fn poll_neighbors(kit: Kit, day: Day, neighbors: Neighbors) -> Polls {
  claim result.are_of(kit, day, neighbors)

  own = Output { charge_mah: evidence.best_case_mah(kit, day), panel_ma: kit.panel_ma }
  var polls = Polls { witnesses: Poll {}, credited_witnesses: Poll {}, credited_neighbors: Poll {} }
  for at, neighbor in neighbors {
    invariant polls.are_of(kit, day, neighbors[..at])

    harvest = neighbor.value.harvest_on(day.number) else continue
    logged = Output { charge_mah: harvest.charge_in, panel_ma: neighbor.panel_ma }
    credited = Output { ..logged, charge_mah: harvest.with_gaps_filled }
    is_weak = harvest.charging is :weak
    polls.credited_neighbors.add(is_weak, own.lags(credited))
    if harvest.charging is :unknown { continue }

    polls.witnesses.add(is_weak, own.lags(logged))
    polls.credited_witnesses.add(is_weak, own.lags(credited))
  }

  polls
}

// A day's charge in, and the size of the panel that gave it.
data Output { charge_mah: Int, panel_ma: Milliamps }

// For each amp of panel, this is under two thirds of the other.
fn Output.lags(self, other: Output) -> Bool {
  3 * @charge_mah * other.panel_ma < 2 * other.charge_mah * @panel_ma
}

// ## Rule 10, for claims

spec fn Neighbor.logged(self, number: Int) -> Harvest? {
  at = number - @first_day
  if 0 <= at < @harvests.size { @harvests[at] } else { none }
}

spec fn Neighbor.witnessed(self, number: Int) -> Harvest? {
  harvest = try @logged(number)
  if harvest.charging is :unknown { none } else { harvest }
}

// It's a witness for just those of these days whose charging was `enough` or `weak`, and has logged
// the others that have a reading.
spec fn Neighbor.records(self, kit: Kit, history: [Day]) -> Bool {
  @panel_ma == kit.panel_ma and @harvests.size == history.size and every at in 0..history.size {
    history[at].number == @first_day + at and is_harvest_of(@harvests[at], kit, history[at])
  }
}

spec fn is_harvest_of(found: Harvest?, kit: Kit, day: Day) -> Bool {
  is_weak = evidence.is_weak(kit, day)
  is_enough = day.was_full or day.account.charge_in >= kit.daily_mah
  is_logged = is_weak or is_enough or day.reading_count > 0
  harvest = found else return not is_logged
  is_logged
    and (harvest.charging is :weak) == is_weak
    and (harvest.charging is :enough) == is_enough
    and harvest.charge_in == day.account.charge_in
    and harvest.with_gaps_filled == evidence.credited_for_gaps(kit, day)
}

// Each day that it calls weak would have fallen short even with full sun in the log's gaps.
// **Rule 10.** Each day with a reading has a figure, which allows for those gaps.
pub spec fn Neighbor.rests_on(self, kit: Kit, log: [Reading]) -> Bool {
  opaque
  every number: Int {
    (if @was_weak(number) { evidence.fell_short(kit, log, number) }) and match @logged(number) {
      some(harvest) => evidence.allows_for_gaps(kit, log, number, harvest.with_gaps_filled)
      none => not measures.has_reading(log, number, log.size)
    }
  }
}

spec fn Neighbor.was_weak(self, number: Int) -> Bool {
  @witnessed(number) is some(harvest) and harvest.charging is :weak
}

// At least three neighbors are witnesses for this day. Most of those were weak, and so were most of
// all that logged it.
pub spec fn saw_cloud(neighbors: [Frozen<Neighbor>], number: Int) -> Bool {
  3 <= count_witnesses(neighbors, number) < 2 * count_weak(neighbors, number)
    and count_logged(neighbors, number) < 2 * count_weak(neighbors, number)
}

pub spec fn cause_by_rule(kit: Kit, day: Day, neighbors: [Frozen<Neighbor>]) -> Cause? {
  opaque

  claim (result is not none) == evidence.is_weak(kit, day)
  claim if result == :weather { saw_cloud(neighbors, day.number) }

  if not evidence.is_weak(kit, day) { return none }

  witnesses = count_witnesses(neighbors, day.number)
  if witnesses < 3 { return :unchecked }
  if count_weak(neighbors, day.number) <= witnesses / 2 { return :panel }
  if count_lagged_witnesses(kit, day, neighbors) > witnesses / 2 { return :panel }
  if count_lagged_credited_witnesses(kit, day, neighbors) > witnesses / 2 { return :unchecked }

  logged = count_logged(neighbors, day.number)
  if count_weak(neighbors, day.number) <= logged / 2 { return :unchecked }
  if count_lagged_credited_neighbors(kit, day, neighbors) > logged / 2 {
    :unchecked
  } else {
    :weather
  }
}

spec fn Polls.are_of(self, kit: Kit, day: Day, neighbors: [Frozen<Neighbor>]) -> Bool {
  (witnesses, weak) = (count_witnesses(neighbors, day.number), count_weak(neighbors, day.number))
  logged = count_logged(neighbors, day.number)
  @witnesses.has(witnesses, weak, count_lagged_witnesses(kit, day, neighbors))
    and @credited_witnesses.has(
      witnesses,
      weak,
      count_lagged_credited_witnesses(kit, day, neighbors),
    )
    and @credited_neighbors.has(logged, weak, count_lagged_credited_neighbors(kit, day, neighbors))
}

spec fn Poll.has(self, size: Int, weak: Int, lagged: Int) -> Bool {
  @size == size and @weak == weak and @lagged == lagged
}

spec fn count_logged(neighbors: [Frozen<Neighbor>], number: Int) -> Int {
  neighbors.count(other => other.value.logged(number) is not none)
}

spec fn count_witnesses(neighbors: [Frozen<Neighbor>], number: Int) -> Int {
  neighbors.count(other => other.value.witnessed(number) is not none)
}

spec fn count_weak(neighbors: [Frozen<Neighbor>], number: Int) -> Int {
  neighbors.count(other => other.value.was_weak(number))
}

spec fn count_lagged_witnesses(kit: Kit, day: Day, neighbors: [Frozen<Neighbor>]) -> Int {
  neighbors.count(other => lags(kit, day, other.value))
}

spec fn lags(kit: Kit, day: Day, other: Neighbor) -> Bool {
  other.witnessed(day.number) is some(harvest)
    and 3 * evidence.credited(kit, day) * other.panel_ma < 2 * Int(harvest.charge_in) * kit.panel_ma
}

spec fn count_lagged_credited_witnesses(kit: Kit, day: Day, neighbors: [Frozen<Neighbor>]) -> Int {
  neighbors.count(other => {
    other.value.witnessed(day.number) is not none and lags_credited(kit, day, other.value)
  })
}

spec fn count_lagged_credited_neighbors(kit: Kit, day: Day, neighbors: [Frozen<Neighbor>]) -> Int {
  neighbors.count(other => lags_credited(kit, day, other.value))
}

spec fn lags_credited(kit: Kit, day: Day, other: Neighbor) -> Bool {
  other.logged(day.number) is some(harvest)
    and 3 * evidence.credited(kit, day) * other.panel_ma
      < 2 * Int(harvest.with_gaps_filled) * kit.panel_ma
}
