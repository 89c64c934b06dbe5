// The saved data. Only settings, swaps, villages and readings are saved. All else is worked out
// from them on request, so a late upload or a corrected setting can't leave a stale account behind.
part proofs/state

import server/saved_state
import server/store
import ./calendar { DayNumber, Period, Second }
import ./kit { Kit, Name }
import ./readings { Reading }
import ./refusal { refuse }
import ./upload

const max_kits = 10_000
const max_village_size = 500

pub data Home { kit: Kit, reading_count: Size = 0, village: Name? = none }

data HomeIndexes { village: store.Index<Name> }

HomeIndexes is store.Indexes<Name, Home> {
  fn add_keys(edit self, _name: Name, home: Home) {
    if home.village is some(village) { @village.add(village) }
  }
}

data DayLog { readings: List<Reading> }

pub type State {
  homes: store.Table<Name, Home, store.InMemory, HomeIndexes> = store.Table(max_rows: max_kits),
  logs: store.Table<(Name, DayNumber), DayLog, store.OnDisk> = store.Table(),
}

pub State is store.Tables

pub State is saved_state.Stored {
  fn rules(before: State, after: State, edit tx: saved_state.Tx) {
    // **Rule 4.** This covers every command, including any that's added later.
    if not tx.skips_proof {
      proved require if before.is_valid() { after.is_valid() }
    }
  }
}

pub const database = saved_state.Database<State>.new()

// ## What's saved, for claims

type Logs = store.Table<(Name, DayNumber), DayLog, store.OnDisk>

// **Rule 4.** Each day's readings are its own and in order, and each kit's count is right.
pub spec fn State.is_valid(self) -> Bool {
  are_filed(@logs) and every name: Name {
    (@homes.row(name)?.reading_count else 0) == whole_log(@logs, name).size
  }
}

pub proof fn new_state_is_valid() {
  claim State {}.is_valid()
  prove every name: Name { whole_log(State {}.logs, name).size == 0 } by {
    skip_empty_days(State {}.logs, name, 0, calendar.end_of_days)
  }
}

spec fn are_filed(logs: Logs) -> Bool {
  every key: (Name, DayNumber) {
    if logs.row(key) is some(row) { is_filed(row.readings, key.1) }
  }
}

spec fn is_filed(log: [Reading], day: Int) -> Bool {
  opaque
  readings.in_order(log) and every reading in log { reading.time / 86_400 == day }
}

spec fn whole_log(logs: Logs, name: Name) -> [Reading] {
  log_before(logs, name, calendar.end_of_days)
}

spec fn log_before(logs: Logs, name: Name, day: Int) -> [Reading] {
  decreases day

  if day <= 0 { return [] }
  log_before(logs, name, day - 1) + log_on(logs, name, day - 1)
}

spec fn log_on(logs: Logs, name: Name, day: Int) -> [Reading] {
  if DayNumber.of(day) is some(number) and logs.row((name, number)) is some(row) {
    row.readings
  } else {
    []
  }
}

spec fn holds(logs: Logs, name: Name, reading: Reading) -> Bool {
  log_on(logs, name, reading.time / 86_400).has(reading)
}

// One of these readings has the same second as a different one, which is saved or was sent too.
spec fn clashes(logs: Logs, name: Name, sent: [Reading]) -> Bool {
  opaque
  any day in 0..calendar.end_of_days { readings.has_conflict(log_on(logs, name, day) + sent) }
}

spec fn State.has_settings_of(self, was: State) -> Bool {
  every name: Name {
    @kit_of(name) == was.kit_of(name) and @village_of(name) == was.village_of(name)
  }
}

pub spec fn State.kit_of(self, name: Name) -> Kit? { @homes.row(name)?.kit }

spec fn State.swap_of(self, name: Name) -> Second? { (try @kit_of(name)).swapped }

pub spec fn State.village_of(self, name: Name) -> Name? { @homes.row(name)?.village }

pub spec fn State.log_of(self, name: Name) -> [Reading] { whole_log(@logs, name) }

spec fn State.size_of(self, village: Name) -> Int {
  @homes.rows_with(it => it.village, village).size()
}

// **Rule 11.** Nothing has changed but this kit's village.
spec fn State.has_moved(self, was: State, name: Name, village: Name?) -> Bool {
  identical(@logs, was.logs)
    and was.homes.row(name) is some(home)
    and @homes.row(name) == Home { ..home, village }
    and every other: Name { other == name or @homes.row(other) == was.homes.row(other) }
}

// Only this kit's count of readings has changed, and by this much.
spec fn grew_by(logs: Logs, was: Logs, name: Name, change: Int) -> Bool {
  every other: Name {
    whole_log(logs, other).size
      == whole_log(was, other).size + if other == name { change } else { 0 }
  }
}

// ## Kits

// Adds a kit, or replaces its settings and keeps its readings, its swap and its village.
pub fn State.set_kit(edit self, name: Name, settings: Kit) {
  claim if (old self).is_valid() { @is_valid() }
  claim identical(@logs, old @logs)
  claim if succeeds {
    @kit_of(name) == Kit { ..settings, swapped: (old self).swap_of(name) }
  }

  claim @swap_of(name) == (old self).swap_of(name)
  claim @village_of(name) == (old self).village_of(name)
  claim every other: Name {
    other == name or @homes.row(other) == (old @homes).row(other)
  }

  kit = Kit { ..settings, swapped: @homes.get(name)?.kit.swapped }
  if @homes.update(name, home => { home.kit = kit }) { return }
  if @homes.size() >= max_kits { fail refuse(:full, "there's room for {max_kits} kits") }
  @homes.insert(name, Home { kit })
}

// Records when a kit got a new battery, in place of any other time, or removes the record.
pub fn State.set_swap(edit self, name: Name, swapped: Second?) {
  claim if (old self).is_valid() { @is_valid() }
  claim succeeds == (@kit_of(name) is not none)

  // **Rule 14.** Nothing else changes, so a swap that's removed leaves no trace.
  claim identical(@logs, old @logs)
  claim @homes.row(name)
    == (old @homes).row(name).map(home => Home { ..home, kit: Kit { ..home.kit, swapped } })
  claim every other: Name {
    other == name or @homes.row(other) == (old @homes).row(other)
  }

  home = @home(name)
  @homes.put(name, Home { ..home, kit: Kit { ..home.kit, swapped } })
}

pub fn State.home(self, name: Name) -> Home {
  @homes.get(name) else fail refuse(:missing, "there's no kit {name}, so add it with KIT")
}

pub fn State.all_homes(self) -> List<(Name, Home)> { @homes.all().to_list() }

// ## Villages

// Moves a kit into a village, and returns how many kits that then has.
pub fn State.join(edit self, name: Name, village: Name) -> Int {
  claim if (old self).is_valid() { @is_valid() }
  claim if succeeds { @has_moved(old self, name, village) } else { identical(self, old self) }

  // A village never grows past 500, and a kit is refused only if it would.
  claim succeeds
    == (@kit_of(name) is not none
      and ((old self).village_of(name) == village or (old self).size_of(village) < 500))
  claim if succeeds and (old self).size_of(village) <= 500 {
    result == @size_of(village) and result <= 500
  }

  home = @home(name)
  if home.village != village and @homes.count_by(it => it.village, village) >= max_village_size {
    fail refuse(:full, "a village has room for {max_village_size} kits")
  }

  @homes.put(name, Home { ..home, village })
  @homes.count_by(it => it.village, village)
}

pub fn State.leave(edit self, name: Name) {
  claim if (old self).is_valid() { @is_valid() }
  claim if succeeds { @has_moved(old self, name, none) } else { @kit_of(name) is none }

  @homes.put(name, Home { ..@home(name), village: none })
}

// The village's kits, in the order of KITS.
pub fn State.members(self, village: Name) -> List<Name> {
  claim every name: Name { result.has(name) == (@village_of(name) == village) }
  claim every later in 0..result.size {
    every at in 0..later { result[at] < result[later] }
  }

  @homes.all_with_key(it => it.village, village).keys()
}

// ## Readings

// Returns how many of the readings were new. If this fails, discard the State.
pub fn State.add_readings(
  edit self,
  name: Name,
  sent: [Reading],
  room: Size = upload.max_readings,
) -> Int {
  claim if succeeds and (old self).is_valid() { @is_valid() }
  claim @has_settings_of(old self)

  // **Rules 4 and 5.** The kit gains all that was sent and nothing else, and no kit loses anything.
  claim if succeeds and (old self).is_valid() {
    every other: Name {
      every reading: Reading {
        holds(@logs, other, reading)
          == (holds(old @logs, other, reading) or (other == name and sent.has(reading)))
      }
    }
  }

  claim if succeeds { grew_by(@logs, old @logs, name, result) }

  // An upload that fits and agrees with what's saved isn't refused.
  claim if (old @homes).row(name) is some(home) and home.reading_count + sent.size <= room {
    succeeds or clashes(old @logs, name, sent)
  }

  home = @home(name)
  var added = 0
  by_day = sent.group_by(reading => calendar.day_of(reading.time))
  proof sum_by_groups(sent, reading => calendar.day_of(reading.time), by_day, _ => 1)
  for day, of_day in by_day {
    invariant added + _rest.entry_list().sum(entry => entry.value.sum(_ => 1)) <= sent.size
    invariant identical(@homes, old @homes) and grew_by(@logs, old @logs, name, added)
    invariant if are_filed(old @logs) { are_filed(@logs) }
    invariant every key: (Name, DayNumber) {
      if key.0 != name or _rest.has(key.1) { identical(@logs.row(key), (old @logs).row(key)) }
    }

    invariant every reading: Reading {
      holds(@logs, name, reading)
        == (holds(old @logs, name, reading)
          or (sent.has(reading) and not _rest.has(calendar.day_of(reading.time))))
    }

    prove if readings.has_conflict(log_on(@logs, name, day) + of_day) {
      clashes(old @logs, name, sent)
    } by {
      conflict_is_a_clash(old @logs, name, day, of_day, sent)
    }

    added += @add_to_day(name, day, of_day)
  }

  reading_count = home.reading_count + added
  if reading_count > room {
    fail refuse(:full, "a kit has room for {room} readings, so FORGET some")
  }

  @homes.put(name, Home { ..home, reading_count })
  added
}

fn State.add_to_day(edit self, name: Name, day: DayNumber, sent: [Reading]) -> Int {
  proved require every reading in sent { reading.time / 86_400 == day }
  claim identical(@homes, old @homes)
  claim if succeeds {
    result <= sent.size and grew_by(@logs, old @logs, name, result)
  }

  claim if succeeds and are_filed(old @logs) { are_filed(@logs) }
  claim identical(@logs, old @logs) or @logs.differs_only_at(old @logs, (name, day))
  claim if succeeds {
    every reading: Reading {
      log_on(@logs, name, day).has(reading)
        == (log_on(old @logs, name, day).has(reading) or sent.has(reading))
    }
  }

  claim if fails { readings.has_conflict(log_on(old @logs, name, day) + sent) }

  saved = @logs.get((name, day)) else DayLog { readings: [] }
  merged = readings.merge(saved.readings, sent) catch conflict {
    fail refuse(
      :conflict,
      "there are two different readings for {calendar.format_time(conflict.time)}",
    )
  }

  added = merged.size - saved.readings.size
  if merged != saved.readings { @logs.put((name, day), DayLog { readings: merged }) }
  proof one_day_changes(@logs, old @logs, name, day)
  added
}

// Removes a period's readings, and returns how many there were.
pub fn State.forget(edit self, name: Name, period: Period) -> Int {
  claim if (old self).is_valid() { @is_valid() }
  claim @has_settings_of(old self)
  claim succeeds == ((old @homes).row(name) is not none)

  // All of the period's days go, and no other day or kit is touched.
  claim if succeeds {
    grew_by(@logs, old @logs, name, -result) and every key: (Name, DayNumber) {
      if key.0 == name and period.first <= key.1 <= period.last {
        @logs.row(key) is none
      } else {
        identical(@logs.row(key), (old @logs).row(key))
      }
    }
  }

  home = @home(name)
  var removed = 0
  keys = @logs.all().from((name, period.first)).through((name, period.last)).keys()
  for done, key in keys {
    invariant every other: (Name, DayNumber) {
      if keys[..done].has(other) {
        @logs.row(other) is none
      } else {
        identical(@logs.row(other), (old @logs).row(other))
      }
    }

    invariant identical(@homes, old @homes) and grew_by(@logs, old @logs, name, -removed)
    invariant if are_filed(old @logs) { are_filed(@logs) }

    prove key.0 == name
    spec was = @logs
    removed += @logs.read(key, day => day.readings.size) else panic("the key was just listed")
    @logs.remove(key)
    proof one_day_changes(@logs, was, name, key.1)
  }

  @homes.put(name, Home { ..home, reading_count: home.reading_count - removed })
  removed
}

// All of a kit's readings, in order.
pub fn State.log(self, name: Name) -> List<Reading> {
  // **Rule 4.** DAYS and CHECK get each saved reading once, and as many as KITS shows.
  claim result == whole_log(@logs, name)
  claim if @is_valid() {
    readings.in_order(result)
      and result.size == (@homes.row(name)?.reading_count else 0)
      and every reading: Reading { result.has(reading) == holds(@logs, name, reading) }
  }

  var log = List<Reading>()
  spec var next_day = 0
  for row in @logs.all().under(name) {
    invariant 0 <= next_day <= calendar.end_of_days and log == log_before(@logs, name, next_day)
    invariant every key: (Name, DayNumber) {
      if key.0 == name and key.1 >= next_day {
        identical(_rest.rows_left().get(key), @logs.row(key))
      } else {
        _rest.rows_left().get(key) is none
      }
    }

    proof skip_empty_days(@logs, name, next_day, row.key().1)
    log.extend(row.value().readings)
    spec next_day = row.key().1 + 1
  }

  proof skip_empty_days(@logs, name, next_day, calendar.end_of_days)
  proof filed_days_join_in_order(@logs, name, calendar.end_of_days)
  log
}
