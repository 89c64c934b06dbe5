// The saved data. Only settings and readings are saved. Everything else is worked out from them on
// request, so a late upload or a corrected setting can't leave a stale account behind.
import server/saved_state
import server/store
import ./calendar { DayNumber, Period }
import ./kit { Kit, Name }
import ./readings { Reading }
import ./refusal { refuse }
import ./upload

const max_kits = 10_000

pub data Home { kit: Kit, reading_count: Size = 0 }

data DayLog { readings: List<Reading> }

pub type State {
  homes: store.Table<Name, Home> = store.Table(max_rows: max_kits),
  logs: store.Table<(Name, DayNumber), DayLog, store.OnDisk> = store.Table(),
}

pub State is store.Tables

pub State is saved_state.Stored {
  fn rules(_before: State, _after: State, edit _tx: saved_state.Tx) {}
}

pub const database = saved_state.Database<State>.new()

// ## Kits

// Adds a kit, or replaces its settings and keeps its readings.
pub fn State.set_kit(edit self, name: Name, kit: Kit) {
  if @homes.update(name, home => { home.kit = kit }) { return }
  if @homes.size() >= max_kits { fail refuse(:full, "there's room for {max_kits} kits") }
  @homes.insert(name, Home { kit })
}

pub fn State.home(self, name: Name) -> Home {
  @homes.get(name) else fail refuse(:missing, "there's no kit {name}, so add it with KIT")
}

pub fn State.all_homes(self) -> List<(Name, Home)> { @homes.all().to_list() }

// ## Readings

// Returns how many of the readings were new. If this fails, discard the State.
pub fn State.add_readings(
  edit self,
  name: Name,
  sent: [Reading],
  room: Size = upload.max_readings,
) -> Int {
  home = @home(name)
  var added = 0
  for day, of_day in sent.group_by(reading => calendar.day_of(reading.time)) {
    added += @add_to_day(name, day, of_day)
  }

  reading_count = home.reading_count + added
  if reading_count > room {
    fail refuse(:full, "a kit has room for {room} readings, so FORGET some")
  }

  @homes.put(name, Home { ..home, reading_count })
  added
}

fn State.add_to_day(edit self, name: Name, day: DayNumber, sent: [Reading]) -> Int {
  saved = @logs.get((name, day)) else DayLog { readings: [] }
  merged = readings.merge(saved.readings, sent) catch conflict {
    fail refuse(
      :conflict,
      "there are two different readings for {calendar.format_time(conflict.time)}",
    )
  }

  added = merged.size - saved.readings.size
  if added > 0 { @logs.put((name, day), DayLog { readings: merged }) }
  added
}

// Removes a period's readings, and returns how many there were.
pub fn State.forget(edit self, name: Name, period: Period) -> Int {
  home = @home(name)
  var removed = 0
  for key, day in @logs.all().from((name, period.first)).through((name, period.last)).to_map() {
    removed += day.readings.size
    @logs.remove(key)
  }

  @homes.put(name, Home { ..home, reading_count: home.reading_count - removed })
  removed
}

// All of a kit's readings, in order.
pub fn State.log(self, name: Name) -> List<Reading> {
  var log = List<Reading>()
  for row in @logs.all().under(name) { log.extend(row.value().readings) }
  log
}
