// The saved data.
import server/saved_state
import server/store
import ./kit { Kit, Name }
import ./refusal { refuse }

const max_kits = 10_000

pub type State { kits: store.Table<Name, Kit> = store.Table(max_rows: max_kits) }

pub State is store.Tables

pub State is saved_state.Stored {
  fn rules(_before: State, _after: State, edit _tx: saved_state.Tx) {}
}

pub const database = saved_state.Database<State>.new()

// Adds a kit, or replaces its settings.
pub fn State.set_kit(edit self, name: Name, kit: Kit) {
  if @kits.size() >= max_kits and not @kits.has(name) {
    fail refuse(:full, "there's room for {max_kits} kits")
  }

  @kits.put(name, kit)
}

pub fn State.all_kits(self) -> List<(Name, Kit)> { @kits.all().to_list() }
