// Loads a kit from the saved state, for its own answers or as a neighbor.
import ./doubt { Doubted }
import ./kit { Kit, Name }
import ./measures { is_believed }
import ./readings { Reading }
import ./state { State }

pub data Logbook {
  kit: Kit,
  log: List<Reading>,  // This is without the doubted readings.
  doubted: Doubted?,
}

pub fn load(state: State, name: Name) -> Logbook {
  claim succeeds == (state.kit_of(name) is not none)

  // **Rule 8.**
  claim if succeeds {
    state.kit_of(name) == result.kit
      and result.log == state.log_of(name).filter(reading => is_believed(result.kit, reading))
  }

  kit = state.home(name).kit
  var log = state.log(name)
  doubted = doubt.set_aside(kit, edit log)
  Logbook { kit, log, doubted }
}
