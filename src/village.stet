// Reads a village's logs from the saved state, one kit at a time, and checks a kit against them.
import ./calendar { Period }
import ./diagnosis { Diagnosis }
import ./doubt { Doubted }
import ./kit { Name }
import ./state { State }
import ./weather { Neighbor, Neighbors }

// CHECK and SURVEY both get their answers here.
pub fn examine(
  state: State,
  name: Name,
  period: Period?,
  neighbors: Neighbors?,
) -> (Diagnosis, Doubted?) {
  kit = state.home(name).kit
  log = state.log(name)
  doubted = doubt.doubted(kit, log)
  (diagnosis.diagnose(kit, doubt.believed(kit, log), period, neighbors), doubted)
}

// This is none if the kit is in no village.
pub fn neighbors_of(state: State, name: Name) -> Neighbors? {
  without(read_all(state, try state.home(name).village), name)
}

pub fn without(everyone: Neighbors, name: Name) -> Neighbors {
  everyone.filter(other => other.name != name)
}

// Each of the village's kits, in the order of KITS.
pub fn read_all(state: State, village: Name) -> Neighbors {
  state.members(village).map(name => {
    kit = state.home(name).kit
    Frozen.of(Neighbor(name, kit, doubt.believed(kit, state.log(name))))
  })
}
