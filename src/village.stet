// Reads a village's logs from the saved state, one kit at a time.
import ./doubt
import ./kit { Name }
import ./state { State }
import ./weather { Neighbor, Neighbors }

// This is none if the kit is in no village.
pub fn neighbors_of(state: State, name: Name) -> Neighbors? {
  village = try state.home(name).village
  state.members(village).filter(other => other != name).map(other => read_neighbor(state, other))
}

fn read_neighbor(state: State, name: Name) -> Frozen<Neighbor> {
  kit = state.home(name).kit
  Frozen.of(Neighbor(name, kit, doubt.believed(kit, state.log(name))))
}
