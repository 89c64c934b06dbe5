// Reads a village's logs from the saved state, one at a time, to find a kit's neighbors.
import ./kit { Name }
import ./logbook
import ./measures
import ./state { State }
import ./weather { Neighbor, Neighbors }

// This is none if the kit is in no village.
pub fn neighbors_of(state: State, name: Name) -> Neighbors? {
  claim if succeeds { are_neighbors(state, name, result) }

  without(read_all(state, try state.home(name).village), name)
}

pub fn without(everyone: Neighbors, name: Name) -> Neighbors {
  claim every other in result { other.name != name and everyone.has(other) }
  claim every other in everyone { other.name == name or result.has(other) }
  claim if are_in_order(everyone) { are_in_order(result) }

  everyone.filter(other => other.name != name)
}

// Each of the village's kits, in the order of KITS.
pub fn read_all(state: State, village: Name) -> Neighbors {
  claim succeeds and are_members(state, village, result, none)

  names = state.members(village)
  var found = Neighbors()
  for done, name in names {
    invariant found.size == done and every at in 0..done {
      found[at].name == names[at] and is_from_its_log(state, found[at].value)
    }

    found.push(Frozen.of(read_one(state, name)))
  }

  found
}

fn read_one(state: State, name: Name) -> Neighbor {
  claim succeeds == (state.kit_of(name) is not none)
  claim if succeeds { result.name == name and is_from_its_log(state, result) }

  book = logbook.load(state, name)
  Neighbor(name, book.kit, book.log)
}

// ## Rule 10, for claims

pub spec fn are_neighbors(state: State, name: Name, neighbors: Neighbors?) -> Bool {
  village = state.village_of(name) else return neighbors is none
  neighbors is some(others) and are_members(state, village, others, name)
}

// These are all of the village's kits, once each, but for one that's left out.
pub spec fn are_members(state: State, village: Name, found: Neighbors, left_out: Name?) -> Bool {
  are_in_order(found)
    and (every other in found { is_from_its_log(state, other.value) })
    and every name: Name {
      (any other in found { other.name == name })
        == (state.village_of(name) == village and name != left_out)
    }
}

spec fn are_in_order(found: Neighbors) -> Bool {
  every later in 0..found.size {
    every at in 0..later { found[at].name < found[later].name }
  }
}

// Its weak days come from its own settings and its own readings, less the doubted ones.
spec fn is_from_its_log(state: State, other: Neighbor) -> Bool {
  opaque
  state.kit_of(other.name) is some(kit)
    and other.rests_on(
      kit,
      state.log_of(other.name).filter(reading => measures.is_believed(kit, reading)),
    )
}
