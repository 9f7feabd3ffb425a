// Why two states have the same signature exactly when they're alike.

part of skip_list

// Whether this is the state's signature. `names` lists the known features by their ids.
spec fn describes<S: Simulation>(
  simulation: S,
  goals: [S.Goal],
  names: [S.Feature],
  signature: [Id],
  state: S.State,
) -> Bool {
  opaque

  features = features_of(simulation, state)
  is_rising(signature)
    and (every id in signature {
      if id % 2 == 0 {
        id / 2 < names.size and features.has(names[id / 2])
      } else {
        id / 2 < goals.size and satisfies(simulation, state, goals[id / 2])
      }
    })
    and (every feature in features {
      any id in signature { id % 2 == 0 and names[id / 2] == feature }
    })
    and every at, goal in goals {
      if satisfies(simulation, state, goal) {
        any id in signature { id == 2 * at + 1 }
      }
    }
}

spec fn is_signature_of<S: Simulation>(
  simulation: S,
  goals: [S.Goal],
  state: S.State,
  ids: [Id],
  signature: [Id],
) -> Bool {
  (every id in signature {
    if id % 2 == 0 {
      ids.has(id / 2)
    } else {
      id / 2 < goals.size and satisfies(simulation, state, goals[id / 2])
    }
  })
    and (every feature in ids {
      any id in signature { id == 2 * feature }
    })
    and every at, goal in goals {
      if satisfies(simulation, state, goal) {
        any id in signature { id == 2 * at + 1 }
      }
    }
}

proof fn one_signature<S: Simulation>(
  simulation: S,
  goals: [S.Goal],
  names: [S.Feature],
  first: [Id],
  second: [Id],
  state: S.State,
) {
  require has_no_repeats(names)
  require describes(simulation, goals, names, first, state)
  require describes(simulation, goals, names, second, state)
  claim first == second

  // Two rising lists with the same ids are the same list.
  one_spelling(first, second)
}

proof fn signature_is_shared<S: Simulation>(
  simulation: S,
  goals: [S.Goal],
  names: [S.Feature],
  signature: [Id],
  state: S.State,
) {
  require describes(simulation, goals, names, signature, state)
  claim every other: S.State {
    describes(simulation, goals, names, signature, other)
      == are_alike(simulation, goals, state, other)
  }
}

proof fn more_names_change_nothing<S: Simulation>(
  simulation: S,
  goals: [S.Goal],
  list: SkipList<S>,
  names: [S.Feature],
) {
  require list.features.keys().is_prefix_of(names)
  claim every state: S.State {
    every signature in list.signatures.all() {
      describes(simulation, goals, names, signature, state)
        == describes(simulation, goals, list.features.keys(), signature, state)
    }
  }
}
