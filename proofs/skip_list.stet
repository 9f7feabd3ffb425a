// Why two states have the same signature exactly when they're alike.

part of skip_list

// Whether this is the state's signature. `names` lists the known features by their ids.
spec fn describes<S: Simulation>(
  simulation: S,
  goals: [S.Goal],
  names: [S.Feature],
  signature: Signature,
  state: S.State,
) -> Bool {
  opaque

  is_rising(signature.ids)
    and are_ids_of(names, signature.ids, features_of(simulation, state))
    and signature.goals_met.size == goals.size
    and every at, goal in goals {
      signature.goals_met[at] == satisfies(simulation, state, goal)
    }
}

proof fn one_signature<S: Simulation>(
  simulation: S,
  goals: [S.Goal],
  names: [S.Feature],
  first: Signature,
  second: Signature,
  state: S.State,
) {
  require has_no_repeats(names)
  require describes(simulation, goals, names, first, state)
  require describes(simulation, goals, names, second, state)
  claim first == second

  features = features_of(simulation, state)
  ids_include(names, first.ids, features, second.ids, features)
  ids_include(names, second.ids, features, first.ids, features)

  // Two rising lists with the same ids are the same list.
  one_spelling(first.ids, second.ids)
}

proof fn signature_is_shared<S: Simulation>(
  simulation: S,
  goals: [S.Goal],
  names: [S.Feature],
  signature: Signature,
  state: S.State,
) {
  require describes(simulation, goals, names, signature, state)
  claim every other: S.State {
    describes(simulation, goals, names, signature, other)
      == are_alike(simulation, goals, state, other)
  }
}

proof fn more_names_change_nothing<S: Simulation>(
  simulation: S,
  goals: [S.Goal],
  list: SkipList<S>,
  names: [S.Feature],
) {
  require list.features.keys().is_prefix_of(names)
  claim every state: S.State {
    every signature in list.signatures.keys() {
      describes(simulation, goals, names, signature, state)
        == describes(simulation, goals, list.features.keys(), signature, state)
    }
  }
}

proof fn no_position_means_absent<Feature: Key + Owned + Copy>(
  known: Set<Feature>,
  feature: Feature,
) {
  claim if known.position(feature) is none { not known.keys().has(feature) }
}
