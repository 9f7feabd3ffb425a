// Why two states have the same signature exactly when they're alike.

part of skip_list

// Whether this is the state's signature. `names` lists the known features by their ids.
spec fn describes<S: Simulation>(
  simulation: S,
  goals: [S.Goal],
  names: [S.Feature],
  signature: Signature,
  state: S.State,
) -> Bool {
  is_rising(signature.ids)
    and are_ids_of(names, signature.ids, features_of(simulation, state))
    and signature.goals_met.size == goals.size
    and every at, goal in goals {
      signature.goals_met[at] == satisfies(simulation, state, goal)
    }
}

proof fn signature_decides<S: Simulation>(
  simulation: S,
  goals: [S.Goal],
  list: SkipList<S>,
  signature: Signature,
  state: S.State,
) {
  spec names = list.features.keys()

  require list.is_of(simulation, goals), describes(simulation, goals, names, signature, state)

  claim list.signatures.has(signature) == list.covers(simulation, goals, state)

  prove every dead_end in list.states {
    every other in list.signatures.keys() {
      if describes(simulation, goals, names, other, dead_end) {
        (other == signature) == are_alike(simulation, goals, dead_end, state)
      }
    }
  } by {
    same_when_alike(simulation, goals, names, other, dead_end, signature, state)
  }
}

proof fn same_when_alike<S: Simulation>(
  simulation: S,
  goals: [S.Goal],
  names: [S.Feature],
  first: Signature,
  one: S.State,
  second: Signature,
  other: S.State,
) {
  require names.all_distinct(name => name)
  require describes(simulation, goals, names, first, one)
  require describes(simulation, goals, names, second, other)
  claim (first == second) == are_alike(simulation, goals, one, other)

  ids_include(
    names,
    first.ids,
    features_of(simulation, one),
    second.ids,
    features_of(simulation, other),
  )
  ids_include(
    names,
    second.ids,
    features_of(simulation, other),
    first.ids,
    features_of(simulation, one),
  )
  if are_alike(simulation, goals, one, other) {
    one_spelling(first.ids, second.ids)
    prove first.goals_met == second.goals_met
  }
}
