// Why two states have the same signature exactly when they're alike.

part of skip_list

// Whether this is the state's signature. `names` lists the known features by their ids.
spec fn describes<S: Simulation>(
  simulation: S,
  goals: [S.Goal],
  names: [S.Feature],
  signature: [Id],
  state: S.State,
) -> Bool {
  opaque

  features = features_of(simulation, state)
  is_rising(signature)
    and has_goal_marks(simulation, goals, state, signature)
    and (every mark in signature {
      is_goal(mark) or (number_in(mark) < names.size and features.has(names[number_in(mark)]))
    })
    and every feature in features {
      any mark in signature { not is_goal(mark) and names[number_in(mark)] == feature }
    }
}

// The same for a state whose features have these ids, though the marks may be in any order.
spec fn is_signature_of<S: Simulation>(
  simulation: S,
  goals: [S.Goal],
  state: S.State,
  ids: [Id],
  signature: [Id],
) -> Bool {
  has_goal_marks(simulation, goals, state, signature)
    and (every mark in signature { is_goal(mark) or ids.has(number_in(mark)) })
    and every id in ids {
      any mark in signature { not is_goal(mark) and number_in(mark) == id }
    }
}

// Whether the signature marks just the goals that the state meets.
spec fn has_goal_marks<S: Simulation>(
  simulation: S,
  goals: [S.Goal],
  state: S.State,
  signature: [Id],
) -> Bool {
  (every mark in signature {
    if is_goal(mark) {
      number_in(mark) < goals.size and satisfies(simulation, state, goals[number_in(mark)])
    }
  })
    and every at, goal in goals {
      if satisfies(simulation, state, goal) {
        any mark in signature { is_goal(mark) and number_in(mark) == at }
      }
    }
}

proof fn one_signature<S: Simulation>(
  simulation: S,
  goals: [S.Goal],
  names: [S.Feature],
  first: [Id],
  second: [Id],
  state: S.State,
) {
  require has_no_repeats(names)
  require describes(simulation, goals, names, first, state)
  require describes(simulation, goals, names, second, state)
  claim first == second

  // Two rising lists with the same ids are the same list.
  one_spelling(first, second)
}

proof fn signature_is_shared<S: Simulation>(
  simulation: S,
  goals: [S.Goal],
  names: [S.Feature],
  signature: [Id],
  state: S.State,
) {
  require describes(simulation, goals, names, signature, state)
  claim every other: S.State {
    describes(simulation, goals, names, signature, other)
      == are_alike(simulation, goals, state, other)
  }
}

proof fn more_names_change_nothing<S: Simulation>(
  simulation: S,
  goals: [S.Goal],
  list: SkipList<S>,
  names: [S.Feature],
) {
  require list.features.keys().is_prefix_of(names)
  claim every state: S.State {
    every signature in list.signatures.all() {
      describes(simulation, goals, names, signature, state)
        == describes(simulation, goals, list.features.keys(), signature, state)
    }
  }
}
