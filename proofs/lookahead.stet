// Why it's enough to try the ids that one kept state lacks.

part of lookahead

// Whether one of the states has both lists of ids.
spec fn is_held(states: [List<Id>], chosen: [Id], more: [Id]) -> Bool {
  any state in states { includes(state, chosen) and includes(state, more) }
}

proof fn one_more_chosen(states: [List<Id>], chosen: [Id], more: [Id], at: Size) {
  require at < more.size and is_held(states, chosen + [more[at]], more[..at] + more[at + 1..])
  claim is_held(states, chosen, more)
}
