// Why following the arrivals back gives a route that replays, why what was seen stays seen, and why
// the recorded features can stand for the states.

part of search

spec fn Search.path_to(self, position: Size) -> [S.Action] {
  require position < @states.size
  decreases position

  if position == 0 { return [] }
  arrival = @arrivals[position - 1]
  @path_to(arrival.parent) + [arrival.action]
}

proof fn path_leads_there<S: Simulation>(simulation: S, search: Search<S>, position: Size) {
  require search.is_of(simulation), position < search.states.size
  decreases position
  claim leads_to(simulation, search.states[0], search.path_to(position), search.states[position])
  claim are_offered(simulation, search.states[0], search.path_to(position))

  if position > 0 {
    parent = search.arrivals[position - 1].parent
    path_leads_there(simulation, search, parent)
  }
}

proof fn seen_stays_seen<Feature: Key>(states: [List<Feature>], features: [Feature], width: Int) {
  claim has_seen_all(states + [features], features, width)
  claim every other: List<Feature> {
    if has_seen_all(states, other, width) { has_seen_all(states + [features], other, width) }
  }
}

proof fn novel_means_unseen<S: Simulation>(simulation: S, search: Search<S>, state: S.State) {
  require search.is_of(simulation)
  claim every width: Width {
    is_novel(simulation, search.states, state, width)
      == not has_seen_all(search.seen.shown, features_of(simulation, state), width)
  }
}
