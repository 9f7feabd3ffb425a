// Why following the arrivals back gives a route that replays, why what was seen stays seen, why the
// recorded features can stand for the states, and why a full search really needs more room.

part of search

spec fn Search.path_to(self, position: Size) -> [S.Action] {
  require position < @states.size
  decreases position

  if position == 0 { return [] }
  arrival = @arrivals[position - 1]
  @path_to(arrival.parent) + [arrival.action]
}

proof fn path_leads_there<S: Simulation>(simulation: S, search: Search<S>, position: Size) {
  require search.is_of(simulation), position < search.states.size
  decreases position
  claim leads_to(simulation, search.states[0], search.path_to(position), search.states[position])
  claim are_offered(simulation, search.states[0], search.path_to(position))

  if position > 0 {
    parent = search.arrivals[position - 1].parent
    path_leads_there(simulation, search, parent)
  }
}

proof fn seen_stays_seen<Feature: Key>(states: [List<Feature>], features: [Feature], width: Int) {
  claim has_seen_all(states + [features], features, width)
  claim every other: List<Feature> {
    if has_seen_all(states, other, width) { has_seen_all(states + [features], other, width) }
  }
}

proof fn novel_means_unseen<S: Simulation>(simulation: S, search: Search<S>, state: S.State) {
  require search.is_of(simulation)
  claim every width: Width {
    is_novel(simulation, search.states, state, width)
      == not has_seen_all(search.seen.shown(), features_of(simulation, state), width)
  }
}

// The state that made a search full is one that the method keeps, if nothing limits it.
proof fn step_outgrows<S: Simulation>(
  simulation: S,
  start: S.State,
  search: Search<S>,
  parent: Size,
  tried: Size,
) {
  spec width = search.seen.width
  spec before = explored(simulation, start, width, parent)

  require search.is_of(simulation), parent < before.size, before.size <= search.states.size

  spec choices = offered(simulation, before[parent])

  require tried < choices.size
  require identical(
    search.states,
    after_trying(simulation, before, before[parent], choices[..tried], width),
  )
  require stepped(simulation, before[parent], choices[tried]) is some(next)
    and is_novel(simulation, search.states, next, width)
    and are_too_many(
      search.seen.shown() + [features_of(simulation, next)],
      width,
      search.seen.limit(),
    )

  claim outgrows(simulation, start, width, search.seen.limit())

  if stepped(simulation, before[parent], choices[tried]) is some(state) {
    shown = search.seen.shown() + [features_of(simulation, state)]
    trying_more_keeps_more(simulation, before, before[parent], choices, tried + 1, width)
    explored_outgrows(simulation, start, width, search.seen.limit(), parent + 1, shown)
  }
}

proof fn trying_more_keeps_more<S: Simulation>(
  simulation: S,
  kept: [S.State],
  from: S.State,
  actions: [S.Action],
  count: Size,
  width: Int,
) {
  require count <= actions.size
  claim after_trying(simulation, kept, from, actions[..count], width)
    .is_prefix_of(after_trying(simulation, kept, from, actions, width))

  if count < actions.size {
    trying_more_keeps_more(simulation, kept, from, actions[..actions.size - 1], count, width)
  }
}

// If the first states that the method keeps have too many combinations, so do all of them.
proof fn explored_outgrows<S: Simulation>(
  simulation: S,
  start: S.State,
  width: Width,
  limit: Size?,
  count: Size,
  shown: [List<S.Feature>],
) {
  spec kept = explored(simulation, start, width, count)

  require are_too_many(shown, width, limit), shown.size <= kept.size
  require every at, features in shown { identical(features, features_of(simulation, kept[at])) }

  claim outgrows(simulation, start, width, limit)
}
