// Why following the arrivals back gives a route that replays, why what was seen stays seen, why the
// recorded features can stand for the states, and why a full search really needs more room.

part of search

spec fn Search.path_to(self, position: Size) -> [S.Action] {
  require position < @states.size
  decreases position

  if position == 0 { return [] }
  arrival = @arrivals[position - 1]
  @path_to(arrival.parent) + [arrival.action]
}

proof fn last_comes_first<Action>(before: [Action], last: Action, after: [Action]) {
  require identical(after, before + [last])
  claim identical(after.reversed(), [last] + before.reversed())
}

proof fn path_leads_there<S: Simulation>(
  simulation: S,
  start: S.State,
  search: Search<S>,
  position: Size,
) {
  require search.is_of(simulation), identical(search.states[0], start)
  require position < search.states.size
  decreases position
  claim leads_to(simulation, start, search.path_to(position), search.states[position])
  claim are_offered(simulation, start, search.path_to(position))

  if position > 0 {
    parent = search.arrivals[position - 1].parent
    path_leads_there(simulation, start, search, parent)

    // The parent's route, and then the arrival's action.
    one_more_move(
      simulation,
      start,
      search.path_to(parent),
      search.states[parent],
      search.arrivals[position - 1].action,
      search.states[position],
    )
  }
}

proof fn one_more_move<S: Simulation>(
  simulation: S,
  start: S.State,
  actions: [S.Action],
  from: S.State,
  action: S.Action,
  to: S.State,
) {
  require leads_to(simulation, start, actions, from), are_offered(simulation, start, actions)
  require is_move(simulation, from, action, to)
  claim leads_to(simulation, start, actions + [action], to)
  claim are_offered(simulation, start, actions + [action])

  // Both terms are defined by leaving off the last action.
  prove identical((actions + [action])[..actions.size], actions)
}

// The state that `step` returned is judged just as the one that the claims call `stepped`.
proof fn step_is_judged<S: Simulation>(
  simulation: S,
  from: S.State,
  actions: [S.Action],
  tried: Size,
  state: S.State,
  target: Target<S>,
  skip_list: SkipList<S>,
) {
  require tried < actions.size, identical(stepped(simulation, from, actions[tried]), some(state))
  claim stepped(simulation, from, actions[tried]) is some(next)
    and identical(features_of(simulation, next), features_of(simulation, state))
    and target.is_met(simulation, next) == target.is_met(simulation, state)
    and skip_list.covers(simulation, target.goals, next)
      == skip_list.covers(simulation, target.goals, state)
}

proof fn seen_stays_seen<Feature: Key>(states: [List<Feature>], features: [Feature], width: Int) {
  claim has_seen_all(states + [features], features, width)
  claim every other: List<Feature> {
    if has_seen_all(states, other, width) { has_seen_all(states + [features], other, width) }
  }
}

proof fn novel_means_unseen<S: Simulation>(simulation: S, search: Search<S>, state: S.State) {
  require search.is_of(simulation)
  claim every width: Width {
    is_novel(simulation, search.states, state, width)
      == not has_seen_all(search.seen.shown(), features_of(simulation, state), width)
  }

  // Said first, since for some types the search for it is too long.
  prove every combination: List<S.Feature> {
    (every earlier in search.states { not shows(simulation, earlier, combination) })
      == not any features in search.seen.shown() { includes(features, combination) }
  }
}

proof fn one_more_try<S: Simulation>(
  simulation: S,
  kept: [S.State],
  from: S.State,
  actions: [S.Action],
  tried: Size,
  state: S.State,
) {
  require tried < actions.size, identical(stepped(simulation, from, actions[tried]), some(state))
  claim every width: Width {
    before = after_trying(simulation, kept, from, actions[..tried], width)
    identical(
      after_trying(simulation, kept, from, actions[..tried + 1], width),
      if is_novel(simulation, before, state, width) { before + [state] } else { before },
    )
  }
}

proof fn one_more_expanded<S: Simulation>(
  simulation: S,
  start: S.State,
  kept: [S.State],
  parent: Size,
  choices: [S.Action],
) {
  require parent < kept.size, identical(choices, offered(simulation, kept[parent]))
  claim every width: Width {
    if identical(kept, explored(simulation, start, width, parent)) {
      identical(
        explored(simulation, start, width, parent + 1),
        after_trying(simulation, kept, kept[parent], choices, width),
      )
    }
  }
}

// The state that made a search full is one that the method keeps, if nothing limits it.
proof fn step_outgrows<S: Simulation>(
  simulation: S,
  start: S.State,
  search: Search<S>,
  before: [S.State],
  parent: Size,
  choices: [S.Action],
  tried: Size,
  next: S.State,
) {
  spec width = search.seen.width
  spec shown = search.seen.shown() + [features_of(simulation, next)]

  require search.is_of(simulation), identical(before, explored(simulation, start, width, parent))
  require parent < before.size, identical(choices, offered(simulation, before[parent]))
  require tried < choices.size,
    identical(stepped(simulation, before[parent], choices[tried]), some(next))
  require identical(
    search.states,
    after_trying(simulation, before, before[parent], choices[..tried], width),
  )
  require is_novel(simulation, search.states, next, width),
    are_too_many(shown, width, search.seen.limit())

  claim outgrows(simulation, start, width, search.seen.limit())

  // The method keeps `next` at this try.
  one_more_try(simulation, before, before[parent], choices, tried, next)

  // It still has it once the parent has been expanded.
  one_more_expanded(simulation, start, before, parent, choices)
  trying_more_keeps_more(simulation, before, before[parent], choices, tried + 1, width)
  explored_outgrows(simulation, start, width, search.seen.limit(), parent + 1, shown)
}

proof fn trying_more_keeps_more<S: Simulation>(
  simulation: S,
  kept: [S.State],
  from: S.State,
  actions: [S.Action],
  count: Size,
  width: Int,
) {
  require count <= actions.size
  claim after_trying(simulation, kept, from, actions[..count], width)
    .is_prefix_of(after_trying(simulation, kept, from, actions, width))

  if count < actions.size {
    trying_more_keeps_more(simulation, kept, from, actions[..actions.size - 1], count, width)
  }
}

// If the first states that the method keeps have too many combinations, so do all of them.
proof fn explored_outgrows<S: Simulation>(
  simulation: S,
  start: S.State,
  width: Width,
  limit: Size?,
  count: Size,
  shown: [List<S.Feature>],
) {
  spec kept = explored(simulation, start, width, count)

  require are_too_many(shown, width, limit), shown.size <= kept.size
  require every at, features in shown { identical(features, features_of(simulation, kept[at])) }

  claim outgrows(simulation, start, width, limit)
}
