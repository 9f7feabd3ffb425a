// What a search that's stuck shows about the widths that it stands for.

part of route

// A search that's stuck, with nothing to skip, shows that each width that it stands for gets stuck.
proof fn stuck_at_each_width<S: Simulation>(
  simulation: S,
  start: S.State,
  search: Search<S>,
  target: Target<S>,
  skip_list: SkipList<S>,
) {
  require not target.is_met(simulation, start), skips_nothing(simulation, target, skip_list)
  require search.has_explored(simulation, start)
  require every state in search.states {
    search.has_tried(simulation, state, offered(simulation, state), target, skip_list)
  }

  claim every width: Width {
    if search.stands_for(width) {
      gets_stuck(simulation, start, width, state => target.is_met(simulation, state))
    }
  }
}

proof fn no_wider_search_is_needed<S: Simulation>(
  simulation: S,
  start: S.State,
  search: Search<S>,
  coverage: Coverage<S.Feature>,
) {
  require search.has_explored(simulation, start)
  require coverage.searches.last() is some(last)
    and last.width == search.seen.width
    and last.kept + 1 == search.states.size

  claim if every wider: Width {
    if wider > search.seen.width { search.stands_for(wider) }
  } {
    is_widest_needed(simulation, start, coverage)
  }
}
