// What the dead ends' reasons, and the way that planning ended, say about the plan that's returned.

part of novelty

// Whether each dead end had a reason to backtrack, and the width limit was reached if it's blamed.
spec fn has_fair_reasons<Action, Feature: Key>(
  dead_ends: [DeadEnd<Action>],
  coverage: Coverage<Feature>,
  options: Options,
) -> Bool {
  every dead_end in dead_ends {
    dead_end.reason is :nothing_new | :width_limit | :combination_limit
      and if dead_end.reason == :width_limit { coverage.has_width(options.max_width) }
  }
}

// Whether a search from the path's end gets stuck at each width that all of the dead ends' reasons
// rule out.
spec fn is_stuck_as_told<S: Simulation>(
  simulation: S,
  goals: [S.Goal],
  path: Path<S>,
  dead_ends: [DeadEnd<S.Action>],
  options: Options,
) -> Bool {
  every width: Width {
    if every dead_end in dead_ends { dead_end.reason.rules_out(width, options) } {
      is_stuck_after(simulation, path.end, width, goals, path.milestones, options.order)
    }
  }
}

// A search that's stuck, with nothing to skip, shows that each width that it stands for gets stuck.
proof fn stuck_at_each_width<S: Simulation>(
  simulation: S,
  start: S.State,
  search: Search<S>,
  target: Target<S>,
  skip_list: SkipList<S>,
) {
  require not target.is_met(simulation, start), skips_nothing(simulation, target, skip_list)
  require search.has_explored(simulation, start)
  require every state in search.states {
    search.has_tried(simulation, state, offered(simulation, state), target, skip_list)
  }

  claim every width: Width {
    if search.stands_for(width) {
      gets_stuck(simulation, start, width, state => target.is_met(simulation, state))
    }
  }
}

proof fn no_wider_search_is_needed<S: Simulation>(
  simulation: S,
  start: S.State,
  search: Search<S>,
  coverage: Coverage<S.Feature>,
) {
  require search.has_explored(simulation, start)
  require coverage.searches.last() is some(last)
    and last.width == search.seen.width
    and last.kept + 1 == search.states.size

  claim if every wider: Width {
    if wider > search.seen.width { search.stands_for(wider) }
  } {
    is_widest_needed(simulation, start, coverage)
  }
}

proof fn stuck_short_of_target<S: Simulation>(
  simulation: S,
  goals: [S.Goal],
  path: Path<S>,
  target: Target<S>,
) {
  require every state: S.State {
    target.is_met(simulation, state)
      == is_progress(simulation, state, goals, path.milestones, path.order)
  }

  claim every width: Width {
    if gets_stuck(simulation, path.end, width, state => target.is_met(simulation, state)) {
      is_stuck_after(simulation, path.end, width, goals, path.milestones, path.order)
    }
  }
}

proof fn no_goal_is_left<S: Simulation>(
  simulation: S,
  start: S.State,
  goals: [S.Goal],
  path: Path<S>,
) {
  require path.is_of(simulation, start, goals), path.pending.size == 0
  claim every goal in goals { satisfies(simulation, path.end, goal) }
}
