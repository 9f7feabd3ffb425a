// What the dead ends' reasons, and the way that planning ended, say about the plan that's returned.

part of novelty

// Whether each dead end had a reason to backtrack, and the width limit was reached if it's blamed.
spec fn has_fair_reasons<Action, Feature: Key>(
  dead_ends: [DeadEnd<Action>],
  coverage: Coverage<Feature>,
  options: Options,
) -> Bool {
  every dead_end in dead_ends {
    dead_end.reason is :nothing_new | :width_limit | :combination_limit
      and if dead_end.reason == :width_limit { coverage.has_width(options.max_width) }
  }
}

// Whether a search from the path's end gets stuck at each width that all of the dead ends' reasons
// rule out.
spec fn is_stuck_as_told<S: Simulation>(
  simulation: S,
  goals: [S.Goal],
  path: Path<S>,
  dead_ends: [DeadEnd<S.Action>],
  options: Options,
) -> Bool {
  every width: Width {
    if every dead_end in dead_ends { dead_end.reason.rules_out(width, options) } {
      is_stuck_after(simulation, path.end, width, goals, path.milestones, options.order)
    }
  }
}

proof fn stuck_short_of_target<S: Simulation>(
  simulation: S,
  goals: [S.Goal],
  path: Path<S>,
  target: Target<S>,
) {
  require every state: S.State {
    target.is_met(simulation, state)
      == is_progress(simulation, state, goals, path.milestones, path.order)
  }

  claim every width: Width {
    if gets_stuck(simulation, path.end, width, state => target.is_met(simulation, state)) {
      is_stuck_after(simulation, path.end, width, goals, path.milestones, path.order)
    }
  }
}

proof fn no_goal_is_left<S: Simulation>(
  simulation: S,
  start: S.State,
  goals: [S.Goal],
  path: Path<S>,
) {
  require path.is_of(simulation, start, goals), path.pending.size == 0
  claim every goal in goals { satisfies(simulation, path.end, goal) }
}
