// The terms in which novelty.stet's claims are written. None of this is compiled.

part of novelty

// What your members return. Each has a value even if the member panics, so that no proof needs your
// code to be safe. They're opaque so that a proof takes no longer if your code is long.
pub spec fn stepped<S: Simulation>(simulation: S, state: S.State, action: S.Action) -> S.State? {
  opaque

  if simulation.step(state, action) returns next { return next }
  none
}

pub spec fn features_of<S: Simulation>(simulation: S, state: S.State) -> [S.Feature] {
  opaque

  if simulation.features(state) returns features { return features }
  []
}

pub spec fn offered<S: Simulation>(simulation: S, state: S.State) -> [S.Action] {
  opaque

  if simulation.actions(state) returns actions { return actions }
  []
}

pub spec fn satisfies<S: Simulation>(simulation: S, state: S.State, goal: S.Goal) -> Bool {
  opaque

  if simulation.meets(state, goal) returns is_met { return is_met }
  false
}

pub spec fn offers<S: Simulation>(simulation: S, state: S.State, action: S.Action) -> Bool {
  any choice in offered(simulation, state) { identical(choice, action) }
}

// What `replay` returns.
pub spec fn replayed<S: Simulation>(
  simulation: S,
  start: S.State,
  actions: [S.Action],
) -> S.State? {
  last = actions.last() else return start
  state = try replayed(simulation, start, actions[..actions.size - 1])
  stepped(simulation, state, last)
}

pub spec fn leads_to<S: Simulation>(
  simulation: S,
  start: S.State,
  actions: [S.Action],
  end: S.State,
) -> Bool {
  identical(replayed(simulation, start, actions), some(end))
}

// Whether each action is offered in the state that the ones before it lead to.
pub spec fn are_offered<S: Simulation>(simulation: S, start: S.State, actions: [S.Action]) -> Bool {
  last = actions.last() else return true
  earlier = actions[..actions.size - 1]
  state = replayed(simulation, start, earlier) else return false
  are_offered(simulation, start, earlier) and offers(simulation, state, last)
}

// Whether a state meets the goal of each milestone.
pub spec fn holds_all<S: Simulation>(
  simulation: S,
  state: S.State,
  goals: [S.Goal],
  milestones: [Milestone],
) -> Bool {
  every milestone in milestones {
    milestone.goal < goals.size and satisfies(simulation, state, goals[milestone.goal])
  }
}

// Whether a state meets the goals in the milestones, and one more that may be tackled next.
pub spec fn is_progress<S: Simulation>(
  simulation: S,
  state: S.State,
  goals: [S.Goal],
  milestones: [Milestone],
  order: GoalOrder,
) -> Bool {
  holds_all(simulation, state, goals, milestones) and any goal in 0..goals.size {
    satisfies(simulation, state, goals[goal]) and match order {
      :nearest_first => every milestone in milestones { milestone.goal != goal }
      :as_listed => goal == milestones.size
    }
  }
}

// Whether a plan that ends in this state could have more than `count` milestones.
pub spec fn goes_beyond<S: Simulation>(
  simulation: S,
  state: S.State,
  goals: [S.Goal],
  order: GoalOrder,
  count: Int,
) -> Bool {
  opaque

  any met: List<Size> {
    met.size > count and could_be_reached(simulation, state, goals, order, met)
  }
}

// Whether a state meets the goals at these positions, and they may be tackled in this order.
pub spec fn could_be_reached<S: Simulation>(
  simulation: S,
  state: S.State,
  goals: [S.Goal],
  order: GoalOrder,
  met: [Size],
) -> Bool {
  met.all_distinct(goal => goal) and every at, goal in met {
    goal < goals.size
      and satisfies(simulation, state, goals[goal])
      and if order == :as_listed { goal == at }
  }
}

// Whether two states have just the same features, and meet just the same goals.
pub spec fn are_alike<S: Simulation>(
  simulation: S,
  goals: [S.Goal],
  one: S.State,
  other: S.State,
) -> Bool {
  opaque

  shows(simulation, one, features_of(simulation, other))
    and shows(simulation, other, features_of(simulation, one))
    and every goal in goals {
      satisfies(simulation, one, goal) == satisfies(simulation, other, goal)
    }
}

// Whether the milestone at this position is true of the plan's actions.
pub spec fn Plan.passes(self, simulation: S, start: S.State, goals: [S.Goal], at: Int) -> Bool {
  passes_milestone(simulation, start, goals, @actions, @milestones, at)
}

// Whether the milestone's share of the actions leads to a state that meets its goal, and the goal
// of each milestone before it.
internal spec fn passes_milestone<S: Simulation>(
  simulation: S,
  start: S.State,
  goals: [S.Goal],
  actions: [S.Action],
  milestones: [Milestone],
  at: Int,
) -> Bool {
  0 <= at < milestones.size
    and milestones[at].after <= actions.size
    and replayed(simulation, start, actions[..milestones[at].after]) is some(state)
    and holds_all(simulation, state, goals, milestones[..=at])
}

pub spec fn Plan.has_orderly_milestones(self) -> Bool { are_orderly(@milestones, @actions.size) }

// Whether the milestones are for different goals, are in order, and have no actions after them.
internal spec fn are_orderly(milestones: [Milestone], action_count: Int) -> Bool {
  action_count == (if milestones.last() is some(last) { last.after } else { 0 })
    and every later in 0..milestones.size {
      every earlier in 0..later {
        milestones[earlier].goal != milestones[later].goal
          and milestones[earlier].after <= milestones[later].after
      }
    }
}

// Whether each dead end's actions are offered and replay, and no two of them lead to states that
// are alike.
pub spec fn are_different_places<S: Simulation>(
  simulation: S,
  start: S.State,
  goals: [S.Goal],
  dead_ends: [DeadEnd<S.Action>],
) -> Bool {
  opaque

  every at, dead_end in dead_ends {
    are_offered(simulation, start, dead_end.actions)
      and replayed(simulation, start, dead_end.actions) is some(state)
      and every earlier in dead_ends[..at] {
        replayed(simulation, start, earlier.actions) is some(other)
          and not are_alike(simulation, goals, other, state)
      }
  }
}

// Whether a search at this width runs out of states to expand, with no step having led to a goal.
pub spec fn gets_stuck<S: Simulation>(
  simulation: S,
  start: S.State,
  width: Int,
  is_goal: fn(S.State) -> Bool,
) -> Bool {
  not is_goal(start) and any count: Size {
    kept = explored(simulation, start, width, count)
    kept.size == count and every state in kept {
      every action in offered(simulation, state) {
        if stepped(simulation, state, action) is some(next) { not is_goal(next) }
      }
    }
  }
}

// Whether a search at this width gets stuck on the way to the next goal after these milestones.
pub spec fn is_stuck_after<S: Simulation>(
  simulation: S,
  start: S.State,
  width: Int,
  goals: [S.Goal],
  milestones: [Milestone],
  order: GoalOrder,
) -> Bool {
  opaque

  gets_stuck(
    simulation,
    start,
    width,
    state => is_progress(simulation, state, goals, milestones, order),
  )
}

// Whether a search at this width, with no limit and no goal to end it, comes to hold more
// combinations than `limit`.
pub spec fn outgrows<S: Simulation>(
  simulation: S,
  start: S.State,
  width: Int,
  limit: Size?,
) -> Bool {
  opaque

  any count: Size {
    kept = explored(simulation, start, width, count)
    any combinations: List<List<S.Feature>> {
      seen.are_over(combinations, width, limit) and every combination in combinations {
        any state in kept { shows(simulation, state, combination) }
      }
    }
  }
}

// Whether the limit on combinations is too small for some search that the options allow.
pub spec fn needs_more_room<S: Simulation>(
  simulation: S,
  start: S.State,
  options: Options,
) -> Bool {
  any width: Width {
    width <= options.max_width and outgrows(simulation, start, width, options.max_combinations)
  }
}

// The states that a breadth-first search at this width holds, starting with `start`, once it has
// tried every action in the first `count` of them.
pub spec fn explored<S: Simulation>(
  simulation: S,
  start: S.State,
  width: Int,
  count: Int,
) -> [S.State] {
  decreases max(count, 0)

  if count <= 0 { return [start] }
  kept = explored(simulation, start, width, count - 1)
  from = kept.get(count - 1) else return kept
  after_trying(simulation, kept, from, offered(simulation, from), width)
}

// The kept states, once each of these actions has been tried in `from`.
pub spec fn after_trying<S: Simulation>(
  simulation: S,
  kept: [S.State],
  from: S.State,
  actions: [S.Action],
  width: Int,
) -> [S.State] {
  last = actions.last() else return kept
  before = after_trying(simulation, kept, from, actions[..actions.size - 1], width)
  next = stepped(simulation, from, last) else return before
  if is_novel(simulation, before, next, width) { before + [next] } else { before }
}

// Whether some `width` or fewer of a state's features aren't together in any of the kept states.
pub spec fn is_novel<S: Simulation>(
  simulation: S,
  kept: [S.State],
  state: S.State,
  width: Int,
) -> Bool {
  opaque

  any combination: List<S.Feature> {
    combination.size <= width
      and shows(simulation, state, combination)
      and every earlier in kept { not shows(simulation, earlier, combination) }
  }
}

pub spec fn shows<S: Simulation>(simulation: S, state: S.State, combination: [S.Feature]) -> Bool {
  every feature in combination { features_of(simulation, state).has(feature) }
}

// Whether giving up for this reason says that a search at this width doesn't find the next goal.
pub spec fn Reason.rules_out(self, width: Int, options: Options) -> Bool {
  match self {
    :width_limit => width <= options.max_width
    :step_limit | :combination_limit | :backtrack_limit => false
    :nothing_new => true
  }
}

// Whether the planner may give up for this reason, after a dead end with the other.
pub spec fn Reason.accounts_for(self, other: Reason) -> Bool {
  match self {
    :nothing_new => other == :nothing_new
    :width_limit => other is :nothing_new | :width_limit
    :step_limit | :combination_limit | :backtrack_limit =>
      other is :nothing_new | :width_limit | :combination_limit
  }
}

// Whether the last search reports just the states that the method keeps from `start`, with none
// left to expand, and a search at any larger width would keep the same ones.
pub spec fn is_widest_needed<S: Simulation>(
  simulation: S,
  start: S.State,
  coverage: Coverage<S.Feature>,
) -> Bool {
  last = coverage.searches.last() else return false
  count = last.kept + 1
  kept = explored(simulation, start, last.width, count)
  kept.size == count and every wider: Width {
    if wider > last.width { identical(explored(simulation, start, wider, count), kept) }
  }
}

pub spec fn Coverage.ends_in_pruning(self) -> Bool {
  @searches.last() is some(search) and search.pruned > 0
}

pub spec fn Coverage.step_total(self) -> Int { @searches.sum(search => search.steps) }

// Whether no search kept more states than it saw combinations, and the caller's limits were kept.
pub spec fn Coverage.is_within(self, options: Options) -> Bool {
  (every search in @searches {
    search.kept <= search.combinations
      and search.width <= options.max_width
      and if options.max_combinations is some(limit) { search.combinations <= limit }
  }) and if options.max_steps is some(limit) { @step_total() <= limit }
}

pub spec fn Coverage.has_width(self, width: Int) -> Bool {
  any search in @searches { search.width == width }
}

// Whether this is what remains of `max_steps`.
internal spec fn Coverage.leaves(self, steps_left: Int?, options: Options) -> Bool {
  limit = options.max_steps else return steps_left is none
  steps_left is some(left) and left == limit - @step_total()
}

// Whether a limit that's blamed was really reached.
pub spec fn Coverage.bears_out(self, reason: Reason, options: Options) -> Bool {
  match reason {
    :width_limit => @searches.last() is some(search) and search.width == options.max_width
    :step_limit => options.max_steps is some(limit) and @step_total() == limit
    :nothing_new | :combination_limit | :backtrack_limit => true
  }
}
