// Why routes can be joined into one path and taken off again, why each goal is reached just once,
// and why a state's goals decide how many milestones a path to it has.

part of path

proof fn replay_goes_on<S: Simulation>(
  simulation: S,
  start: S.State,
  first: [S.Action],
  middle: S.State,
  rest: [S.Action],
) {
  require leads_to(simulation, start, first, middle)
  claim identical(replayed(simulation, start, first + rest), replayed(simulation, middle, rest))
  claim if are_offered(simulation, start, first) and are_offered(simulation, middle, rest) {
    are_offered(simulation, start, first + rest)
  }

  if rest.size > 0 {
    replay_goes_on(simulation, start, first, middle, rest[..rest.size - 1])
  }
}

spec fn is_in_order(goals: [Size]) -> Bool {
  every later in 0..goals.size {
    every earlier in 0..later { goals[earlier] < goals[later] }
  }
}

proof fn one_goal_leaves(pending: [Size], goal: Size) {
  require is_in_order(pending)
  claim if not pending.has(goal) { pending.filter(each => each != goal) == pending }
  claim every at, each in pending {
    if each == goal {
      pending.filter(other => other != goal) == pending[..at] + pending[at + 1..]
    }
  }

  if pending.size > 0 { one_goal_leaves(pending[..pending.size - 1], goal) }
}

pub proof fn following_is_sound<S: Simulation>(
  simulation: S,
  start: S.State,
  goals: [S.Goal],
  before: Path<S>,
  route: Route<S>,
  after: Path<S>,
) {
  require before.is_of(simulation, start, goals), after.has_followed(before, route)
  require before.may_follow(simulation, goals, route)
  claim after.is_of(simulation, start, goals)

  replay_goes_on(simulation, start, before.actions, before.end, route.actions)
  one_goal_leaves(before.pending, route.goal)
  prove after.has_pending_goals(goals.size)
}

// Whether each of the goals either has a milestone or is left, and both lists are still in order.
spec fn is_split(goals: [Size], reached: [Milestone], left: [Size]) -> Bool {
  reached.size + left.size == goals.size
    and (every milestone in reached { goals.has(milestone.goal) and not left.has(milestone.goal) })
    and (every goal in left { goals.has(goal) })
    and (every goal in goals {
      left.has(goal) or any milestone in reached { milestone.goal == goal }
    })
    and is_in_order(left)
    and every later in 0..reached.size {
      every earlier in 0..later { reached[earlier].goal < reached[later].goal }
    }
}

pub proof fn adding_goals_is_sound<S: Simulation>(
  simulation: S,
  start: S.State,
  goals: [S.Goal],
  before: Path<S>,
  after: Path<S>,
) {
  require before.is_of(simulation, start, goals), after.has_same_route(before)
  require if before.has_pending_goals(goals.size) {
    after.has_added_goals_met(before, simulation, goals)
  }

  claim after.is_of(simulation, start, goals)
  claim not is_progress(simulation, after.end, goals, after.milestones, after.order)
}

pub proof fn going_back_is_sound<S: Simulation>(
  simulation: S,
  start: S.State,
  goals: [S.Goal],
  before: Path<S>,
  count: Size,
  after: Path<S>,
) {
  require before.is_of(simulation, start, goals), count <= before.milestones.size
  require after.has_gone_back(before, count)
  require leads_to(simulation, start, before.actions_up_to(count), after.end)
  claim after.is_of(simulation, start, goals)

  first_are_offered(simulation, start, before.actions, after.actions.size)

  prove after.has_pending_goals(goals.size)
}

proof fn first_are_offered<S: Simulation>(
  simulation: S,
  start: S.State,
  actions: [S.Action],
  count: Size,
) {
  require count <= actions.size, are_offered(simulation, start, actions)
  claim are_offered(simulation, start, actions[..count])

  if count < actions.size {
    first_are_offered(simulation, start, actions[..actions.size - 1], count)
  }
}

// A state that meets the path's goals could have more milestones just if it meets a next goal too.
pub proof fn progress_goes_beyond<S: Simulation>(
  simulation: S,
  start: S.State,
  goals: [S.Goal],
  path: Path<S>,
  state: S.State,
) {
  spec count = path.milestones.size

  require path.is_of(simulation, start, goals), holds_all(simulation, state, goals, path.milestones)

  claim every fewer in 0..count { goes_beyond(simulation, state, goals, path.order, fewer) }
  claim goes_beyond(simulation, state, goals, path.order, count)
    == is_progress(simulation, state, goals, path.milestones, path.order)

  reached = path.milestones.map(milestone => milestone.goal)
  prove every goal in 0..goals.size {
    if satisfies(simulation, state, goals[goal])
        and not reached.has(goal)
        and (path.order == :nearest_first or goal == count) {
      goes_beyond(simulation, state, goals, path.order, count)
    }
  } by {
    prove could_be_reached(simulation, state, goals, path.order, reached + [Size(goal)])
  }

  if not is_progress(simulation, state, goals, path.milestones, path.order) {
    prove every met: List<Size> {
      if could_be_reached(simulation, state, goals, path.order, met) { met.size <= count }
    } by {
      if path.order == :nearest_first {
        pigeonhole(met, goal => goal, reached)
      } else if met.size > count {
        prove met[count] == count
      }
    }
  }
}

pub proof fn target_is_progress<S: Simulation>(
  simulation: S,
  start: S.State,
  goals: [S.Goal],
  path: Path<S>,
  target: Target<S>,
) {
  require path.is_of(simulation, start, goals), path.aims_at(target, goals)
  claim every state: S.State {
    target.is_met(simulation, state)
      == is_progress(simulation, state, goals, path.milestones, path.order)
  }

  claim if path.order == :as_listed {
    every goal in target.wanted { goal == path.milestones.size }
  }

  prove if path.order == :as_listed { path.pending[0] == path.milestones.size } by {
    prove path.pending.has(path.milestones.size)
    if path.pending[0] < path.milestones.size {
      prove path.milestones[path.pending[0]].goal == path.pending[0]
    }
  }
}
