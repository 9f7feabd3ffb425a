// Why the routes to the goals can be joined into one plan, and why each goal is reached just once.

part of novelty

proof fn replay_goes_on<S: Simulation>(
  simulation: S,
  start: S.State,
  first: [S.Action],
  middle: S.State,
  rest: [S.Action],
) {
  require leads_to(simulation, start, first, middle)
  claim identical(replayed(simulation, start, first + rest), replayed(simulation, middle, rest))
  claim if are_offered(simulation, start, first) and are_offered(simulation, middle, rest) {
    are_offered(simulation, start, first + rest)
  }

  if rest.size > 0 {
    replay_goes_on(simulation, start, first, middle, rest[..rest.size - 1])
  }
}

spec fn is_in_order(goals: [Size]) -> Bool {
  every later in 0..goals.size {
    every earlier in 0..later { goals[earlier] < goals[later] }
  }
}

proof fn one_goal_leaves(pending: [Size], goal: Size) {
  require is_in_order(pending)
  claim if not pending.has(goal) { pending.filter(each => each != goal) == pending }
  claim every at, each in pending {
    if each == goal {
      pending.filter(other => other != goal) == pending[..at] + pending[at + 1..]
    }
  }

  if pending.size > 0 { one_goal_leaves(pending[..pending.size - 1], goal) }
}
