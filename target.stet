// Where a search ends: at a state that meets one more goal, and still meets the earlier ones.

import ./novelty { Milestone, Simulation, holds_all, satisfies }

// `wanted` has the positions in `goals` of those that may come next.
pub data Target<S: Simulation> { goals: [S.Goal], wanted: [Size], earlier: [Milestone] = [] }

// Returns the first of the wanted goals that a state meets, provided that the earlier ones hold.
pub fn Target.goal_reached(self, simulation: S, state: S.State) -> Size? {
  claim if result is some(goal) { @is_reached(simulation, state, goal) }
  claim (result is none) == not @is_met(simulation, state)

  goal = try @wanted.first_where(each => meets(simulation, state, @goals[each]))
  keeps_earlier = @earlier.all(milestone => meets(simulation, state, @goals[milestone.goal]))
  if keeps_earlier { goal } else { none }
}

// The planner always asks through this. If a goal holds a function with a bound argument, a user's
// release can prove this claim, but can't find the same fact inside a loop or a closure.
pub fn meets<S: Simulation>(simulation: S, state: S.State, goal: S.Goal) -> Bool {
  claim result == satisfies(simulation, state, goal)

  simulation.meets(state, goal)
}

// The claims above are written in terms of these definitions, which are never compiled.

pub spec fn Target.is_reached(self, simulation: S, state: S.State, goal: Size) -> Bool {
  @wanted.has(goal)
    and goal < @goals.size
    and satisfies(simulation, state, @goals[goal])
    and holds_all(simulation, state, @goals, @earlier)
}

pub spec fn Target.is_met(self, simulation: S, state: S.State) -> Bool {
  any goal in @wanted { @is_reached(simulation, state, goal) }
}
