// Finds action sequences in a black-box simulation, with no estimate of distance. It explores only
// the states that show a new feature, or a new combination of features.

pub module

// What the planner needs to know about your game or system. The members can't use ports, so the
// same actions always lead to the same state.
pub trait Simulation {
  type State: Owned + Copy
  type Action: Owned + Copy
  type Feature: Key + Owned + Copy
  type Goal

  // The actions to try in a state, in the order to try them.
  actions(self, state: Self.State) -> List<Self.Action> uses nothing

  // The state that an action leads to, or none if the action is refused there.
  step(self, state: Self.State, action: Self.Action) -> Self.State? uses nothing

  // Facts that are true of a state, such as "the player is in room 3". Order and repeats don't
  // matter.
  features(self, state: Self.State) -> List<Self.Feature> uses nothing

  meets(self, state: Self.State, goal: Self.Goal) -> Bool uses nothing
}

// What one search did, from one state and at one width. The state that it started from isn't
// counted as kept, and the one that reached a goal is neither kept nor pruned.
pub data SearchCounts {
  width: Size,
  steps: Size = 0,    // Calls of the step function.
  refused: Size = 0,  // Steps that returned none.
  kept: Size = 0,
  pruned: Size = 0,
  features: Size = 0,      // Different features in the start and the kept states.
  combinations: Size = 0,  // Different sets of one to `width` features in those states.
}

// Returns the state that the actions lead to, or none if one of them is refused.
pub fn replay<S: Simulation>(simulation: S, start: S.State, actions: [S.Action]) -> S.State? {
  var state = start
  for action in actions { state = try simulation.step(state, action) }
  state
}
