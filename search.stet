// One breadth-first search at one width.

import ./novelty { SearchCounts, Simulation }
import ./seen { Seen, Width }

// The actions that lead to a state, and the position of the goal that's reached there.
pub data Route<S: Simulation> { actions: List<S.Action>, end: S.State, goal: Size }

pub type Ending<S: Simulation> = reached(Route<S>) | stuck | out_of_steps

// The last step on the way to a kept state.
data Arrival<Action> { parent: Size, action: Action }

pub type Search<S: Simulation> {
  // The start, and then the kept states in the order that they were found, which is also the queue.
  states: List<S.State>,
  arrivals: List<Arrival<S.Action>>,  // The arrival at position n is for the state at n + 1.
  pub readonly seen: Seen<S.Feature>,
  steps: Size = 0,
  refused: Size = 0,
  pruned: Size = 0,
}

pub fn Search.new(simulation: S, start: S.State, width: Width) -> Search<S> {
  Search { states: [start], arrivals: [], seen: Seen.new(width, simulation.features(start)) }
}

// Explores until a step leads to a state for which `goal_reached` returns a goal.
pub fn Search.run(
  edit self,
  simulation: S,
  max_steps: Int?,
  goal_reached: fn(S.State) -> Size?,
) -> Ending<S> {
  var parent: Size = 0
  while parent < @states.size {
    for action in simulation.actions(@states[parent]) {
      if max_steps is some(limit) and @steps >= limit { return :out_of_steps }
      @steps += 1
      state = simulation.step(@states[parent], action) else {
        @refused += 1
        continue
      }

      // This comes before pruning, since a state can reach a goal and show nothing new.
      if goal_reached(state) is some(goal) {
        return :reached(Route { actions: @actions_to(parent) + [action], end: state, goal })
      }

      @keep_if_new(simulation, state, Arrival { parent, action })
    }

    parent += 1
  }

  :stuck
}

pub fn Search.counts(self) -> SearchCounts {
  SearchCounts {
    width: @seen.width,
    steps: @steps,
    refused: @refused,
    kept: @arrivals.size,
    pruned: @pruned,
    features: @seen.features.size,
    combinations: @seen.combination_count(),
  }
}

fn Search.keep_if_new(
  edit self,
  simulation: S,
  take state: S.State,
  take arrival: Arrival<S.Action>,
) {
  if @seen.admit(simulation.features(state), like: arrival.parent) {
    @states.push(state)
    @arrivals.push(arrival)
  } else {
    @pruned += 1
  }
}

// Returns the actions that lead from the start to the state at a position.
fn Search.actions_to(self, position: Size) -> List<S.Action> {
  var actions = List<S.Action>(), at = position
  while at > 0 {
    arrival = @arrivals[at - 1]
    actions.push(arrival.action)
    at = arrival.parent
  }

  actions.reverse()
  actions
}
