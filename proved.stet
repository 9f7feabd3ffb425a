// This file is only here for its claims, and the package's users can't import it.
//
// A generic function is proved for the types that this file gives it.

import ./graph { Graph }
import ./novelty { Options, Outcome, SearchCounts, Simulation, Width, leads_to }
import ./search { Search }
import ./skip_list { SkipList }
import ./target { Target }
import ./trie { Full }

// Nothing calls this, so it has all that `plan` claims proved for a type about which only the trait
// is known. Without it, the proofs would only cover Graph and the simulations in demo/ and test/.
pub fn plan_any<S: Simulation>(
  simulation: S,
  start: S.State,
  goals: [S.Goal],
  options: Options,
) -> Outcome<S> {
  novelty.plan(simulation, start, goals, options)
}

// The same for `replay`, which `plan` doesn't call.
pub fn replay_any<S: Simulation>(simulation: S, start: S.State, actions: [S.Action]) -> S.State? {
  novelty.replay(simulation, start, actions)
}

// A user who relies on a claim has it proved again with their own members, which can usually panic.
// A Graph's members all can, so this is what such a user's proof has to do. The tests plan through
// this too, since a test can't count the calls of a function by itself.
pub fn plan_graph(simulation: Graph, start: Int, goals: [Int], options: Options) -> Outcome<Graph> {
  spec made = match result {
    :found(whole) => whole
    :gave_up(_, partial) => partial
  }

  claim leads_to(simulation, start, made.actions, made.end)
  claim if result is :found(_) {
    every goal in goals { simulation.places[made.end].flags.has(goal) }
  }

  // These count the real calls. Proving them would take invariants about calls in `plan`, and those
  // can't be proved for an unknown type, whose members might run a planner of their own.
  tested claim Graph.step.calls.size == made.coverage.steps()
  tested claim if options.max_steps is some(limit) { Graph.step.calls.size <= limit }

  // Each goal is looked at once at the start, and at most twice for each step and each search.
  tested claim Graph.meets.calls.size
    <= goals.size * (1 + 2 * made.coverage.steps() + 2 * made.coverage.searches.size)

  novelty.plan(simulation, start, goals, options)
}

// One search calls the step function exactly as often as it reports, and within its limit.
pub fn search_graph(
  simulation: Graph,
  start: Int,
  target: Target<Graph>,
  width: Width,
  max_steps: Size?,
  max_combinations: Size?,
  skip_list: SkipList<Graph>,
) -> SearchCounts fails Full {
  claim Graph.step.calls.size == if succeeds { result.steps } else { 0 }
  claim if succeeds and max_steps is some(limit) { Graph.step.calls.size <= limit }

  var search = Search<Graph>.new(simulation, start, width, max_combinations)
  _ = search.run(simulation, target, max_steps, skip_list)
  search.counts()
}
