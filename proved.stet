// This file is only here for its proofs, and the package's users can't import it.
//
// A generic function is proved for the types that this file gives it.

import ./graph { Graph }
import ./novelty { Options, Outcome, Simulation, leads_to }

// Nothing calls this, so it has all that `plan` claims proved for a type about which only the trait
// is known. Without it, the proofs would only cover Graph and the simulations in demo/ and test/.
pub fn plan_any<S: Simulation>(
  simulation: S,
  start: S.State,
  goals: [S.Goal],
  options: Options,
) -> Outcome<S> {
  novelty.plan(simulation, start, goals, options)
}

// A user who relies on a claim has it proved again with their own members, which can usually panic.
// A Graph's members all can, so this is what such a user's proof has to do.
pub fn plan_graph(simulation: Graph, start: Int, goals: [Int], options: Options) -> Outcome<Graph> {
  claim if result is :found(found) {
    leads_to(simulation, start, found.actions, found.end)
      and every goal in goals { simulation.places[found.end].flags.has(goal) }
  }

  novelty.plan(simulation, start, goals, options)
}
