// Random problems for the tests. Each is planned from place 0, and is fixed by its seed.

import random
import ./graph { Graph, Place }
import ./novelty { GoalOrder, Options, Outcome, Plan, Reason }

pub data Problem { graph: Graph, goals: List<Int>, options: Options }

pub fn random_problem(seed: u64) -> Problem {
  var rng = random.new(seed), goals = List<Int>()
  for _ in 0..1 + rng.below(3) { goals.push(rng.below(5)) }
  options = Options {
    max_width: 1 + rng.below(4),
    max_steps: if rng.below(3) == 0 { rng.below(60) } else { none },
    order: GoalOrder.all[rng.below(2)],
  }

  Problem { graph: random_graph(edit rng), goals, options }
}

// The same problem, with a limit on combinations that's often too small for it.
pub fn cramped_problem(seed: u64) -> Problem {
  var problem = random_problem(seed), rng = random.new(~seed)
  problem.options.max_combinations = Size(rng.below(if rng.below(2) == 0 { 8 } else { 40 }))
  problem
}

// A problem with more goals and many places that have no way out, where backtracking is allowed.
pub fn treacherous_problem(seed: u64) -> Problem {
  var problem = if seed % 3 == 0 { cramped_problem(seed) } else { random_problem(seed) }
  var rng = random.new(seed ^ 0xdead)
  problem.goals.push(rng.below(5))
  problem.options.max_backtracks = if rng.below(2) == 0 { 1 + rng.below(6) } else { none }
  for edit place in problem.graph.places[1..] {
    if rng.below(2) == 0 { place.exits.clear() }
    place.flags.push(rng.below(5))
  }

  problem
}

// A problem in which most places are kept at width 1, for a feature of their own, and the way on is
// often through one that isn't. So a wider search often keeps no more, though a still wider one
// may.
pub fn stalling_problem(seed: u64) -> Problem {
  var problem = if seed % 2 == 0 { random_problem(seed) } else { treacherous_problem(seed) }
  var rng = random.new(seed ^ 0xc014)
  problem.options.max_width = 2 + rng.below(4)
  size = problem.graph.places.size
  for at, edit place in problem.graph.places {
    place.features = List.filled_by(6, feature => feature).filter(_ => rng.below(3) > 0)
    if at < 4 or rng.below(4) > 0 { place.features.push(100 + at) }
    if at < 6 { place.flags.clear() }
    place.exits = place.exits.filter(exit => (exit else 0) <= at + 2)
    if at + 1 < size { place.exits.push(at + 1) }
  }

  problem
}

// Has few features and rare flags, so that searches often prune, widen and get stuck.
fn random_graph(edit rng: random.Rng) -> Graph {
  size = 1 + rng.below(40)
  var places = List<Place>()
  for _ in 0..size {
    var place = Place {}
    for _ in 0..rng.below(7) {
      place.exits.push(if rng.below(8) == 0 { none } else { rng.below(size) })
    }

    for _ in 0..rng.below(7) { place.features.push(rng.below(6)) }
    for _ in 0..rng.below(4) { place.flags.push(rng.below(5)) }
    places.push(place)
  }

  Graph { places }
}

pub fn reachable_places(graph: Graph) -> Set<Int> {
  var reachable: Set<Int> = Set.of([0])
  for _ in graph.places {
    reachable.extend(
      reachable.keys().flat_map(at => graph.places[at].exits.filter_map(exit => exit))
    )
  }

  reachable
}

// The reason for giving up, if there is one, and the plan either way.
pub fn parts(outcome: Outcome<Graph>) -> (Reason?, Plan<Graph>) {
  match outcome {
    :found(found) => (none, found)
    :gave_up(reason, so_far) => (reason, so_far)
  }
}
