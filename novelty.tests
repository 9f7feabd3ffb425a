// What a user sees of goals, plans and reasons. Widening, limits and backtracking have files of
// their own.

import ./graph { Graph, Place, line_of_places }
import ./problems { Problem, parts, random_problem }
import ./proved { plan_graph }
import ./rooms { explore, milestones, spelled }
import ./test/common/dials { DialGoal, Dials }
import ./test/common/rows { rows, widths }

fn Plan.goal_order(self) -> List<Size> { @milestones.map(milestone => milestone.goal) }

test "a goal that needs more width isn't called impossible" {
  dials = Dials { top: 2 }
  goals: List<DialGoal> = [:setting([2, 2, 2, 2])]
  :gave_up(reason, so_far) = plan(dials, [0, 0, 0, 0], goals) else panic("expected no plan")
  expect reason == :width_limit and widths(so_far) == [1, 2, 3] and so_far.actions.is_empty()
  expect plan(dials, [0, 0, 0, 0], goals, Options { max_width: 4 }) is :found(_)
}

test "features that hide a difference lose a plan, which isn't called impossible" {
  graph = Graph {
    places: [
      Place { exits: [1], features: [7] },
      Place { exits: [2], features: [7] },
      Place { flags: [0] },
    ],
  }

  expect plan(graph, 0, [0]) is :gave_up(:nothing_new, _)
  expect replay(graph, 0, [0, 0]) == 2
}

// These are compared whole, since a word such as "no" can turn one into a claim of impossibility.
test "a reason only says why the planner stopped, and what else may work" {
  expect Reason.all.list().map(reason => "{reason}") == [
    "no plan was found within max_width, but a wider search may find one",
    "no plan was found within max_steps, but a longer search may find one",
    "these features showed nothing new, but other features or goals may find a plan",
    "a search outgrew max_combinations, but a larger limit or fewer features may find a plan",
    "no plan was found within max_backtracks, but more backtracks may find a plan",
  ]
}

// This still applies when someone rewords a reason, and updates the test above to match.
test "no reason's name or text denies that there's a plan" {
  reason = each(Reason.all)
  words = "{reason.name} {reason}".lower_ascii()
  denials = [
    "possible", "reachable", "solvable", "exist", "never", "can't", "cannot", "there is no",
  ]
  expect not denials.any(denial => words.contains(denial))

  advice = words.cut_text(", but ").1 else panic("expected something else to try")
  expect advice.contains("may find")
    and not advice.words().any(word => word == "no" or word == "not")
}

test "each reason can be given when there is a plan, and its advice can find that" {
  // The way to the goal is through place 3, which only pairs the features of places 1 and 2.
  var graph = Graph {
    places: [
      Place { exits: [1, 2] },
      Place { exits: [3], features: [1] },
      Place { features: [2] },
      Place { exits: [4], features: [1, 2] },
      Place { flags: [0] },
    ],
  }

  expect plan(graph, 0, [0], Options { max_width: 1 }) is :gave_up(:width_limit, _)
  expect plan(graph, 0, [0], Options { max_width: 2, max_steps: 6 }) is :gave_up(:step_limit, _)
  expect plan(graph, 0, [0], Options { max_width: 2, max_steps: 7 }) is :found(_)
  expect plan(graph, 0, [0], Options { max_combinations: 2 }) is :gave_up(:combination_limit, _)
  expect plan(graph, 0, [0], Options { max_combinations: 3 }) is :found(_)

  graph.places[3].features = [1]
  expect plan(graph, 0, [0]) is :gave_up(:nothing_new, _)
  graph.places[3].features = [1, 3]
  expect plan(graph, 0, [0]) is :found(_)

  // The goal in places 1 and 2 is only worth having in place 3.
  graph = Graph {
    places: [
      Place { exits: [1, 2, 3] },
      Place { features: [1], flags: [0] },
      Place { features: [2], flags: [0] },
      Place { flags: [0, 1] },
    ],
  }

  expect plan(graph, 0, [0, 1], Options { max_backtracks: 1 }) is :gave_up(:backtrack_limit, _)
  expect plan(graph, 0, [0, 1], Options { max_backtracks: 2 }) is :found(_)
}

test "a start with no features is still explored" {
  graph = Graph {
    places: [Place { exits: [1] }, Place { exits: [2], features: [7] }, Place { flags: [0] }],
  }

  expect plan(graph, 0, [0]) is :found(found) and found.actions == [0, 0]
}

test "no goals, or goals that already hold, take no search" {
  graph = Graph { places: [Place { exits: [0], features: [7], flags: [0, 1] }] }
  goals: List<Int> = each([], [1], [1, 0, 1])
  :found(found) = plan(graph, 0, goals) else panic("expected a plan")
  expect found.actions.is_empty() and found.milestones.size == goals.size
  expect found.coverage == Coverage { features: Set.of([7]), searches: [] }
}

test "a goal that's listed twice gets two milestones, also after a search" {
  map = "S[q] > A; A[p] > B; B[pq]"
  :found(nearest) = explore(map, "pqp", Options {}) else panic("expected a plan")
  expect spelled(nearest.actions) == "AB" and milestones(nearest) == [(1, 0), (0, 2), (2, 2)]
  expect rows(nearest) == [(1, 2, 0, 1, 0, 2, 2, 0)]

  :found(listed) = explore(map, "pqp", Options { order: :as_listed }) else panic("expected a plan")
  expect spelled(listed.actions) == "AB" and milestones(listed) == [(0, 1), (1, 2), (2, 2)]
  expect rows(listed) == [(1, 1, 0, 0, 0, 1, 1, 0), (1, 1, 0, 0, 0, 1, 1, 0)]
}

test "the nearest goal comes first, and may be undone on the way to the next" {
  :found(found) =
    plan(line_of_places([[], [1], [], [0], [0, 1]]), 0, [0, 1]) else panic("expected a plan")
  expect found.milestones == [Milestone { goal: 1, after: 1 }, Milestone { goal: 0, after: 4 }]
  expect found.end == 4 and widths(found) == [1, 1]
}

test "giving up returns the plan to the last goal that was reached" {
  :gave_up(_, so_far) =
    plan(line_of_places([[], [], [0], [1]]), 0, [0, 1]) else panic("expected no plan")
  expect so_far.actions == [0, 0] and so_far.end == 2 and so_far.goal_order() == [0]
  expect so_far.coverage.features == Set.of([0, 1, 2, 3])
}

test "listing the goals avoids a dead end that the nearest one leads into" {
  graph = Graph {
    places: [
      Place { exits: [1, 2], features: [0] },
      Place { features: [1], flags: [1] },
      Place { exits: [3], features: [2], flags: [0] },
      Place { features: [3], flags: [0, 1] },
    ],
  }

  expect plan(graph, 0, [0, 1]) is :gave_up(:nothing_new, so_far) and so_far.goal_order() == [1]
  :found(found) =
    plan(graph, 0, [0, 1], Options { order: :as_listed }) else panic("expected a plan")
  expect found.actions == [1, 0] and found.goal_order() == [0, 1]
}

// Only offers to double or to add one, though its step would go to any number.
data Doubling {}

Doubling is Simulation {
  fn actions(self, number: Int) -> List<Int> { [number * 2, number + 1] }
  fn step(self, _number: Int, to: Int) -> Int? { to }
  fn features(self, number: Int) -> List<Int> { [number] }
  fn meets(self, number: Int, goal: Int) -> Bool { number == goal }
}

test "a plan only uses the actions that were offered, though a replay takes others" {
  expect plan(Doubling {}, 1, [11]) is :found(found) and found.actions == [2, 4, 5, 10, 11]
  expect replay(Doubling {}, 1, [11]) == 11
}

test "a plan replays to its goals, and no search keeps more states than combinations" (seed: u64) {
  Problem { graph, goals, options } = random_problem(seed)
  (reason, actual) = parts(plan_graph(graph, 0, goals, options))
  expect replay(graph, 0, actual.actions) == actual.end
  expect reason is not none or goals.all(goal => graph.places[actual.end].flags.has(goal))
  expect actual.coverage.searches.all(search => search.kept <= search.combinations)
  for milestone in actual.milestones {
    at = replay(graph, 0, actual.actions[..milestone.after]) else panic("an action was refused")
    expect graph.places[at].flags.has(goals[milestone.goal])
  }
}

test "if every state has its own feature, the plan is a shortest one" (seed: u64) {
  var graph = random_problem(seed).graph
  for at, edit place in graph.places { place.features.push(100 + at) }

  var within: Set<Int> = Set.of([0]), distance: Int? = none
  for steps in 0..graph.places.size {
    if distance is none and within.any(at => graph.places[at].flags.has(0)) { distance = steps }
    within.extend(within.keys().flat_map(at => graph.places[at].exits.filter_map(exit => exit)))
  }

  (reason, actual) = parts(plan(graph, 0, [0], Options { max_width: 1 }))
  expect distance == if reason is none { actual.actions.size } else { none }
}
