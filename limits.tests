// The limits on steps and on combinations. test/limit.stet tries the default one on combinations.

import ./graph { Graph, Place, line_of_places }
import ./novelty { Milestone, Options, Reason }
import ./problems { Problem, parts, random_problem }
import ./proved { plan_graph }
import ./rooms { explore, spelled }
import ./test/common/dials { Dials }
import ./test/common/rows { rows, widths }
import ./test/common/walks { seek, two_searches, walk }

test "the step limit ends a search that would go on and on" {
  options = Options { max_steps: 500 }
  :gave_up(reason, so_far) = novelty.plan(
    Dials { top: Int.max_value() },
    [0],
    [:setting([-1])],
    options,
  ) else panic("expected no plan")
  expect reason == :step_limit and so_far.coverage.steps() == 500
}

test "the step limit covers all the goals together, and may be used up exactly" {
  graph = line_of_places([[], [], [0], [0], [0, 1]])
  expect plan_graph(graph, 0, [0, 1], Options { max_steps: 4 }) is :found(_)
  limit = Size(each(0..4))
  :gave_up(reason, so_far) =
    plan_graph(graph, 0, [0, 1], Options { max_steps: limit }) else panic("expected no plan")
  expect reason == :step_limit and so_far.coverage.steps() == limit
}

test "the step limit is only blamed if there's another step to take" {
  (map, expected) =
    each(("S > A; A[p]", Reason.nothing_new), ("S > A; A[p] > S", Reason.step_limit))
  :gave_up(reason, so_far) = explore(map, "pq", Options { max_steps: 1 }) else panic("a plan")
  expect reason == expected and spelled(so_far.actions) == "A"
  expect rows(so_far) == [(1, 1, 0, 0, 0, 1, 1, 0), (1, 0, 0, 0, 0, 1, 1, 0)]
}

// The random problems' plans are only a few actions long.
test "a long plan calls step no more often than it has to" {
  // Each hundredth place meets one more goal.
  graph = line_of_places(List.filled_by(501, at => List.filled_by(at / 100, goal => goal)))
  :found(found) =
    plan_graph(graph, 0, [0, 1, 2, 3, 4], Options { max_steps: 500 }) else panic("expected a plan")
  expect found.actions.size == 500 and found.coverage.steps() == 500
}

test "a search with a turn counter widens once it's full" {
  :found(plan) = seek(6, Options { max_combinations: 100 }) else panic("expected a plan")
  expect plan.actions == [-1, -1, -1, 1, 1, 1, 1, 1, 1]
  expect rows(plan) == [(1, 187, 45, 93, 48, 100, 100, 0), (2, 67, 6, 37, 23, 19, 79, 0)]
}

test "a search may reach the limit exactly" {
  max_combinations: Size? = each(some(5658), none)
  :gave_up(reason, so_far) = walk(100, [9], Options { max_combinations }) else panic("no tile 9")
  expect reason == :nothing_new and rows(so_far) == two_searches
  expect so_far.coverage.features.size == 106
}

test "the state that makes a search full only adds a step and the plan's features" {
  options = Options { max_combinations: 5657 }
  :gave_up(reason, so_far) = walk(100, [9], options) else panic("no tile 9")
  expect reason == :combination_limit
  expect rows(so_far) == [two_searches[0], (2, 7, 1, 3, 2, 105, 5557, 0)]
  expect so_far.coverage.features.size == 106
}

test "a full search isn't called stuck, and doesn't widen without a reason" {
  expect walk(0, [9], Options { max_combinations: 6 }) is :gave_up(:nothing_new, stuck)
    and rows(stuck) == [(1, 10, 2, 4, 4, 6, 6, 0)]
  expect walk(0, [9], Options { max_combinations: 5 }) is :gave_up(:combination_limit, full)
    and rows(full) == [(1, 7, 1, 3, 2, 5, 5, 0)]
    and full.coverage.features.has(:tile(4))
}

test "a search whose start doesn't fit isn't run, however many steps are left" {
  options = Options { max_combinations: 1, max_steps: each(none, some(0)) }
  expect walk(0, [9], options) is :gave_up(:combination_limit, so_far) and rows(so_far).is_empty()
}

test "a state that meets a goal needs no room" {
  expect walk(0, [4], Options { max_combinations: 5 }) is :found(far)
    and far.actions == [1, 1, 1, 1]
    and rows(far) == [(1, 7, 1, 3, 2, 5, 5, 0)]
  expect walk(0, [0], Options { max_combinations: 0 }) is :found(here)
    and here.actions.is_empty()
    and rows(here).is_empty()
}

test "each search has the whole limit afresh, and the plan so far is returned" {
  options = Options { max_combinations: 3 }
  :gave_up(reason, so_far) = walk(0, [2, 9], options) else panic("no tile 9")
  expect reason == :combination_limit and so_far.actions == [1, 1]
  expect so_far.milestones == [Milestone { goal: 0, after: 2 }]
  expect rows(so_far) == [(1, 3, 1, 1, 0, 3, 3, 0), (1, 3, 0, 2, 0, 3, 3, 0)]
}

test "a full search outranks the width limit, but not the step limit" {
  first = (1, 1987, 495, 993, 498, 1000, 1000, 0)
  options = Options { max_combinations: 1000 }
  expect seek(6, Options { ..options, max_width: 1 }) is :gave_up(:combination_limit, narrow)
    and rows(narrow) == [first]
  expect seek(6, Options { ..options, max_steps: 2000 }) is :gave_up(:step_limit, short)
    and rows(short) == [first, (2, 13, 1, 9, 3, 13, 35, 0)]
}

test "planning ends, though a feature has no end of values and any width is allowed" {
  options = Options { max_combinations: 1000, max_width: 1_000_000_000 }
  :gave_up(reason, so_far) = seek(9, options) else panic("no tile 9")
  expect reason == :combination_limit
  expect rows(so_far) == [
    (1, 1987, 495, 993, 498, 1000, 1000, 0),
    (2, 1202, 149, 604, 448, 161, 1000, 0),
    (3, 948, 108, 479, 360, 87, 999, 0),
  ]
}

test "a full search is blamed even if a wider one then gets stuck" {
  // Width 1 prunes place 3, and so gets to place 7. Width 2 keeps it, and so prunes place 6.
  graph = Graph {
    places: [
      Place { exits: [1, 2] },
      Place { exits: [3, 4], features: [1] },
      Place { features: [2] },
      Place { exits: [5], features: [1, 2] },
      Place { exits: [6], features: [4] },
      Place { features: [3] },
      Place { exits: [7], features: [3] },
      Place { exits: [8], features: [5, 6] },
      Place { flags: [0] },
    ],
  }

  :gave_up(reason, so_far) =
    novelty.plan(graph, 0, [0], Options { max_combinations: 5 }) else panic("expected no plan")
  expect reason == :combination_limit and widths(so_far) == [1, 2]
  expect not so_far.coverage.searches.any(search => search.features > 4)
  expect novelty.plan(graph, 0, [0], Options { max_combinations: 6 }) is :found(_)
}

test "a full search isn't blamed for a later goal" {
  // Width 1 prunes place 3, and is full at place 5. Width 2 reaches the first goal before that.
  graph = Graph {
    places: [
      Place { exits: [1, 2] },
      Place { exits: [3, 4], features: [1] },
      Place { features: [2] },
      Place { exits: [6], features: [1, 2] },
      Place { exits: [5], features: [4] },
      Place { features: [5, 6] },
      Place { flags: [0] },
    ],
  }

  :gave_up(reason, so_far) =
    novelty.plan(graph, 0, [0, 1], Options { max_combinations: 4 }) else panic("expected no plan")
  expect reason == :nothing_new and widths(so_far) == [1, 2, 1]
}

test "a limit on combinations changes nothing if it's enough, and is never passed if it isn't" {
  var cut_short = 0
  for seed in 0..2000 {
    Problem { graph, goals, options } = random_problem(u64(seed))
    unlimited = novelty.plan(graph, 0, goals, Options { ..options, max_combinations: none })
    needed = parts(unlimited).1.coverage.searches.map(search => search.combinations).max() else 0
    expect novelty.plan(graph, 0, goals, Options { ..options, max_combinations: needed })
      == unlimited
    if needed == 0 { continue }

    (reason, limited) =
      parts(novelty.plan(graph, 0, goals, Options { ..options, max_combinations: needed - 1 }))
    expect limited.coverage.searches.all(search => search.combinations < needed)
    if reason == :combination_limit { cut_short += 1 }
  }

  expect cut_short >= 500
}
