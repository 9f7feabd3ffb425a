// Compares the planner's answers with those of the plain one in model.tests, on random problems.

import ./graph { Graph }
import ./model
import ./novelty { Plan, Reason, SearchCounts }
import ./problems {
  Problem, cramped_problem, parts, random_problem, stalling_problem, treacherous_problem,
}
import ./proved { plan_graph }
import ./test/common/rows { widths }

// Plans, and checks that the model's answer is the same.
fn plan_like_model(problem: Problem) -> (Reason?, Plan<Graph>) {
  Problem { graph, goals, options } = problem
  (reason, actual) = parts(plan_graph(graph, 0, goals, options))
  expected = model.plan(graph, goals, model.Rules {
    max_width: options.max_width,
    max_steps: options.max_steps,
    max_combinations: options.max_combinations,
    max_backtracks: options.max_backtracks,
    is_in_order: options.order == :as_listed,
  })

  expect reason?.name == expected.stop?.name
  expect actual.actions == expected.actions and actual.end == expected.end
  expect actual.milestones.map(each => (Int(each.goal), Int(each.after))) == expected.milestones
  expect actual.coverage.features == expected.features
  expect actual.coverage.searches.map(as_model_counts) == expected.searches
  expect actual.dead_ends.map(each => (each.actions, each.reason.name))
    == expected.dead_ends.map(each => (each.actions, each.reason.name))
  (reason, actual)
}

fn as_model_counts(counts: SearchCounts) -> model.Counts {
  SearchCounts { width, steps, refused, kept, pruned, features, combinations, skipped } = counts
  model.Counts { width, steps, refused, kept, pruned, features, combinations, skipped }
}

test "plans and counts agree with the model's, however planning ends" {
  var endings = Map<Text, Int>()
  for seed in 0..12_000 {
    problem = if seed < 6000 { random_problem(u64(seed)) } else { cramped_problem(u64(seed)) }
    (reason, actual) = plan_like_model(problem)
    endings.increment(reason?.name else if widths(actual).has(2) { "widened" } else { "found" })
  }

  expect endings.size == 6 and endings.all((_, count) => count >= 50)
}

test "plans, counts and dead ends agree with the model's when the planner backtracks" {
  var endings = Map<Text, Int>()
  for seed in 0..12_000 {
    (reason, actual) = plan_like_model(treacherous_problem(u64(seed)))
    if actual.dead_ends.size >= 2 { endings.increment(reason?.name else "found") }
  }

  expect endings.size == 6 and endings.all((_, count) => count >= 50)
}

test "plans and counts agree with the model's when a wider search gains nothing" {
  var sequels = Map<Text, Int>()
  for seed in 0..6000 {
    problem = stalling_problem(u64(seed))
    (reason, actual) = plan_like_model(problem)
    searches = actual.coverage.searches
    for at in 1..searches.size {
      (before, wider) = (searches[at - 1], searches[at])
      if wider.width <= before.width or wider.kept > before.kept { continue }
      if searches.get(at + 1)?.width == wider.width + 1 {
        sequels.increment("widened")
      } else if at == searches.size - 1 and reason == :nothing_new {
        sequels.increment(
          if wider.width == problem.options.max_width { "widest" } else { "stopped" }
        )
      }
    }
  }

  expect sequels.size == 3 and sequels.all((_, count) => count >= 100)
}
