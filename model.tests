// A slow, plain version of the planner, written from the spec's words. It calls none of the
// package.

import ./graph { Graph }

pub data Rules { max_width: Int, max_steps: Int?, max_combinations: Int?, is_in_order: Bool }

pub data Counts {
  width: Int,
  steps: Int = 0,
  refused: Int = 0,
  kept: Int = 0,
  pruned: Int = 0,
  features: Int = 0,
  combinations: Int = 0,
}

pub data Run {
  actions: List<Int> = [],
  end: Int = 0,
  milestones: List<(Int, Int)> = [],
  searches: List<Counts> = [],
  features: Set<Int> = Set(),
  stop: Stop? = none,
}

pub type Stop = width_limit | step_limit | nothing_new | combination_limit

// A stuck or full search says whether it pruned a place that's a reason to widen.
type Ending = arrived | stuck(Bool) | full(Bool) | out_of_steps | not_run

// Plans from place 0.
pub fn plan(graph: Graph, goals: [Int], rules: Rules) -> Run {
  var run = Run { features: Set.of(graph.places[0].features) }
  while run.milestones.size < goals.size {
    var width = 1, was_full = false
    while next_goal(graph, goals, rules, run, run.end) is none {
      match search(graph, goals, rules, width, edit run) {
        :arrived => {}
        :out_of_steps => run.stop = :step_limit
        :stuck(should_widen) => if not should_widen {
          run.stop = :nothing_new
        } else if width == rules.max_width {
          run.stop = :width_limit
        }
        :full(should_widen) => {
          was_full = true
          if not should_widen or width == rules.max_width { run.stop = :combination_limit }
        }
        :not_run => run.stop = :combination_limit
      }

      if was_full and run.stop is some(stop) and stop != :step_limit {
        run.stop = :combination_limit
      }

      if run.stop is not none { return run }
      width += 1
    }

    goal = next_goal(graph, goals, rules, run, run.end) else panic("the loop above found one")
    run.milestones.push((goal, run.actions.size))
  }

  run
}

fn next_goal(graph: Graph, goals: [Int], rules: Rules, run: Run, at: Int) -> Int? {
  flags = graph.places[at].flags
  done = run.milestones.map(((goal, _)) => goal)
  if done.any(goal => not flags.has(goals[goal])) { return none }
  for position, flag in goals {
    is_allowed = if rules.is_in_order { position == done.size } else { not done.has(position) }
    if is_allowed and flags.has(flag) { return position }
  }

  none
}

fn search(graph: Graph, goals: [Int], rules: Rules, width: Int, edit run: Run) -> Ending {
  var counts = Counts { width }, should_widen = false, ending: Ending? = none
  var kept: List<Set<Int>> = [Set.of(graph.places[run.end].features)]
  var seen = Set.of(combinations(graph.places[run.end].features, width))
  if is_too_many(seen, rules) { return :not_run }

  var queue: List<(Int, List<Int>)> = [(run.end, run.actions)]
  while ending is none and not queue.is_empty() {
    (from, path) = queue.remove(0)
    for action, exit in graph.places[from].exits {
      if rules.max_steps == run.searches.sum(earlier => earlier.steps) + counts.steps {
        ending = :out_of_steps
        break
      }

      counts.steps += 1
      to = exit else {
        counts.refused += 1
        continue
      }

      run.features.extend(graph.places[to].features)
      if next_goal(graph, goals, rules, run, to) is not none {
        (run.end, run.actions) = (to, path + [action])
        ending = :arrived
        break
      }

      features = Set.of(graph.places[to].features)
      shown = Set.of(combinations(graph.places[to].features, width))
      if seen.has_all(shown) {
        counts.pruned += 1
        has_only_lost = Set.of(graph.places[from].features).has_all(features)
        if features.size > width and not kept.has(features) and not has_only_lost {
          should_widen = true
        }
      } else if is_too_many(seen.union(shown), rules) {
        ending = :full(should_widen)
        break
      } else {
        seen.add_all(shown)
        kept.push(features)
        queue.push((to, path + [action]))
        counts.kept += 1
      }
    }
  }

  counts.combinations = seen.size
  counts.features = seen.count(combination => combination.size == 1)
  run.searches.push(counts)
  ending else :stuck(should_widen)
}

fn is_too_many(seen: Set<List<Int>>, rules: Rules) -> Bool {
  rules.max_combinations is some(limit) and seen.size > limit
}

// Every set of one to `width` of the features, each as a sorted list.
pub fn combinations(features: [Int], width: Int) -> List<List<Int>> {
  var subsets: List<List<Int>> = [[]]
  for feature in Set.of(features).keys().sorted() {
    subsets.append(subsets.filter(subset => subset.size < width).map(subset => subset + [feature]))
  }

  subsets.filter(subset => not subset.is_empty())
}

expect combinations([3, 1, 3, 2], 2).sorted() == [[1], [1, 2], [1, 3], [2], [2, 3], [3]]
