// A slow, plain version of the planner, written from the spec's words. It calls none of the
// package.

import ./graph { Graph }

pub data Rules {
  max_width: Int,
  max_steps: Int?,
  max_combinations: Int?,
  max_backtracks: Int?,
  is_in_order: Bool,
}

pub data Counts {
  width: Int,
  steps: Int = 0,
  refused: Int = 0,
  kept: Int = 0,
  pruned: Int = 0,
  features: Int = 0,
  combinations: Int = 0,
  skipped: Int = 0,
}

pub data Run {
  actions: List<Int> = [],
  end: Int = 0,
  milestones: List<(Int, Int)> = [],
  searches: List<Counts> = [],
  features: Set<Int> = Set(),
  dead_ends: List<DeadEnd> = [],
  stop: Stop? = none,
}

pub data DeadEnd { actions: List<Int>, place: Int, reason: Stop }

// The plan as it was at one time.
data Snapshot { actions: List<Int>, end: Int, milestones: List<(Int, Int)> }

pub type Stop = width_limit | step_limit | nothing_new | combination_limit | backtrack_limit

type Ending = arrived | stuck(Pruning) | full(Pruning) | out_of_steps | not_run

// Whether a search pruned a place that's a reason to widen, and one that a wider search would keep.
data Pruning { has_reason: Bool = false, has_lost_place: Bool = false }

// Plans from place 0.
pub fn plan(graph: Graph, goals: [Int], rules: Rules) -> Run {
  var run = Run { features: Set.of(graph.places[0].features) }, history = List<Snapshot>()
  failure = finish(graph, goals, rules, edit run, edit history) else return run
  reasons = run.dead_ends.map(dead_end => dead_end.reason) + [failure]
  ranking: List<Stop> = [
    :step_limit,
    :backtrack_limit,
    :combination_limit,
    :width_limit,
    :nothing_new,
  ]
  run.stop = ranking.first_where(reason => reasons.has(reason))

  most = history.map(each => each.milestones.size).max()
  restore(edit run, history.first_where(each => each.milestones.size == most) else panic("no plan"))
  run
}

// Goes on from the plan's end, with a call of its own for each leg. Returns none once every goal is
// reached, and otherwise why it gave up.
fn finish(
  graph: Graph,
  goals: [Int],
  rules: Rules,
  edit run: Run,
  edit history: List<Snapshot>,
) -> Stop? {
  while next_goal(graph, goals, rules, run, run.end) is some(goal) {
    run.milestones.push((goal, run.actions.size))
  }

  if run.milestones.size == goals.size { return none }
  here = Snapshot { actions: run.actions, end: run.end, milestones: run.milestones }
  history.push(here)

  var width = 1, was_full = false, stuck_counts: Counts? = none
  loop {
    var should_widen = false
    match search(graph, goals, rules, width, edit run) {
      :arrived => {
        reason = try finish(graph, goals, rules, edit run, edit history)
        if rules.max_backtracks == 0 or reason is :step_limit | :backtrack_limit { return reason }
        if rules.max_backtracks == run.dead_ends.size { return :backtrack_limit }
        run.dead_ends.push(DeadEnd { actions: run.actions, place: run.end, reason })
        restore(edit run, here)
        stuck_counts = none
        continue
      }
      :out_of_steps => return :step_limit
      :not_run => return :combination_limit
      :stuck(pruning) => {
        counts = run.searches.last() else panic("it has just searched")
        has_gained = if stuck_counts is some(before) { counts.kept > before.kept } else { true }
        should_widen = pruning.has_reason and (has_gained or pruning.has_lost_place)
        stuck_counts = counts
      }
      :full(pruning) => (should_widen, was_full, stuck_counts) = (pruning.has_reason, true, none)
    }

    if not should_widen or width == rules.max_width {
      if was_full { return :combination_limit }
      return if should_widen { :width_limit } else { :nothing_new }
    }

    width += 1
  }
}

fn restore(edit run: Run, snapshot: Snapshot) {
  (run.actions, run.end, run.milestones) = (snapshot.actions, snapshot.end, snapshot.milestones)
}

fn next_goal(graph: Graph, goals: [Int], rules: Rules, run: Run, at: Int) -> Int? {
  flags = graph.places[at].flags
  done = run.milestones.map(((goal, _)) => goal)
  if done.any(goal => not flags.has(goals[goal])) { return none }
  for position, flag in goals {
    is_allowed = if rules.is_in_order { position == done.size } else { not done.has(position) }
    if is_allowed and flags.has(flag) { return position }
  }

  none
}

fn search(graph: Graph, goals: [Int], rules: Rules, width: Int, edit run: Run) -> Ending {
  var counts = Counts { width }, pruning = Pruning {}, ending: Ending? = none
  var kept: List<Set<Int>> = [Set.of(graph.places[run.end].features)]
  var seen = Set.of(combinations(graph.places[run.end].features, width))
  if is_too_many(seen, rules) { return :not_run }

  var queue: List<(Int, List<Int>)> = [(run.end, run.actions)]
  while ending is none and not queue.is_empty() {
    (from, path) = queue.remove(0)
    for action, exit in graph.places[from].exits {
      if rules.max_steps == run.searches.sum(earlier => earlier.steps) + counts.steps {
        ending = :out_of_steps
        break
      }

      counts.steps += 1
      to = exit else {
        counts.refused += 1
        continue
      }

      run.features.extend(graph.places[to].features)
      if next_goal(graph, goals, rules, run, to) is not none {
        if run.dead_ends.any(dead_end => are_alike(graph, goals, dead_end.place, to)) {
          counts.skipped += 1
          continue
        }

        (run.end, run.actions) = (to, path + [action])
        ending = :arrived
        break
      }

      features = Set.of(graph.places[to].features)
      shown = Set.of(combinations(graph.places[to].features, width))
      if seen.has_all(shown) {
        counts.pruned += 1
        has_only_lost = Set.of(graph.places[from].features).has_all(features)
        if features.size > width and not kept.has(features) and not has_only_lost {
          pruning.has_reason = true
        }

        // No combination is wider than the place has features.
        for combination in combinations(graph.places[to].features, features.size) {
          if not kept.any(each => each.has_all(Set.of(combination))) {
            pruning.has_lost_place = true
          }
        }
      } else if is_too_many(seen.union(shown), rules) {
        ending = :full(pruning)
        break
      } else {
        seen.add_all(shown)
        kept.push(features)
        queue.push((to, path + [action]))
        counts.kept += 1
      }
    }
  }

  counts.combinations = seen.size
  counts.features = seen.count(combination => combination.size == 1)
  run.searches.push(counts)
  ending else :stuck(pruning)
}

pub fn are_alike(graph: Graph, goals: [Int], one: Int, other: Int) -> Bool {
  (a, b) = (graph.places[one], graph.places[other])
  Set.of(a.features) == Set.of(b.features)
    and goals.all(flag => a.flags.has(flag) == b.flags.has(flag))
}

fn is_too_many(seen: Set<List<Int>>, rules: Rules) -> Bool {
  rules.max_combinations is some(limit) and seen.size > limit
}

// Every set of one to `width` of the features, each as a sorted list.
pub fn combinations(features: [Int], width: Int) -> List<List<Int>> {
  var subsets: List<List<Int>> = [[]]
  for feature in Set.of(features).keys().sorted() {
    subsets.append(subsets.filter(subset => subset.size < width).map(subset => subset + [feature]))
  }

  subsets.filter(subset => not subset.is_empty())
}

expect combinations([3, 1, 3, 2], 2).sorted() == [[1], [1, 2], [1, 3], [2], [2, 3], [3]]
