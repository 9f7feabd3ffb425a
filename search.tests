import ./graph { Graph, Place }
import ./novelty
import ./test/common/dials { DialGoal, Dials }

fn run(dials: Dials, goal: List<Int>, width: Width) -> (Ending<Dials>, SearchCounts) {
  var search = Search<Dials>.new(dials, List.filled(goal.size, 0), width)
  goals = [DialGoal.setting(goal)]
  ending = search.run(dials, Target { goals, wanted: [0] }, none)
  (ending, search.counts())
}

test "a route replays to the state that it reached" {
  dials = Dials { top: 3 }
  :reached(route) = run(dials, [2, 3], 2).0 else panic("expected a route")
  expect route.actions == [0, 0, 1, 1, 1] and route.end == [2, 3]
  expect novelty.replay(dials, [0, 0], route.actions) == some([2, 3])
}

test "width 1 turns each dial alone, and prunes the rest" {
  (ending, counts) = run(Dials { top: 3 }, [2, 3], 1)
  expect ending is :stuck
  expect counts == SearchCounts {
    width: 1,
    steps: 14,
    refused: 2,
    kept: 6,
    pruned: 6,
    features: 8,
    combinations: 8,
  }
}

test "a goal is noticed in a state that shows nothing new" {
  expect run(Dials { top: 3 }, [1, 3], 1).0 is :reached(_)
}

test "a replay stops at an action that's refused" {
  expect novelty.replay(Dials { top: 1 }, [0, 0], [0, 0, 1]) is none
}

// Place 1 is a dead end for flag 0, and the only way to place 3. Place 2 pairs its features.
const fork = Graph {
  places: [
    Place { exits: [1, 2], features: [0] },
    Place { exits: [3], features: [1, 2], flags: [0] },
    Place { features: [1, 2] },
    Place { features: [3], flags: [0, 1] },
  ],
}

fn run_past_dead_end(wanted: Size) -> (Ending<Graph>, Search<Graph>) {
  goals: List<Int> = [0, 1]
  var skip_list = SkipList<Graph>.new(), search = Search<Graph>.new(fork, 0, 1)
  skip_list.add(fork, goals, 1)
  ending = search.run(fork, Target { goals, wanted: [wanted] }, none, skip_list)
  (ending, search)
}

test "a skipped state takes a step, but isn't explored, seen or a reason to widen" {
  (ending, search) = run_past_dead_end(0)
  expect ending is :stuck and search.states == [0, 2] and not search.losses.could_widening_help
  expect search.counts()
    == SearchCounts { width: 1, steps: 2, kept: 1, features: 3, combinations: 3, skipped: 1 }
}

test "a dead end isn't skipped where it wouldn't end the search" {
  (ending, search) = run_past_dead_end(1)
  expect ending is :reached(route) and route.end == 3 and search.skipped == 0
}
