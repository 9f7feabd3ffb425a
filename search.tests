import ./novelty
import ./worlds { Dials }

fn run(dials: Dials, goal: List<Int>, width: Width) -> (Ending<Dials>, SearchCounts) {
  var search = Search<Dials>.new(dials, List.filled(goal.size, 0), width)
  goals = [goal]
  ending = search.run(dials, Target { goals, wanted: [0] }, none)
  (ending, search.counts())
}

test "a route replays to the state that it reached" {
  dials = Dials { top: 3 }
  :reached(route) = run(dials, [2, 3], 2).0 else panic("expected a route")
  expect route.actions == [0, 0, 1, 1, 1] and route.end == [2, 3]
  expect novelty.replay(dials, [0, 0], route.actions) == some([2, 3])
}

test "width 1 turns each dial alone, and prunes the rest" {
  (ending, counts) = run(Dials { top: 3 }, [2, 3], 1)
  expect ending is :stuck
  expect counts == SearchCounts {
    width: 1,
    steps: 14,
    refused: 2,
    kept: 6,
    pruned: 6,
    features: 8,
    combinations: 8,
  }
}

test "a goal is noticed in a state that shows nothing new" {
  expect run(Dials { top: 3 }, [1, 3], 1).0 is :reached(_)
}

test "a replay stops at an action that's refused" {
  expect novelty.replay(Dials { top: 1 }, [0, 0], [0, 0, 1]) is none
}
