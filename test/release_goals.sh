#!/bin/sh
# A program is released if its goals hold a function with a bound argument.

. test/users/release.sh
. test/users/shapes.sh

# tiles < SOLVE
tiles() {
  cat <<'END'
import scope/novelty { Simulation }

data Goal { test: fn(Int) -> Bool }
data Tiles {}

Tiles is Simulation {
  fn actions(self, _at: Int) -> List<Int> { [0, 1, 2, 3] }
  fn step(self, _at: Int, to: Int) -> Int? { to }
  fn features(self, at: Int) -> List<Int> { [at] }
  fn meets(self, at: Int, goal: Goal) -> Bool { goal.test(at) }
}

fn is_at(at: Int, tile: Int) -> Bool { at == tile }

END
  cat
}

tiles <<'END' | expect_release "a claim that the goals are met" 3
fn solve(goals: [Goal]) -> Int? {
  claim if result is some(end) {
    every goal in goals { Tiles {}.meets(end, goal) }
  }

  :found(plan) = novelty.plan(Tiles {}, 0, goals) else return none
  plan.end
}

fn main() { Console.print("{solve([Goal { test: is_at(_, 3) }]) else -1}") }
END

tiles <<'END' | expect_release "a claim that the plan replays" 3
fn solve(goals: [Goal]) -> novelty.Plan<Tiles>? {
  claim if result is some(plan) { novelty.replay(Tiles {}, 0, plan.actions) == plan.end }

  :found(plan) = novelty.plan(Tiles {}, 0, goals) else return none
  plan
}

fn main() { Console.print("{solve([Goal { test: is_at(_, 3) }])?.end else -1}") }
END

# These rely on every claim. The shapes are for the state, the action, the feature and the goal.
expect_release_with int int int with_bound.int
expect_release_with text text text optional.with_bound.text

finish
