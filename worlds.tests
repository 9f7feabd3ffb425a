// Simulations for the tests.

import ./novelty { Simulation }

// Dials that each turn up from 0 to `top`. An action is the position of a dial, and a goal is a
// setting of all of them. The more dials a goal has off 0, the wider the search that it needs.
pub data Dials { top: Int }

pub Dials is Simulation {
  fn actions(self, dials: List<Int>) -> List<Int> { List.filled_by(dials.size, at => at) }

  fn step(self, dials: List<Int>, at: Int) -> List<Int>? {
    if dials[at] == @top { return none }
    var next = copy dials
    next[at] += 1
    next
  }

  fn features(self, dials: List<Int>) -> List<(Int, Int)> {
    List.filled_by(dials.size, at => (at, dials[at]))
  }

  fn meets(self, dials: List<Int>, goal: List<Int>) -> Bool { dials == goal }
}
