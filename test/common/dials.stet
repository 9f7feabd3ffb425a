// Dials that each turn up from 0 to `top`. An action is the position of a dial.

import novelty { Simulation }

pub data Dials { top: Int }

// A goal is a setting of all the dials, or one dial at the top. The more dials a setting has off 0,
// the wider the search that it needs.
pub type DialGoal = setting(List<Int>) | at_top(Int)

pub Dials is Simulation {
  fn actions(self, dials: List<Int>) -> List<Int> { List.filled_by(dials.size, at => at) }

  fn step(self, dials: List<Int>, at: Int) -> List<Int>? {
    if dials[at] == @top { return none }
    var next = copy dials
    next[at] += 1
    next
  }

  fn features(self, dials: List<Int>) -> List<(Int, Int)> {
    List.filled_by(dials.size, at => (at, dials[at]))
  }

  fn meets(self, dials: List<Int>, goal: DialGoal) -> Bool {
    match goal {
      :setting(wanted) => dials == wanted
      :at_top(at) => dials[at] == @top
    }
  }
}
