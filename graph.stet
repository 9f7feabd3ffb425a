// A simulation for the tests and for proved.stet. The package's users can't import it.

import ./novelty { Simulation }

// Any small simulation, written out. A state is a position in `places`, an action is a position in
// a place's `exits`, and a goal is one of a place's `flags`.
pub data Graph { places: List<Place> }
pub data Place { exits: List<Int?> = [], features: List<Int> = [], flags: List<Int> = [] }

pub Graph is Simulation {
  fn actions(self, at: Int) -> List<Int> { List.filled_by(@places[at].exits.size, exit => exit) }
  fn step(self, at: Int, exit: Int) -> Int? { @places[at].exits[exit] }
  fn features(self, at: Int) -> List<Int> { @places[at].features }
  fn meets(self, at: Int, flag: Int) -> Bool { @places[at].flags.has(flag) }
}
