// The dead ends that were given back, so that a search can tell one when it gets there again.

import ./novelty { Simulation }
import ./seen { rising_ids }
import ./trie { Id }

// All that's remembered of a state. Its features' ids are in rising order, with no repeats.
data Signature { ids: List<Id>, goals_met: List<Bool> }

pub type SkipList<S: Simulation> {
  features: Set<S.Feature>,  // Each feature of a dead end. Its id is its position.
  signatures: Set<Signature>,
}

pub fn SkipList.new() -> SkipList<S> { SkipList { features: Set(), signatures: Set() } }

pub fn SkipList.add(edit self, simulation: S, goals: [S.Goal], state: S.State) {
  ids = rising_ids(edit @features, simulation.features(state))
  @signatures.put(Signature { ids, goals_met: goals_met(simulation, goals, state) })
}

// Whether a state has just the same features, and meets just the same goals, as one that was added.
pub fn SkipList.has(self, simulation: S, goals: [S.Goal], state: S.State) -> Bool {
  if @signatures.is_empty() { return false }  // This spares the calls of the user's functions.
  ids = @known_ids(simulation.features(state)) else return false
  @signatures.has(Signature { ids, goals_met: goals_met(simulation, goals, state) })
}

// Returns none if one of the features isn't in any dead end.
fn SkipList.known_ids(self, features: [S.Feature]) -> List<Id>? {
  var ids = List<Id>()
  for feature in features { ids.push(Id(try @features.position(feature))) }
  ids.sort()
  ids.dedup()
  ids
}

fn goals_met<S: Simulation>(simulation: S, goals: [S.Goal], state: S.State) -> List<Bool> {
  goals.map(goal => simulation.meets(state, goal))
}
