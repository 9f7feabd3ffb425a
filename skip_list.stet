// The dead ends that were given back, so that a search can tell one when it gets there again.
//
// All that's remembered of a dead end is its *signature*, which has a *mark* for each of its
// features and for each goal that it meets. They're in one list so that recognizing a dead end
// takes one lookup, however many others share its features or its goals.

part proofs/skip_list

import ./id_sets { IdSets }
import ./ids { Id, has_no_repeats, is_rising, known_ids, one_spelling, rising_ids }
import ./novelty { Simulation, are_alike, features_of, satisfies }
import ./target { meets }

pub type SkipList<S: Simulation> {
  features: Set<S.Feature>,  // Each feature of a dead end. Its id is its position.
  signatures: IdSets,
}
  claim has_no_repeats(@features.keys())
  claim @signatures.is_indexed()
  claim every signature in @signatures.all() {
    every mark in signature { is_goal(mark) or number_in(mark) < @features.size }
  }

pub fn SkipList.new() -> SkipList<S> { SkipList { features: Set(), signatures: IdSets.new() } }

pub fn SkipList.add(edit self, simulation: S, goals: [S.Goal], state: S.State) {
  claim @has_added(old self, simulation, goals, state)

  ids = rising_ids(edit @features, simulation.features(state))
  signature = signature_of(simulation, goals, state, ids)
  proof signature_is_shared(simulation, goals, @features.keys(), signature, state)
  proof more_names_change_nothing(simulation, goals, old self, @features.keys())
  @signatures.add(signature)
  @signatures.update_index()
}

// Whether a state has just the same features, and meets just the same goals, as one that was added.
pub fn SkipList.has(self, simulation: S, goals: [S.Goal], state: S.State) -> Bool {
  claim result == @covers(simulation, goals, state)

  if @signatures.size() == 0 { return false }  // This spares the calls of the user's functions.
  ids = known_ids(@features, simulation.features(state)) else return false
  signature = signature_of(simulation, goals, state, ids)
  prove describes(simulation, goals, @features.keys(), signature, state)
  prove every other in @signatures.all() {
    if describes(simulation, goals, @features.keys(), other, state) { other == signature }
  } by {
    one_signature(simulation, goals, @features.keys(), other, signature, state)
  }

  @signatures.has(signature)
}

// Returns the signature of a state whose features have these ids.
fn signature_of<S: Simulation>(
  simulation: S,
  goals: [S.Goal],
  state: S.State,
  ids: [Id],
) -> List<Id> {
  claim is_signature_of(simulation, goals, state, ids, result) and is_rising(result)

  var signature = List<Id>()
  signature.reserve(ids.size + goals.size)

  // The goals go first only for speed. Once there are many dead ends, their marks are usually the
  // lower ones, so there's less to sort.
  for at, goal in goals {
    invariant is_signature_of(simulation, goals[..at], state, ids[..0], signature)

    if meets(simulation, state, goal) { signature.push(goal_mark(at)) }
  }

  for done, id in ids {
    invariant is_signature_of(simulation, goals, state, ids[..done], signature)

    signature.push(feature_mark(id))
  }

  signature.sort()
  signature.dedup()
  signature
}

// A feature's id and a goal's position both count from 0, so even and odd marks keep them apart.
fn feature_mark(id: Id) -> Id {
  claim not is_goal(result) and number_in(result) == id

  2 * id
}

fn goal_mark(position: Size) -> Id {
  claim is_goal(result) and number_in(result) == position

  Id(2 * position + 1)
}

// The claims above are written in terms of these definitions, which are never compiled.

// These read a mark back: which kind it is, and its feature's id or its goal's position.
// They're opaque to keep the arithmetic out of the proofs about whole signatures.
spec fn is_goal(mark: Id) -> Bool {
  opaque

  mark % 2 == 1
}

spec fn number_in(mark: Id) -> Id {
  opaque

  mark / 2
}

pub spec fn SkipList.covers(self, simulation: S, goals: [S.Goal], state: S.State) -> Bool {
  any signature in @signatures.all() {
    describes(simulation, goals, @features.keys(), signature, state)
  }
}

// Whether this covers just what it did before, and the states that are like the dead end.
pub spec fn SkipList.has_added(
  self,
  before: SkipList<S>,
  simulation: S,
  goals: [S.Goal],
  dead_end: S.State,
) -> Bool {
  every state: S.State {
    @covers(simulation, goals, state)
      == (before.covers(simulation, goals, state) or are_alike(simulation, goals, dead_end, state))
  }
}
