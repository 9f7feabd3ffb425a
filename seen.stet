// What one search has seen, and the rule that decides whether a state is kept or pruned.

part proofs/seen

import ./id_sets { IdSets }
import ./ids {
  Id, are_ids_of, has_no_repeats, ids_include, includes, is_covered, is_rising, one_spelling,
  rising_ids,
}
import ./trie { Full, Trie, extends }

// The most features that a combination may have.
pub type Width = Int where it >= 1

// A proof's own lists and texts may be of any length, so one that held a feature bare couldn't tell
// that it's still a Feature. Whatever is inside a record is known to fit its type.
data FeatureLists<Feature> { lists: List<List<Feature>> }

pub type Verdict = kept | pruned(Pruned)

// A pruned state's features, and whether the state that it came from has them all.
pub type Pruned { pub readonly ids: List<Id>, pub readonly is_part_of_parent: Bool }
  claim is_rising(@ids)

pub type Seen<Feature: Key + Owned + Copy> {
  pub readonly width: Width,
  pub readonly combinations: Trie,

  // Each feature that was come across, even in a state that didn't fit. Its id is its position.
  pub readonly features: Set<Feature>,
  pub readonly kept_feature_count: Size,  // How many are in the start or an admitted state.

  // The features of the start, and then of each state that was admitted.
  pub readonly kept: IdSets,
  given: ProofOnly<FeatureLists<Feature>>,  // The same, as the caller gave them.
}
  // The states that were admitted never outnumber the combinations.
  claim 0 <= @kept.all().size - 1 <= @combinations.size()
  claim every ids in @kept.all() { is_rising(ids) }
  claim are_all_ids_of(@features.keys(), @kept.all(), @given.lists)

  // That's true of any Set, but the prover doesn't know it of one whose keys have a `()` in them.
  claim has_no_repeats(@features.keys())

  // The combinations are those of the kept states, and no others.
  claim every combination: List<Id> {
    @combinations.has(combination)
      == any ids in @kept.all() { extends(combination, [], ids, @width) }
  }

// Begins with the features of the state that the search starts from, or fails if they alone have
// more combinations than the limit.
pub fn Seen.new(width: Width, start: [Feature], limit: Size? = none) -> Seen<Feature> fails Full {
  claim if succeeds { result.width == width and identical(result.shown(), [start]) }
  claim if succeeds { result.limit() == limit } else { are_too_many([start], width, limit) }

  var features = Set<Feature>(), combinations = Trie.new(limit), kept = IdSets.new()
  ids = rising_ids(edit features, start)
  proof too_many_ids(features.keys(), [], [], combinations, ids, start, width)
  combinations.add_combinations(ids, ids, width)  // All of the first ids are fresh.
  kept.add(ids)
  Seen {
    width,
    combinations,
    kept_feature_count: features.size,
    features,
    kept,
    given: proof_only(FeatureLists { lists: [start] }),
  }
}

// Keeps a state if any combination of its features is new, and otherwise prunes it. `parent` is the
// position of the kept state that it came from. It fails if the new ones would pass the limit, and
// then the state is neither kept nor pruned.
pub fn Seen.admit(edit self, features: [Feature], parent: Size = 0) -> Verdict fails Full {
  require parent < @kept.size()
  spec shown_before = (old self).shown()
  spec is_admitted = succeeds and result is :kept
  spec is_pruned = succeeds and result is :pruned(_)

  claim is_pruned == has_seen_all(shown_before, features, @width)
  claim identical(@shown(), if is_admitted { shown_before + [features] } else { shown_before })
  claim (old @kept).all().is_prefix_of(@kept.all())
  claim @width == old @width and @limit() == (old self).limit()
  claim if fails { are_too_many(@shown() + [features], @width, @limit()) }

  // A pruned state's ids tell the same story as its features.
  claim if succeeds and result is :pruned(state) {
    @has_pruned(state)
      and state.is_part_of_parent == includes(shown_before[parent], features)
      and every other in shown_before {
        if includes(other, features) and includes(features, other) { @kept.all().has(state.ids) }
      }
  }

  // Any larger width would give the same answer, unless it prunes a state that isn't covered.
  claim if not (succeeds and result is :pruned(state) and not is_covered(@kept.all(), state.ids)) {
    every wider: Width {
      if wider > @width { is_pruned == has_seen_all(shown_before, features, wider) }
    }
  }

  ids = rising_ids(edit @features, features)
  proof ids_stand_for_features(@features.keys(), @kept.all(), @shown(), ids, features, @width)
  proof wholes_agree(@features.keys(), @kept.all(), @shown(), ids, features)
  proof too_many_ids(@features.keys(), @kept.all(), @shown(), @combinations, ids, features, @width)
  before = @combinations.size()
  fresh = @kept.lacks(parent, ids)
  proof only_fresh_are_missing(@combinations, @kept.all(), parent, ids, fresh, @width)
  @combinations.add_combinations(ids, fresh, @width)
  if @combinations.size() == before {
    return :pruned(Pruned { ids, is_part_of_parent: fresh.is_empty() })
  }

  @kept.add(ids)
  @kept_feature_count = @features.size
  @given = proof_only(FeatureLists { lists: @given.lists + [features] })
  :kept
}

// Whether the start or a kept state has just these ids. It only changes the index of those.
pub fn Seen.has_kept(edit self, ids: [Id]) -> Bool {
  proved require is_rising(ids)
  claim result == @kept.all().has(ids) and @has_same_states(old self)

  @kept.update_index()
  @kept.has(ids)
}

pub fn Seen.combination_count(self) -> Size {
  claim result >= @shown().size - 1 and result == @combination_total()
  claim if @limit() is some(limit) { result <= limit }

  @combinations.size()
}

// The claims above are written in terms of these definitions, which are never compiled.

// The features of the start and of each admitted state, as the caller gave them.
pub spec fn Seen.shown(self) -> [List<Feature>] { @given.lists }

// Whether the kept states have each combination of the state's ids, and all of them in one if it's
// part of its parent.
pub spec fn Seen.has_pruned(self, state: Pruned) -> Bool {
  has_seen_all_ids(@kept.all(), state.ids, @width)
    and if state.is_part_of_parent { is_covered(@kept.all(), state.ids) }
}

pub spec fn Seen.has_same_states(self, before: Seen<Feature>) -> Bool {
  identical(@shown(), before.shown())
    and @kept.all() == before.kept.all()
    and @width == before.width
    and @limit() == before.limit()
}

pub spec fn Seen.limit(self) -> Size? { @combinations.limit }

// How many different combinations the kept states have, apart from the empty one.
pub spec fn Seen.combination_total(self) -> Int { @combinations.all().size - 1 }

// Whether any `width` or fewer of the features have been together in one of the states.
pub spec fn has_seen_all<Feature: Key>(
  states: [List<Feature>],
  features: [Feature],
  width: Int,
) -> Bool {
  opaque

  every combination: List<Feature> {
    if combination.size <= width and includes(features, combination) {
      any state in states { includes(state, combination) }
    }
  }
}

// Whether the states have more combinations than the limit.
pub spec fn are_too_many<Feature: Key>(states: [List<Feature>], width: Int, limit: Size?) -> Bool {
  opaque

  any combinations: List<List<Feature>> {
    are_over(combinations, width, limit) and every combination in combinations {
      any state in states { includes(state, combination) }
    }
  }
}

// Whether these are different sets of up to `width` features, and outnumber the limit even if one
// of them is the empty set.
pub spec fn are_over<Feature: Key>(
  combinations: [List<Feature>],
  width: Int,
  limit: Size?,
) -> Bool {
  opaque

  most = limit else return false
  combinations.size - 1 > most and every at, combination in combinations {
    combination.size <= width and every earlier in 0..at {
      not (includes(combinations[earlier], combination)
        and includes(combination, combinations[earlier]))
    }
  }
}
