// What one search has seen, and the rule that decides whether a state is kept or pruned.

part proofs/seen

import ./id_sets { IdSets }
import ./ids {
  Id, are_ids_of, has_no_repeats, ids_include, includes, is_rising, one_spelling, rising_ids,
}
import ./lookahead { Lookahead }
import ./trie { Full, Trie, extends }

// The most features that a combination may have.
pub type Width = Int where it >= 1

// A proof's own lists and texts may be of any length, so one that held a feature bare couldn't tell
// that it's still a Feature. Whatever is inside a record is known to fit its type.
data FeatureLists<Feature> { lists: List<List<Feature>> }

pub type Seen<Feature: Key + Owned + Copy> {
  pub readonly width: Width,
  combinations: Trie,

  // Each feature that was come across, even in a state that didn't fit. Its id is its position.
  pub readonly features: Set<Feature>,
  pub readonly kept_feature_count: Size,  // How many are in the start or an admitted state.

  // The features of the start, and then of each state that was admitted.
  kept: IdSets,
  given: ProofOnly<FeatureLists<Feature>>,  // The same, as the caller gave them.

  // Whether a state was pruned that a wider search might keep.
  pub readonly could_widening_help: Bool = false,

  // This takes a closer look at each such state, and is dropped once it can't be sure of them all.
  lookahead: Lookahead?,
  feature_lookups: Int = 0,  // With the lookups of combinations, this limits the lookahead.
}
  // The states that were admitted never outnumber the combinations.
  claim 0 <= @kept.all().size - 1 <= @combinations.size()
  claim every ids in @kept.all() { is_rising(ids) }
  claim are_all_ids_of(@features.keys(), @kept.all(), @given.lists)
  claim if @lookahead is some(lookahead) { lookahead.asks_about(@kept.all().size) }

  // That's true of any Set, but the prover doesn't know it of one whose keys have a `()` in them.
  claim has_no_repeats(@features.keys())

  // The combinations are those of the kept states, and no others.
  claim every combination: List<Id> {
    @combinations.has(combination)
      == any ids in @kept.all() { extends(combination, [], ids, @width) }
  }

// Begins with the features of the state that the search starts from, or fails if they alone have
// more combinations than the limit. It only looks ahead while it has kept no more than `most_kept`.
pub fn Seen.new(
  width: Width,
  start: [Feature],
  limit: Size? = none,
  most_kept: Size? = none,
) -> Seen<Feature> fails Full {
  claim if succeeds { result.width == width and identical(result.shown(), [start]) }
  claim if succeeds { not result.could_widening_help }
  claim if succeeds { result.limit() == limit } else { are_too_many([start], width, limit) }

  var features = Set<Feature>(), combinations = Trie.new(limit), kept = IdSets.new()
  ids = rising_ids(edit features, start)
  proof too_many_ids(features.keys(), [], [], combinations, ids, start, width)
  combinations.add_combinations(ids, width)
  kept.add(ids)
  Seen {
    width,
    combinations,
    kept_feature_count: features.size,
    features,
    kept,
    given: proof_only(FeatureLists { lists: [start] }),
    lookahead: most_kept.map(count => Lookahead.new(count)),
  }
}

// Records a state's features, and returns whether any combination of them is new. `parent` is the
// position of the kept state that it came from. It fails if the new ones would pass the limit, and
// then the state is neither admitted nor pruned.
pub fn Seen.admit(edit self, features: [Feature], parent: Size = 0) -> Bool fails Full {
  require parent < @kept.size()
  spec shown_before = (old self).shown()
  spec is_admitted = succeeds and result
  spec is_pruned = succeeds and not result

  claim is_pruned == has_seen_all(shown_before, features, @width)
  claim identical(@shown(), if is_admitted { shown_before + [features] } else { shown_before })
  claim @width == old @width and @limit() == (old self).limit()
  claim if fails { are_too_many(@shown() + [features], @width, @limit()) }

  // Coming back to a kept state, or only losing features, is never a reason to widen.
  claim if @could_widening_help and not old @could_widening_help {
    is_pruned and not includes(shown_before[parent], features) and every state in shown_before {
      not (includes(state, features) and includes(features, state))
    }
  }

  // Until widening could help, each answer is the one that any larger width would give too.
  claim if not @could_widening_help {
    not old @could_widening_help and every wider: Width {
      if wider > @width { is_pruned == has_seen_all(shown_before, features, wider) }
    }
  }

  // The same goes for as long as the lookahead may yet be sure.
  claim if @is_settled() {
    (old self).is_settled() and every wider: Width {
      if wider > @width { is_pruned == has_seen_all(shown_before, features, wider) }
    }
  }

  ids = rising_ids(edit @features, features)
  @feature_lookups += features.size
  proof wider_agrees(@features.keys(), @shown(), ids, features, @width)
  proof ids_stand_for_features(@features.keys(), @kept.all(), @shown(), ids, features, @width)
  proof wholes_agree(@features.keys(), @kept.all(), @shown(), ids, features)
  proof too_many_ids(@features.keys(), @kept.all(), @shown(), @combinations, ids, features, @width)
  before = @combinations.size()
  fresh = @kept.lacks(parent, ids)
  proof only_fresh_are_missing(@combinations, @kept.all(), parent, ids, fresh, @width)
  @combinations.add_fresh_combinations(ids, fresh, @width)
  if @combinations.size() == before {
    if not @could_widening_help { @could_widening_help = not @is_seen_whole(ids, fresh) }
    if @could_widening_help and @lookahead is not none { @look_ahead(ids, fresh) }
    return false
  }

  if @lookahead is some(lookahead) and @kept.size() > lookahead.most_kept { @lookahead = none }
  @kept.add(ids)
  @kept_feature_count = @features.size
  @given = proof_only(FeatureLists { lists: @given.lists + [features] })
  true
}

// Whether a pruned state's features are known to be all together in one kept state, so that it
// would be pruned at any width. Looking through all the kept states would settle more cases, but
// can take far longer than the search does. `fresh` has the ids that its parent lacks.
fn Seen.is_seen_whole(edit self, ids: [Id], fresh: [Id]) -> Bool {
  proved require is_rising(ids)
  claim result == (ids.size <= @width or fresh.is_empty() or @kept.all().has(ids))
  claim @kept.all() == (old @kept).all()

  if ids.size <= @width or fresh.is_empty() { return true }
  @kept.update_index()
  @kept.has(ids)
}

// Has the lookahead ask about a state that has just been pruned, unless the answer is plain.
fn Seen.look_ahead(edit self, ids: [Id], fresh: [Id]) {
  proved require is_rising(ids)
  claim if @is_settled() {
    (old self).is_settled()
      and (fresh.is_empty()
        or not has_seen_all_ids(@kept.all(), ids, @width)
        or any state in @kept.all() { includes(state, ids) })
  }

  claim @kept.all() == (old @kept).all()

  // If these are one combination, a kept state has them, and it has the common ones too.
  uncommon = @kept.uncommon(ids)
  prove if uncommon.size <= @width { extends(uncommon, [], ids, @width) }
  if uncommon.size <= @width or @is_seen_whole(ids, fresh) { return }
  lookups = @lookups()
  if edit @lookahead is some(lookahead) and not lookahead.ask(@kept, uncommon, lookups) {
    @lookahead = none
  }
}

// Whether the lookahead can make sure that no wider search would keep a pruned state. Each of the
// search's steps is worth one more lookup.
pub fn Seen.settle(edit self, steps: Size) -> Bool {
  claim if result { (old self).is_settled() }

  lookups = @lookups() + steps
  edit lookahead = @lookahead else return false
  lookahead.finish(@kept, lookups)
}

fn Seen.lookups(self) -> Int { @feature_lookups + @combinations.lookups }

pub fn Seen.combination_count(self) -> Size {
  claim result >= @shown().size - 1 and result == @combination_total()
  claim if @limit() is some(limit) { result <= limit }

  @combinations.size()
}

// The claims above are written in terms of these definitions, which are never compiled.

// The features of the start and of each admitted state, as the caller gave them.
pub spec fn Seen.shown(self) -> [List<Feature>] { @given.lists }

// Whether the lookahead has found a kept state for each pruned one, or can if it's given the time.
pub spec fn Seen.is_settled(self) -> Bool {
  @lookahead is some(lookahead) and lookahead.is_hopeful(@kept.all())
}

pub spec fn Seen.limit(self) -> Size? { @combinations.limit }

// How many different combinations the kept states have, apart from the empty one.
pub spec fn Seen.combination_total(self) -> Int { @combinations.all().size - 1 }

// Whether any `width` or fewer of the features have been together in one of the states.
pub spec fn has_seen_all<Feature: Key>(
  states: [List<Feature>],
  features: [Feature],
  width: Int,
) -> Bool {
  opaque

  every combination: List<Feature> {
    if combination.size <= width and includes(features, combination) {
      any state in states { includes(state, combination) }
    }
  }
}

// Whether the states have more combinations than the limit.
pub spec fn are_too_many<Feature: Key>(states: [List<Feature>], width: Int, limit: Size?) -> Bool {
  opaque

  any combinations: List<List<Feature>> {
    are_over(combinations, width, limit) and every combination in combinations {
      any state in states { includes(state, combination) }
    }
  }
}

// Whether these are different sets of up to `width` features, and outnumber the limit even if one
// of them is the empty set.
pub spec fn are_over<Feature: Key>(
  combinations: [List<Feature>],
  width: Int,
  limit: Size?,
) -> Bool {
  opaque

  most = limit else return false
  combinations.size - 1 > most and every at, combination in combinations {
    combination.size <= width and every earlier in 0..at {
      not (includes(combinations[earlier], combination)
        and includes(combination, combinations[earlier]))
    }
  }
}
