// Why rising lists of ids can stand for combinations of features, in any order and with any
// repeats.

part of seen

// This and the next do without `map`. The prover can't follow a closure that returns a feature if
// that's `()`, or tell that what `map` returns fits if a feature is a list.
spec fn names_of<Feature: Key>(names: [Feature], ids: [Id]) -> [Feature] {
  require every id in ids { id < names.size }
  claim result.size == ids.size and every at, id in ids { result[at] == names[id] }

  last = ids.last() else return []
  names_of(names, ids[..ids.size - 1]) + [names[last]]
}

spec fn names_of_each<Feature: Key>(
  names: [Feature],
  combinations: [List<Id>],
) -> FeatureLists<Feature> {
  require combinations.size <= 1 << 48
  require every combination in combinations {
    combination.size <= 1 << 48 and every id in combination { id < names.size }
  }

  claim result.lists.size == combinations.size
  claim every at, combination in combinations {
    identical(result.lists[at], names_of(names, combination))
  }

  last = combinations.last() else return FeatureLists { lists: [] }
  before = names_of_each(names, combinations[..combinations.size - 1])
  FeatureLists { lists: before.lists + [names_of(names, last)] }
}

spec fn are_all_ids_of<Feature: Key>(
  names: [Feature],
  kept: [List<Id>],
  shown: [List<Feature>],
) -> Bool {
  kept.size == shown.size and every at, ids in kept { are_ids_of(names, ids, shown[at]) }
}

spec fn has_seen_all_ids(kept: [List<Id>], ids: [Id], width: Int) -> Bool {
  every combination: List<Id> {
    if extends(combination, [], ids, width) {
      any earlier in kept { extends(combination, [], earlier, width) }
    }
  }
}

proof fn ids_stand_for_features<Feature: Key>(
  names: [Feature],
  kept: [List<Id>],
  shown: [List<Feature>],
  ids: [Id],
  features: [Feature],
  width: Int,
) {
  require has_no_repeats(names), are_all_ids_of(names, kept, shown)
  require is_rising(ids), ids.size <= 1 << 48, are_ids_of(names, ids, features)
  claim has_seen_all_ids(kept, ids, width) == has_seen_all(shown, features, width)

  if has_seen_all_ids(kept, ids, width) {
    prove every combination: List<Feature> {
      if combination.size <= width and includes(features, combination) {
        any state in shown { includes(state, combination) }
      }
    } by {
      features_were_seen(names, kept, shown, ids, features, width, combination)
    }
  }

  if has_seen_all(shown, features, width) {
    prove every combination: List<Id> {
      if extends(combination, [], ids, width) {
        any earlier in kept { extends(combination, [], earlier, width) }
      }
    } by {
      ids_were_seen(names, kept, shown, ids, features, width, combination)
    }
  }
}

proof fn features_were_seen<Feature: Key>(
  names: [Feature],
  kept: [List<Id>],
  shown: [List<Feature>],
  ids: [Id],
  features: [Feature],
  width: Int,
  combination: [Feature],
) {
  require has_no_repeats(names), are_all_ids_of(names, kept, shown)
  require is_rising(ids), ids.size <= 1 << 48, are_ids_of(names, ids, features)
  require has_seen_all_ids(kept, ids, width)
  require combination.size <= width, includes(features, combination)
  claim any state in shown { includes(state, combination) }

  chosen = ids_among(names, ids, combination)

  // Each id has its own position in the combination, so there are no more of them than the width.
  pigeonhole_in_range(chosen, id => combination.find(names[id]) else 0, 0, combination.size)
  if kept.find_where(earlier => extends(chosen, [], earlier, width)) is some(at) {
    prove every feature in combination {
      any id in chosen { names[id] == feature }
    }
  }
}

// The ids that stand for a combination's features.
spec fn ids_among<Feature: Key>(names: [Feature], ids: [Id], combination: [Feature]) -> [Id] {
  require is_rising(ids), every id in ids { id < names.size }
  claim is_rising(result) and result.size <= ids.size
  claim every id in result { ids.has(id) and combination.has(names[id]) }
  claim every id in ids {
    if combination.has(names[id]) { result.has(id) }
  }

  last = ids.last() else return []
  before = ids_among(names, ids[..ids.size - 1], combination)
  if combination.has(names[last]) { before + [last] } else { before }
}

proof fn ids_were_seen<Feature: Key>(
  names: [Feature],
  kept: [List<Id>],
  shown: [List<Feature>],
  ids: [Id],
  features: [Feature],
  width: Int,
  combination: [Id],
) {
  require has_no_repeats(names), are_all_ids_of(names, kept, shown)
  require are_ids_of(names, ids, features), has_seen_all(shown, features, width)
  require combination.size <= 1 << 48, extends(combination, [], ids, width)
  claim any earlier in kept { extends(combination, [], earlier, width) }

  named = names_of(names, combination)
  if shown.find_where(state => includes(state, named)) is some(at) {
    prove every i, id in combination { kept[at].has(id) } by { prove shown[at].has(named[i]) }
  }
}

// Comparing a state's ids with a kept state's is the same as comparing their features. And what one
// kept state has all together has been seen at every width.
proof fn wholes_agree<Feature: Key>(
  names: [Feature],
  kept: [List<Id>],
  shown: [List<Feature>],
  ids: [Id],
  features: [Feature],
) {
  require has_no_repeats(names), are_all_ids_of(names, kept, shown)
  require is_rising(ids), are_ids_of(names, ids, features), every each in kept { is_rising(each) }
  claim every at, state in shown {
    includes(state, features) == every id in ids { kept[at].has(id) }
  }

  claim every at, state in shown {
    if includes(state, features) and includes(features, state) { kept[at] == ids }
  } by {
    ids_include(names, kept[at], state, ids, features)
    one_spelling(kept[at], ids)
  }

  claim every at, each in kept {
    if every id in ids { each.has(id) } {
      every width: Width { has_seen_all(shown, features, width) }
    }
  } by {
    ids_include(names, each, shown[at], ids, features)
  }
}

// Each combination of the ids that the parent has too was added with the parent.
proof fn only_fresh_are_missing(
  trie: Trie,
  kept: [List<Id>],
  parent: Size,
  ids: [Id],
  fresh: [Id],
  width: Width,
) {
  require parent < kept.size, every id in ids { fresh.has(id) or kept[parent].has(id) }
  require every combination: List<Id> {
    if any each in kept { extends(combination, [], each, width) } { trie.has(combination) }
  }

  claim trie.lacks_only([], ids, fresh, width)
}

spec fn is_among(kept: [List<Id>], combination: [Id], width: Int) -> Bool {
  opaque

  any ids in kept { extends(combination, [], ids, width) }
}

// If the trie has no room for a state's ids, the states have too many combinations of features.
proof fn too_many_ids<Feature: Key>(
  names: [Feature],
  kept: [List<Id>],
  shown: [List<Feature>],
  trie: Trie,
  ids: [Id],
  features: [Feature],
  width: Width,
) {
  require has_no_repeats(names), are_all_ids_of(names, kept, shown)
  require are_ids_of(names, ids, features)
  require every combination: List<Id> {
    if trie.has(combination) {
      combination.is_empty() or any each in kept { extends(combination, [], each, width) }
    }
  }

  claim if trie.has_no_room_for(ids, width) { are_too_many(shown + [features], width, trie.limit) }

  if trie.limit is some(limit) {
    prove every needed: List<List<Id>> {
      if needed.size - 1 > limit
          and needed.all_distinct(each => each)
          and every combination in needed {
            trie.has(combination) or extends(combination, [], ids, width)
          } {
        are_too_many(shown + [features], width, trie.limit)
      }
    } by {
      names_are_as_many(names, kept + [ids], shown + [features], needed, width, limit)
    }
  }
}

// Different combinations of ids stand for different combinations of features.
proof fn names_are_as_many<Feature: Key>(
  names: [Feature],
  kept: [List<Id>],
  shown: [List<Feature>],
  combinations: [List<Id>],
  width: Int,
  limit: Size,
) {
  require has_no_repeats(names), are_all_ids_of(names, kept, shown)
  require combinations.all_distinct(each => each)
  require every combination in combinations {
    combination.size <= 1 << 48 and is_among(kept, combination, width)
  }

  require limit < combinations.size - 1 and combinations.size <= 1 << 48
  claim are_too_many(shown, width, limit)

  named = names_of_each(names, combinations).lists
  prove every at, combination in combinations {
    any state in shown { includes(state, named[at]) }
  } by {
    if kept.find_where(ids => extends(combination, [], ids, width)) is some(state) {
      ids_include(names, kept[state], shown[state], combination, named[at])
    }
  }

  prove every later in 0..named.size {
    every earlier in 0..later {
      if includes(named[earlier], named[later]) and includes(named[later], named[earlier]) {
        combinations[earlier] == combinations[later]
      }
    }
  } by {
    one_spelling(combinations[earlier], combinations[later])
  }
}
