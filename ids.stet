// Ids are small numbers that stand for a user's features, so that those are cheap to store and to
// compare. A feature's id is its position in a Set of the known features. A set of features is
// spelled as a *rising* list of ids, which is sorted and has no repeats.

part proofs/ids

pub type Id = u32

// Returns the features' ids with no repeats, so that a combination has only one spelling. A feature
// that isn't known yet gets the next id.
pub fn rising_ids<Feature: Key + Owned + Copy>(
  edit known: Set<Feature>,
  features: [Feature],
) -> List<Id> {
  claim is_rising(result) and are_ids_of(known.keys(), result, features)
  claim (old known).keys().is_prefix_of(known.keys())
  claim if has_no_repeats((old known).keys()) { has_no_repeats(known.keys()) }

  var ids = List<Id>()
  ids.reserve(features.size)
  for at, feature in features {
    invariant (old known).keys().is_prefix_of(known.keys()) and ids.size == at
    invariant every i, id in ids { id < known.size and known.keys()[id] == features[i] }

    // The prover only needs this if a feature has a `()` in it.
    invariant if has_no_repeats((old known).keys()) { has_no_repeats(known.keys()) }

    ids.push(id_for(edit known, feature))
  }

  prove are_ids_of(known.keys(), ids, features)
  ids.sort()
  ids.dedup()
  ids
}

fn id_for<Feature: Key + Owned + Copy>(edit known: Set<Feature>, feature: Feature) -> Id {
  claim result < known.size and known.keys()[result] == feature
  claim (old known).keys().is_prefix_of(known.keys())
  claim if has_no_repeats((old known).keys()) { has_no_repeats(known.keys()) }

  if known.position(feature) is some(at) { return Id(at) }
  known.add(feature)
  Id(known.size - 1)
}

// Returns the features' ids in the order given, or none if one of them isn't known. It's
// inline so that a short list of features needn't be allocated.
pub inline fn known_ids<Feature: Key + Owned + Copy>(
  known: Set<Feature>,
  features: [Feature],
) -> List<Id>? {
  claim if result is some(ids) {
    are_ids_of(known.keys(), ids, features)
  } else {
    any feature in features { not known.keys().has(feature) }
  }

  var ids = List<Id>()
  ids.reserve(features.size)
  for at, feature in features {
    invariant ids.size == at
    invariant every i, id in ids { id < known.size and known.keys()[id] == features[i] }

    // The prover only needs this if a feature has a `()` in it.
    proof no_position_means_absent(known, feature)
    ids.push(Id(try known.position(feature)))
  }

  ids
}

// The claims above are written in terms of these definitions, which are never compiled.

pub spec fn is_rising(ids: [Id]) -> Bool {
  every later in 0..ids.size {
    every earlier in 0..later { ids[earlier] < ids[later] }
  }
}

// Whether the ids stand for just these features. `names` lists the known features by their ids.
pub spec fn are_ids_of<Feature: Key>(names: [Feature], ids: [Id], features: [Feature]) -> Bool {
  (every id in ids { id < names.size and features.has(names[id]) }) and every feature in features {
    any id in ids { names[id] == feature }
  }
}

// This does without `all_distinct`, since the prover can't follow a closure that returns a feature
// if that's `()`.
pub spec fn has_no_repeats<Feature: Key>(names: [Feature]) -> Bool {
  every later in 0..names.size {
    every earlier in 0..later { names[earlier] != names[later] }
  }
}

// Whether each of the combination's items is among the features. It serves for ids too.
pub spec fn includes<Feature: Key>(features: [Feature], combination: [Feature]) -> Bool {
  every feature in combination { features.has(feature) }
}

// Whether one of the sets has all of the ids.
pub spec fn is_covered(sets: [List<Id>], ids: [Id]) -> Bool {
  any set in sets { includes(set, ids) }
}
