// Why a set of features has just one spelling, and why comparing ids is comparing features.

part of ids

pub proof fn one_spelling(a: [Id], b: [Id]) {
  require is_rising(a), is_rising(b)
  require (every id in a { b.has(id) }), every id in b { a.has(id) }
  claim a == b

  if a.size > 0 and b.size > 0 { one_spelling(a[..a.size - 1], b[..b.size - 1]) }
}

pub proof fn same_size_same_ids(some_ids: [Id], all_ids: [Id]) {
  require is_rising(some_ids), is_rising(all_ids), some_ids.size == all_ids.size
  claim if every id in some_ids { all_ids.has(id) } { some_ids == all_ids }

  if every id in some_ids { all_ids.has(id) } {
    pigeonhole(some_ids, id => id, all_ids)
    one_spelling(some_ids, all_ids)
  }
}

pub proof fn ids_include<Feature: Key>(
  names: [Feature],
  all_ids: [Id],
  all: [Feature],
  ids: [Id],
  features: [Feature],
) {
  require has_no_repeats(names)
  require are_ids_of(names, all_ids, all), are_ids_of(names, ids, features)
  claim includes(all, features) == every id in ids { all_ids.has(id) }
}

proof fn no_position_means_absent<Feature: Key + Owned + Copy>(
  known: Set<Feature>,
  feature: Feature,
) {
  claim if known.position(feature) is none { not known.keys().has(feature) }
}
