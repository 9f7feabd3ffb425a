// What one search has seen, and the rule that decides whether a state is kept or pruned.

import ./trie { Id, Trie, extends, is_rising }

// The most features that a combination may have.
pub type Width = Int where it >= 1

pub type Seen<Feature: Key + Owned + Copy> {
  pub readonly width: Width,
  pub readonly features: Set<Feature>,  // A feature's id is its position.
  combinations: Trie,
  kept: List<List<Id>>,  // The features of the start, and then of each state that was admitted.

  // Whether a state was pruned that has more features than the width. Any other pruned state was
  // judged on all its features together, so a wider search would prune it too.
  pub readonly could_widening_help: Bool = false,
}
  // The states that were admitted never outnumber the combinations.
  claim 0 <= @kept.size - 1 <= @combinations.size()
  claim every ids in @kept { is_rising(ids) }

  // The combinations are those of the kept states, and no others.
  claim every combination: List<Id> {
    @combinations.has(combination) == any ids in @kept { extends(combination, [], ids, @width) }
  }

// Begins with the features of the state that the search starts from.
pub fn Seen.new(width: Width, start: [Feature]) -> Seen<Feature> {
  var features = Set<Feature>(), combinations = Trie.new()
  ids = rising_ids(edit features, start)
  combinations.add_combinations(ids, width)
  Seen { width, features, combinations, kept: [ids] }
}

// Records a state's features, and returns whether any combination of them is new. `like` is the
// position of a kept state that has mostly the same features. It only affects the speed.
pub fn Seen.admit(edit self, features: [Feature], like: Size = 0) -> Bool {
  require like < @kept.size

  ids = rising_ids(edit @features, features)
  before = @combinations.size()
  @combinations.add_combinations_beyond(@kept[like], ids, @width)
  is_new = @combinations.size() > before
  if is_new { @kept.push(ids) } else if ids.size > @width { @could_widening_help = true }

  is_new
}

pub fn Seen.combination_count(self) -> Size { @combinations.size() }

// Returns the features' ids with no repeats, so that a combination has only one spelling. A feature
// that isn't known yet gets the next id.
fn rising_ids<Feature: Key + Owned + Copy>(
  edit known: Set<Feature>,
  features: [Feature],
) -> List<Id> {
  claim is_rising(result)

  var ids = List<Id>()
  ids.reserve(features.size)
  for feature in features { ids.push(id_for(edit known, feature)) }
  ids.sort()
  ids.dedup()
  ids
}

fn id_for<Feature: Key + Owned + Copy>(edit known: Set<Feature>, feature: Feature) -> Id {
  if known.position(feature) is some(at) { return Id(at) }
  known.add(feature)
  Id(known.size - 1)
}
