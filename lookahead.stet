// Tells whether wider searches would prune a state too, without running them.

import ./id_sets { IdSets }
import ./seen { includes }
import ./trie { Id }

// Comparing each pruned state with all the kept ones can take far longer than a wider search. These
// keep the work in proportion to the search's own, and leave a small search enough to be exact.
const spare_comparisons = 1000
const comparisons_per_state = 8

pub type Lookahead {
  most_kept: Size,  // The answers aren't needed once the search has kept more states than this.

  // For each id, the positions of the first `indexed` kept states that have it after its streak.
  holders: List<List<u32>> = [],
  indexed: Size = 0,
  comparisons_left: Int = spare_comparisons,
}

pub fn Lookahead.new(most_kept: Size) -> Lookahead { Lookahead { most_kept } }

// Whether a state that was pruned is sure to be pruned at every width, because one kept state has
// all of its features. `kept` has the rising ids of the search's start and of each state that it
// has kept so far.
pub fn Lookahead.would_prune(edit self, kept: IdSets, ids: [Id]) -> Bool {
  claim if result {
    any state in kept.all() { includes(state, ids) }
  }

  if kept.size() - 1 > @most_kept { return false }
  @catch_up(kept)
  @comparisons_left += comparisons_per_state
  @find_holder(kept, ids) is not none
}

// Indexing is left until now, since many searches never ask.
fn Lookahead.catch_up(edit self, kept: IdSets) {
  for at in @indexed..kept.size() {
    for id in kept.others_of(at) {
      @holders.grow_to(Int(id) + 1, [])
      @holders[id].push(u32(at))
    }

    @comparisons_left += comparisons_per_state
  }

  @indexed = kept.size()
}

// Returns the position of a kept state that has all the ids, or none if there's no such state or
// the comparisons run out.
fn Lookahead.find_holder(edit self, kept: IdSets, ids: [Id]) -> Size? {
  require kept.size() > 0
  claim if result is some(at) { at < kept.size() and includes(kept.all()[at], ids) }

  // Only the ids that the start lacks have all of their holders listed.
  later = ids.filter(id => not kept.holds(0, id))
  rarest = later.min_by(id => @holders[id].size) else return 0

  // The latest come first, since in a breadth-first search they're the nearest.
  for at in reverse @holders[rarest] {
    if @comparisons_left == 0 { return none }
    @comparisons_left -= 1
    if ids.all(id => kept.holds(at, id)) { return at }
  }

  none
}
