// Tells whether wider searches would prune a state too, without running them.

part proofs/lookahead

import ./seen { Width, has_seen_all, includes }
import ./trie { Id }

// Comparing each pruned state with all the kept ones can take far longer than a wider search. These
// keep the work in proportion to the search's own, and leave a small search enough to be exact.
const spare_comparisons = 1000
const comparisons_per_state = 8

pub type Lookahead {
  pub readonly max_width: Width,
  most_kept: Size,  // The answers aren't needed once the search has kept more states than this.

  // For each id, the positions of the states that have it, among the first `indexed` that are kept.
  holders: List<List<u32>> = [],
  indexed: Size = 0,
  comparisons_left: Int = spare_comparisons,
}

pub fn Lookahead.new(max_width: Width, most_kept: Size) -> Lookahead {
  Lookahead { max_width, most_kept }
}

// Whether a state that was pruned is sure to be pruned at `max_width` too. `kept` has the rising
// ids of the search's start and of each state that it has kept so far.
pub fn Lookahead.would_prune(edit self, kept: Set<List<Id>>, ids: [Id]) -> Bool {
  claim if result { has_seen_all(kept.keys(), ids, @max_width) }
  claim @max_width == old @max_width

  if kept.size - 1 > @most_kept { return false }
  @catch_up(kept)
  @comparisons_left += comparisons_per_state

  // Usually one kept state has all of its features, as when a coin has vanished.
  @find_holder(kept, ids) is not none or @finds_all(kept, [], ids, @max_width)
}

// Indexing is left until now, since many searches never ask.
fn Lookahead.catch_up(edit self, kept: Set<List<Id>>) {
  for at in @indexed..kept.size {
    for id in kept.key_at(at) {
      @holders.grow_to(Int(id) + 1, [])
      @holders[id].push(u32(at))
    }

    @comparisons_left += comparisons_per_state
  }

  @indexed = kept.size
}

// Whether a kept state is found for each way of adding up to `room` of the ids to the chosen ones.
// allow(deep-input): It's no deeper than a state has features, and the search held all their pairs.
fn Lookahead.finds_all(edit self, kept: Set<List<Id>>, chosen: [Id], ids: [Id], room: Int) -> Bool {
  claim if result {
    every more: List<Id> {
      if more.size <= room and includes(ids, more) { is_held(kept.keys(), chosen, more) }
    }
  }

  claim @max_width == old @max_width
  claim terminates

  at = @find_holder(kept, chosen) else return false
  if room <= 0 { return true }

  // This state will do for any combination that has none of the ids that it lacks.
  for done, id in ids {
    invariant every lacked in ids[..done] {
      kept.keys()[at].has(lacked) or every more: List<Id> {
        if more.size < room and includes(ids, more) {
          is_held(kept.keys(), chosen + [lacked], more)
        }
      }
    }

    if not has_id(kept.key_at(at), id) and not @finds_all(kept, chosen + [id], ids, room - 1) {
      return false
    }
  }

  prove every more: List<Id> {
    if more.size <= room and includes(ids, more) { is_held(kept.keys(), chosen, more) }
  } by {
    if more.find_where(id => not kept.keys()[at].has(id)) is some(lacked) {
      rest = more[..lacked] + more[lacked + 1..]
      prove includes(ids, rest)
      prove is_held(kept.keys(), chosen + [more[lacked]], rest)
      one_more_chosen(kept.keys(), chosen, more, lacked)
    }
  }

  true
}

// Returns the position of a kept state that has all the ids, or none if there's no such state or
// the comparisons run out.
fn Lookahead.find_holder(edit self, kept: Set<List<Id>>, ids: [Id]) -> Size? {
  claim if result is some(at) { at < kept.size and includes(kept.keys()[at], ids) }

  rarest = ids.min_by(id => @holders[id].size) else return kept.size - 1

  // The latest come first, since in a breadth-first search they're the nearest.
  for at in reverse @holders[rarest] {
    if @comparisons_left == 0 { return none }
    @comparisons_left -= 1
    state = kept.key_at(at)
    if ids.all(id => has_id(state, id)) { return at }
  }

  none
}

fn has_id(rising: [Id], id: Id) -> Bool {
  rising.get(rising.partition_point(each => each < id)) == id
}
