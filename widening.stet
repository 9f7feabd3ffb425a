// Whether to search again one wider. That only helps if pruning lost a state that a wider search
// would keep.
//
// A pruned state is *covered* if one state that was kept before it has all of its features. Then
// it would be pruned at any width, so it's no loss. Some states are plainly covered, and any other
// is a reason to widen, with one exception. A search *gained nothing* if it and the one before it
// both got stuck, and it kept no more states. Widening on from there is often in vain, so it's
// worth having the lookahead find out whether the rest are covered too.

import ./ids { Id, is_covered }
import ./lookahead { Lookahead }
import ./novelty { Reason }
import ./seen { Pruned, Seen, Verdict, Width }
import ./trie { extends }

// How far the searches from one state have got. A leg keeps this, in case it's given back.
pub data Widening { width: Width = 1, was_any_full: Bool = false }

// Moves on to the next width, after a search that was stuck or full, or fails with the reason to
// give up.
pub fn Widening.widen(edit self, losses: Losses, max_width: Width) fails Reason {
  if losses.could_widening_help and @width < max_width {
    @width += 1
    return
  }

  // The other reasons would say that each of these searches got stuck.
  if @was_any_full { fail Reason.combination_limit }
  fail if losses.could_widening_help { Reason.width_limit } else { Reason.nothing_new }
}

// What one search may have lost by pruning. The search tells it about each state as it goes.
pub type Losses {
  // Whether a state was pruned that isn't known to be covered.
  pub readonly could_widening_help: Bool = false,

  kept_before: Size?,  // The search has gained something once it keeps more states than this.

  // This is only there while the search may yet gain nothing, and have all its states covered.
  lookahead: Lookahead?,
  feature_lookups: Int = 0,
}

// `kept_before` is how many states the search before this one kept, if that got stuck.
pub fn Losses.new(kept_before: Size?) -> Losses {
  claim not result.could_widening_help and result.asks_about(0)

  // A search that gains nothing keeps no more states than this, and the questions that wait
  // mustn't take much more memory than those do.
  lookahead = kept_before.map(kept => Lookahead.new(max_waiting: kept))
  Losses { kept_before, lookahead }
}

// Notes what `seen` has just done with a state, which listed this many features. This and its
// helpers are inline, since they run on each step of a search.
pub inline fn Losses.note<Feature: Key + Owned + Copy>(
  edit self,
  edit seen: Seen<Feature>,
  verdict: Verdict,
  feature_count: Size,
) {
  spec kept = (old seen).kept.all()

  claim seen.has_same_states(old seen)
  claim if (old self).asks_about(kept.size) { @asks_about(kept.size) }
  claim if @could_widening_help and not old @could_widening_help {
    verdict is :pruned(state) and not state.is_part_of_parent and not kept.has(state.ids)
  }

  claim if @are_all_covered(kept) {
    (old self).are_all_covered(kept)
      and if verdict is :pruned(state) and (old seen).has_pruned(state) {
        is_covered(kept, state.ids)
      }
  }

  @feature_lookups += feature_count
  match verdict {
    :kept => if @has_gained(seen.kept.size() - 1) { @lookahead = none }
    :pruned(state) => @look_into(edit seen, state)
  }
}

// Notes that the search got stuck after this many steps. If it still has its lookahead, it gained
// nothing, so that's given the rest of its time.
pub fn Losses.note_stuck<Feature: Key + Owned + Copy>(edit self, seen: Seen<Feature>, steps: Size) {
  claim if @are_all_covered(seen.kept.all()) { (old self).are_all_covered(seen.kept.all()) }
  claim if @could_widening_help { old @could_widening_help }
  claim if (old self).asks_about(seen.kept.all().size) { @asks_about(seen.kept.all().size) }

  work = @lookups(seen) + steps
  edit lookahead = @lookahead else return
  if lookahead.finish(seen.kept, work) { @could_widening_help = false }
  @lookahead = none
}

fn Losses.has_gained(self, kept: Int) -> Bool { @kept_before is some(before) and kept > before }

// Notes whether a pruned state is a reason to widen, and if it is, asks any lookahead about it.
inline fn Losses.look_into<Feature: Key + Owned + Copy>(
  edit self,
  edit seen: Seen<Feature>,
  state: Pruned,
) {
  spec kept = (old seen).kept.all()

  claim if @are_all_covered(kept) {
    (old self).are_all_covered(kept)
      and if (old seen).has_pruned(state) { is_covered(kept, state.ids) }
  }

  // Telling that it's plainly covered can take an index of the kept states. So once there's a
  // reason to widen, that test is put off until the lookahead would otherwise be asked.
  had_reason = @could_widening_help
  if not had_reason and is_plainly_covered(edit seen, state) { return }
  @could_widening_help = true

  lookups = @lookups(seen)
  edit lookahead = @lookahead else return

  // If its uncommon ids are one combination, a kept state has them, and the common ones too.
  uncommon = seen.kept.uncommon(state.ids)
  prove if uncommon.size <= seen.width { extends(uncommon, [], state.ids, seen.width) }
  if uncommon.size <= seen.width { return }
  if had_reason and is_plainly_covered(edit seen, state) { return }
  if not lookahead.ask(seen.kept, uncommon, lookups) { @lookahead = none }
}

// Whether a pruned state is covered in one of the ways that take no looking through the kept ones.
inline fn is_plainly_covered<Feature: Key + Owned + Copy>(
  edit seen: Seen<Feature>,
  state: Pruned,
) -> Bool {
  claim seen.has_same_states(old seen)
  claim result
    == (state.ids.size <= seen.width or state.is_part_of_parent or seen.kept.all().has(state.ids))
  claim if result and seen.has_pruned(state) { is_covered(seen.kept.all(), state.ids) }

  state.ids.size <= seen.width or state.is_part_of_parent or seen.has_kept(state.ids)
}

// How many features and combinations the search has looked up, which limits the lookahead's work.
fn Losses.lookups<Feature: Key + Owned + Copy>(self, seen: Seen<Feature>) -> Int {
  @feature_lookups + seen.combinations.lookups
}

// The claims above are written in terms of these definitions, which are never compiled.

// Whether the pruned states are covered: either that's known, or the lookahead would find it out if
// it were given the time.
pub spec fn Losses.are_all_covered(self, kept: [List<Id>]) -> Bool {
  not @could_widening_help
    or (@lookahead is some(lookahead) and lookahead.are_waiting_covered(kept))
}

// Whether the lookahead's questions are only about the first `count` kept states.
pub spec fn Losses.asks_about(self, count: Int) -> Bool {
  if @lookahead is some(lookahead) { lookahead.asks_about(count) } else { true }
}
