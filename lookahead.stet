// Finds out whether a pruned state is covered: whether one state that was kept before it has all of
// its features. widening.stet decides when to ask, and what to do with the answer.
//
// Finding that state can take far longer than the search, so the work is limited by the search's
// own. That's counted in *lookups* of a feature or a combination, and this in *comparisons*, each
// of which asks whether one kept state has one feature.

import ./id_sets { IdSets }
import ./ids { Id, includes, is_covered }

const spare_comparisons = 10_000  // These let a small search be sure.

// A search that goes on to gain something, or to run out of steps, has no use for the answers. So
// while it runs, they get a small share of its time, and the rest wait for its end.
const lookups_per_early_comparison = 4
const max_comparisons_per_lookup = 10

// A pruned state's ids, and how many states had been kept by then, counting the start.
data Question { ids: List<Id>, kept: Size } where kept > 0

pub type Lookahead {
  waiting: Deque<Question> = Deque(),
  max_waiting: Size,  // Any more are answered at once, or not at all.

  // For each id, the positions of the first `indexed` kept states that have it after its streak,
  // which id_sets.stet explains. The one that was kept or found last is at the end, since it's the
  // likeliest to be wanted next.
  holders: List<List<u32>> = [],
  indexed: Size = 0,
  comparisons: Int = 0,
}

pub fn Lookahead.new(max_waiting: Size) -> Lookahead { Lookahead { max_waiting } }

// Asks about a state that has just been pruned. `kept` has the ids of the search's start and of
// each state that it has kept so far. Returns false if there's no point in going on, because a
// wider search would keep a pruned state, or because finding out has taken too long.
pub fn Lookahead.ask(edit self, kept: IdSets, take ids: List<Id>, lookups: Int) -> Bool {
  claim if result and @are_waiting_covered(kept.all()) {
    (old self).are_waiting_covered(kept.all()) and is_covered(kept.all(), old ids)
  }

  claim if (old self).asks_about(kept.size()) { @asks_about(kept.size()) }

  @waiting.push_back(Question { ids, kept: kept.size() })

  if @waiting.size > @max_waiting { return @finish(kept, lookups) }
  @answer(kept, lookups / lookups_per_early_comparison)
}

// Answers as many of the waiting questions as the limit allows. Returns whether that was all of
// them, and each state was covered.
pub fn Lookahead.finish(edit self, kept: IdSets, lookups: Int) -> Bool {
  claim if result { (old self).are_waiting_covered(kept.all()) }
  claim if (old self).asks_about(kept.size()) { @asks_about(kept.size()) }

  @answer(kept, lookups * max_comparisons_per_lookup) and @waiting.is_empty()
}

// Answers questions until the comparisons run out. Returns false at the first state that a wider
// search would keep.
fn Lookahead.answer(edit self, kept: IdSets, allowed: Int) -> Bool {
  claim if result and @are_waiting_covered(kept.all()) {
    (old self).are_waiting_covered(kept.all())
  }

  claim if (old self).asks_about(kept.size()) { @asks_about(kept.size()) }

  while @comparisons < spare_comparisons + allowed {
    question = @waiting.pop_front() else break
    if not @finds_holder(kept, question) { return false }
  }

  true
}

// Whether one of the states that had been kept has all of the question's ids.
fn Lookahead.finds_holder(edit self, kept: IdSets, question: Question) -> Bool {
  claim if result { question.has_holder(kept.all()) }
  claim identical(@waiting, old @waiting)

  @catch_up(kept, question.kept)

  if question.is_held_by(kept, 0, edit @comparisons) { return true }

  // The start lacks an id, so that has no streak, and all of its holders are listed.
  rarest = question.ids.min_by(id => (kept.streak(id), @holders.get(id)?.size else 0))
    else panic("the start lacks one")
  edit candidates = @holders[rarest]
  for place in reverse 0..candidates.size {
    if question.is_held_by(kept, candidates[place], edit @comparisons) {
      candidates.push(candidates.remove(place))
      return true
    }
  }

  false
}

fn Question.is_held_by(self, kept: IdSets, at: Size, edit comparisons: Int) -> Bool {
  require at < @kept and at < kept.size()
  claim if result { @has_holder(kept.all()) }

  // The higher ids are the newer features, which fewer states have.
  lacked = @ids.find_last_where(id => not kept.holds(at, id))
  comparisons += @ids.size - (lacked else 0)
  lacked is none
}

// Indexing is left until now, since many searches never ask.
fn Lookahead.catch_up(edit self, kept: IdSets, count: Size) {
  for at in @indexed..count {
    for id in kept.others_of(at) {
      @holders.grow_to(Int(id) + 1, [])
      @holders[id].push(u32(at))
    }
  }

  @indexed = count
}

// The claims above are written in terms of these definitions, which are never compiled.

spec fn Question.has_holder(self, kept: [List<Id>]) -> Bool {
  any at, state in kept { at < @kept and includes(state, @ids) }
}

// Whether each question that's waiting will be answered with a kept state, given enough
// comparisons.
pub spec fn Lookahead.are_waiting_covered(self, kept: [List<Id>]) -> Bool {
  every question in @waiting { question.has_holder(kept) }
}

// Whether the questions are only about the first `count` kept states.
pub spec fn Lookahead.asks_about(self, count: Int) -> Bool {
  every question in @waiting { question.kept <= count }
}
