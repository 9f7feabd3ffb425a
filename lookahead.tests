import random
import ./model

fn states(lists: List<List<Id>>) -> IdSets {
  var kept = IdSets.new()
  for ids in lists { kept.add(ids) }
  kept
}

fn Lookahead.would_prune(edit self, kept: IdSets, ids: [Id]) -> Bool {
  @ask(kept, ids, 0) and @finish(kept, 0)
}

test "a state that's part of a kept one would be pruned at any width" {
  var lookahead = Lookahead.new(2)
  expect lookahead.would_prune(states([[0, 1, 2, 3, 4], [5], [0, 5]]), [0, 1, 2, 3])
}

test "a state whose triples have all been seen, but in different states, would be kept" {
  var lookahead = Lookahead.new(3)
  expect not lookahead.would_prune(states([[0, 1, 2], [0, 1, 3], [0, 2, 3], [1, 2, 3]]), [
    0, 1, 2, 3,
  ])
}

test "in a small search, the lookahead agrees with a plain set of combinations" {
  var answers = Map<Bool, Int>()
  for seed in 0..2000 {
    var rng = random.new(u64(seed)), kept = IdSets.new(), shown = Set<List<Int>>()
    var lookahead = Lookahead.new(12)
    for _ in 0..12 {
      features = List.filled_by(7, feature => feature).filter(_ => rng.below(3) > 0)
      ids = features.map(feature => Id(feature))
      combinations = model.combinations(features, features.size)

      // A search at any width keeps a state that has a new feature, and so never asks about it.
      if kept.size() > 0 and features.all(feature => shown.has([feature])) {
        is_seen = shown.has_all(Set.of(combinations))
        expect lookahead.would_prune(kept, ids) == is_seen
        answers.increment(is_seen)
      }

      kept.add(ids)
      shown.extend(combinations)
    }
  }

  expect answers.size == 2 and answers.all((_, count) => count >= 1000)
}

// Each kept state lacks another two of the 80 ids, so there are 2^39 ways to lack something.
test "the lookahead doesn't try each combination of a state that has many" {
  ids = List.filled_by(80, id => Id(id))
  kept = states(List.filled_by(40, pair => ids.filter(id => Int(id) / 2 != pair)))
  var lookahead = Lookahead.new(39)
  expect not lookahead.would_prune(kept, ids)
}

// With no lookups to go by, it has no comparisons left.
fn spent(max_waiting: Size) -> Lookahead {
  Lookahead { max_waiting, comparisons: spare_comparisons }
}

test "a question waits until the search has done enough work" {
  kept = states([[0], [1, 2, 3]])
  var lookahead = spent(5)
  expect lookahead.ask(kept, [1, 2], 0) and not lookahead.finish(kept, 0)
  expect lookahead.finish(kept, 1)
}

test "a question that waits isn't answered with a state that was kept later" {
  var kept = states([[0, 1], [1, 2], [0, 2]]), lookahead = spent(5)
  expect lookahead.ask(kept, [0, 1, 2], 0)
  kept.add([0, 1, 2, 3])
  expect not lookahead.finish(kept, 1000)
}

test "once too many questions wait, they're answered or given up" {
  kept = states([[0], [1, 2, 3]])
  lookups = each(0, 1)
  var lookahead = spent(1)
  expect lookahead.ask(kept, [1, 2], lookups) and lookahead.waiting.size == 1
  expect lookahead.ask(kept, [2, 3], lookups) == (lookups == 1)
}

test "a state that's wanted again is found at once, however long ago it was kept" {
  kept = states([[0], [1, 2]] + List.filled_by(200, at => [1 + Id(at % 2), 3 + Id(at)]))
  var lookahead = Lookahead.new(201)
  expect lookahead.would_prune(kept, [1, 2])
  before = lookahead.comparisons
  expect lookahead.would_prune(kept, [1, 2]) and lookahead.comparisons - before <= 3
}
