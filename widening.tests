// When widening stops. The cases that use the walk with a coin are in test/limit.tests.

import ./novelty { DeadEnd, Options, Plan }
import ./test/common/rows { rows }
import ./worlds { Rooms, explore, spelled }

test "widening goes on while it gains, and stops at the first search that doesn't" {
  map = "S(abcde) > A; A(f) > B; B(af) > C; C(abcd)"
  :gave_up(reason, so_far) = explore(map, "p", Options { max_width: 6 }) else panic("a plan")
  expect reason == :nothing_new
  expect rows(so_far)
    == [(1, 2, 0, 1, 1, 6, 6, 0), (2, 3, 0, 2, 1, 6, 17, 0), (3, 3, 0, 2, 1, 6, 27, 0)]
}

test "searches for different goals aren't compared" {
  map = "S(a) > T; T(b) > U; U[p](c) > V; V(d) > W; W(cd) > X; X[pq]"
  :found(plan) = explore(map, "pq", Options {}) else panic("expected a plan")
  expect spelled(plan.actions) == "TUVWX"
  expect rows(plan)
    == [(1, 2, 0, 1, 0, 2, 2, 0), (1, 2, 0, 1, 1, 2, 2, 0), (2, 3, 0, 2, 0, 2, 3, 0)]
}

// Width 2 keeps B, so it gets to X, but prunes H and never sees I or J. Every width prunes C.
const detour =
  "S(abcd) > A; A(e) > BFC; B(ae) > D; C(abc); D(g) > X; F > H; H(g) > I; I > J; J; X[p]"

fn widths_and_kept(plan: Plan<Rooms>) -> List<(Int, Int)> {
  plan.coverage.searches.map(search => (Int(search.width), Int(search.kept)))
}

test "a wider search that keeps fewer states is the last too" {
  expect explore(detour.replace("J; X[p]", "J > K; K; X"), "p", Options {})
      is :gave_up(:nothing_new, so_far)
    and widths_and_kept(so_far) == [(1, 6), (2, 5)]
}

test "a search that's run again after a backtrack isn't compared with the one before its leg" {
  :gave_up(reason, so_far) =
    explore(detour, "pq", Options { max_backtracks: 1 }) else panic("a plan")
  expect reason == :nothing_new and so_far.dead_ends.size == 1
  expect widths_and_kept(so_far) == [(1, 5), (2, 4), (1, 0), (2, 4), (3, 4)]
}

test "a full search isn't compared with the next, and is blamed when a later one gains nothing" {
  map = detour.replace("J; X[p]", "J > K; K(hijklmnopqrstuvwxyz); X")
  expect explore(map, "p", Options { max_width: 5, max_combinations: 25 })
      is :gave_up(:combination_limit, so_far)
    and widths_and_kept(so_far) == [(1, 5), (2, 5), (3, 5)]
}

test "a full search isn't compared with the one before it" {
  map = "S(abcd) > A; A(e) > BC; B(abc); C(fghijk)"
  expect explore(map, "p", Options { max_combinations: 20 }) is :gave_up(:combination_limit, so_far)
    and widths_and_kept(so_far) == [(1, 2), (2, 1), (3, 1)]
}

// Each pair of C's features is in an earlier room, so only width 3 keeps it.
const needs_triples = "S(ab) > A; A(bcx) > B; B(acy) > C; C(abc) > G; G[p]"

test "a search that gained nothing still widens if a wider one would keep a state that it pruned" {
  :found(plan) = explore(needs_triples, "p", Options {}) else panic("expected a plan")
  expect spelled(plan.actions) == "ABCG"
  expect rows(plan)
    == [(1, 3, 0, 2, 1, 5, 5, 0), (2, 3, 0, 2, 1, 5, 12, 0), (3, 4, 0, 3, 0, 5, 15, 0)]
}

test "a state isn't written off for being part of one that's only kept later" {
  map = "S(ab) > A; A(bcx) > B; B(acy) > CD; C(abc) > G; D(abcz); G[p]"
  expect explore(map, "p", Options {}) is :found(plan) and spelled(plan.actions) == "ABCG"
}

test "at max_width, a search that gained nothing is :width_limit if a wider one would keep more" {
  :gave_up(reason, so_far) =
    explore(needs_triples, "p", Options { max_width: 2 }) else panic("a plan")
  expect reason == :width_limit
  expect rows(so_far) == [(1, 3, 0, 2, 1, 5, 5, 0), (2, 3, 0, 2, 1, 5, 12, 0)]
}

test "a width that isn't allowed is a reason to go on too" {
  // Each triple of D's features is in an earlier room, so only width 4 keeps it.
  map = "S(abc) > A; A(abdw) > B; B(acdx) > C; C(bcdy) > D; D(abcd) > G; G[p]"
  :gave_up(reason, so_far) = explore(map, "p", Options {}) else panic("a plan")
  expect reason == :width_limit
  expect rows(so_far)
    == [(1, 4, 0, 3, 1, 7, 7, 0), (2, 4, 0, 3, 1, 7, 22, 0), (3, 4, 0, 3, 1, 7, 35, 0)]

  :found(plan) = explore(map, "p", Options { max_width: 4 }) else panic("expected a plan")
  expect spelled(plan.actions) == "ABCDG"
  expect rows(plan) == rows(so_far) + [(4, 5, 0, 4, 0, 7, 39, 0)]
}

test "a dead end that a wider search would get out of is blamed on the width" {
  map = "S > T; T[q](ab) > A; A(bcx) > B; B(acy) > C; C(abc) > G; G[pq]"
  options = Options { max_width: 2, max_backtracks: none }
  :gave_up(reason, so_far) = explore(map, "qp", options) else panic("a plan")
  expect reason == :width_limit and spelled(so_far.actions) == "T"
  expect so_far.dead_ends == [DeadEnd { actions: ['T'], reason: :width_limit }]
  expect rows(so_far) == [
    (1, 1, 0, 0, 0, 1, 1, 0),
    (1, 3, 0, 2, 1, 5, 5, 0),
    (2, 3, 0, 2, 1, 5, 12, 0),
    (1, 1, 0, 0, 0, 1, 1, 1),
  ]
}

test "widening can gain nothing, go on, gain, and then stop" {
  map = "S(ab) > A; A(bcx) > B; B(acy) > C; C(abc) > D; D(abcde) > E; E(f) > F; F(abcd)"
  :gave_up(reason, so_far) = explore(map, "p", Options { max_width: 9 }) else panic("a plan")
  expect reason == :nothing_new
  expect rows(so_far) == [
    (1, 3, 0, 2, 1, 5, 5, 0),
    (2, 3, 0, 2, 1, 5, 12, 0),
    (3, 6, 0, 5, 1, 8, 34, 0),
    (4, 6, 0, 5, 1, 8, 39, 0),
  ]
}

test "a fact that seemed fixed is a reason to widen when it fails and comes back" {
  map = "S(ka) > A; A(kb) > B; B(c) > C; C(kc) > G; G[p]"
  :found(plan) = explore(map, "p", Options {}) else panic("expected a plan")
  expect spelled(plan.actions) == "ABCG"
  expect rows(plan) == [(1, 3, 0, 2, 1, 4, 4, 0), (2, 4, 0, 3, 0, 4, 7, 0)]
  expect explore(map, "p", Options { max_width: 1 }) is :gave_up(:width_limit, narrow)
    and rows(narrow) == rows(plan)[..1]
}

test "the lookahead is only heeded if the search kept no more states than the one before" {
  kept_before = each(1, 2)
  var seen = Seen<Int>.new(1, [1, 2, 3]), losses = Losses.new(Size(kept_before))
  states: List<(List<Int>, Size, Bool)> = [([4], 0, true), ([5], 0, true), ([1, 2], 1, false)]
  for (features, parent, is_new) in states {
    verdict = seen.admit(features, parent)
    expect (verdict is :kept) == is_new
    losses.note(edit seen, verdict, features.size)
  }

  expect losses.could_widening_help
  losses.note_stuck(seen, 0)
  expect losses.could_widening_help == (kept_before == 1)
}
