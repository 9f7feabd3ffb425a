// When the planner widens, and when it stops. test/stopping.stet and test/caves.stet have the large
// cases.

import ./graph { Graph, Place }
import ./novelty { DeadEnd, Options, Plan }
import ./problems { Problem, parts, random_problem, reachable_places, stalling_problem }
import ./rooms { Rooms, explore, spelled }
import ./search { Search }
import ./target { Target }
import ./test/common/dials { Dials }
import ./test/common/rows { rows, widths }
import ./test/common/walks { two_searches, walk }

test "the search widens until it reaches the goal" {
  :found(found) =
    novelty.plan(Dials { top: 2 }, [0, 0, 0], [:setting([2, 2, 2])]) else panic("expected a plan")
  expect found.actions == [0, 0, 1, 1, 2, 2] and found.end == [2, 2, 2]
  expect widths(found) == [1, 2, 3]
  expect found.coverage.features.size == 9
}

test "widening stops once it can't change anything" {
  options = Options { max_width: Int.max_value() }
  :gave_up(reason, so_far) = novelty.plan(Dials { top: 2 }, [0, 0], [:setting([9, 9])], options)
    else panic("expected no plan")
  expect reason == :nothing_new and widths(so_far) == [1, 2]
}

test "a search that saw every state doesn't widen, however many features they have" {
  walls = List.filled_by(30, wall => 100 + wall)
  graph = Graph {
    places: [
      Place { exits: [1], features: walls + [0] },
      Place { exits: [0], features: walls + [1] },
    ],
  }

  :gave_up(reason, so_far) = novelty.plan(graph, 0, [0]) else panic("expected no plan")
  expect reason == :nothing_new and widths(so_far) == [1]
}

test "a step that only takes features away doesn't cause widening" {
  graph = Graph {
    places: [
      Place { exits: [1], features: [0] },
      Place { exits: [2], features: [1, 2, 3, 4, 5] },
      Place { features: [1, 2, 3, 4] },
    ],
  }

  :gave_up(reason, so_far) = novelty.plan(graph, 0, [0]) else panic("expected no plan")
  expect reason == :nothing_new and widths(so_far) == [1]
}

test "widening goes on while it gains, and stops at the first search that doesn't" {
  map = "S(abcde) > A; A(f) > B; B(af) > C; C(abcd)"
  :gave_up(reason, so_far) = explore(map, "p", Options { max_width: 6 }) else panic("a plan")
  expect reason == :nothing_new
  expect rows(so_far)
    == [(1, 2, 0, 1, 1, 6, 6, 0), (2, 3, 0, 2, 1, 6, 17, 0), (3, 3, 0, 2, 1, 6, 27, 0)]
}

test "searches for different goals aren't compared" {
  map = "S(a) > T; T(b) > U; U[p](c) > V; V(d) > W; W(cd) > X; X[pq]"
  :found(plan) = explore(map, "pq", Options {}) else panic("expected a plan")
  expect spelled(plan.actions) == "TUVWX"
  expect rows(plan)
    == [(1, 2, 0, 1, 0, 2, 2, 0), (1, 2, 0, 1, 1, 2, 2, 0), (2, 3, 0, 2, 0, 2, 3, 0)]
}

// Width 2 keeps B, so it gets to X, but prunes H and never sees I or J. Every width prunes C.
const detour =
  "S(abcd) > A; A(e) > BFC; B(ae) > D; C(abc); D(g) > X; F > H; H(g) > I; I > J; J; X[p]"

fn widths_and_kept(plan: Plan<Rooms>) -> List<(Int, Int)> {
  plan.coverage.searches.map(search => (Int(search.width), Int(search.kept)))
}

test "a wider search that keeps fewer states is the last too" {
  expect explore(detour.replace("J; X[p]", "J > K; K; X"), "p", Options {})
      is :gave_up(:nothing_new, so_far)
    and widths_and_kept(so_far) == [(1, 6), (2, 5)]
}

test "a search that's run again after a backtrack isn't compared with the one before its leg" {
  :gave_up(reason, so_far) =
    explore(detour, "pq", Options { max_backtracks: 1 }) else panic("a plan")
  expect reason == :nothing_new and so_far.dead_ends.size == 1
  expect widths_and_kept(so_far) == [(1, 5), (2, 4), (1, 0), (2, 4), (3, 4)]
}

test "a full search isn't compared with the next, and is blamed when a later one gains nothing" {
  map = detour.replace("J; X[p]", "J > K; K(hijklmnopqrstuvwxyz); X")
  expect explore(map, "p", Options { max_width: 5, max_combinations: 25 })
      is :gave_up(:combination_limit, so_far)
    and widths_and_kept(so_far) == [(1, 5), (2, 5), (3, 5)]
}

test "a full search isn't compared with the one before it" {
  map = "S(abcd) > A; A(e) > BC; B(abc); C(fghijk)"
  expect explore(map, "p", Options { max_combinations: 20 }) is :gave_up(:combination_limit, so_far)
    and widths_and_kept(so_far) == [(1, 2), (2, 1), (3, 1)]
}

// Each pair of C's features is in an earlier room, so only width 3 keeps it.
const needs_triples = "S(ab) > A; A(bcx) > B; B(acy) > C; C(abc) > G; G[p]"

test "a search that gained nothing still widens if a wider one would keep a state that it pruned" {
  :found(plan) = explore(needs_triples, "p", Options {}) else panic("expected a plan")
  expect spelled(plan.actions) == "ABCG"
  expect rows(plan)
    == [(1, 3, 0, 2, 1, 5, 5, 0), (2, 3, 0, 2, 1, 5, 12, 0), (3, 4, 0, 3, 0, 5, 15, 0)]
}

test "a state isn't written off for being part of one that's only kept later" {
  map = "S(ab) > A; A(bcx) > B; B(acy) > CD; C(abc) > G; D(abcz); G[p]"
  expect explore(map, "p", Options {}) is :found(plan) and spelled(plan.actions) == "ABCG"
}

test "at max_width, a search that gained nothing is :width_limit if a wider one would keep more" {
  :gave_up(reason, so_far) =
    explore(needs_triples, "p", Options { max_width: 2 }) else panic("a plan")
  expect reason == :width_limit
  expect rows(so_far) == [(1, 3, 0, 2, 1, 5, 5, 0), (2, 3, 0, 2, 1, 5, 12, 0)]
}

test "a width that isn't allowed is a reason to go on too" {
  // Each triple of D's features is in an earlier room, so only width 4 keeps it.
  map = "S(abc) > A; A(abdw) > B; B(acdx) > C; C(bcdy) > D; D(abcd) > G; G[p]"
  :gave_up(reason, so_far) = explore(map, "p", Options {}) else panic("a plan")
  expect reason == :width_limit
  expect rows(so_far)
    == [(1, 4, 0, 3, 1, 7, 7, 0), (2, 4, 0, 3, 1, 7, 22, 0), (3, 4, 0, 3, 1, 7, 35, 0)]

  :found(plan) = explore(map, "p", Options { max_width: 4 }) else panic("expected a plan")
  expect spelled(plan.actions) == "ABCDG"
  expect rows(plan) == rows(so_far) + [(4, 5, 0, 4, 0, 7, 39, 0)]
}

test "a dead end that a wider search would get out of is blamed on the width" {
  map = "S > T; T[q](ab) > A; A(bcx) > B; B(acy) > C; C(abc) > G; G[pq]"
  options = Options { max_width: 2, max_backtracks: none }
  :gave_up(reason, so_far) = explore(map, "qp", options) else panic("a plan")
  expect reason == :width_limit and spelled(so_far.actions) == "T"
  expect so_far.dead_ends == [DeadEnd { actions: ['T'], reason: :width_limit }]
  expect rows(so_far) == [
    (1, 1, 0, 0, 0, 1, 1, 0),
    (1, 3, 0, 2, 1, 5, 5, 0),
    (2, 3, 0, 2, 1, 5, 12, 0),
    (1, 1, 0, 0, 0, 1, 1, 1),
  ]
}

test "widening can gain nothing, go on, gain, and then stop" {
  map = "S(ab) > A; A(bcx) > B; B(acy) > C; C(abc) > D; D(abcde) > E; E(f) > F; F(abcd)"
  :gave_up(reason, so_far) = explore(map, "p", Options { max_width: 9 }) else panic("a plan")
  expect reason == :nothing_new
  expect rows(so_far) == [
    (1, 3, 0, 2, 1, 5, 5, 0),
    (2, 3, 0, 2, 1, 5, 12, 0),
    (3, 6, 0, 5, 1, 8, 34, 0),
    (4, 6, 0, 5, 1, 8, 39, 0),
  ]
}

test "a fact that seemed fixed is a reason to widen when it fails and comes back" {
  map = "S(ka) > A; A(kb) > B; B(c) > C; C(kc) > G; G[p]"
  :found(plan) = explore(map, "p", Options {}) else panic("expected a plan")
  expect spelled(plan.actions) == "ABCG"
  expect rows(plan) == [(1, 3, 0, 2, 1, 4, 4, 0), (2, 4, 0, 3, 0, 4, 7, 0)]
  expect explore(map, "p", Options { max_width: 1 }) is :gave_up(:width_limit, narrow)
    and rows(narrow) == rows(plan)[..1]
}

test "a coin that vanishes only makes it widen once" {
  options = Options { max_width: each(2, 3, Int.max_value()) }
  expect walk(100, [9], options) is :gave_up(:nothing_new, so_far) and rows(so_far) == two_searches
  expect walk(100, [9], Options { max_width: 1 }) is :gave_up(:width_limit, narrow)
    and rows(narrow) == two_searches[..1]
}

test "a search that ran out of steps isn't compared with the one before it" {
  expect walk(100, [9], Options { max_steps: 20 }) is :gave_up(:nothing_new, stuck)
    and rows(stuck) == two_searches
  expect walk(100, [9], Options { max_steps: 19 }) is :gave_up(:step_limit, short)
    and rows(short) == [two_searches[0], (2, 9, 2, 4, 3, 106, 5658, 0)]
}

test "a search that gained nothing makes a dead end like any other" {
  options = Options { max_width: 8, max_backtracks: none }
  :gave_up(reason, so_far) = walk(10, [1, 9], options) else panic("no tile 9")
  expect reason == :nothing_new and so_far.actions == [1]
  expect so_far.dead_ends == [DeadEnd { actions: [1], reason: :nothing_new }]
  expect rows(so_far) == [
    (1, 1, 0, 0, 0, 12, 12, 0),
    (1, 10, 2, 4, 4, 16, 16, 0),
    (2, 10, 2, 4, 4, 16, 123, 0),
    (1, 2, 1, 0, 0, 12, 12, 1),
  ]
}

test "the lookahead is only heeded if the search kept no more states than the one before" {
  kept_before = each(1, 2)
  var seen = Seen<Int>.new(1, [1, 2, 3]), losses = Losses.new(Size(kept_before))
  states: List<(List<Int>, Size, Bool)> = [([4], 0, true), ([5], 0, true), ([1, 2], 1, false)]
  for (features, parent, is_new) in states {
    verdict = seen.admit(features, parent)
    expect (verdict is :kept) == is_new
    losses.note(edit seen, verdict, features.size)
  }

  expect losses.could_widening_help
  losses.note_stuck(seen, 0)
  expect losses.could_widening_help == (kept_before == 1)
}

test "the planner never gives up on a goal that a search at an allowed width reaches" {
  var rescued = 0
  for seed in 0..12_000 {
    Problem { graph, goals, options } = stalling_problem(u64(seed))
    (reason, actual) =
      parts(novelty.plan(graph, 0, goals[..1], Options { max_width: options.max_width }))
    if reason is none {
      searches = actual.coverage.searches
      if searches.size > 2 and searches[1].kept <= searches[0].kept { rescued += 1 }
      continue
    }

    for width in 1..=options.max_width {
      var search = Search<Graph>.new(graph, 0, width)
      expect search.run(graph, Target { goals, wanted: [0] }, none) is :stuck
    }
  }

  expect rescued >= 100
}

test "after :nothing_new, no larger max_width would have got further" {
  var told = 0
  for seed in 0..6000 {
    Problem { graph, goals, options } = stalling_problem(u64(seed))
    outcome = novelty.plan(graph, 0, goals, options)
    if outcome is not :gave_up(:nothing_new, _) { continue }
    expect novelty.plan(graph, 0, goals, Options { ..options, max_width: Int.max_value() })
      == outcome
    told += 1
  }

  expect told >= 1000
}

test "when widening stops early, no wider search would have gone further" {
  max_width = each(2, 3, 6)
  for seed in 0..1000 {
    graph = random_problem(u64(seed)).graph
    :gave_up(:nothing_new, so_far) =
      novelty.plan(graph, 0, [-1], Options { max_width }) else continue
    last = so_far.coverage.searches.last() else panic("it searched before it gave up")
    var widest = Search<Graph>.new(graph, 0, 6)
    expect widest.run(graph, Target { goals: [], wanted: [] }, none) is :stuck
    expect widest.counts().kept == last.kept and widest.counts().steps == last.steps
  }
}

test "once a search has kept every state there is, it doesn't widen or advise that" {
  var complete = 0
  for seed in 0..3000 {
    graph = random_problem(u64(seed)).graph
    reachable = reachable_places(graph)
    :gave_up(reason, so_far) = novelty.plan(graph, 0, [-1]) else panic("no place has that flag")
    searches = so_far.coverage.searches
    at = searches.find_where(search => search.kept + 1 == reachable.size) else continue
    expect at == searches.size - 1 and reason == :nothing_new
    if searches[at].pruned > 0 { complete += 1 }
  }

  expect complete >= 100
}
