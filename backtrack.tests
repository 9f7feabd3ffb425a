import ./model
import ./novelty { Milestone, Options, Plan }
import ./problems { Problem, parts, reachable_places, treacherous_problem }
import ./rooms { Rooms, explore, milestones, spelled }
import ./test/common/rows { rows }

// Tiles 0 to 3. There's no way back from the exit on tile 0, and the gem is on tile 3.
data Vault {}
data Hero { tile: Int = 1, has_gem: Bool = false }
type VaultFact = tile(Int) | has_gem
type VaultGoal = exit | gem

Vault is Simulation {
  fn actions(self, hero: Hero) -> List<Int> {
    if hero.tile == 0 { [] } else { [1, -1] }
  }

  fn step(self, hero: Hero, by: Int) -> Hero? {
    tile = hero.tile + by
    if tile > 3 { return none }
    Hero { tile, has_gem: hero.has_gem or tile == 3 }
  }

  fn features(self, hero: Hero) -> List<VaultFact> {
    if hero.has_gem { [:tile(hero.tile), :has_gem] } else { [:tile(hero.tile)] }
  }

  fn meets(self, hero: Hero, goal: VaultGoal) -> Bool {
    match goal {
      :exit => hero.tile == 0
      :gem => hero.has_gem
    }
  }
}

fn rob_vault(options: Options) -> Outcome<Vault> {
  novelty.plan(Vault {}, Hero {}, [VaultGoal.exit, VaultGoal.gem], options)
}

test "by default, the hero takes the exit before the gem and is stuck" {
  :gave_up(reason, so_far) = rob_vault(Options {}) else panic("expected no plan")
  expect reason == :nothing_new and so_far.actions == [-1] and so_far.dead_ends.is_empty()
  expect rows(so_far) == [(1, 2, 0, 1, 0, 2, 2, 0), (1, 0, 0, 0, 0, 1, 1, 0)]
}

test "one backtrack gives the exit back, and gets the gem first" {
  options = Options { max_backtracks: each(some(1), none) }
  :found(plan) = rob_vault(options) else panic("expected a plan")
  expect plan.actions == [1, 1, -1, -1, -1]
  expect plan.milestones == [Milestone { goal: 1, after: 2 }, Milestone { goal: 0, after: 5 }]
  expect plan.dead_ends == [DeadEnd { actions: [-1], reason: :nothing_new }]
  expect rows(plan) == [
    (1, 2, 0, 1, 0, 2, 2, 0),
    (1, 0, 0, 0, 0, 1, 1, 0),
    (1, 3, 0, 1, 0, 2, 2, 1),
    (1, 6, 1, 2, 2, 4, 4, 0),
  ]
}

test "steps that were given back count, and running out returns the earliest of the best plans" {
  options = Options { max_backtracks: 1, max_steps: 10 }
  :gave_up(reason, so_far) = rob_vault(options) else panic("expected no plan")
  expect reason == :step_limit and so_far.actions == [-1] and so_far.end == Hero { tile: 0 }
  expect so_far.milestones == [Milestone { goal: 0, after: 1 }]
  expect so_far.coverage.features.size == 5 and so_far.coverage.steps() == 10
}

// Each dead end's actions, and its reason if that isn't `:nothing_new`.
fn dead_ends(plan: Plan<Rooms>) -> List<Text> {
  plan.dead_ends.map(each => {
    way = spelled(each.actions)
    if each.reason == :nothing_new { way } else { "{way} {each.reason.name}" }
  })
}

const two_traps = "S > AD; A[p] > BC; B[pq]; C[pq]; D[q] > BE; E[pq] > F; F[pqr]"

test "a leg's start is a dead end in turn, and a dead end is skipped by any way to it" {
  :found(plan) = explore(two_traps, "pqr", Options { max_backtracks: 3 }) else panic("no plan")
  expect spelled(plan.actions) == "DEF" and milestones(plan) == [(1, 1), (0, 2), (2, 3)]
  expect dead_ends(plan) == ["AB", "AC", "A"]
  expect plan.coverage.searches.map(search => search.steps) == [1, 1, 0, 2, 0, 2, 2, 2, 1]
  expect plan.coverage.searches.map(search => search.skipped) == [0, 0, 0, 1, 0, 2, 1, 1, 0]
}

test "backtracking keeps to the order of the list" {
  options = Options { max_backtracks: 3, order: :as_listed }
  :found(plan) = explore(two_traps, "pqr", options) else panic("expected a plan")
  expect spelled(plan.actions) == "DEF" and milestones(plan) == [(0, 2), (1, 2), (2, 3)]
  expect dead_ends(plan) == ["AB", "AC", "A"]
  expect rows(plan).size == 8 and rows(plan)[6] == (1, 4, 0, 1, 0, 2, 2, 2)
}

test "with a leg to give back and no backtrack left, the limit is blamed" {
  expect explore(two_traps, "pqr", Options { max_backtracks: 2 })
      is :gave_up(:backtrack_limit, plan)
    and spelled(plan.actions) == "AB"
    and dead_ends(plan) == ["AB", "AC"]
}

test "with no leg to give back, the limit isn't blamed even if it was reached" {
  map = two_traps.replace("F[pqr]", "F[pq]")
  options = Options { max_backtracks: each(some(5), none) }
  :gave_up(reason, so_far) = explore(map, "pqr", options) else panic("no room meets r")
  expect reason == :nothing_new and rows(so_far).size == 11 and spelled(so_far.actions) == "AB"
  expect dead_ends(so_far) == ["AB", "AC", "A", "DE", "D"]
  expect explore(map, "pqr", Options { max_backtracks: 4 }) is :gave_up(:backtrack_limit, short)
    and rows(short).size == 10
    and spelled(short.actions) == "AB"
}

test "a leg's milestones go back together, and one from the start stays" {
  map = "S[p] > AB; A[pqr]; B[pq] > C; C[pqrs]"
  :found(plan) = explore(map, "pqrs", Options { max_backtracks: 1 }) else panic("expected a plan")
  expect spelled(plan.actions) == "BC" and milestones(plan) == [(0, 0), (1, 1), (2, 2), (3, 2)]
  expect dead_ends(plan) == ["A"]
}

test "a state that meets other goals isn't skipped, though its features are the same" {
  expect explore("S > AB; A[p](x); B[pq](x)", "pq", Options { max_backtracks: 1 }) is :found(plan)
    and spelled(plan.actions) == "B"
}

test "features that hide a difference make it skip a good state" {
  map = "S > AB; A[p](x); B[p](x) > C; C[pq]"
  :gave_up(reason, so_far) =
    explore(map, "pq", Options { max_backtracks: none }) else panic("a plan")
  expect reason == :nothing_new and spelled(so_far.actions) == "A" and dead_ends(so_far) == ["A"]
  expect rows(so_far).last() == (1, 2, 0, 0, 0, 1, 1, 2)
}

test "a search is run again at its own width, and the next goal starts at width 1" {
  map = "S(a) > T; T(b) > U; U(ab) > XY; X[p]; Y[p] > Z; Z[pq]"
  :found(plan) = explore(map, "pq", Options { max_backtracks: 1 }) else panic("expected a plan")
  expect spelled(plan.actions) == "TUYZ"
  expect rows(plan) == [
    (1, 2, 0, 1, 1, 2, 2, 0),
    (2, 3, 0, 2, 0, 2, 3, 0),
    (1, 0, 0, 0, 0, 1, 1, 0),
    (2, 4, 0, 2, 0, 2, 3, 1),
    (1, 1, 0, 0, 0, 1, 1, 0),
  ]
}

test "a limit that made a dead end is blamed in the end" {
  map = "S > AB; A[p]; B[p](a) > T; T(b) > U; U(ab)"
  options = Options { max_backtracks: none }
  expect explore(map, "pq", Options { ..options, max_width: 1 }) is :gave_up(:width_limit, narrow)
    and dead_ends(narrow) == ["A", "B width_limit"]
    and spelled(narrow.actions) == "A"
  expect explore(map, "pq", Options { ..options, max_combinations: 1 })
      is :gave_up(:combination_limit, full)
    and dead_ends(full) == ["A", "B combination_limit"]
    and spelled(full.actions) == "A"
}

test "a full search for a leg is blamed when that leg's search is run again and gets stuck" {
  // From A, width 1 prunes D and is full at H. Width 2 keeps D, so it prunes G and reaches X.
  map = "S > A; A[p]() > BC; B(b) > DE; C(c); D(bc) > F; E(e) > G; F(g) > X; G(g) > H; H(hi); X[pq]"
  options = Options { max_backtracks: none, max_combinations: 5 }
  :gave_up(reason, so_far) = explore(map, "pqr", options) else panic("no room meets r")
  expect dead_ends(so_far) == ["ABDFX", "A combination_limit"] and reason == :combination_limit
  expect so_far.coverage.searches.map(search => search.width) == [1, 1, 2, 1, 2, 1]
}

test "a listed goal that held at the start goes back with the leg that its turn came in" {
  options = Options { max_backtracks: 1, order: :as_listed }
  :found(plan) = explore("S[q] > AB; A[pq]; B[p] > C; C[pqr]", "pqr", options) else panic("no plan")
  expect spelled(plan.actions) == "BC" and milestones(plan) == [(0, 1), (1, 2), (2, 2)]
}

test "a state isn't skipped if it lacks a fact that all the dead ends share" {
  map = "S > ABC; A[p](kx); B[p](ky); C[p](x) > G; G[pq]"
  :found(plan) = explore(map, "pq", Options { max_backtracks: none }) else panic("expected a plan")
  expect spelled(plan.actions) == "CG" and dead_ends(plan) == ["A", "B"]
  expect rows(plan) == [
    (1, 1, 0, 0, 0, 1, 1, 0),
    (1, 0, 0, 0, 0, 2, 2, 0),
    (1, 2, 0, 0, 0, 1, 1, 1),
    (1, 0, 0, 0, 0, 2, 2, 0),
    (1, 3, 0, 0, 0, 1, 1, 2),
    (1, 1, 0, 0, 0, 1, 1, 0),
  ]
}

test "a place where no search can be run is a dead end too" {
  map = "S > AB; A[p](abc) > G; B[p] > G; G[pq]"
  options = Options { max_combinations: 2 }
  expect explore(map, "pq", options) is :gave_up(:combination_limit, so_far)
    and spelled(so_far.actions) == "A"
    and rows(so_far) == [(1, 1, 0, 0, 0, 1, 1, 0)]

  :found(plan) = explore(map, "pq", Options { ..options, max_backtracks: 1 }) else panic("no plan")
  expect spelled(plan.actions) == "BG" and dead_ends(plan) == ["A combination_limit"]
  expect rows(plan)
    == [(1, 1, 0, 0, 0, 1, 1, 0), (1, 2, 0, 0, 0, 1, 1, 1), (1, 1, 0, 0, 0, 1, 1, 0)]
}

test "no dead end is given back twice, and there are no more than were allowed" {
  for seed in 0..3000 {
    Problem { graph, goals, options } = treacherous_problem(u64(seed))
    dead_ends = parts(novelty.plan(graph, 0, goals, options)).1.dead_ends
    if options.max_backtracks is some(limit) { expect dead_ends.size <= limit }
    places =
      dead_ends.map(each => novelty.replay(graph, 0, each.actions) else panic("a refused action"))
    for later, place in places {
      expect not places[..later].any(earlier => model.are_alike(graph, goals, earlier, place))
    }
  }
}

test "more backtracks never give fewer milestones, or change a plan that was found" {
  var gains = 0
  for seed in 0..2000 {
    Problem { graph, goals, options } = treacherous_problem(u64(seed))
    limits: List<Size?> = [0, 1, 2, 3, 5, 8, none]
    outcomes = limits.map(max_backtracks => novelty.plan(graph, 0, goals, Options {
      ..options,
      max_backtracks,
    }))

    for at in 1..outcomes.size {
      (fewer, more) = (outcomes[at - 1], outcomes[at])
      gain = parts(more).1.milestones.size - parts(fewer).1.milestones.size
      expect gain >= 0 and (fewer is not :found(_) or more == fewer)
      if gain > 0 { gains += 1 }
    }
  }

  expect gains >= 100
}

test "if every state has its own feature, backtracking finds a plan whenever there is one" {
  var rescued = 0
  for seed in 0..6000 {
    Problem { graph: blurred, goals, options } = treacherous_problem(u64(seed))
    var graph = copy blurred
    for at, edit place in graph.places { place.features.push(100 + at) }

    unlimited = Options { max_width: options.max_width, order: options.order, max_backtracks: none }
    (reason, actual) = parts(novelty.plan(graph, 0, goals, unlimited))
    has_plan =
      reachable_places(graph).any(at => goals.all(flag => graph.places[at].flags.has(flag)))
    expect reason == if has_plan { none } else { :nothing_new }
    if has_plan and not actual.dead_ends.is_empty() { rescued += 1 }
  }

  expect rescued >= 200
}
