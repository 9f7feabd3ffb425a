import ./novelty { Milestone, Options, Plan, SearchCounts }

// A search's width, steps, refused, kept, pruned, features, combinations and skipped.
type Row = (Int, Int, Int, Int, Int, Int, Int, Int)

fn rows<S: Simulation>(plan: Plan<S>) -> List<Row> { plan.coverage.searches.map(row) }

fn row(counts: SearchCounts) -> Row {
  SearchCounts { width, steps, refused, kept, pruned, features, combinations, skipped } = counts
  (width, steps, refused, kept, pruned, features, combinations, skipped)
}

// Tiles 0 to 3. There's no way back from the exit on tile 0, and the gem is on tile 3.
data Vault {}
data Hero { tile: Int = 1, has_gem: Bool = false }
type VaultFact = tile(Int) | has_gem
type VaultGoal = exit | gem

Vault is Simulation {
  fn actions(self, hero: Hero) -> List<Int> {
    if hero.tile == 0 { [] } else { [1, -1] }
  }

  fn step(self, hero: Hero, by: Int) -> Hero? {
    tile = hero.tile + by
    if tile > 3 { return none }
    Hero { tile, has_gem: hero.has_gem or tile == 3 }
  }

  fn features(self, hero: Hero) -> List<VaultFact> {
    if hero.has_gem { [:tile(hero.tile), :has_gem] } else { [:tile(hero.tile)] }
  }

  fn meets(self, hero: Hero, goal: VaultGoal) -> Bool {
    match goal {
      :exit => hero.tile == 0
      :gem => hero.has_gem
    }
  }
}

fn rob_vault(options: Options) -> Outcome<Vault> {
  novelty.plan(Vault {}, Hero {}, [VaultGoal.exit, VaultGoal.gem], options)
}

test "by default, the hero takes the exit before the gem and is stuck" {
  :gave_up(reason, so_far) = rob_vault(Options {}) else panic("expected no plan")
  expect reason == :nothing_new and so_far.actions == [-1] and so_far.dead_ends.is_empty()
  expect rows(so_far) == [(1, 2, 0, 1, 0, 2, 2, 0), (1, 0, 0, 0, 0, 1, 1, 0)]
}

test "one backtrack gives the exit back, and gets the gem first" {
  options = Options { max_backtracks: each(some(1), none) }
  :found(plan) = rob_vault(options) else panic("expected a plan")
  expect plan.actions == [1, 1, -1, -1, -1]
  expect plan.milestones == [Milestone { goal: 1, after: 2 }, Milestone { goal: 0, after: 5 }]
  expect plan.dead_ends == [DeadEnd { actions: [-1], reason: :nothing_new }]
  expect rows(plan) == [
    (1, 2, 0, 1, 0, 2, 2, 0),
    (1, 0, 0, 0, 0, 1, 1, 0),
    (1, 3, 0, 1, 0, 2, 2, 1),
    (1, 6, 1, 2, 2, 4, 4, 0),
  ]
}

test "steps that were given back count, and running out returns the earliest of the best plans" {
  options = Options { max_backtracks: 1, max_steps: 10 }
  :gave_up(reason, so_far) = rob_vault(options) else panic("expected no plan")
  expect reason == :step_limit and so_far.actions == [-1] and so_far.end == Hero { tile: 0 }
  expect so_far.milestones == [Milestone { goal: 0, after: 1 }]
  expect so_far.coverage.features.size == 5 and so_far.coverage.steps() == 10
}
