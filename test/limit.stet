// Plans tiny problems whose combinations would fill the memory, with the default limit on those.
// limit.tests tries the same problems with small limits.

import novelty { Options, Plan, Simulation }
import ./common/rows { Row, rows }

// Tiles 0 to 4, with a coin on tile 2 that vanishes when the hero steps there.
data Corridor { fixed_facts: Size }
data Walker { tile: Int = 0, is_coin_there: Bool = true }
type CorridorFact = tile(Int) | coin | fixed(Int)

Corridor is Simulation {
  fn actions(self, _hero: Walker) -> List<Int> { [1, -1] }

  fn step(self, hero: Walker, by: Int) -> Walker? {
    tile = hero.tile + by
    if not (0 <= tile <= 4) { return none }
    Walker { tile, is_coin_there: hero.is_coin_there and tile != 2 }
  }

  fn features(self, hero: Walker) -> List<CorridorFact> {
    var facts = List.filled_by(@fixed_facts, fact => CorridorFact.fixed(fact))
    facts.push(:tile(hero.tile))
    if hero.is_coin_there { facts.push(:coin) }
    facts
  }

  fn meets(self, hero: Walker, goal: Int) -> Bool { hero.tile == goal }
}

// Lamps 0 to 2, which can be lit but not put out. Each width keeps the states with one more lit.
data Lamps { fixed_facts: Size }

Lamps is Simulation {
  fn actions(self, lit: List<Int>) -> List<Int> { [0, 1, 2].filter(lamp => not lit.has(lamp)) }
  fn step(self, lit: List<Int>, lamp: Int) -> List<Int>? { lit + [lamp] }

  fn features(self, lit: List<Int>) -> List<Int> {
    List.filled_by(@fixed_facts, fact => -1 - fact) + lit
  }

  fn meets(self, lit: List<Int>, goal: Int) -> Bool { lit.has(goal) }
}

// Tiles 0 to 6, with a key on tile 0. The turn is a feature, so width 1 never gets stuck.
data KeyWalk {}
data Seeker { tile: Int = 3, has_key: Bool = false, turn: Int = 0 }
type KeyFact = tile(Int) | has_key(Bool) | turn(Int)

KeyWalk is Simulation {
  fn actions(self, _hero: Seeker) -> List<Int> { [1, -1] }

  fn step(self, hero: Seeker, by: Int) -> Seeker? {
    tile = hero.tile + by
    if not (0 <= tile <= 6) { return none }
    Seeker { tile, has_key: hero.has_key or tile == 0, turn: hero.turn + 1 }
  }

  fn features(self, hero: Seeker) -> List<KeyFact> {
    [:tile(hero.tile), :has_key(hero.has_key), :turn(hero.turn)]
  }

  fn meets(self, hero: Seeker, goal: Int) -> Bool { hero.has_key and hero.tile == goal }
}

fn check_searches<S: Simulation>(plan: Plan<S>, expected: List<Row>) {
  if rows(plan) != expected {
    panic("expected the searches {expected}, but got {rows(plan)}")
  }
}

// The second search gains nothing, so there's no third, whose start has 685 million triples.
fn walk_the_corridor() {
  corridor = Corridor { fixed_facts: 1600 }
  outcome = novelty.plan(corridor, Walker {}, [9], Options { max_steps: 1000 })
  :gave_up(:nothing_new, so_far) = outcome else panic("expected nothing new")
  check_searches(so_far, [(1, 10, 2, 4, 4, 1606, 1606, 0), (2, 10, 2, 4, 4, 1606, 1_290_408, 0)])
}

// There's a reason to widen again, but the start alone has too many triples for a third search.
fn light_the_lamps() {
  outcome = novelty.plan(Lamps { fixed_facts: 1600 }, [], [9])
  :gave_up(:combination_limit, so_far) = outcome else panic("expected the limit")
  check_searches(so_far, [(1, 9, 0, 3, 6, 1603, 1603, 0), (2, 12, 0, 6, 6, 1603, 1_285_606, 0)])
}

fn fetch_the_key() {
  :found(plan) = novelty.plan(KeyWalk {}, Seeker {}, [6]) else panic("expected a plan")
  if plan.actions != [-1, -1, -1, 1, 1, 1, 1, 1, 1] { panic("a bad plan: {plan.actions}") }
  check_searches(plan, [
    (1, 9_999_987, 2_499_995, 4_999_993, 2_499_998, 5_000_000, 5_000_000, 0),
    (2, 67, 6, 37, 23, 19, 79, 0),
  ])
}

fn main() {
  walk_the_corridor()
  light_the_lamps()
  fetch_the_key()
}
