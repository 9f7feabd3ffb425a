// Plans tiny problems whose combinations would fill the memory, with the default limit on those.
// limits.tests tries the same problems with small limits.

import novelty { Options, Plan, Simulation }
import ./common/rows { Row, rows }
import ./common/walks { CoinWalk, Collector, KeyWalk, Seeker }

// Lamps 0 to 2, which can be lit but not put out. Each width keeps the states with one more lit.
data Lamps { fixed_facts: Size }

Lamps is Simulation {
  fn actions(self, lit: List<Int>) -> List<Int> { [0, 1, 2].filter(lamp => not lit.has(lamp)) }
  fn step(self, lit: List<Int>, lamp: Int) -> List<Int>? { lit + [lamp] }

  fn features(self, lit: List<Int>) -> List<Int> {
    List.filled_by(@fixed_facts, fact => -1 - fact) + lit
  }

  fn meets(self, lit: List<Int>, goal: Int) -> Bool { lit.has(goal) }
}

fn check_searches<S: Simulation>(plan: Plan<S>, expected: List<Row>) {
  if rows(plan) != expected {
    panic("expected the searches {expected}, but got {rows(plan)}")
  }
}

// The second search gains nothing, so there's no third, whose start has 685 million triples.
fn pass_the_coin() {
  walk = CoinWalk { fixed_facts: 1600 }
  outcome = novelty.plan(walk, Collector {}, [9], Options { max_steps: 1000 })
  :gave_up(:nothing_new, so_far) = outcome else panic("expected nothing new")
  check_searches(so_far, [(1, 10, 2, 4, 4, 1606, 1606, 0), (2, 10, 2, 4, 4, 1606, 1_290_408, 0)])
}

// There's a reason to widen again, but the start alone has too many triples for a third search.
fn light_the_lamps() {
  outcome = novelty.plan(Lamps { fixed_facts: 1600 }, [], [9])
  :gave_up(:combination_limit, so_far) = outcome else panic("expected the limit")
  check_searches(so_far, [(1, 9, 0, 3, 6, 1603, 1603, 0), (2, 12, 0, 6, 6, 1603, 1_285_606, 0)])
}

fn fetch_the_key() {
  :found(plan) = novelty.plan(KeyWalk {}, Seeker {}, [6]) else panic("expected a plan")
  if plan.actions != [-1, -1, -1, 1, 1, 1, 1, 1, 1] { panic("a bad plan: {plan.actions}") }
  check_searches(plan, [
    (1, 9_999_987, 2_499_995, 4_999_993, 2_499_998, 5_000_000, 5_000_000, 0),
    (2, 67, 6, 37, 23, 19, 79, 0),
  ])
}

fn main() {
  pass_the_coin()
  light_the_lamps()
  fetch_the_key()
}
