// Checks that facts which are true in every state don't cost memory again for each state.

import novelty { Options, SearchCounts, Simulation }
import unix

const fixed_facts = 1600

type Fact = tile(Int) | turn(Int) | fixed(Int)

// Tiles 0 to 6, with no way back from tile 0. The turn is a feature, so width 1 never gets stuck.
data Corridor {}
data Walker { tile: Int = 3, turn: Int = 0 }

Corridor is Simulation {
  fn actions(self, hero: Walker) -> List<Int> {
    if hero.tile == 0 { [] } else { [1, -1] }
  }

  fn step(self, hero: Walker, by: Int) -> Walker? {
    if hero.tile + by > 6 { none } else { Walker { tile: hero.tile + by, turn: hero.turn + 1 } }
  }

  fn features(self, hero: Walker) -> List<Fact> {
    var facts: List<Fact> = [:tile(hero.tile), :turn(hero.turn)]
    for fact in 0..fixed_facts { facts.push(:fixed(fact)) }
    facts
  }

  fn meets(self, _hero: Walker, _goal: Int) -> Bool { false }
}

// The peak is that of the whole process, so it takes in the problems before this one.
fn check_memory(name: Str) {
  :ok(_, _, peak) = Process.resource_usage() else panic("can't read the peak memory")
  Console.print("{name}: {peak / 1_000_000} MB")
  if peak > 100_000_000 { panic("expected under 100 MB") }
}

fn walk_the_corridor() {
  outcome = novelty.plan(Corridor {}, Walker {}, [0], Options { max_combinations: 100_000 })
  :gave_up(:combination_limit, so_far) = outcome else panic("expected the limit")
  expected = SearchCounts {
    width: 1,
    steps: 196_789,
    refused: 49_195,
    kept: 98_395,
    pruned: 49_198,
    features: 100_000,
    combinations: 100_000,
  }

  if so_far.coverage.searches != [expected] { panic("got {so_far.coverage.searches}") }
  check_memory("the corridor")
}

fn main() { walk_the_corridor() }
