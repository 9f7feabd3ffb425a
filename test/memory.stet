// Checks that facts which are true in every state don't cost memory again for each state.

import novelty { Options, SearchCounts, Simulation }
import random
import unix

const fixed_facts = 1600

pub type Fact = tile(Int) | turn(Int) | fixed(Int) | passing(Int)

// Tiles 0 to 6, with no way back from tile 0. The turn is a feature, so width 1 never gets stuck.
pub data Corridor {}
pub data Walker { tile: Int = 3, turn: Int = 0 }

pub Corridor is Simulation {
  fn actions(self, hero: Walker) -> List<Int> {
    if hero.tile == 0 { [] } else { [1, -1] }
  }

  fn step(self, hero: Walker, by: Int) -> Walker? {
    if hero.tile + by > 6 { none } else { Walker { tile: hero.tile + by, turn: hero.turn + 1 } }
  }

  fn features(self, hero: Walker) -> List<Fact> {
    var facts: List<Fact> = [:tile(hero.tile), :turn(hero.turn)]
    for fact in 0..fixed_facts { facts.push(:fixed(fact)) }
    facts
  }

  fn meets(self, _hero: Walker, _goal: Int) -> Bool { false }
}

// A state is just a turn. Each fixed fact is listed beside one that's only true for the first few
// turns, so the start doesn't show which facts are the fixed ones.
data Story { length: Int, lifetimes: List<Int> }

Story is Simulation {
  fn actions(self, turn: Int) -> List<Int> {
    if turn < @length { [turn + 1] } else { [] }
  }

  fn step(self, _turn: Int, next: Int) -> Int? { next }

  fn features(self, turn: Int) -> List<Fact> {
    var facts: List<Fact> = [:turn(turn)]
    for fact, lifetime in @lifetimes {
      facts.push(:fixed(fact))
      if turn < lifetime { facts.push(:passing(fact)) }
    }

    facts
  }

  fn meets(self, _turn: Int, _goal: Int) -> Bool { false }
}

// Rooms that are numbered from 1, each of which leads to two more. A goal is a least number.
data Forks { rooms: Int }

Forks is Simulation {
  fn actions(self, room: Int) -> List<Int> { [2 * room, 2 * room + 1].filter(to => to <= @rooms) }
  fn step(self, _room: Int, to: Int) -> Int? { to }

  fn features(self, room: Int) -> List<Fact> {
    List.filled_by(fixed_facts, fact => Fact.fixed(fact)) + [:tile(room)]
  }

  fn meets(self, room: Int, least: Int) -> Bool { room >= least }
}

// The peak is that of the whole process, so it takes in the problems before this one.
pub fn check_memory(name: Str, megabytes: Int = 100) {
  :ok(_, _, peak) = Process.resource_usage() else panic("can't read the peak memory")
  Console.print("{name}: {peak / 1_000_000} MB")
  if peak > megabytes * 1_000_000 { panic("expected under {megabytes} MB") }
}

fn walk_the_corridor() {
  outcome = novelty.plan(Corridor {}, Walker {}, [0], Options { max_combinations: 100_000 })
  :gave_up(:combination_limit, so_far) = outcome else panic("expected the limit")
  expected = SearchCounts {
    width: 1,
    steps: 196_789,
    refused: 49_195,
    kept: 98_395,
    pruned: 49_198,
    features: 100_000,
    combinations: 100_000,
  }

  if so_far.coverage.searches != [expected] { panic("got {so_far.coverage.searches}") }
  check_memory("the corridor")
}

fn tell_a_story(longest_lifetime: Int) {
  var rng = random.new(u64(longest_lifetime))
  lifetimes = List.filled_by(fixed_facts, _ => 1 + rng.below(longest_lifetime))
  outcome = novelty.plan(Story { length: 30_000, lifetimes }, 0, [0])
  :gave_up(:nothing_new, so_far) = outcome else panic("expected nothing new")
  [search] = so_far.coverage.searches else panic("expected one search")
  if search.kept != 30_000 or search.features != 30_001 + 2 * fixed_facts { panic("got {search}") }
  check_memory("facts that last for up to {longest_lifetime} turns")
}

fn back_out_of_every_room() {
  forks = Forks { rooms: 32_767 }
  goals = List.filled_by(16, level => 1 << level)
  outcome = novelty.plan(forks, 1, goals, Options { max_backtracks: none })
  :gave_up(:nothing_new, so_far) = outcome else panic("expected nothing new")
  if so_far.dead_ends.size != forks.rooms - 1 { panic("got {so_far.dead_ends.size} dead ends") }
  check_memory("dead ends")
}

fn main() {
  walk_the_corridor()
  for longest_lifetime in [1, 30, 3000] { tell_a_story(longest_lifetime) }
  back_out_of_every_room()
}
