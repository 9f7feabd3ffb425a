// Two walks along a line of tiles, whose searches are small but can need many combinations.

import novelty { Simulation }

// Tiles 0 to 4, with a coin on tile 2 that vanishes when the hero steps there.
pub data CoinWalk { fixed_facts: Size }

pub data Collector { tile: Int = 0, is_coin_there: Bool = true }

pub type CoinFact = tile(Int) | coin | fixed(Int)

pub CoinWalk is Simulation {
  fn actions(self, _hero: Collector) -> List<Int> { [1, -1] }

  fn step(self, hero: Collector, by: Int) -> Collector? {
    tile = hero.tile + by
    if not (0 <= tile <= 4) { return none }
    Collector { tile, is_coin_there: hero.is_coin_there and tile != 2 }
  }

  fn features(self, hero: Collector) -> List<CoinFact> {
    var facts = List.filled_by(@fixed_facts, fact => CoinFact.fixed(fact))
    facts.push(:tile(hero.tile))
    if hero.is_coin_there { facts.push(:coin) }
    facts
  }

  fn meets(self, hero: Collector, goal: Int) -> Bool { hero.tile == goal }
}

// Tiles 0 to 6, with a key on tile 0. The turn is a feature, so width 1 never gets stuck.
pub data KeyWalk {}

pub data Seeker { tile: Int = 3, has_key: Bool = false, turn: Int = 0 }

pub type KeyFact = tile(Int) | has_key(Bool) | turn(Int)

pub KeyWalk is Simulation {
  fn actions(self, _hero: Seeker) -> List<Int> { [1, -1] }

  fn step(self, hero: Seeker, by: Int) -> Seeker? {
    tile = hero.tile + by
    if not (0 <= tile <= 6) { return none }
    Seeker { tile, has_key: hero.has_key or tile == 0, turn: hero.turn + 1 }
  }

  fn features(self, hero: Seeker) -> List<KeyFact> {
    [:tile(hero.tile), :has_key(hero.has_key), :turn(hero.turn)]
  }

  fn meets(self, hero: Seeker, goal: Int) -> Bool { hero.has_key and hero.tile == goal }
}
