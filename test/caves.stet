// Checks that widening stops as soon as it should, in caves that have a coin and shortcuts.

import novelty { Options, Simulation }
import random
import ./common/rows { Row, rows }

data Tile { x: Int, y: Int }

// An open square, with the hero on (0, 0) and a coin on (1, 0) that vanishes when he steps there.
// From anywhere, he can go back to the entrance.
data Cave { side: Int, fixed_facts: Size, entrance: Tile }

data Hero { at: Tile = Tile { x: 0, y: 0 }, is_coin_there: Bool = true }
type Fact = fixed(Int) | x(Int) | y(Int) | coin

Cave is Simulation {
  fn actions(self, hero: Hero) -> List<Tile> {
    Tile { x, y } = hero.at
    [
      Tile { x: x + 1, y },
      Tile { x, y: y + 1 },
      Tile { x: x - 1, y },
      Tile { x, y: y - 1 },
      @entrance,
    ]
  }

  fn step(self, hero: Hero, to: Tile) -> Hero? {
    if not (0 <= to.x < @side and 0 <= to.y < @side) { return none }
    Hero { at: to, is_coin_there: hero.is_coin_there and to != Tile { x: 1, y: 0 } }
  }

  fn features(self, hero: Hero) -> List<Fact> {
    facts = List.filled_by(@fixed_facts, fact => Fact.fixed(fact)) + [:x(hero.at.x), :y(hero.at.y)]
    if hero.is_coin_there { facts + [:coin] } else { facts }
  }

  fn meets(self, _hero: Hero, _goal: Int) -> Bool { false }
}

// A cave with more in it. Each feature is a number below 128.
data Warren {
  side: Int,
  coins: List<Tile>,
  shortcuts: List<Shortcut>,
  lamps: Size,  // These are facts that are true everywhere but on the dark tile.
  dark: Tile,
}

data Shortcut { way: Way, drops_coins: Bool }
type Way = to(Tile) | to_column(Int) | halfway_back | mirrored
data Rabbit { at: Tile = Tile { x: 0, y: 0 }, coins_left: List<Bool> }

Warren is Simulation {
  fn actions(self, rabbit: Rabbit) -> List<(Tile, Bool)> {
    Tile { x, y } = rabbit.at
    steps = [(1, 0), (0, 1), (-1, 0), (0, -1)].map(by => (Tile { x: x + by.0, y: y + by.1 }, false))
    steps + @shortcuts.map(shortcut => {
      to = match shortcut.way {
        :to(tile) => tile
        :to_column(column) => Tile { x: column, y }
        :halfway_back => Tile { x: x / 2, y: y / 2 }
        :mirrored => Tile { x: y, y: x }
      }

      (to, shortcut.drops_coins)
    })
  }

  fn step(self, rabbit: Rabbit, move: (Tile, Bool)) -> Rabbit? {
    (to, drops_coins) = move
    if not (0 <= to.x < @side and 0 <= to.y < @side) { return none }
    Rabbit {
      at: to,
      coins_left: List.filled_by(@coins.size, coin => {
        rabbit.coins_left[coin] and @coins[coin] != to and not drops_coins
      }),
    }
  }

  fn features(self, rabbit: Rabbit) -> List<Int> {
    var features: List<Int> = [rabbit.at.x, 50 + rabbit.at.y]
    for coin, is_left in rabbit.coins_left {
      if is_left { features.push(100 + coin) }
    }

    if rabbit.at != @dark { features.append(List.filled_by(@lamps, lamp => 110 + lamp)) }
    features
  }

  fn meets(self, rabbit: Rabbit, column: Int) -> Bool { rabbit.at.x == column }
}

fn random_warren(seed: u64) -> Warren {
  var rng = random.new(seed)
  side = 20 + rng.below(31)
  coins = List.filled_by(1 + rng.below(2), _ => random_tile(edit rng, 4))
  shortcuts = List.filled_by(1 + rng.below(3), _ => {
    ways: List<Way> = [
      :to(random_tile(edit rng, 4)),
      :to_column(rng.below(4)),
      :halfway_back,
      :mirrored,
    ]
    Shortcut { way: ways[rng.below(4)], drops_coins: rng.below(2) == 0 }
  })

  Warren { side, coins, shortcuts, lamps: rng.below(6), dark: random_tile(edit rng, side) }
}

fn random_tile(edit rng: random.Rng, side: Int) -> Tile {
  Tile { x: rng.below(side), y: rng.below(side) }
}

// How many states a search keeps if its width has no limit. It compares each with all of them.
fn kept_at_any_width(warren: Warren, start: Rabbit) -> Int {
  var states: List<Rabbit> = [start], kept: List<i128> = [bits_of(warren.features(start))], at = 0
  while at < states.size {
    for move in warren.actions(states[at]) {
      next = warren.step(states[at], move) else continue
      bits = bits_of(warren.features(next))
      if kept.all(other => (other & bits) != bits) {
        states.push(next)
        kept.push(bits)
      }
    }

    at += 1
  }

  states.size - 1
}

fn bits_of(features: [Int]) -> i128 { features.sum(feature => i128(1) << feature) }

fn search_in_vain<S: Simulation>(
  simulation: S,
  start: S.State,
  goals: [S.Goal],
  max_width: novelty.Width,
) -> (novelty.Reason, List<Row>) {
  outcome = novelty.plan(simulation, start, goals, Options { max_width })
  :gave_up(reason, so_far) = outcome else panic("the goal is never met")
  (reason, rows(so_far))
}

fn go_back_to_the_start() {
  cave = Cave { side: 50, fixed_facts: 20, entrance: Tile { x: 0, y: 0 } }
  all_searches: List<Row> = [
    (1, 495, 102, 98, 295, 121, 121, 0),
    (2, 12_745, 201, 2548, 9996, 121, 4931, 0),
    (3, 24_745, 347, 4948, 19_450, 121, 79_760, 0),
    (4, 24_745, 347, 4948, 19_450, 121, 743_725, 0),
  ]

  for max_width in [3, 4, 6, 8] {
    (reason, searches) = search_in_vain(cave, Hero {}, [0], max_width)
    expected: novelty.Reason = if max_width == 3 { :width_limit } else { :nothing_new }
    if reason != expected or searches != all_searches.first_items(max_width) {
      panic("up to width {max_width}, got {reason.name} after {searches}")
    }
  }
}

fn go_back_to_another_tile() {
  cave = Cave { side: 50, fixed_facts: 20, entrance: Tile { x: 0, y: 1 } }
  (reason, searches) = search_in_vain(cave, Hero {}, [0], 6)
  if reason != :nothing_new or searches.size != 4 { panic("got {reason.name} after {searches}") }
}

// The last search has to keep what any wider one would, and be no more than one past the first that
// does.
fn stop_in_any_warren() {
  var with_no_gain = 0
  for seed in 0..100 {
    warren = random_warren(u64(seed))
    start = Rabbit { coins_left: List.filled(warren.coins.size, true) }
    (reason, searches) = search_in_vain(warren, start, [-1], 20)
    kept = searches.map(each => each.3)
    most = kept_at_any_width(warren, start)
    times = kept.count(count => count == most)
    if reason != :nothing_new or kept.last() != most or times > 2 {
      Log.line("seed {seed} gave {reason.name} after keeping {kept}")
      panic("expected it to stop once a wider search would keep nothing more")
    }

    if times == 2 { with_no_gain += 1 }
  }

  if with_no_gain < 50 { panic("too few warrens had a search that gained nothing") }
}

fn main() {
  stop_in_any_warren()
  go_back_to_the_start()
  go_back_to_another_tile()
}
