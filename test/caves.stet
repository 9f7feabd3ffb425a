// Checks that widening stops as soon as it should, in caves that have a coin and shortcuts.

import novelty { Options, SearchCounts, Simulation }

data Tile { x: Int, y: Int }

// An open square, with the hero on (0, 0) and a coin on (1, 0) that vanishes when he steps there.
// From anywhere, he can go back to the entrance.
data Cave { side: Int, fixed_facts: Size, entrance: Tile }

data Hero { at: Tile = Tile { x: 0, y: 0 }, is_coin_there: Bool = true }
type Fact = fixed(Int) | x(Int) | y(Int) | coin

Cave is Simulation {
  fn actions(self, hero: Hero) -> List<Tile> {
    Tile { x, y } = hero.at
    [
      Tile { x: x + 1, y },
      Tile { x, y: y + 1 },
      Tile { x: x - 1, y },
      Tile { x, y: y - 1 },
      @entrance,
    ]
  }

  fn step(self, hero: Hero, to: Tile) -> Hero? {
    if not (0 <= to.x < @side and 0 <= to.y < @side) { return none }
    Hero { at: to, is_coin_there: hero.is_coin_there and to != Tile { x: 1, y: 0 } }
  }

  fn features(self, hero: Hero) -> List<Fact> {
    facts = List.filled_by(@fixed_facts, fact => Fact.fixed(fact)) + [:x(hero.at.x), :y(hero.at.y)]
    if hero.is_coin_there { facts + [:coin] } else { facts }
  }

  fn meets(self, _hero: Hero, _goal: Int) -> Bool { false }
}

// A search's width, steps, refused, kept, pruned, features, combinations and skipped.
type Row = (Int, Int, Int, Int, Int, Int, Int, Int)

fn row(counts: SearchCounts) -> Row {
  SearchCounts { width, steps, refused, kept, pruned, features, combinations, skipped } = counts
  (width, steps, refused, kept, pruned, features, combinations, skipped)
}

fn explore<S: Simulation>(
  simulation: S,
  start: S.State,
  goals: [S.Goal],
  max_width: novelty.Width,
) -> (novelty.Reason, List<Row>) {
  outcome = novelty.plan(simulation, start, goals, Options { max_width })
  :gave_up(reason, so_far) = outcome else panic("the goal is never met")
  (reason, so_far.coverage.searches.map(row))
}

fn go_back_to_the_start() {
  cave = Cave { side: 50, fixed_facts: 20, entrance: Tile { x: 0, y: 0 } }
  searches: List<Row> = [
    (1, 495, 102, 98, 295, 121, 121, 0),
    (2, 12_745, 201, 2548, 9996, 121, 4931, 0),
    (3, 24_745, 347, 4948, 19_450, 121, 79_760, 0),
    (4, 24_745, 347, 4948, 19_450, 121, 743_725, 0),
  ]

  for max_width in [3, 4, 6, 8] {
    (reason, rows) = explore(cave, Hero {}, [0], max_width)
    expected: novelty.Reason = if max_width == 3 { :width_limit } else { :nothing_new }
    if reason != expected or rows != searches.first_items(max_width) {
      panic("up to width {max_width}, got {reason.name} after {rows}")
    }
  }
}

fn go_back_to_another_tile() {
  cave = Cave { side: 50, fixed_facts: 20, entrance: Tile { x: 0, y: 1 } }
  (reason, rows) = explore(cave, Hero {}, [0], 6)
  if reason != :nothing_new or rows.size != 4 { panic("got {reason.name} after {rows}") }
}

fn main() {
  go_back_to_the_start()
  go_back_to_another_tile()
}
