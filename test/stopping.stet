// Checks that widening stops when it should in searches of a real size, and that finding out is
// limited. Each problem makes the planner tell in a different way. caves.stet has random ones.

import novelty { Options, Outcome, Simulation }

// A walk along a corridor, in a level that has a feature for each of its walls.
data Level { length: Int, walls: Size }

Level is Simulation {
  fn actions(self, _at: Int) -> List<Int> { [1, -1] }

  fn step(self, at: Int, by: Int) -> Int? {
    if 0 <= at + by < @length { at + by } else { none }
  }

  fn features(self, at: Int) -> List<Int> { List.filled_by(@walls, wall => -1 - wall) + [at] }
  fn meets(self, at: Int, goal: Int) -> Bool { at == goal }
}

// Width 1 visits the whole corridor, so the walls' pairs and triples are never worked out.
fn walk_in_vain(level: Level) {
  began = Clock.monotonic()
  outcome = novelty.plan(level, 0, [level.length])
  :gave_up(:nothing_new, so_far) = outcome else panic("expected nothing new")
  Console.print("{level}: gave up in {Clock.monotonic() - began}")

  if so_far.coverage.searches.size != 1 { panic("expected one search") }
}

// A square slope with no way off, and a feature for each tile. A step up or to the left loses the
// coin, so half of the steps lead to a state that's only part of an earlier one. Apart from the
// fixed facts, such a state has just one feature, so that earlier one needn't be looked for.
data Slope { side: Int }

data Skier { x: Int = 0, y: Int = 0, has_coin: Bool = true }

Slope is Simulation {
  fn actions(self, _skier: Skier) -> List<(Int, Int)> { [(1, 0), (0, 1), (-1, 0), (0, -1)] }

  fn step(self, skier: Skier, by: (Int, Int)) -> Skier? {
    (x, y) = (skier.x + by.0, skier.y + by.1)
    if not (0 <= x < @side and 0 <= y < @side) { return none }
    Skier { x, y, has_coin: skier.has_coin and by.0 + by.1 > 0 }
  }

  fn features(self, skier: Skier) -> List<Int> {
    facts: List<Int> = [-1, -2, skier.y * @side + skier.x]
    if skier.has_coin { facts + [-3] } else { facts }
  }

  fn meets(self, _skier: Skier, _goal: Int) -> Bool { false }
}

// A long hall of rooms, each of which has a feature of its own and one of three colors. Each also
// has a door to a closet with all three, which are only together at the start. So the lookahead is
// asked about half a million closets, and has to find the start at once each time, though it's the
// oldest state of all, and a third of the rooms share each color.
data Hall { length: Int }

Hall is Simulation {
  fn actions(self, at: Int) -> List<Int> {
    if at < 0 or at == @length { [] } else { [at + 1, -1] }
  }

  fn step(self, _at: Int, to: Int) -> Int? { to }

  fn features(self, at: Int) -> List<Int> {
    if at > 0 { [at, -1 - at % 3] } else { [at, -1, -2, -3] }
  }

  fn meets(self, _at: Int, _goal: Int) -> Bool { false }
}

// A long gallery of rooms, each of which has a feature of its own and one for each of ten digits of
// its number in base 4. Each also has a door to a closet with the digits of the room half as far
// in. So each closet is part of just one room, far back, and many others share each digit.
data Gallery { length: Int }

Gallery is Simulation {
  fn actions(self, at: Int) -> List<Int> {
    if at < 0 or at == @length { [] } else { [at + 1, -1 - at / 2] }
  }

  fn step(self, _at: Int, to: Int) -> Int? { to }

  fn features(self, at: Int) -> List<Int> {
    room = if at < 0 { -1 - at } else { at }
    digits = List.filled_by(10, place => -1 - 4 * place - (room >> (2 * place)) % 4)
    if at < 0 { digits } else { digits + [at] }
  }

  fn meets(self, _at: Int, _goal: Int) -> Bool { false }
}

// Checks how many states each search keeps, on the way to a goal that's never met.
fn widen_in_vain<S: Simulation>(
  name: Str,
  outcome: fn() -> Outcome<S>,
  expected: List<Int>,
  expected_reason: novelty.Reason = :nothing_new,
) {
  began = Clock.monotonic()
  :gave_up(reason, so_far) = outcome() else panic("the goal is never met")
  kept = so_far.coverage.searches.map(search => Int(search.kept))
  Console.print("{name}: {reason.name} after keeping {kept} in {Clock.monotonic() - began}")

  if reason != expected_reason or kept != expected {
    panic("expected {expected_reason.name} after {expected}")
  }
}

fn main() {
  walk_in_vain(Level { length: 1000, walls: 900 })
  slope = Slope { side: 700 }
  widen_in_vain("{slope}", () => novelty.plan(slope, Skier {}, [0]), [489_999, 489_999])
  hall = Hall { length: 500_000 }
  widen_in_vain("{hall}", () => novelty.plan(hall, 0, [0]), [500_000, 500_000])

  // Finding the room for each closet takes about as long as the search, so it waits for the end.
  short = Gallery { length: 3000 }
  widen_in_vain("{short}", () => novelty.plan(short, 0, [0]), [3000, 3000])

  // Here it would take far longer, so the planner isn't sure, and advises a wider search.
  long = Gallery { length: 500_000 }
  options = Options { max_width: 2, max_combinations: none }
  widen_in_vain(
    "{long}",
    () => novelty.plan(long, 0, [0], options),
    [500_000, 500_000],
    :width_limit,
  )
}
