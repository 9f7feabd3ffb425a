// Runs searches of a real size, and checks their counts against what arithmetic says they have to
// be.

import novelty { Options, Outcome, Simulation }
import ./common/dials { DialGoal, Dials }

fn choose(n: Int, k: Int) -> Int {
  var ways = 1
  for taken in 0..k { ways = ways * (n - taken) / (taken + 1) }
  ways
}

// With no goal to stop it, a search keeps just the settings that have up to `width` dials off 0.
fn exhaust(count: Size, top: Int, width: novelty.Width) {
  began = Clock.monotonic()
  goals = [DialGoal.setting(List.filled(count, top + 1))]
  start = List.filled(count, 0)
  outcome = novelty.plan(Dials { top }, start, goals, Options { max_width: width })
  :gave_up(_, so_far) = outcome else panic("the goal is never met")
  last = so_far.coverage.searches[width - 1]
  Console.print("{count} dials up to {top}: {last} in {Clock.monotonic() - began}")

  var kept = 0, combinations = 0
  for size in 1..=width {
    kept += choose(count, size) * top.pow(size)
    combinations += choose(count, size) * (top + 1).pow(size)
  }

  if last.kept != kept { panic("expected {kept} kept states") }
  if last.combinations != combinations { panic("expected {combinations} combinations") }
}

fn turn_all(count: Size, top: Int) {
  began = Clock.monotonic()
  dials = Dials { top }
  start = List.filled(count, 0)
  goals = List.filled_by(count, at => DialGoal.at_top(at))
  :found(plan) = novelty.plan(dials, start, goals) else panic("expected a plan")
  Console.print("{count} goals: {plan.actions.size} actions in {Clock.monotonic() - began}")

  if plan.actions.size != count * top { panic("expected {count * top} actions") }
  if novelty.replay(dials, start, plan.actions) != List.filled(count, top) { panic("a bad plan") }
}

// A walk along a corridor, in a level that has a feature for each of its walls.
data Level { length: Int, walls: Size }

Level is Simulation {
  fn actions(self, _at: Int) -> List<Int> { [1, -1] }

  fn step(self, at: Int, by: Int) -> Int? {
    if 0 <= at + by < @length { at + by } else { none }
  }

  fn features(self, at: Int) -> List<Int> { List.filled_by(@walls, wall => -1 - wall) + [at] }
  fn meets(self, at: Int, goal: Int) -> Bool { at == goal }
}

// Width 1 visits the whole corridor, so the walls' pairs and triples are never worked out.
fn walk_in_vain(level: Level) {
  began = Clock.monotonic()
  outcome = novelty.plan(level, 0, [level.length])
  :gave_up(:nothing_new, so_far) = outcome else panic("expected nothing new")
  Console.print("{level}: gave up in {Clock.monotonic() - began}")

  if so_far.coverage.searches.size != 1 { panic("expected one search") }
}

// A square cave with no way out, and a feature for each tile. A step up or to the left loses the
// coin, so half of the steps lead to a state that's only part of an earlier one.
data Cave { side: Int }
data Caver { x: Int = 0, y: Int = 0, has_coin: Bool = true }

Cave is Simulation {
  fn actions(self, _caver: Caver) -> List<(Int, Int)> { [(1, 0), (0, 1), (-1, 0), (0, -1)] }

  fn step(self, caver: Caver, by: (Int, Int)) -> Caver? {
    (x, y) = (caver.x + by.0, caver.y + by.1)
    if not (0 <= x < @side and 0 <= y < @side) { return none }
    Caver { x, y, has_coin: caver.has_coin and by.0 + by.1 > 0 }
  }

  fn features(self, caver: Caver) -> List<Int> {
    facts: List<Int> = [-1, -2, caver.y * @side + caver.x]
    if caver.has_coin { facts + [-3] } else { facts }
  }

  fn meets(self, _caver: Caver, _goal: Int) -> Bool { false }
}

// A long hall of rooms, each of which has a feature of its own and one of three colors. Each also
// has a door to a closet with all three, which are only together at the start.
data Hall { length: Int }

Hall is Simulation {
  fn actions(self, at: Int) -> List<Int> {
    if at < 0 or at == @length { [] } else { [at + 1, -1] }
  }

  fn step(self, _at: Int, to: Int) -> Int? { to }

  fn features(self, at: Int) -> List<Int> {
    if at > 0 { [at, -1 - at % 3] } else { [at, -1, -2, -3] }
  }

  fn meets(self, _at: Int, _goal: Int) -> Bool { false }
}

// A long gallery of rooms, each of which has a feature of its own and one for each of ten digits of
// its number in base 4. Each also has a door to a closet with the digits of the room half as far
// in.
data Gallery { length: Int }

Gallery is Simulation {
  fn actions(self, at: Int) -> List<Int> {
    if at < 0 or at == @length { [] } else { [at + 1, -1 - at / 2] }
  }

  fn step(self, _at: Int, to: Int) -> Int? { to }

  fn features(self, at: Int) -> List<Int> {
    room = if at < 0 { -1 - at } else { at }
    digits = List.filled_by(10, place => -1 - 4 * place - (room >> (2 * place)) % 4)
    if at < 0 { digits } else { digits + [at] }
  }

  fn meets(self, _at: Int, _goal: Int) -> Bool { false }
}

// Checks how many states each search keeps, on the way to a goal that's never met.
fn widen_in_vain<S: Simulation>(
  name: Str,
  outcome: fn() -> Outcome<S>,
  expected: List<Int>,
  expected_reason: novelty.Reason = :nothing_new,
) {
  began = Clock.monotonic()
  :gave_up(reason, so_far) = outcome() else panic("the goal is never met")
  kept = so_far.coverage.searches.map(search => Int(search.kept))
  Console.print("{name}: {reason.name} after keeping {kept} in {Clock.monotonic() - began}")

  if reason != expected_reason or kept != expected {
    panic("expected {expected_reason.name} after {expected}")
  }
}

fn main() {
  exhaust(100, 50, 1)
  exhaust(40, 6, 2)
  exhaust(20, 3, 3)
  turn_all(1, 1_000_000)
  turn_all(100, 2)
  walk_in_vain(Level { length: 1000, walls: 900 })
  cave = Cave { side: 700 }
  widen_in_vain("{cave}", () => novelty.plan(cave, Caver {}, [0]), [489_999, 489_999])
  hall = Hall { length: 500_000 }
  widen_in_vain("{hall}", () => novelty.plan(hall, 0, [0]), [500_000, 500_000])

  // Finding the room for each closet takes about as long as the search, so it waits for the
  // end.
  short = Gallery { length: 3000 }
  widen_in_vain("{short}", () => novelty.plan(short, 0, [0]), [3000, 3000])

  // Here it would take far longer, so the planner isn't sure, and advises a wider search.
  long = Gallery { length: 500_000 }
  options = Options { max_width: 2, max_combinations: none }
  widen_in_vain(
    "{long}",
    () => novelty.plan(long, 0, [0], options),
    [500_000, 500_000],
    :width_limit,
  )
}
