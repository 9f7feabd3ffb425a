// Runs searches of a real size, and checks their counts against what arithmetic says they have to
// be.

import novelty { Options, Simulation }

// Dials that each turn up from 0 to `top`. A goal is one dial at the top, or else is never met.
data Dials { top: u32 }

Dials is Simulation {
  fn actions(self, dials: List<u32>) -> List<Int> { List.filled_by(dials.size, at => at) }

  fn step(self, dials: List<u32>, at: Int) -> List<u32>? {
    if dials[at] == @top { return none }
    var next = copy dials
    next[at] += 1
    next
  }

  fn features(self, dials: List<u32>) -> List<(u32, u32)> {
    List.filled_by(dials.size, at => (u32(at), dials[at]))
  }

  fn meets(self, dials: List<u32>, goal: Int?) -> Bool { goal is some(at) and dials[at] == @top }
}

fn choose(n: Int, k: Int) -> Int {
  var ways = 1
  for taken in 0..k { ways = ways * (n - taken) / (taken + 1) }
  ways
}

// With no goal to stop it, a search keeps just the settings that have up to `width` dials off 0.
fn exhaust(count: Size, top: u32, width: novelty.Width) {
  began = Clock.monotonic()
  goals: List<Int?> = [none]
  start = List.filled(count, u32(0))
  outcome = novelty.plan(Dials { top }, start, goals, Options { max_width: width })
  :gave_up(_, so_far) = outcome else panic("the goal is never met")
  last = so_far.coverage.searches[width - 1]
  Console.print("{count} dials up to {top}: {last} in {Clock.monotonic() - began}")

  var kept = 0, combinations = 0
  for size in 1..=width {
    kept += choose(count, size) * Int(top).pow(size)
    combinations += choose(count, size) * Int(top + 1).pow(size)
  }

  if last.kept != kept { panic("expected {kept} kept states") }
  if last.combinations != combinations { panic("expected {combinations} combinations") }
}

fn turn_all(count: Size, top: u32) {
  began = Clock.monotonic()
  dials = Dials { top }
  start = List.filled(count, u32(0))
  goals = List.filled_by(count, at => some(Int(at)))
  :found(plan) = novelty.plan(dials, start, goals) else panic("expected a plan")
  Console.print("{count} goals: {plan.actions.size} actions in {Clock.monotonic() - began}")

  if plan.actions.size != count * top { panic("expected {count * top} actions") }
  if novelty.replay(dials, start, plan.actions) != List.filled(count, top) { panic("a bad plan") }
}

// A walk along a corridor, in a level that has a feature for each of its walls.
data Level { length: Int, walls: Size }

Level is Simulation {
  fn actions(self, _at: Int) -> List<Int> { [1, -1] }

  fn step(self, at: Int, by: Int) -> Int? {
    if 0 <= at + by < @length { at + by } else { none }
  }

  fn features(self, at: Int) -> List<Int> { List.filled_by(@walls, wall => -1 - wall) + [at] }
  fn meets(self, at: Int, goal: Int) -> Bool { at == goal }
}

// Width 1 visits the whole corridor, so the walls' pairs and triples are never worked out.
fn walk_in_vain(level: Level) {
  began = Clock.monotonic()
  outcome = novelty.plan(level, 0, [level.length])
  :gave_up(:nothing_new, so_far) = outcome else panic("expected nothing new")
  Console.print("{level}: gave up in {Clock.monotonic() - began}")

  if so_far.coverage.searches.size != 1 { panic("expected one search") }
}

fn main() {
  exhaust(100, 50, 1)
  exhaust(40, 6, 2)
  exhaust(20, 3, 3)
  turn_all(1, 1_000_000)
  turn_all(100, 2)
  walk_in_vain(Level { length: 1000, walls: 900 })
}
