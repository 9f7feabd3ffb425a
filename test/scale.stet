// Runs searches of a real size, and checks their counts against what arithmetic says they have to
// be.

import novelty { Options }
import ./common/dials { DialGoal, Dials }

fn choose(n: Int, k: Int) -> Int {
  var ways = 1
  for taken in 0..k { ways = ways * (n - taken) / (taken + 1) }
  ways
}

// With no goal to stop it, a search keeps just the settings that have up to `width` dials off 0.
fn exhaust(count: Size, top: Int, width: novelty.Width) {
  began = Clock.monotonic()
  goals = [DialGoal.setting(List.filled(count, top + 1))]
  start = List.filled(count, 0)
  outcome = novelty.plan(Dials { top }, start, goals, Options { max_width: width })
  :gave_up(_, so_far) = outcome else panic("the goal is never met")
  last = so_far.coverage.searches[width - 1]
  Console.print("{count} dials up to {top}: {last} in {Clock.monotonic() - began}")

  var kept = 0, combinations = 0
  for size in 1..=width {
    kept += choose(count, size) * top.pow(size)
    combinations += choose(count, size) * (top + 1).pow(size)
  }

  if last.kept != kept { panic("expected {kept} kept states") }
  if last.combinations != combinations { panic("expected {combinations} combinations") }
}

fn turn_all(count: Size, top: Int) {
  began = Clock.monotonic()
  dials = Dials { top }
  start = List.filled(count, 0)
  goals = List.filled_by(count, at => DialGoal.at_top(at))
  :found(plan) = novelty.plan(dials, start, goals) else panic("expected a plan")
  Console.print("{count} goals: {plan.actions.size} actions in {Clock.monotonic() - began}")

  if plan.actions.size != count * top { panic("expected {count * top} actions") }
  if novelty.replay(dials, start, plan.actions) != List.filled(count, top) { panic("a bad plan") }
}

fn main() {
  exhaust(100, 50, 1)
  exhaust(40, 6, 2)
  exhaust(20, 3, 3)
  turn_all(1, 1_000_000)
  turn_all(100, 2)
}
