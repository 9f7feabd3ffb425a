// Checks that goals which hold when their turn comes take no time to speak of, however many.

import novelty { GoalOrder, Milestone, Options, Plan, SearchCounts, Simulation }
import random

const cells = 160_000

// A state is a tile and a goal is a cell, which is painted from some tile on.
data Picture { painted_from: List<Size> }

Picture is Simulation {
  fn actions(self, _tile: Int) -> List<Int> { [1] }
  fn step(self, tile: Int, by: Int) -> Int? { tile + by }
  fn features(self, tile: Int) -> List<Int> { [tile] }
  fn meets(self, tile: Int, cell: Size) -> Bool { tile >= @painted_from[cell] }
}

// This takes some milliseconds, and minutes if the time goes by the square of the goals.
fn paint(picture: Picture, order: GoalOrder) -> Plan<Picture> {
  began = Clock.monotonic()
  goals = List.filled_by(cells, cell => Size(cell))
  :found(plan) = novelty.plan(picture, 0, goals, Options { order }) else panic("expected a plan")
  took = Clock.monotonic() - began
  Console.print("{order.name}: {plan.actions.size} actions in {took}")

  if took > 2s { panic("expected about a second or less") }
  plan
}

fn paint_one_cell(cell: Size, order: GoalOrder, expected: List<Milestone>) {
  plan = paint(
    Picture { painted_from: List.filled_by(cells, at => if at == cell { 3 } else { 0 }) },
    order,
  )
  search = SearchCounts { width: 1, steps: 3, kept: 2, features: 3, combinations: 3 }
  if plan.actions != [1, 1, 1] or plan.coverage.searches != [search] { panic("a bad plan") }
  if plan.milestones != expected { panic("bad milestones") }
}

fn milestones(from: Size, to: Size, after: Size) -> List<Milestone> {
  List.filled_by(to - from, at => Milestone { goal: from + at, after })
}

// Whether they hold at the start or after some search, cells are painted a tile at a time, and in
// the order of the list on each.
fn paint_at_random(tiles: Int, order: GoalOrder) {
  var rng = random.new(u64(tiles))
  picture = Picture { painted_from: List.filled_by(cells, _ => Size(rng.below(tiles))) }
  var expected = List<Milestone>(), latest: Size = 0
  for goal, tile in picture.painted_from {
    latest = max(latest, tile)
    expected.push(Milestone { goal, after: if order == :as_listed { latest } else { tile } })
  }

  expected.sort_by(milestone => milestone.after)
  if paint(picture, order).milestones != expected { panic("bad milestones") }
}

fn main() {
  last = cells - 1
  for order in GoalOrder.all {
    paint_one_cell(last, order, milestones(0, last, 0) + milestones(last, cells, 3))
    for tiles in [1, 2, 10] { paint_at_random(tiles, order) }
  }

  paint_one_cell(0, :nearest_first, milestones(1, cells, 0) + milestones(0, 1, 3))
  paint_one_cell(0, :as_listed, milestones(0, cells, 3))
}
