// Backs out of a great many dead ends, and checks the counts against what arithmetic says they have
// to be.

import novelty { Options, Simulation }

// A tree of rooms, which are numbered from 0 a level at a time. Each level is a goal that the rooms
// from there down meet, and one more goal is only met in the very last room.
data Tree { branches: Size, depth: Size }
data Room { number: Int = 0, level: Int = 0, is_last: Bool = true }

Tree is Simulation {
  fn actions(self, room: Room) -> List<Int> {
    if room.level == @depth { [] } else { List.filled_by(@branches, door => door + 1) }
  }

  fn step(self, room: Room, door: Int) -> Room? {
    Room {
      number: room.number * @branches + door,
      level: room.level + 1,
      is_last: room.is_last and door == @branches,
    }
  }

  fn features(self, room: Room) -> List<Int> { [room.number] }

  fn meets(self, room: Room, level: Int) -> Bool {
    room.level >= level or (room.level == @depth and room.is_last)
  }
}

// The counts of dead ends, searches, steps and skipped states.
type Totals = (Int, Int, Int, Int)

fn find_last_room(tree: Tree, max_steps: Size?, expected: Totals) {
  began = Clock.monotonic()
  goals = List.filled_by(tree.depth + 1, level => level + 1)
  outcome = novelty.plan(tree, Room {}, goals, Options { max_steps, max_backtracks: none })
  :found(plan) = outcome else panic("expected a plan")
  Console.print("{tree}: {plan.dead_ends.size} dead ends in {Clock.monotonic() - began}")

  if plan.actions != List.filled(tree.depth, Int(tree.branches)) { panic("a bad plan") }
  searches = plan.coverage.searches
  skipped = searches.sum(search => Int(search.skipped))
  totals: Totals = (plan.dead_ends.size, searches.size, plan.coverage.steps(), skipped)
  if totals != expected { panic("expected {expected}, but got {totals}") }
}

fn main() {
  find_last_room(Tree { branches: 2001, depth: 1 }, none, (2000, 4001, 2_003_001, 2_001_000))

  // This would take minutes if each search or step went through the earlier searches or dead ends.
  // There are 111,111 forks. Each takes 55 steps to enter its ten rooms and skips 45 of those, and
  // all but the last six then skip ten more. Every room off the plan is a dead end.
  find_last_room(
    Tree { branches: 10, depth: 6 },
    7_222_155,
    (1_111_104, 2_222_214, 7_222_155, 6_111_045),
  )
}
