// Plays a small dungeon, with no idea how far away anything is. The hero (@) needs the key (k) for
// the door (D), and has to take every gem (*) and stand on the exit (E).

import novelty { Options, Simulation }

const rows: List<Text> = [
  "###############",
  "#@..#...*#...*#",
  "#.#.#.####.##.#",
  "#.#......D..#.#",
  "#.####.####.#.#",
  "#..k#*....#..E#",
  "###############",
]

table Move | letter: Str | dx: Int | dy: Int {
  north    | "N"         | 0       | -1
  south    | "S"         | 0       | 1
  west     | "W"         | -1      | 0
  east     | "E"         | 1       | 0
}

data Spot { x: Int, y: Int }
data Hero { at: Spot, has_key: Bool = false, gems: List<Spot> = [] }

type Fact = at(Spot) | has_key | has_gem(Spot)
type Goal = gem(Spot) | exit

data Dungeon { rows: List<Text> }

Dungeon is Simulation {
  fn actions(self, _hero: Hero) -> List<Move> { Move.all.list() }

  fn step(self, hero: Hero, move: Move) -> Hero? {
    var next = Hero { ..hero, at: Spot { x: hero.at.x + move.dx, y: hero.at.y + move.dy } }
    match @tile(next.at) {
      '#' => return none
      'D' => if not hero.has_key { return none }
      'k' => next.has_key = true
      '*' => next.gems.push_unique(next.at)
      else => {}
    }

    next
  }

  fn features(self, hero: Hero) -> List<Fact> {
    var facts = hero.gems.map(gem => Fact.has_gem(gem))
    facts.push(:at(hero.at))
    if hero.has_key { facts.push(:has_key) }
    facts
  }

  fn meets(self, hero: Hero, goal: Goal) -> Bool {
    match goal {
      :gem(spot) => hero.gems.has(spot)
      :exit => @tile(hero.at) == 'E'
    }
  }
}

fn Dungeon.tile(self, spot: Spot) -> u8 { @rows[spot.y][spot.x] }

fn Dungeon.spots_with(self, tile: u8) -> List<Spot> {
  var spots = List<Spot>()
  for y, row in @rows {
    for x, each in row.bytes {
      if each == tile { spots.push(Spot { x, y }) }
    }
  }

  spots
}

fn describe(goal: Goal) -> Text {
  match goal {
    :gem(spot) => "the gem at {spot.x},{spot.y}"
    :exit => "the exit"
  }
}

fn main() -> u8 {
  dungeon = Dungeon { rows }
  start = Hero { at: dungeon.spots_with('@')[0] }
  goals = dungeon.spots_with('*').map(spot => Goal.gem(spot)) + [Goal.exit]
  Console.print(rows.join("\n"))

  plan = match novelty.plan(dungeon, start, goals, Options { max_steps: 100_000 }) {
    :found(found) => found
    :gave_up(reason, so_far) => {
      Log.line("gave up after {so_far.milestones.size} of {goals.size} goals: {reason}")
      return 1
    }
  }

  Console.print("\nA plan of {plan.actions.size} moves:")
  var done = 0
  for milestone in plan.milestones {
    moves = plan.actions[done..milestone.after].map(move => move.letter).join("")
    Console.print("  {moves} reaches {describe(goals[milestone.goal])}")
    done = milestone.after
  }

  Console.print(
    "\nIt took {plan.coverage.steps()} steps, and saw {plan.coverage.features.size} features:"
  )
  for search in plan.coverage.searches {
    Console.print(
      "  width {search.width}: kept {search.kept} states, pruned {search.pruned}, saw {search.combinations} combinations"
    )
  }

  0
}
