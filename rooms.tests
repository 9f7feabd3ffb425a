// Small problems that are written as maps of rooms, and short ways to write their plans.

import ./novelty { Options, Outcome, Plan, Simulation }

// Rooms that are named by letters. An action is the room to go to, and a goal is a letter too.
pub data Rooms { by_name: Map<Char, Room> }
data Room { goals: List<Char>, features: List<Char>, exits: List<Char> }

pub Rooms is Simulation {
  fn actions(self, name: Char) -> List<Char> { @by_name[name].exits }
  fn step(self, _name: Char, to: Char) -> Char? { to }
  fn features(self, name: Char) -> List<Char> { @by_name[name].features }
  fn meets(self, name: Char, goal: Char) -> Bool { @by_name[name].goals.has(goal) }
}

// Plans from S. "A[p](xy) > BC" is a room A that meets goal p, has the features x and y, and leads
// to B and C. A room with no parentheses has its name as its only feature.
pub fn explore(map: Str, goals: Str, options: Options) -> Outcome<Rooms> {
  var by_name = Map<Char, Room>()
  for line in map.split(';') {
    name = line.trim().char_list()[0]
    by_name[name] = Room {
      goals: letters_between(line, '[', ']') else [],
      features: letters_between(line, '(', ')') else [name],
      exits: (line.cut('>').1 else "").trim().char_list(),
    }
  }

  novelty.plan(Rooms { by_name }, 'S', goals.char_list(), options)
}

fn letters_between(line: Str, open: u8, close: u8) -> List<Char>? {
  line[(try line.find(open)) + 1..try line.find(close)].char_list()
}

pub fn spelled(actions: [Char]) -> Text { actions.map(room => "{room}").join("") }

// Each milestone's goal, and the number of actions before it.
pub fn milestones(plan: Plan<Rooms>) -> List<(Int, Int)> {
  plan.milestones.map(each => (Int(each.goal), Int(each.after)))
}
