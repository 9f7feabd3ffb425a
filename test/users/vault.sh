# Prints the parts of programs that plan for the vault. It has tiles 0 to 3, and the hero starts on
# 1. Tile 0 is the exit and tile 3 has the gem, so taking the exit first is a dead end.

found='[1, 1, -1, -1, -1], 1 dead end, 5 features, replays: true'

# vault FEATURE_TYPE TILE_FEATURE GEM_FEATURE
# The simulation, but for its state. TILE_FEATURE can use `tile`.
vault() {
  cat <<END
import scope/novelty { Options, Simulation }

data Vault {}
type Goal = exit | gem

const goals: List<Goal> = [:exit, :gem]

Vault is Simulation {
  fn actions(self, state: State) -> List<Int> { if tile_of(state) == 0 { [] } else { [1, -1] } }

  fn step(self, state: State, by: Int) -> State? {
    tile = tile_of(state) + by
    if tile > 3 { none } else { state_at(tile, has_gem(state) or tile == 3) }
  }

  fn features(self, state: State) -> List<$1> {
    tile = tile_of(state)
    if has_gem(state) { [$2, $3] } else { [$2] }
  }

  fn meets(self, state: State, goal: Goal) -> Bool {
    match goal {
      :exit => tile_of(state) == 0
      :gem => has_gem(state)
    }
  }
}
END
}

# state TYPE VALUE TILE HAS_GEM
# VALUE makes a state from `tile` and `gem`, and the last two read those back from `state`.
state() {
  cat <<END

type State = $1

fn state_at(tile: Int, gem: Bool) -> State { $2 }
fn tile_of(state: State) -> Int { $3 }
fn has_gem(state: State) -> Bool { $4 }
END
}

record_state() {
  printf '\ndata Hero { tile: Int, gem: Bool }\n'
  state Hero 'Hero { tile, gem }' state.tile state.gem
}

# A `main` that plans, and prints what it found.
main() {
  cat <<'END'

fn main() {
  start = state_at(1, false)
  outcome = novelty.plan(Vault {}, start, goals, Options { max_backtracks: 1 })
  :found(plan) = outcome else panic("expected a plan")
  counts = "{plan.dead_ends.size} dead end, {plan.coverage.features.size} features"
  replays = novelty.replay(Vault {}, start, plan.actions) == some(plan.end)
  Console.print("{plan.actions}, {counts}, replays: {replays}")
}
END
}
