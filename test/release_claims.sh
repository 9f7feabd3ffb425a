#!/bin/sh
# Programs that are written with texts are released with a claim that relies on the package's.

. test/users/release.sh
. test/users/vault.sh

# claim_of_gem GEM_GOAL
claim_of_gem() {
  cat <<END

pub fn escape(start: State) -> State? {
  claim if result is some(end) { Vault {}.meets(end, $1) }

  outcome = novelty.plan(Vault {}, start, goals, Options { max_backtracks: 1 })
  :found(plan) = outcome else return none
  plan.end
}
END
}

vault_of_texts() {
  cat <<'END'
import scope/novelty { Options, Simulation }

data Vault {}

const goals: List<Text> = ["exit", "gem"]

Vault is Simulation {
  fn actions(self, state: Text) -> List<Text> {
    if tile_of(state) == 0 { [] } else { ["right", "left"] }
  }

  fn step(self, state: Text, action: Text) -> Text? {
    tile = tile_of(state) + if action == "right" { 1 } else { -1 }
    if tile > 3 { none } else { state_at(tile, has_gem(state) or tile == 3) }
  }

  fn features(self, state: Text) -> List<Text> {
    var features: List<Text> = ["tile {tile_of(state)}"]
    if has_gem(state) { features.push("has the gem") }
    features
  }

  fn meets(self, state: Text, goal: Text) -> Bool {
    if goal == "gem" { has_gem(state) } else { tile_of(state) == 0 }
  }
}
END
  state Text '(if gem { "*" } else { "." }) + ".".repeat(tile)' 'state.size - 1' \
    'state.starts_with("*")'
}

{ vault Text '"tile {tile}"' '"has the gem"'; record_state; claim_of_gem :gem; main; } |
  expect_release "features that are texts" "$found"

{ vault_of_texts; claim_of_gem '"gem"'; main; } | expect_release "nothing but texts" \
  '["right", "right", "left", "left", "left"], 1 dead end, 5 features, replays: true'

finish
