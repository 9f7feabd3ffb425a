#!/bin/sh
# Programs that have no claims are released, whatever their features and states are.

. test/users/release.sh
. test/users/vault.sh

# features TYPE TILE_FEATURE GEM_FEATURE [DECLARATION]
features() {
  { vault "$1" "$2" "$3"; echo "${4-}"; record_state; main; } |
    expect_release "features of type $1" "$found"
}

# states TYPE VALUE TILE HAS_GEM [DECLARATIONS]
states() {
  { vault Int tile 4; state "$@"; echo "${5-}"; main; } |
    expect_release "states of type $1" "$found"
}

features Text '"tile {tile}"' '"has the gem"'
features '(Text, Int)' '("tile", tile)' '("gem", 1)'
features 'List<Int>' '[0, tile]' '[1]'
features 'List<Text>' '["tile", "{tile}"]' '["gem"]'
features 'Text?' '"tile {tile}"' none
features Int tile 4
features Fact 'Fact { name: "tile", number: tile }' 'Fact { name: "gem", number: 1 }' \
  'data Fact { name: Text, number: Int }'

states 'List<Int>' '[tile, if gem { 1 } else { 0 }]' 'state[0]' 'state[1] == 1'
states 'Map<Text, Int>' 'Map.of_pairs([("tile", tile), ("gems", if gem { 1 } else { 0 })])' \
  'state.get("tile") else 0' 'state.get("gems") == 1'

# With a claim, this is the exception that README.md names: a stored function, and a read that
# could panic.
states Hero 'Hero { parts: [tile, if gem { 1 } else { 0 }], read: first }' \
  'state.read(state.parts)' 'state.parts[1] == 1' '
data Hero { parts: List<Int>, read: fn([Int]) -> Int }
fn first(parts: [Int]) -> Int { parts[0] }'

finish
