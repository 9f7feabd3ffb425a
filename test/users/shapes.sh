# Makes programs whose states, actions, features and goals are of any types, and which rely on every
# claim of `plan` and `replay`. They plan for the vault that vault.sh describes.
#
# A *shape* names a type from the outside in, so list.optional.text is a List<Text?>. Its values
# stand for the numbers from 0 to 7.

# expect_release_with STATE ACTION FEATURE GOAL
expect_release_with() {
  {
    echo 'import scope/novelty { Options, Outcome, Simulation, Width }'
    declare_shape State "$1"
    declare_shape Action "$2"
    declare_shape Feature "$3"
    declare_shape Goal "$4"
    numbered_vault
    every_claim
  } | expect_release "state $1, action $2, feature $3, goal $4" \
    '[1, 1, -1, -1, -1], 1 dead end, 5 features, ends in 4'
}

# declare_shape TYPE SHAPE
# Declares the type, `to_type` to make one from a number, and `from_type` to read the number back.
declare_shape() (
  T=$1 name=$(echo "$1" | tr A-Z a-z)
  Part=${T}Part part="to_${name}part(n)" read="from_${name}part"
  case $2 in *.*) declare_shape "$Part" "${2#*.}" ;; esac

  # as DECLARATION VALUE_FOR_N NUMBER_IN_VALUE
  as() {
    printf '\n%s\n\n' "$1"
    echo "pub fn to_$name(n: Int) -> $T { $2 }"
    echo "pub fn from_$name(value: $T) -> Int { $3 }"
  }

  case ${2%%.*} in
    int) as "type $T = Int" n value ;;
    byte) as "type $T = u8" 'u8(n)' 'Int(value)' ;;
    text) as "type $T = Text" '".".repeat(n)' value.size ;;
    float) as "type $T = F64" 'F64(n)' 'value.to_int_clamped(0, 7)' ;;
    index)
      echo "data ${T}Owner { items: List<Int> }"
      as "type $T = index of ${T}Owner.items" "$T(n)" 'Int(value)'
      ;;

    list) as "type $T = List<$Part>" "[$part]" "value.sum(part => $read(part))" ;;
    array) as "type $T = [$Part; 2]" "[$part, $part]" "$read(value[0])" ;;
    pair) as "type $T = (Text, $Part)" "(\"a\", $part)" "$read(value.1)" ;;
    with_unit) as "type $T = ((), $Part)" "((), $part)" "$read(value.1)" ;;
    optional)
      as "type $T = $Part?" "some($part)" "if value is some(part) { $read(part) } else { 0 }"
      ;;
    frozen) as "type $T = Frozen<$Part>" "Frozen.of($part)" "$read(value)" ;;
    box) as "type $T = Box<$Part>" "Box.of($part)" "$read(value)" ;;
    set) as "type $T = Set<$Part>" "Set.of([$part])" "value.keys().sum(part => $read(part))" ;;
    map)
      as "type $T = Map<Text, $Part>" "Map.of_pairs([(\"a\", $part)])" \
        "if value.get(\"a\") is some(part) { $read(part) } else { 0 }"
      ;;

    record) as "data $T { part: $Part }" "$T { part: $part }" "$read(value.part)" ;;
    refined) as "type $T = $Part where $read(it) < 8" "$T($part)" "$read(value)" ;;
    distinct) as "type $T = distinct $Part" "$T($part)" "$read($Part(value))" ;;
    tree)
      as "type $T = leaf($Part) | fork(List<$T>)" ":leaf($part)" \
        "if value is :leaf(part) { $read(part) } else { 0 }"
      ;;
    with_function)
      as "data $T { part: $Part, read: fn($Part) -> Int }" "$T { part: $part, read: $read }" \
        'value.read(value.part)'
      ;;
    with_bound)
      echo "fn ${name}_plus(more: Int, part: $Part) -> Int { $read(part) + more }"
      as "data $T { read: fn(Int) -> Int }" "$T { read: ${name}_plus(_, $part) }" 'value.read(0)'
      ;;
    *) fail "there's no shape called $2" >&2 ;;
  esac
)

# A state is the hero's tile, plus 4 if he has the gem. An action is one more than its move.
numbered_vault() {
  cat <<'END'

data Vault {}

fn tile_of(state: State) -> Int { from_state(state) % 4 }
fn has_gem(state: State) -> Bool { from_state(state) >= 4 }

Vault is Simulation {
  fn actions(self, state: State) -> List<Action> {
    if tile_of(state) == 0 { [] } else { [to_action(2), to_action(0)] }
  }

  fn step(self, state: State, action: Action) -> State? {
    tile = tile_of(state) + from_action(action) - 1
    if tile > 3 { return none }
    some(to_state(if has_gem(state) or tile == 3 { tile + 4 } else { tile }))
  }

  fn features(self, state: State) -> List<Feature> {
    var features: List<Feature> = [to_feature(tile_of(state))]
    if has_gem(state) { features.push(to_feature(4)) }
    features
  }

  fn meets(self, state: State, goal: Goal) -> Bool {
    if from_goal(goal) == 0 { tile_of(state) == 0 } else { has_gem(state) }
  }
}

fn main() {
  goals: List<Goal> = [to_goal(0), to_goal(1)]
  outcome = plan(Vault {}, to_state(1), goals, Options { max_backtracks: 1 })
  :found(found) = outcome else panic("expected a plan")
  end = replay(Vault {}, to_state(1), found.actions) else panic("expected it to replay")
  moves = found.actions.map(action => from_action(action) - 1)
  counts = "{found.dead_ends.size} dead end, {found.coverage.features.size} features"
  Console.print("{moves}, {counts}, ends in {from_state(end)}")
}
END
}

# `()` has too few values to be a shape, so a program of its own uses it for everything.
expect_release_with_units() {
  {
    cat <<'END'
import scope/novelty { Options, Outcome, Simulation, Width }

type State = ()
type Action = ()
type Goal = ()
data Vault {}

Vault is Simulation {
  fn actions(self, _state: State) -> List<Action> { [()] }
  fn step(self, state: State, _action: Action) -> State? { some(state) }
  fn features(self, _state: State) -> List<()> { [()] }
  fn meets(self, _state: State, _goal: Goal) -> Bool { false }
}

fn main() {
  :gave_up(:nothing_new, best) = plan(Vault {}, (), [()], Options {}) else panic("nothing is new")
  Console.print("{best.coverage.steps()} step, replays: {replay(Vault {}, (), [()]) is not none}")
}
END
    every_claim
  } | expect_release "nothing but ()" '1 step, replays: true'
}

# The user's own `plan` and `replay`, which promise all that the package's do.
every_claim() {
  cat <<END

fn plan(simulation: Vault, start: State, goals: [Goal], options: Options) -> Outcome<Vault> {
$(claims_of plan)

  novelty.plan(simulation, start, goals, options)
}

fn replay(simulation: Vault, start: State, actions: [Action]) -> State? {
$(claims_of replay)

  novelty.replay(simulation, start, actions)
}
END
}

# Copies a function's claims from novelty.stet, so that a new one is tried too. They're the lines
# from its first `spec` or `claim` up to its first `var`, with the terms named as a user would.
claims_of() {
  terms=$(sed -n 's/^pub spec fn \([a-z_]*\)<.*/\1/p' terms.stet | paste -s -d '|' -)
  sed -n "/^pub fn $1</,/^  var /p" novelty.stet |
    sed -E -n '$d; /^  (spec|claim) /,$p' |
    sed -E "s/([ (])($terms)\(/\1novelty.\2(/g" |
    grep . || fail "no claims were found on $1" >&2
}
