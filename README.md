# novelty
This Stet package finds a sequence of actions that reaches your goals in a game or another simulation. It's for when you have a step function and a goal, but no way to measure how far away the goal is.

You list the *features* of a state, which are facts such as "jug 1 holds 5 liters". The planner searches breadth first. It keeps a state only if it shows a feature that the search hasn't seen, and *prunes* the rest. When it gets stuck, it starts again and looks for new pairs of features, and then triples. That number is the search's *width*. It tackles your goals one at a time, each from where the last was reached. The method is known as serialized iterated width.

## Making a plan
Add the package with `stet add DIR scope/novelty`, where DIR is this folder. Then describe your simulation with four functions, and call `plan` with a start and a list of goals. This program measures 4 liters with jugs of 3 and 5:

```stet
import scope/novelty { Options, Simulation }

type Move = fill(Int) | empty(Int) | pour_from(Int)
data Jugs { sizes: [Int; 2] }

Jugs is Simulation {
  fn actions(self, _liters: [Int; 2]) -> List<Move> {
    [:fill(0), :fill(1), :empty(0), :empty(1), :pour_from(0), :pour_from(1)]
  }

  // Return none to refuse an action.
  fn step(self, liters: [Int; 2], move: Move) -> [Int; 2]? {
    var next = liters
    match move {
      :fill(jug) => next[jug] = @sizes[jug]
      :empty(jug) => next[jug] = 0
      :pour_from(jug) => {
        poured = min(liters[jug], @sizes[1 - jug] - liters[1 - jug])
        next[jug] -= poured
        next[1 - jug] += poured
      }
    }

    next
  }

  fn features(self, liters: [Int; 2]) -> List<(Int, Int)> { [(0, liters[0]), (1, liters[1])] }
  fn meets(self, liters: [Int; 2], goal: Int) -> Bool { liters.has(goal) }
}

fn main() {
  match novelty.plan(Jugs { sizes: [3, 5] }, [0, 0], [4], Options { max_steps: 100_000 }) {
    :found(plan) => Console.print("{plan.actions}, after {plan.coverage.steps()} steps")
    :gave_up(reason, _) => Console.print("{reason}")
  }
}
```

It prints:

```text
[fill(1), pour_from(1), empty(0), pour_from(1), fill(1), pour_from(1)], after 102 steps
```

States, actions, features and goals are your own types, and a feature can be anything that a Set can hold. The four functions can't use ports, so keep any random generator in the state. demo/main.stet is a larger example, which plays a dungeon with several goals.

A plan has its `actions`, the state at its `end`, and the `milestones` at which its goals were reached. Its `coverage` has the set of features that were seen, and each search's counts, such as its steps and its kept and pruned states. `novelty.replay(simulation, start, actions)` runs the actions again. A plan needn't be the shortest one.

### Choosing features
Give many small facts rather than one that sums up the state, and include whatever a goal depends on. Leave out two kinds of fact:
- **Fixed facts, such as the walls, don't help, and cost much time** even well within `max_combinations`. An open cave of 50 by 50 tiles, with one coin and no way to the goal, takes under a tenth of a second with none, and several seconds with 100. About 310 features use up the default `max_combinations` at width 3, however few states there are.
- **Facts with no end of values, such as a turn counter, always look like progress.** The search never gets stuck, so it only widens once it has used up `max_combinations`. One walk that width 2 solves in 67 steps first takes ten million at width 1.

### Options
| Option | Default | What it does |
|-|-|-|
| `max_width` | 3 | It limits the features in a combination. A state with n features has about n^width combinations. |
| `max_steps` | `none` | It limits the calls of `step`, over all the searches. |
| `max_combinations` | 5,000,000 | It limits the combinations that one search may hold. A search that needs more is *full*, and widens as a stuck one does. With `none`, planning can run until memory is full. |
| `order` | `:nearest_first` | The planner takes whichever goal it reaches first. With `:as_listed` it follows your list, which can avoid a dead end. |
| `max_backtracks` | 0 | It limits how often the planner may back out of a dead end. `none` lifts the limit. |

## When the planner gives up
**Giving up doesn't mean that there's no plan.** Pruning can discard the only way to a goal, and an early goal can lead into a dead end. You get the first plan that had the most milestones, and a reason:

| Reason | What to try |
|-|-|
| `:width_limit` | Raise `max_width`. |
| `:step_limit` | Raise `max_steps`, or leave out a feature that has no end of values. |
| `:combination_limit` | Raise `max_combinations`, or use fewer features. |
| `:backtrack_limit` | Raise `max_backtracks`. |
| `:nothing_new` | Use finer features, list the goals in another order, or allow backtracking. No larger `max_width` would get further. |

The planner stops widening early when it's sure that no wider search would help. Where finding that out would take far longer than the search itself, it widens or gives `:width_limit` instead. So a reason that names a limit doesn't promise that a larger one would get further. NOTES.md has the exact rules.

## Backing out of dead ends
By default a goal is never given back, so one careless goal can sink the plan. In this vault, the exit is nearer than the gem, and there's no way back from it. `max_backtracks` lets the planner undo that:

```stet
import scope/novelty { Options, Simulation }

// The tiles are 0 to 3. The exit is on tile 0, and the gem is on tile 3.
data Vault {}
data Hero { tile: Int = 1, has_gem: Bool = false }
type Fact = tile(Int) | has_gem
type Goal = exit | gem

Vault is Simulation {
  fn actions(self, hero: Hero) -> List<Int> {
    if hero.tile == 0 { [] } else { [1, -1] }
  }

  fn step(self, hero: Hero, by: Int) -> Hero? {
    tile = hero.tile + by
    if tile > 3 { return none }
    Hero { tile, has_gem: hero.has_gem or tile == 3 }
  }

  fn features(self, hero: Hero) -> List<Fact> {
    if hero.has_gem { [:tile(hero.tile), :has_gem] } else { [:tile(hero.tile)] }
  }

  fn meets(self, hero: Hero, goal: Goal) -> Bool {
    match goal {
      :exit => hero.tile == 0
      :gem => hero.has_gem
    }
  }
}

fn main() {
  options = Options { max_backtracks: 100, max_steps: 1_000_000 }
  match novelty.plan(Vault {}, Hero {}, [Goal.exit, Goal.gem], options) {
    :found(plan) => {
      for dead_end in plan.dead_ends { Console.print("no way on after {dead_end.actions}") }
      Console.print("the plan is {plan.actions}")
    }
    :gave_up(reason, _) => Console.print("{reason}")
  }
}
```

It prints:

```text
no way on after [-1]
the plan is [1, 1, -1, -1, -1]
```

Where the planner would give up on a goal, except for lack of steps, the plan's end is a *dead end*. One backtrack gives back the last *leg*, which is the last search's actions and the milestones reached with them, and runs that search again. From then on, a search *skips* a state that reaches a next goal if it has just the same features, and meets just the same goals, as a dead end. If the search finds nothing else, its start is a dead end in turn.

`dead_ends` has an entry for each backtrack, in order, with the actions that lead there and the reason that the planner would have given up. The coverage and `max_steps` take in the work that was given back.

- A dead end is only a place where the planner found no way on, so replay it before you call it a trap.
- If your features hide a difference between a good state and a dead end, the planner can skip the good one.
- If `max_backtracks` is `none`, set `max_steps` too. With a feature such as a turn counter, the same trap is a new dead end on each turn.

## Limits
- **`max_combinations` counts combinations, and not bytes.** Only one search is in memory at a time, but it may keep a state for each combination, so set a lower limit if your states are large. At the default, five million small states took about 800 MB. The plan's set of features and its dead ends last from one search to the next.
- **A `step` that calls `plan` on its own type of simulation doesn't compile.** It can plan in a simulation of another type.
- **A state or an action that holds a stored function can stop a release.** That only happens if a claim of yours relies on the package's, and your four functions could panic. In place of a field such as `apply: fn(Int) -> Int`, hold a variant's case and `match` on it, or keep the value that has the function in a List.

## What's proved
These hold for any simulation, with any types of state, action, feature and goal.
- **The plan replays.** Its actions lead from the start to its end state, and you offered each one in the state where it's taken. If the plan was found, its end meets every goal.
- **The milestones are true.** After a milestone's `after` actions, its goal holds, and so do the earlier ones. No goal has two, every goal has one exactly when the plan was found, and no action comes after the last. With `:as_listed`, they follow your list.
- **Pruning is exact.** A state that doesn't reach a next goal is pruned just when each combination of its features, up to the width, has appeared in that search's start or in a kept state. A search counts each of those combinations once, and never reports more kept states than combinations. Coming back to a kept state, or only losing features, doesn't give it a reason to widen.
- **The limits are kept.** The reported widths, steps, combinations and dead ends stay within your options. No search holds too many combinations even for a moment, and it's only full if the next state to keep wouldn't fit.
- **Dead ends are real and different.** Each one's actions were offered, and replay to the state that was given back. No two have the same features and meet the same goals, and a search skips just the states that it should by the rule above. None meets enough goals for more milestones than the plan that you get.

Each reason for giving up has a proved meaning too. A search is *stuck* if it runs out of states before any step reaches a next goal. terms.stet defines that search.

| Reason | What always holds | What also holds if there were no dead ends |
|-|-|-|
| `:width_limit` | A search from the plan's end gets stuck at each width up to `max_width`. No dead end had `:combination_limit`. | The last search pruned a state. |
| `:nothing_new` | A search from the plan's end gets stuck at every width, however large. Every dead end had this reason too. | Any wider search than the last would keep the same states. |
| `:step_limit` | The reported steps equal `max_steps`. | |
| `:backtrack_limit` | The dead ends number `max_backtracks`, which isn't 0. | |
| `:combination_limit` | | A search from the plan's end, at some width up to `max_width`, would be full if no goal ended it first. |

The proofs are about calls that return, so they don't show that planning ends or doesn't panic. Indexes and sums that aren't proved safe are checked at run time.

Your own claims can rely on these, and your release proves what it needs again with your types. If a claim of yours calls `replay`, and your `step` could panic, put it inside `if novelty.replay(…) returns end { … }`.

## What's only tested
These are checked on thousands of random simulations, whose plans, counts and dead ends are also compared with a plain model's:
- The plan reports its searches' counts and features truly, and its steps are the real calls of `step`.
- The narrowest search comes first and ends at the nearest goal, and ties are always broken in the same way.
- Widening stops when it should, and `:combination_limit` is given just when a search was full or couldn't be run, and no other limit ended planning. A limit on combinations that's large enough changes nothing.
- The planner backtracks whenever it's allowed to, in the way described above. More backtracks never give fewer milestones, or change a plan that was found.
- If each state has a feature of its own, and no limit gets in the way, a plan is found whenever there is one.

These are checked by examples, and by the scripts in test/:
- With a limit on combinations, planning ends even if a feature has no end of values. A state with a vast number of combinations costs only about the limit's worth of time and memory.
- Goals that already hold cost time in proportion to their number, and a step costs the same however many dead ends there are.
- Facts that are true in every state don't cost memory again for each kept state or dead end.
- Finding out whether to widen stays within its limit.
- No reason's text calls a goal impossible.
- Programs with many kinds of type can be released, with and without claims. The two on this page print what's shown.
