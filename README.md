# novelty
A Stet package that finds action sequences in a black-box simulation, for when you have a step function and a goal but no way to measure progress. It explores breadth first, and keeps a state only if it shows a feature that the search hasn't seen. When it gets stuck, or has no room for more, it starts again with pairs of features, and then triples. That number is the *width*. Goals are tackled one at a time, each from where the last was reached. (The method is known as serialized iterated width.)

## Using it
Add it with `stet add DIR scope/novelty`, where DIR is this folder. This program measures 4 liters with jugs of 3 and 5:

```stet
import scope/novelty { Options, Simulation }

type Move = fill(Int) | empty(Int) | pour_from(Int)
data Jugs { sizes: [Int; 2] }

Jugs is Simulation {
  fn actions(self, _liters: [Int; 2]) -> List<Move> {
    [:fill(0), :fill(1), :empty(0), :empty(1), :pour_from(0), :pour_from(1)]
  }

  // Return none to refuse an action.
  fn step(self, liters: [Int; 2], move: Move) -> [Int; 2]? {
    var next = liters
    match move {
      :fill(jug) => next[jug] = @sizes[jug]
      :empty(jug) => next[jug] = 0
      :pour_from(jug) => {
        poured = min(liters[jug], @sizes[1 - jug] - liters[1 - jug])
        next[jug] -= poured
        next[1 - jug] += poured
      }
    }

    next
  }

  fn features(self, liters: [Int; 2]) -> List<(Int, Int)> { [(0, liters[0]), (1, liters[1])] }
  fn meets(self, liters: [Int; 2], goal: Int) -> Bool { liters.has(goal) }
}

fn main() {
  match novelty.plan(Jugs { sizes: [3, 5] }, [0, 0], [4], Options { max_steps: 100_000 }) {
    :found(plan) => Console.print("{plan.actions}, after {plan.coverage.steps()} steps")
    :gave_up(reason, _) => Console.print("{reason}")
  }
}
```

States, actions, features and goals are your own types. A feature is one fact about a state, such as "jug 1 holds 5 liters", and can be anything that a Set can hold. Give many small facts rather than one that sums up the state, and include whatever a goal depends on. Leave out two kinds:
- **Facts that never change,** such as the walls. They don't help, and their combinations still cost: about 310 features use up the default `max_combinations` at width 3, however few states there are.
- **Facts with no end of values,** such as a turn counter. Each new value looks like progress, so the search doesn't get stuck, and only widens once it's full. `max_steps` has to leave room for that: a walk that width 2 solves in 67 steps first takes ten million at width 1.

The four functions can't use ports, so keep any random generator in the state. demo/main.stet plays a dungeon with several goals.

| Option | Default | What it does |
|-|-|-|
| `max_width` | 3 | The most features in a combination. Each state with n features has about n^width of them. |
| `max_steps` | none | The most calls of `step`, in all. |
| `max_combinations` | 5,000,000 | The most combinations that one search may hold. A search that needs more is *full*, and widens as a stuck one does. If its start alone has more, it isn't run. With `none`, a feature that has no end of values can make planning run until memory is full. |
| `order` | `:nearest_first` | Takes whichever goal is reached first. `:as_listed` follows your list, which can avoid a dead end. |

A plan has its `actions`, the state at its `end`, the `milestones` at which goals were reached, and its `coverage`. That's the set of features that were seen, and for each search, its width and its counts of steps, refused steps, kept and pruned states, features and combinations. `novelty.replay(simulation, start, actions)` runs the actions again.

**Giving up doesn't mean that there's no plan.** Pruning can discard the only way to a goal, and an early goal can lead into a dead end. You get the plan up to the last goal that was reached, and a reason:

| Reason | What to try |
|-|-|
| `:width_limit` | A larger `max_width`. |
| `:step_limit` | A larger `max_steps`, or leaving out a feature that has no end of values. |
| `:combination_limit` | A larger `max_combinations`, or fewer features. A search for the next goal was full, or couldn't be run. |
| `:nothing_new` | Finer features, or the goals in another order. A wider search would keep the same states. |

A search holds its kept states and its combinations in memory. With 40 features to a state and a cheap step, width 2 ran about 700,000 steps a second, and a million kept states took 450 MB.

**`max_combinations` counts combinations, not bytes.** A search may keep a state for each combination, and each holds your state and 4 bytes for each of its features. The plan's set of features also lasts from one search to the next. So if your states are large, set a lower limit. These were measured with the default:

| Problem | Kept states | Memory |
|-|-|-|
| 1,600 fixed facts | 4 | 150 MB |
| A turn counter and 2 other features | 5 million | 950 MB |
| A turn counter and 100 fixed facts | 5 million | 3 GB |

## What's proved
These hold for any simulation, with any types of state, action, feature and goal.
- **The plan.** Replaying its actions from the start gives its end state, and each action is one that you offered in the state where it's taken. If the plan was found, its end meets every goal.
- **The milestones.** After a milestone's `after` actions, its goal holds, and so do those of the milestones before it. No goal has two, every goal has one exactly when the plan was found, and no action comes after the last. With `:as_listed`, they follow your list.
- **Pruning.** A state that doesn't reach a goal is pruned exactly when each combination of its features, up to the current width, has appeared in that search's start or in a state that it kept. No search reports more kept states than combinations. The combinations that it counts are those of its start and its kept states, each counted once.
- **Giving up.** With `:width_limit`, a search from the plan's end gets stuck at each width up to `max_width`: it runs out of states, and none of its steps reaches a next goal while the earlier ones hold. With `:nothing_new`, that's so at every width, however large, and a wider search than the last would keep the same states. With `:step_limit`, the reported steps equal `max_steps`. With `:combination_limit`, a search from the plan's end, at some width up to `max_width`, would need more than `max_combinations` to run until it's stuck. terms.stet defines the search that's meant.
- **Widening.** A pruned state isn't taken as a reason to widen if it has just the features of a kept state, or only some of those of the state before it.
- **The limits.** The reported widths, steps and combinations stay within `max_width`, `max_steps` and `max_combinations`. No search holds more combinations than that, even for a moment. It's only full if its start, its kept states and the next one to keep have more between them.

Where the proofs stop:
- They're about calls that return. Nothing proves that planning ends, or doesn't panic. Indexes and sums that aren't proved safe are checked at run time.
- The rule on widening is proved for each pruned state, and only tested for a whole plan. Other states can still cause needless widening, so `:width_limit` doesn't promise that a wider search would keep more.
- The count of combinations is proved for one search. That the plan's coverage passes each search's counts on unchanged is only tested.
- That the reported steps are the real calls of your `step` is only proved for a single search, and for the simulation in graph.stet, since a claim can't count the calls of an unknown type's member.
- If a claim of your own relies on one of these, your release proves it again with your simulation. If it calls `replay`, and your `step` could panic, put it inside `if novelty.replay(…) returns end { … }`.

## What's only tested
- That a whole plan calls `step` exactly as often as it reports, and no more often than `max_steps`. The real calls are counted.
- The other counts (refused, pruned and features), the list of searches, and the set of features.
- Which plan you get: that the narrowest search comes first, that it ends at the nearest goal, and how ties are broken. A plan needn't be the shortest one.
- That a limit on combinations that's large enough changes nothing, that a full search widens as a stuck one does, and that `:combination_limit` is given whenever a search for that goal was full and steps didn't run out.
- That planning ends when a feature has no end of values, and that a state with a vast number of combinations costs only about the limit's worth.
- That no reason's text calls a goal impossible.

The first four are checked on thousands of random simulations, where plans and counts are compared with a plain model's.
