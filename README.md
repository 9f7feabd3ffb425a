# novelty
A Stet package that finds action sequences in a black-box simulation, for when you have a step function and a goal but no way to measure progress. It explores breadth first, and keeps a state only if it shows a feature that the search hasn't seen. When it gets stuck, or has no room for more, it starts again with pairs of features, and then triples. That number is the *width*. Goals are tackled one at a time, each from where the last was reached, and if you allow it, the planner backs out when one leads into a dead end. (The method is known as serialized iterated width.)

## Using it
Add it with `stet add DIR scope/novelty`, where DIR is this folder. This program measures 4 liters with jugs of 3 and 5:

```stet
import scope/novelty { Options, Simulation }

type Move = fill(Int) | empty(Int) | pour_from(Int)
data Jugs { sizes: [Int; 2] }

Jugs is Simulation {
  fn actions(self, _liters: [Int; 2]) -> List<Move> {
    [:fill(0), :fill(1), :empty(0), :empty(1), :pour_from(0), :pour_from(1)]
  }

  // Return none to refuse an action.
  fn step(self, liters: [Int; 2], move: Move) -> [Int; 2]? {
    var next = liters
    match move {
      :fill(jug) => next[jug] = @sizes[jug]
      :empty(jug) => next[jug] = 0
      :pour_from(jug) => {
        poured = min(liters[jug], @sizes[1 - jug] - liters[1 - jug])
        next[jug] -= poured
        next[1 - jug] += poured
      }
    }

    next
  }

  fn features(self, liters: [Int; 2]) -> List<(Int, Int)> { [(0, liters[0]), (1, liters[1])] }
  fn meets(self, liters: [Int; 2], goal: Int) -> Bool { liters.has(goal) }
}

fn main() {
  match novelty.plan(Jugs { sizes: [3, 5] }, [0, 0], [4], Options { max_steps: 100_000 }) {
    :found(plan) => Console.print("{plan.actions}, after {plan.coverage.steps()} steps")
    :gave_up(reason, _) => Console.print("{reason}")
  }
}
```

States, actions, features and goals are your own types. A feature is one fact about a state, such as "jug 1 holds 5 liters", and can be anything that a Set can hold. Give many small facts rather than one that sums up the state, and include whatever a goal depends on. Leave out two kinds:
- **Facts that never change,** such as the walls. They don't help, and their combinations still cost: about 310 features use up the default `max_combinations` at width 3, however few states there are.
- **Facts with no end of values,** such as a turn counter. Each new value looks like progress, so the search doesn't get stuck, and only widens once it's full. `max_steps` has to leave room for that: a walk that width 2 solves in 67 steps first takes ten million at width 1.

The four functions can't use ports, so keep any random generator in the state. demo/main.stet plays a dungeon with several goals.

| Option | Default | What it does |
|-|-|-|
| `max_width` | 3 | The most features in a combination. Each state with n features has about n^width of them. |
| `max_steps` | none | The most calls of `step`, in all. |
| `max_combinations` | 5,000,000 | The most combinations that one search may hold. A search that needs more is *full*, and widens as a stuck one does. If its start alone has more, it isn't run. With `none`, a feature that has no end of values can make planning run until memory is full. |
| `order` | `:nearest_first` | Takes whichever goal is reached first. `:as_listed` follows your list, which can avoid a dead end. |
| `max_backtracks` | 0 | The most times, in all, that the planner may back out of a dead end. `none` lifts the limit. |

A plan has its `actions`, the state at its `end`, the `milestones` at which goals were reached, its `dead_ends` and its `coverage`. That's the set of features that were seen, and for each search, its width and its counts of steps, refused steps, kept and pruned states, features, combinations and skipped states. `novelty.replay(simulation, start, actions)` runs the actions again.

**Giving up doesn't mean that there's no plan.** Pruning can discard the only way to a goal, and an early goal can lead into a dead end. You get the first plan that had the most milestones, and a reason:

| Reason | What to try |
|-|-|
| `:width_limit` | A larger `max_width`. |
| `:step_limit` | A larger `max_steps`, or leaving out a feature that has no end of values. |
| `:combination_limit` | A larger `max_combinations`, or fewer features. A search for a goal that it gave up on was full, or couldn't be run. |
| `:nothing_new` | Finer features, the goals in another order, or backtracking. No larger `max_width` would get further. |
| `:backtrack_limit` | A larger `max_backtracks`. It's never given when that's 0. |

A search holds its kept states and its combinations in memory. With 40 features to a state and a cheap step, width 2 ran about 700,000 steps a second, and a million kept states took 450 MB.

**`max_combinations` counts combinations, not bytes.** A search may keep a state for each combination, and each holds your state and 4 bytes for each of its features, apart from those that every state so far has had. The plan's set of features also lasts from one search to the next. So if your states are large, set a lower limit. These were measured with the default:

| Problem | Kept states | Memory |
|-|-|-|
| 1,600 fixed facts | 4 | 150 MB |
| A turn counter and 2 other features | 5 million | 800 MB |
| A turn counter and 1,600 fixed facts | 5 million | 750 MB |

## When widening stops
After a search that's stuck or full, the planner starts again one wider, unless:
- **It's at `max_width`.**
- **It plainly lost nothing.** Each state that it pruned has no more features than the width, or just the features of a kept state, or only some of those of the state before it.
- **It gained nothing, and no wider search would.** The planner had just widened, both searches got stuck, this one kept no more states than the one before, and each state that it pruned has only features that one earlier kept state has too. So a coin that vanishes costs one wider search, and not one at each width. The first search for a goal isn't compared with any, and neither is one that's run again after a backtrack.

In the last two cases the reason is `:nothing_new`, even at `max_width`, unless a search for that goal was full.

Counts alone can mislead, since two widths can keep the same states and a third find the plan. So a search that gained nothing still widens, or gives `:width_limit` at `max_width`, if a search of any width would keep a state that it pruned. The planner finds that out from the features, with no calls of `step`.

**There's one limit on finding out.** The planner gives it 10 comparisons for each step that the search took and each feature or combination that it looked up, and 10,000 more. A comparison asks whether one kept state has one feature, so with a very cheap step, that's about three times as long as the search itself. If it's not enough, the planner widens, or gives `:width_limit`, without being sure. It never gives `:nothing_new` without being sure.

Most searches come nowhere near that limit. In a cave with half a million states and a very cheap step, finding out took no time that could be measured. When its fixed facts were false on one tile, it made planning about 25% slower, and took 45 MB. Reaching the limit made it three times as slow. That took 200,000 rooms whose pruned states each matched just one room, far back, by ten common features.

The work is wasted if a search goes on to gain something or runs out of steps, so only about 15% more time is spent on it while the search runs, and the other pruned states wait for its end. But if they come to outnumber the states that the search before it kept, they're looked into at once, within the limit for the search so far.

## Backing out of dead ends
By default a goal is never given back, so one careless goal can sink the plan, as when the hero takes the exit before the gem. `max_backtracks` lets the planner undo that, and tells you where it was trapped:

```stet
options = Options { max_backtracks: 100, max_steps: 1_000_000 }
plan = match novelty.plan(vault, start, [Goal.exit, Goal.gem], options) {
  :found(found) => found
  :gave_up(_, best) => best
}

for dead_end in plan.dead_ends {
  Console.print("no way on after {dead_end.actions}: {dead_end.reason}")
}
```

Where the planner would give up on a goal, except for lack of steps, the plan's end is a *dead end*. One backtrack gives back the last *leg*, which is the last search's actions and the milestones reached with them, and runs that search again. From then on, a search *skips* a state that reaches a next goal, if it has just the same features and meets just the same goals as a dead end that was given back. If the search finds nothing else, its start is a dead end in turn.

`dead_ends` has one entry for each backtrack, with the actions that lead there from the start and the reason that the planner would have given up. Coverage and `max_steps` take in the work that was given back. With no leg left to give back, the reason is `:combination_limit` if that failure or any dead end had it, then `:width_limit` likewise, and otherwise `:nothing_new`.

- **A dead end is only a place where the planner found no way on.** There may be one, so replay it before you call it a trap.
- **Features that hide a difference can make it skip a good state,** since it can't tell that state from a dead end. If each state has a feature of its own, and no limit gets in the way, a plan is found whenever there is one.
- **With `none`, set `max_steps` too.** Each backtrack runs a search again, and there can be a vast number of them. With a feature such as a turn counter, the same trap is a new dead end on each turn.

Only one search is in memory at a time, and a step costs the same however many dead ends there are. Each keeps its actions, its features and its searches' counts. A million small ones took a second and 400 MB.

## What's proved
These hold for any simulation, with any types of state, action, feature and goal.
- **The plan.** Replaying its actions from the start gives its end state, and each action is one that you offered in the state where it's taken. If the plan was found, its end meets every goal.
- **The milestones.** After a milestone's `after` actions, its goal holds, and so do those of the milestones before it. No goal has two, every goal has one exactly when the plan was found, and no action comes after the last. With `:as_listed`, they follow your list.
- **Pruning.** A state that doesn't reach a next goal is pruned exactly when each combination of its features, up to the current width, has appeared in that search's start or in a state that it kept. No search reports more kept states than combinations. It counts each combination in its start and its kept states once.
- **The limits.** The reported widths, steps and combinations stay within `max_width`, `max_steps` and `max_combinations`. No search holds more combinations than that, even for a moment, and it's only full if the next state to keep wouldn't fit.
- **Dead ends.** There are no more than `max_backtracks`. Each one's actions were offered, and replay to the state that was given back. No two have the same features and meet the same goals. A search skips a state that reaches a next goal exactly when it's like one of them in both ways.
- **Giving up after a backtrack.** No dead end meets enough goals for more milestones than the plan that you get. The reason is only `:nothing_new` if every dead end had that, and only `:width_limit` if none had `:combination_limit`.
- **Widening.** A search doesn't count a pruned state as a reason to widen if it has just the features of a kept state, or only some of those of the state before it.

Each reason for giving up has a proved meaning too. A search is *stuck* if it runs out of states, and none of its steps reached a next goal while the earlier ones held. terms.stet defines that search.

| Reason | Always | If there were no dead ends, as by default |
|-|-|-|
| `:width_limit` | A search from the plan's end gets stuck at each width up to `max_width`. | The last search pruned a state. |
| `:nothing_new` | A search from the plan's end gets stuck at every width, however large. | Any wider search than the last would keep the same states. |
| `:step_limit` | The reported steps equal `max_steps`. | |
| `:backtrack_limit` | The dead ends number `max_backtracks`, which isn't 0. | |
| `:combination_limit` | | A search from the plan's end, at some width up to `max_width`, would be full if no goal ended it first. |

Where the proofs stop:
- They're about calls that return. Nothing proves that planning ends, or doesn't panic. Indexes and sums that aren't proved safe are checked at run time.
- **They don't say that the planner tried all that it could.** That it only gives `:combination_limit` after a search that really was full, or couldn't be run, is only tested. So is that it backtracks whenever it's allowed to.
- **They don't say that widening stops when it should.** That's only tested, and the planner can still widen needlessly. So `:width_limit` and `:combination_limit` don't promise that a larger limit would get further.
- **They're about the counts that are reported.** That the steps are the real calls of your `step` is only tested. (It's proved just for one search of the sample simulation in graph.stet.) That the plan's coverage passes each search's counts on unchanged is only tested too.

When you release a program that uses the package:
- Your release proves some of these again with your own types, even if you have no claims. If a claim of your own relies on one of them, it proves that one again with your simulation. If your claim calls `replay`, and your `step` could panic, put it inside `if novelty.replay(…) returns end { … }`.
- **A state or an action that holds a stored function,** such as a field `apply: fn(Int) -> Int`, can stop a release if a claim of yours relies on these and your four functions could panic. The prover can't tell that they treat two copies of such a value alike. Hold a variant's case instead and `match` on it, or keep the value that has the function in a List. A program with no such claim isn't affected.

## What's only tested
- That a whole plan calls `step` exactly as often as it reports, and no more often than `max_steps`. The real calls are counted.
- That goals which already hold cost time in proportion to their number. The real calls of `meets` are counted, and test/goals.stet times 160,000 goals.
- The other counts (refused, pruned, features and skipped), the list of searches, and the set of features.
- Which plan you get: that the narrowest search comes first, that it ends at the nearest goal, and how ties are broken. A plan needn't be the shortest one.
- That a limit on combinations that's large enough changes nothing, that a full search widens as a stuck one does, and that `:combination_limit` is given just when a search for that goal was full or couldn't be run, and steps didn't run out.
- The course of backtracking: that it goes on while it's allowed to, which leg is given back, the width at which its search is run again, each dead end's reason, and that the earliest of the best plans is returned.
- That more backtracks never give fewer milestones, and leave a plan that was found as it is, counts and all.
- That a plan is found whenever there is one, if each state has a feature of its own and no limit gets in the way.
- That planning ends when a feature has no end of values, and that a state with a vast number of combinations costs only about the limit's worth.
- That a search which gained nothing is the last whenever no wider one would keep more, within the limit on finding out, and that the limit is kept. test/caves.stet tries 100 random caves, and test/scale.stet half a million states that are hard to tell.
- That facts which are true in every state don't cost memory again for each kept state or dead end. test/memory.stet measures that.
- That a million dead ends don't slow the steps down. test/traps.stet runs that many, and prints the time.
- That no reason's text calls a goal impossible.
- That a program which adds the package can be released. The scripts in test/ release programs made of numbers, texts, lists, pairs, optionals, sets, maps, records and variants, and goals that hold a function with a bound argument, with no claims and with claims that rely on all of the package's. slow/release_shapes.sh tries about 50 types in each place.

The first eight are checked on thousands of random simulations, and plans, counts and dead ends are compared with a plain model's.
