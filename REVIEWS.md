# Reviews

## 2027-01-09, at 4d097cf
One bug, in when widening stops. I found no wrong plan, wrong count or panic.

### What I tried
- 60,000 random problems against a model of my own, with every option, ties, repeated goals and features, limits of 0 and the largest `max_width`. All agreed. None took more steps or got fewer milestones than before the last ticket.
- Over 1,000 random caves with coins that vanish, timed before and after that ticket, and open caves of up to 500 by 500.
- 50,000 goals (1 s), a plan of 3 million actions (2 s), and 10,000 dead ends along one corridor (6 s).
- README.md's first example, and releases of about 30 other programs, with and without a claim. They had types that the scripts don't try, such as a state with its own `==`, a generic simulation, and a `step` that plans in another simulation.

### Bug: one coin can still cost a search at every width, and give the wrong reason
**Input.** An open cave of 50 by 50 tiles, with the hero on (0, 0). The actions are right, down, left, up, and then "go back to (0, 0)". A step off the edge is refused. A coin on (1, 0) vanishes when he steps there. The features are 20 fixed facts, his x, his y, and "the coin is there" while it is. The one goal is never met, `max_width` is 8, and the other options have their defaults.

**Right answer.** `:nothing_new`, after four searches that keep 98, 2,548, 4,948 and 4,948 states. The fourth gained nothing, so the ticket "Stop widening once it gains nothing" says to stop, and README.md says that a coin "costs one wider search, and not one at each width". Rule 4 is no reason to go on, since no wider search would keep a state that the fourth pruned. Those four searches take 1 s.

**What it did.** It ran four more searches, which kept 4,948, 837, 169 and 40 states, took 33 s, and gave `:combination_limit`. So the user is told to raise a limit that can't help, just as before the ticket. With `max_width` 6 the reason is the same, after 16 s. Without the fifth action, or in a cave of 20 by 20, it gives `:nothing_new` after four searches, in under a second.

NOTES.md allows widening when the question takes too many comparisons, "since going on could take far longer than the wider search". I count this as a bug all the same: the ticket has no such exception, the game is an ordinary one, and here it's the widening that takes far longer.

### For the owner to decide
These are all as README.md or NOTES.md describes, but could hurt a user.
1. **The defaults don't bound memory.** A turn counter with 1,600 fixed facts took 630 MB at a `max_combinations` of 100,000, and 1,260 MB at 200,000. At the default that comes to about 31 GB, which I didn't run. With 100 fixed facts, the default took 3 GB.
2. **`:nothing_new` at `max_width` can hide a plan that one more width finds.** S{a, b} > A; A{b, c, x} > B; B{a, c, y} > C; C{a, b, c} > G; G[p] gives it with `max_width` 2, and is solved with 3. The ticket asks for that, but the reason's text only advises "other features or goals".
3. **The same map widens after a search that gained nothing,** with `max_width` 3, against the ticket's words. That's the open question in NOTES.md.
4. **Backtracking with `none` and a turn counter has no practical end.** With one trap, 100 million steps gave 10,000 dead ends. With no `max_steps`, I stopped it after a minute, though `max_combinations` was only a million.
5. **Backtracking can skip the only good state** if its features hide a difference. S > A, B; A[p]{x}; B[p]{x} > G; G[p, q] gives `:nothing_new` for the goals p and q, with any number of backtracks.
6. **A stored function in a state can still stop a release** that relies on the package's claims.

One that isn't described: a `step` that calls `plan` on its own type of simulation doesn't compile (`impure-contract`). Planning in another type works.

## 2027-01-09, second review, at 2c01f87
Two more bugs: a program that can't be released, and minutes spent on goals that already hold. I found no wrong plan or panic. The code hasn't changed since the review above, so its bug and its list still stand.

### What I tried
- Releases of about 45 programs, most with a claim. They had types such as Decimal, Deque, Heap and a table, goals that are borrowed or hold a function, simulations that borrow or are `unique`, and two simulations in several tasks at once.
- A library that wraps the package, called from Stet, JavaScript, Wasm and Python. All four gave the same plan lengths, reasons and counts.
- 3,000 small Sokoban levels against a plain breadth-first search, with both orders and no limit on backtracks. All 1,954 that have a plan were solved, and no others.
- Times as the goals, the fixed facts and the coins grow, before and after the last ticket.
- The demo, README.md's second example, and `stet prove deps` in a user's project.

### Bug 1: a program whose goals hold a function with a bound argument can't be released
**Input.** Add the package to a new project, and run `stet release` on this:

```stet
import scope/novelty { Simulation }

data Goal { test: fn(Int) -> Bool }
data Corridor {}

Corridor is Simulation {
  fn actions(self, _at: Int) -> List<Int> { [0, 1, 2, 3] }
  fn step(self, _at: Int, to: Int) -> Int? { to }
  fn features(self, at: Int) -> List<Int> { [at] }
  fn meets(self, at: Int, goal: Goal) -> Bool { goal.test(at) }
}

fn is_at(at: Int, tile: Int) -> Bool { at == tile }

fn solve(goals: [Goal]) -> Int? {
  claim if result is some(end) {
    every goal in goals { Corridor {}.meets(end, goal) }
  }

  :found(plan) = novelty.plan(Corridor {}, 0, goals) else return none
  plan.end
}

fn main() { Console.print("{solve([Goal { test: is_at(_, 3) }]) else -1}") }
```

**Right answer.** It's released, and prints 3. Rule 12 in NOTES.md covers goals of the user's own types, "with or without a claim that relies on the package's". README.md's one exception is for a state or an action, and only if the four functions could panic. Here it's a goal, and nothing can panic. A test with an argument is a natural way to write a goal.

**What it did.** After 47 s, the release failed: "not proved: it depends on `Slice.find_where` (slices.stet:486), whose own proof failed for this use". It adds that this may be a gap in Stet. A claim that only says that the plan replays fails in the same way.

It's released if there's no claim, if the function has no bound argument, or if the goal keeps it in a List. So are programs that keep such a function in the state, the action or the simulation.

### Bug 2: goals that already hold cost the square of their number
**Input.** A picture of 400 by 400 cells, with one goal for each cell: that it's painted. All but the last are painted already, and `meets` looks the cell up in a Set. The state is a tile, which starts at 0 and is the only feature. The one action is +1, and the last cell is painted on tile 3. The options have their defaults.

**Right answer.** The plan +1, +1, +1, in about a second or less. NOTES.md says that a goal that already holds "takes no search and no actions", and the plan only passes through four states. With one goal that looks at all the same cells, the planner finds it in 9 ms.

**What it did.** It found that plan after 141 s. It took 0.3 s for 10,000 goals, and 7 s for 40,000. README.md gives no warning about the number of goals. This is the lesser bug, since it takes a very long list.

### For the owner to decide
1. **`:nothing_new` can hide a plan even when the last search was below `max_width`.** S{a, b, c} > A; A{a, b, d, w} > B; B{a, c, d, x} > C; C{b, c, d, y} > D; D{a, b, c, d} > G; G[p] gives it with the default options, after widths 1 and 2. A `max_width` of 4 finds the plan. Before the last ticket the reason was `:width_limit`, which was the right advice. No rule is broken, but README.md only says that a larger limit may help "if the last one was at `max_width`", so a user who checks would stop here.
2. **Planning can be slower than before the last ticket,** which says that it must be "no slower". Caves that ran out of steps during their second search took about 10% longer. README.md admits 15%, but NOTES.md doesn't list the clash as an open question.
3. **Fixed facts cost a lot of time, well within `max_combinations`.** An open 50 by 50 cave with one coin, x and y as features, and a goal that's never met takes 30,388 steps with the default options. That's 5 ms with no fixed facts, and 11 s with 100, though it uses under a fifth of the limit. README.md warns about using up the limit, and its only figure for speed is 700,000 steps a second. This was under 3,000.
