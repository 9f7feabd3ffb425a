# Reviews

## 2027-01-09, at 4d097cf
One bug, in when widening stops. I found no wrong plan, wrong count or panic.

### What I tried
- 60,000 random problems against a model of my own, with every option, ties, repeated goals and features, limits of 0 and the largest `max_width`. All agreed. None took more steps or got fewer milestones than before the last ticket.
- Over 1,000 random caves with coins that vanish, timed before and after that ticket, and open caves of up to 500 by 500.
- 50,000 goals (1 s), a plan of 3 million actions (2 s), and 10,000 dead ends along one corridor (6 s).
- README.md's first example, and releases of about 30 other programs, with and without a claim. They had types that the scripts don't try, such as a state with its own `==`, a generic simulation, and a `step` that plans in another simulation.

### Bug: one coin can still cost a search at every width, and give the wrong reason
**Input.** An open cave of 50 by 50 tiles, with the hero on (0, 0). The actions are right, down, left, up, and then "go back to (0, 0)". A step off the edge is refused. A coin on (1, 0) vanishes when he steps there. The features are 20 fixed facts, his x, his y, and "the coin is there" while it is. The one goal is never met, `max_width` is 8, and the other options have their defaults.

**Right answer.** `:nothing_new`, after four searches that keep 98, 2,548, 4,948 and 4,948 states. The fourth gained nothing, so the ticket "Stop widening once it gains nothing" says to stop, and README.md says that a coin "costs one wider search, and not one at each width". Rule 4 is no reason to go on, since no wider search would keep a state that the fourth pruned. Those four searches take 1 s.

**What it did.** It ran four more searches, which kept 4,948, 837, 169 and 40 states, took 33 s, and gave `:combination_limit`. So the user is told to raise a limit that can't help, just as before the ticket. With `max_width` 6 the reason is the same, after 16 s. Without the fifth action, or in a cave of 20 by 20, it gives `:nothing_new` after four searches, in under a second.

NOTES.md allows widening when the question takes too many comparisons, "since going on could take far longer than the wider search". I count this as a bug all the same: the ticket has no such exception, the game is an ordinary one, and here it's the widening that takes far longer.

### For the owner to decide
These are all as README.md or NOTES.md describes, but could hurt a user.
1. **The defaults don't bound memory.** A turn counter with 1,600 fixed facts took 630 MB at a `max_combinations` of 100,000, and 1,260 MB at 200,000. At the default that comes to about 31 GB, which I didn't run. With 100 fixed facts, the default took 3 GB.
2. **`:nothing_new` at `max_width` can hide a plan that one more width finds.** S{a, b} > A; A{b, c, x} > B; B{a, c, y} > C; C{a, b, c} > G; G[p] gives it with `max_width` 2, and is solved with 3. The ticket asks for that, but the reason's text only advises "other features or goals".
3. **The same map widens after a search that gained nothing,** with `max_width` 3, against the ticket's words. That's the open question in NOTES.md.
4. **Backtracking with `none` and a turn counter has no practical end.** With one trap, 100 million steps gave 10,000 dead ends. With no `max_steps`, I stopped it after a minute, though `max_combinations` was only a million.
5. **Backtracking can skip the only good state** if its features hide a difference. S > A, B; A[p]{x}; B[p]{x} > G; G[p, q] gives `:nothing_new` for the goals p and q, with any number of backtracks.
6. **A stored function in a state can still stop a release** that relies on the package's claims.

One that isn't described: a `step` that calls `plan` on its own type of simulation doesn't compile (`impure-contract`). Planning in another type works.
