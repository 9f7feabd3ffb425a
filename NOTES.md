# Notes

## Rules that must always hold
1. Replaying a plan that was found reaches all of my goals, and they all hold together at its end. A plan only uses actions that I offered, and each milestone's goal holds after its actions.
2. A state is pruned only when every combination of its features, up to the current width, has been seen, and never to stay within a limit. It's kept only when it shows something new, so the states kept never outnumber the combinations.
3. Failure is never called impossibility. I'm only told why the planner stopped, and a search that a limit cut short is never passed off as one that got stuck. Unless it runs out of steps or combinations, the planner doesn't stop while a wider search that I allowed could help. When I'm told `:nothing_new`, no larger `max_width` would have got further.
4. The coverage counts say what really happened, and my step function is never called more often than I allowed.
5. No search holds or reports more combinations than I allowed, so with a limit, planning ends even if a feature has no end of values. If no search needs more than that limit, my answer is the same as with no limit.
6. The planner never backtracks more often than I allowed, or gives back the same dead end twice, and each dead end's actions replay to the state that it gave up on.
7. Allowing more backtracks never gives me fewer milestones, and a plan that's found with fewer is found unchanged, with the same counts.
8. If each state has a feature of its own, and no limit gets in the way, a plan is found whenever there is one. `max_backtracks` is one of those limits.
9. My program can be released whether its states, actions, features and goals are numbers, texts, lists, pairs or types of my own, with or without a claim that relies on the package's. README.md names the one exception, for stored functions.

## Other rules that a user would notice

### Goals and searches
- A goal that already holds when its turn comes takes no search and no actions. With `:nearest_first`, that includes each goal that holds at the start.
- Each search starts with nothing seen but its own start, which is explored even if it has no features, and isn't counted as kept.
- A state is tested for the next goal before it can be pruned, so a goal is noticed even in a state that shows nothing new. That state counts as neither kept nor pruned, and never makes a search full.
- Ties go to the earlier action in the list, and then to the earlier goal, so the same problem always gives the same plan.
- `replay` calls only `step`, and doesn't ask whether an action was offered.

### When widening stops
- Each goal starts at width 1. A search that's stuck or full widens just if it has a reason to and `max_width` allows.
- A search has no reason to widen if each state that it pruned has no more features than the width, or just the features of a kept state, or only some of those of the state before it. So a search that kept every reachable state is the last.
- A search *gained nothing* if the planner had just widened to it, both searches got stuck, and it kept no more states than the one before. The first search for a goal has none before it, and neither has one that's run again after a backtrack. A search that gained nothing has no reason to widen, even at `max_width`, unless a wider one, of any width, would keep a state that it pruned.
- Finding that out takes no steps, and is limited to 10 comparisons for each step that the search took and each feature or combination that it looked up, and 10,000 more. A comparison asks whether one kept state has one feature. If that's not enough, the search has a reason to widen.
- Only a small share of those comparisons is made while the search runs, and the other pruned states wait for its end. If they come to outnumber the states that the search before it kept, they're looked into at once, within the limit for the search so far.
- The reason for giving up on a goal is `:step_limit` if a search ran out of steps. Otherwise it's `:combination_limit` if any search for that goal was full or couldn't be run. Otherwise it's `:nothing_new` if the last search had no reason to widen, and `:width_limit` if it had.

### Limits
- A refused step counts toward `max_steps`, and a search only runs out of steps if it has another to take.
- A search is full when a state that it would keep would take it past `max_combinations`. Reaching the limit exactly is fine. The search ends there. That step counts, and the state's features join the plan's set of features. The state is neither kept nor pruned, and adds nothing to the search's counts of features and combinations.
- If a search's start alone has more combinations than the limit, that search isn't run or listed, and the planner gives up on the goal. This is decided before looking at the steps left.

### Backtracking
- A milestone that took no actions from the start is never given back. With `:as_listed`, a goal that holds at the start but is listed after one that doesn't has its milestone in a leg, and goes with that leg.
- The search that found a leg is run again afresh, from the same state and at the same width, and may widen. The earlier searches for that leg count toward its reason.
- A skipped state's step counts. The state is neither kept, pruned nor explored, adds no features or combinations to the search's counts, and is no reason to widen. A state that's like a dead end but reaches no next goal is treated like any other, and can make the search full.
- When steps run out, planning ends at once with `:step_limit`. With a leg to give back and no backtrack left, the reason is `:backtrack_limit`, unless `max_backtracks` is 0. With no leg, it's `:combination_limit` if this failure or any dead end had that reason, otherwise `:width_limit` if any had that, and otherwise `:nothing_new`.
- The place where planning finally stopped isn't listed in `dead_ends`.
