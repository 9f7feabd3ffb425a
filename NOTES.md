# Notes

## Open questions about the spec
- **How long may finding out whether to widen take?** The ticket "Five faults" accepts a slowdown of about 15% for it, but only lets the planner give up where it would take "far longer than the search itself". On a problem that's hard to tell, both can't hold. I put the right reason first, and took "far longer" to be about three times as long. So such a search can be slowed by that much, and ordinary ones by up to about 25%.

## Rules that must always hold
1. Replaying a plan that was found reaches all of my goals, and they all hold together at its end. A plan only uses actions that I offered, and each milestone's goal holds after its actions.
2. A state is pruned only when every combination of its features, up to the current width, has been seen.
3. A state is kept only when it shows something new, so the states kept never outnumber the combinations.
4. Failure is never called impossibility. I'm only told why the planner stopped, and unless it runs out of steps or combinations, it doesn't stop while a wider search that I allowed could help. When I'm told `:nothing_new`, no larger `max_width` would have got further.
5. The coverage counts say what really happened, and my step function is never called more often than I allowed.
6. No search holds or reports more combinations than I allowed, so with a limit, planning ends even if a feature has no end of values.
7. The limit on combinations never prunes a state that shows something new, and a search that it cut short is never passed off as one that got stuck.
8. If no search needs more than that limit, my answer is the same as with no limit.
9. The planner never backtracks more often than I allowed, or gives back the same dead end twice, and each dead end's actions replay to the state that it gave up on.
10. Allowing more backtracks never gives me fewer milestones, and a plan that's found with fewer is found unchanged, with the same counts.
11. If each state has a feature of its own, and no limit gets in the way, a plan is found whenever there is one. `max_backtracks` is one of those limits.
12. My program can be released whether its states, actions, features and goals are numbers, texts, lists, pairs or types of my own, with or without a claim that relies on the package's. README.md names the one exception, for stored functions.

## Other rules that a user would notice
- By default the planner takes whichever goal it reaches first, and the caller can ask for the order of the list instead.
- The start isn't a kept state. It's explored even if it has no features, and isn't counted.
- A "small combination" has up to three features, unless the caller sets another `max_width`.
- A state is tested for the next goal before it can be pruned, so a goal is noticed even in a state that shows nothing new. That state counts as neither kept nor pruned, and never makes a search full.
- A search may undo earlier goals on its way, but only ends where they all hold again.
- A goal that already holds when its turn comes takes no search and no actions. With `:nearest_first`, that includes each goal that holds at the start. Such goals cost time in proportion to their number.
- Each search, whether for a new goal or at a new width, starts with nothing seen but its own start. Each goal starts again at width 1, except that a search that's run again after a backtrack keeps its width.
- A search widens only when it's stuck or full, and only if `max_width` allows.
- A search doesn't widen if each state that it pruned has no more features than the width, or just the features of a kept state, or only some of those of the state before it. So a search that kept every reachable state is the last.
- A search *gained nothing* if the planner had just widened to it, both searches got stuck, and it kept no more states than the one before. The first search for a goal has none before it, and neither has one that's run again after a backtrack.
- A search that gained nothing has no reason to widen, unless a wider one, of any width, would keep a state that it pruned (rule 4). That's so at `max_width` too.
- Finding that out takes no steps. Only where it would take far longer than the search itself does the planner widen, or give `:width_limit`, without being sure. README.md gives that limit.
- A search is full when a state that it would keep would take it past `max_combinations`. Reaching the limit exactly is fine. The search ends there. That step counts, and the state's features join the plan's set of features. The state is neither kept nor pruned, and adds nothing to the search's counts of features and combinations.
- If a search's start alone has more combinations than the limit, that search isn't run or listed, and the planner gives up. This is decided before looking at the steps left.
- The reason for giving up on a goal is `:step_limit` if a search ran out of steps. Otherwise it's `:combination_limit` if any search for that goal was full or couldn't be run. Otherwise it's `:nothing_new` if the last search had no reason to widen, and `:width_limit` if it had.
- Kept states have no limit of their own, apart from never outnumbering the combinations.
- Facts that are true in every state don't cost memory again for each kept state or dead end. They still count as features and in combinations, and still take time on each step.
- A state with vastly more combinations than the limit, whether a start or a later one, costs no more time or memory than about the limit's worth.
- Ties go to the earlier action in the list, and then to the earlier goal, so the same problem always gives the same plan.
- A refused step counts toward `max_steps`.
- `replay` calls only `step`, and doesn't ask whether an action was offered.

### Backtracking
- With `max_backtracks` 0, no goal is given back, and the reason is never `:backtrack_limit`. The rest is for other values.
- Wherever the planner gives up on a goal, except for lack of steps, the plan's end is a dead end. One backtrack gives back the last leg: the actions from the last search that's still in the plan, and every milestone reached with them.
- A milestone that took no actions from the start is never given back. With `:as_listed`, a goal that holds at the start but is listed after one that doesn't has its milestone in a leg, and goes with that leg.
- The search that found the leg is run again, afresh, from the same state and at the same width, and may widen. If it fails, its start is a dead end in turn, and the earlier searches for that leg count toward its reason.
- A search skips a state that reaches a next goal, if it has just the same features, and meets just the same goals, as a dead end that was given back. The step counts. The state is neither kept, pruned nor explored, adds no features or combinations to the search's counts, and is no reason to widen. Such a state that reaches no next goal is treated like any other, and can make the search full.
- When steps run out, planning ends at once with `:step_limit`. With a leg to give back and no backtrack left, the reason is `:backtrack_limit`. With no leg, it's `:combination_limit` if this failure or any dead end had that reason, otherwise `:width_limit` if any had that, and otherwise `:nothing_new`.
- On giving up, I get the plan that had the most milestones at any time, and the earliest of those on a tie.
- `dead_ends` has one entry for each backtrack, in order, so the place where planning finally stopped isn't listed. Coverage and `max_steps` take in the work that was given back.
- Only one search is held in memory at a time, and a step costs the same however many dead ends there are.
