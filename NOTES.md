# Notes

## Open questions about the spec
- **In what order are goals tackled?** The spec only says "one at a time". By default the planner takes whichever goal it reaches first, and the caller can ask for the order of the list instead.
- **Is a goal ever given back?** No. The actions that reached a goal stay in the plan, so an early goal can lead into a dead end. The planner then gives up, and returns the plan so far.
- **Is the start a "kept" state?** No. It's always explored, even if it has no features, and it isn't counted. Otherwise a start with no features would either end the search or outnumber the combinations.
- **How small is a "small combination"?** Up to three features, unless the caller sets another `max_width`.
- **Should a search widen before it's stuck?** It doesn't, as the spec says. But with a feature such as a turn counter it may never get stuck, so it spends all of `max_steps` at width 1, or never ends, where width 2 would find a plan at once. The alternatives are to share the steps among the widths, and to give `max_steps` a default.
- **Should the combinations have a limit?** They have none, and `max_steps` doesn't bound them. A wider search records all its start's combinations before its first step, even if no steps are left. The alternative is a `max_combinations` option, with a reason of its own.
- **Must widening stop whenever it can't help?** It only stops in the cases below, which are quick to tell. It goes on needlessly if a pruned state has only some of the features of a kept state other than the one before it, as when a coin vanishes and no feature says that it was taken. The alternative is to look through the kept states, which can take many times longer than a large search does.

## Rules that must always hold
1. Replaying a plan that was found reaches all of my goals, and they all hold together at its end. A plan only uses actions that I offered, and each milestone's goal holds after its actions.
2. A state is pruned only when every combination of its features, up to the current width, has been seen.
3. A state is kept only when it shows something new, so the states kept never outnumber the combinations.
4. Failure is never called impossibility. I'm only told why the planner stopped, and unless it runs out of steps, it doesn't stop while a wider search that I allowed could help.
5. The coverage counts say what really happened, and my step function is never called more often than I allowed.

## Other rules that a user would notice
- A state is tested for the next goal before it can be pruned, so a goal is noticed even in a state that shows nothing new. That state counts as neither kept nor pruned.
- A search may undo earlier goals on its way, but only ends where they all hold again.
- A goal that already holds when its turn comes takes no search and no actions. With `:nearest_first`, that includes each goal that holds at the start.
- Each search, whether for a new goal or at a new width, starts with nothing seen but its own start. Each goal starts again at width 1.
- A stuck search ends with `:nothing_new`, and doesn't widen, if each state that it pruned has no more features than the width, or just the features of a kept state, or only some of those of the state before it. So a search that kept every reachable state is the last.
- Ties go to the earlier action in the list, and then to the earlier goal, so the same problem always gives the same plan.
- A refused step counts toward `max_steps`.
- `replay` calls only `step`, and doesn't ask whether an action was offered.
