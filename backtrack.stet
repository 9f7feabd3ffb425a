// Backing out of dead ends: what to give back, where to search again, and when to stop.

import ./novelty { Coverage, DeadEnd, Outcome, Reason, Simulation, Widening }
import ./path { Path }
import ./skip_list { SkipList }

// What it takes to give back one search's actions and their milestones, and to run it again.
data Leg<State> { start: State, milestones_before: Size, widening: Widening }

pub type Backtracker<S: Simulation> {
  pub readonly limit: Size?,
  legs: List<Leg<S.State>> = [],  // Those in the path that may be given back.
  pub readonly dead_ends: List<DeadEnd<S.Action>> = [],
  pub readonly skip_list: SkipList<S> = SkipList.new(),
  furthest: Path<S>? = none,  // The path to the first of the dead ends with the most milestones.
}

pub fn Backtracker.new(limit: Size?) -> Backtracker<S> { Backtracker { limit } }

// Notes that a search has found a route, which the path is about to follow.
pub fn Backtracker.begin_leg(edit self, path: Path<S>, widening: Widening) {
  // With no legs, each failure is final and keeps its own reason.
  if @limit == 0 { return }
  @legs.push(Leg { start: path.end, milestones_before: path.milestones.size, widening })
}

// Returns why planning has to end after this failure, or none if it can backtrack.
pub fn Backtracker.reason_to_stop(self, failure: Reason) -> Reason? {
  if failure == :step_limit { return failure }
  if not @legs.is_empty() {
    return if @limit == @dead_ends.size { :backtrack_limit } else { none }
  }

  if @has_met(:combination_limit, failure) { return :combination_limit }
  if @has_met(:width_limit, failure) { :width_limit } else { :nothing_new }
}

// Records the path's end as a dead end, and takes off its last leg. Returns how far the searches
// for that leg had widened.
pub fn Backtracker.give_back(
  edit self,
  simulation: S,
  goals: [S.Goal],
  edit path: Path<S>,
  reason: Reason,
) -> Widening {
  leg = @legs.pop() else panic("with no leg to give back, there's a reason to stop")
  if @is_furthest(path) { @furthest = path }
  @dead_ends.push(DeadEnd { actions: path.actions, reason })
  @skip_list.add(simulation, goals, path.end)
  path.go_back(leg.milestones_before, leg.start)
  leg.widening
}

// Ends planning with the first path that had the most milestones.
pub fn Backtracker.give_up(
  take self,
  reason: Reason,
  take path: Path<S>,
  take coverage: Coverage<S.Feature>,
) -> Outcome<S> {
  best = if @is_furthest(path) { path } else { @furthest else panic("one went as far") }
  :gave_up(reason, best.into_plan(coverage, @dead_ends))
}

// Whether this is the reason for the latest failure, or for any dead end.
fn Backtracker.has_met(self, reason: Reason, failure: Reason) -> Bool {
  failure == reason or @dead_ends.any(dead_end => dead_end.reason == reason)
}

// Whether a path has more milestones than any that led to a dead end.
fn Backtracker.is_furthest(self, path: Path<S>) -> Bool {
  furthest = @furthest else return true
  path.milestones.size > furthest.milestones.size
}
