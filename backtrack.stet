// Backing out of dead ends: what to give back, where to search again, and when to stop.

part proofs/backtrack

import ./novelty {
  Coverage, DeadEnd, GoalOrder, Options, Outcome, Reason, Simulation, are_alike,
  are_different_places, could_be_reached, features_of, goes_beyond, is_progress, leads_to, replayed,
  satisfies,
}
import ./path { Path, following_is_sound, going_back_is_sound, progress_goes_beyond }
import ./search { Route }
import ./skip_list { SkipList }
import ./widening { Widening }

// What it takes to give back one search's actions and their milestones, and to run it again.
data Leg<State> { start: State, milestones_before: Size, widening: Widening }

pub type Backtracker<S: Simulation> {
  pub readonly limit: Size?,
  legs: List<Leg<S.State>> = [],  // Those in the path that may be given back.
  pub readonly dead_ends: List<DeadEnd<S.Action>> = [],
  pub readonly skip_list: SkipList<S> = SkipList.new(),
  // The path to the first of the dead ends with the most milestones.
  pub readonly furthest: Path<S>? = none,
}

pub fn Backtracker.new(limit: Size?) -> Backtracker<S> { Backtracker { limit } }

// Notes that a search has found a route, which the path is about to follow.
pub fn Backtracker.begin_leg(edit self, path: Path<S>, widening: Widening) {
  claim @has_begun_leg(old self, path)
  claim every options: Options {
    if (old self).is_within(options) and widening.width <= options.max_width { @is_within(options) }
  }

  // With no legs, each failure is final and keeps its own reason.
  if @limit == 0 { return }
  @legs.push(Leg { start: path.end, milestones_before: path.milestones.size, widening })
}

// Returns why planning has to end after this failure, or none if it can backtrack.
pub fn Backtracker.reason_to_stop(self, failure: Reason) -> Reason? {
  claim if result is none { @can_give_back() and failure != :step_limit }
  claim (result == :step_limit) == (failure == :step_limit)
  claim if result == :backtrack_limit { @limit == @dead_ends.size and not @legs.is_empty() }
  claim if result is some(reason) and reason is not :step_limit | :backtrack_limit {
    (reason == :nothing_new or @has_met(reason, failure))
      and (reason == :combination_limit or not @has_met(:combination_limit, failure))
      and (reason != :nothing_new or not @has_met(:width_limit, failure))
  }

  if failure == :step_limit { return failure }
  if not @legs.is_empty() {
    return if @limit == @dead_ends.size { :backtrack_limit } else { none }
  }

  if @has_met(:combination_limit, failure) { return :combination_limit }
  if @has_met(:width_limit, failure) { :width_limit } else { :nothing_new }
}

// Records the path's end as a dead end, and takes off its last leg. Returns how far the searches
// for that leg had widened.
pub fn Backtracker.give_back(
  edit self,
  simulation: S,
  goals: [S.Goal],
  edit path: Path<S>,
  reason: Reason,
) -> Widening {
  claim @has_given_back(old self, old path, path, simulation, goals)
  claim identical(@dead_ends, old @dead_ends + [DeadEnd { actions: old path.actions, reason }])
  claim every options: Options {
    if (old self).is_within(options) and (old self).can_give_back() {
      @is_within(options) and result.width <= options.max_width
    }
  }

  leg = @legs.pop() else panic("with no leg to give back, there's a reason to stop")
  if @is_furthest(path) { @furthest = path }
  @dead_ends.push(DeadEnd { actions: path.actions, reason })
  @skip_list.add(simulation, goals, path.end)
  path.go_back(leg.milestones_before, leg.start)
  leg.widening
}

// Ends planning with the first path that had the most milestones.
pub fn Backtracker.give_up(
  take self,
  reason: Reason,
  take path: Path<S>,
  take coverage: Coverage<S.Feature>,
) -> Outcome<S> {
  best = if @is_furthest(path) { path } else { @furthest else panic("one went as far") }
  :gave_up(reason, best.into_plan(coverage, @dead_ends))
}

// Whether this is the reason for the latest failure, or for any dead end.
fn Backtracker.has_met(self, reason: Reason, failure: Reason) -> Bool {
  failure == reason or @dead_ends.any(dead_end => dead_end.reason == reason)
}

// Whether a path has more milestones than any that led to a dead end.
fn Backtracker.is_furthest(self, path: Path<S>) -> Bool {
  furthest = @furthest else return true
  path.milestones.size > furthest.milestones.size
}

// The claims above are written in terms of these definitions, which are never compiled.

// Whether what's recorded is true of this simulation, and the legs are those of this path.
pub spec fn Backtracker.is_of(
  self,
  simulation: S,
  start: S.State,
  goals: [S.Goal],
  path: Path<S>,
) -> Bool {
  opaque

  are_different_places(simulation, start, goals, @dead_ends)
    and @has_true_skip_list(simulation, start, goals)
    and @has_true_furthest(simulation, start, goals, path.order)
    and @has_true_legs(simulation, start, goals, path)
}

// Whether the skip list covers just the states that are like one that a dead end's actions lead to.
spec fn Backtracker.has_true_skip_list(
  self,
  simulation: S,
  start: S.State,
  goals: [S.Goal],
) -> Bool {
  opaque

  every state: S.State {
    @skip_list.covers(simulation, goals, state) == any dead_end in @dead_ends {
      replayed(simulation, start, dead_end.actions) is some(end)
        and are_alike(simulation, goals, end, state)
    }
  }
}

// Whether the furthest path is an unfinished one for the same problem, and no dead end got further.
spec fn Backtracker.has_true_furthest(
  self,
  simulation: S,
  start: S.State,
  goals: [S.Goal],
  order: GoalOrder,
) -> Bool {
  opaque

  furthest = @furthest else return @dead_ends.size == 0
  @dead_ends.size > 0
    and furthest.is_of(simulation, start, goals)
    and furthest.order == order
    and furthest.pending.size > 0
    and every dead_end in @dead_ends {
      replayed(simulation, start, dead_end.actions) is some(end)
        and not goes_beyond(simulation, end, goals, order, furthest.milestones.size)
    }
}

// Whether each leg starts on the path, with no milestone owed, and none ends in a known dead end.
spec fn Backtracker.has_true_legs(
  self,
  simulation: S,
  start: S.State,
  goals: [S.Goal],
  path: Path<S>,
) -> Bool {
  opaque

  (@legs.size == 0 or not @skip_list.covers(simulation, goals, path.end))
    and every at, leg in @legs {
      leg.milestones_before < path.milestones.size
        and leads_to(simulation, start, path.actions_up_to(leg.milestones_before), leg.start)
        and not goes_beyond(simulation, leg.start, goals, path.order, leg.milestones_before)
        and (at == 0 or not @skip_list.covers(simulation, goals, leg.start))
        and every earlier in 0..at { @legs[earlier].milestones_before < leg.milestones_before }
    }
}

// Whether the limits on backtracks and on width have been kept.
pub spec fn Backtracker.is_within(self, options: Options) -> Bool {
  @limit == options.max_backtracks
    and (if @limit is some(limit) { @dead_ends.size <= limit and (limit > 0 or @legs.size == 0) })
    and every leg in @legs { leg.widening.width <= options.max_width }
}

pub spec fn Backtracker.can_give_back(self) -> Bool {
  @legs.size > 0 and if @limit is some(limit) { @dead_ends.size != limit }
}

// Whether every dead end had fewer milestones than the path has.
pub spec fn Backtracker.is_behind(self, path: Path<S>) -> Bool {
  if @furthest is some(furthest) { furthest.milestones.size < path.milestones.size } else { true }
}

// The first path that had the most milestones, if this is the latest.
pub spec fn Backtracker.best(self, path: Path<S>) -> Path<S> {
  furthest = @furthest else return path
  if @is_behind(path) { path } else { furthest }
}

pub spec fn Backtracker.has_begun_leg(self, before: Backtracker<S>, path: Path<S>) -> Bool {
  identical(@dead_ends, before.dead_ends)
    and identical(@skip_list, before.skip_list)
    and identical(@furthest, before.furthest)
    and if before.limit == 0 {
      identical(@legs, before.legs)
    } else {
      @legs.size == before.legs.size + 1
        and before.legs.is_prefix_of(@legs)
        and identical(@legs[before.legs.size].start, path.end)
        and @legs[before.legs.size].milestones_before == path.milestones.size
    }
}

// Whether the long path's end became a dead end, and its last leg came off to leave the short one.
pub spec fn Backtracker.has_given_back(
  self,
  before: Backtracker<S>,
  long: Path<S>,
  short: Path<S>,
  simulation: S,
  goals: [S.Goal],
) -> Bool {
  leg = before.legs.last() else return false
  short.has_gone_back(long, leg.milestones_before)
    and identical(short.end, leg.start)
    and identical(@legs, before.legs[..before.legs.size - 1])
    and identical(@furthest, some(before.best(long)))
    and @dead_ends.size == before.dead_ends.size + 1
    and before.dead_ends.is_prefix_of(@dead_ends)
    and identical(@dead_ends[before.dead_ends.size].actions, long.actions)
    and @skip_list.has_added(before.skip_list, simulation, goals, long.end)
}
