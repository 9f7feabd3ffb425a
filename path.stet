// The plan so far, apart from the record of the work that went into it.

part proofs/path

import ./novelty {
  Coverage, DeadEnd, GoalOrder, Milestone, Plan, Simulation, are_offered, are_orderly,
  could_be_reached, goes_beyond, holds_all, is_progress, leads_to, passes_milestone, replayed,
  satisfies,
}
import ./search { Route }
import ./target { Target, meets }

pub type Path<S: Simulation> {
  pub readonly order: GoalOrder,
  pub readonly actions: List<S.Action>,
  pub readonly end: S.State,
  pub readonly milestones: List<Milestone>,
  pub readonly pending: List<Size>,  // The goals with no milestone, in the order of the list.
}

pub fn Path.new(start: S.State, goal_count: Size, order: GoalOrder) -> Path<S> {
  pending = List.filled_by(goal_count, goal => Size(goal))
  Path { order, actions: [], end: start, milestones: [], pending }
}

// Says where a search from the path's end has to get to.
pub fn Path.target(self, goals: [S.Goal]) -> Target<S> {
  require not @pending.is_empty()
  claim @aims_at(result, goals)

  wanted = match @order {
    :nearest_first => @pending[..]
    :as_listed => @pending[..1]
  }

  Target { goals, wanted, earlier: @milestones }
}

// Adds a route from the path's end, and a milestone for its goal.
pub fn Path.follow(edit self, take route: Route<S>) {
  claim @has_followed(old self, old route)

  Route { actions, end, goal } = take route
  @actions.append(actions)
  @end = end
  @milestones.push(Milestone { goal, after: @actions.size })
  @pending.retain(each => each != goal)
}

// Adds a milestone for each goal that holds at the path's end when its turn comes. The earlier ones
// hold there already, so one pass over the pending goals is enough.
pub fn Path.add_goals_met(edit self, simulation: S, goals: [S.Goal]) {
  spec was_sound = (old self).has_pending_goals(goals.size)

  claim @has_same_route(old self)
  claim if was_sound { @has_added_goals_met(old self, simulation, goals) }

  var left = List<Size>()
  left.reserve(@pending.size)
  for done, goal in @pending {
    invariant if was_sound {
      is_split(@pending[..done], @milestones[(old @milestones).size..], left)
    }

    invariant every milestone in @milestones[(old @milestones).size..] {
      milestone.after == @actions.size
        and milestone.goal < goals.size
        and satisfies(simulation, @end, goals[milestone.goal])
    }

    invariant if was_sound {
      every each in left {
        not (@is_turn_of(each) and satisfies(simulation, @end, goals[each]))
      }
    }

    if @is_turn_of(goal) and meets(simulation, @end, goals[goal]) {
      @milestones.push(Milestone { goal, after: @actions.size })
    } else {
      left.push(goal)
    }
  }

  @pending = left
}

fn Path.is_turn_of(self, goal: Size) -> Bool {
  @order == :nearest_first or goal == @milestones.size
}

// Keeps just the first `count` milestones and the actions up to them, which lead to `end`.
pub fn Path.go_back(edit self, count: Size, take end: S.State) {
  require count <= @milestones.size
  claim @has_gone_back(old self, count) and identical(@end, old end)

  @pending.append(@milestones[count..].map(milestone => milestone.goal))
  @pending.sort()
  @milestones.truncate(count)
  @actions.truncate(@milestones.last()?.after else 0)
  @end = end
}

pub fn Path.into_plan(
  take self,
  take coverage: Coverage<S.Feature>,
  take dead_ends: List<DeadEnd<S.Action>>,
) -> Plan<S> {
  Path { actions, end, milestones, .. } = take self
  Plan { actions, end, milestones, coverage, dead_ends }
}

// The claims above are written in terms of these definitions, which are never compiled.

// Whether the path replays in this simulation, and its milestones are true of these goals.
pub spec fn Path.is_of(self, simulation: S, start: S.State, goals: [S.Goal]) -> Bool {
  opaque

  leads_to(simulation, start, @actions, @end)
    and are_offered(simulation, start, @actions)
    and holds_all(simulation, @end, goals, @milestones)
    and (every at in 0..@milestones.size {
      passes_milestone(simulation, start, goals, @actions, @milestones, at)
    })
    and are_orderly(@milestones, @actions.size)
    and @has_pending_goals(goals.size)
}

// Whether the pending goals are just those with no milestone, in the order of the list.
pub spec fn Path.has_pending_goals(self, goal_count: Int) -> Bool {
  @pending.size + @milestones.size == goal_count
    and goal_count <= Size.max_items()
    and is_in_order(@pending)
    and (every goal in @pending { goal < goal_count })
    and (every milestone in @milestones { not @pending.has(milestone.goal) })
    and (every goal in 0..goal_count {
      @pending.has(goal) or any milestone in @milestones { milestone.goal == goal }
    })
    and if @order == :as_listed {
      every at, milestone in @milestones { milestone.goal == at }
    }
}

// The actions that come before the first `count` milestones have all been reached.
pub spec fn Path.actions_up_to(self, count: Size) -> [S.Action] {
  last = @milestones.get(count - 1) else return []
  @actions[..min(last.after, @actions.size)]
}

pub spec fn Path.aims_at(self, target: Target<S>, goals: [S.Goal]) -> Bool {
  @pending.size > 0
    and identical(target.goals, goals)
    and target.earlier == @milestones
    and target.wanted == if @order == :as_listed { @pending[..1] } else { @pending[..] }
}

// Whether a route leads from the path's end to a goal that may come next.
pub spec fn Path.may_follow(self, simulation: S, goals: [S.Goal], route: Route<S>) -> Bool {
  leads_to(simulation, @end, route.actions, route.end)
    and are_offered(simulation, @end, route.actions)
    and holds_all(simulation, route.end, goals, @milestones)
    and @pending.has(route.goal)
    and route.goal < goals.size
    and satisfies(simulation, route.end, goals[route.goal])
    and if @order == :as_listed { route.goal == @milestones.size }
}

pub spec fn Path.has_followed(self, before: Path<S>, route: Route<S>) -> Bool {
  @order == before.order
    and identical(@actions, before.actions + route.actions)
    and identical(@end, route.end)
    and @milestones.size == before.milestones.size + 1
    and before.milestones.is_prefix_of(@milestones)
    and @milestones[before.milestones.size].goal == route.goal
    and @milestones[before.milestones.size].after == @actions.size
    and @pending == before.pending.filter(each => each != route.goal)
}

pub spec fn Path.has_same_route(self, before: Path<S>) -> Bool {
  @order == before.order
    and identical(@actions, before.actions)
    and identical(@end, before.end)
    and before.milestones.is_prefix_of(@milestones)
}

// Whether some pending goals that hold at the end got milestones, and none is left that could.
pub spec fn Path.has_added_goals_met(
  self,
  before: Path<S>,
  simulation: S,
  goals: [S.Goal],
) -> Bool {
  opaque

  if before.milestones.size > @milestones.size { return false }
  added = @milestones[before.milestones.size..]
  is_split(before.pending, added, @pending)
    and holds_all(simulation, @end, goals, added)
    and (every milestone in added { milestone.after == @actions.size })
    and (if @order == :as_listed {
      every at, milestone in @milestones { milestone.goal == at }
    })
    and every goal in @pending {
      goal < goals.size
        and not ((@order == :nearest_first or goal == @milestones.size)
          and satisfies(simulation, @end, goals[goal]))
    }
}

pub spec fn Path.has_gone_back(self, before: Path<S>, count: Size) -> Bool {
  @order == before.order
    and identical(@actions, before.actions_up_to(count))
    and count <= before.milestones.size
    and @milestones == before.milestones[..count]
    and (every later in 0..@pending.size {
      every earlier in 0..later { @pending[earlier] <= @pending[later] }
    })
    and is_permutation(@pending, before.pending + before.milestones[count..].map(each => each.goal))
}
