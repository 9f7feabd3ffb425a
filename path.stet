// The plan so far, apart from the record of the work that went into it.

import ./novelty { Coverage, DeadEnd, GoalOrder, Milestone, Plan, Simulation }
import ./search { Route }
import ./target { Target }

pub type Path<S: Simulation> {
  pub readonly actions: List<S.Action>,
  pub readonly end: S.State,
  pub readonly milestones: List<Milestone>,
  pub readonly pending: List<Size>,  // The goals with no milestone, in the order of the list.
}

pub fn Path.new(start: S.State, goal_count: Size) -> Path<S> {
  pending = List.filled_by(goal_count, goal => Size(goal))
  Path { actions: [], end: start, milestones: [], pending }
}

// Says where a search from the path's end has to get to.
pub fn Path.target(self, goals: [S.Goal], order: GoalOrder) -> Target<S> {
  require not @pending.is_empty()

  wanted = match order {
    :nearest_first => @pending[..]
    :as_listed => @pending[..1]
  }

  Target { goals, wanted, earlier: @milestones }
}

// Adds a route from the path's end, and a milestone for its goal.
pub fn Path.follow(edit self, take route: Route<S>) {
  Route { actions, end, goal } = take route
  @actions.append(actions)
  @end = end
  @milestones.push(Milestone { goal, after: @actions.size })
  @pending.retain(each => each != goal)
}

// Keeps just the first `count` milestones and the actions up to them, which lead to `end`.
pub fn Path.go_back(edit self, count: Size, take end: S.State) {
  require count <= @milestones.size

  for milestone in @milestones[count..] { @pending.push(milestone.goal) }
  @pending.sort()
  @milestones.truncate(count)
  @actions.truncate(@milestones.last()?.after else 0)
  @end = end
}

pub fn Path.into_plan(
  take self,
  take coverage: Coverage<S.Feature>,
  take dead_ends: List<DeadEnd<S.Action>>,
) -> Plan<S> {
  Path { actions, end, milestones, .. } = take self
  Plan { actions, end, milestones, coverage, dead_ends }
}
