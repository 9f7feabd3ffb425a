// Finds action sequences in a black-box simulation, with no estimate of distance. It explores only
// the states that show a new feature, or a new combination of features.

pub module

part terms, proofs/novelty

import ./backtrack {
  Backtracker, advancing_is_sound, backtracker_facts, giving_back_is_sound,
  more_milestones_keep_legs, nothing_is_skipped_beyond,
}
import ./path { Path, adding_goals_is_sound, target_is_progress }
import ./route { route_to_goal }
import ./search { skips_nothing }
import ./seen
import ./target { Target }
import ./widening { Widening }

// What the planner needs to know about your game or system. The members can't use ports, so the
// same actions always lead to the same state.
pub trait Simulation {
  type State: Owned + Copy
  type Action: Owned + Copy
  type Feature: Key + Owned + Copy
  type Goal

  // The actions to try in a state, in the order to try them.
  actions(self, state: Self.State) -> List<Self.Action> uses nothing

  // The state that an action leads to, or none if the action is refused there.
  step(self, state: Self.State, action: Self.Action) -> Self.State? uses nothing

  // Facts that are true of a state, such as "the player is in room 3". Order and repeats don't
  // matter.
  features(self, state: Self.State) -> List<Self.Feature> uses nothing

  meets(self, state: Self.State, goal: Self.Goal) -> Bool uses nothing
}

pub type Width = seen.Width

pub data Options {
  // The most features in a combination. A state with n features has about n^width combinations.
  max_width: Width = 3,

  // The most calls of the step function, over all the searches. If a feature has no end of values,
  // as a score or a clock has, a search may only widen once it's full, so leave room for that.
  max_steps: Size? = none,

  // The most combinations that one search may hold. A search that needs more is full, and ends.
  max_combinations: Size? = 5_000_000,

  order: GoalOrder = :nearest_first,

  // The most times, in all, that the planner may back out of a dead end and look for another way.
  max_backtracks: Size? = 0,
}

// Which goal to tackle next: whichever a search reaches first, or the next in the list. Listing
// them helps when the nearest goal leads into a dead end.
pub type GoalOrder = nearest_first | as_listed

// There's no case for "impossible". Pruning can discard the only way to a goal, and so can the way
// that an earlier goal was reached.
pub type Outcome<S: Simulation> = found(Plan<S>) | gave_up(Reason, Plan<S>)

// Why the planner stopped. None of these says that there's no plan.
pub type Reason = width_limit | step_limit | nothing_new | combination_limit | backtrack_limit

Reason is Shown {
  fn text(self) -> Text {
    match self {
      :width_limit => "no plan was found within max_width, but a wider search may find one"
      :step_limit => "no plan was found within max_steps, but a longer search may find one"
      :nothing_new =>
        "these features showed nothing new, but other features or goals may find a plan"
      :combination_limit =>
        "a search outgrew max_combinations, but a larger limit or fewer features may find a plan"
      :backtrack_limit =>
        "no plan was found within max_backtracks, but more backtracks may find a plan"
    }
  }
}

// If the planner gave up, this is the first plan that had the most milestones.
pub data Plan<S: Simulation> {
  actions: List<S.Action>,
  end: S.State,  // The state that the actions lead to.
  // The goals that were reached, in order. All of them hold at the end.
  milestones: List<Milestone>,
  coverage: Coverage<S.Feature>,       // This takes in the work that was given back.
  dead_ends: List<DeadEnd<S.Action>>,  // One for each backtrack, in order.
}

// A place where the planner found no way on, though there may be one. The actions lead there from
// the start, and the reason is the one that it would have given up with.
pub data DeadEnd<Action> { actions: List<Action>, reason: Reason }

// The goal at position `goal` in your list was reached after this many of the plan's actions.
pub data Milestone { goal: Size, after: Size }

pub data Coverage<Feature: Key> {
  features: Set<Feature>,        // Each feature of each state that the planner came across.
  searches: List<SearchCounts>,  // In the order that they ran.
}

// How many times the step function was called.
pub fn Coverage.steps(self) -> Int {
  claim result == @step_total()

  @searches.sum(search => search.steps)
}

// What one search did, from one state and at one width. The state that it started from isn't
// counted as kept, and one that reached a goal, was skipped or made it full is neither kept nor
// pruned.
pub data SearchCounts {
  width: Width,
  steps: Size = 0,    // Calls of the step function.
  refused: Size = 0,  // Steps that returned none.
  kept: Size = 0,
  pruned: Size = 0,
  features: Size = 0,      // Different features in the start and the kept states.
  combinations: Size = 0,  // Different sets of one to `width` features in those states.
  skipped: Size = 0,       // Steps that reached a goal in a dead end that was given back.
}

// Looks for actions that lead from the start to a state that meets all the goals.
//
// It searches for one more goal at a time, from where the last one was reached. A search may undo
// earlier goals on the way, but ends only where they hold again. If it finds no way on, it gives
// back the last search's actions and runs that search again, up to `max_backtracks` times.
pub fn plan<S: Simulation>(
  simulation: S,
  start: S.State,
  goals: [S.Goal],
  options: Options = Options {},
) -> Outcome<S> {
  spec made = match result {
    :found(whole) => whole
    :gave_up(_, partial) => partial
  }

  claim leads_to(simulation, start, made.actions, made.end)
  claim are_offered(simulation, start, made.actions)
  claim holds_all(simulation, made.end, goals, made.milestones)
  claim if result is :found(_) {
    every goal in goals { simulation.meets(made.end, goal) }
  }

  claim every at in 0..made.milestones.size { made.passes(simulation, start, goals, at) }
  claim made.has_orderly_milestones()
  claim (result is :found(_)) == (made.milestones.size == goals.size)
  claim if options.order == :as_listed {
    every at, milestone in made.milestones { milestone.goal == at }
  }

  claim made.coverage.is_within(options)
  claim if result is :gave_up(reason, _) and (reason != :width_limit or made.dead_ends.is_empty()) {
    made.coverage.bears_out(reason, options)
  }

  claim if result is :gave_up(:width_limit, _) { made.coverage.has_width(options.max_width) }

  // Each backtrack gave back a real place, and one that's like none before it.
  claim if options.max_backtracks is some(limit) { made.dead_ends.size <= limit }
  claim are_different_places(simulation, start, goals, made.dead_ends)
  claim if result is :gave_up(:backtrack_limit, _) {
    options.max_backtracks is some(limit) and made.dead_ends.size == limit and limit > 0
  }

  // Backtracking never costs a milestone, or hides a limit that made a dead end.
  claim if result is :gave_up(reason, _) {
    every dead_end in made.dead_ends {
      replayed(simulation, start, dead_end.actions) is some(state)
        and not goes_beyond(simulation, state, goals, options.order, made.milestones.size)
        and reason.accounts_for(dead_end.reason)
    }
  }

  // Unless it runs out of steps, combinations or backtracks, it only gives up if each width that it
  // may use gets stuck on the way to the next goal. With `:nothing_new`, so does every larger
  // width.
  claim if result is :gave_up(reason, _) {
    every width: Width {
      if reason.rules_out(width, options) {
        is_stuck_after(simulation, made.end, width, goals, made.milestones, options.order)
      }
    }
  }

  // After a backtrack, the last search didn't start at the plan's end, and may have skipped states.
  claim if result is :gave_up(:nothing_new, _) and made.dead_ends.is_empty() {
    is_widest_needed(simulation, made.end, made.coverage)
  }

  // A wider search is never advised after one that pruned nothing.
  claim if result is :gave_up(:width_limit, _) and made.dead_ends.is_empty() {
    made.coverage.ends_in_pruning()
  }

  // The limit on combinations is only blamed if it's really too small.
  claim if result is :gave_up(:combination_limit, _) and made.dead_ends.is_empty() {
    needs_more_room(simulation, made.end, options)
  }

  var so_far = Path<S>.new(start, goals.size, options.order), widening = Widening {}
  spec unmoved = so_far
  so_far.add_goals_met(simulation, goals)
  proof adding_goals_is_sound(simulation, start, goals, unmoved, so_far)

  var backtracker = Backtracker<S>.new(options.max_backtracks)
  var coverage = Coverage { features: Set.of(simulation.features(start)), searches: [] }

  // Adding up the searches' steps before each one would get slower as the list grew.
  var steps_left: Int? = options.max_steps
  while not so_far.pending.is_empty() {
    invariant coverage.is_within(options) and coverage.leaves(steps_left, options)
    invariant so_far.is_of(simulation, start, goals) and so_far.order == options.order
    invariant backtracker.is_of(simulation, start, goals, so_far) and backtracker.is_within(options)
    invariant not is_progress(simulation, so_far.end, goals, so_far.milestones, so_far.order)
    invariant widening.width <= options.max_width
    invariant if backtracker.is_behind(so_far) { widening == Widening {} }
    invariant has_fair_reasons(backtracker.dead_ends, coverage, options)
    invariant if backtracker.furthest is some(furthest) {
      is_stuck_as_told(simulation, goals, furthest, backtracker.dead_ends, options)
    }

    spec backtracker_before = backtracker
    spec path_before = so_far
    target = so_far.target(goals)
    proof target_is_progress(simulation, start, goals, so_far, target)
    proof backtracker_facts(simulation, start, goals, backtracker, so_far)
    proof if backtracker.is_behind(so_far) {
      nothing_is_skipped_beyond(simulation, start, goals, backtracker, so_far)
    }

    prove if backtracker.is_behind(so_far) {
      skips_nothing(simulation, target, backtracker.skip_list)
    }

    route = route_to_goal(
      simulation,
      so_far.end,
      target,
      backtracker.skip_list,
      options,
      edit widening,
      edit coverage,
      edit steps_left,
    ) catch failure {
      // If a state holds a Set, the next step takes too long a search without this.
      proof stuck_short_of_target(simulation, goals, so_far, target)
      prove if backtracker.is_behind(so_far) {
        every width: Width {
          if failure.rules_out(width, options) {
            is_stuck_after(simulation, so_far.end, width, goals, so_far.milestones, options.order)
          }
        }
      }

      if backtracker.reason_to_stop(failure) is some(reason) {
        return backtracker.give_up(reason, so_far, coverage)
      }

      widening = backtracker.give_back(simulation, goals, edit so_far, failure)
      proof giving_back_is_sound(
        simulation, start, goals, backtracker_before, path_before, backtracker, so_far,
      )
      continue
    }

    spec followed = route
    backtracker.begin_leg(so_far, widening)
    so_far.follow(route)
    proof advancing_is_sound(
      simulation, start, goals, backtracker_before, path_before, followed, backtracker, so_far,
    )

    // The goals that take no search of their own belong to this leg.
    spec arrived = so_far
    so_far.add_goals_met(simulation, goals)
    proof adding_goals_is_sound(simulation, start, goals, arrived, so_far)
    proof more_milestones_keep_legs(simulation, start, goals, backtracker, arrived, so_far)
    widening = Widening {}
  }

  proof backtracker_facts(simulation, start, goals, backtracker, so_far)

  // If a state holds a Set, finding this here takes too long a search.
  proof no_goal_is_left(simulation, start, goals, so_far)
  :found(so_far.into_plan(coverage, backtracker.dead_ends))
}

// Returns the state that the actions lead to, or none if one of them is refused.
pub fn replay<S: Simulation>(simulation: S, start: S.State, actions: [S.Action]) -> S.State? {
  claim identical(result, replayed(simulation, start, actions))

  var state = start
  for action in actions {
    // If a state holds a Map, finding this unaided takes a long search.
    proof unfold stepped(simulation, state, action)
    state = try simulation.step(state, action)
  }

  state
}
