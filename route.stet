// Finds a route to the next goal, with one search after another, and records their work.

part proofs/route

import ./novelty {
  Coverage, Options, Reason, Simulation, Width, are_offered, gets_stuck, is_widest_needed, leads_to,
  needs_more_room, offered,
}
import ./search { Route, Search, skips_nothing }
import ./skip_list { SkipList }
import ./target { Target }
import ./widening { Widening }

// Searches at the width so far, and starts again one wider each time that it gets stuck or is full,
// for as long as `widening` allows. The start itself isn't tested for the target.
pub fn route_to_goal<S: Simulation>(
  simulation: S,
  start: S.State,
  target: Target<S>,
  skip_list: SkipList<S>,
  options: Options,
  edit widening: Widening,
  edit coverage: Coverage<S.Feature>,
  edit steps_left: Int?,
) -> Route<S> fails Reason {
  spec was_within = (old coverage).is_within(options)
    and (old coverage).leaves(old steps_left, options)
    and old widening.width <= options.max_width

  // Only then are its searches the whole of the method, from width 1.
  spec is_first_try = old widening == Widening {}
    and skips_nothing(simulation, target, skip_list)
    and not target.is_met(simulation, start)

  claim if was_within {
    coverage.is_within(options)
      and coverage.leaves(steps_left, options)
      and widening.width <= options.max_width
  }

  claim (old coverage.searches).is_prefix_of(coverage.searches)
  claim if fails reason { reason != :backtrack_limit }
  claim if was_within and fails reason { coverage.bears_out(reason, options) }
  claim if is_first_try and fails reason {
    every width: Width {
      if reason.rules_out(width, options) {
        gets_stuck(simulation, start, width, state => target.is_met(simulation, state))
      }
    }
  }

  claim if is_first_try and fails :nothing_new { is_widest_needed(simulation, start, coverage) }

  claim if is_first_try and fails :width_limit { coverage.ends_in_pruning() }

  claim if is_first_try and fails :combination_limit { needs_more_room(simulation, start, options) }
  claim if succeeds {
    leads_to(simulation, start, result.actions, result.end)
      and are_offered(simulation, start, result.actions)
      and target.is_reached(simulation, result.end, result.goal)
  }

  claim if succeeds { not skip_list.covers(simulation, target.goals, result.end) }

  // How many states the search before this one kept, if it got stuck. It's no part of `widening`,
  // since a search that's run again after a backtrack has none before it. Keeping it there also
  // doubles the time that some users' releases take to prove.
  var kept_before: Size? = none
  loop {
    invariant if was_within or is_first_try { widening.width <= options.max_width }
    invariant if was_within {
      coverage.is_within(options) and coverage.leaves(steps_left, options)
    }

    invariant (old coverage.searches).is_prefix_of(coverage.searches)

    // Either a narrower search outgrew the limit, or they all got stuck.
    invariant if is_first_try and widening.was_any_full {
      needs_more_room(simulation, start, options)
    }

    invariant if is_first_try and not widening.was_any_full {
      every narrower in 1..widening.width {
        gets_stuck(simulation, start, narrower, state => target.is_met(simulation, state))
      }
    }

    decreases options.max_width - widening.width

    var search = Search<S>.new(
      simulation, start, widening.width, options.max_combinations, kept_before,
    ) catch _ {
      fail Reason.combination_limit
    }

    ending = search.run(simulation, target, steps_left, skip_list)
    steps_left = steps_left.map(left => left - search.steps)
    counts = search.counts()
    coverage.searches.push(counts)
    coverage.features.add_all(search.seen.features)
    match ending {
      :reached(route) => {
        coverage.features.extend(simulation.features(route.end))
        return route
      }
      :out_of_steps => fail Reason.step_limit
      :full => widening.was_any_full = true
      :stuck => {}
    }

    // For some of a user's types, finding these unaided takes too long a search.
    proof if is_first_try and ending is :stuck {
      stuck_at_each_width(simulation, start, search, target, skip_list)
      no_wider_search_is_needed(simulation, start, search, coverage)
    }

    widening.widen(search.losses, options.max_width)
    kept_before = if ending is :stuck { counts.kept } else { none }
  }
}
