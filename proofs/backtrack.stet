// Why the legs stay true as the path grows and shrinks, and why no dead end is given back twice: a
// leg only ends in a state that's not on the skip list, and whatever joins the list before that leg
// is given back meets more goals.

part of backtrack

proof fn alike_go_as_far<S: Simulation>(
  simulation: S,
  goals: [S.Goal],
  one: S.State,
  other: S.State,
  order: GoalOrder,
  count: Int,
) {
  claim if are_alike(simulation, goals, one, other) {
    goes_beyond(simulation, one, goals, order, count)
      == goes_beyond(simulation, other, goals, order, count)
  }

  prove if are_alike(simulation, goals, one, other) {
    every met: List<Size> {
      could_be_reached(simulation, one, goals, order, met)
        == could_be_reached(simulation, other, goals, order, met)
    }
  }
}

pub proof fn advancing_is_sound<S: Simulation>(
  simulation: S,
  goals: [S.Goal],
  before: Backtracker<S>,
  short: Path<S>,
  route: Route<S>,
  after: Backtracker<S>,
  long: Path<S>,
) {
  require short.is_of(simulation, goals), before.is_of(simulation, goals, short)
  require short.may_follow(simulation, goals, route), long.has_followed(short, route)
  require if route.actions.size == 0 {
    identical(after, before)
  } else {
    after.has_begun_leg(before, short)
      and not is_progress(simulation, short.end, goals, short.milestones, short.order)
      and not before.skip_list.covers(simulation, goals, route.end)
  }

  claim long.is_of(simulation, goals) and after.is_of(simulation, goals, long)

  following_is_sound(simulation, goals, short, route, long)
  progress_goes_beyond(simulation, goals, short, short.end)
  prove before.has_true_legs(simulation, goals, short)
  prove every count: Size {
    if count <= short.milestones.size {
      identical(long.actions_up_to(count), short.actions_up_to(count))
    }
  }

  prove identical(short.actions_up_to(short.milestones.size), short.actions)
  prove after.has_true_dead_ends(simulation, goals, long.start)
  prove after.has_true_furthest(simulation, goals, long)
  prove after.has_true_legs(simulation, goals, long)
}

proof fn giving_back_is_sound<S: Simulation>(
  simulation: S,
  goals: [S.Goal],
  before: Backtracker<S>,
  long: Path<S>,
  after: Backtracker<S>,
  short: Path<S>,
) {
  require long.is_of(simulation, goals), before.is_of(simulation, goals, long)
  require long.pending.size > 0, before.legs.size > 0
  require not is_progress(simulation, long.end, goals, long.milestones, long.order)

  spec leg = before.legs[before.legs.size - 1]

  require short.has_gone_back(long, leg.milestones_before), identical(short.end, leg.start)
  require identical(after.legs, before.legs[..before.legs.size - 1])
  require identical(after.furthest, some(before.best(long)))
  require after.dead_ends.size == before.dead_ends.size + 1,
    before.dead_ends.is_prefix_of(after.dead_ends)
  require identical(after.dead_ends[before.dead_ends.size].actions, long.actions)
  require identical(after.skip_list.states, before.skip_list.states + [long.end])
  require if before.skip_list.is_of(simulation, goals) { after.skip_list.is_of(simulation, goals) }

  claim short.is_of(simulation, goals) and after.is_of(simulation, goals, short)

  prove before.has_true_legs(simulation, goals, long)
  prove before.has_true_dead_ends(simulation, goals, long.start)
  prove before.has_true_furthest(simulation, goals, long)
  going_back_is_sound(simulation, goals, long, leg.milestones_before, short)
  progress_goes_beyond(simulation, goals, long, long.end)
  prove every each in before.legs { not are_alike(simulation, goals, long.end, each.start) } by {
    alike_go_as_far(simulation, goals, long.end, each.start, long.order, each.milestones_before)
  }

  prove every count: Size {
    if count <= short.milestones.size {
      identical(long.actions_up_to(count), short.actions_up_to(count))
    }
  }

  prove after.has_true_dead_ends(simulation, goals, short.start)
  prove after.has_true_furthest(simulation, goals, short)
  prove after.has_true_legs(simulation, goals, short)
}

// Whatever lies beyond the furthest path is no dead end, so a search from there skips nothing.
pub proof fn nothing_is_skipped_beyond<S: Simulation>(
  simulation: S,
  goals: [S.Goal],
  backtracker: Backtracker<S>,
  path: Path<S>,
) {
  require path.is_of(simulation, goals), backtracker.is_of(simulation, goals, path)
  require backtracker.is_behind(path)
  claim every state: S.State {
    if is_progress(simulation, state, goals, path.milestones, path.order) {
      not backtracker.skip_list.covers(simulation, goals, state)
    }
  } by {
    progress_goes_beyond(simulation, goals, path, state)
    prove backtracker.has_true_furthest(simulation, goals, path)
    prove every dead_end in backtracker.skip_list.states {
      not are_alike(simulation, goals, dead_end, state)
    } by {
      alike_go_as_far(simulation, goals, dead_end, state, path.order, path.milestones.size)
    }
  }
}
