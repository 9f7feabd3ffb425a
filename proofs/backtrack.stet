// Why the legs stay true as the path grows and shrinks, and why no dead end is given back twice: a
// leg only ends in a state that's not on the skip list, and whatever joins the list before that leg
// is given back meets more goals.

part of backtrack

proof fn alike_go_as_far<S: Simulation>(
  simulation: S,
  goals: [S.Goal],
  one: S.State,
  other: S.State,
  order: GoalOrder,
  count: Int,
) {
  claim if are_alike(simulation, goals, one, other) {
    goes_beyond(simulation, one, goals, order, count)
      == goes_beyond(simulation, other, goals, order, count)
  }
}

// The prover takes this for granted, unless a state has a stored function or a `()` in it. Then the
// two lemmas below have to cite it wherever a state is kept in two places.
proof fn same_state<S: Simulation>(simulation: S, goals: [S.Goal], one: S.State, other: S.State) {
  require identical(one, other)
  claim every list: SkipList<S> {
    list.covers(simulation, goals, one) == list.covers(simulation, goals, other)
  }

  claim every order: GoalOrder {
    every count: Size {
      goes_beyond(simulation, one, goals, order, count)
        == goes_beyond(simulation, other, goals, order, count)
    }
  }

  claim every state: S.State {
    are_alike(simulation, goals, one, state) == are_alike(simulation, goals, other, state)
      and are_alike(simulation, goals, state, one) == are_alike(simulation, goals, state, other)
  }

  prove identical(features_of(simulation, one), features_of(simulation, other))
  prove every goal in goals {
    satisfies(simulation, one, goal) == satisfies(simulation, other, goal)
  }
}

pub proof fn advancing_is_sound<S: Simulation>(
  simulation: S,
  start: S.State,
  goals: [S.Goal],
  before: Backtracker<S>,
  short: Path<S>,
  route: Route<S>,
  after: Backtracker<S>,
  long: Path<S>,
) {
  require short.is_of(simulation, start, goals), before.is_of(simulation, start, goals, short)
  require short.may_follow(simulation, goals, route), long.has_followed(short, route)
  require after.has_begun_leg(before, short)
  require not is_progress(simulation, short.end, goals, short.milestones, short.order)
  require not before.skip_list.covers(simulation, goals, route.end)

  claim long.is_of(simulation, start, goals) and after.is_of(simulation, start, goals, long)

  following_is_sound(simulation, start, goals, short, route, long)
  progress_goes_beyond(simulation, start, goals, short, short.end)
  prove every count: Size {
    if count <= short.milestones.size {
      identical(long.actions_up_to(count), short.actions_up_to(count))
    }
  }

  // The rest is for the states that `same_state` is about. First, only the legs have changed.
  prove after.has_true_skip_list(simulation, start, goals),
    after.has_true_furthest(simulation, start, goals, long.order),
    before.has_true_legs(simulation, start, goals, short)

  // The earlier legs start where they did.
  prove every at, leg in after.legs[..before.legs.size] {
    not goes_beyond(simulation, leg.start, goals, long.order, leg.milestones_before)
      and (at == 0 or not after.skip_list.covers(simulation, goals, leg.start))
  } by {
    same_state(simulation, goals, leg.start, before.legs[at].start)
  }

  // A new one starts where the path used to end.
  if after.legs.size > before.legs.size {
    same_state(simulation, goals, after.legs[before.legs.size].start, short.end)
  }

  // The path now ends where the route does, which is no dead end.
  prove after.legs.size == 0 or not after.skip_list.covers(simulation, goals, long.end) by {
    same_state(simulation, goals, long.end, route.end)
  }

  // So the legs are true of the longer path.
  prove after.has_true_legs(simulation, start, goals, long)
}

// Milestones that took no actions belong to the leg before them, if there is one.
pub proof fn more_milestones_keep_legs<S: Simulation>(
  simulation: S,
  start: S.State,
  goals: [S.Goal],
  backtracker: Backtracker<S>,
  short: Path<S>,
  long: Path<S>,
) {
  require backtracker.is_of(simulation, start, goals, short), long.has_same_route(short)
  claim backtracker.is_of(simulation, start, goals, long)

  prove backtracker.has_true_legs(simulation, start, goals, short)
  prove every count: Size {
    if count <= short.milestones.size {
      identical(long.actions_up_to(count), short.actions_up_to(count))
    }
  }

  same_state(simulation, goals, long.end, short.end)
  prove backtracker.has_true_legs(simulation, start, goals, long)
}

pub proof fn giving_back_is_sound<S: Simulation>(
  simulation: S,
  start: S.State,
  goals: [S.Goal],
  before: Backtracker<S>,
  long: Path<S>,
  after: Backtracker<S>,
  short: Path<S>,
) {
  require long.is_of(simulation, start, goals), before.is_of(simulation, start, goals, long)
  require long.pending.size > 0, after.has_given_back(before, long, short, simulation, goals)
  require not is_progress(simulation, long.end, goals, long.milestones, long.order)
  claim short.is_of(simulation, start, goals) and after.is_of(simulation, start, goals, short)
  claim not is_progress(simulation, short.end, goals, short.milestones, short.order)

  prove before.has_true_legs(simulation, start, goals, long)
  prove before.has_true_skip_list(simulation, start, goals)

  leg = before.legs[before.legs.size - 1]
  going_back_is_sound(simulation, start, goals, long, leg.milestones_before, short)
  progress_goes_beyond(simulation, start, goals, long, long.end)

  // The dead end meets more goals than any leg's start, so those stay off the skip list.
  prove every each in before.legs { not are_alike(simulation, goals, long.end, each.start) } by {
    alike_go_as_far(simulation, goals, long.end, each.start, long.order, each.milestones_before)
  }

  prove every count: Size {
    if count <= short.milestones.size {
      identical(long.actions_up_to(count), short.actions_up_to(count))
    }
  }

  // The path now ends where the leg started.
  same_state(simulation, goals, short.end, leg.start)

  // No goal was owed there.
  progress_goes_beyond(simulation, start, goals, short, short.end)

  // The dead end's actions replay to where it used to end.
  if replayed(simulation, start, long.actions) is some(end) {
    same_state(simulation, goals, end, long.end)
  }

  prove after.has_true_skip_list(simulation, start, goals)

  // The rest is for the states that `same_state` is about. First, the dead end is recorded truly.
  prove are_different_places(simulation, start, goals, after.dead_ends),
    after.furthest is some(furthest) and furthest.is_of(simulation, start, goals),
    after.has_true_furthest(simulation, start, goals, short.order)

  // The legs that are left start where they did.
  prove every at, each in after.legs {
    not goes_beyond(simulation, each.start, goals, long.order, each.milestones_before)
      and (at == 0 or not after.skip_list.covers(simulation, goals, each.start))
  } by {
    same_state(simulation, goals, each.start, before.legs[at].start)
  }

  // So they're true of the shorter path.
  prove after.has_true_legs(simulation, start, goals, short)
}

// Whatever lies beyond the furthest path is no dead end, so a search from there skips nothing.
pub proof fn nothing_is_skipped_beyond<S: Simulation>(
  simulation: S,
  start: S.State,
  goals: [S.Goal],
  backtracker: Backtracker<S>,
  path: Path<S>,
) {
  require path.is_of(simulation, start, goals), backtracker.is_of(simulation, start, goals, path)
  require backtracker.is_behind(path)
  claim every state: S.State {
    if is_progress(simulation, state, goals, path.milestones, path.order) {
      not backtracker.skip_list.covers(simulation, goals, state)
    }
  } by {
    progress_goes_beyond(simulation, start, goals, path, state)
    prove every dead_end in backtracker.dead_ends {
      if replayed(simulation, start, dead_end.actions) is some(end) {
        not are_alike(simulation, goals, end, state)
      }
    } by {
      if replayed(simulation, start, dead_end.actions) is some(end) {
        alike_go_as_far(simulation, goals, end, state, path.order, path.milestones.size)
      }
    }
  }
}

// What `plan` needs of `Backtracker.is_of`.
pub proof fn backtracker_facts<S: Simulation>(
  simulation: S,
  start: S.State,
  goals: [S.Goal],
  backtracker: Backtracker<S>,
  path: Path<S>,
) {
  spec best = backtracker.best(path)

  require path.is_of(simulation, start, goals), backtracker.is_of(simulation, start, goals, path)

  claim are_different_places(simulation, start, goals, backtracker.dead_ends)
  claim (backtracker.furthest is none) == (backtracker.dead_ends.size == 0)
  claim best.is_of(simulation, start, goals) and best.order == path.order
  claim if path.pending.size > 0 { best.pending.size > 0 }
  claim every dead_end in backtracker.dead_ends {
    replayed(simulation, start, dead_end.actions) is some(state)
      and not goes_beyond(simulation, state, goals, path.order, best.milestones.size)
  }
}
