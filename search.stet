// One breadth-first search at one width.

part proofs/search

import ./ids { includes }
import ./novelty {
  SearchCounts, Simulation, after_trying, are_offered, explored, features_of, is_novel, leads_to,
  offered, offers, outgrows, shows, stepped,
}
import ./seen { Seen, Width, are_too_many, has_seen_all }
import ./skip_list { SkipList }
import ./target { Target }
import ./trie { Full }
import ./widening { Losses }

// The actions that lead to a state, and the position of the goal that's reached there.
pub data Route<S: Simulation> { actions: List<S.Action>, end: S.State, goal: Size }

// A search is full when a state that it would keep would take it past its limit on combinations.
pub type Ending<S: Simulation> = reached(Route<S>) | stuck | full | out_of_steps

// The last step on the way to a kept state.
data Arrival<Action> { parent: Size, action: Action }

pub type Search<S: Simulation> {
  // The start, and then the kept states in the order that they were found, which is also the queue.
  pub readonly states: List<S.State>,
  arrivals: List<Arrival<S.Action>>,  // The arrival at position n is for the state at n + 1.
  pub readonly seen: Seen<S.Feature>,
  pub readonly losses: Losses,
  pub readonly steps: Size = 0,
  refused: Size = 0,
  pruned: Size = 0,
  pub readonly skipped: Size = 0,
}
  claim @states.size == @arrivals.size + 1 and @states.size == @seen.shown().size
  claim every at, arrival in @arrivals { arrival.parent <= at }
  claim if @losses.could_widening_help { @pruned > 0 }
  claim @losses.asks_about(@states.size)

// Fails if the start alone has too many combinations. `kept_before` is how many states the search
// before it kept, if that got stuck.
pub fn Search.new(
  simulation: S,
  start: S.State,
  width: Width,
  max_combinations: Size? = none,
  kept_before: Size? = none,
) -> Search<S> fails Full {
  claim if succeeds {
    result.is_of(simulation) and identical(result.states, [start])
  }

  claim if succeeds { result.seen.width == width and result.steps == 0 }
  claim if succeeds {
    result.seen.limit() == max_combinations
  } else {
    outgrows(simulation, start, width, max_combinations)
  }

  seen = Seen.new(width, simulation.features(start), max_combinations)
  Search { states: [start], arrivals: [], seen, losses: Losses.new(kept_before) }
}

// Explores until a step leads to a state that meets the target, and isn't on the skip list.
pub fn Search.run(
  edit self,
  simulation: S,
  target: Target<S>,
  max_steps: Int?,
  skip_list: SkipList<S> = SkipList.new(),
) -> Ending<S> {
  // This isn't a `proved require`, since each user's release would have to prove that again.
  spec was_sound = (old self).is_of(simulation)

  claim if was_sound { @is_of(simulation) }
  claim if was_sound and result is :reached(route) {
    leads_to(simulation, (old @states)[0], route.actions, route.end)
      and are_offered(simulation, (old @states)[0], route.actions)
      and target.is_reached(simulation, route.end, route.goal)
  }

  claim if result is :reached(route) {
    not route.actions.is_empty() and not skip_list.covers(simulation, target.goals, route.end)
  }

  // It isn't stuck while any step from a kept state would reach a goal that isn't skipped, or show
  // something new.
  claim if result is :stuck {
    every state in @states {
      @has_tried(simulation, state, offered(simulation, state), target, skip_list)
    }
  }

  // With nothing to skip, it's only stuck once it has explored just what the method says, with no
  // state left to expand.
  spec start = (old @states)[0]
  spec was_new =
    was_sound and (old @states).size == 1 and skips_nothing(simulation, target, skip_list)

  claim if was_new and result is :stuck { @has_explored(simulation, start) }
  claim if was_new and result is :full { outgrows(simulation, start, @seen.width, @seen.limit()) }
  claim if max_steps is some(limit) { @steps <= max(limit, old @steps) }
  claim if result is :out_of_steps { max_steps is some(limit) and @steps >= limit }
  claim @seen.width == old @seen.width and @seen.limit() == (old @seen).limit()

  var parent: Size = 0
  while parent < @states.size {
    invariant identical(@states[0], (old @states)[0])
    invariant parent <= @states.size
    invariant if was_sound { @is_of(simulation) }
    invariant every width: Width {
      if was_new and @stands_for(width) {
        identical(@states, explored(simulation, start, width, parent))
      }
    }

    // The states before `parent` have been expanded, and the rest are waiting.
    invariant every state in @states[..parent] {
      @has_tried(simulation, state, offered(simulation, state), target, skip_list)
    }

    choices = simulation.actions(@states[parent])

    // The steps in this loop say what the user's members returned, in the terms of the claims.
    // Without them, whether a user's release finds the proof depends on their types and their code.
    prove identical(choices, offered(simulation, @states[parent]))
    spec expanded = @states[..=parent]
    spec before = self
    for tried, action in choices {
      invariant if was_sound { @is_of(simulation) }
      invariant before.states.is_prefix_of(@states)
      invariant every width: Width {
        if was_new and @stands_for(width) {
          before.stands_for(width)
            and identical(
              @states,
              after_trying(simulation, before.states, expanded[parent], choices[..tried], width),
            )
        }
      }

      invariant @has_tried(simulation, expanded[parent], choices[..tried], target, skip_list)

      invariant every state in expanded[..parent] {
        @has_tried(simulation, state, offered(simulation, state), target, skip_list)
      }

      if max_steps is some(limit) and @steps >= limit { return :out_of_steps }
      @steps += 1
      state = simulation.step(@states[parent], action) else {
        // The action was refused.
        prove stepped(simulation, expanded[parent], action) is none
        @refused += 1
        continue
      }

      // The action led to `state`.
      prove identical(stepped(simulation, expanded[parent], action), some(state))
      prove is_move(simulation, @states[parent], action, state)
      proof step_is_judged(simulation, expanded[parent], choices, tried, state, target, skip_list)

      // This comes before pruning, since a state can reach a goal and show nothing new.
      if target.goal_reached(simulation, state) is some(goal) {
        if skip_list.has(simulation, target.goals, state) {
          @skipped += 1
          continue
        }

        actions = @actions_to(parent) + [action]
        proof if was_sound {
          path_leads_there(simulation, start, self, parent)

          // The parent's route, and then this action.
          one_more_move(simulation, start, @path_to(parent), @states[parent], action, state)
        }

        return :reached(Route { actions, end: state, goal })
      }

      // The method keeps this state just if it's novel.
      proof one_more_try(simulation, before.states, expanded[parent], choices, tried, state)
      spec next = state
      @keep_if_new(simulation, state, Arrival { parent, action }) catch _ {
        proof if was_new {
          step_outgrows(simulation, start, self, before.states, parent, choices, tried, next)
        }

        return :full
      }
    }

    // Trying all of a state's actions is what the method means by expanding it.
    proof one_more_expanded(simulation, start, before.states, parent, choices)
    parent += 1
  }

  @losses.note_stuck(@seen, @steps)
  :stuck
}

pub fn Search.counts(self) -> SearchCounts {
  claim result.width == @seen.width and result.steps == @steps
  claim result.kept == @states.size - 1 and result.kept <= result.combinations
  claim result.combinations == @seen.combination_total()
  claim if @seen.limit() is some(limit) { result.combinations <= limit }
  claim if @losses.could_widening_help { result.pruned > 0 }

  SearchCounts {
    width: @seen.width,
    steps: @steps,
    refused: @refused,
    kept: @arrivals.size,
    pruned: @pruned,
    features: @seen.kept_feature_count,
    combinations: @seen.combination_count(),
    skipped: @skipped,
  }
}

// This is the only place where a state is pruned.
fn Search.keep_if_new(
  edit self,
  simulation: S,
  take state: S.State,
  take arrival: Arrival<S.Action>,
) fails Full {
  require arrival.parent < @states.size
  spec from = (old @states)[old arrival.parent]
  spec features = features_of(simulation, old state)
  spec is_pruned = has_seen_all((old @seen).shown(), features, old @seen.width)

  claim if (old self).is_of(simulation)
      and is_move(simulation, from, old arrival.action, old state) {
    @is_of(simulation)
  }

  claim identical(@states, if is_pruned or fails { old @states } else { old @states + [old state] })
  claim every width: Width {
    if (old self).is_of(simulation) and @stands_for(width) {
      (old self).stands_for(width)
        and is_pruned == not is_novel(simulation, old @states, old state, width)
    }
  }

  claim if succeeds {
    @has_seen(features)
  } else {
    not is_pruned and are_too_many(@seen.shown() + [features], @seen.width, @seen.limit())
  }

  claim @seen.width == old @seen.width and @seen.limit() == (old @seen).limit()
  claim every other: List<S.Feature> {
    if (old self).has_seen(other) { @has_seen(other) }
  }

  // Coming back to a kept state, or only losing features, is never a reason to widen.
  claim if @losses.could_widening_help and not old @losses.could_widening_help {
    is_pruned
      and not includes((old @seen).shown()[old arrival.parent], features)
      and every other in (old @seen).shown() {
        not (includes(other, features) and includes(features, other))
      }
  }

  proof if @is_of(simulation) { novel_means_unseen(simulation, self, state) }
  listed = simulation.features(state)
  verdict = @seen.admit(listed, arrival.parent)
  @losses.note(edit @seen, verdict, listed.size)
  if verdict is :kept {
    @states.push(state)
    @arrivals.push(arrival)
  } else {
    @pruned += 1
  }

  proof if not is_pruned { seen_stays_seen((old @seen).shown(), features, @seen.width) }
}

// Returns the actions that lead from the start to the state at a position.
fn Search.actions_to(self, position: Size) -> List<S.Action> {
  require position < @states.size
  claim identical(result, @path_to(position))

  var actions = List<S.Action>(), at = position
  while at > 0 {
    invariant at < @states.size and identical(@path_to(at) + actions.reversed(), @path_to(position))
    decreases at

    arrival = @arrivals[at - 1]
    spec later = actions
    actions.push(arrival.action)

    // The prover only needs this if an action holds a stored function.
    proof last_comes_first(later, arrival.action, actions)
    at = arrival.parent
  }

  actions.reverse()
  actions
}

// The claims above are written in terms of these definitions, which are never compiled.

// Whether an action is offered in one state, and leads to the other.
pub spec fn is_move<S: Simulation>(
  simulation: S,
  from: S.State,
  action: S.Action,
  to: S.State,
) -> Bool {
  offers(simulation, from, action) and identical(stepped(simulation, from, action), some(to))
}

// Whether each kept state came from a move of this simulation, and was recorded by its features.
pub spec fn Search.is_of(self, simulation: S) -> Bool {
  (every at, state in @states { identical(@seen.shown()[at], features_of(simulation, state)) })
    and every at, arrival in @arrivals {
      is_move(simulation, @states[arrival.parent], arrival.action, @states[at + 1])
    }
}

// Whether a search at this width is known to have kept the same states so far.
pub spec fn Search.stands_for(self, width: Int) -> Bool {
  width == @seen.width or (width > @seen.width and @losses.are_all_covered(@seen.kept.all()))
}

// Whether it holds just the states that the method keeps, at each width that it stands for.
pub spec fn Search.has_explored(self, simulation: S, start: S.State) -> Bool {
  every width: Width {
    if @stands_for(width) {
      identical(@states, explored(simulation, start, width, @states.size))
    }
  }
}

pub spec fn Search.has_seen(self, features: [S.Feature]) -> Bool {
  has_seen_all(@seen.shown(), features, @seen.width)
}

// Whether none of these actions leads from the state to a goal that isn't skipped, or to anything
// new.
pub spec fn Search.has_tried(
  self,
  simulation: S,
  state: S.State,
  actions: [S.Action],
  target: Target<S>,
  skip_list: SkipList<S>,
) -> Bool {
  every action in actions {
    if stepped(simulation, state, action) is some(next) {
      if target.is_met(simulation, next) {
        skip_list.covers(simulation, target.goals, next)
      } else {
        @has_seen(features_of(simulation, next))
      }
    }
  }
}

// Whether no state that meets the target is on the skip list.
pub spec fn skips_nothing<S: Simulation>(
  simulation: S,
  target: Target<S>,
  skip_list: SkipList<S>,
) -> Bool {
  every state: S.State {
    not (target.is_met(simulation, state) and skip_list.covers(simulation, target.goals, state))
  }
}
