// Why the routes to the goals can be joined into one plan.

part of novelty

proof fn replay_goes_on<S: Simulation>(
  simulation: S,
  start: S.State,
  first: [S.Action],
  middle: S.State,
  rest: [S.Action],
) {
  require leads_to(simulation, start, first, middle)
  claim identical(replayed(simulation, start, first + rest), replayed(simulation, middle, rest))
  claim if are_offered(simulation, start, first) and are_offered(simulation, middle, rest) {
    are_offered(simulation, start, first + rest)
  }

  if rest.size > 0 {
    replay_goes_on(simulation, start, first, middle, rest[..rest.size - 1])
  }
}
