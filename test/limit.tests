import novelty { Milestone }
import ./common/walks { seek, two_searches, walk }

test "a search with a turn counter widens once it's full" {
  :found(plan) = seek(6, Options { max_combinations: 100 }) else panic("expected a plan")
  expect plan.actions == [-1, -1, -1, 1, 1, 1, 1, 1, 1]
  expect rows(plan) == [(1, 187, 45, 93, 48, 100, 100, 0), (2, 67, 6, 37, 23, 19, 79, 0)]
}

test "a search may reach the limit exactly" {
  max_combinations: Size? = each(some(5658), none)
  :gave_up(reason, so_far) = walk(100, [9], Options { max_combinations }) else panic("no tile 9")
  expect reason == :nothing_new and rows(so_far) == two_searches
  expect so_far.coverage.features.size == 106
}

test "the state that makes a search full only adds a step and the plan's features" {
  options = Options { max_combinations: 5657 }
  :gave_up(reason, so_far) = walk(100, [9], options) else panic("no tile 9")
  expect reason == :combination_limit
  expect rows(so_far) == [two_searches[0], (2, 7, 1, 3, 2, 105, 5557, 0)]
  expect so_far.coverage.features.size == 106
}

test "a full search isn't called stuck, and doesn't widen without a reason" {
  expect walk(0, [9], Options { max_combinations: 6 }) is :gave_up(:nothing_new, stuck)
    and rows(stuck) == [(1, 10, 2, 4, 4, 6, 6, 0)]
  expect walk(0, [9], Options { max_combinations: 5 }) is :gave_up(:combination_limit, full)
    and rows(full) == [(1, 7, 1, 3, 2, 5, 5, 0)]
    and full.coverage.features.has(:tile(4))
}

test "a search whose start doesn't fit isn't run, however many steps are left" {
  options = Options { max_combinations: 1, max_steps: each(none, some(0)) }
  expect walk(0, [9], options) is :gave_up(:combination_limit, so_far) and rows(so_far).is_empty()
}

test "a state that meets a goal needs no room" {
  expect walk(0, [4], Options { max_combinations: 5 }) is :found(far)
    and far.actions == [1, 1, 1, 1]
    and rows(far) == [(1, 7, 1, 3, 2, 5, 5, 0)]
  expect walk(0, [0], Options { max_combinations: 0 }) is :found(here)
    and here.actions.is_empty()
    and rows(here).is_empty()
}

test "each search has the whole limit afresh, and the plan so far is returned" {
  options = Options { max_combinations: 3 }
  :gave_up(reason, so_far) = walk(0, [2, 9], options) else panic("no tile 9")
  expect reason == :combination_limit and so_far.actions == [1, 1]
  expect so_far.milestones == [Milestone { goal: 0, after: 2 }]
  expect rows(so_far) == [(1, 3, 1, 1, 0, 3, 3, 0), (1, 3, 0, 2, 0, 3, 3, 0)]
}

test "a full search outranks the width limit, but not the step limit" {
  first = (1, 1987, 495, 993, 498, 1000, 1000, 0)
  options = Options { max_combinations: 1000 }
  expect seek(6, Options { ..options, max_width: 1 }) is :gave_up(:combination_limit, narrow)
    and rows(narrow) == [first]
  expect seek(6, Options { ..options, max_steps: 2000 }) is :gave_up(:step_limit, short)
    and rows(short) == [first, (2, 13, 1, 9, 3, 13, 35, 0)]
}

test "planning ends, though a feature has no end of values and any width is allowed" {
  options = Options { max_combinations: 1000, max_width: 1_000_000_000 }
  :gave_up(reason, so_far) = seek(9, options) else panic("no tile 9")
  expect reason == :combination_limit
  expect rows(so_far) == [
    (1, 1987, 495, 993, 498, 1000, 1000, 0),
    (2, 1202, 149, 604, 448, 161, 1000, 0),
    (3, 948, 108, 479, 360, 87, 999, 0),
  ]
}
