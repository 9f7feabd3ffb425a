import ./graph { Graph, Place }

// Whether a list of just the first place has the second, if the goals are flags 0 and 1.
fn is_skipped(dead_end: Place, other: Place) -> Bool {
  graph = Graph { places: [dead_end, other] }
  var skip_list = SkipList<Graph>.new()
  skip_list.add(graph, [0, 1], 0)
  skip_list.has(graph, [0, 1], 1)
}

test "order, repeats and what isn't a goal don't tell a state from a dead end" {
  dead_end = Place { features: [1, 2], flags: [0] }
  expect is_skipped(dead_end, Place { features: [2, 1, 2], flags: [0, 7] })
  expect is_skipped(Place {}, Place {})
}

test "one feature or goal more or fewer tells a state from a dead end" {
  dead_end = Place { features: [1, 2], flags: [0] }
  expect not is_skipped(dead_end, Place { ..dead_end, features: each([], [1], [1, 3], [1, 2, 3]) })
  expect not is_skipped(dead_end, Place { ..dead_end, flags: each([], [1], [0, 1]) })
}

test "a state has to match one dead end, and not parts of several" {
  graph = Graph {
    places: [
      Place { features: [1], flags: [0] },
      Place { features: [2], flags: [1] },
      Place { features: [1], flags: [1] },
      Place { features: [1, 2], flags: [0] },
    ],
  }

  var skip_list = SkipList<Graph>.new()
  for at in 0..2 { skip_list.add(graph, [0, 1], at) }
  expect List.filled_by(4, at => skip_list.has(graph, [0, 1], at)) == [true, true, false, false]
}
