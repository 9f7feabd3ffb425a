import ./model

fn Seen.keeps(edit self, features: [Feature], parent: Size = 0) -> Bool fails Full {
  @admit(features, parent) is :kept
}

test "at width 1, only a new feature is new" {
  var seen = Seen<Text>.new(1, ["hall", "lamp"])
  expect seen.keeps(["cellar"])
  expect not seen.keeps(["cellar", "lamp"])
  expect seen.combination_count() == 3
}

test "at width 2, a new pair of old features is new, but a new triple isn't" {
  var seen = Seen<Int>.new(2, [1, 2])
  expect seen.keeps([2, 3]) and seen.keeps([1, 3])
  expect not seen.keeps([1, 2, 3])
  expect seen.features.size == 3 and seen.combination_count() == 6
}

test "a state with fewer features than the width can still be new" {
  var seen = Seen<Int>.new(3, [])
  expect seen.keeps([7])
  expect not seen.keeps([7]) and not seen.keeps([])
}

test "order and repeats don't make a combination new" {
  var seen = Seen<Int>.new(2, [1, 2])
  expect not seen.keeps([2, 1]) and not seen.keeps([2, 2, 1, 1])
}

// There are few features, so that states overlap.
type FewFeatures = Int where 0 <= it < 7
type SmallWidth = Int where 1 <= it <= 5
type SmallLimit = Int where 0 <= it <= 40

test "Seen agrees with a plain set of combinations" (
  width: SmallWidth,
  start: List<FewFeatures>,
  states: List<(List<FewFeatures>, u8)>,
) {
  var seen = Seen<Int>.new(width, start.map(Int))
  var expected = Set.of(model.combinations(start.map(Int), width))
  for (state, pick) in states {
    features = state.map(Int)
    shown = model.combinations(features, width)
    parent = Int(pick) % seen.kept.size()
    expect seen.keeps(features, parent) == shown.any(combination => not expected.has(combination))
    expected.extend(shown)
    expect seen.combination_count() == expected.size
    expect seen.features.size == expected.count(combination => combination.size == 1)
  }
}

test "a state is refused just when it doesn't fit, and then adds no combinations" (
  width: SmallWidth,
  limit: SmallLimit,
  states: List<(List<FewFeatures>, u8)>,
) {
  var seen = Seen<Int>.new(width, [], Size(limit)), expected = Set<List<Int>>()
  for (state, pick) in states {
    features = state.map(Int)
    needed = expected.union(Set.of(model.combinations(features, width)))
    parent = Int(pick) % seen.kept.size()
    if needed.size > limit {
      expect seen.keeps(features, parent) fails Full {}
    } else {
      expect seen.keeps(features, parent) == (needed.size > expected.size)
      expected = needed
    }

    expect seen.combination_count() == expected.size
  }
}

// Working out all of its 10^14 combinations would never end.
test "a vast state costs only the limit's worth, as the start or later" {
  vast = List.filled_by(2000, feature => feature)
  expect Seen<Int>.new(5, vast, 1000) fails Full {}

  var seen = Seen<Int>.new(5, [0, 1], 1000)
  expect seen.keeps(vast) fails Full {}
  expect seen.combination_count() == 3 and seen.kept_feature_count == 2
}
