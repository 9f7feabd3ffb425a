// A slow, plain version of the planner, written from the spec's words. It calls none of the
// package.

// Every set of one to `width` of the features, each as a sorted list.
pub fn combinations(features: [Int], width: Int) -> List<List<Int>> {
  var subsets: List<List<Int>> = [[]]
  for feature in Set.of(features).keys().sorted() {
    subsets.append(subsets.filter(subset => subset.size < width).map(subset => subset + [feature]))
  }

  subsets.filter(subset => not subset.is_empty())
}

expect combinations([3, 1, 3, 2], 2).sorted() == [[1], [1, 2], [1, 3], [2], [2, 3], [3]]
