// A line of places, each of which has its own feature and the given flags.
pub fn line_of_places(flags: List<List<Int>>) -> Graph {
  Graph {
    places: List.filled_by(flags.size, at => Place {
      exits: if at + 1 < flags.size { [at + 1] } else { [] },
      features: [at],
      flags: flags[at],
    }),
  }
}
