// Short ways to write a plan's searches, for the tests and the scripts.

import novelty { Plan, SearchCounts, Simulation }

// A search's width, steps, refused, kept, pruned, features, combinations and skipped.
pub type Row = (Int, Int, Int, Int, Int, Int, Int, Int)

pub fn rows<S: Simulation>(plan: Plan<S>) -> List<Row> { plan.coverage.searches.map(row) }

pub fn widths<S: Simulation>(plan: Plan<S>) -> List<Int> {
  plan.coverage.searches.map(search => Int(search.width))
}

fn row(counts: SearchCounts) -> Row {
  SearchCounts { width, steps, refused, kept, pruned, features, combinations, skipped } = counts
  (width, steps, refused, kept, pruned, features, combinations, skipped)
}
