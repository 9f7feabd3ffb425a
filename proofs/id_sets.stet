// How the sets are stored and indexed.

part of id_sets

spec fn start_at(entries: [Entry], at: Int) -> Int {
  if entries.get(at - 1) is some(entry) { entry.end } else { 0 }
}

// Whether each set's other ids come after those of the sets before it.
spec fn are_laid_out(entries: [Entry], total: Int) -> Bool {
  start_at(entries, entries.size) == total
    and every at, entry in entries { start_at(entries, at) <= entry.end <= total }
}

spec fn others_at(entries: [Entry], others: [Id], at: Int) -> [Id] {
  entry = entries.get(at) else return []
  start = start_at(entries, at)
  if start <= entry.end <= others.size { others[start..entry.end] } else { [] }
}

// Whether the first `count` of the ids are below this one.
spec fn are_below(ids: [Id], count: Size, id: Int) -> Bool {
  count <= ids.size and every at in 0..count { ids[at] < id }
}

spec fn streak_in(streaks: [Int], id: Id) -> Int { streaks.get(id) else 0 }

// Whether the set at this position has just the ids whose streaks reach it, and the others.
spec fn is_stored(ids: [Id], at: Int, streaks: [Int], others: [Id]) -> Bool {
  is_rising(ids) and is_rising(others) and every id: Id {
    ids.has(id) == (at < streak_in(streaks, id) or others.has(id))
  }
}

// Whether the others are those of the ids whose streaks don't reach this position.
spec fn are_others_of(ids: [Id], at: Int, streaks: [Int], others: [Id]) -> Bool {
  is_rising(others)
    and (every id in others { ids.has(id) })
    and every id in ids { at < streak_in(streaks, id) or others.has(id) }
}

// Whether the common ids are those with unbroken streaks, and the rest ended within `count` sets.
spec fn are_common(common: [Id], streaks: [Int], count: Int) -> Bool {
  is_rising(common) and (count > 0 or streaks.size == 0) and every id: Id {
    if common.has(id) {
      streak_in(streaks, id) == unbroken
    } else {
      streak_in(streaks, id) <= count
    }
  }
}

// Whether the keys are those of the first entries, and each summary's are numbered with no gaps.
spec fn is_index_of(keys: [(Summary, u32)], entries: [Entry]) -> Bool {
  keys.size <= entries.size and every at, key in keys {
    key.0 == entries[at].summary and every earlier: u32 {
      if earlier < key.1 { keys.has((key.0, earlier)) }
    }
  }
}
