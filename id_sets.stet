// A list of sets of ids, such as the features of a search's kept states.
//
// Facts that are true in every state should take the same room however many states there are, but
// nothing says in advance which those are. So each id has a *streak*, which is how many sets in a
// row have it, from the first on. A set has the ids whose streaks reach it, and only its *other*
// ids are stored with it. For [0, 1], [0, 1, 2], [0] and [0, 1], the streak of 0 is unbroken, that
// of 1 is two and that of 2 is zero, so the sets' other ids are [], [2], [] and [1].

part proofs/id_sets

import ./ids { Id, is_rising, same_size_same_ids }

// What two sets have to share, if they're the same.
data Summary { hash: u32, size: u32 }

// `end` is where the set's ids end in `others`.
data Entry { summary: Summary, end: Size }

// The streak of an id that every set has, so far.
const unbroken = Int.max_value()

pub type IdSets {
  common: List<Id> = [],    // The ids that every set has, in rising order.
  streaks: List<Int> = [],  // Each id's streak, up to the first set's last id.
  others: List<Id> = [],    // Each set's other ids, a set at a time.
  entries: List<Entry> = [],

  // For each set that has been indexed, its summary and how many sets before it have the same. The
  // count keeps the keys apart, so that a key's position is its set's, and no ids are stored again.
  index: Set<(Summary, u32)> = Set(),

  spelled: ProofOnly<List<List<Id>>>,  // Each set in full.
}
  claim @entries.size == @spelled.size and are_laid_out(@entries, @others.size)
  claim every at, ids in @spelled {
    is_stored(ids, at, @streaks, others_at(@entries, @others, at))
  }

  claim every at, ids in @spelled {
    @entries[at].summary.size == ids.size and @entries[at].summary == summary_of(ids)
  }
  claim are_common(@common, @streaks, @entries.size)
  claim is_index_of(@index.keys(), @entries)

pub fn IdSets.new() -> IdSets {
  claim result.all().size == 0 and result.is_indexed()

  IdSets { spelled: proof_only([]) }
}

pub fn IdSets.size(self) -> Size {
  claim result == @all().size

  @entries.size
}

pub fn IdSets.add(edit self, ids: [Id]) {
  proved require is_rising(ids)
  claim @all() == (old self).all() + [ids]

  at = @entries.size
  if at == 0 {
    @common = ids
    @streaks = new_streaks(ids)
  } else {
    end_streaks(edit @common, edit @streaks, ids, at)
  }

  for done, id in ids {
    invariant (old @others).is_prefix_of(@others)
    invariant are_others_of(ids[..done], at, @streaks, @others[(old @others).size..])

    if streak(@streaks, id) <= at { @others.push(id) }
  }

  @entries.push(Entry { summary: summary_of(ids), end: @others.size })
  @spelled = proof_only(@spelled + [ids])
  prove every earlier in 0..at {
    others_at(@entries, @others, earlier) == others_at(old @entries, old @others, earlier)
  }

  prove is_stored(ids, at, @streaks, others_at(@entries, @others, at))
}

fn new_streaks(ids: [Id]) -> List<Int> {
  proved require is_rising(ids)
  claim every id: Id {
    streak_in(result, id) == if ids.has(id) { unbroken } else { 0 }
  }

  last = ids.last() else return []
  var streaks = List.filled(Int(last) + 1, 0)
  for id in ids { streaks[id] = unbroken }

  streaks
}

// Ends the streak of each common id that the set at this position lacks.
fn end_streaks(edit common: List<Id>, edit streaks: List<Int>, ids: [Id], at: Size) {
  proved require is_rising(ids) and are_common(common, streaks, at)
  claim is_rising(common)
  claim every id: Id { common.has(id) == ((old common).has(id) and ids.has(id)) }
  claim every id: Id {
    streak_in(streaks, id)
      == if (old common).has(id) and not ids.has(id) { at } else { streak_in(old streaks, id) }
  }

  var passed: Size = 0, has_any_ended = false
  for done, id in common {
    invariant every each in common[done..] { are_below(ids, passed, each) }

    // So far, just the streaks of those that the set lacks have ended.
    invariant every each: Id {
      streak_in(streaks, each)
        == if common[..done].has(each) and not ids.has(each) {
          at
        } else {
          streak_in(old streaks, each)
        }
    }

    if not has_next(ids, edit passed, id) {
      streaks[id] = at
      has_any_ended = true
    }
  }

  if has_any_ended { common.retain(id => streaks[id] == unbroken) }
}

// Gets ready for `has`. This isn't part of `add`, since many searches never ask.
pub fn IdSets.update_index(edit self) {
  claim @is_indexed() and @all() == (old self).all()

  for at in @index.size..@entries.size {
    invariant @index.size == at and is_index_of(@index.keys(), @entries)

    summary = @entries[at].summary
    var earlier: u32 = 0
    spec before = @index.keys()
    while not @index.put((summary, earlier)) {
      invariant @index.keys() == before and every count: u32 {
        if count < earlier { before.has((summary, count)) }
      }

      earlier += 1
    }
  }
}

// Whether one of the sets has just these ids.
pub fn IdSets.has(self, ids: [Id]) -> Bool {
  proved require is_rising(ids) and @is_indexed()
  claim result == @all().has(ids)

  summary = summary_of(ids)
  var earlier: u32 = 0
  while @index.position((summary, earlier)) is some(at) {
    invariant every before, key in @index.keys() {
      if key.0 == summary and key.1 < earlier { @spelled[before] != ids }
    }

    proof same_size_same_ids(ids, @spelled[at])
    if @lacks(at, ids).is_empty() { return true }
    earlier += 1
  }

  // A set with these ids would have been indexed under their summary, with no gap before it.
  prove every at, key in @index.keys() { @spelled[at] != ids } by {
    if @spelled[at] == ids { prove key.0 == summary and key.1 < earlier }
  }

  false
}

// Returns those of the ids that the set at this position doesn't have.
pub fn IdSets.lacks(self, at: Size, ids: [Id]) -> List<Id> {
  proved require at < @all().size and is_rising(ids)
  claim is_rising(result)
  claim every id: Id { result.has(id) == (ids.has(id) and not @all()[at].has(id)) }
  claim result.is_empty() == every id in ids { @all()[at].has(id) }

  // This runs on each step of a search, so it's one pass, and builds no list but the result.
  others = @others_of(at)
  var lacked = List<Id>(), passed: Size = 0
  for done, id in ids {
    invariant every each in ids[done..] { are_below(others, passed, each) }
    invariant is_rising(lacked)
      and every each in lacked { ids[..done].has(each) and not @all()[at].has(each) }

    invariant every each in ids[..done] { lacked.has(each) or @all()[at].has(each) }

    if @streak(id) <= at and not has_next(others, edit passed, id) { lacked.push(id) }
  }

  lacked
}

// Returns those of the ids that aren't in every set.
pub fn IdSets.uncommon(self, ids: [Id]) -> List<Id> {
  proved require is_rising(ids)
  claim is_rising(result) and every id in result { ids.has(id) }
  claim every set in @all() {
    every id in ids { result.has(id) or set.has(id) }
  }

  ids.filter(id => @streak(id) != unbroken)
}

// Whether the set at this position has the id.
pub fn IdSets.holds(self, at: Size, id: Id) -> Bool {
  require at < @size()
  claim result == @all()[at].has(id)

  others = @others_of(at)
  at < @streak(id) or others.get(others.partition_point(each => each < id)) == id
}

pub fn IdSets.streak(self, id: Id) -> Int { streak(@streaks, id) }

// An id that the first set lacks has no streak, and may lie beyond the list.
fn streak(streaks: [Int], id: Id) -> Int { streaks.get(id) else 0 }

// Returns the other ids of the set at this position. Streaks account for the rest.
pub fn IdSets.others_of(self, at: Size) -> [Id] {
  @others[(if at == 0 { 0 } else { @entries[at - 1].end })..@entries[at].end]
}

// Each id is scrambled by itself and the results are added, so that the loop can use vectors.
fn summary_of(ids: [Id]) -> Summary {
  claim result.size == ids.size

  var hash: u32 = 0
  for id in ids {
    spread = id *% 0x9e37_79b1
    mixed = (spread ^ (spread >> 15)) *% 0x85eb_ca6b
    hash = hash +% (mixed ^ (mixed >> 13))
  }

  Summary { hash, size: u32(ids.size) }
}

// Whether the ids have this one, for a caller that asks about a higher id each time. `passed`
// counts those that needn't be looked at again, so all the questions take one pass over the list.
fn has_next(ids: [Id], edit passed: Size, id: Id) -> Bool {
  proved require is_rising(ids) and are_below(ids, passed, id)
  claim result == ids.has(id) and are_below(ids, passed, id + 1)

  while passed < ids.size and ids[passed] <= id {
    passed += 1
    if ids[passed - 1] == id { return true }
  }

  false
}

// The claims above are written in terms of these definitions, which are never compiled.

pub spec fn IdSets.all(self) -> [List<Id>] { @spelled }

pub spec fn IdSets.is_indexed(self) -> Bool { @index.size == @entries.size }
