// Why the trie's two walks add every combination of the ids, and nothing else, and why they only
// stop short when there's no room.

part of trie

// Partway through `has_gained`: the extensions by the ids from position `at` on are still to come.
spec fn Trie.is_gaining(self, first: Trie, start: [Id], ids: [Id], at: Int, room: Int) -> Bool {
  0 <= at <= ids.size and first.spelled.is_prefix_of(@spelled) and every combination: List<Id> {
    (@has(combination) or extends(combination, start, ids[at..], room))
      == (first.has(combination) or extends(combination, start, ids, room))
  }
}

// Where a walk stops short of `has_gained`: it has reached the limit with nothing but extensions of
// `start`, and one of those is still missing.
spec fn Trie.fell_short(self, first: Trie, start: [Id], ids: [Id], room: Int) -> Bool {
  first.spelled.is_prefix_of(@spelled)
    and @limit == @links.size
    and (every combination: List<Id> {
      if @has(combination) {
        first.has(combination) or extends(combination, start, ids, room)
      }
    })
    and any missing: List<Id> { extends(missing, start, ids, room) and not @has(missing) }
}

spec fn avoids(combination: [Id], from: Size, fresh: [Id]) -> Bool {
  every at in from..combination.size { not fresh.has(combination[at]) }
}

// Whether each extension of `start` that's missing has a fresh id.
pub spec fn Trie.lacks_only(self, start: [Id], ids: [Id], fresh: [Id], room: Int) -> Bool {
  every combination: List<Id> {
    if extends(combination, start, ids, room) and avoids(combination, start.size, fresh) {
      @has(combination)
    }
  }
}

// An extension either goes on with the first id, or does without it.
proof fn split_extension(combination: [Id], start: [Id], ids: [Id], room: Int) {
  require ids.size > 0, is_rising(ids), room >= 1
  claim extends(combination, start, ids, room)
    == (extends(combination, start + [ids[0]], ids[1..], room - 1)
      or extends(combination, start, ids[1..], room))
}

proof fn empty_extension(combination: [Id], start: [Id], ids: [Id], room: Int) {
  require room >= 0, room == 0 or ids.size == 0
  claim extends(combination, start, ids, room) == (combination == start)
}

proof fn no_room_gains_nothing(trie: Trie, start: [Id], ids: [Id]) {
  require trie.has(start)
  claim trie.has_gained(trie, start, ids, 0)
}

proof fn one_id_done(
  first: Trie,
  before: Trie,
  between: Trie,
  after: Trie,
  start: [Id],
  ids: [Id],
  at: Int,
  room: Int,
) {
  require 0 <= at < ids.size, is_rising(ids), room >= 1
  require before.is_gaining(first, start, ids, at, room)
  require between.spelled == before.spelled
    or between.spelled == before.spelled + [start + [ids[at]]]
  require after.has_gained(between, start + [ids[at]], ids[at + 1..], room - 1)
  claim after.is_gaining(first, start, ids, at + 1, room)

  prove every combination: List<Id> {
    (after.has(combination) or extends(combination, start, ids[at + 1..], room))
      == (before.has(combination) or extends(combination, start, ids[at..], room))
  } by {
    split_extension(combination, start, ids[at..], room)
  }
}

proof fn all_ids_done(first: Trie, last: Trie, start: [Id], ids: [Id], room: Int) {
  require room >= 1, last.has(start), last.is_gaining(first, start, ids, ids.size, room)
  claim last.has_gained(first, start, ids, room)

  prove every combination: List<Id> {
    if extends(combination, start, ids[ids.size..], room) { last.has(combination) }
  } by {
    empty_extension(combination, start, ids[ids.size..], room)
  }
}

proof fn longer_prefix_lacks_only(
  before: Trie,
  after: Trie,
  start: [Id],
  ids: [Id],
  at: Int,
  fresh: [Id],
  room: Int,
) {
  require 0 <= at < ids.size, is_rising(ids), room >= 1, not fresh.has(ids[at])
  require before.spelled.is_prefix_of(after.spelled),
    before.lacks_only(start, ids[at..], fresh, room)
  claim after.lacks_only(start + [ids[at]], ids[at + 1..], fresh, room - 1)
}

proof fn later_ids_lack_only(
  before: Trie,
  after: Trie,
  start: [Id],
  ids: [Id],
  at: Int,
  fresh: [Id],
  rest: [Id],
  room: Int,
) {
  require 0 <= at < ids.size, is_rising(ids), room >= 1
  require every id in fresh { id == ids[at] or rest.has(id) }
  require before.spelled.is_prefix_of(after.spelled),
    before.lacks_only(start, ids[at..], fresh, room)
  claim after.lacks_only(start, ids[at + 1..], rest, room)
}

// Whatever a walk adds or misses after taking the id at `at` is an extension of `start` too.
proof fn next_id_extends(start: [Id], ids: [Id], at: Int, room: Int) {
  require 0 <= at < ids.size, is_rising(ids), room >= 1
  claim extends(start + [ids[at]], start, ids, room)
  claim every combination: List<Id> {
    if extends(combination, start + [ids[at]], ids[at + 1..], room - 1) {
      extends(combination, start, ids, room)
    }
  }
}

// What a full trie holds, and the combination that it's missing, are one too many.
proof fn no_room_is_left(first: Trie, last: Trie, ids: [Id], width: Int) {
  require last.fell_short(first, [], ids, width), last.limit == first.limit
  claim first.has_no_room_for(ids, width)

  prove every missing: List<Id> {
    if extends(missing, [], ids, width) and not last.has(missing) {
      first.has_no_room_for(ids, width)
    }
  } by {
    needed = last.spelled + [missing]
    prove needed.all_distinct(each => each)
  }
}
