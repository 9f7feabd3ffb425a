// A set of combinations, each of which is a rising list of feature ids.
//
// A combination is stored as a shorter one plus its last id, so it takes the same room at any
// width, and finding it from that prefix takes one lookup.

part proofs/trie

import ./ids { Id, is_rising }

// Stands for one combination: the empty one is the root, and node n is the link at position n - 1.
type Node = u32

const root: Node = 0

data Link { prefix: Node, last: Id }

// The combinations to add would take the trie past its limit.
pub data Full {}

pub type Trie {
  pub readonly limit: Size?,  // The most combinations that it may hold, even for a moment.
  links: Set<Link>,
  pub readonly lookups: Int = 0,       // How many times a combination has been found or added.
  spelled: ProofOnly<List<List<Id>>>,  // The ids in each node's combination.
}
  claim if @limit is some(limit) { @links.size <= limit }

  // Each node spells out its own combination, so none is stored or counted twice.
  claim @spelled.size == @links.size + 1 and @spelled[0].size == 0
  claim every at in 0..@links.size {
    link = @links.key_at(at)
    link.prefix <= at and @spelled[at + 1] == @spelled[link.prefix] + [link.last]
  }

  claim every node, combination in @spelled { combination.size <= node }
  claim every later in 0..@spelled.size {
    every earlier in 0..later { @spelled[earlier] != @spelled[later] }
  }

pub fn Trie.new(limit: Size?) -> Trie {
  claim every combination: List<Id> { result.has(combination) == combination.is_empty() }
  claim result.limit == limit

  Trie { limit, links: Set(), spelled: proof_only([[]]) }
}

// The number of combinations, not counting the empty one.
pub fn Trie.size(self) -> Size {
  claim result == @all().size - 1
  claim if @limit is some(limit) { result <= limit }

  @links.size
}

// Adds every combination of up to `width` of the ids, or none of them if they don't all fit. It
// fails at the first that doesn't, so the limit bounds its work too.
//
// Only the combinations with one of the `fresh` ids may be missing. A step usually changes few
// features, so that skips most of the work.
pub fn Trie.add_combinations(edit self, ids: [Id], fresh: [Id], width: Int) fails Full {
  proved require is_rising(ids) and width >= 1
  proved require is_rising(fresh) and every id in fresh { ids.has(id) }
  proved require @lacks_only([], ids, fresh, width)

  claim if succeeds { @has_gained(old self, [], ids, width) }
  claim if fails {
    @all() == (old self).all() and (old self).has_no_room_for(ids, width)
  }

  claim @limit == old @limit
  claim @size() >= (old self).size()
  claim (succeeds and @size() == (old self).size()) == every combination: List<Id> {
    if extends(combination, [], ids, width) { (old self).has(combination) }
  }

  before = @size()
  @add_fresh(root, ids, fresh, width) catch full {
    proof no_room_is_left(old self, self, ids, width)
    @truncate(before)
    fail full
  }

  proof if @size() > (old self).size() {
    added = @spelled[(old @spelled).size]
    prove @has(added) and not (old self).has(added)
  }
}

// Adds each combination that extends the prefix by up to `room` of the ids.
// allow(deep-input): It's as deep as a combination is long, and a depth of n takes 2^n of those.
fn Trie.add_all(edit self, prefix: Node, ids: [Id], room: Int) fails Full {
  proved require prefix < @spelled.size and is_rising(ids) and room >= 1
  spec start = (old @spelled)[prefix]

  claim if succeeds { @has_gained(old self, start, ids, room) }
  claim if fails { @fell_short(old self, start, ids, room) }
  claim @limit == old @limit
  claim terminates

  for at, id in ids {
    invariant @is_gaining(old self, start, ids, at, room)

    spec before = self
    node = @add(prefix, id)
    spec between = self
    if room > 1 { @add_all(node, ids[at + 1..], room - 1) }
    proof if room == 1 { no_room_gains_nothing(self, start + [id], ids[at + 1..]) }
    proof one_id_done(old self, before, between, self, start, ids, at, room)
  }

  proof all_ids_done(old self, self, start, ids, room)
}

// Like `add_all`, where only the combinations that have one of the `fresh` ids can be missing. It's
// a walk of its own so that `add_all`, where most of the time goes, has nothing more to test.
// allow(deep-input): It's no deeper than `add_all`.
fn Trie.add_fresh(edit self, prefix: Node, ids: [Id], fresh: [Id], room: Int) fails Full {
  proved require prefix < @spelled.size and is_rising(ids) and room >= 1
  proved require is_rising(fresh) and every id in fresh { ids.has(id) }
  spec start = (old @spelled)[prefix]

  proved require @lacks_only(start, ids, fresh, room)
  claim if succeeds { @has_gained(old self, start, ids, room) }
  claim if fails { @fell_short(old self, start, ids, room) }
  claim @limit == old @limit
  claim terminates

  if room == 1 {
    @add_all(prefix, fresh, 1)
    return
  }

  var rest = fresh
  for at, id in ids {
    invariant @is_gaining(old self, start, ids, at, room)
    invariant is_rising(rest) and every each in rest { ids[at..].has(each) }

    // This is why the loop can stop once no fresh ids are left.
    invariant @lacks_only(start, ids[at..], rest, room)

    if rest.is_empty() { return }

    spec before = self
    spec rest_before = rest
    proof next_id_extends(start, ids, at, room)
    node = @add(prefix, id)
    spec between = self
    if id == rest[0] {
      rest = rest[1..]
      @add_all(node, ids[at + 1..], room - 1)
    } else {
      proof longer_prefix_lacks_only(before, self, start, ids, at, rest, room)
      @add_fresh(node, ids[at + 1..], rest, room - 1)
    }

    proof one_id_done(old self, before, between, self, start, ids, at, room)
    proof later_ids_lack_only(before, self, start, ids, at, rest_before, rest, room)
  }

  proof all_ids_done(old self, self, start, ids, room)
}

// Returns the node for the prefix followed by `last`, and adds it if it's new.
fn Trie.add(edit self, prefix: Node, last: Id) -> Node fails Full {
  proved require prefix < @spelled.size
  spec combination = (old @spelled)[prefix] + [last]

  claim if succeeds { result < @spelled.size and @spelled[result] == combination }
  claim @spelled == old @spelled or @spelled == old @spelled + [combination]
  claim fails == (not (old self).has(combination) and old @limit == old @links.size)
  claim if fails { identical(self, old self) }
  claim @limit == old @limit

  link = Link { prefix, last }
  position = @links.position(link)
  if position is none and @limit == @links.size { fail Full {} }
  @lookups += 1
  if position is some(at) { return Node(at + 1) }
  @links.add(link)
  @spelled = proof_only(@spelled + [combination])
  Node(@links.size)
}

// Keeps just the first `size` combinations that were added.
fn Trie.truncate(edit self, size: Size) {
  proved require size <= @links.size
  claim @spelled == (old @spelled)[..=size] and @limit == old @limit

  while @links.size > size {
    invariant size <= @links.size and @links.keys().is_prefix_of((old @links).keys())

    @links.swap_remove(@links.key_at(@links.size - 1))
  }

  @spelled = proof_only(@spelled[..=size])
}

// The claims above are written in terms of these definitions, which are never compiled.

// Whether a combination is `start` followed by up to `room` of the ids, in rising order.
pub spec fn extends(combination: [Id], start: [Id], ids: [Id], room: Int) -> Bool {
  opaque

  start.size <= combination.size <= start.size + room
    and (every at in 0..start.size { combination[at] == start[at] })
    and every at in start.size..combination.size {
      ids.has(combination[at])
        and every earlier in start.size..at { combination[earlier] < combination[at] }
    }
}

pub spec fn Trie.all(self) -> [List<Id>] { @spelled }

pub spec fn Trie.has(self, combination: [Id]) -> Bool { @spelled.has(combination) }

// Whether this has just what it had before, and the extensions of `start`.
pub spec fn Trie.has_gained(self, before: Trie, start: [Id], ids: [Id], room: Int) -> Bool {
  before.spelled.is_prefix_of(@spelled) and every combination: List<Id> {
    @has(combination) == (before.has(combination) or extends(combination, start, ids, room))
  }
}

// Whether what's here and the combinations of the ids come to more than the limit, not counting the
// empty one.
pub spec fn Trie.has_no_room_for(self, ids: [Id], width: Int) -> Bool {
  limit = @limit else return false
  any needed: List<List<Id>> {
    needed.size - 1 > limit
      and needed.all_distinct(each => each)
      and every combination in needed { @has(combination) or extends(combination, [], ids, width) }
  }
}
