// A set of combinations, each of which is a rising list of feature ids.
//
// A combination is stored as a shorter one plus its last id, so it takes the same room at any
// width, and finding it from that prefix takes one lookup.

pub type Id = u32

// Stands for one combination: the empty one is the root, and node n is the link at position n - 1.
type Node = u32

const root: Node = 0

data Link { prefix: Node, last: Id }

pub type Trie { links: Set<Link> }

pub fn Trie.new() -> Trie { Trie { links: Set() } }

// The number of combinations, not counting the empty one.
pub fn Trie.size(self) -> Size { @links.size }

// Adds every combination of up to `width` of the ids, which have to be in rising order.
pub fn Trie.add_combinations(edit self, ids: [Id], width: Int) { @add_all(root, ids, 0, width) }

// Does the same, given that every combination of `known` is here already. A step usually changes
// few features, so this skips most of the work.
pub fn Trie.add_combinations_beyond(edit self, known: [Id], ids: [Id], width: Int) {
  @add_fresh(root, ids, 0, without(ids, known), width)
}

// Adds each combination that extends the prefix by up to `room` of the ids from position `from` on.
// allow(deep-input): It's as deep as a combination is long, and a depth of n takes 2^n of those.
fn Trie.add_all(edit self, prefix: Node, ids: [Id], from: Size, room: Int) {
  claim terminates

  for at in from..ids.size {
    node = @add(prefix, ids[at])
    if room > 1 { @add_all(node, ids, at + 1, room - 1) }
  }
}

// Like `add_all`, but needs only the combinations that have a fresh id. `fresh` lists those of the
// ids from position `from` on.
// allow(deep-input): It's no deeper than `add_all`.
fn Trie.add_fresh(edit self, prefix: Node, ids: [Id], from: Size, fresh: [Id], room: Int) {
  claim terminates

  if room <= 1 { return @add_all(prefix, fresh, 0, 1) }

  var passed: Size = 0
  for at in from..ids.size {
    if passed == fresh.size { return }
    node = @add(prefix, ids[at])
    if ids[at] == fresh[passed] {
      passed += 1
      @add_all(node, ids, at + 1, room - 1)
    } else {
      @add_fresh(node, ids, at + 1, fresh[passed..], room - 1)
    }
  }
}

// Returns the node for the prefix followed by `last`, and adds it if it's new.
fn Trie.add(edit self, prefix: Node, last: Id) -> Node {
  link = Link { prefix, last }
  if @links.position(link) is some(at) { return Node(at + 1) }
  @links.add(link)
  Node(@links.size)
}

// Returns the ids that aren't among the others. Both lists are in rising order.
fn without(ids: [Id], others: [Id]) -> List<Id> {
  var rest = List<Id>(), at: Size = 0
  for id in ids {
    while at < others.size and others[at] < id { at += 1 }
    if at == others.size or others[at] != id { rest.push(id) }
  }

  rest
}
