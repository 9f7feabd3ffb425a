// A set of combinations, each of which is a rising list of feature ids.
//
// A combination is stored as a shorter one plus its last id, so it takes the same room at any
// width, and finding it from that prefix takes one lookup.

pub type Id = u32

// Stands for one combination: the empty one is the root, and node n is the link at position n - 1.
type Node = u32

const root: Node = 0

data Link { prefix: Node, last: Id }

pub type Trie { links: Set<Link> }

pub fn Trie.new() -> Trie { Trie { links: Set() } }

// The number of combinations, not counting the empty one.
pub fn Trie.size(self) -> Size { @links.size }

// Adds every combination of up to `width` of the ids, which have to be in rising order.
pub fn Trie.add_combinations(edit self, ids: [Id], width: Int) { @add_all(root, ids, 0, width) }

// Adds each combination that extends the prefix by up to `room` of the ids from position `from` on.
// allow(deep-input): It's as deep as a combination is long, and a depth of n takes 2^n of those.
fn Trie.add_all(edit self, prefix: Node, ids: [Id], from: Size, room: Int) {
  claim terminates

  for at in from..ids.size {
    node = @add(prefix, ids[at])
    if room > 1 { @add_all(node, ids, at + 1, room - 1) }
  }
}

// Returns the node for the prefix followed by `last`, and adds it if it's new.
fn Trie.add(edit self, prefix: Node, last: Id) -> Node {
  link = Link { prefix, last }
  if @links.position(link) is some(at) { return Node(at + 1) }
  @links.add(link)
  Node(@links.size)
}
