// Looks up the links among a group of nodes, without reading the rest of the network.

import ./network { Network }

// A network's links, arranged so that it's cheap to ask about one group after another.
pub type LinkIndex<Node: Key> { neighbors: Map<Node, Set<Node>> }

// A link's direction doesn't matter. One that's repeated, or that joins a node to itself, adds
// nothing.
pub fn LinkIndex.new<Node: Key + Copy + Owned>(links: [(Node, Node)]) -> LinkIndex<Node> {
  var neighbors = Map<Node, Set<Node>>()
  for (a, b) in links {
    neighbors.get_or_insert(a, Set()).add(b)
    neighbors.get_or_insert(b, Set()).add(a)
  }

  LinkIndex { neighbors }
}

// Returns the network of just these members. Its node i stands for their ith key.
internal fn LinkIndex.among<Node: Key + Copy + Owned>(self, members: Set<Node>) -> Network {
  var pairs = List<(Int, Int)>()
  for at in 0..members.size {
    near = @neighbors.get(members.key_at(at)) else continue
    for other in positions_in(members, near) {
      if other < at { pairs.push((other, at)) }
    }
  }

  Network.new(members.size, pairs)
}

// Returns the positions of the members that are in `near`.
fn positions_in<Node: Key + Copy + Owned>(members: Set<Node>, near: Set<Node>) -> List<Int> {
  // A hub can be in as many small groups as it has links, so those mustn't be read for each one.
  if near.size > members.size {
    List.filled_by(members.size, at => at).filter(at => near.has(members.key_at(at)))
  } else {
    near.filter_map(node => members.position(node))
  }
}
