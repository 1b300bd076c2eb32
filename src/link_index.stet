// Looks up the links among a group of nodes, without reading the rest of the network.

import ./network { Network }
import ./renaming { stands_for }

// A network's links, arranged so that it's cheap to ask about one group after another.
pub type LinkIndex<Node: Key> {
  pairs: Set<(Node, Node)>,
  // For each node, the other ends of the links that start with it.
  ends: Map<Node, List<Node>>,
}
  claim every pair in @pairs { @ends.get(pair.0) is some(row) and row.has(pair.1) }
  claim every start, row in @ends {
    every end in row { @pairs.has((start, end)) }
  }

// The links that it was made from, without repeats.
pub spec fn LinkIndex.links<Node: Key + Copy>(self) -> List<(Node, Node)> { @pairs.keys() }

pub fn LinkIndex.new<Node: Key + Copy + Owned>(links: [(Node, Node)]) -> LinkIndex<Node> {
  claim every link: (Node, Node) { result.links().has(link) == links.has(link) }

  pairs = Set.of(links)
  var ends = Map<Node, List<Node>>()
  for (start, end) in pairs { ends.get_or_insert(start, []).push(end) }
  LinkIndex { pairs, ends }
}

// Returns the network of just these members. Its node i stands for their ith key.
internal fn LinkIndex.among<Node: Key + Copy + Owned>(self, members: Set<Node>) -> Network {
  claim stands_for(result, members.keys(), @links())

  var inner = List<(Int, Int)>()
  for at in 0..members.size {
    invariant every link in inner { 0 <= link.0 < at and 0 <= link.1 < members.size }
    invariant every i in 0..at {
      every j, end in members.keys() { inner.has((i, j)) == @pairs.has((members.keys()[i], end)) }
    }

    inner.append(@ends_among(members, members.key_at(at)).map(end => (at, end)))
  }

  Network.new(members.size, inner)
}

// Returns the positions of the members that a link from `start` ends with.
fn LinkIndex.ends_among<Node: Key + Copy + Owned>(
  self,
  members: Set<Node>,
  start: Node,
) -> List<Int> {
  claim every at: Int {
    result.has(at) == (0 <= at < members.size and @pairs.has((start, members.keys()[at])))
  }

  row = @ends.get(start) else return []

  // A hub can be in as many small groups as it has links, so its row mustn't be read for each one.
  if row.size > members.size {
    List.filled_by(members.size, at => at).filter(at => @pairs.has((start, members.key_at(at))))
  } else {
    row.filter_map(end => members.position(end))
  }
}
