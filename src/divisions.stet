// What it means to split a network. Only claims use these definitions.

import ./network { Network }

// An attempt to split a network: some nodes are removed, and the others are either in `side` or
// not. A network falls apart exactly if this can be done with nodes on both sides and no link
// across.
pub spec data Division<Node: Exact> { removed: List<Node>, side: List<Node> }

pub spec fn Division.parts(self, a: Node, b: Node) -> Bool {
  not @removed.has(a) and not @removed.has(b) and @side.has(a) != @side.has(b)
}

// No link goes from one side to the other.
pub spec fn is_clean(network: Network, division: Division<Int>) -> Bool {
  every a, row in network.neighbors {
    every b in row { not division.parts(a, b) }
  }
}

pub spec fn splits(network: Network, division: Division<Int>) -> Bool {
  is_clean(network, division) and any a in 0..network.size() {
    any b in 0..network.size() { division.parts(a, b) }
  }
}

pub spec fn is_separator(network: Network, nodes: [Int]) -> Bool {
  (every node in nodes { 0 <= node < network.size() })
    and any division: Division<Int> { division.removed == nodes and splits(network, division) }
}

pub spec fn is_complete(network: Network) -> Bool {
  every a, row in network.neighbors {
    every b in 0..network.size() { a == b or row.has(b) }
  }
}
