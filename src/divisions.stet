// What it means to split a network. Only claims use these definitions.

import ./network { Network, is_rising }

// An attempt to split a network: some nodes are removed, and the others are either in `side` or
// not. A network falls apart exactly if this can be done with nodes on both sides and no link
// across.
pub spec data Division<Node: Key + Copy> { removed: List<Node>, side: List<Node> }

pub spec fn Division.parts(self, a: Node, b: Node) -> Bool {
  not @removed.has(a) and not @removed.has(b) and @side.has(a) != @side.has(b)
}

pub spec fn Division.joins(self, a: Node, b: Node) -> Bool {
  not @removed.has(a) and not @removed.has(b) and @side.has(a) == @side.has(b)
}

// No link goes from one side to the other.
pub spec fn is_clean(network: Network, division: Division<Int>) -> Bool {
  every a, row in network.neighbors {
    every b in row { not division.parts(a, b) }
  }
}

pub spec fn splits(network: Network, division: Division<Int>) -> Bool {
  is_clean(network, division) and any a in 0..network.size() {
    any b in 0..network.size() { division.parts(a, b) }
  }
}

pub spec fn is_separator(network: Network, nodes: [Int]) -> Bool {
  (every node in nodes { 0 <= node < network.size() })
    and any division: Division<Int> { division.removed == nodes and splits(network, division) }
}

// All the nodes are linked to each other.
pub spec fn is_clique(network: Network) -> Bool {
  every a, row in network.neighbors {
    every b in 0..network.size() { a == b or row.has(b) }
  }
}

// Removing fewer than `k` nodes never splits the network.
pub spec fn withstands(network: Network, k: Int) -> Bool {
  every division: Division<Int> { division.removed.size >= k or not splits(network, division) }
}

pub spec fn is_threat(network: Network, division: Division<Int>, k: Int) -> Bool {
  division.removed.size < k and is_clean(network, division)
}

// Removing fewer than `k` other nodes always leaves this one on the same side as some target.
pub spec fn is_tied(network: Network, node: Int, is_target: [Bool], k: Int) -> Bool {
  every division: Division<Int> {
    if is_threat(network, division, k) and not division.removed.has(node) {
      any target, flag in is_target {
        flag and not division.removed.has(target) and not division.parts(node, target)
      }
    }
  }
}

// Removing fewer than `k` nodes never parts this one from a flagged one.
pub spec fn stays_with(network: Network, node: Int, flags: [Bool], k: Int) -> Bool {
  every division: Division<Int> {
    if is_threat(network, division, k) {
      every other, flag in flags { not (flag and division.parts(node, other)) }
    }
  }
}

// Removing fewer than `k` nodes never parts two flagged ones.
pub spec fn stay_together(network: Network, flags: [Bool], k: Int) -> Bool {
  every division: Division<Int> {
    if is_threat(network, division, k) {
      every a, has_a in flags {
        every b, has_b in flags { not (has_a and has_b and division.parts(a, b)) }
      }
    }
  }
}

// Removing fewer than `k` nodes always leaves a flagged one.
pub spec fn has_at_least(flags: [Bool], k: Int) -> Bool {
  every removed: List<Int> {
    removed.size >= k or any node, flag in flags { flag and not removed.has(node) }
  }
}

// Without any `k` nodes or fewer, both networks fall into the same sides.
pub spec fn have_same_sides(a: Network, b: Network, k: Int) -> Bool {
  a.size() == b.size() and every division: Division<Int> {
    division.removed.size > k or is_clean(a, division) == is_clean(b, division)
  }
}

// Two such networks have the same separators of up to `k` nodes.
pub proof fn small_separators_agree(thin: Network, network: Network, k: Int) {
  require have_same_sides(thin, network, k)
  claim every division: Division<Int> {
    division.removed.size > k or splits(thin, division) == splits(network, division)
  }

  claim withstands(thin, k) == withstands(network, k)
}

// The division removes at most `k` nodes, and leaves this one on a side that has no target.
pub spec fn strands(
  network: Network,
  division: Division<Int>,
  node: Int,
  is_target: [Bool],
  k: Int,
) -> Bool {
  is_threat(network, division, k + 1)
    and not division.removed.has(node)
    and every target, flag in is_target { not (flag and division.joins(node, target)) }
}

// Each is a separator of `k` nodes, in rising order.
pub spec fn are_separators(network: Network, found: [List<Int>], k: Int) -> Bool {
  every nodes in found {
    is_rising(nodes) and nodes.size == k and is_separator(network, nodes)
  }
}

// None of the nodes is protected.
pub spec fn spares(nodes: [Int], is_protected: [Bool]) -> Bool {
  every node in nodes { is_protected.get(node) != true }
}

// It's a separator of `k` nodes, in rising order, and none of them is protected.
pub spec fn is_unprotected_separator(
  network: Network,
  nodes: [Int],
  is_protected: [Bool],
  k: Int,
) -> Bool {
  is_rising(nodes)
    and nodes.size == k
    and is_separator(network, nodes)
    and spares(nodes, is_protected)
}

// Some separator of at most `k` nodes has this one.
pub spec fn is_in_a_separator(network: Network, node: Int, k: Int) -> Bool {
  any division: Division<Int> {
    division.removed.size <= k and splits(network, division) and division.removed.has(node)
  }
}

// These nodes are one whole piece of what's left without the separator.
pub spec fn is_side(network: Network, separator: [Int], side: [Int]) -> Bool {
  side.size > 0
    and side.all_distinct(node => node)
    and (every node in side { 0 <= node < network.size() and not separator.has(node) })
    and (every node in side {
      every next in network.neighbors[node] { side.has(next) or separator.has(next) }
    })
    and every division: Division<Int> {
      if division.removed == separator and is_clean(network, division) {
        every node in side { division.side.has(node) == division.side.has(side[0]) }
      }
    }
}
