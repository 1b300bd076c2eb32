// Finds the fewest nodes whose removal splits a network.
//
// This is Even's method. Call two nodes inseparable if no separator that's smaller than the best so
// far leaves them on different sides. A few seeds are shown to be inseparable pair by pair, and
// become anchors. Then each other node joins them, by a fan to the anchors that's too wide for such
// a separator to block. Whenever a fan is too narrow, its bottleneck is a better separator.

import ./anchors { Anchors, joining_order }
import ./divisions { is_complete, is_separator }
import ./evidence { is_real_cut }
import ./fans { Cut, FanSearch }
import ./network { Network }

// `separator` is none if all the nodes are linked to each other.
pub data Weakness { connectivity: Size, separator: List<Int>? }

// Returns the network's connectivity, and a separator of that size. But a separator with at most
// `floor` nodes ends the search, so a connectivity that's no more than that may be too high.
pub fn weakness(network: Network, floor: Int) -> Weakness {
  claim match result.separator {
    some(nodes) => nodes.size == result.connectivity and is_separator(network, nodes)
    none => result.connectivity == max(network.size() - 1, 0) and is_complete(network)
  }

  least_linked = network.neighbors.find_min_by(row => row.size)
    else return Weakness { connectivity: 0, separator: none }

  var best = Cut { separator: network.neighbors[least_linked], side: [least_linked] }
  if best.separator.size == network.size() - 1 {
    proof full_rows_are_complete(network)
    return Weakness { connectivity: best.separator.size, separator: none }
  }

  if best.separator.size > floor { shrink(network, edit best, floor) }
  best.separator.sort()
  if not is_real_cut(network, best) { panic("a bottleneck always splits the network") }
  Weakness { connectivity: best.separator.size, separator: best.separator }
}

// Replaces a cut with one whose separator is smallest, or has at most `floor` nodes.
fn shrink(network: Network, edit best: Cut, floor: Int) {
  var search = FanSearch.new(network), anchors = Anchors.new(network)
  order = joining_order(network)
  seeds = order[..best.separator.size]
  for index, seed in seeds {
    // Only a separator with the seed in it can keep the seed from its neighbors, so a fan to those
    // is as good as paths to the seed itself.
    var is_near = network.flags(network.neighbors[seed])
    for other in seeds[..index] {
      if not is_near[other] { tie(network, other, is_near, edit search, edit best) }
      if best.separator.size <= floor { return }
      is_near[other] = true
    }

    anchors.add(network, seed, best.separator.size)
  }

  while anchors.next(order) is some(node) {
    tie(network, node, anchors.is_anchor, edit search, edit best)
    if best.separator.size <= floor { return }
    anchors.add(network, node, best.separator.size)
  }
}

// Makes the best cut so small that no smaller one can cut the node off from all the targets.
fn tie(network: Network, node: Int, is_target: [Bool], edit search: FanSearch, edit best: Cut) {
  if network.neighbors[node].count(neighbor => is_target[neighbor]) >= best.separator.size {
    return
  }

  fan = search.find(network, node, is_target, best.separator.size)
  if fan.bottleneck is some(cut) { best = cut }
}

proof fn full_rows_are_complete(network: Network) {
  require every row in network.neighbors { row.size >= network.size() - 1 }
  claim is_complete(network)

  prove every a, row in network.neighbors {
    every b in 0..network.size() { a == b or row.has(b) }
  } by {
    pigeonhole_in_range(row + [a], node => node, 0, network.size())
  }
}
