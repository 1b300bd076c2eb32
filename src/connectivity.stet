// Finds the fewest nodes whose removal splits a network.
//
// This is Even's method. Call two nodes inseparable if no separator that's smaller than the best so
// far leaves them on different sides. A few seeds are shown to be inseparable pair by pair, and
// become anchors. Then each other node joins them, by a fan to the anchors that's too wide for such
// a separator to block. Whenever a fan is too narrow, its bottleneck is a better separator.

import ./anchors { Anchors, joining_order }
import ./fans { FanSearch }
import ./network { Network }

// `separator` is none if all the nodes are linked to each other.
pub data Weakness { connectivity: Size, separator: List<Int>? }

// Returns the network's connectivity, and a separator of that size. But a separator with at most
// `floor` nodes ends the search, so a connectivity that's no more than that may be too high.
pub fn weakness(network: Network, floor: Int) -> Weakness {
  least_linked = network.neighbors.min_by(row => row.size)
    else return Weakness { connectivity: 0, separator: none }

  if least_linked.size == network.size() - 1 {
    return Weakness { connectivity: least_linked.size, separator: none }
  }

  var separator = copy least_linked
  if separator.size > floor { shrink(network, edit separator, floor) }
  Weakness { connectivity: separator.size, separator: separator.sorted() }
}

// Replaces a separator with a smallest one, or with any that has at most `floor` nodes.
fn shrink(network: Network, edit separator: List<Int>, floor: Int) {
  var search = FanSearch.new(network), anchors = Anchors.new(network)
  order = joining_order(network)
  seeds = order[..separator.size]
  for index, seed in seeds {
    // Only a separator with the seed in it can keep the seed from its neighbors, so a fan to those
    // is as good as paths to the seed itself.
    var is_near = List.filled(network.size(), false)
    for neighbor in network.neighbors[seed] { is_near[neighbor] = true }
    for other in seeds[..index] {
      if not is_near[other] { tie(network, other, is_near, edit search, edit separator) }
      if separator.size <= floor { return }
      is_near[other] = true
    }

    anchors.add(network, seed, separator.size)
  }

  while anchors.next(order) is some(node) {
    tie(network, node, anchors.is_anchor, edit search, edit separator)
    if separator.size <= floor { return }
    anchors.add(network, node, separator.size)
  }
}

// Makes `separator` small enough that no smaller one can cut the node off from all the targets.
fn tie(
  network: Network,
  node: Int,
  is_target: [Bool],
  edit search: FanSearch,
  edit separator: List<Int>,
) {
  if network.neighbors[node].count(neighbor => is_target[neighbor]) >= separator.size { return }

  fan = search.find(network, node, is_target, separator.size)
  if fan.bottleneck is some(cut) { separator = cut.separator }
}
