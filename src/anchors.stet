// A set of nodes that grows until it has the whole network, in an order that keeps the fans from
// each new node short. The order only affects the speed, and which of several smallest separators
// is found.

import splitmix
import ./network { Network }

pub type Anchors {
  pub readonly is_anchor: List<Bool>,
  // How many of each node's neighbors are anchors.
  links: List<Int>,
  // Nodes that have so many links to anchors that they need no search.
  ready: List<Int> = [],
  // How much of the joining order has been offered.
  offered: Size = 0,
}

pub fn Anchors.new(network: Network) -> Anchors {
  Anchors { is_anchor: List.filled(network.size(), false), links: List.filled(network.size(), 0) }
}

// `width` is how many paths a node needs in order to join.
pub fn Anchors.add(edit self, network: Network, node: Int, width: Size) {
  @is_anchor[node] = true
  for neighbor in network.neighbors[node] {
    @links[neighbor] += 1
    if @links[neighbor] == width { @ready.push(neighbor) }
  }
}

// Returns the node that should join next, or none if they all have. `order` has to be the same in
// each call.
pub fn Anchors.next(edit self, order: [Int]) -> Int? {
  while @ready.pop() is some(node) {
    if not @is_anchor[node] { return node }
  }

  while order.get(@offered) is some(node) {
    if not @is_anchor[node] { return node }
    @offered += 1
  }

  none
}

// Shuffles the nodes, the same way each time. That scatters the anchors, so that some are soon near
// every node. If they grew from one place, each fan in a ring would have to go all the way around.
// Hubs tend to come first, since a search stops at an anchor and doesn't read its links.
pub fn joining_order(network: Network) -> List<Int> {
  var order = network.nodes()
  order.sort_by_int(node => {
    Int(splitmix.mix(u64(node) +% splitmix.increment) >> 32) / (network.neighbors[node].size + 1)
  })

  order
}
