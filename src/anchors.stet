// A set of nodes that grows until it has the whole network, in an order that keeps the fans from
// each new node short. The order only affects the speed, and which of several smallest separators
// is found.

import splitmix
import ./network { Network }

pub type Anchors {
  pub readonly is_anchor: List<Bool>,
  // How many of each node's neighbors are anchors.
  links: List<Int>,
  // Nodes that have so many links to anchors that they need no search.
  ready: List<Int> = [],
  pub readonly order: List<Int>,
  // How much of the order has joined.
  joined: Size = 0,
}
  // The order leaves nobody out.
  claim @joined <= @order.size
    and every node, flag in @is_anchor { flag or @order[@joined..].has(node) }
  claim @order.size == @is_anchor.size and @order.all_distinct(node => node)
  claim every node in @order { 0 <= node < @is_anchor.size }
  claim every node in @ready { 0 <= node < @is_anchor.size }
  claim @links.size == @is_anchor.size
    and every count in @links { 0 <= count <= @is_anchor.count(flag => flag) }

pub spec fn Anchors.count_left(self) -> Int { @is_anchor.count(flag => not flag) }

pub fn Anchors.new(network: Network) -> Anchors {
  claim result.is_anchor.size == network.size() and not result.is_anchor.has(true)

  Anchors {
    is_anchor: List.filled(network.size(), false),
    links: List.filled(network.size(), 0),
    order: joining_order(network),
  }
}

// `width` is how many paths a node needs in order to join.
pub fn Anchors.add(edit self, network: Network, node: Int, width: Size) {
  require @is_anchor.size == network.size(), @is_anchor.get(node) == false
  claim @is_anchor == (old @is_anchor).with_item_at(node, true)
  claim @count_left() == (old self).count_left() - 1

  @is_anchor[node] = true
  for at, neighbor in network.neighbors[node] {
    invariant @links.size == network.size() and every other, count in @links {
      count == (old @links)[other] + Int(network.neighbors[node][..at].has(other))
    }

    @links[neighbor] += 1
    if @links[neighbor] == width { @ready.push(neighbor) }
  }
}

// Adds those of the nodes that aren't anchors yet.
internal fn Anchors.add_all(edit self, network: Network, nodes: [Int], width: Size) {
  proved require @is_anchor.size == network.size(), network.has_nodes(nodes)
  claim @is_anchor.size == network.size()
  claim every node, flag in @is_anchor { flag == ((old @is_anchor)[node] or nodes.has(node)) }
  claim @is_anchor == old @is_anchor or @count_left() < (old self).count_left()

  for node in nodes {
    if not @is_anchor[node] { @add(network, node, width) }
  }
}

// Returns the node that should join next, or none if they all have.
pub fn Anchors.next(edit self) -> Int? {
  claim @is_anchor == old @is_anchor
  claim match result {
    some(node) => @is_anchor.get(node) == false
    none => not @is_anchor.has(false)
  }

  while @ready.pop() is some(node) {
    if not @is_anchor[node] { return node }
  }

  while @order.get(@joined) is some(node) {
    if not @is_anchor[node] { return node }
    @joined += 1
  }

  none
}

// Shuffles the nodes, the same way each time. That scatters the anchors, so that some are soon near
// every node. If they grew from one place, each fan in a ring would have to go all the way around.
// Hubs tend to come first, since a search stops at an anchor and doesn't read its links.
fn joining_order(network: Network) -> List<Int> {
  claim is_permutation(result, network.nodes())

  var order = network.nodes()
  order.sort_by_int(node => {
    Int(splitmix.mix(u64(node) +% splitmix.increment) >> 32) / (network.neighbors[node].size + 1)
  })

  order
}
