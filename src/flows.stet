// Paths from one source to different targets that share no other node, kept as the node before each
// one.

part proofs/flows

import ./divisions { Division, is_threat, is_tied }
import ./network { Network }

pub type Flow {
  // The node before each one on its path. A node that's on no path is its own feeder.
  pub readonly feeder: List<Int>,
  // The nodes whose feeders have been changed.
  rerouted: List<Int> = [],
  // The targets that the paths lead to.
  pub readonly ends: List<Int> = [],
}
  claim every node in @rerouted { 0 <= node < @feeder.size }
  claim every node, from in @feeder {
    0 <= from < @feeder.size and (from == node or @rerouted.has(node))
  }

pub spec fn Flow.is_empty(self, size: Int) -> Bool {
  @feeder.size == size and @ends.is_empty() and every node, from in @feeder { from == node }
}

// There's a path to each end. Unless `tip` is the source, one more path has got as far as `tip`.
pub spec fn Flow.is_fan(self, network: Network, source: Int, is_target: [Bool], tip: Int) -> Bool {
  @feeder.size == network.size()
    and is_target.size == network.size()
    and 0 <= source < network.size()
    and 0 <= tip < network.size()
    and not is_target[source]
    and @feeder[source] == source
    // Paths follow links, and stop at the first target.
    and (every node, from in @feeder {
      from == node or (network.is_linked(from, node) and not is_target[from])
    })
    // Only the source feeds more than one node. It feeds itself, and the start of each path.
    and (every a, from in @feeder {
      every b, other in @feeder { from != other or a == b or from == source }
    })
    and @feeder.count(from => from == source) == 1 + @ends.size + Int(tip != source)
    // The last node of a path feeds none.
    and (every end in @ends {
      is_target.get(end) == true and end != tip and not @feeder.has(end)
    })
    and @ends.all_distinct(end => end)
    and (tip == source or not @feeder.has(tip))
}

// A path that has got to `node` can go on by taking over any neighbor, or by giving up `node`
// itself. Either way, the search carries on from the feeder of the one that it chose, which is that
// same node if it was free, and otherwise has lost its way on.
pub spec fn choices(network: Network, node: Int) -> List<Int> {
  opaque

  claim network.has_nodes(result) and result.size <= network.size()
  claim every other: Int {
    result.has(other)
      == (network.is_linked(node, other) or (other == node and 0 <= node < network.size()))
  }

  claim if network.neighbors.get(node) is some(row) { result == row + [node] }

  row = network.neighbors.get(node) else return []
  proof pigeonhole_in_range(row + [node], other => other, 0, network.size())
  row + [node]
}

pub fn Flow.new(network: Network) -> Flow {
  claim result.is_empty(network.size())

  Flow { feeder: network.nodes() }
}

pub fn Flow.clear(edit self) {
  claim @is_empty(old @feeder.size)

  for node in @rerouted { @feeder[node] = node }
  @rerouted.clear()
  @ends.clear()
}

pub fn Flow.reroute(edit self, node: Int, feeder: Int) {
  require 0 <= node < @feeder.size and 0 <= feeder < @feeder.size
  claim @feeder == (old @feeder).with_item_at(node, feeder) and @ends == old @ends

  @feeder[node] = feeder
  @rerouted.push(node)
}

pub fn Flow.end_at(edit self, target: Int) {
  claim @feeder == old @feeder and @ends == old @ends + [target]

  @ends.push(target)
}
