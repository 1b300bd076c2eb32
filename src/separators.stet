// Finds a network's smallest separators, and the nodes that are in them.
//
// With a connectivity of k, any smallest separator leaves out one of the first k + 1 nodes, which
// are the seeds. Say that the earliest such seed, its neighbors and the seeds before it are
// anchors. Then some side has no anchor. As the other nodes become anchors in turn, the first one
// from that side has the separator as a bottleneck of its fan to the anchors.

import ./anchors { Anchors }
import ./bottlenecks { Fan, Side }
import ./fans { FanSearch, has_direct_fan }
import ./network { Network }

pub data Separators {
  // Each is in rising order. If there are more than the limit, this has just one more than that.
  found: Set<List<Int>> = Set(),
  // Whether each node is in any smallest separator, even one that's beyond the limit.
  is_key: List<Bool>,
}

// `k` is the network's connectivity, and its nodes mustn't all be linked to each other.
internal fn smallest_separators(network: Network, k: Size, limit: Size) -> Separators {
  var separators = Separators { is_key: List.filled(network.size(), false) }
  var seeded = Anchors.new(network)
  seeds = copy seeded.order[..k + 1]
  for seed in seeds {
    seeded.add(network, seed, k + 1)
    var anchors = copy seeded
    anchors.add_all(network, network.neighbors[seed], k + 1)
    separators.sweep(network, anchors, k, limit)
  }

  separators
}

// Finds the separators that cut some nodes off from all the first anchors.
fn Separators.sweep(edit self, network: Network, take first: Anchors, k: Size, limit: Size) {
  var search = FanSearch.new(network), side = Side.new(network), anchors = first
  while anchors.next() is some(source) {
    if not has_direct_fan(network, source, anchors.is_anchor, k + 1)
        and search.widen(network, source, anchors.is_anchor, k + 1) is not none {
      fan = Fan { network, flow: search.flow, source, is_target: anchors.is_anchor }
      fan.list_separators(edit side, limit, edit @found)
      fan.flag_separators(edit side, edit @is_key)
    }

    search.clear()
    anchors.add(network, source, k + 1)
  }
}
