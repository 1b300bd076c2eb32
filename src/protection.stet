// Finds a smallest separator that has no protected node, without listing the others.
//
// This is the sweep of separators.stet, but it only needs one seed, since no such separator has a
// protected node. The seed and its neighbors are the first anchors, so the side across from the
// seed has none. As the other nodes become anchors in turn, the first one from that side has the
// separator as a bottleneck of its fan to the anchors.

part proofs/protection

import ./anchors { Anchors }
import ./bottlenecks { Fan, Side }
import ./divisions {
  Division, has_at_least, is_threat, is_unprotected_separator, spares, splits, strands, withstands,
}
import ./fans { FanSearch, has_direct_fan }
import ./flows { paths_tie }
import ./network { Network }
import ./separators { no_cut_is_narrower, seed_has_enough_anchors }

// `k` is the network's connectivity, and its nodes mustn't all be linked to each other. The seed is
// any protected node. Returns none if each smallest separator has a protected node.
fn search_from(network: Network, k: Size, seed: Int, is_protected: [Bool]) -> List<Int>? {
  proved require withstands(network, k), k + 1 < network.size()
  proved require is_protected.size == network.size(), is_protected.get(seed) == true
  claim match result {
    some(nodes) => is_unprotected_separator(network, nodes, is_protected, k)
    none => every division: Division<Int> {
      if division.removed.size <= k and splits(network, division) {
        not spares(division.removed, is_protected)
      }
    }
  }

  var search = FanSearch.new(network), side = Side.new(network), anchors = Anchors.new(network)
  anchors.add(network, seed, k + 1)
  anchors.add_all(network, network.neighbors[seed], k + 1)
  proof seed_has_enough_anchors(network, k, seed, anchors.is_anchor)
  while anchors.next() is some(source) {
    decreases anchors.count_left()
    invariant has_at_least(anchors.is_anchor, k + 1)
    invariant keep_with_seed(network, k, seed, is_protected, anchors.is_anchor)

    found = probe(network, source, anchors.is_anchor, k, is_protected, edit search, edit side)
    if found is some(separator) { return separator }
    proof source_stays_with_seed(network, k, seed, is_protected, anchors.is_anchor, source)
    anchors.add(network, source, k + 1)
  }

  none
}

// Returns a separator with no protected node that cuts the source off from all the targets.
fn probe(
  network: Network,
  source: Int,
  is_target: [Bool],
  k: Size,
  is_protected: [Bool],
  edit search: FanSearch,
  edit side: Side,
) -> List<Int>? {
  proved require withstands(network, k), k + 1 < network.size()
  proved require is_target.size == network.size(), is_target.get(source) == false
  proved require has_at_least(is_target, k + 1), is_protected.size == network.size()
  proved require search.is_ready(network), side.is_inside.size == network.size()
  claim search.is_ready(network) and side.is_inside.size == network.size()
  claim match result {
    some(nodes) => is_unprotected_separator(network, nodes, is_protected, k)
    none => is_never_stranded(network, source, is_target, k, is_protected)
  }

  if has_direct_fan(network, source, is_target, k + 1) { return none }

  var found: List<Int>? = none
  bottleneck = search.widen(network, source, is_target, k + 1)
  proof paths_tie(search.flow, network, source, is_target)
  if bottleneck is some(cut) {
    proof no_cut_is_narrower(cut, network, source, is_target, k)
    fan = Fan { network, flow: search.flow, source, is_target }
    found = fan.unprotected_separator(edit side, is_protected)
  }

  search.clear()
  found
}
