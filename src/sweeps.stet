// The steps of a sweep, which looks for the smallest separators that cut some nodes off from a
// seed. The seed and its neighbors are the first anchors. Then each other node is probed, and joins
// them. separators.stet lists all that a sweep meets, and protection.stet stops at the first that
// will do.

part proofs/sweeps

import ./anchors { Anchors }
import ./cuts { Cut }
import ./divisions { Division, has_at_least, splits, strands, withstands }
import ./fans { FanSearch, count_targets, has_direct_fan }
import ./flows { paths_tie }
import ./groups { one_is_left }
import ./network { Network }

// Makes anchors of the seed's neighbors. With the seed, they're too many for a smallest separator
// to have them all. `k` is the network's connectivity.
internal fn surround(network: Network, seed: Int, k: Size, edit anchors: Anchors) {
  proved require withstands(network, k), k + 1 < network.size()
  proved require anchors.is_anchor.size == network.size(), anchors.is_anchor.get(seed) == true
  claim anchors.is_anchor.size == network.size() and has_at_least(anchors.is_anchor, k + 1)
  claim every node, flag in anchors.is_anchor {
    flag == ((old anchors.is_anchor)[node] or network.neighbors[seed].has(node))
  }

  anchors.add_all(network, network.neighbors[seed], k + 1)
  proof seed_has_enough_anchors(network, k, seed, anchors.is_anchor)
}

// Returns whether `k` nodes can cut the source off from all the targets. If so, `search` has the
// paths of the widest fan until the next probe, and that fan's bottlenecks are those separators.
internal fn probe(
  network: Network,
  source: Int,
  is_target: [Bool],
  k: Size,
  edit search: FanSearch,
) -> Bool {
  proved require withstands(network, k), has_at_least(is_target, k + 1), k + 1 < network.size()
  proved require is_target.size == network.size(), is_target.get(source) == false
  proved require search.fits(network)
  claim search.fits(network)
  claim if result {
    search.flow.is_fan(network, source, is_target, source) and search.flow.ends.size == k
  } else {
    every division: Division<Int> { not strands(network, division, source, is_target, k) }
  }

  if has_direct_fan(network, source, is_target, k + 1) { return false }

  search.clear()
  bottleneck = search.widen(network, source, is_target, k + 1)
  proof paths_tie(search.flow, network, source, is_target)
  cut = bottleneck else return false
  proof no_cut_is_narrower(cut, network, source, is_target, k)
  true
}
