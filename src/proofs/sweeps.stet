part of sweeps

// With fewer than k neighbors, the seed could be cut off by too small a separator.
proof fn seed_has_enough_anchors(network: Network, k: Int, seed: Int, is_anchor: [Bool]) {
  require withstands(network, k), k + 1 < network.size(), is_anchor.size == network.size()
  require is_anchor.get(seed) == true, every node in network.neighbors[seed] { is_anchor[node] }
  claim has_at_least(is_anchor, k + 1)

  row = network.neighbors[seed]
  if row.size < k {
    one_is_left(range_list(0, network.size()), row + [seed])
    prove splits(network, Division { removed: row, side: [seed] })
  }

  count_targets(is_anchor, row + [seed])
}

proof fn no_cut_is_narrower(cut: Cut, network: Network, source: Int, is_target: [Bool], k: Int) {
  require withstands(network, k), has_at_least(is_target, k + 1), is_target.size == network.size()
  require cut.blocks(network, source, is_target)
  claim cut.separator.size >= k

  if cut.separator.size < k {
    prove splits(network, Division { removed: cut.separator, side: cut.side })
  }
}
