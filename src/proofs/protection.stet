part of protection

// Removing at most `k` nodes that aren't protected never cuts the source off from all the targets.
spec fn is_never_stranded(
  network: Network,
  source: Int,
  is_target: [Bool],
  k: Int,
  is_protected: [Bool],
) -> Bool {
  every division: Division<Int> {
    not (strands(network, division, source, is_target, k)
      and spares(division.removed, is_protected))
  }
}

// Removing at most `k` nodes that aren't protected never parts an anchor from the seed.
spec fn keep_with_seed(
  network: Network,
  k: Int,
  seed: Int,
  is_protected: [Bool],
  is_anchor: [Bool],
) -> Bool {
  every division: Division<Int> {
    if is_threat(network, division, k + 1) and spares(division.removed, is_protected) {
      every node, flag in is_anchor { not (flag and division.parts(seed, node)) }
    }
  }
}

proof fn source_stays_with_seed(
  network: Network,
  k: Int,
  seed: Int,
  is_protected: [Bool],
  is_anchor: [Bool],
  source: Int,
) {
  require keep_with_seed(network, k, seed, is_protected, is_anchor), 0 <= source < is_anchor.size
  require is_never_stranded(network, source, is_anchor, k, is_protected)
  claim keep_with_seed(network, k, seed, is_protected, is_anchor.with_item_at(source, true))

  prove every division: Division<Int> {
    if is_threat(network, division, k + 1) and spares(division.removed, is_protected) {
      not strands(network, division, source, is_anchor, k) and not division.parts(seed, source)
    }
  }
}
