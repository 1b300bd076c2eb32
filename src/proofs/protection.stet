part of protection

proof fn piece_is_as_tough(piece: Network, block: Block<Int>, network: Network) {
  require stands_for(piece, block.members, network.links())
  require block.is_right(network.links()), block.separator is not none
  claim withstands(piece, block.connectivity) and block.connectivity + 1 < piece.size()

  prove every inner: Division<Int> {
    inner.removed.size >= block.connectivity or not splits(piece, inner)
  } by {
    if splits(piece, inner) {
      splits_when_named(piece, block.members, network.links(), inner)
    }
  }

  // Two members that aren't linked are split by all the others.
  Block { members, connectivity, .. } = block
  prove every a in members {
    every b in members {
      a == b or is_listed(network.links(), a, b) or connectivity + 1 < members.size
    }
  } by {
    if a != b and not is_listed(network.links(), a, b) {
      others = members.filter(node => node != a and node != b)
      prove divides(network.links(), members, Division { removed: others, side: [a] })
    }
  }
}

// Each separator of at most `k` nodes has a protected one.
spec fn never_spares(network: Network, k: Int, is_protected: [Bool]) -> Bool {
  every division: Division<Int> {
    if division.removed.size <= k and splits(network, division) {
      not spares(division.removed, is_protected)
    }
  }
}

proof fn unavoidable_in_piece(
  piece: Network,
  flags: [Bool],
  block: Block<Int>,
  network: Network,
  is_protected: [Bool],
) {
  require stands_for(piece, block.members, network.links()), flags.size == piece.size()
  require every at, member in block.members { is_protected.get(member) == flags[at] }
  require never_spares(piece, block.connectivity, flags)
  claim is_unavoidable(block, network, is_protected)

  prove every outer: Division<Int> {
    if splits_with(network.links(), block.members, outer, block.connectivity) {
      not spares(outer.removed, is_protected)
    }
  } by {
    splits_when_numbered(piece, block.members, network.links(), outer)
  }
}

// Removing at most `k` nodes that aren't protected never parts an anchor from the seed.
spec fn keep_with_seed(
  network: Network,
  k: Int,
  seed: Int,
  is_protected: [Bool],
  is_anchor: [Bool],
) -> Bool {
  every division: Division<Int> {
    if is_threat(network, division, k + 1) and spares(division.removed, is_protected) {
      every node, flag in is_anchor { not (flag and division.parts(seed, node)) }
    }
  }
}
