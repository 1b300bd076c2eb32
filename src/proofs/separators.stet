part of separators

spec fn Separators.has_grown_from(self, before: Separators, limit: Int) -> Bool {
  every division: Division<Int> {
    if before.cover(division, limit) { @cover(division, limit) }
  }
}

// Each smallest separator that isn't covered has all of these seeds.
spec fn only_miss_those_with(
  seeds: [Int],
  separators: Separators,
  network: Network,
  k: Int,
  limit: Int,
) -> Bool {
  every division: Division<Int> {
    if division.removed.size <= k and splits(network, division) {
      separators.cover(division, limit) or every seed in seeds { division.removed.has(seed) }
    }
  }
}

// If a separator has the earlier seeds but not this one, the side across from it has no anchor.
proof fn seed_is_done(
  earlier: [Int],
  seed: Int,
  is_anchor: [Bool],
  before: Separators,
  after: Separators,
  network: Network,
  k: Int,
  limit: Int,
) {
  require only_miss_those_with(earlier, before, network, k, limit)
  require after.has_grown_from(before, limit), 0 <= seed < network.size()
  require every node, flag in is_anchor {
    not flag or node == seed or earlier.has(node) or network.neighbors[seed].has(node)
  }

  require every division: Division<Int> {
    every node in 0..network.size() {
      if strands(network, division, node, is_anchor, k) { after.cover(division, limit) }
    }
  }

  claim only_miss_those_with(earlier + [seed], after, network, k, limit)

  // The earlier seeds are removed, and the seed's neighbors aren't across from it.
  prove every division: Division<Int> {
    every node in 0..network.size() {
      if division.removed.size <= k
          and splits(network, division)
          and (every other in earlier { division.removed.has(other) })
          and division.parts(seed, node) {
        strands(network, division, node, is_anchor, k)
      }
    }
  }
}

proof fn none_has_every_seed(
  seeds: [Int],
  separators: Separators,
  network: Network,
  k: Int,
  limit: Int,
) {
  require seeds.size > k, seeds.all_distinct(seed => seed)
  require only_miss_those_with(seeds, separators, network, k, limit)
  claim every division: Division<Int> {
    if division.removed.size <= k and splits(network, division) {
      separators.cover(division, limit)
    }
  } by {
    one_is_left(seeds, division.removed)
  }
}

// A side that had none of the first anchors still has no anchor, unless it's covered.
spec fn Separators.is_sweeping(
  self,
  network: Network,
  first: [Bool],
  is_anchor: [Bool],
  k: Int,
  limit: Int,
) -> Bool {
  every division: Division<Int> {
    every node in 0..network.size() {
      if strands(network, division, node, first, k) {
        @cover(division, limit) or strands(network, division, node, is_anchor, k)
      }
    }
  }
}
