part of sides

// The flagged nodes are the separator, and some of the sides that it leaves, in full.
spec fn are_whole_sides(flags: [Bool], network: Network, separator: [Int]) -> Bool {
  flags.size == network.size()
    and (every node in separator { flags.get(node) == true })
    and every node, row in network.neighbors {
      if flags[node] and not separator.has(node) {
        every next in row { flags[next] }
      }
    }
}

// `reached` has the newly marked nodes. Removing marked ones never parts them from `start`.
spec fn has_spread(
  reached: [Int],
  network: Network,
  start: Int,
  before: [Bool],
  after: [Bool],
) -> Bool {
  after.size == before.size
    and reached.first() == start
    and reached.all_distinct(node => node)
    and (every node in reached { before.get(node) == false })
    and (every node, flag in after { flag == (before[node] or reached.has(node)) })
    and every division: Division<Int> {
      if is_clean(network, division)
          and every node in division.removed { before.get(node) == true } {
        every node in reached { division.side.has(node) == division.side.has(start) }
      }
    }
}

proof fn side_is_a_cut(network: Network, start: Int, cut: Cut, before: [Bool], after: [Bool]) {
  require is_separator(network, cut.separator), is_rising(cut.separator)
  require are_whole_sides(before, network, cut.separator)
  require has_spread(cut.side, network, start, before, after)
  require every node in cut.side {
    every next in network.neighbors[node] { after[next] }
  }

  claim cut.is_real(network) and are_whole_sides(after, network, cut.separator)
  claim is_side(network, cut.separator, cut.side)
}
