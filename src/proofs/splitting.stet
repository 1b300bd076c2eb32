part of splitting

spec fn flag_tough_groups(network: Network, floor: Int, flags: [Bool]) -> Bool {
  every group: Group<Int> {
    if group.is_above(network.links(), floor) {
      every node in group.members { flags.get(node) == true }
    }
  }
}

pub proof fn groups_are_in_range(network: Network, floor: Int) {
  claim every group: Group<Int> {
    if group.is_above(network.links(), floor) {
      every node in group.members { 0 <= node < network.size() }
    }
  } by {
    members_are_linked(network.links(), group)
  }
}

proof fn cut_keeps_groups(network: Network, cut: Cut, floor: Int, part: [Int]) {
  require network.has_nodes(part)
  require cut.separator.size <= floor, every node in cut.separator { not cut.side.has(node) }
  require every node: Int {
    part.has(node) == (cut.side.has(node) or cut.separator.has(node))
  }

  require every node in cut.side {
    0 <= node < network.size() and is_within(network.neighbors[node], part)
  }

  claim every group: Group<Int> {
    if group.is_above(network.links(), floor) and any node in group.members { cut.side.has(node) } {
      is_within(group.members, part)
    }
  } by {
    prove not divides(network.links(), group.members, Division {
      removed: cut.separator,
      side: cut.side,
    })
  }
}

proof fn weak_node_can_go(network: Network, floor: Int, is_kept: [Bool], node: Int) {
  require is_kept.size == network.size(), 0 <= node < network.size()
  require flag_tough_groups(network, floor, is_kept)
  require network.neighbors[node].count(next => is_kept[next]) <= floor
  claim every group: Group<Int> {
    if group.is_above(network.links(), floor) { not group.members.has(node) }
  } by {
    if group.members.has(node) {
      member_has_k_neighbors(network.links(), group, node)
      near = group.members.filter(other => is_listed(network.links(), node, other))
      pigeonhole(near, other => other, network.neighbors[node].filter(next => is_kept[next]))
    }
  }
}

proof fn dropping_costs_one_link(network: Network, is_kept: [Bool], node: Int) {
  require is_kept.size == network.size(), 0 <= node < network.size(), is_kept[node]

  spec after = is_kept.with_item_at(node, false)
  claim every other, row in network.neighbors {
    row.count(next => after[next])
      == row.count(next => is_kept[next]) - Int(network.neighbors[node].has(other))
  } by {
    match row.find(node) {
      some(at) => count_differs_at(row, at, next => after[next], next => is_kept[next])
      none => count_same(row, next => after[next], next => is_kept[next])
    }
  }
}

// Each cut splits the network with at most `floor` nodes, and keeps clear of the earlier sides.
spec fn are_small_cuts(cuts: [Cut], network: Network, floor: Int) -> Bool {
  (every cut in cuts { cut.is_real(network) and cut.separator.size <= floor })
    and every j, later in cuts {
      every i in 0..j {
        every node in cuts[i].side { not later.side.has(node) and not later.separator.has(node) }
      }
    }
}

spec fn are_flagged(cuts: [Cut], flags: [Bool]) -> Bool {
  every cut in cuts {
    (every node in cut.side { flags.get(node) == true })
      and every node in cut.separator { flags.get(node) == true }
  }
}

// A new separator has no node of an earlier side, since all the neighbors of those are anchors.
proof fn cut_is_clear(
  cuts: [Cut],
  cut: Cut,
  network: Network,
  floor: Int,
  source: Int,
  is_anchor: [Bool],
) {
  require are_small_cuts(cuts, network, floor), are_flagged(cuts, is_anchor)
  require cut.is_real(network), cut.is_tight(network), cut.separator.size <= floor
  require cut.blocks(network, source, is_anchor)
  claim are_small_cuts(cuts + [cut], network, floor)
}

proof fn cuts_are_few(cuts: [Cut], network: Network, floor: Int) {
  require are_small_cuts(cuts, network, floor)
  claim cuts.size <= network.size()

  pigeonhole_in_range(cuts, cut => cut.side.first() else -1, 0, network.size())
}

proof fn part_is_smaller(network: Network, cut: Cut, part: [Int]) {
  require cut.is_real(network), is_permutation(part, cut.side + cut.separator)
  require every j in 0..part.size {
    every i in 0..j { part[i] <= part[j] }
  }

  claim is_rising(part) and network.has_nodes(part) and part.size < network.size()

  pigeonhole_in_range(part, node => node, 0, network.size())
}

// The flagged nodes are the separator, and some of the sides that it leaves, in full.
spec fn are_whole_sides(flags: [Bool], network: Network, separator: [Int]) -> Bool {
  flags.size == network.size()
    and (every node in separator { flags.get(node) == true })
    and every node, row in network.neighbors {
      if flags[node] and not separator.has(node) {
        every next in row { flags[next] }
      }
    }
}

// `reached` has the newly marked nodes. Removing marked ones never parts them from `start`.
spec fn has_spread(
  reached: [Int],
  network: Network,
  start: Int,
  before: [Bool],
  after: [Bool],
) -> Bool {
  after.size == before.size
    and reached.first() == start
    and reached.all_distinct(node => node)
    and (every node in reached { before.get(node) == false })
    and (every node, flag in after { flag == (before[node] or reached.has(node)) })
    and every division: Division<Int> {
      if is_clean(network, division)
          and every node in division.removed { before.get(node) == true } {
        every node in reached { division.side.has(node) == division.side.has(start) }
      }
    }
}

proof fn side_is_a_cut(network: Network, start: Int, cut: Cut, before: [Bool], after: [Bool]) {
  require is_separator(network, cut.separator), is_rising(cut.separator)
  require are_whole_sides(before, network, cut.separator)
  require has_spread(cut.side, network, start, before, after)
  require every node in cut.side {
    every next in network.neighbors[node] { after[next] }
  }

  claim cut.is_real(network) and are_whole_sides(after, network, cut.separator)
}

spec fn is_around(part: [Int], cut: Cut) -> Bool {
  every node in part { cut.side.has(node) or cut.separator.has(node) }
}

// Two parts only overlap in the earlier one's separator, which is too small to hold a tough group.
proof fn parts_share_no_group(cuts: [Cut], parts: [List<Int>], network: Network, floor: Int) {
  require are_small_cuts(cuts, network, floor), parts.size == cuts.size + 1
  require every part in parts { network.has_nodes(part) }
  require every i, cut in cuts {
    is_around(parts[i], cut) and every node in cut.side { not parts[cuts.size].has(node) }
  }

  claim share_no_group(parts, network, floor)

  prove every j, later in parts {
    every i in 0..j { are_apart(parts[i], later, network, floor) }
  } by {
    small_overlap_is_apart(parts[i], later, cuts[i].separator, network, floor)
  }
}

proof fn small_overlap_is_apart(a: [Int], b: [Int], overlap: [Int], network: Network, floor: Int) {
  require network.has_nodes(a), network.has_nodes(b), overlap.size <= floor
  require every node in a { not b.has(node) or overlap.has(node) }
  claim are_apart(a, b, network, floor)

  prove every group: Group<Int> {
    if group.is_above(network.links(), floor) {
      not (is_within(group.members, a) and is_within(group.members, b))
    }
  } by {
    pigeonhole(group.members, node => node, overlap)
  }
}
