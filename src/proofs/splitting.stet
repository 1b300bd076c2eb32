part of splitting

spec fn flag_tough_groups(network: Network, floor: Int, flags: [Bool]) -> Bool {
  every group: Group<Int> {
    if group.is_above(network.links(), floor) {
      every node in group.members { flags.get(node) == true }
    }
  }
}

pub proof fn groups_are_in_range(network: Network, floor: Int) {
  claim every group: Group<Int> {
    if group.is_above(network.links(), floor) {
      every node in group.members { 0 <= node < network.size() }
    }
  } by {
    members_are_linked(network.links(), group)
  }
}

proof fn weak_node_can_go(network: Network, floor: Int, is_kept: [Bool], node: Int) {
  require is_kept.size == network.size(), 0 <= node < network.size()
  require flag_tough_groups(network, floor, is_kept)
  require network.neighbors[node].count(next => is_kept[next]) <= floor
  claim every group: Group<Int> {
    if group.is_above(network.links(), floor) { not group.members.has(node) }
  } by {
    if group.members.has(node) {
      member_has_k_neighbors(network.links(), group, node)
      near = group.members.filter(other => is_listed(network.links(), node, other))
      pigeonhole(near, other => other, network.neighbors[node].filter(next => is_kept[next]))
    }
  }
}

proof fn dropping_costs_one_link(network: Network, is_kept: [Bool], node: Int) {
  require is_kept.size == network.size(), 0 <= node < network.size(), is_kept[node]

  spec after = is_kept.with_item_at(node, false)
  claim every other, row in network.neighbors {
    row.count(next => after[next])
      == row.count(next => is_kept[next]) - Int(network.neighbors[node].has(other))
  } by {
    match row.find(node) {
      some(at) => count_differs_at(row, at, next => after[next], next => is_kept[next])
      none => count_same(row, next => after[next], next => is_kept[next])
    }
  }
}

// A new separator has no node of an earlier side, since all the neighbors of those are anchors.
proof fn cut_is_clear(
  cuts: [Cut],
  cut: Cut,
  network: Network,
  floor: Int,
  source: Int,
  is_anchor: [Bool],
) {
  require are_small_cuts(cuts, network, floor), are_flagged(cuts, is_anchor)
  require cut.is_tight(network), cut.separator.size <= floor
  require cut.blocks(network, source, is_anchor)
  claim are_small_cuts(cuts + [cut], network, floor)
}

// The parts have every tough group that has lost a node, and no other.
spec fn is_shedding(parts: [List<Int>], is_shed: [Bool], network: Network, floor: Int) -> Bool {
  is_shed.size == network.size()
    and parts.size <= is_shed.count(flag => flag)
    and are_smaller_parts(parts, network)
    and share_no_group(parts, network, floor)
    and every group: Group<Int> {
      if group.is_above(network.links(), floor) {
        is_in_one_of(group.members, parts) == has_lost_one(group, is_shed)
      }
    }
}

spec fn has_lost_one(group: Group<Int>, is_shed: [Bool]) -> Bool {
  any node in group.members { is_shed.get(node) == true }
}

spec fn are_left(nodes: [Int], network: Network, is_shed: [Bool]) -> Bool {
  is_shed.size == network.size()
    and nodes.all_distinct(node => node)
    and every node in nodes { is_shed.get(node) == false }
}

// At most `floor` nodes hold the side to what's left of the network.
spec fn can_go(cut: Cut, network: Network, is_shed: [Bool], floor: Int) -> Bool {
  are_left(cut.side, network, is_shed)
    and are_left(cut.separator, network, is_shed)
    and cut.side.size > 0
    and cut.separator.size <= floor
    and (every node in cut.separator { not cut.side.has(node) })
    and (every node in cut.side {
      every next in network.neighbors[node] {
        is_shed[next] or cut.side.has(next) or cut.separator.has(next)
      }
    })
    and any node in 0..network.size() { not cut.side.has(node) and not cut.separator.has(node) }
}

proof fn still_shedding(
  parts: [List<Int>],
  part: List<Int>,
  cut: Cut,
  before: [Bool],
  after: [Bool],
  network: Network,
  floor: Int,
) {
  require is_shedding(parts, before, network, floor), can_go(cut, network, before, floor)
  require is_permutation(part, cut.side + cut.separator)
  require every j in 0..part.size {
    every i in 0..j { part[i] <= part[j] }
  }

  require after.size == before.size,
    every node, flag in after { flag == (before[node] or cut.side.has(node)) }
  claim is_shedding(parts + [part], after, network, floor)

  part_is_smaller(network, cut, part, before, floor)
  cut_keeps_groups(network, cut, part, before, floor)
  prove before.count(flag => flag) < after.count(flag => flag)
  prove every earlier in parts { are_apart(earlier, part, network, floor) }
}

proof fn part_is_smaller(network: Network, cut: Cut, part: [Int], is_shed: [Bool], floor: Int) {
  require can_go(cut, network, is_shed, floor), is_permutation(part, cut.side + cut.separator)
  require every j in 0..part.size {
    every i in 0..j { part[i] <= part[j] }
  }

  claim is_rising(part) and network.has_nodes(part) and part.size < network.size()

  pigeonhole_in_range(part, node => node, 0, network.size())
}

// The separator is too small to hold a tough group, or to split one.
proof fn cut_keeps_groups(network: Network, cut: Cut, part: [Int], is_shed: [Bool], floor: Int) {
  require can_go(cut, network, is_shed, floor), network.has_nodes(part)
  require every node: Int {
    part.has(node) == (cut.side.has(node) or cut.separator.has(node))
  }

  claim every group: Group<Int> {
    if group.is_above(network.links(), floor) and not has_lost_one(group, is_shed) {
      is_within(group.members, part) == any node in group.members { cut.side.has(node) }
    }
  } by {
    one_is_left(group.members, cut.separator)
    prove not divides(network.links(), group.members, Division {
      removed: cut.separator,
      side: cut.side,
    })
  }
}

proof fn rest_is_the_last_part(
  parts: [List<Int>],
  rest: List<Int>,
  is_shed: [Bool],
  network: Network,
  floor: Int,
) {
  require is_shedding(parts, is_shed, network, floor), parts.size > 0
  require is_rising(rest),
    network.has_nodes(rest),
    rest.size == is_shed.count(flag => flag == false)
  require every node: Int { rest.has(node) == (is_shed.get(node) == false) }
  claim keep_tough_groups(network, floor, parts + [rest])
  claim are_smaller_parts(parts + [rest], network)
    and share_no_group(parts + [rest], network, floor)

  groups_are_in_range(network, floor)
}

// A node that has been shed has no links left, so it isn't in the cut.
proof fn cut_of_what_is_left(
  cut: Cut,
  left: Network,
  network: Network,
  is_shed: [Bool],
  floor: Int,
) {
  require left.is_left_of(network, is_shed), is_shed.has(true)
  require cut.is_sealed(left), cut.is_tight(left), cut.separator.size <= floor
  require every node in cut.side { left.has_links(node) }
  claim can_go(cut, network, is_shed, floor)
}
