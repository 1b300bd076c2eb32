part of splitting

spec fn flag_tough_groups(network: Network, floor: Int, flags: [Bool]) -> Bool {
  every group: Group<Int> {
    if group.is_above(network.links(), floor) {
      every node in group.members { flags.get(node) == true }
    }
  }
}

pub proof fn groups_are_in_range(network: Network, floor: Int) {
  claim every group: Group<Int> {
    if group.is_above(network.links(), floor) {
      every node in group.members { 0 <= node < network.size() }
    }
  } by {
    members_are_linked(network.links(), group)
  }
}

proof fn cut_keeps_groups(network: Network, cut: Cut, floor: Int, part: [Int]) {
  require cut.separator.size <= floor, every node in cut.separator { not cut.side.has(node) }
  require every node: Int {
    part.has(node) == (cut.side.has(node) or cut.separator.has(node))
  }

  require every node in cut.side {
    0 <= node < network.size() and is_within(network.neighbors[node], part)
  }

  claim every group: Group<Int> {
    if group.is_above(network.links(), floor) and any node in group.members { cut.side.has(node) } {
      is_within(group.members, part)
    }
  } by {
    prove not divides(network.links(), group.members, Division {
      removed: cut.separator,
      side: cut.side,
    })
  }
}

proof fn weak_node_can_go(network: Network, floor: Int, is_kept: [Bool], node: Int) {
  require is_kept.size == network.size(), 0 <= node < network.size()
  require flag_tough_groups(network, floor, is_kept)
  require network.neighbors[node].count(next => is_kept[next]) <= floor
  claim every group: Group<Int> {
    if group.is_above(network.links(), floor) { not group.members.has(node) }
  } by {
    if group.members.has(node) {
      member_has_k_neighbors(network.links(), group, node)
      near = group.members.filter(other => is_listed(network.links(), node, other))
      pigeonhole(near, other => other, network.neighbors[node].filter(next => is_kept[next]))
    }
  }
}

proof fn dropping_costs_one_link(network: Network, is_kept: [Bool], node: Int) {
  require is_kept.size == network.size(), 0 <= node < network.size(), is_kept[node]

  spec after = is_kept.with_item_at(node, false)
  claim every other, row in network.neighbors {
    row.count(next => after[next])
      == row.count(next => is_kept[next]) - Int(network.neighbors[node].has(other))
  } by {
    match row.find(node) {
      some(at) => count_differs_at(row, at, next => after[next], next => is_kept[next])
      none => count_same(row, next => after[next], next => is_kept[next])
    }
  }
}
