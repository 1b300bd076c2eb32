// Carries facts between a network of numbered nodes and the links that it stands for. That's needed
// twice: a piece's nodes stand for the whole network's, and those stand for the caller's.

import ./divisions { Division, is_clean, is_clique, is_separator, is_side, splits, withstands }
import ./groups {
  Group, divides, is_measured, is_split_by, is_whole_side, is_within, stays_connected,
}
import ./network { Network, is_listed }

internal fn renamed<Node: Key + Copy>(nodes: [Int], names: [Node]) -> List<Node> {
  proved require every node in nodes { 0 <= node < names.size }
  claim is_renaming(nodes, names, result)

  nodes.map(node => names[node])
}

pub spec fn is_renaming<Node: Key + Copy>(nodes: [Int], names: [Node], named: [Node]) -> Bool {
  named.size == nodes.size
    and every at, node in nodes { 0 <= node < names.size and named[at] == names[node] }
}

// Node i of the network is names[i], and it has just the listed links among those.
pub spec fn stands_for<Node: Key + Copy>(
  network: Network,
  names: [Node],
  links: [(Node, Node)],
) -> Bool {
  network.size() == names.size and names.all_distinct(name => name) and every i, a in names {
    every j, b in names { network.is_linked(i, j) == is_listed(links, a, b) }
  }
}

spec fn numbered<Node: Key + Copy>(named: [Node], names: [Node]) -> List<Int> {
  claim result.size == named.size
  claim if names.all_distinct(name => name) {
    every at, name in names { result.has(at) == named.has(name) }
  }

  named.map(name => names.find(name) else -1)
}

pub spec fn named_division<Node: Key + Copy>(
  division: Division<Int>,
  names: [Node],
) -> Division<Node> {
  Division {
    removed: division.removed.filter(node => 0 <= node < names.size).map(node => names[node]),
    side: division.side.filter(node => 0 <= node < names.size).map(node => names[node]),
  }
}

pub spec fn numbered_division<Node: Key + Copy>(
  division: Division<Node>,
  names: [Node],
) -> Division<Int> {
  Division { removed: numbered(division.removed, names), side: numbered(division.side, names) }
}

// Both divisions treat each node alike.
pub spec fn agree<Node: Key + Copy>(
  inner: Division<Int>,
  outer: Division<Node>,
  names: [Node],
) -> Bool {
  every at, name in names {
    inner.removed.has(at) == outer.removed.has(name) and inner.side.has(at) == outer.side.has(name)
  }
}

pub proof fn divides_alike<Node: Key + Copy>(
  network: Network,
  names: [Node],
  links: [(Node, Node)],
  nodes: [Int],
  named: [Node],
  inner: Division<Int>,
  outer: Division<Node>,
) {
  require stands_for(network, names, links),
    is_renaming(nodes, names, named),
    agree(inner, outer, names)
  claim divides(network.links(), nodes, inner) == divides(links, named, outer)
}

pub proof fn connected_alike<Node: Key + Copy>(
  network: Network,
  names: [Node],
  links: [(Node, Node)],
  nodes: [Int],
  named: [Node],
  k: Int,
) {
  require stands_for(network, names, links), is_renaming(nodes, names, named)
  claim stays_connected(network.links(), nodes, k) == stays_connected(links, named, k)

  if stays_connected(network.links(), nodes, k) {
    prove every outer: Division<Node> {
      outer.removed.size >= k or not divides(links, named, outer)
    } by {
      divides_alike(network, names, links, nodes, named, numbered_division(outer, names), outer)
    }
  }

  if stays_connected(links, named, k) {
    prove every inner: Division<Int> {
      inner.removed.size >= k or not divides(network.links(), nodes, inner)
    } by {
      divides_alike(network, names, links, nodes, named, inner, named_division(inner, names))
    }
  }
}

pub proof fn measured_alike<Node: Key + Copy>(
  network: Network,
  names: [Node],
  links: [(Node, Node)],
  nodes: [Int],
  named: [Node],
  k: Int,
  separator: List<Int>?,
  named_separator: List<Node>?,
) {
  require stands_for(network, names, links), is_renaming(nodes, names, named)
  require match separator {
    some(cut) => named_separator is some(named_cut) and is_renaming(cut, names, named_cut)
    none => named_separator is none
  }

  require is_measured(network.links(), nodes, k, separator)
  claim is_measured(links, named, k, named_separator)

  connected_alike(network, names, links, nodes, named, k)
  if separator is some(cut) and named_separator is some(named_cut) {
    prove is_within(named_cut, named)
    prove every inner: Division<Int> {
      if inner.removed == cut and divides(network.links(), nodes, inner) {
        is_split_by(links, named, named_cut)
      }
    } by {
      outer = Division { removed: named_cut, side: named_division(inner, names).side }
      divides_alike(network, names, links, nodes, named, inner, outer)
    }
  }
}

pub spec fn numbered_group<Node: Key + Copy>(group: Group<Node>, names: [Node]) -> Group<Int> {
  Group { members: numbered(group.members, names), k: group.k }
}

pub proof fn tough_alike<Node: Key + Copy>(
  network: Network,
  names: [Node],
  links: [(Node, Node)],
  group: Group<Node>,
  floor: Int,
) {
  require stands_for(network, names, links),
    group.is_above(links, floor),
    is_within(group.members, names)

  spec inner = numbered_group(group, names)
  claim inner.is_above(network.links(), floor) and is_renaming(inner.members, names, group.members)

  connected_alike(network, names, links, inner.members, group.members, group.k)
}

pub proof fn within_alike<Node: Key + Copy>(
  names: [Node],
  inner: [Int],
  named_inner: [Node],
  outer: [Int],
  named_outer: [Node],
) {
  require is_renaming(inner, names, named_inner), is_renaming(outer, names, named_outer)
  require names.all_distinct(name => name)
  claim is_within(inner, outer) == is_within(named_inner, named_outer)
}

// Restates what's known of a whole network as a fact about the group of all its nodes.
pub proof fn whole_is_measured(network: Network, k: Int, separator: List<Int>?) {
  require withstands(network, k)
  require match separator {
    some(nodes) => nodes.size == k and is_separator(network, nodes)
    none => k == max(network.size() - 1, 0) and is_clique(network)
  }

  claim is_measured(network.links(), range_list(0, network.size()), k, separator)

  nodes = range_list(0, network.size())
  prove every node in 0..network.size() { nodes[node] == node and nodes.has(node) }
  prove every division: Division<Int> {
    splits(network, division) == divides(network.links(), nodes, division)
  } by {
    splits_is_divides(network, nodes, division)
  }
}

// What's known of a whole piece holds for the members that its nodes stand for.
pub proof fn piece_is_measured<Node: Key + Copy>(
  piece: Network,
  members: [Node],
  links: [(Node, Node)],
  k: Int,
  separator: List<Int>?,
) {
  require stands_for(piece, members, links), withstands(piece, k)
  require match separator {
    some(nodes) => nodes.size == k and is_separator(piece, nodes)
    none => k == max(piece.size() - 1, 0) and is_clique(piece)
  }

  spec named = separator.map(nodes => nodes.map(node => members[node]))
  claim is_measured(links, members, k, named)

  whole_is_measured(piece, k, separator)
  measured_alike(piece, members, links, range_list(0, members.size), members, k, separator, named)
}

proof fn splits_is_divides(network: Network, nodes: [Int], division: Division<Int>) {
  require nodes.size == network.size(), every node in 0..network.size() { nodes[node] == node }
  claim splits(network, division) == divides(network.links(), nodes, division)

  if divides(network.links(), nodes, division) {
    prove every a, row in network.neighbors {
      every b in row {
        is_listed(network.links(), nodes[a], nodes[b]) and not division.parts(a, b)
      }
    }
  }
}

pub proof fn splits_when_named<Node: Key + Copy>(
  network: Network,
  names: [Node],
  links: [(Node, Node)],
  inner: Division<Int>,
) {
  require stands_for(network, names, links), splits(network, inner)

  spec outer = named_division(inner, names)
  claim divides(links, names, outer) and agree(inner, outer, names)
  claim outer.removed.size <= inner.removed.size and is_within(outer.removed, names)

  splits_is_divides(network, range_list(0, names.size), inner)
  divides_alike(network, names, links, range_list(0, names.size), names, inner, outer)
}

pub proof fn splits_when_numbered<Node: Key + Copy>(
  network: Network,
  names: [Node],
  links: [(Node, Node)],
  outer: Division<Node>,
) {
  require stands_for(network, names, links), divides(links, names, outer)

  spec inner = numbered_division(outer, names)
  claim splits(network, inner) and agree(inner, outer, names)
  claim inner.removed.size == outer.removed.size
  claim every at, node in inner.removed { node == -1 or names.get(node) == outer.removed[at] }

  splits_is_divides(network, range_list(0, names.size), inner)
  divides_alike(network, names, links, range_list(0, names.size), names, inner, outer)
}

pub proof fn side_alike<Node: Key + Copy>(
  network: Network,
  names: [Node],
  links: [(Node, Node)],
  separator: [Int],
  named_separator: [Node],
  side: [Int],
  named_side: [Node],
) {
  require stands_for(network, names, links), is_side(network, separator, side)
  require is_renaming(separator, names, named_separator), is_renaming(side, names, named_side)
  claim is_whole_side(links, names, named_separator, named_side)

  side_is_connected(network, separator, side)
  connected_alike(network, names, links, side, named_side, 1)
  prove every at, name in names { named_side.has(name) == side.has(at) }
  prove every at, name in names { named_separator.has(name) == separator.has(at) }
}

// Whatever split the side by itself would, with the separator, split it in the network.
proof fn side_is_connected(network: Network, separator: [Int], side: [Int]) {
  require is_side(network, separator, side), network.has_nodes(separator)
  claim stays_connected(network.links(), side, 1)

  prove every inner: Division<Int> {
    if inner.removed.size == 0 { not divides(network.links(), side, inner) }
  } by {
    if divides(network.links(), side, inner) {
      half = side.filter(node => inner.side.has(node))
      prove every node in side { half.has(node) == inner.side.has(node) }
      prove every a in side {
        every b in network.neighbors[a] {
          separator.has(b) or (is_listed(network.links(), a, b) and not inner.parts(a, b))
        }
      }

      prove every a in half {
        every b in network.neighbors[a] { half.has(b) or separator.has(b) }
      }

      prove is_clean(network, Division { removed: separator, side: half })
    }
  }
}
