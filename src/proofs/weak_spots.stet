part of weak_spots

// The sides have only nodes below `size`, and none twice.
spec fn fit_in(sides: [List<Int>], size: Int) -> Bool {
  (every side in sides {
    side.all_distinct(node => node) and every node in side { 0 <= node < size }
  })
    and every i, a in sides {
      every j, b in sides { i == j or share_no_node(a, b) }
    }
}

proof fn sides_are_few(sides: [List<Int>], size: Int) {
  require fit_in(sides, size), size >= 0
  claim sides.sum(side => side.size) <= size

  flat_sides_are_distinct(sides, size)
  pigeonhole_in_range(sides.flat_map(side => side), node => node, 0, size)
}

proof fn flat_sides_are_distinct(sides: [List<Int>], size: Int) {
  require fit_in(sides, size)

  spec nodes = sides.flat_map(side => side)
  claim nodes.all_distinct(node => node) and nodes.size == sides.sum(side => side.size)

  if sides.size > 0 {
    rest = sides[..sides.size - 1]
    flat_sides_are_distinct(rest, size)
    prove nodes == rest.flat_map(side => side) + sides[sides.size - 1]
  }
}

// These are all the sides that are left without the separator, larger ones first.
spec fn are_all_sides(sides: [List<Int>], network: Network, separator: [Int]) -> Bool {
  sides.size >= 2
    and fit_in(sides, network.size())
    and (every side in sides { is_side(network, separator, side) })
    and (every j, later in sides {
      every i in 0..j { sides[i].size >= later.size }
    })
    and every node in 0..network.size() {
      separator.has(node) or any side in sides { side.has(node) }
    }
}

proof fn reordering_keeps_sides(
  before: [List<Int>],
  after: [List<Int>],
  at: Int,
  network: Network,
  separator: [Int],
) {
  require are_all_sides(before, network, separator),
    0 <= at < before.size,
    after.size == before.size
  require is_permutation(after[at], before[at]),
    every i, side in after { i == at or side == before[i] }
  claim are_all_sides(after, network, separator)

  prove is_side(network, separator, after[at])
}

spec fn WeakSpot.is_named<Node: Key + Copy>(
  self,
  separator: [Int],
  sides: [List<Int>],
  names: [Node],
) -> Bool {
  is_renaming(separator, names, @separator)
    and @cut_off.size == sides.size - 1
    and @cut_off_count == @cut_off.sum(side => side.size)
    and every at, side in @cut_off { is_renaming(sides[at + 1], names, side) }
}

// In an importer's proof, an `any` over plain lists would only cover those that code can hold.
spec data Sides { all: List<List<Int>> }

spec fn WeakSpot.is_made_from<Node: Key + Copy>(
  self,
  sides: Sides,
  separator: [Int],
  network: Network,
  names: [Node],
) -> Bool {
  are_all_sides(sides.all, network, separator) and @is_named(separator, sides.all, names)
}

spec fn WeakSpot.is_at<Node: Key + Copy>(
  self,
  separator: [Int],
  network: Network,
  names: [Node],
) -> Bool {
  is_renaming(separator, names, @separator)
    and any sides: Sides { @is_made_from(sides, separator, network, names) }
}

proof fn thin_side_is_whole(thin: Network, network: Network, separator: [Int], side: [Int]) {
  require have_same_sides(thin, network, separator.size), is_side(thin, separator, side)
  require thin.has_nodes(separator), is_rising(separator)
  claim is_side(network, separator, side) and side.size <= network.size()

  pigeonhole_in_range(side, node => node, 0, network.size())
  prove is_clean(thin, Division { removed: separator, side })
}

proof fn spot_is_right<Node: Key + Copy>(
  thin: Network,
  network: Network,
  names: [Node],
  links: [(Node, Node)],
  separator: [Int],
  sides: [List<Int>],
  spot: WeakSpot<Node>,
) {
  require stands_for(network, names, links), have_same_sides(thin, network, separator.size)
  require is_rising(separator), are_all_sides(sides, thin, separator)
  require spot.is_named(separator, sides, names)
  claim spot.is_right(links, names)

  prove every at, side in spot.cut_off { is_whole_side(links, names, spot.separator, side) } by {
    thin_side_is_whole(thin, network, separator, sides[at + 1])
    side_alike(network, names, links, separator, spot.separator, sides[at + 1], side)
  }

  staying = sides[0].map(node => names[node])
  thin_side_is_whole(thin, network, separator, sides[0])
  side_alike(network, names, links, separator, spot.separator, sides[0], staying)
  prove every at, side in spot.cut_off {
    side.size == sides[at + 1].size
      and every node, name in names { side.has(name) == sides[at + 1].has(node) }
  }

  prove every j, later in spot.cut_off {
    every i in 0..j { share_no_node(spot.cut_off[i], later) }
  }

  prove every name in names {
    spot.separator.has(name) or staying.has(name) or any side in spot.cut_off { side.has(name) }
  }
}

proof fn two_are_left(network: Network, k: Int, separator: List<Int>?) {
  require separator is some(nodes)
    and nodes.size == k
    and is_rising(nodes)
    and is_separator(network, nodes)
  claim k + 1 < network.size()

  if separator is some(nodes) {
    prove every a in 0..network.size() {
      every b in 0..network.size() {
        if a != b and not nodes.has(a) and not nodes.has(b) { k + 1 < network.size() }
      }
    } by {
      if a != b and not nodes.has(a) and not nodes.has(b) {
        pigeonhole_in_range(nodes + [a, b], node => node, 0, network.size())
      }
    }
  }
}

// The report has a weak spot for each separator within the limit, and no other.
spec fn WeakSpotReport.describes<Node: Key + Copy>(
  self,
  network: Network,
  separators: Separators,
  names: [Node],
  limit: Int,
) -> Bool {
  found = separators.found.keys()
  @weak_spots.size == min(found.size, limit)
    and @is_complete == (found.size <= limit)
    and (every spot in @weak_spots {
      any at in 0..@weak_spots.size { spot.is_at(found[at], network, names) }
    })
    and (every at in 0..@weak_spots.size {
      any spot in @weak_spots { is_renaming(found[at], names, spot.separator) }
    })
    and @key_members.all_distinct(node => node)
    and is_within(@key_members, names)
    and every node, name in names { separators.is_key.get(node) == @key_members.has(name) }
}

proof fn spots_are_right<Node: Key + Copy>(
  thin: Network,
  network: Network,
  names: [Node],
  links: [(Node, Node)],
  separators: Separators,
  limit: Int,
  report: WeakSpotReport<Node>,
) {
  require stands_for(network, names, links), have_same_sides(thin, network, report.connectivity)
  require separators.are_real(thin, report.connectivity),
    report.describes(thin, separators, names, limit)
  claim every spot in report.weak_spots {
    spot.separator.size == report.connectivity and spot.is_right(links, names)
  } by {
    prove every separator in separators.found.keys() {
      every sides: Sides {
        if spot.is_made_from(sides, separator, thin, names) { spot.is_right(links, names) }
      }
    } by {
      if spot.is_made_from(sides, separator, thin, names) {
        spot_is_right(thin, network, names, links, separator, sides.all, spot)
      }
    }
  }
}

proof fn weakness_is_measured<Node: Key + Copy>(
  network: Network,
  names: [Node],
  links: [(Node, Node)],
  k: Int,
  separator: List<Int>?,
) {
  require stands_for(network, names, links), withstands(network, k)
  require match separator {
    some(nodes) => nodes.size == k and is_separator(network, nodes)
    none => k == max(network.size() - 1, 0) and is_clique(network)
  }

  claim stays_connected(links, names, k)
  claim (separator is none) == are_all_linked(links, names)
  claim (separator is none)
    != any division: Division<Node> { splits_with(links, names, division, k) }

  piece_is_measured(network, names, links, k, separator)
}

// Lists in rising order only have the same nodes if they're the same list.
proof fn names_differ<Node: Key + Copy>(
  names: [Node],
  a: [Int],
  named_a: [Node],
  b: [Int],
  named_b: [Node],
) {
  require names.all_distinct(name => name), is_rising(a), is_rising(b)
  require is_renaming(a, names, named_a), is_renaming(b, names, named_b)
  claim a == b or not have_same_nodes(named_a, named_b)

  if have_same_nodes(a, b) { same_members_sorted(a, b, (x, y) => x < y) }
}

proof fn spots_differ<Node: Key + Copy>(
  network: Network,
  names: [Node],
  k: Int,
  listed: [List<Int>],
  spots: [WeakSpot<Node>],
) {
  require names.all_distinct(name => name), listed.all_distinct(nodes => nodes)
  require are_separators(network, listed, k), spots.size == listed.size
  require every at, spot in spots { is_renaming(listed[at], names, spot.separator) }
  claim every i, a in spots {
    every j, b in spots { i == j or not have_same_nodes(a.separator, b.separator) }
  } by {
    names_differ(names, listed[i], a.separator, listed[j], b.separator)
  }
}

// All that's known once a group's separators have been found and described.
spec fn is_reported<Node: Key + Copy>(
  thin: Network,
  network: Network,
  names: [Node],
  links: [(Node, Node)],
  separators: Separators,
  limit: Int,
  report: WeakSpotReport<Node>,
) -> Bool {
  k = report.connectivity
  stands_for(network, names, links)
    and have_same_sides(thin, network, k)
    and separators.are_real(thin, k)
    and report.describes(thin, separators, names, limit)
    and every division: Division<Int> {
      if division.removed.size <= k and splits(network, division) {
        separators.cover(division, limit)
      }
    }
}

proof fn none_is_missed<Node: Key + Copy>(
  thin: Network,
  network: Network,
  names: [Node],
  links: [(Node, Node)],
  separators: Separators,
  limit: Int,
  report: WeakSpotReport<Node>,
) {
  require is_reported(thin, network, names, links, separators, limit, report)
  claim if report.is_complete { report.misses_none(links, names) }

  prove every outer: Division<Node> {
    if report.is_complete and splits_with(links, names, outer, report.connectivity) {
      any spot in report.weak_spots { have_same_nodes(spot.separator, outer.removed) }
    }
  } by {
    splits_when_numbered(network, names, links, outer)
    inner = numbered_division(outer, names)
    prove separators.cover(inner, limit)
    prove every separator in separators.found.keys() {
      every spot in report.weak_spots {
        if is_within(separator, inner.removed) and is_renaming(separator, names, spot.separator) {
          have_same_nodes(spot.separator, outer.removed)
        }
      }
    } by {
      if is_within(separator, inner.removed) and is_renaming(separator, names, spot.separator) {
        pigeonhole(spot.separator, node => node, outer.removed)
      }
    }
  }
}

// The separator that was found beyond the limit isn't listed.
proof fn one_is_left_out<Node: Key + Copy>(
  thin: Network,
  network: Network,
  names: [Node],
  links: [(Node, Node)],
  separators: Separators,
  limit: Int,
  report: WeakSpotReport<Node>,
) {
  require is_reported(thin, network, names, links, separators, limit, report)
  claim report.is_complete or not report.misses_none(links, names)

  if not report.is_complete {
    found = separators.found.keys()
    extra = found[limit]
    named = extra.map(node => names[node])
    prove every spot in report.weak_spots { not have_same_nodes(spot.separator, named) } by {
      prove every at in 0..limit {
        if is_renaming(found[at], names, spot.separator) {
          not have_same_nodes(spot.separator, named)
        }
      } by {
        names_differ(names, found[at], spot.separator, extra, named)
      }
    }

    prove every inner: Division<Int> {
      if inner.removed == extra and splits(thin, inner) { not report.misses_none(links, names) }
    } by {
      splits_when_named(network, names, links, inner)
      outer = named_division(inner, names)
      prove every spot in report.weak_spots { not have_same_nodes(spot.separator, outer.removed) }
    }
  }
}

proof fn key_members_are_exact<Node: Key + Copy>(
  thin: Network,
  network: Network,
  names: [Node],
  links: [(Node, Node)],
  separators: Separators,
  limit: Int,
  report: WeakSpotReport<Node>,
) {
  require is_reported(thin, network, names, links, separators, limit, report)
  claim report.has_exact_key_members(links, names)

  k = report.connectivity
  small_separators_agree(thin, network, k)
  prove every inner: Division<Int> {
    if inner.removed.size <= k and splits(thin, inner) {
      splits_with(links, names, named_division(inner, names), k) and every node, name in names {
        inner.removed.has(node) == named_division(inner, names).removed.has(name)
      }
    }
  } by {
    splits_when_named(network, names, links, inner)
  }

  prove every outer: Division<Node> {
    if splits_with(links, names, outer, k) { is_within(outer.removed, report.key_members) }
  } by {
    splits_when_numbered(network, names, links, outer)
  }
}
