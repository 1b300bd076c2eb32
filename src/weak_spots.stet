// Says who would be lost with each smallest separator of a group.

part proofs/weak_spots

import ./connectivity { weakness }
import ./divisions {
  Division, are_separators, have_same_sides, is_clean, is_clique, is_separator, is_side,
  small_separators_agree, splits, withstands,
}
import ./groups {
  are_all_linked, have_same_nodes, is_whole_side, is_within, share_no_node, splits_with,
  stays_connected,
}
import ./link_index { LinkIndex }
import ./network { Network, is_rising, nodes_marked }
import ./renaming {
  is_renaming, named_division, numbered_division, piece_is_measured, renamed, side_alike,
  splits_when_named, splits_when_numbered, stands_for,
}
import ./separators { Separators, smallest_separators }
import ./sides { sides_without }
import ./thinning { thinned }

// A smallest separator of a group. Without it, the other members fall into two or more sides. The
// largest side stays, or on a tie the one with the earliest member.
pub data WeakSpot<Node> {
  separator: List<Node>,
  // All the other sides. Larger ones come first, and on a tie the one with the earliest member.
  cut_off: List<List<Node>>,
  // How many members those sides hold in all.
  cut_off_count: Size,
}

// Removing the separator leaves just the sides that are cut off, and one that's no smaller.
pub spec fn WeakSpot.is_right<Node: Key + Copy>(
  self,
  links: [(Node, Node)],
  members: [Node],
) -> Bool {
  @separator.all_distinct(node => node)
    and is_within(@separator, members)
    and @cut_off.size > 0
    and @cut_off_count == @cut_off.sum(side => side.size)
    and (every side in @cut_off { is_whole_side(links, members, @separator, side) })
    and (every j, later in @cut_off {
      every i in 0..j {
        share_no_node(@cut_off[i], later) and @cut_off[i].size >= later.size
      }
    })
    and any staying: List<Node> {
      is_whole_side(links, members, @separator, staying)
        and (every side in @cut_off { share_no_node(staying, side) and staying.size >= side.size })
        and every node in members {
          @separator.has(node) or staying.has(node) or any side in @cut_off { side.has(node) }
        }
    }
}

// Every list of members here is in the order that the group first mentioned them.
pub data WeakSpotReport<Node> {
  // The group stays connected after any fewer than this many members are removed.
  connectivity: Size,
  // The one that cuts off the most members comes first, and ties go by their separators.
  weak_spots: List<WeakSpot<Node>> = [],
  // Everyone who is in some weak spot, even one that the limit left out.
  key_members: List<Node> = [],
  // If this is false, the limit left some weak spots out, and the worst may be among those.
  is_complete: Bool = true,
}

// No fewer nodes split the members. Unless the report has some that do, or says that it left some
// out, they're all linked to each other.
pub spec fn WeakSpotReport.has_exact_connectivity<Node: Key + Copy>(
  self,
  links: [(Node, Node)],
  members: [Node],
) -> Bool {
  stays_connected(links, members, @connectivity)
    and if @weak_spots.is_empty() and @is_complete {
      @connectivity == max(members.size - 1, 0) and are_all_linked(links, members)
    } else {
      any division: Division<Node> { splits_with(links, members, division, @connectivity) }
    }
}

pub spec fn WeakSpotReport.misses_none<Node: Key + Copy>(
  self,
  links: [(Node, Node)],
  members: [Node],
) -> Bool {
  every division: Division<Node> {
    if splits_with(links, members, division, @connectivity) {
      any spot in @weak_spots { have_same_nodes(spot.separator, division.removed) }
    }
  }
}

// The key members are those that some smallest separator has.
pub spec fn WeakSpotReport.has_exact_key_members<Node: Key + Copy>(
  self,
  links: [(Node, Node)],
  members: [Node],
) -> Bool {
  @key_members.all_distinct(node => node)
    and (every node in @key_members {
      any division: Division<Node> {
        splits_with(links, members, division, @connectivity) and division.removed.has(node)
      }
    })
    and every division: Division<Node> {
      if splits_with(links, members, division, @connectivity) {
        is_within(division.removed, @key_members)
      }
    }
}

pub spec fn WeakSpotReport.lists_each_once<Node: Key + Copy>(self) -> Bool {
  every i, a in @weak_spots {
    every j, b in @weak_spots { i == j or not have_same_nodes(a.separator, b.separator) }
  }
}

pub spec fn WeakSpotReport.is_worst_first<Node: Key + Copy>(self) -> Bool {
  every j, later in @weak_spots {
    every i in 0..j { @weak_spots[i].cut_off_count >= later.cut_off_count }
  }
}

pub fn report_on<Node: Key + Copy + Owned>(
  index: LinkIndex<Node>,
  group: [Node],
  limit: Size,
) -> WeakSpotReport<Node> {
  spec links = index.links()
  spec distinct = Set.of(group).keys()
  claim result.has_exact_connectivity(links, distinct)
  claim every spot in result.weak_spots {
    spot.separator.size == result.connectivity and spot.is_right(links, distinct)
  }

  claim result.is_complete == result.misses_none(links, distinct)
  claim result.weak_spots.size <= limit and (result.is_complete or result.weak_spots.size == limit)
  claim result.lists_each_once() and result.is_worst_first()
  claim result.has_exact_key_members(links, distinct)

  members = Set.of(group)
  names = members.keys()
  network = index.among(members)
  weakest = weakness(network, 0)
  connectivity = weakest.connectivity
  proof weakness_is_measured(network, names, links, connectivity, weakest.separator)
  if weakest.separator is none { return WeakSpotReport { connectivity } }
  proof two_are_left(network, connectivity, weakest.separator)

  // Each weak spot takes a pass over the links, so it pays to have few.
  thin = thinned(network, connectivity)
  proof small_separators_agree(thin, network, connectivity)
  separators = smallest_separators(thin, connectivity, limit)
  report = describe(thin, separators, names, connectivity, limit)
  proof spots_are_right(thin, network, names, links, separators, limit, report)
  proof none_is_missed(thin, network, names, links, separators, limit, report)
  proof one_is_left_out(thin, network, names, links, separators, limit, report)
  proof key_members_are_exact(thin, network, names, links, separators, limit, report)
  report
}

// Node i of the network is names[i].
fn describe<Node: Key + Copy + Owned>(
  network: Network,
  separators: Separators,
  names: [Node],
  connectivity: Size,
  limit: Size,
) -> WeakSpotReport<Node> {
  proved require separators.are_real(network, connectivity)
  proved require names.size == network.size(), names.all_distinct(name => name)
  claim result.connectivity == connectivity and result.describes(network, separators, names, limit)
  claim result.lists_each_once() and result.is_worst_first()

  found = separators.found.keys()
  listed = found[..min(found.size, limit)].sorted()

  // The sort keeps ties in the order of their separators.
  var weak_spots = listed.map(separator => weak_spot(network, separator, names))
  proof spots_differ(network, names, connectivity, listed, weak_spots)
  weak_spots.sort_by_int(spot => -spot.cut_off_count)
  WeakSpotReport {
    connectivity,
    weak_spots,
    key_members: renamed(nodes_marked(separators.is_key, true), names),
    is_complete: found.size <= limit,
  }
}

fn weak_spot<Node: Key + Copy>(
  network: Network,
  separator: [Int],
  names: [Node],
) -> WeakSpot<Node> {
  proved require is_separator(network, separator),
    is_rising(separator),
    names.size == network.size()
  claim result.is_at(separator, network, names)

  // The first side stays.
  all_sides = sides_by_size(network, separator)
  var cut_off = List<List<Node>>(), count: Size = 0
  for at in 1..all_sides.size {
    invariant cut_off.size == at - 1 and count == cut_off.sum(side => side.size)
    invariant count == all_sides[1..at].sum(side => side.size)
    invariant every i, side in cut_off { is_renaming(all_sides[i + 1], names, side) }

    proof sides_are_few(all_sides[1..at + 1], names.size)
    cut_off.push(renamed(all_sides[at], names))
    count += all_sides[at].size
  }

  spot = WeakSpot { separator: renamed(separator, names), cut_off, cut_off_count: count }
  prove spot.is_made_from(Sides { all: all_sides }, separator, network, names)
  spot
}

// Returns all the sides, larger ones first, and on a tie the one with the earliest node. Each is in
// rising order but the first, which isn't listed and is often most of the network.
fn sides_by_size(network: Network, separator: [Int]) -> List<List<Int>> {
  proved require is_separator(network, separator), is_rising(separator)
  claim are_all_sides(result, network, separator)

  // They're found in the order of their earliest nodes, and the sort keeps that for ties.
  var found = sides_without(network, separator).map(cut => cut.side)
  found.sort_by_int(side => -side.size)
  prove fit_in(found, network.size())
  for at in 1..found.size {
    spec before = found
    found[at].sort()
    proof reordering_keeps_sides(before, found, at, network, separator)
  }

  found
}
