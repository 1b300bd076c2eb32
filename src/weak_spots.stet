// Says who would be lost with each smallest separator of a group.

import ./connectivity { weakness }
import ./link_index { LinkIndex }
import ./network { Network }
import ./renaming { renamed }
import ./separators { Separators, smallest_separators }
import ./splitting { sides }
import ./thinning { thinned }

// A smallest separator of a group. Without it, the other members fall into two or more sides. The
// largest side stays, or on a tie the one with the earliest member.
pub data WeakSpot<Node> {
  separator: List<Node>,
  // All the other sides. Larger ones come first, and on a tie the one with the earliest member.
  cut_off: List<List<Node>>,
  // How many members those sides hold in all.
  cut_off_count: Size,
}

// Every list of members here is in the order that the group first mentioned them.
pub data WeakSpotReport<Node> {
  // The group stays connected after any fewer than this many members are removed.
  connectivity: Size,
  // The one that cuts off the most members comes first, and ties go by their separators.
  weak_spots: List<WeakSpot<Node>> = [],
  // Everyone who is in some weak spot, even one that the limit left out.
  key_members: List<Node> = [],
  // If this is false, the limit left some weak spots out, and the worst may be among those.
  is_complete: Bool = true,
}

pub fn report_on<Node: Key + Copy + Owned>(
  index: LinkIndex<Node>,
  group: [Node],
  limit: Size,
) -> WeakSpotReport<Node> {
  members = Set.of(group)
  names = members.keys()
  network = index.among(members)
  weakest = weakness(network, 0)
  connectivity = weakest.connectivity
  if weakest.separator is none { return WeakSpotReport { connectivity } }

  // Each weak spot takes a pass over the links, so it pays to have few.
  thin = thinned(network, connectivity)
  Separators { found, is_key } = smallest_separators(thin, connectivity, limit)
  listed = found.keys().first_items(limit).sorted()

  // The sort keeps ties in the order of their separators.
  var weak_spots = listed.map(separator => weak_spot(thin, separator, names))
  weak_spots.sort_by_int(spot => -spot.cut_off_count)
  WeakSpotReport {
    connectivity,
    weak_spots,
    key_members: renamed(network.nodes().filter(node => is_key[node]), names),
    is_complete: found.size <= limit,
  }
}

// Node i of the network is names[i].
fn weak_spot<Node: Key + Copy>(
  network: Network,
  separator: [Int],
  names: [Node],
) -> WeakSpot<Node> {
  // The sides are found in the order of their earliest members, and the sort keeps that for ties.
  var found = sides(network, separator)
  found.sort_by_int(cut => -cut.side.size)
  cut_off = found[1..].map(cut => renamed(cut.side.sorted(), names))
  WeakSpot {
    separator: renamed(separator, names),
    cut_off,
    cut_off_count: cut_off.sum(side => side.size),
  }
}
