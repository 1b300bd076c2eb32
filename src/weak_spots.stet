// Says who would be lost with each smallest separator of a group.

import ./network { Network }
import ./renaming { renamed }
import ./splitting { sides }

// A smallest separator of a group. Without it, the other members fall into two or more sides. The
// largest side stays, or on a tie the one with the earliest member.
pub data WeakSpot<Node> {
  separator: List<Node>,
  // All the other sides. Larger ones come first, and on a tie the one with the earliest member.
  cut_off: List<List<Node>>,
  // How many members those sides hold in all.
  cut_off_count: Size,
}

// Node i of the network is names[i].
fn weak_spot<Node: Key + Copy>(
  network: Network,
  separator: [Int],
  names: [Node],
) -> WeakSpot<Node> {
  // The sides are found in the order of their earliest members, and the sort keeps that for ties.
  var found = sides(network, separator)
  found.sort_by_int(cut => -cut.side.size)
  cut_off = found[1..].map(cut => renamed(cut.side.sorted(), names))
  WeakSpot {
    separator: renamed(separator, names),
    cut_off,
    cut_off_count: cut_off.sum(side => side.size),
  }
}
