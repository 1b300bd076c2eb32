// The words that the package's promises are made in. They're about a list of links, with nodes of
// any type, and only claims use them.

import ./divisions { Division }
import ./network { is_listed }

// The division leaves members on both sides, and no link from one side to the other.
pub spec fn divides<Node: Key + Copy>(
  links: [(Node, Node)],
  members: [Node],
  division: Division<Node>,
) -> Bool {
  (any a in members {
    any b in members { division.parts(a, b) }
  })
    and every a in members {
      every b in members { not (is_listed(links, a, b) and division.parts(a, b)) }
    }
}

// The members stay connected after any fewer than `k` nodes are removed.
pub spec fn stays_connected<Node: Key + Copy>(
  links: [(Node, Node)],
  members: [Node],
  k: Int,
) -> Bool {
  every division: Division<Node> {
    division.removed.size >= k or not divides(links, members, division)
  }
}

// The separator is made of members, and the others fall apart without it.
pub spec fn is_split_by<Node: Key + Copy>(
  links: [(Node, Node)],
  members: [Node],
  separator: [Node],
) -> Bool {
  is_within(separator, members) and any division: Division<Node> {
    division.removed == separator and divides(links, members, division)
  }
}

pub spec fn are_all_linked<Node: Key + Copy>(links: [(Node, Node)], members: [Node]) -> Bool {
  every a in members {
    every b in members { a == b or is_listed(links, a, b) }
  }
}

pub spec fn is_within<Node: Exact>(inner: [Node], outer: [Node]) -> Bool {
  every node in inner { outer.has(node) }
}

// `k` is exactly the members' connectivity, and the separator is a smallest one.
pub spec fn is_measured<Node: Key + Copy>(
  links: [(Node, Node)],
  members: [Node],
  k: Int,
  separator: List<Node>?,
) -> Bool {
  members.all_distinct(node => node) and stays_connected(links, members, k) and match separator {
    some(nodes) => nodes.size == k and is_split_by(links, members, nodes)
    none => k == max(members.size - 1, 0) and are_all_linked(links, members)
  }
}

// The division splits the members by removing at most `k` nodes. If `k` is their connectivity,
// those nodes are a smallest separator.
pub spec fn splits_with<Node: Key + Copy>(
  links: [(Node, Node)],
  members: [Node],
  division: Division<Node>,
  k: Int,
) -> Bool {
  division.removed.size <= k and divides(links, members, division)
}

// The side is connected in itself, and only the separator joins it to the other members.
pub spec fn is_whole_side<Node: Key + Copy>(
  links: [(Node, Node)],
  members: [Node],
  separator: [Node],
  side: [Node],
) -> Bool {
  side.size > 0
    and side.all_distinct(node => node)
    and (every node in side { members.has(node) and not separator.has(node) })
    and stays_connected(links, side, 1)
    and every a in side {
      every b in members {
        not is_listed(links, a, b) or side.has(b) or separator.has(b)
      }
    }
}

pub spec fn have_same_nodes<Node: Exact>(a: [Node], b: [Node]) -> Bool {
  is_within(a, b) and is_within(b, a)
}

pub spec fn share_no_node<Node: Exact>(a: [Node], b: [Node]) -> Bool {
  every node in a { not b.has(node) }
}

// Any nodes at all, with a guess at their connectivity.
pub spec data Group<Node: Key + Copy> { members: List<Node>, k: Int }

// The group has more than k members, and stays connected after any fewer than k are removed. Also,
// k is above the floor.
pub spec fn Group.is_above(self, links: [(Node, Node)], floor: Int) -> Bool {
  0 <= floor < @k < @members.size
    and @members.all_distinct(node => node)
    and stays_connected(links, @members, @k)
}

// This isn't generic, since an importer's proof couldn't then pass it a proof's own lists.
pub spec fn is_in_one_of(nodes: [Int], parts: [List<Int>]) -> Bool {
  any part in parts { is_within(nodes, part) }
}

// Otherwise, removing its neighbors would cut it off.
pub proof fn member_has_k_neighbors<Node: Key + Copy>(
  links: [(Node, Node)],
  group: Group<Node>,
  member: Node,
) {
  require group.is_above(links, 0), group.members.has(member)
  claim group.members.count(other => is_listed(links, member, other)) >= group.k

  near = group.members.filter(other => is_listed(links, member, other))
  if near.size < group.k {
    prove divides(links, group.members, Division { removed: near, side: [member] })
  }
}

pub proof fn members_are_linked<Node: Key + Copy>(links: [(Node, Node)], group: Group<Node>) {
  require group.is_above(links, 0)
  claim every member in group.members {
    any other in group.members { is_listed(links, member, other) }
  } by {
    member_has_k_neighbors(links, group, member)
  }
}

pub proof fn one_is_left<Item: Exact>(items: [Item], removed: [Item]) {
  require items.all_distinct(item => item), removed.size < items.size
  claim any item in items { not removed.has(item) }

  if items.all(item => removed.has(item)) { pigeonhole(items, item => item, removed) }
}
