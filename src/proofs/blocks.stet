part of blocks

// The blocks differ only in their place in the hierarchy.
spec fn Block.is_like<Node: Key + Copy>(self, other: Block<Node>) -> Bool {
  @members == other.members
    and @connectivity == other.connectivity
    and @separator == other.separator
}

spec fn Block.is_placed<Node: Key + Copy>(
  self,
  other: Block<Node>,
  parent: Size?,
  depth: Int,
) -> Bool {
  @is_like(other) and @parent == parent and @depth == depth
}

spec fn is_piece(members: [Int], network: Network) -> Bool {
  is_rising(members) and network.has_nodes(members)
}

spec fn is_proper(block: Block<Int>, network: Network) -> Bool {
  is_piece(block.members, network)
    and block.connectivity < max(block.members.size, 1)
    and block.members.size <= network.size()
}

// What's true of the blocks when the first `searched` of them have their children. A tough group is
// followed down the hierarchy until it's in a block that's as tough.
spec fn is_hierarchy(blocks: [Block<Int>], network: Network, searched: Int) -> Bool {
  0 <= searched <= blocks.size
    and blocks.size > 0
    and blocks[0].members == range_list(0, network.size())
    and (every block in blocks {
      block.is_right(network.links())
        and is_proper(block, network)
        and block.depth <= block.connectivity
        and (block.parent else -1) < searched
    })
    and are_nested(blocks)
    and are_breadth_first(blocks)
    and are_on_track(blocks, network, searched)
    and overlap_by_nesting(blocks, network, searched)
}

// Each tough group is inside a block that's as tough, or one that hasn't been searched yet.
spec fn are_on_track(blocks: [Block<Int>], network: Network, searched: Int) -> Bool {
  every group: Group<Int> {
    if group.is_above(network.links(), 0) {
      any at, block in blocks {
        is_within(group.members, block.members)
          and (at >= searched or block.connectivity >= group.k)
      }
    }
  }
}

// Each group in the parent that's tougher than it is inside one of the blocks or the pending
// pieces.
spec fn hold_tougher_groups(
  found: [Block<Int>],
  pending: [List<Int>],
  parent: Block<Int>,
  network: Network,
) -> Bool {
  every group: Group<Int> {
    if group.is_above(network.links(), parent.connectivity)
        and is_within(group.members, parent.members) {
      is_in_one_of(group.members, pending)
        or any block in found { is_within(group.members, block.members) }
    }
  }
}

// The parts are less work than the members, and each of their tough groups is in one of them.
spec fn are_narrower(parts: [List<Int>], members: [Int], network: Network, floor: Int) -> Bool {
  (every part in parts { is_piece(part, network) and is_within(part, members) })
    and parts.sum(part => most_work(part.size)) < most_work(members.size)
    and share_no_group(parts, network, floor)
    and every group: Group<Int> {
      if group.is_above(network.links(), floor) and is_within(group.members, members) {
        is_in_one_of(group.members, parts)
      }
    }
}

// No group above the floor is in two of the blocks and pending pieces.
spec fn are_all_apart(
  found: [Block<Int>],
  pending: [List<Int>],
  network: Network,
  floor: Int,
) -> Bool {
  share_no_group(pending, network, floor)
    and (every block in found {
      every piece in pending { are_apart(block.members, piece, network, floor) }
    })
    and every i, a in found {
      every j, b in found { i == j or are_apart(a.members, b.members, network, floor) }
    }
}

proof fn parts_stay_apart(
  piece: Network,
  members: [Int],
  network: Network,
  floor: Int,
  parts: [List<Int>],
  narrowed: [List<Int>],
) {
  require stands_for(piece, members, network.links()), share_no_group(parts, piece, floor)
  require narrowed.size == parts.size,
    every at, part in parts { is_renaming(part, members, narrowed[at]) }
  claim share_no_group(narrowed, network, floor)

  prove every i, a in narrowed {
    every j, b in narrowed { i == j or are_apart(a, b, network, floor) }
  } by {
    apart_alike(piece, members, network, floor, parts[i], a, parts[j], b)
  }
}

proof fn apart_alike(
  piece: Network,
  members: [Int],
  network: Network,
  floor: Int,
  a: [Int],
  named_a: [Int],
  b: [Int],
  named_b: [Int],
) {
  require stands_for(piece, members, network.links()), are_apart(a, b, piece, floor)
  require is_renaming(a, members, named_a), is_renaming(b, members, named_b)
  claim are_apart(named_a, named_b, network, floor)

  prove every group: Group<Int> {
    if group.is_above(network.links(), floor) {
      not (is_within(group.members, named_a) and is_within(group.members, named_b))
    }
  } by {
    tough_alike(piece, members, network.links(), group, floor)
    inner = numbered_group(group, members)
    within_alike(members, inner.members, group.members, a, named_a)
    within_alike(members, inner.members, group.members, b, named_b)
  }
}

proof fn still_on_track(
  before: [Block<Int>],
  children: [Block<Int>],
  after: [Block<Int>],
  network: Network,
  at: Int,
) {
  require 0 <= at < before.size, after.size == before.size + children.size
  require every i, block in before { after[i].is_like(block) }
  require every i, child in children { after[before.size + i].is_like(child) }
  require are_on_track(before, network, at), hold_tougher_groups(children, [], before[at], network)
  claim are_on_track(after, network, at + 1)
}

// If two blocks share a group that's as tough as either one, the later is a descendant of the
// other.
spec fn overlap_by_nesting(blocks: [Block<Int>], network: Network, searched: Int) -> Bool {
  every j, later in blocks {
    every i in 0..j {
      (i < searched
          and later.is_tougher_part_of(blocks[i])
          and has_parent_in(later, blocks[i], blocks))
        or share_nothing_as_tough(blocks[i], later, network)
    }
  }
}

spec fn has_parent_in(inner: Block<Int>, outer: Block<Int>, blocks: [Block<Int>]) -> Bool {
  inner.parent is some(up) and up < blocks.size and is_within(blocks[up].members, outer.members)
}

spec fn share_nothing_as_tough(a: Block<Int>, b: Block<Int>, network: Network) -> Bool {
  are_apart(a.members, b.members, network, max(min(a.connectivity, b.connectivity) - 1, 0))
}

proof fn still_only_nested(
  before: [Block<Int>],
  children: [Block<Int>],
  after: [Block<Int>],
  network: Network,
  at: Int,
) {
  require 0 <= at < before.size, after.size == before.size + children.size
  require every i, block in before { after[i].is_like(block) and after[i].parent == block.parent }
  require every i, child in children {
    after[before.size + i].is_like(child) and after[before.size + i].parent == at
  }

  require every child in children { child.is_tougher_part_of(before[at]) }
  require overlap_by_nesting(before, network, at),
    are_all_apart(children, [], network, before[at].connectivity)
  claim overlap_by_nesting(after, network, at + 1)
}

proof fn none_is_repeated(blocks: [Block<Int>], network: Network) {
  require is_hierarchy(blocks, network, blocks.size)
  claim are_listed_once(blocks)

  prove every i, inner in blocks {
    every j, outer in blocks {
      if i != j and is_within(inner.members, outer.members) {
        inner.connectivity > outer.connectivity
      }
    }
  } by {
    // The first block has every node.
    if i == 0 {
      prove every node in outer.members { inner.members[node] == node and inner.members.has(node) }
    }

    // The inner block is itself a group that they share.
    if inner.connectivity > 0 {
      prove Group { members: inner.members, k: inner.connectivity }.is_above(
        network.links(),
        inner.connectivity - 1,
      )
      prove not share_nothing_as_tough(inner, outer, network)
        and not share_nothing_as_tough(outer, inner, network)
    }

    // That only leaves an outer block that's a tougher part of the inner one.
    same_members_are_as_tough(inner, outer, network)
  }
}

proof fn no_level_is_skipped(blocks: [Block<Int>], network: Network) {
  require is_hierarchy(blocks, network, blocks.size), are_listed_once(blocks)
  claim have_nearest_parents(blocks)

  prove every i, inner in blocks {
    every j, outer in blocks {
      if i != j and is_within(inner.members, outer.members) { has_parent_in(inner, outer, blocks) }
    }
  } by {
    if i != j and is_within(inner.members, outer.members) {
      prove Group { members: inner.members, k: inner.connectivity }.is_above(
        network.links(),
        inner.connectivity - 1,
      )
      prove not share_nothing_as_tough(inner, outer, network)
        and not share_nothing_as_tough(outer, inner, network)
    }
  }
}

proof fn same_members_are_as_tough(a: Block<Int>, b: Block<Int>, network: Network) {
  require a.is_right(network.links()), b.is_right(network.links()), is_proper(b, network)
  require is_within(a.members, b.members), is_within(b.members, a.members)
  claim b.connectivity <= a.connectivity

  pigeonhole(b.members, node => node, a.members)
  prove every division: Division<Int> {
    divides(network.links(), a.members, division) == divides(network.links(), b.members, division)
  }
}

proof fn too_small_for_a_group(members: [Int], network: Network, floor: Int) {
  require network.has_nodes(members)
  claim every group: Group<Int> {
    if group.is_above(network.links(), floor) and is_within(group.members, members) {
      members.size > floor + 1
    }
  } by {
    pigeonhole(group.members, node => node, members)
  }
}

proof fn parts_keep_groups(
  piece: Network,
  members: [Int],
  network: Network,
  floor: Int,
  parts: [List<Int>],
  narrowed: [List<Int>],
) {
  require stands_for(piece, members, network.links()), keep_tough_groups(piece, floor, parts)
  require narrowed.size == parts.size,
    every at, part in parts { is_renaming(part, members, narrowed[at]) }
  claim every group: Group<Int> {
    if group.is_above(network.links(), floor) and is_within(group.members, members) {
      is_in_one_of(group.members, narrowed)
    }
  } by {
    tough_alike(piece, members, network.links(), group, floor)
    inner = numbered_group(group, members)
    if parts.find_where(part => is_within(inner.members, part)) is some(at) {
      within_alike(members, inner.members, group.members, parts[at], narrowed[at])
    }
  }
}

proof fn start_on_track(blocks: [Block<Int>], network: Network) {
  require blocks.size > 0 and blocks[0].members == range_list(0, network.size())
  claim are_on_track(blocks, network, 0)

  groups_are_in_range(network, 0)
  prove every node in 0..network.size() {
    blocks[0].members[node] == node and blocks[0].members.has(node)
  }
}

// A very loose limit on how many pieces can come of one with this many nodes, itself included.
spec fn most_work(size: Int) -> Int {
  claim result >= 1

  if size <= 0 { 1 } else { 1 + (size + 1) * most_work(size - 1) }
}

proof fn more_nodes_more_work(small: Int, large: Int) {
  require small <= large
  decreases large - small
  claim most_work(small) <= most_work(large)

  if small < large { more_nodes_more_work(small, large - 1) }
}

proof fn parts_are_less_work(
  piece: Network,
  members: [Int],
  network: Network,
  parts: [List<Int>],
  narrowed: [List<Int>],
) {
  require is_piece(members, network),
    piece.size() == members.size > 0,
    are_smaller_parts(parts, piece)
  require narrowed.size == parts.size,
    every at, part in parts { is_renaming(part, members, narrowed[at]) }
  claim every nodes in narrowed { is_piece(nodes, network) and is_within(nodes, members) }
  claim narrowed.sum(nodes => most_work(nodes.size)) < most_work(members.size)

  prove every nodes in narrowed { most_work(nodes.size) <= most_work(members.size - 1) } by {
    more_nodes_more_work(nodes.size, members.size - 1)
  }
}
