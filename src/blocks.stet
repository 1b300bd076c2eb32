// Builds the hierarchy of blocks, for a network of numbered nodes.

part proofs/blocks

import ./connectivity { weakness }
import ./divisions { Division }
import ./groups { Group, divides, is_in_one_of, is_measured, is_within, share_no_node, splits_with }
import ./network { Network, is_rising }
import ./renaming {
  is_renaming, numbered_group, piece_is_measured, renamed, stands_for, tough_alike,
  whole_is_measured, within_alike,
}
import ./splitting {
  are_apart, are_smaller_parts, groups_are_in_range, keep_tough_groups, share_no_group, split,
}

// A group of nodes that can't be made larger without lowering its connectivity, or else the whole
// network.
pub data Block<Node> {
  members: List<Node>,
  // The block stays connected after any fewer than this many members are removed.
  connectivity: Size,
  // As many members as the connectivity, whose removal splits the block. It's none if all the
  // members are linked to each other, and empty if the network is in pieces already.
  separator: List<Node>?,
  // Positions in the list of blocks. Only the first block has no parent.
  parent: Size? = none,
  children: List<Size> = [],
  // How many blocks this one is nested in.
  depth: Size = 0,
}

pub spec fn Block.is_right<Node: Key + Copy>(self, links: [(Node, Node)]) -> Bool {
  is_measured(links, @members, @connectivity, @separator)
}

// Its separator only has a protected member if each of its smallest separators has one.
pub spec fn Block.spares_if_it_can<Node: Key + Copy>(
  self,
  links: [(Node, Node)],
  protected: [Node],
) -> Bool {
  share_no_node(@separator else [], protected) or every division: Division<Node> {
    if splits_with(links, @members, division, @connectivity) {
      not share_no_node(division.removed, protected)
    }
  }
}

pub spec fn Block.differs_only_in_separator<Node: Key + Copy>(self, other: Block<Node>) -> Bool {
  @members == other.members
    and @children == other.children
    and (@connectivity, @parent, @depth) == (other.connectivity, other.parent, other.depth)
}

pub spec fn Block.is_tougher_part_of<Node: Key + Copy>(self, outer: Block<Node>) -> Bool {
  @connectivity > outer.connectivity and is_within(@members, outer.members)
}

// Each block but the first is inside an earlier one, and is strictly tougher.
pub spec fn are_nested<Node: Key + Copy>(blocks: [Block<Node>]) -> Bool {
  (every at, block in blocks {
    match block.parent {
      none => at == 0 and block.depth == 0
      some(up) => up < at
        and block.is_tougher_part_of(blocks[up])
        and block.depth == blocks[up].depth + 1
        and blocks[up].children.has(at)
    }
  })
    and every at, block in blocks {
      every child in block.children { child < blocks.size and blocks[child].parent == at }
    }
}

// All the blocks of one depth come before those of the next, and in the order of their parents.
pub spec fn are_breadth_first<Node: Key + Copy>(blocks: [Block<Node>]) -> Bool {
  every j, later in blocks {
    every i in 0..j {
      blocks[i].depth <= later.depth and (blocks[i].parent else -1) <= (later.parent else -1)
    }
  }
}

// Each group that has connectivity k is inside a block that has at least k.
pub spec fn miss_nothing<Node: Key + Copy>(blocks: [Block<Node>], links: [(Node, Node)]) -> Bool {
  every group: Group<Node> {
    if group.is_above(links, 0) {
      any block in blocks {
        block.connectivity >= group.k and is_within(group.members, block.members)
      }
    }
  }
}

// A group that has all of a block's members, and is as tough, has no others.
pub spec fn are_maximal<Node: Key + Copy>(blocks: [Block<Node>], links: [(Node, Node)]) -> Bool {
  every block in blocks {
    every group: Group<Node> {
      if group.is_above(links, 0)
          and group.k >= block.connectivity
          and is_within(block.members, group.members) {
        is_within(group.members, block.members)
      }
    }
  }
}

// If a block is inside another, it's strictly tougher. So no two have the same members.
pub spec fn are_listed_once<Node: Key + Copy>(blocks: [Block<Node>]) -> Bool {
  every i, inner in blocks {
    every j, outer in blocks {
      if i != j and is_within(inner.members, outer.members) {
        inner.connectivity > outer.connectivity
      }
    }
  }
}

// No level is skipped: each other block that has all of a block's members has its parent's too.
pub spec fn have_nearest_parents<Node: Key + Copy>(blocks: [Block<Node>]) -> Bool {
  every i, inner in blocks {
    every j, outer in blocks {
      if i != j and is_within(inner.members, outer.members) {
        inner.parent is some(up)
          and up < blocks.size
          and is_within(blocks[up].members, outer.members)
      }
    }
  }
}

// Returns the whole network, then its children, then theirs, and so on.
pub fn all_blocks(network: Network) -> List<Block<Int>> {
  claim result.size > 0 and result[0].members == range_list(0, network.size())
  claim every block in result { block.is_right(network.links()) }
  claim every block in result { is_piece(block.members, network) }
  claim are_nested(result) and are_breadth_first(result) and miss_nothing(result, network.links())
  claim are_listed_once(result) and have_nearest_parents(result)

  whole = weakness(network, 0)
  proof whole_is_measured(network, whole.connectivity, whole.separator)
  var blocks: List<Block<Int>> = [
    Block {
      members: network.nodes(),
      connectivity: whole.connectivity,
      separator: whole.separator,
    },
  ]

  var positions = List.filled(network.size(), 0), start = 0
  spec var depth = 0
  proof start_on_track(blocks, network)
  while start < blocks.size {
    // Each pass searches the blocks of one depth, and a block is at least as tough as it is deep.
    decreases network.size() - depth

    // The blocks before `start` have their children, and the rest are all of this depth.
    invariant is_hierarchy(blocks, network, start)
    invariant every at in start..blocks.size { blocks[at].depth == depth }

    end = blocks.size
    for at in start..end {
      invariant is_hierarchy(blocks, network, at) and end <= blocks.size
      invariant every i in start..blocks.size { blocks[i].depth == depth + Int(i >= end) }

      children = tougher_blocks(network, blocks[at], edit positions)
      spec before = blocks
      spec added = children
      adopt(edit blocks, at, children)
      proof still_on_track(before, added, blocks, network, at)
      proof still_only_nested(before, added, blocks, network, at)
    }

    start = end
    spec depth += 1
  }

  proof none_is_repeated(blocks, network)
  proof no_level_is_skipped(blocks, network)
  blocks
}

// Adds the children of the block at `parent`.
fn adopt(edit blocks: List<Block<Int>>, parent: Size, take children: List<Block<Int>>) {
  proved require parent < blocks.size and are_nested(blocks)
  proved require blocks[parent].depth <= blocks[parent].connectivity
  proved require every child in children {
    child.children.is_empty() and child.is_tougher_part_of(blocks[parent])
  }

  claim are_nested(blocks)
  claim blocks.size == old blocks.size + old children.size
  claim every at, block in old blocks { blocks[at].is_placed(block, block.parent, block.depth) }
  claim every at, child in old children {
    blocks[old blocks.size + at].is_placed(child, parent, (old blocks)[parent].depth + 1)
  }

  depth = blocks[parent].depth + 1
  for done, child in take children {
    invariant are_nested(blocks) and blocks.size == old blocks.size + done
    invariant every at in 0..done {
      blocks[old blocks.size + at].is_placed((old children)[at], parent, depth)
    }

    blocks[parent].children.push(blocks.size)
    blocks.push(Block { ..child, parent, depth })
  }
}

// Returns the largest groups in a block that are tougher than it is, sorted by their members.
fn tougher_blocks(network: Network, parent: Block<Int>, edit positions: [Int]) -> List<Block<Int>> {
  proved require is_piece(parent.members, network), positions.size == network.size()
  claim every block in result {
    block.is_right(network.links()) and is_proper(block, network)
  }

  claim every block in result {
    block.children.is_empty() and block.is_tougher_part_of(parent)
  }

  claim hold_tougher_groups(result, [], parent, network)
  claim are_all_apart(result, [], network, parent.connectivity)

  floor = parent.connectivity
  var found = List<Block<Int>>(), pending: List<List<Int>> = [parent.members]
  while pending.pop() is some(members) {
    // A piece is only ever replaced by smaller ones.
    decreases pending.sum(nodes => most_work(nodes.size))

    invariant every group in pending {
      is_piece(group, network) and is_within(group, parent.members)
    }

    invariant hold_tougher_groups(found, pending, parent, network)
    invariant are_all_apart(found, pending, network, floor)

    match take examine(network, members, floor, edit positions) {
      :tough(block) => found.push(block)
      :parts(parts) => pending.append(parts)
    }
  }

  found.sort_with((a, b) => a.members < b.members)
  found
}

type Finding = tough(Block<Int>) | parts(List<List<Int>>)

// Returns the members as a block if their connectivity is above `floor`. Otherwise it returns the
// smaller pieces in which to look for such a group.
fn examine(
  network: Network,
  take members: List<Int>,
  floor: Size,
  edit positions: [Int],
) -> Finding {
  proved require is_piece(members, network), positions.size == network.size()
  claim match result {
    :tough(block) => block.members == old members
      and block.connectivity > floor
      and block.children.is_empty()
      and block.is_right(network.links())
      and is_proper(block, network)
    :parts(parts) => are_narrower(parts, old members, network, floor)
  }

  // Each member of a tougher group has more than `floor` neighbors in it.
  proof too_small_for_a_group(members, network, floor)
  if members.size <= floor + 1 { return :parts([]) }

  proof pigeonhole_in_range(members, node => node, 0, network.size())
  piece = network.among(members, edit positions)
  prove stands_for(piece, members, network.links())
  measured = weakness(piece, floor)
  if measured.connectivity <= floor and measured.separator is some(separator) {
    // A part may be no tougher than the parent, and still have a tougher group inside it.
    parts = split(piece, separator, floor)
    narrowed = parts.map(part => renamed(part, members))
    proof parts_keep_groups(piece, members, network, floor, parts, narrowed)
    proof parts_stay_apart(piece, members, network, floor, parts, narrowed)
    proof parts_are_less_work(piece, members, network, parts, narrowed)
    return :parts(narrowed)
  }

  separator = measured.separator.map(nodes => renamed(nodes, members))
  proof piece_is_measured(
    piece,
    members,
    network.links(),
    measured.connectivity,
    measured.separator,
  )
  :tough(Block { members, connectivity: measured.connectivity, separator })
}
