// Builds the hierarchy of blocks, for a network of numbered nodes.

part proofs/blocks

import ./connectivity { weakness }
import ./groups { Group, is_measured, is_within }
import ./network { Network }
import ./renaming {
  is_renaming, measured_alike, numbered_group, renamed, stands_for, tough_alike, whole_is_measured,
  within_alike,
}
import ./splitting { groups_are_in_range, keep_tough_groups, split }

// A group of nodes that can't be made larger without lowering its connectivity, or else the whole
// network.
pub data Block<Node> {
  members: List<Node>,
  // The block stays connected after any fewer than this many members are removed.
  connectivity: Size,
  // As many members as the connectivity, whose removal splits the block. It's none if all the
  // members are linked to each other, and empty if the network is in pieces already.
  separator: List<Node>?,
  // Positions in the list of blocks. Only the first block has no parent.
  parent: Size? = none,
  children: List<Size> = [],
  // How many blocks this one is nested in.
  depth: Size = 0,
}

pub spec fn Block.is_right<Node: Key + Copy>(self, links: [(Node, Node)]) -> Bool {
  is_measured(links, @members, @connectivity, @separator)
}

pub spec fn Block.is_tougher_part_of<Node: Key + Copy>(self, outer: Block<Node>) -> Bool {
  @connectivity > outer.connectivity and is_within(@members, outer.members)
}

// Each block but the first is inside an earlier one, and is strictly tougher.
pub spec fn are_nested<Node: Key + Copy>(blocks: [Block<Node>]) -> Bool {
  (every at, block in blocks {
    match block.parent {
      none => at == 0 and block.depth == 0
      some(up) => up < at
        and block.is_tougher_part_of(blocks[up])
        and block.depth == blocks[up].depth + 1
        and blocks[up].children.has(at)
    }
  })
    and every at, block in blocks {
      every child in block.children { child < blocks.size and blocks[child].parent == at }
    }
}

// Each group that has connectivity k is inside a block that has at least k.
pub spec fn miss_nothing<Node: Key + Copy>(blocks: [Block<Node>], links: [(Node, Node)]) -> Bool {
  every group: Group<Node> {
    if group.is_above(links, 0) {
      any block in blocks {
        block.connectivity >= group.k and is_within(group.members, block.members)
      }
    }
  }
}

// Returns the whole network, then its children, then theirs, and so on.
pub fn all_blocks(network: Network) -> List<Block<Int>> {
  claim result.size > 0 and result[0].members == range_list(0, network.size())
  claim every block in result { block.is_right(network.links()) }
  claim are_nested(result) and miss_nothing(result, network.links())

  whole = weakness(network, 0)
  proof whole_is_measured(network, whole.connectivity, whole.separator)
  var blocks: List<Block<Int>> = [
    Block {
      members: network.nodes(),
      connectivity: whole.connectivity,
      separator: whole.separator,
    },
  ]

  var positions = List.filled(network.size(), 0), at = 0
  proof start_on_track(blocks, network)
  while at < blocks.size {
    // A tough group is followed down the hierarchy until it's in a block that's as tough.
    invariant are_on_track(blocks, network, at)

    children = tougher_blocks(network, blocks[at], edit positions)
    spec before = blocks
    spec added = children
    adopt(edit blocks, at, children)
    proof still_on_track(before, added, blocks, network, at)
    at += 1
  }

  blocks
}

// Adds the children of the block at `parent`.
fn adopt(edit blocks: List<Block<Int>>, parent: Size, take children: List<Block<Int>>) {
  proved require parent < blocks.size and are_nested(blocks)
  proved require every child in children {
    child.children.is_empty() and child.is_tougher_part_of(blocks[parent])
  }

  claim are_nested(blocks)
  claim blocks.size == old blocks.size + old children.size
  claim every at, block in old blocks { blocks[at].is_like(block) }
  claim every at, child in old children { blocks[old blocks.size + at].is_like(child) }

  depth = blocks[parent].depth + 1
  for done, child in take children {
    invariant are_nested(blocks) and blocks.size == old blocks.size + done
    invariant every at in 0..done { blocks[old blocks.size + at].is_like((old children)[at]) }

    blocks[parent].children.push(blocks.size)
    blocks.push(Block { ..child, parent, depth })
  }
}

// Returns the largest groups in a block that are tougher than it is, sorted by their members.
fn tougher_blocks(network: Network, parent: Block<Int>, edit positions: [Int]) -> List<Block<Int>> {
  claim every block in result { block.is_right(network.links()) }
  claim every block in result {
    block.children.is_empty() and block.is_tougher_part_of(parent)
  }

  claim hold_tougher_groups(result, [], parent, network)

  floor = parent.connectivity
  var found = List<Block<Int>>(), pending: List<List<Int>> = [parent.members]
  while pending.pop() is some(members) {
    invariant every block in found { block.is_right(network.links()) }
    invariant every block in found {
      block.children.is_empty() and block.is_tougher_part_of(parent)
    }

    invariant every group in pending { is_within(group, parent.members) }
    invariant hold_tougher_groups(found, pending, parent, network)

    // Each member of a tougher group has more than `floor` neighbors in it.
    proof too_small_for_a_group(members, network, floor)
    if members.size <= floor + 1 { continue }

    piece = network.among(members, edit positions)
    prove stands_for(piece, members, network.links())
    measured = weakness(piece, floor)
    if measured.connectivity > floor {
      separator = measured.separator.map(nodes => renamed(nodes, members))
      proof whole_is_measured(piece, measured.connectivity, measured.separator)
      proof measured_alike(
        piece,
        members,
        network.links(),
        range_list(0, members.size),
        members,
        measured.connectivity,
        measured.separator,
        separator,
      )
      found.push(Block { members, connectivity: measured.connectivity, separator })
    } else if measured.separator is some(separator) {
      // A part may be no tougher than the parent, and still have a tougher group inside it.
      parts = split(piece, separator, floor)
      narrowed = parts.map(part => renamed(part, members))
      proof parts_keep_groups(piece, members, network, floor, parts, narrowed)
      pending.append(narrowed)
    }
  }

  found.sort_with((a, b) => a.members < b.members)
  found
}
