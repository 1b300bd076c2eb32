// Builds the hierarchy of blocks, for a network of numbered nodes.

import ./connectivity { weakness }
import ./groups { is_measured, is_within }
import ./network { Network }
import ./renaming { measured_alike, renamed, stands_for, whole_is_measured }
import ./splitting { split }

// A group of nodes that can't be made larger without lowering its connectivity, or else the whole
// network.
pub data Block<Node> {
  members: List<Node>,
  // The block stays connected after any fewer than this many members are removed.
  connectivity: Size,
  // As many members as the connectivity, whose removal splits the block. It's none if all the
  // members are linked to each other, and empty if the network is in pieces already.
  separator: List<Node>?,
  // Positions in the list of blocks. Only the first block has no parent.
  parent: Size? = none,
  children: List<Size> = [],
  // How many blocks this one is nested in.
  depth: Size = 0,
}

pub spec fn Block.is_right<Node: Key + Copy>(self, links: [(Node, Node)]) -> Bool {
  is_measured(links, @members, @connectivity, @separator)
}

pub spec fn Block.is_tougher_part_of<Node: Key + Copy>(self, outer: Block<Node>) -> Bool {
  @connectivity > outer.connectivity and is_within(@members, outer.members)
}

// Each block but the first is inside an earlier one, and is strictly tougher.
pub spec fn are_nested<Node: Key + Copy>(blocks: [Block<Node>]) -> Bool {
  (every at, block in blocks {
    match block.parent {
      none => at == 0 and block.depth == 0
      some(up) => up < at
        and block.is_tougher_part_of(blocks[up])
        and block.depth == blocks[up].depth + 1
        and blocks[up].children.has(at)
    }
  })
    and every at, block in blocks {
      every child in block.children { child < blocks.size and blocks[child].parent == at }
    }
}

// Returns the whole network, then its children, then theirs, and so on.
pub fn all_blocks(network: Network) -> List<Block<Int>> {
  claim result.size > 0 and result[0].members == range_list(0, network.size())
  claim every block in result { block.is_right(network.links()) }
  claim are_nested(result)

  whole = weakness(network, 0)
  proof whole_is_measured(network, whole.connectivity, whole.separator)
  var blocks: List<Block<Int>> = [
    Block {
      members: network.nodes(),
      connectivity: whole.connectivity,
      separator: whole.separator,
    },
  ]

  var positions = List.filled(network.size(), 0), at = 0
  while at < blocks.size {
    invariant blocks.size > 0 and blocks[0].members == range_list(0, network.size())
    invariant every block in blocks { block.is_right(network.links()) }
    invariant are_nested(blocks)

    adopt(edit blocks, at, tougher_blocks(network, blocks[at], edit positions))
    at += 1
  }

  blocks
}

// Adds the children of the block at `parent`.
fn adopt(edit blocks: List<Block<Int>>, parent: Size, take children: List<Block<Int>>) {
  proved require parent < blocks.size and are_nested(blocks)
  proved require every child in children {
    child.children.is_empty() and child.is_tougher_part_of(blocks[parent])
  }

  claim are_nested(blocks)
  claim blocks.size == old blocks.size + old children.size
  claim every at, block in old blocks { blocks[at].is_like(block) }
  claim every at, child in old children { blocks[old blocks.size + at].is_like(child) }

  depth = blocks[parent].depth + 1
  for done, child in take children {
    invariant are_nested(blocks) and blocks.size == old blocks.size + done
    invariant depth == blocks[parent].depth + 1
    invariant every at, block in old blocks { blocks[at].is_like(block) }
    invariant every at in 0..done { blocks[old blocks.size + at].is_like((old children)[at]) }

    blocks[parent].children.push(blocks.size)
    blocks.push(Block { ..child, parent, depth })
  }
}

// The blocks differ only in their place in the hierarchy.
spec fn Block.is_like<Node: Key + Copy>(self, other: Block<Node>) -> Bool {
  @members == other.members
    and @connectivity == other.connectivity
    and @separator == other.separator
}

// Returns the largest groups in a block that are tougher than it is, sorted by their members.
fn tougher_blocks(network: Network, parent: Block<Int>, edit positions: [Int]) -> List<Block<Int>> {
  claim every block in result { block.is_right(network.links()) }
  claim every block in result {
    block.children.is_empty() and block.is_tougher_part_of(parent)
  }

  floor = parent.connectivity
  var found = List<Block<Int>>(), pending: List<List<Int>> = [parent.members]
  while pending.pop() is some(members) {
    invariant every block in found { block.is_right(network.links()) }
    invariant every block in found {
      block.children.is_empty() and block.is_tougher_part_of(parent)
    }

    invariant every group in pending { is_within(group, parent.members) }

    // Each member of a tougher group has more than `floor` neighbors in it.
    if members.size <= floor + 1 { continue }

    piece = network.among(members, edit positions)
    prove stands_for(piece, members, network.links())
    measured = weakness(piece, floor)
    if measured.connectivity > floor {
      separator = measured.separator.map(nodes => renamed(nodes, members))
      proof whole_is_measured(piece, measured.connectivity, measured.separator)
      proof measured_alike(
        piece,
        members,
        network.links(),
        range_list(0, members.size),
        members,
        measured.connectivity,
        measured.separator,
        separator,
      )
      found.push(Block { members, connectivity: measured.connectivity, separator })
    } else if measured.separator is some(separator) {
      // A part may be no tougher than the parent, and still have a tougher group inside it.
      for part in split(piece, separator, floor) { pending.push(renamed(part, members)) }
    }
  }

  found.sort_with((a, b) => a.members < b.members)
  found
}
