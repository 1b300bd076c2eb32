// Builds the hierarchy of blocks, for a network of numbered nodes.

import ./connectivity { weakness }
import ./network { Network }
import ./splitting { split }

// A group of nodes that can't be made larger without lowering its connectivity, or else the whole
// network.
pub data Block<Node> {
  members: List<Node>,
  // The block stays connected after any fewer than this many members are removed.
  connectivity: Size,
  // As many members as the connectivity, whose removal splits the block. It's none if all the
  // members are linked to each other, and empty if the network is in pieces already.
  separator: List<Node>?,
  // Positions in the list of blocks. Only the first block has no parent.
  parent: Size? = none,
  children: List<Size> = [],
  // How many blocks this one is nested in.
  depth: Size = 0,
}

// Returns the whole network, then its children, then theirs, and so on.
pub fn all_blocks(network: Network) -> List<Block<Int>> {
  whole = weakness(network, 0)
  var blocks: List<Block<Int>> = [
    Block {
      members: network.nodes(),
      connectivity: whole.connectivity,
      separator: whole.separator,
    },
  ]

  var positions = List.filled(network.size(), 0), at = 0
  while at < blocks.size {
    for child in take tougher_blocks(network, blocks[at], edit positions) {
      blocks[at].children.push(blocks.size)
      blocks.push(Block { ..child, parent: at, depth: blocks[at].depth + 1 })
    }

    at += 1
  }

  blocks
}

// Returns for each node the highest score of any block that has it.
pub fn highest(blocks: [Block<Int>], size: Size, score: fn(Block<Int>) -> Size) -> List<Size> {
  var best = List.filled(size, Size(0))
  for block in blocks {
    value = score(block)
    for node in block.members { best[node] = max(best[node], value) }
  }

  best
}

// Returns the largest groups in a block that are tougher than it is, sorted by their members.
fn tougher_blocks(network: Network, parent: Block<Int>, edit positions: [Int]) -> List<Block<Int>> {
  floor = parent.connectivity
  var found = List<Block<Int>>(), pending: List<List<Int>> = [parent.members]
  while pending.pop() is some(members) {
    // Each member of a tougher group has more than `floor` neighbors in it.
    if members.size <= floor + 1 { continue }

    piece = network.among(members, edit positions)
    measured = weakness(piece, floor)
    if measured.connectivity > floor {
      separator = measured.separator.map(nodes => picked(members, nodes))
      found.push(Block { members, connectivity: measured.connectivity, separator })
    } else if measured.separator is some(separator) {
      // A part may be no tougher than the parent, and still have a tougher group inside it.
      for part in split(piece, separator, floor) { pending.push(picked(members, part)) }
    }
  }

  found.sort_with((a, b) => a.members < b.members)
  found
}

// Turns nodes of the network among `members` back into nodes of the whole one.
fn picked(members: [Int], nodes: [Int]) -> List<Int> { nodes.map(node => members[node]) }
