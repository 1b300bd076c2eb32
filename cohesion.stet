// Finds the nested, overlapping groups in a network that stay connected despite the loss of ever
// more members, with a smallest separator for each. These are Moody and White's cohesive blocks.
//
//     found = cohesion.find_blocks([("ann", "bo"), ("bo", "cy"), ("cy", "ann"), ("cy", "di")])
//     for block in found.blocks { Console.print("{block.connectivity}: {block.members}") }

pub module

import ./src/blocks { all_blocks }
import ./src/network { Network }

pub type Block<Node> = blocks.Block<Node>

// Every list and map of nodes here is in the order that the nodes were first mentioned.
pub data Hierarchy<Node: Key> {
  // The whole network comes first, and a block always comes before its children.
  blocks: List<Block<Node>>,
  // For each node, the highest connectivity of any block that has it.
  levels: Map<Node, Size>,
  // For each node, the greatest depth of any block that has it.
  depths: Map<Node, Size>,
}

// Returns the blocks of an undirected network. Its nodes are those in `nodes` and then any others
// that `links` mentions, so only a node that has no links needs to be listed. A link that's
// repeated, or that joins a node to itself, adds nothing.
pub fn find_blocks<Node: Key + Copy + Owned>(
  links: [(Node, Node)],
  nodes: [Node] = [],
) -> Hierarchy<Node> {
  var numbers = Map<Node, Bool>()
  for node in nodes { numbers[node] = true }
  numbered = links.map(
    ((a, b)) => (numbers.position_or_insert(a, true), numbers.position_or_insert(b, true))
  )
  names = numbers.keys()

  found = all_blocks(Network.new(names.size, numbered))
  Hierarchy {
    blocks: found.map(block => named(block, names)),
    levels: by_name(blocks.highest(found, names.size, block => block.connectivity), names),
    depths: by_name(blocks.highest(found, names.size, block => block.depth), names),
  }
}

fn named<Node: Copy>(block: Block<Int>, names: [Node]) -> Block<Node> {
  Block {
    members: block.members.map(node => names[node]),
    connectivity: block.connectivity,
    separator: block.separator.map(nodes => nodes.map(node => names[node])),
    parent: block.parent,
    children: block.children,
    depth: block.depth,
  }
}

fn by_name<Node: Key + Copy>(values: [Size], names: [Node]) -> Map<Node, Size> {
  var map = Map<Node, Size>()
  for node, name in names { map[name] = values[node] }
  map
}
