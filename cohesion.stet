// Finds the nested, overlapping groups in a network that stay connected despite the loss of ever
// more members, with a smallest separator for each. These are Moody and White's cohesive blocks.
//
//     found = cohesion.find_blocks([("ann", "bo"), ("bo", "cy"), ("cy", "ann"), ("cy", "di")])
//     for block in found.blocks { Console.print("{block.connectivity}: {block.members}") }
//
// It also shows every weak spot of a group: whom it hangs on, and who would be lost with them.
//
//     index = cohesion.index_links(links)
//     for spot in cohesion.find_weak_spots(index, group).weak_spots { … }

pub module

import ./src/blocks {
  all_blocks, are_breadth_first, are_listed_once, are_maximal, are_nested, have_nearest_parents,
  miss_nothing,
}
import ./src/hierarchy { are_usual_but_for, blocks_for }
import ./src/levels { are_highest, highest }
import ./src/link_index
import ./src/numbering { are_the_nodes, number_nodes }
import ./src/weak_spots { report_on }

pub type Block<Node> = blocks.Block<Node>
pub type LinkIndex<Node: Key> = link_index.LinkIndex<Node>
pub type WeakSpot<Node> = weak_spots.WeakSpot<Node>
pub type WeakSpotReport<Node> = weak_spots.WeakSpotReport<Node>

// Every list and map of nodes here is in the order that the nodes were first mentioned.
pub data Hierarchy<Node: Key> {
  // The whole network comes first, and a block always comes before its children.
  blocks: List<Block<Node>>,
  // For each node, the highest connectivity of any block that has it.
  levels: Map<Node, Size>,
  // For each node, the greatest depth of any block that has it.
  depths: Map<Node, Size>,
}

// Returns the blocks of an undirected network. Its nodes are those in `nodes` and then any others
// that `links` mentions, so only a node that has no links needs to be listed. A link that's
// repeated, or that joins a node to itself, adds nothing.
//
// A block's separator leaves out the `protected` members, unless each of its smallest separators
// has one. Nothing else depends on that list, and it may have names that aren't in the network.
pub fn find_blocks<Node: Key + Copy + Owned>(
  links: [(Node, Node)],
  nodes: [Node] = [],
  protected: [Node] = [],
) -> Hierarchy<Node> {
  claim never panics
  claim terminates

  // The first block is the whole network, and the others follow a depth at a time.
  claim are_breadth_first(result.blocks)
  claim result.blocks.size > 0 and are_the_nodes(result.blocks[0].members, links, nodes)

  // Each block's connectivity is exact, and its separator really splits it.
  claim every block in result.blocks { block.is_right(links) }

  // A child is a strictly tougher part of its parent, and no tough group is left out.
  claim are_nested(result.blocks) and miss_nothing(result.blocks, links)

  // A block's parent is the smallest block around it.
  claim have_nearest_parents(result.blocks)

  // No block could be larger without getting weaker, and none is listed twice.
  claim are_maximal(result.blocks, links) and are_listed_once(result.blocks)

  // A separator only has a protected member if each smallest one has.
  claim every block in result.blocks { block.spares_if_it_can(links, protected) }

  // Protecting members changes nothing else. proved.stet says that of a call with and one without.
  spec given = number_nodes(links, nodes)
  claim are_usual_but_for(result.blocks, all_blocks(given.network), given.names, protected)

  claim are_highest(result.levels, result.blocks, result.blocks.map(block => block.connectivity))
  claim are_highest(result.depths, result.blocks, result.blocks.map(block => block.depth))

  found = blocks_for(links, nodes, protected)
  Hierarchy {
    levels: highest(found, found.map(block => block.connectivity)),
    depths: highest(found, found.map(block => block.depth)),
    blocks: found,
  }
}

// Reads a network's links once, as `find_blocks` would, so that `find_weak_spots` needn't read them
// all for each group.
pub fn index_links<Node: Key + Copy + Owned>(links: [(Node, Node)]) -> LinkIndex<Node> {
  claim never panics
  claim terminates
  claim every link: (Node, Node) { result.links().has(link) == links.has(link) }

  LinkIndex<Node>.new(links)
}

// Returns a group's smallest separators, worst first, with the members that each cuts off. A group
// is any list of nodes, and only the links between them count. A repeated member counts once.
//
// A small group can have a billion weak spots, so at most `limit` of them are listed.
pub fn find_weak_spots<Node: Key + Copy + Owned>(
  index: LinkIndex<Node>,
  group: [Node],
  limit: Size = 10_000,
) -> WeakSpotReport<Node> {
  spec links = index.links()
  spec members = Set.of(group).keys()
  claim never panics
  claim terminates
  claim result.has_exact_connectivity(links, members)

  // Each weak spot is a smallest separator, and leaves just its sides and the one that stays.
  claim every spot in result.weak_spots {
    spot.separator.size == result.connectivity and spot.is_right(links, members)
  }

  // The list is marked complete just when it is, and only the limit keeps anything out of it.
  claim result.is_complete == result.misses_none(links, members)
  claim result.weak_spots.size <= limit and (result.is_complete or result.weak_spots.size == limit)
  claim result.lists_each_once() and result.is_worst_first()

  // This holds whatever the limit.
  claim result.has_exact_key_members(links, members)

  report_on(index, group, limit)
}
