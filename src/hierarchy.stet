// Does the work of `find_blocks`, in four steps:
//
// 1. Number the caller's nodes (numbering.stet).
// 2. Find the usual blocks, which are those found with nobody protected (blocks.stet).
// 3. Replace the separators that have a protected member, where that's possible (protection.stet).
// 4. Put the caller's nodes back in place of the numbers.

part proofs/hierarchy

import ./blocks {
  Block, all_blocks, are_breadth_first, are_listed_once, are_maximal, are_nested,
  have_nearest_parents, miss_nothing,
}
import ./divisions { Division }
import ./groups { Group, is_within, members_are_linked, share_no_node, splits_with }
import ./network { Network }
import ./numbering { Numbered, are_the_nodes, flags_for, number_nodes }
import ./protection { is_protected_form, is_unavoidable, protect }
import ./renaming {
  divides_alike, is_renaming, measured_alike, numbered_division, numbered_group, renamed,
  stands_for, tough_alike, within_alike,
}

// Returns the blocks of the caller's network, in the caller's own nodes.
pub fn blocks_for<Node: Key + Copy + Owned>(
  links: [(Node, Node)],
  nodes: [Node],
  protected: [Node],
) -> List<Block<Node>> {
  claim result.size > 0 and are_the_nodes(result[0].members, links, nodes)
  claim every block in result { block.is_right(links) }
  claim are_nested(result) and are_breadth_first(result) and miss_nothing(result, links)
  claim are_listed_once(result) and are_maximal(result, links) and have_nearest_parents(result)
  claim every block in result { block.spares_if_it_can(links, protected) }

  // Nothing in the first two steps depends on who is protected, so any two calls agree on these.
  spec given = number_nodes(links, nodes)
  claim are_usual_but_for(result, all_blocks(given.network), given.names, protected)

  Numbered { network, names } = number_nodes(links, nodes)
  usual = all_blocks(network)
  spec before = usual
  is_protected = flags_for(protected, names)
  numbered = protect(usual, network, is_protected)
  found = numbered.map(block => named(block, names))

  // What's known of the usual blocks still holds once they've been protected and named.
  proof same_hierarchy(before, numbered, network.links())
  prove found[0].members == names
  proof blocks_alike(network, names, links, numbered, found)
  proof complete_alike(network, names, links, numbered, found)
  proof listed_once_alike(names, numbered, found)
  proof nearest_alike(names, numbered, found)
  proof none_can_grow(found, links)
  proof protected_alike(network, names, links, is_protected, protected, before, numbered, found)
  proof usual_alike(network, names, is_protected, protected, before, numbered, found)
  found
}

// The blocks that were found are the usual ones, except that some may have traded a separator with
// a protected member for one that has none. Node i of the usual blocks is names[i].
pub spec fn are_usual_but_for<Node: Key + Copy>(
  found: [Block<Node>],
  usual: [Block<Int>],
  names: [Node],
  protected: [Node],
) -> Bool {
  found.size == usual.size and every at, block in usual {
    is_named_but_for_separator(block, names, found[at])
      and (is_named(block, names, found[at])
        or (block.separator is some(before)
          and (any node in before { names.get(node) is some(name) and protected.has(name) })
          and found[at].separator is some(after)
          and share_no_node(after, protected)))
  }
}

fn named<Node: Key + Copy>(block: Block<Int>, names: [Node]) -> Block<Node> {
  proved require every node in block.members { 0 <= node < names.size }
  proved require if block.separator is some(nodes) { is_within(nodes, block.members) }
  claim is_named(block, names, result)

  Block {
    members: renamed(block.members, names),
    connectivity: block.connectivity,
    separator: block.separator.map(nodes => renamed(nodes, names)),
    parent: block.parent,
    children: block.children,
    depth: block.depth,
  }
}

spec fn is_named<Node: Key + Copy>(block: Block<Int>, names: [Node], named: Block<Node>) -> Bool {
  is_named_but_for_separator(block, names, named) and match block.separator {
    some(cut) => named.separator is some(named_cut) and is_renaming(cut, names, named_cut)
    none => named.separator is none
  }
}

spec fn is_named_but_for_separator<Node: Key + Copy>(
  block: Block<Int>,
  names: [Node],
  named: Block<Node>,
) -> Bool {
  is_renaming(block.members, names, named.members)
    and (named.connectivity, named.parent, named.depth)
      == (block.connectivity, block.parent, block.depth)
    and named.children == block.children
}
