// Numbers the caller's nodes, in the order that they're first mentioned, and names them again in
// the results.

part proofs/numbering

import ./blocks {
  Block, all_blocks, are_breadth_first, are_listed_once, are_maximal, are_nested,
  have_nearest_parents, miss_nothing,
}
import ./divisions { Division }
import ./groups { Group, is_within, members_are_linked, share_no_node, splits_with }
import ./network { Network, is_listed, is_rising }
import ./protection { is_protected_form, is_unavoidable, protect }
import ./renaming {
  divides_alike, is_renaming, measured_alike, numbered_division, numbered_group, renamed,
  stands_for, tough_alike, within_alike,
}

// Returns what `all_blocks` and then `protect` do, in the caller's own nodes.
pub fn named_blocks<Node: Key + Copy + Owned>(
  links: [(Node, Node)],
  nodes: [Node],
  protected: [Node],
) -> List<Block<Node>> {
  claim result.size > 0 and are_the_nodes(result[0].members, links, nodes)
  claim every block in result { block.is_right(links) }
  claim are_nested(result) and are_breadth_first(result) and miss_nothing(result, links)
  claim are_listed_once(result) and are_maximal(result, links) and have_nearest_parents(result)
  claim every block in result { block.spares_if_it_can(links, protected) }
  claim survey(links, nodes).gives(result, protected)

  surveyed = survey(links, nodes)
  spec before = surveyed
  Survey { network, names, usual } = take surveyed
  is_protected = flags_for(protected, names)
  numbered = protect(usual, network, is_protected)
  proof same_hierarchy(before.usual, numbered, network.links())
  found = numbered.map(block => named(block, names))
  prove found[0].members == names
  proof blocks_alike(network, names, links, numbered, found)
  proof complete_alike(network, names, links, numbered, found)
  proof listed_once_alike(names, numbered, found)
  proof nearest_alike(names, numbered, found)
  proof none_can_grow(found, links)
  proof protected_alike(
    network, names, links, is_protected, protected, before.usual, numbered, found,
  )
  proof usual_alike(before, is_protected, protected, numbered, found)
  found
}

// What's found before anyone is protected.
pub data Survey<Node> { network: Network, names: List<Node>, usual: List<Block<Int>> }

pub fn survey<Node: Key + Copy + Owned>(links: [(Node, Node)], nodes: [Node]) -> Survey<Node> {
  claim stands_for(result.network, result.names, links)
    and are_the_nodes(result.names, links, nodes)
  claim result.usual.size > 0 and result.usual[0].members == range_list(0, result.names.size)
  claim every block in result.usual {
    block.is_right(result.network.links())
      and is_rising(block.members)
      and result.network.has_nodes(block.members)
  }

  claim are_nested(result.usual) and are_breadth_first(result.usual)
  claim miss_nothing(result.usual, result.network.links())
  claim are_listed_once(result.usual) and have_nearest_parents(result.usual)

  Numbered { network, names } = number_nodes(links, nodes)
  Survey { usual: all_blocks(network), network, names }
}

// These are the usual blocks, except that some may have traded a separator with a protected member
// for one that has none.
pub spec fn Survey.gives<Node: Key + Copy>(self, found: [Block<Node>], protected: [Node]) -> Bool {
  found.size == @usual.size and every at, block in @usual {
    is_named_but_for_separator(block, @names, found[at])
      and (is_named(block, @names, found[at])
        or (block.separator is some(before)
          and (any node in before { @names.get(node) is some(name) and protected.has(name) })
          and found[at].separator is some(after)
          and share_no_node(after, protected)))
  }
}

// Node i of the network is names[i].
data Numbered<Node> { network: Network, names: List<Node> }

fn number_nodes<Node: Key + Copy + Owned>(links: [(Node, Node)], nodes: [Node]) -> Numbered<Node> {
  claim stands_for(result.network, result.names, links)
  claim are_the_nodes(result.names, links, nodes)

  var seen = Map<Node, Bool>(), pairs = List<(Int, Int)>()
  for at, node in nodes {
    invariant are_the_nodes(seen.keys(), links[..0], nodes[..at])

    seen[node] = true
  }

  for at, (a, b) in links {
    invariant are_the_nodes(seen.keys(), links[..at], nodes)
    invariant are_numbered(links[..at], seen.keys(), pairs)

    from = seen.position_or_insert(a, true)
    pairs.push((from, seen.position_or_insert(b, true)))
  }

  names = seen.keys()
  proof numbering_keeps_links(links, names, pairs)
  Numbered { network: Network.new(names.size, pairs), names }
}

// Returns a flag for each of the names, which says whether it's one of these.
fn flags_for<Node: Key + Copy + Owned>(nodes: [Node], names: [Node]) -> List<Bool> {
  claim result.size == names.size and every at, name in names { result[at] == nodes.has(name) }

  chosen = Set.of(nodes)
  names.map(name => chosen.has(name))
}

fn named<Node: Key + Copy>(block: Block<Int>, names: [Node]) -> Block<Node> {
  proved require every node in block.members { 0 <= node < names.size }
  proved require if block.separator is some(nodes) { is_within(nodes, block.members) }
  claim is_named(block, names, result)

  Block {
    members: renamed(block.members, names),
    connectivity: block.connectivity,
    separator: block.separator.map(nodes => renamed(nodes, names)),
    parent: block.parent,
    children: block.children,
    depth: block.depth,
  }
}

// `names` has everything that `links` or `nodes` mentions, and nothing else.
pub spec fn are_the_nodes<Node: Key + Copy>(
  names: [Node],
  links: [(Node, Node)],
  nodes: [Node],
) -> Bool {
  (every node in nodes { names.has(node) })
    and (every link in links { names.has(link.0) and names.has(link.1) })
    and every name in names {
      nodes.has(name) or any link in links { link.0 == name or link.1 == name }
    }
}

spec fn are_numbered<Node: Key + Copy>(
  links: [(Node, Node)],
  names: [Node],
  pairs: [(Int, Int)],
) -> Bool {
  pairs.size == links.size and every at, pair in pairs {
    0 <= pair.0 < names.size
      and 0 <= pair.1 < names.size
      and names[pair.0] == links[at].0
      and names[pair.1] == links[at].1
  }
}

spec fn is_named<Node: Key + Copy>(block: Block<Int>, names: [Node], named: Block<Node>) -> Bool {
  is_named_but_for_separator(block, names, named) and match block.separator {
    some(cut) => named.separator is some(named_cut) and is_renaming(cut, names, named_cut)
    none => named.separator is none
  }
}

spec fn is_named_but_for_separator<Node: Key + Copy>(
  block: Block<Int>,
  names: [Node],
  named: Block<Node>,
) -> Bool {
  is_renaming(block.members, names, named.members)
    and (named.connectivity, named.parent, named.depth)
      == (block.connectivity, block.parent, block.depth)
    and named.children == block.children
}
