// Numbers the caller's nodes, in the order that they're first mentioned.

part proofs/numbering

import ./network { Network, is_listed }
import ./renaming { stands_for }

// Node i of the network is names[i].
pub data Numbered<Node> { network: Network, names: List<Node> }

pub fn number_nodes<Node: Key + Copy + Owned>(
  links: [(Node, Node)],
  nodes: [Node],
) -> Numbered<Node> {
  claim stands_for(result.network, result.names, links)
  claim are_the_nodes(result.names, links, nodes)

  var seen = Map<Node, Bool>(), pairs = List<(Int, Int)>()
  for at, node in nodes {
    invariant are_the_nodes(seen.keys(), links[..0], nodes[..at])

    seen[node] = true
  }

  for at, (a, b) in links {
    invariant are_the_nodes(seen.keys(), links[..at], nodes)
    invariant are_numbered(links[..at], seen.keys(), pairs)

    from = seen.position_or_insert(a, true)
    pairs.push((from, seen.position_or_insert(b, true)))
  }

  names = seen.keys()
  proof numbering_keeps_links(links, names, pairs)
  Numbered { network: Network.new(names.size, pairs), names }
}

// Returns a flag for each of the names, which says whether it's one of these.
pub fn flags_for<Node: Key + Copy + Owned>(nodes: [Node], names: [Node]) -> List<Bool> {
  claim result.size == names.size and every at, name in names { result[at] == nodes.has(name) }

  chosen = Set.of(nodes)
  names.map(name => chosen.has(name))
}

// `names` has everything that `links` or `nodes` mentions, and nothing else.
pub spec fn are_the_nodes<Node: Key + Copy>(
  names: [Node],
  links: [(Node, Node)],
  nodes: [Node],
) -> Bool {
  (every node in nodes { names.has(node) })
    and (every link in links { names.has(link.0) and names.has(link.1) })
    and every name in names {
      nodes.has(name) or any link in links { link.0 == name or link.1 == name }
    }
}

spec fn are_numbered<Node: Key + Copy>(
  links: [(Node, Node)],
  names: [Node],
  pairs: [(Int, Int)],
) -> Bool {
  pairs.size == links.size and every at, pair in pairs {
    0 <= pair.0 < names.size
      and 0 <= pair.1 < names.size
      and names[pair.0] == links[at].0
      and names[pair.1] == links[at].1
  }
}
