// Checks what the search for fans reports. That search isn't proved, so the claims about
// connectivity rest on these checks instead.

part proofs/evidence

import ./divisions { Division, is_separator, is_threat, is_tied, splits }
import ./fans { Cut }
import ./groups { one_is_left }
import ./network { Network }

// Whether the cut's separator really keeps its side from some other node.
pub fn is_real_cut(network: Network, cut: Cut) -> Bool {
  claim if result { is_separator(network, cut.separator) }

  is_removed = network.flags(cut.separator)
  is_inside = network.flags(cut.side)
  if not cut.side.any(node => not is_removed[node]) { return false }
  if not network.nodes().any(node => not is_removed[node] and not is_inside[node]) { return false }
  for node in cut.side {
    if network.neighbors[node].any(next => not is_removed[next] and not is_inside[next]) {
      return false
    }
  }

  prove splits(network, Division { removed: cut.separator, side: cut.side })
  true
}

// Whether the node has `k` neighbors that are targets, which is a fan that needs no search.
pub fn has_direct_fan(network: Network, node: Int, is_target: [Bool], k: Size) -> Bool {
  require is_target.size == network.size()
  claim if result { is_tied(network, node, is_target, k) }

  count = network.neighbors[node].count(neighbor => is_target[neighbor])
  proof neighbors_tie(network, node, is_target)
  count >= k
}

// Whether each path leads from a target to a neighbor of the source, and no two share a node.
// `owner` is scratch space with an item for each node.
pub fn is_real_fan(
  network: Network,
  source: Int,
  is_target: [Bool],
  paths: [List<Int>],
  edit owner: [Int],
) -> Bool {
  claim if result { is_tied(network, source, is_target, paths.size) }

  for index, path in paths {
    if not is_real_path(network, source, is_target, path) { return false }
    for node in path { owner[node] = index }
  }

  for index, path in paths {
    if path.any(node => owner[node] != index) { return false }
  }

  proof paths_tie(network, source, is_target, paths, owner)
  true
}

fn is_real_path(network: Network, source: Int, is_target: [Bool], path: [Int]) -> Bool {
  claim if result { leads(network, source, is_target, path) }

  if path.is_empty() or not is_target[path[0]] { return false }
  for at in 1..path.size {
    if not network.has_link(path[at], path[at - 1]) { return false }
  }

  network.has_link(source, path[path.size - 1])
}

spec fn leads(network: Network, source: Int, is_target: [Bool], path: [Int]) -> Bool {
  path.size > 0
    and is_target.get(path[0]) == true
    and (every at in 1..path.size { network.is_linked(path[at], path[at - 1]) })
    and network.is_linked(source, path[path.size - 1])
}
