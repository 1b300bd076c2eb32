// Checks what the search for fans reports. That search isn't proved, so the claims about
// connectivity rest on these checks instead.

part proofs/evidence

import ./divisions { Division, is_separator, is_tied, splits }
import ./fans { Cut }
import ./groups { one_is_left }
import ./network { Network }

// Whether the cut's separator really keeps its side from some other node.
pub fn is_real_cut(network: Network, cut: Cut) -> Bool {
  claim if result { is_separator(network, cut.separator) }

  is_removed = network.flags(cut.separator)
  is_inside = network.flags(cut.side)
  if not cut.side.any(node => not is_removed[node]) { return false }
  if not network.nodes().any(node => not is_removed[node] and not is_inside[node]) { return false }
  for node in cut.side {
    if network.neighbors[node].any(next => not is_removed[next] and not is_inside[next]) {
      return false
    }
  }

  prove splits(network, Division { removed: cut.separator, side: cut.side })
  true
}

// Whether the node has `k` neighbors that are targets, which is a fan that needs no search.
pub fn has_direct_fan(network: Network, node: Int, is_target: [Bool], k: Size) -> Bool {
  require is_target.size == network.size()
  claim if result { is_tied(network, node, is_target, k) }

  count = network.neighbors[node].count(neighbor => is_target[neighbor])
  proof neighbors_tie(network, node, is_target)
  count >= k
}
