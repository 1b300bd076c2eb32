// Finds the sides that a network falls into without a separator.

part proofs/sides

import ./cuts { Cut, are_flagged, are_small_cuts }
import ./divisions { Division, is_clean, is_separator, is_side }
import ./network { Network, is_rising }

// Returns a cut for each side that's left when the separator is removed, in the order of their
// earliest nodes.
internal fn sides_without(network: Network, separator: [Int]) -> List<Cut> {
  proved require is_separator(network, separator), is_rising(separator)
  claim result.size > 0 and are_small_cuts(result, network, separator.size)
  claim every cut in result {
    cut.is_real(network) and is_side(network, separator, cut.side)
  }

  claim every node in 0..network.size() {
    separator.has(node) or any cut in result { cut.side.has(node) }
  }

  var is_placed = network.flags(separator), cuts = List<Cut>()
  for start in 0..network.size() {
    invariant are_small_cuts(cuts, network, separator.size) and are_flagged(cuts, is_placed)
    invariant every cut in cuts {
      cut.is_real(network) and every node in cut.side { not separator.has(node) }
    }

    invariant every node, flag in is_placed {
      if flag {
        separator.has(node) or any cut in cuts { cut.side.has(node) }
      } else {
        node >= start
      }
    }

    if is_placed[start] { continue }
    spec before = is_placed
    cut = Cut { separator, side: spread(network, start, edit is_placed) }
    proof side_is_a_cut(network, start, cut, before, is_placed)
    cuts.push(cut)
  }

  cuts
}

// Marks and returns the nodes that `start` can reach without going through a marked one.
fn spread(network: Network, start: Int, edit is_marked: [Bool]) -> List<Int> {
  require is_marked.size == network.size(), is_marked.get(start) == false
  claim has_spread(result, network, start, old is_marked, is_marked)
  claim every node in result {
    every next in network.neighbors[node] { is_marked[next] }
  }

  var reached: List<Int> = [start], at = 0
  is_marked[start] = true
  while at < reached.size {
    decreases network.size() - at

    proof pigeonhole_in_range(reached, node => node, 0, network.size())
    spec earlier = reached
    for done, neighbor in network.neighbors[reached[at]] {
      invariant has_spread(reached, network, start, old is_marked, is_marked)
        and earlier.is_prefix_of(reached)
      invariant every i in 0..done { is_marked[network.neighbors[earlier[at]][i]] }

      if is_marked[neighbor] { continue }
      is_marked[neighbor] = true
      reached.push(neighbor)
    }

    at += 1
  }

  reached
}
