// Narrows the search for groups whose connectivity is above some floor.
//
// Such a group can't be split by a separator of at most `floor` nodes, so it lies within one side
// of it, together with the separator.

import ./network { Network }

// Returns each side that's left when a separator is removed, together with the separator, in rising
// order.
pub fn sides(network: Network, separator: [Int]) -> List<List<Int>> {
  var is_placed = List.filled(network.size(), false), parts = List<List<Int>>()
  for node in separator { is_placed[node] = true }
  for start in 0..network.size() {
    if is_placed[start] { continue }
    parts.push((spread(network, start, edit is_placed) + separator).sorted())
  }

  parts
}

// Marks and returns the nodes that `start` can reach without going through a marked one.
pub fn spread(network: Network, start: Int, edit is_marked: [Bool]) -> List<Int> {
  var reached: List<Int> = [start], at = 0
  is_marked[start] = true
  while at < reached.size {
    for neighbor in network.neighbors[reached[at]] {
      if is_marked[neighbor] { continue }
      is_marked[neighbor] = true
      reached.push(neighbor)
    }

    at += 1
  }

  reached
}
