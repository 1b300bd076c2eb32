// Narrows the search for groups whose connectivity is above some floor.
//
// Such a group can't be split by a separator of at most `floor` nodes, so it lies within one side
// of it, together with the separator.

import ./network { Network }

// Given a separator of at most `floor` nodes, returns smaller parts of the network, each in rising
// order. Every group whose connectivity is above `floor` is in exactly one of them.
pub fn split(network: Network, separator: [Int], floor: Size) -> List<List<Int>> {
  kept = well_linked(network, floor)
  if kept.size < network.size() { return [kept] }
  sides(network, separator)
}

// Drops each node that has at most `floor` neighbors, until there are none, and returns the rest in
// rising order.
fn well_linked(network: Network, floor: Size) -> List<Int> {
  nodes = List.filled_by(network.size(), node => node)
  var links_left = network.neighbors.map(row => Int(row.size))
  var dropped = nodes.filter(node => links_left[node] <= floor)
  while dropped.pop() is some(node) {
    for neighbor in network.neighbors[node] {
      links_left[neighbor] -= 1
      if links_left[neighbor] == floor { dropped.push(neighbor) }
    }
  }

  nodes.filter(node => links_left[node] > floor)
}

// Returns each side that's left when a separator is removed, together with the separator, in rising
// order.
fn sides(network: Network, separator: [Int]) -> List<List<Int>> {
  var is_placed = List.filled(network.size(), false), parts = List<List<Int>>()
  for node in separator { is_placed[node] = true }
  for start in 0..network.size() {
    if is_placed[start] { continue }
    parts.push((spread(network, start, edit is_placed) + separator).sorted())
  }

  parts
}

// Marks and returns the nodes that `start` can reach without going through a marked one.
fn spread(network: Network, start: Int, edit is_marked: [Bool]) -> List<Int> {
  var reached: List<Int> = [start], at = 0
  is_marked[start] = true
  while at < reached.size {
    for neighbor in network.neighbors[reached[at]] {
      if is_marked[neighbor] { continue }
      is_marked[neighbor] = true
      reached.push(neighbor)
    }

    at += 1
  }

  reached
}
