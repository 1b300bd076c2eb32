// Narrows the search for groups whose connectivity is above some floor.
//
// Such a group can't be split by a separator of at most `floor` nodes, so it lies within one side
// of it, together with the separator.

import ./anchors { Anchors }
import ./evidence { has_direct_fan }
import ./fans { FanSearch }
import ./network { Network }

// Given a separator of at most `floor` nodes, returns smaller parts of the network, each in rising
// order. Every group whose connectivity is above `floor` is in exactly one of them.
pub fn split(network: Network, separator: [Int], floor: Size) -> List<List<Int>> {
  kept = well_linked(network, floor)
  if kept.size < network.size() { return [kept] }

  parts = shed_fringe(network, floor)
  if parts.is_empty() { sides(network, separator) } else { parts }
}

// Drops each node that has at most `floor` neighbors, until there are none, and returns the rest in
// rising order.
fn well_linked(network: Network, floor: Size) -> List<Int> {
  nodes = network.nodes()
  var links_left = network.neighbors.map(row => Int(row.size))
  var dropped = nodes.filter(node => links_left[node] <= floor)
  while dropped.pop() is some(node) {
    for neighbor in network.neighbors[node] {
      links_left[neighbor] -= 1
      if links_left[neighbor] == floor { dropped.push(neighbor) }
    }
  }

  nodes.filter(node => links_left[node] > floor)
}

// Cuts off many sides in one pass, since a large network can have thousands of small groups that
// hang on a few nodes each. Returns those with their separators, and then what's left. If it finds
// nothing to cut off, it returns no parts.
//
// It misses a separator that has one of the first few anchors on each side. Those sides are likely
// to be large, so splitting at one separator is then good progress.
fn shed_fringe(network: Network, floor: Size) -> List<List<Int>> {
  width = floor + 1
  var search = FanSearch.new(network), anchors = Anchors.new(network)
  for node in copy anchors.order.first_items(width) { anchors.add(network, node, width) }

  var is_shed = List.filled(network.size(), false), parts = List<List<Int>>()
  while anchors.next() is some(node) {
    is_held = has_direct_fan(network, node, anchors.is_anchor, width)
    if not is_held
        and search.find(network, node, anchors.is_anchor, width).bottleneck is some(cut) {
      for lost in cut.side { is_shed[lost] = true }

      // Searches stop at anchors, so this keeps the later ones out of this side.
      part = (cut.side + cut.separator).sorted()
      for member in part {
        if not anchors.is_anchor[member] { anchors.add(network, member, width) }
      }

      parts.push(part)
    } else {
      anchors.add(network, node, width)
    }
  }

  if not parts.is_empty() {
    parts.push(network.nodes().filter(node => not is_shed[node]))
  }

  parts
}

// Returns each side that's left when a separator is removed, together with the separator, in rising
// order.
fn sides(network: Network, separator: [Int]) -> List<List<Int>> {
  var is_placed = network.flags(separator), parts = List<List<Int>>()
  for start in 0..network.size() {
    if is_placed[start] { continue }
    parts.push((spread(network, start, edit is_placed) + separator).sorted())
  }

  parts
}

// Marks and returns the nodes that `start` can reach without going through a marked one.
fn spread(network: Network, start: Int, edit is_marked: [Bool]) -> List<Int> {
  var reached: List<Int> = [start], at = 0
  is_marked[start] = true
  while at < reached.size {
    for neighbor in network.neighbors[reached[at]] {
      if is_marked[neighbor] { continue }
      is_marked[neighbor] = true
      reached.push(neighbor)
    }

    at += 1
  }

  reached
}
