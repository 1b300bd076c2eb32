// Narrows the search for groups whose connectivity is above some floor.
//
// Such a group can't be split by a separator of at most `floor` nodes, so it lies within one side
// of it, together with the separator.

part proofs/splitting

import ./anchors { Anchors }
import ./divisions { Division }
import ./fans { Cut, FanSearch, has_direct_fan }
import ./groups { Group, divides, is_within, member_has_k_neighbors, members_are_linked }
import ./network { Network, has_sorted, is_listed }

// Given a separator of at most `floor` nodes, returns smaller parts of the network, each in rising
// order. Every group whose connectivity is above `floor` is in exactly one of them.
pub fn split(network: Network, separator: [Int], floor: Size) -> List<List<Int>> {
  claim keep_tough_groups(network, floor, result)

  kept = well_linked(network, floor)
  if kept.size < network.size() { return [kept] }

  var cuts = shed_fringe(network, floor)
  if cuts.is_empty() { cuts = sides(network, separator) }
  parts_around(network, cuts, floor)
}

pub spec fn keep_tough_groups(network: Network, floor: Int, parts: [List<Int>]) -> Bool {
  every group: Group<Int> {
    if group.is_above(network.links(), floor) { group.is_in_one_of(parts) }
  }
}

// Returns each cut's side with its separator, and then the nodes that are on none of those sides.
fn parts_around(network: Network, cuts: [Cut], floor: Size) -> List<List<Int>> {
  claim keep_tough_groups(network, floor, result)

  var is_shed = List.filled(network.size(), false), parts = List<List<Int>>()
  for cut in cuts {
    invariant is_shed.size == network.size()
    invariant every group: Group<Int> {
      if group.is_above(network.links(), floor) {
        group.is_in_one_of(parts) or every node in group.members { is_shed.get(node) != true }
      }
    }

    spec before = is_shed
    for at, node in cut.side {
      invariant is_shed.size == network.size()
      invariant every other, flag in is_shed {
        flag == (before[other] or cut.side[..at].has(other))
      }

      invariant every other in cut.side[..at] { 0 <= other < network.size() }

      is_shed[node] = true
    }

    part = (cut.side + cut.separator).sorted()
    is_sealed = cut.separator.size <= floor
      and not cut.separator.any(node => is_shed[node])
      and cut.side.all(node => network.neighbors[node].all(next => has_sorted(part, next)))
    if not is_sealed {
      panic("a cut always has a small separator, and no way around it")
    }

    proof cut_keeps_groups(network, cut, floor, part)
    parts.push(part)
  }

  rest = nodes_marked(is_shed, false)
  proof groups_are_in_range(network, floor)
  prove every group: Group<Int> {
    if group.is_above(network.links(), floor) {
      group.is_in_one_of(parts) or is_within(group.members, rest)
    }
  }

  parts.push(rest)
  parts
}

// Drops each node that has at most `floor` neighbors, until there are none, and returns the rest in
// rising order.
fn well_linked(network: Network, floor: Size) -> List<Int> {
  claim every group: Group<Int> {
    if group.is_above(network.links(), floor) { is_within(group.members, result) }
  }

  var is_kept = List.filled(network.size(), true)
  var links_left = network.neighbors.map(row => Int(row.size))
  var doomed = network.nodes().filter(node => links_left[node] <= floor)
  proof groups_are_in_range(network, floor)
  while doomed.pop() is some(node) {
    invariant every other, row in network.neighbors {
      links_left[other] >= row.count(next => is_kept[next])
    }

    invariant every other in doomed { 0 <= other < network.size() and links_left[other] <= floor }

    // No member of a tougher group is ever dropped.
    invariant flag_tough_groups(network, floor, is_kept)

    if not is_kept[node] { continue }
    proof weak_node_can_go(network, floor, is_kept, node)
    proof dropping_costs_one_link(network, is_kept, node)
    spec before = links_left
    is_kept[node] = false
    for at, neighbor in network.neighbors[node] {
      invariant every other, left in links_left {
        left == before[other] - Int(network.neighbors[node][..at].has(other))
      }

      links_left[neighbor] -= 1
      if links_left[neighbor] == floor { doomed.push(neighbor) }
    }
  }

  nodes_marked(is_kept, true)
}

fn nodes_marked(flags: [Bool], mark: Bool) -> List<Int> {
  claim every node, flag in flags { flag != mark or result.has(node) }

  var nodes = List<Int>()
  for node, flag in flags {
    if flag == mark { nodes.push(node) }
  }

  nodes
}

// Finds many cuts in one pass, since a large network can have thousands of small groups that hang
// on a few nodes each. No two of them share a node of either's side.
//
// It misses a separator that has one of the first few anchors on each side. Those sides are likely
// to be large, so splitting at one separator is then good progress.
fn shed_fringe(network: Network, floor: Size) -> List<Cut> {
  width = floor + 1
  var search = FanSearch.new(network), anchors = Anchors.new(network), cuts = List<Cut>()
  for node in copy anchors.order.first_items(width) { anchors.add(network, node, width) }

  while anchors.next() is some(node) {
    invariant search.is_ready(network)

    is_held = has_direct_fan(network, node, anchors.is_anchor, width)
    if not is_held
        and search.find_bottleneck(network, node, anchors.is_anchor, width) is some(cut) {
      // Searches stop at anchors, so this keeps the later ones out of this side.
      for member in cut.side + cut.separator {
        if not anchors.is_anchor[member] { anchors.add(network, member, width) }
      }

      cuts.push(cut)
    } else {
      anchors.add(network, node, width)
    }
  }

  cuts
}

// Returns a cut for each side that's left when the separator is removed.
fn sides(network: Network, separator: [Int]) -> List<Cut> {
  var is_placed = network.flags(separator), cuts = List<Cut>()
  for start in 0..network.size() {
    if is_placed[start] { continue }
    cuts.push(Cut { separator, side: spread(network, start, edit is_placed) })
  }

  cuts
}

// Marks and returns the nodes that `start` can reach without going through a marked one.
fn spread(network: Network, start: Int, edit is_marked: [Bool]) -> List<Int> {
  var reached: List<Int> = [start], at = 0
  is_marked[start] = true
  while at < reached.size {
    for neighbor in network.neighbors[reached[at]] {
      if is_marked[neighbor] { continue }
      is_marked[neighbor] = true
      reached.push(neighbor)
    }

    at += 1
  }

  reached
}
