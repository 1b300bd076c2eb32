// Narrows the search for groups whose connectivity is above some floor.
//
// Such a group can't be split by a separator of at most `floor` nodes, so it lies within one side
// of it, together with the separator.

part proofs/splitting

import ./anchors { Anchors }
import ./cuts { Cut, are_flagged, are_small_cuts, keep_clear }
import ./divisions { Division, has_at_least, is_separator }
import ./fans { FanSearch, count_targets, has_direct_fan }
import ./groups {
  Group, divides, is_in_one_of, is_within, member_has_k_neighbors, members_are_linked, one_is_left,
}
import ./leads { Leads }
import ./network { Network, is_listed, is_rising, nodes_marked }
import ./sides { sides_without }

// Given a separator of at most `floor` nodes, returns smaller parts of the network, each in rising
// order. Every group whose connectivity is above `floor` is in exactly one of them.
internal fn split(network: Network, separator: [Int], floor: Size) -> List<List<Int>> {
  proved require is_separator(network, separator), is_rising(separator)
  proved require separator.size <= floor < network.size()
  claim keep_tough_groups(network, floor, result) and are_smaller_parts(result, network)
  claim share_no_group(result, network, floor)

  kept = well_linked(network, floor)
  if kept.size < network.size() { return [kept] }

  var cuts = fringe_cuts(network, floor)
  if cuts.is_empty() { cuts = sides_without(network, separator) }
  parts_around(network, cuts, floor)
}

pub spec fn keep_tough_groups(network: Network, floor: Int, parts: [List<Int>]) -> Bool {
  every group: Group<Int> {
    if group.is_above(network.links(), floor) { is_in_one_of(group.members, parts) }
  }
}

// No group whose connectivity is above the floor is in both.
pub spec fn are_apart(a: [Int], b: [Int], network: Network, floor: Int) -> Bool {
  every group: Group<Int> {
    if group.is_above(network.links(), floor) {
      any node in group.members { not (a.has(node) and b.has(node)) }
    }
  }
}

pub spec fn share_no_group(parts: [List<Int>], network: Network, floor: Int) -> Bool {
  every i, a in parts {
    every j, b in parts { i == j or are_apart(a, b, network, floor) }
  }
}

pub spec fn are_smaller_parts(parts: [List<Int>], network: Network) -> Bool {
  parts.size <= network.size() + 1 and every part in parts {
    is_rising(part) and network.has_nodes(part) and part.size < network.size()
  }
}

// Returns each cut's side with its separator, and then the nodes that are on none of those sides.
//
// Shedding one side can leave the next hanging on a few nodes, and so on all through a network. A
// pass for each would take quadratic time, so this also follows the leads that each cut gives.
fn parts_around(network: Network, cuts: [Cut], floor: Size) -> List<List<Int>> {
  proved require are_small_cuts(cuts, network, floor), cuts.size > 0, floor < network.size()
  proved require every cut in cuts { cut.is_real(network) }
  claim keep_tough_groups(network, floor, result) and are_smaller_parts(result, network)
  claim share_no_group(result, network, floor)

  var is_shed = List.filled(network.size(), false), parts = List<List<Int>>()
  shed(network, cuts, floor, edit is_shed, edit parts)

  // The first cuts can be most of the network, so one pass drops their links. The later ones come
  // singly, and there can be thousands, so each is unlinked in place.
  var left = network.without(is_shed), leads = Leads.new(left, floor)
  for cut in cuts { leads.add(left, cut.separator) }
  while leads.find_cut(left, floor) is some(cut) {
    decreases network.size() - parts.size
    invariant is_shedding(parts, is_shed, network, floor) and parts.size > 0

    // Only the nodes that have been shed have lost their links.
    invariant left.is_left_of(network, is_shed) and leads.are_ready(left)

    proof cut_of_what_is_left(cut, left, network, is_shed, floor)
    shed(network, [cut], floor, edit is_shed, edit parts)
    left.unlink(cut.side)
    leads.add(left, cut.separator)
  }

  rest = nodes_marked(is_shed, false)
  proof rest_is_the_last_part(parts, rest, is_shed, network, floor)
  parts.push(rest)
  parts
}

// Marks each cut's side as shed, and adds it to the parts with its separator.
fn shed(
  network: Network,
  cuts: [Cut],
  floor: Size,
  edit is_shed: [Bool],
  edit parts: List<List<Int>>,
) {
  proved require is_shedding(parts, is_shed, network, floor), keep_clear(cuts)
  proved require every cut in cuts { can_go(cut, network, is_shed, floor) }
  claim is_shedding(parts, is_shed, network, floor) and parts.size == old parts.size + cuts.size
  claim every node, flag in is_shed {
    flag == ((old is_shed)[node] or any cut in cuts { cut.side.has(node) })
  }

  for done, cut in cuts {
    // Shedding one side doesn't spoil the later cuts, since they keep clear of it.
    invariant every i in done..cuts.size { can_go(cuts[i], network, is_shed, floor) }

    spec before = is_shed
    for node in cut.side { is_shed[node] = true }

    part = (cut.side + cut.separator).sorted()
    proof still_shedding(parts, part, cut, before, is_shed, network, floor)
    parts.push(part)
  }
}

// Drops each node that has at most `floor` neighbors, until there are none, and returns the rest in
// rising order.
fn well_linked(network: Network, floor: Size) -> List<Int> {
  claim is_rising(result) and network.has_nodes(result)
  claim every group: Group<Int> {
    if group.is_above(network.links(), floor) { is_within(group.members, result) }
  }

  var is_kept = List.filled(network.size(), true)
  var links_left = network.neighbors.map(row => Int(row.size))
  var doomed = network.nodes().filter(node => links_left[node] <= floor)
  proof groups_are_in_range(network, floor)
  while doomed.pop() is some(node) {
    decreases (is_kept.count(flag => flag), doomed.size)
    invariant every other, row in network.neighbors {
      links_left[other] == row.count(next => is_kept[next])
    }

    invariant every other in doomed { 0 <= other < network.size() and links_left[other] <= floor }

    // No member of a tougher group is ever dropped.
    invariant flag_tough_groups(network, floor, is_kept)

    if not is_kept[node] { continue }
    proof weak_node_can_go(network, floor, is_kept, node)
    proof dropping_costs_one_link(network, is_kept, node)
    spec before = links_left
    is_kept[node] = false
    for at, neighbor in network.neighbors[node] {
      invariant every other, left in links_left {
        left == before[other] - Int(network.neighbors[node][..at].has(other))
      }

      links_left[neighbor] -= 1
      if links_left[neighbor] == floor { doomed.push(neighbor) }
    }
  }

  nodes_marked(is_kept, true)
}

// Finds many cuts in one pass, since a large network can have thousands of small groups that hang
// on a few nodes each. No two of them share a node of either's side.
//
// It misses a separator that has one of the first few anchors on each side. Those sides are likely
// to be large, so splitting at one separator is then good progress.
fn fringe_cuts(network: Network, floor: Size) -> List<Cut> {
  proved require floor < network.size()
  claim are_small_cuts(result, network, floor) and every cut in result { cut.is_real(network) }

  width = floor + 1
  var search = FanSearch.new(network), anchors = Anchors.new(network), cuts = List<Cut>()
  seeds = copy anchors.order[..width]
  anchors.add_all(network, seeds, width)
  proof count_targets(anchors.is_anchor, seeds)
  while anchors.next() is some(node) {
    decreases anchors.count_left()
    invariant has_at_least(anchors.is_anchor, width) and every cut in cuts { cut.is_real(network) }

    // All the nodes of the cuts so far are anchors.
    invariant are_small_cuts(cuts, network, floor) and are_flagged(cuts, anchors.is_anchor)

    is_held = has_direct_fan(network, node, anchors.is_anchor, width)
    if not is_held
        and search.find_bottleneck(network, node, anchors.is_anchor, width) is some(cut) {
      proof cut_is_clear(cuts, cut, network, floor, node, anchors.is_anchor)

      // Searches stop at anchors, so this keeps the later ones out of this side.
      anchors.add_all(network, cut.side + cut.separator, width)
      cuts.push(cut)
    } else {
      anchors.add(network, node, width)
    }
  }

  cuts
}
