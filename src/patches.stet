// A small part of what's left of a network, in which to search without the cost of reading it all.

import ./network { Network, is_listed }

pub data Patch {
  // It lacks the links that join two nodes of the rim.
  network: Network,
  // Node i of the patch is names[i] in the whole network.
  names: List<Int>,
  // The patch's nodes that may have links to the outside.
  rim: List<Int>,
}

// No node of the patch has been shed. Off the rim, each has all of its neighbors that are left.
pub spec fn Patch.is_part_of(self, whole: Network, is_shed: [Bool]) -> Bool {
  @names.size == @network.size()
    and @network.has_nodes(@rim)
    and are_left(@names, whole, is_shed)
    and every at, name in @names {
      @rim.has(at) or every next in whole.neighbors[name] {
        is_shed[next] or any near in @network.neighbors[at] { @names[near] == next }
      }
    }
}

pub spec fn are_left(nodes: [Int], network: Network, is_shed: [Bool]) -> Bool {
  is_shed.size == network.size()
    and nodes.all_distinct(node => node)
    and every node in nodes { is_shed.get(node) == false }
}

// Grows a patch from those of the `front` that haven't been shed, reading at most `reach` links.
internal fn Patch.around(front: [Int], whole: Network, is_shed: [Bool], reach: Size) -> Patch {
  proved require whole.has_nodes(front), is_shed.size == whole.size()
  claim result.is_part_of(whole, is_shed)

  var is_rim = Map<Int, Bool>(), links = List<(Int, Int)>(), left = reach

  // A node that's been reached twice goes first. So the patch fills a tough group before it spreads
  // into a loose network beside it, which could take any amount of reach.
  var close = Deque<Int>(), distant = Deque<Int>()
  for node in front {
    if not is_shed[node] { distant.push_back(is_rim.position_or_insert(node, true)) }
  }

  while (close.pop_front() else distant.pop_front()) is some(at) {
    decreases left + close.size + distant.size
    invariant is_growing(is_rim.keys(), is_rim.values(), links, whole, is_shed)
    invariant every other in close { 0 <= other < is_rim.size }
    invariant every other in distant { 0 <= other < is_rim.size }

    row = whole.neighbors[is_rim.key_at(at)]
    if not is_rim.value_at(at) or row.size > left { continue }
    left -= row.size
    spec earlier = is_rim.keys()
    spec queued = close.size + distant.size
    for done, next in row {
      invariant is_growing(is_rim.keys(), is_rim.values(), links, whole, is_shed)
      invariant earlier.is_prefix_of(is_rim.keys()) and close.size + distant.size <= queued + done
      invariant every other in close { 0 <= other < is_rim.size }
      invariant every other in distant { 0 <= other < is_rim.size }
      invariant every i in 0..done {
        is_shed[row[i]] or leads_to(links, at, row[i], is_rim.keys())
      }

      if is_shed[next] { continue }
      known = is_rim.size
      near = is_rim.position_or_insert(next, true)
      links.push((at, near))
      if near < known { close.push_back(near) } else { distant.push_back(near) }
    }

    is_rim.value_at(at) = false
  }

  network = Network.new(is_rim.size, links)
  rim = network.nodes().filter(at => is_rim.value_at(at))
  prove every at, flag in is_rim.values() { network.nodes()[at] == at and rim.has(at) == flag }
  patch = Patch { network, names: is_rim.keys(), rim }
  proof grown_is_a_part(patch, is_rim.values(), links, whole, is_shed)
  patch
}

spec fn is_growing(
  names: [Int],
  is_rim: [Bool],
  links: [(Int, Int)],
  whole: Network,
  is_shed: [Bool],
) -> Bool {
  is_rim.size == names.size
    and are_left(names, whole, is_shed)
    and (every link in links { 0 <= link.0 < names.size and 0 <= link.1 < names.size })
    and every at, name in names {
      is_rim[at]
        or every next in whole.neighbors[name] { is_shed[next] or leads_to(links, at, next, names) }
    }
}

spec fn leads_to(links: [(Int, Int)], from: Int, name: Int, names: [Int]) -> Bool {
  any link in links { link.0 == from and names.get(link.1) == name }
}

proof fn grown_is_a_part(
  patch: Patch,
  is_rim: [Bool],
  links: [(Int, Int)],
  whole: Network,
  is_shed: [Bool],
) {
  require is_growing(patch.names, is_rim, links, whole, is_shed)
  require patch.network.size() == patch.names.size, patch.network.has_nodes(patch.rim)
  require every at, flag in is_rim { patch.rim.has(at) == flag }
  require every a in 0..patch.names.size {
    every b: Int { patch.network.neighbors[a].has(b) == is_listed(links, a, b) }
  }

  claim patch.is_part_of(whole, is_shed)
}
