// Finds the fewest nodes whose removal splits a network.
//
// This is Even's method. Call two nodes inseparable if no separator that's smaller than the best so
// far leaves them on different sides. A few seeds are shown to be inseparable pair by pair, and
// become anchors. Then each other node joins them, by a fan to the anchors that's too wide for such
// a separator to block. Whenever a fan is too narrow, its bottleneck is a better separator.
//
// Each pair of seeds can take a pass over the links, and there are as many seeds as the best
// separator has nodes. So a dense network is first thinned, in case it has a small separator.

part proofs/connectivity

import ./anchors { Anchors }
import ./cuts { Cut }
import ./divisions {
  Division, has_at_least, is_clique, is_separator, is_tied, small_separators_agree, splits,
  stay_together, stays_with, withstands,
}
import ./fans { FanSearch, count_targets, has_direct_fan }
import ./groups { one_is_left }
import ./network { Network, is_rising }
import ./thinning { thinned }

// `separator` is none if all the nodes are linked to each other.
pub data Weakness { connectivity: Size, separator: List<Int>? }

// The separator is real. It's also a smallest one, unless it has at most `floor` nodes.
pub spec fn Weakness.is_right(self, network: Network, floor: Int) -> Bool {
  @connectivity < max(network.size(), 1)
    and (@connectivity <= floor or withstands(network, @connectivity))
    and match @separator {
      some(nodes) =>
        is_rising(nodes) and nodes.size == @connectivity and is_separator(network, nodes)
      none => @connectivity == max(network.size() - 1, 0) and is_clique(network)
    }
}

// Returns the network's connectivity, and a separator of that size. But a separator with at most
// `floor` nodes ends the search, so a connectivity that's no more than that may be too high.
pub fn weakness(network: Network, floor: Size) -> Weakness {
  claim result.is_right(network, floor)

  // There's no search for thinning to speed up if some node has at most `floor` links, since its
  // neighbors will do as the separator, or if all the nodes are linked to each other.
  fewest = network.neighbors.map(row => row.size).min() else 0
  if floor < fewest < network.size() - 1 {
    // A thinned network has about 2k links at each node, which only pays if that's under half.
    most = network.count_link_ends() / network.size() / 4

    // Each k that's too low wastes a pass over the links, so this starts a few above the floor,
    // which also leaves a sparse network as it is. The 4 is a matter of tuning, but changing it can
    // change which of the smallest separators is found.
    var k = floor + 4
    while k < most {
      decreases most - k

      thin = thinned(network, k)
      found = weakness_as_given(thin, floor)

      // Both networks have the same separators of up to k nodes.
      proof small_separators_agree(thin, network, k)
      if found.connectivity <= k { return found }
      k *= 2
    }
  }

  weakness_as_given(network, floor)
}

// Does the same, without thinning the network.
fn weakness_as_given(network: Network, floor: Size) -> Weakness {
  claim result.is_right(network, floor)

  least_linked = network.neighbors.find_min_by(row => row.size)
    else return Weakness { connectivity: 0, separator: none }

  var best = Cut { separator: network.neighbors[least_linked], side: [least_linked] }
  if best.separator.size == network.size() - 1 {
    proof full_rows_make_a_clique(network)
    return Weakness { connectivity: best.separator.size, separator: none }
  }

  proof neighbors_are_a_cut(network, least_linked, best)
  if best.separator.size > floor { shrink(network, edit best, floor) }
  spec unsorted = best
  best.separator.sort()
  proof cut_splits(network, unsorted, best.separator)
  Weakness { connectivity: best.separator.size, separator: best.separator }
}

// Replaces a cut with one whose separator is smallest, or has at most `floor` nodes.
fn shrink(network: Network, edit best: Cut, floor: Int) {
  proved require best.is_real(network), best.separator.size < network.size()
  proved require every row in network.neighbors { row.size >= best.separator.size }
  claim best.is_real(network) and best.separator.size <= old best.separator.size
  claim best.separator.size <= floor or withstands(network, best.separator.size)

  var search = FanSearch.new(network), anchors = Anchors.new(network)
  seeds = copy anchors.order[..best.separator.size]
  var index = 0

  // A smaller separator needs fewer seeds.
  while index < best.separator.size {
    decreases seeds.size - index
    invariant every node, flag in anchors.is_anchor { flag == seeds[..index].has(node) }
    invariant best.is_real(network) and best.separator.size <= seeds.size

    invariant search.is_ready(network)
      and stay_together(network, anchors.is_anchor, best.separator.size)

    seed = seeds[index]

    // Only a separator with the seed in it can keep the seed from its neighbors, so a fan to those
    // is as good as paths to the seed itself.
    var is_near = network.flags(network.neighbors[seed])
    proof count_targets(is_near, network.neighbors[seed])
    for at, other in seeds[..index] {
      invariant every i in 0..at { is_near.get(seeds[i]) == true }
      invariant search.is_ready(network)
        and stay_together(network, anchors.is_anchor, best.separator.size)
      invariant stays_with(network, seed, is_near, best.separator.size)

      if is_near[other] { continue }
      tie(network, other, is_near, edit search, edit best)
      if best.separator.size <= floor { return }
      is_near[other] = true
    }

    anchors.add(network, seed, best.separator.size)
    index += 1
  }

  proof count_targets(anchors.is_anchor, seeds[..index])
  while anchors.next() is some(node) {
    decreases anchors.count_left()
    invariant best.is_real(network) and best.separator.size <= index
    invariant search.is_ready(network)
      and stay_together(network, anchors.is_anchor, best.separator.size)

    tie(network, node, anchors.is_anchor, edit search, edit best)
    if best.separator.size <= floor { return }
    anchors.add(network, node, best.separator.size)
  }
}

// Makes the best cut so small that no smaller one can cut the node off from all the targets.
fn tie(network: Network, node: Int, is_target: [Bool], edit search: FanSearch, edit best: Cut) {
  require is_target.size == network.size(), is_target.get(node) == false
  proved require search.is_ready(network), best.is_real(network)
  proved require has_at_least(is_target, best.separator.size)
  claim search.is_ready(network) and best.is_real(network)
  claim best.separator.size <= old best.separator.size
  claim is_tied(network, node, is_target, best.separator.size)

  width = best.separator.size
  if has_direct_fan(network, node, is_target, width) { return }
  if search.find_bottleneck(network, node, is_target, width) is some(cut) { best = cut }
}
