// Finds a network's smallest separators, and the nodes that are in them.
//
// With a connectivity of k, any smallest separator leaves out one of the first k + 1 nodes, which
// are the seeds. Say that the earliest such seed, its neighbors and the seeds before it are
// anchors. Then some side has no anchor. As the other nodes become anchors in turn, the first one
// from that side has the separator as a bottleneck of its fan to the anchors.

part proofs/separators

import ./anchors { Anchors }
import ./bottlenecks { Fan, Side, is_found }
import ./divisions {
  Division, are_separators, has_at_least, is_in_a_separator, splits, strands, withstands,
}
import ./fans { FanSearch }
import ./groups { one_is_left }
import ./network { Network }
import ./sweeps { probe, surround }

pub data Separators {
  // Each is in rising order. If there are more than the limit, this has just one more than that.
  found: Set<List<Int>> = Set(),
  // Whether each node is in any smallest separator, even one that's beyond the limit.
  is_key: List<Bool>,
}

// Nothing has been found or flagged by mistake.
pub spec fn Separators.are_real(self, network: Network, k: Int) -> Bool {
  are_separators(network, @found.keys(), k)
    and @is_key.size == network.size()
    and every node, flag in @is_key { not flag or is_in_a_separator(network, node, k) }
}

// The nodes that the division removes are flagged, and have been found unless there were too many.
pub spec fn Separators.cover(self, division: Division<Int>, limit: Int) -> Bool {
  (@found.size > limit or is_found(division, @found.keys()))
    and every node in division.removed { @is_key.get(node) == true }
}

// `k` is the network's connectivity, and its nodes mustn't all be linked to each other.
internal fn smallest_separators(network: Network, k: Size, limit: Size) -> Separators {
  proved require withstands(network, k), k + 1 < network.size()
  claim result.are_real(network, k)
  claim every division: Division<Int> {
    if division.removed.size <= k and splits(network, division) { result.cover(division, limit) }
  }

  var separators = Separators { is_key: List.filled(network.size(), false) }
  var seeded = Anchors.new(network)
  seeds = copy seeded.order[..k + 1]
  for at, seed in seeds {
    invariant every node, flag in seeded.is_anchor { flag == seeds[..at].has(node) }

    // A separator that lacks one of the seeds so far has been dealt with.
    invariant only_miss_those_with(seeds[..at], separators, network, k, limit)

    seeded.add(network, seed, k + 1)
    var anchors = copy seeded
    surround(network, seed, k, edit anchors)
    spec before = separators
    spec is_anchor = anchors.is_anchor
    separators.sweep(network, anchors, k, limit)
    proof seed_is_done(seeds[..at], seed, is_anchor, before, separators, network, k, limit)
  }

  proof none_has_every_seed(seeds, separators, network, k, limit)
  separators
}

// Finds the separators that cut some nodes off from all the first anchors.
fn Separators.sweep(edit self, network: Network, take first: Anchors, k: Size, limit: Size) {
  proved require withstands(network, k), k + 1 < network.size(), @are_real(network, k)
  proved require first.is_anchor.size == network.size(), has_at_least(first.is_anchor, k + 1)
  claim terminates
  claim @are_real(network, k) and @has_grown_from(old self, limit)
  claim every division: Division<Int> {
    every node in 0..network.size() {
      if strands(network, division, node, old first.is_anchor, k) { @cover(division, limit) }
    }
  }

  var search = FanSearch.new(network), side = Side.new(network), anchors = first
  while anchors.next() is some(source) {
    decreases anchors.count_left()
    invariant @is_sweeping(network, old first.is_anchor, anchors.is_anchor, k, limit)

    if probe(network, source, anchors.is_anchor, k, edit search) {
      fan = Fan { network, flow: search.flow, source, is_target: anchors.is_anchor }
      fan.list_separators(edit side, limit, edit @found)
      fan.flag_separators(edit side, edit @is_key)
    }

    anchors.add(network, source, k + 1)
  }
}
