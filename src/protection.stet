// Gives a block a smallest separator that has no protected node, without listing the others.
//
// The search is the sweep of separators.stet, but it only needs one seed, since no such separator
// has a protected node. The seed and its neighbors are the first anchors, so the side across from
// the seed has none. As the other nodes become anchors in turn, the first one from that side has
// the separator as a bottleneck of its fan to the anchors.

part proofs/protection

import ./anchors { Anchors }
import ./blocks { Block }
import ./bottlenecks { Fan, Side }
import ./divisions { Division, is_threat, is_unprotected_separator, spares, splits, withstands }
import ./fans { FanSearch }
import ./groups { divides, is_measured, splits_with }
import ./network { Network, is_listed, is_rising }
import ./renaming {
  piece_is_measured, renamed, splits_when_named, splits_when_numbered, stands_for,
}
import ./sweeps { probe, surround }

// The block is the usual one, unless that one's separator has a protected node and some other has
// none. Then it has such a separator instead.
pub spec fn is_protected_form(
  block: Block<Int>,
  usual: Block<Int>,
  network: Network,
  is_protected: [Bool],
) -> Bool {
  block.differs_only_in_separator(usual)
    and block.is_right(network.links())
    and if block.separator == usual.separator {
      spares(usual.separator else [], is_protected) or is_unavoidable(usual, network, is_protected)
    } else {
      usual.separator is some(before)
        and not spares(before, is_protected)
        and block.separator is some(after)
        and spares(after, is_protected)
    }
}

// Each smallest separator of the block has a protected node.
pub spec fn is_unavoidable(block: Block<Int>, network: Network, is_protected: [Bool]) -> Bool {
  every division: Division<Int> {
    if splits_with(network.links(), block.members, division, block.connectivity) {
      not spares(division.removed, is_protected)
    }
  }
}

// Replaces each separator that has a protected node, if the block has another that has none.
internal fn protect(
  take blocks: List<Block<Int>>,
  network: Network,
  is_protected: [Bool],
) -> List<Block<Int>> {
  proved require is_protected.size == network.size()
  proved require every block in blocks {
    block.is_right(network.links())
      and is_rising(block.members)
      and network.has_nodes(block.members)
  }

  claim result.size == old blocks.size
  claim every at, block in result {
    is_protected_form(block, (old blocks)[at], network, is_protected)
  }

  var positions = List.filled(network.size(), 0)
  for at in 0..blocks.size {
    if better_separator(blocks[at], network, is_protected, edit positions) is some(better) {
      blocks[at].separator = better
    }
  }

  blocks
}

// Returns none if the block's own separator has no protected node, or if all the others have one
// too.
fn better_separator(
  block: Block<Int>,
  network: Network,
  is_protected: [Bool],
  edit positions: [Int],
) -> List<Int>? {
  proved require block.is_right(network.links()), is_rising(block.members)
  proved require network.has_nodes(block.members)
  proved require is_protected.size == network.size(), positions.size == network.size()
  claim match result {
    some(nodes) => is_measured(network.links(), block.members, block.connectivity, result)
      and spares(nodes, is_protected)
      and block.separator is some(own)
      and not spares(own, is_protected)
    none => is_protected_form(block, block, network, is_protected)
  }

  Block { members, connectivity, separator, .. } = block
  unwanted = try (try separator).first_where(node => is_protected[node])

  piece = network.among(members, edit positions)
  proof piece_is_as_tough(piece, block, network)
  flags = members.map(member => is_protected[member])
  seed = members.partition_point(member => member < unwanted)
  prove members.has(unwanted)
  found = search_from(piece, connectivity, seed, flags)
  better = found.map(nodes => renamed(nodes, members))
  proof if found is not none {
    piece_is_measured(piece, members, network.links(), connectivity, found)
  } else {
    unavoidable_in_piece(piece, flags, block, network, is_protected)
  }

  better
}

// `k` is the network's connectivity, and its nodes mustn't all be linked to each other. The seed is
// any protected node. Returns none if each smallest separator has a protected node.
fn search_from(network: Network, k: Size, seed: Int, is_protected: [Bool]) -> List<Int>? {
  proved require withstands(network, k), k + 1 < network.size()
  proved require is_protected.size == network.size(), is_protected.get(seed) == true
  claim match result {
    some(nodes) => is_unprotected_separator(network, nodes, is_protected, k)
    none => never_spares(network, k, is_protected)
  }

  var search = FanSearch.new(network), side = Side.new(network), anchors = Anchors.new(network)
  anchors.add(network, seed, k + 1)
  surround(network, seed, k, edit anchors)
  while anchors.next() is some(source) {
    decreases anchors.count_left()
    invariant keep_with_seed(network, k, seed, is_protected, anchors.is_anchor)

    if probe(network, source, anchors.is_anchor, k, edit search) {
      fan = Fan { network, flow: search.flow, source, is_target: anchors.is_anchor }
      if fan.unprotected_separator(edit side, is_protected) is some(separator) { return separator }
    }

    anchors.add(network, source, k + 1)
  }

  none
}
