// A generic function's claims are only proved for the types that something calls it with. This file
// has no "pub module" line, so the package's users can't import it.

// These cover the whole package. In any file that users import, the first would fail their
// releases, which can't use the claims to rule out a guard in generic code (test/importer.sh).
must not panic
must terminate

import ./cohesion { Block, Hierarchy, WeakSpotReport, find_blocks, find_weak_spots, index_links }
import ./src/divisions { Division }
import ./src/groups { are_all_linked, divides, have_same_nodes }
import ./src/network { is_listed }

pub fn blocks_of_ints(links: [(Int, Int)], nodes: [Int], protected: [Int]) -> Hierarchy<Int> {
  find_blocks(links, nodes, protected)
}

pub fn blocks_of_texts(links: [(Text, Text)], nodes: [Text], protected: [Text]) -> Hierarchy<Text> {
  find_blocks(links, nodes, protected)
}

pub fn weak_spots_of_ints(links: [(Int, Int)], group: [Int], limit: Size) -> WeakSpotReport<Int> {
  find_weak_spots(index_links(links), group, limit)
}

pub fn weak_spots_of_texts(
  links: [(Text, Text)],
  group: [Text],
  limit: Size,
) -> WeakSpotReport<Text> {
  find_weak_spots(index_links(links), group, limit)
}

// A block has the same connectivity when it's asked about as a group, and a complete list of its
// weak spots includes its own separator.
pub fn weak_spots_of_block(
  links: [(Int, Int)],
  at: Size,
  limit: Size,
) -> (Block<Int>, WeakSpotReport<Int>)? {
  claim if result is some((block, report)) {
    report.connectivity == block.connectivity
      and if report.is_complete and block.separator is some(own) {
        any spot in report.weak_spots { have_same_nodes(spot.separator, own) }
      }
  }

  found = find_blocks(links)
  block = try found.blocks.get(at)
  index = index_links(links)
  report = find_weak_spots(index, block.members, limit)
  spec members = Set.of(block.members).keys()
  prove block.is_right(links)
  proof agrees_with_block(links, block, index.links(), members, report)
  (block, report)
}

proof fn agrees_with_block(
  links: [(Int, Int)],
  block: Block<Int>,
  indexed: [(Int, Int)],
  members: [Int],
  report: WeakSpotReport<Int>,
) {
  require have_same_nodes(links, indexed), have_same_nodes(members, block.members)
  require members.size == block.members.size, block.is_right(links)
  require report.has_exact_connectivity(indexed, members)
  claim report.connectivity == block.connectivity
  claim if report.misses_none(indexed, members) and block.separator is some(own) {
    any spot in report.weak_spots { have_same_nodes(spot.separator, own) }
  }

  prove every a in members {
    every b in members { is_listed(indexed, a, b) == is_listed(links, a, b) }
  }

  prove every division: Division<Int> {
    divides(indexed, members, division) == divides(links, block.members, division)
  }
}
