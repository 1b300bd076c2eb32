// A generic function's claims are only proved for the types that something calls it with. This file
// has no "pub module" line, so the package's users can't import it.

// These cover the whole package. In any file that users import, the first would fail their
// releases, which can't use the claims to rule out a guard in generic code (test/importer.sh).
must not panic
must terminate

import ./cohesion { Block, Hierarchy, WeakSpotReport, find_blocks, find_weak_spots, index_links }
import ./src/blocks { all_blocks }
import ./src/divisions { Division }
import ./src/groups { divides, have_same_nodes, share_no_node }
import ./src/levels { are_highest }
import ./src/network { is_listed }
import ./src/numbering { number_nodes }

pub fn blocks_of_ints(links: [(Int, Int)], nodes: [Int], protected: [Int]) -> Hierarchy<Int> {
  find_blocks(links, nodes, protected)
}

pub fn blocks_of_texts(links: [(Text, Text)], nodes: [Text], protected: [Text]) -> Hierarchy<Text> {
  find_blocks(links, nodes, protected)
}

// Protecting members changes nothing but separators. One only changes if it had a protected member,
// and then it has none. So with nobody protected, nothing changes.
pub fn with_and_without(
  links: [(Int, Int)],
  nodes: [Int],
  protected: [Int],
) -> (Hierarchy<Int>, Hierarchy<Int>) {
  claim result.0.levels == result.1.levels and result.0.depths == result.1.depths
  claim result.0.blocks.size == result.1.blocks.size
  claim every at, block in result.1.blocks {
    is_usual_but_for(result.0.blocks[at], block, protected)
  }

  // The claims of `find_blocks` are about these calls, so the proof has to know that they return.
  _ = all_blocks(number_nodes(links, nodes).network)
  found = find_blocks(links, nodes, protected)
  usual = find_blocks(links, nodes)
  prove found.blocks.size == usual.blocks.size
  prove every at, block in found.blocks { block.differs_only_in_separator(usual.blocks[at]) }
  proof highest_alike(
    found.levels,
    found.blocks,
    found.blocks.map(block => block.connectivity),
    usual.levels,
    usual.blocks,
    usual.blocks.map(block => block.connectivity),
  )
  proof highest_alike(
    found.depths,
    found.blocks,
    found.blocks.map(block => block.depth),
    usual.depths,
    usual.blocks,
    usual.blocks.map(block => block.depth),
  )
  (found, usual)
}

proof fn highest_alike(
  a: Map<Int, Size>,
  a_blocks: [Block<Int>],
  a_scores: [Size],
  b: Map<Int, Size>,
  b_blocks: [Block<Int>],
  b_scores: [Size],
) {
  require are_highest(a, a_blocks, a_scores),
    are_highest(b, b_blocks, b_scores),
    a_scores == b_scores
  require every at, block in a_blocks { block.members == b_blocks[at].members }
  claim a == b
}

spec fn is_usual_but_for(block: Block<Int>, usual: Block<Int>, protected: [Int]) -> Bool {
  block.differs_only_in_separator(usual)
    and (block.separator == usual.separator
      or (usual.separator is some(before)
        and not share_no_node(before, protected)
        and block.separator is some(after)
        and share_no_node(after, protected)))
}

pub fn weak_spots_of_ints(links: [(Int, Int)], group: [Int], limit: Size) -> WeakSpotReport<Int> {
  find_weak_spots(index_links(links), group, limit)
}

pub fn weak_spots_of_texts(
  links: [(Text, Text)],
  group: [Text],
  limit: Size,
) -> WeakSpotReport<Text> {
  find_weak_spots(index_links(links), group, limit)
}

// A block has the same connectivity when it's asked about as a group, and a complete list of its
// weak spots includes its own separator.
pub fn weak_spots_of_block(
  links: [(Int, Int)],
  at: Size,
  limit: Size,
) -> (Block<Int>, WeakSpotReport<Int>)? {
  claim if result is some((block, report)) {
    report.connectivity == block.connectivity
      and if report.is_complete and block.separator is some(own) {
        any spot in report.weak_spots { have_same_nodes(spot.separator, own) }
      }
  }

  found = find_blocks(links)
  block = try found.blocks.get(at)
  index = index_links(links)
  report = find_weak_spots(index, block.members, limit)
  spec members = Set.of(block.members).keys()
  prove block.is_right(links)
  proof agrees_with_block(links, block, index.links(), members, report)
  (block, report)
}

proof fn agrees_with_block(
  links: [(Int, Int)],
  block: Block<Int>,
  indexed: [(Int, Int)],
  members: [Int],
  report: WeakSpotReport<Int>,
) {
  require have_same_nodes(links, indexed), have_same_nodes(members, block.members)
  require members.size == block.members.size, block.is_right(links)
  require report.has_exact_connectivity(indexed, members)
  claim report.connectivity == block.connectivity
  claim if report.misses_none(indexed, members) and block.separator is some(own) {
    any spot in report.weak_spots { have_same_nodes(spot.separator, own) }
  }

  prove every a in members {
    every b in members { is_listed(indexed, a, b) == is_listed(links, a, b) }
  }

  prove every division: Division<Int> {
    divides(indexed, members, division) == divides(links, block.members, division)
  }
}
