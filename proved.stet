// A generic function's claims are only proved for the types that something calls it with. This file
// has no "pub module" line, so the package's users can't import it.

// These cover the whole package. In any file that users import, the first would fail their
// releases, which can't use the claims to rule out a guard in generic code (test/importer.sh).
must not panic
must terminate

import ./cohesion { Hierarchy, WeakSpotReport, find_blocks, find_weak_spots, index_links }

pub fn blocks_of_ints(links: [(Int, Int)], nodes: [Int]) -> Hierarchy<Int> {
  find_blocks(links, nodes)
}

pub fn blocks_of_texts(links: [(Text, Text)], nodes: [Text]) -> Hierarchy<Text> {
  find_blocks(links, nodes)
}

pub fn weak_spots_of_ints(links: [(Int, Int)], group: [Int], limit: Size) -> WeakSpotReport<Int> {
  find_weak_spots(index_links(links), group, limit)
}

pub fn weak_spots_of_texts(
  links: [(Text, Text)],
  group: [Text],
  limit: Size,
) -> WeakSpotReport<Text> {
  find_weak_spots(index_links(links), group, limit)
}
