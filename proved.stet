// A generic function's claims are only proved for the types that something calls it with. This file
// has no "pub module" line, so the package's users can't import it.

// These cover the whole package. In any file that users import, the first would fail their
// releases, which can't use the claims to rule out a guard in generic code (test/importer.sh).
must not panic
must terminate

import ./cohesion { Hierarchy, find_blocks }

pub fn blocks_of_ints(links: [(Int, Int)], nodes: [Int]) -> Hierarchy<Int> {
  find_blocks(links, nodes)
}

pub fn blocks_of_texts(links: [(Text, Text)], nodes: [Text]) -> Hierarchy<Text> {
  find_blocks(links, nodes)
}
