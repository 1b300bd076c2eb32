// Networks for the tests.

import random

// Links each pair of nodes with a chance of `percent`.
pub fn random_links(edit rng: random.Rng, size: Int, percent: Int) -> List<(Int, Int)> {
  var links = List<(Int, Int)>()
  for b in 0..size {
    for a in 0..b {
      if rng.below(100) < percent { links.push((a, b)) }
    }
  }

  links
}

// Links each node to the next one.
pub fn path(nodes: [Int]) -> List<(Int, Int)> {
  List.filled_by(nodes.size - 1, i => (nodes[i], nodes[i + 1]))
}
