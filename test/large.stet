// Runs large networks of many shapes through the package, checks what's known about their blocks,
// and prints the times. An argument sets their rough size, in nodes.

import cohesion { Block }
import ../tests/shapes { Links, Shape }
import ./support/harness { check, is_split, size_argument, timed }

// Prints how long the blocks took to find, and checks each separator.
fn checked_blocks(name: Str, links: Links) -> List<Block<Int>> {
  (found, time) = timed(() => cohesion.find_blocks(links))
  Console.print(
    "{name}: {found.levels.size} nodes, {links.size} links, {found.blocks.size} blocks, {time.ms()} ms"
  )

  for block in found.blocks {
    separator = block.separator else continue
    is_right = separator.size == block.connectivity and is_split(links, block.members, separator)
    check(name, "{separator} isn't a separator", is_right)
  }

  found.blocks
}

// `counts` has each connectivity that occurs, with how many blocks have it.
fn are_expected(counts: Map<Int, Int>, shape: Shape, size: Int) -> Bool {
  match shape {
    :ring | :grid => counts == Map.of_pairs([(2, 1)])
    :thick_ring => counts == Map.of_pairs([(10, 1)])
    :tree => counts == Map.of_pairs([(1, 1)])
    :chain => counts == Map.of_pairs([(2, 1), (5, size / 4)])
    :windmill => counts == Map.of_pairs([(1, 1), (3, size / 3)])
    :braid => counts == Map.of_pairs([(2, 1), (4, size / 5)])
    :villages => counts.get(5) == size / 12 * 2
    // These are random, so their blocks aren't known beforehand.
    :sparse | :dense | :teams | :nearby => true
  }
}

fn main() {
  size = size_argument(30_000)
  for shape in Shape.all {
    var counts = Map<Int, Int>()
    for block in checked_blocks(shape.name, shape.links(size)) {
      counts.increment(block.connectivity)
    }

    check(shape.name, "{counts}", are_expected(counts, shape, size))
  }
}
