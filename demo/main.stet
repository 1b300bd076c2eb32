// Prints the blocks of Zachary's karate club (1977), whose 34 members later split into two clubs.

import cohesion { Hierarchy }

// Each member, with their friends who have higher numbers.
const friends: List<(Int, List<Int>)> = [
  (1, [2, 3, 4, 5, 6, 7, 8, 9, 11, 12, 13, 14, 18, 20, 22, 32]),
  (2, [3, 4, 8, 14, 18, 20, 22, 31]),
  (3, [4, 8, 9, 10, 14, 28, 29, 33]),
  (4, [8, 13, 14]),
  (5, [7, 11]),
  (6, [7, 11, 17]),
  (7, [17]),
  (9, [31, 33, 34]),
  (10, [34]),
  (14, [34]),
  (15, [33, 34]),
  (16, [33, 34]),
  (19, [33, 34]),
  (20, [34]),
  (21, [33, 34]),
  (23, [33, 34]),
  (24, [26, 28, 30, 33, 34]),
  (25, [26, 28, 32]),
  (26, [32]),
  (27, [30, 34]),
  (28, [34]),
  (29, [32, 34]),
  (30, [33, 34]),
  (31, [33, 34]),
  (32, [33, 34]),
  (33, [34]),
]

fn print_tree(found: Hierarchy<Int>, at: Size) {
  block = found.blocks[at]
  weak_spot = match block.separator {
    some(separator) => "split by {separator}"
    none => "all linked"
  }

  indent = "    ".repeat(block.depth)
  Console.print("{indent}connectivity {block.connectivity}, {weak_spot}: {block.members}")

  // allow(may-not-terminate): each child is tougher than its parent, so the depth is limited.
  for child in block.children { print_tree(found, child) }
}

fn main() {
  links = friends.flat_map(((member, others)) => others.map(other => (member, other)))
  found = cohesion.find_blocks(links, nodes: List.filled_by(34, i => i + 1))
  print_tree(found, 0)

  for level in 1..=4 {
    members = found.levels.filter((_, deepest) => deepest == level).keys()
    Console.print("level {level}: {members}")
  }
}
