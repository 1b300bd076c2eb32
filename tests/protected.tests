// Tests protected members as a caller sees them. The large cases are in test/protected.stet.

import random
import ../cohesion { Block, Hierarchy, find_blocks, find_weak_spots, index_links }
import ./samples { layered_links, mixed_links }
import ./shapes { clique, path }

fn separators(found: Hierarchy<Int>) -> List<List<Int>?> {
  found.blocks.map(block => block.separator)
}

test "a ring is cut at the only two members that aren't protected" {
  links = path([1, 2, 3, 4, 5, 6, 1])
  protected: List<Int> = each([1, 2, 4, 6], [99, 6, 6, 4, 2, 1])
  found = find_blocks(links, protected: protected)
  expect found.blocks
    == [Block { members: [1, 2, 3, 4, 5, 6], connectivity: 2, separator: some([3, 5]) }]
  expect found.levels.keys() == [1, 2, 3, 4, 5, 6] and found.depths.keys() == [1, 2, 3, 4, 5, 6]
}

test "a ring of four is cut on both sides of its protected member" {
  links = path([1, 2, 3, 4, 1])
  expect separators(find_blocks(links, protected: [2])) == [some([1, 3])]
  expect separators(find_blocks(links, protected: [1])) == [some([2, 4])]
}

test "a link between teams is cut at the end that isn't protected" {
  links = clique([1, 2, 3, 4]) + clique([3, 4, 5, 6]) + clique([7, 8, 9]) + [(6, 7)]
  usual = try find_blocks(links).blocks[0].separator
  cases: List<(List<Int>, List<Int>)> = [([7], [6]), ([6], [7]), ([1, 9], usual)]
  for (protected, expected) in cases {
    found = find_blocks(links, protected: protected)
    expect found.blocks.map(block => block.members)
      == [[1, 2, 3, 4, 5, 6, 7, 8, 9], [1, 2, 3, 4, 5, 6], [7, 8, 9], [1, 2, 3, 4], [3, 4, 5, 6]]
    expect separators(found) == [some(expected), some([3, 4]), none, none, none]
    expect found.levels.values() == [3, 3, 3, 3, 3, 3, 2, 2, 2]
  }
}

test "with everyone protected, a network in pieces still has an empty separator" {
  found = find_blocks(clique([1, 2, 3]) + [(4, 5)], protected: [1, 2, 3, 4, 5])
  expect found.blocks.map(block => block.connectivity) == [0, 2, 1]
  expect separators(found) == [some([]), none, none]
}

test "a block keeps its separator if every smallest one has a protected member" {
  expect separators(find_blocks(path([1, 2, 3]), protected: [2])) == [some([2])]

  links = path([1, 2, 3, 4, 1])
  protected: List<Int> = each([1, 2], [1, 2, 4], [1, 2, 3, 4])
  expect find_blocks(links, protected: protected) == find_blocks(links)
}

test "protecting members of an empty network adds none" {
  links = List<(Int, Int)>()
  expect find_blocks(links, protected: [1]) == find_blocks(links)
}

test "a separator is in the order of first mention, which the list doesn't affect" {
  links: List<(Text, Text)> = [("d", "c"), ("c", "b"), ("b", "a"), ("a", "d")]
  expect find_blocks(links, protected: ["a", "c"]).blocks[0].separator == some(["d", "b"])
  expect find_blocks(links, nodes: ["b"], protected: ["a"]).blocks[0].separator == some(["b", "d"])
}

// These networks are too large for the model, but a complete list of weak spots is proved to have
// every smallest separator.
test "only separators change, and just those that a weak spot can replace" (seed: u32) {
  var rng = random.new(seed)
  size = rng.between(2, 40)
  var links = mixed_links(edit rng, size)
  rng.shuffle(edit links)
  protected = List.filled_by(rng.below(2 * size), _ => rng.below(size + 3))
  usual = find_blocks(links)
  found = find_blocks(links, protected: protected)
  expect found.levels.entry_list() == usual.levels.entry_list()
  expect found.depths.entry_list() == usual.depths.entry_list()
  expect found.blocks.size == usual.blocks.size

  index = index_links(links)
  for at, before in usual.blocks {
    block = found.blocks[at]
    expect Block { ..block, separator: before.separator } == before

    report = find_weak_spots(index, block.members, limit: 1_000_000)
    expect report.is_complete
    allowed = report.weak_spots
      .map(spot => spot.separator)
      .filter(members => not members.any(member => protected.has(member)))
    if before.separator is some(own) and not allowed.has(own) and not allowed.is_empty() {
      expect block.separator is some(separator) and allowed.has(separator)
    } else {
      expect block.separator == before.separator
    }
  }
}

test "the list's order, its repeats and names that aren't nodes make no difference" (seed: u32) {
  var rng = random.new(seed)
  size = rng.between(2, 60)
  links = layered_links(edit rng, size)
  protected = List.filled_by(rng.below(size), _ => rng.below(size))
  var jumbled = protected + protected + [-1, size]
  rng.shuffle(edit jumbled)
  expect find_blocks(links, protected: jumbled) == find_blocks(links, protected: protected)
}
