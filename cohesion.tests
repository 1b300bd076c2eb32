import random
import ./tests/model { Model }
import ./tests/samples { any_links }
import ./tests/shapes { clique, path }

test "a triangle with a tail" {
  links: List<(Text, Text)> = [("cy", "bo"), ("bo", "ann"), ("ann", "cy"), ("ann", "di")]
  found = find_blocks(links)
  expect found.blocks == [
    Block {
      members: ["cy", "bo", "ann", "di"],
      connectivity: 1,
      separator: some(["ann"]),
      children: [1],
    },
    Block { members: ["cy", "bo", "ann"], connectivity: 2, separator: none, parent: 0, depth: 1 },
  ]

  expect found.levels.into_list() == [("cy", 2), ("bo", 2), ("ann", 2), ("di", 1)]
  expect found.depths.into_list() == [("cy", 1), ("bo", 1), ("ann", 1), ("di", 0)]
}

test "an empty network has one empty block" {
  found = find_blocks(List<(Int, Int)>())
  expect found.blocks == [Block { members: [], connectivity: 0, separator: none }]
  expect found.levels.is_empty() and found.depths.is_empty()
}

test "listed nodes come first, and needn't have links" {
  found = find_blocks([(5, -1), (-1, 5), (7, 7)], nodes: [9, -1, 9])
  expect found.blocks.map(block => block.members) == [[9, -1, 5, 7], [-1, 5]]
  expect found.blocks[0].separator == some([])
  expect found.levels.into_list() == [(9, 0), (-1, 1), (5, 1), (7, 0)]
  expect found.depths.into_list() == [(9, 0), (-1, 1), (5, 1), (7, 0)]
}

test "a node's toughest block needn't be its most deeply nested one" {
  links = clique([0, 1, 2, 3, 4, 5]) + clique([0, 6, 7, 8]) + path([6, 9, 7])
  found = find_blocks(links)
  expect found.blocks.map(block => (block.connectivity, block.depth))
    == [(1, 0), (5, 1), (2, 1), (3, 2)]
  expect found.levels[0] == 5 and found.depths[0] == 2
}

test "a node's level is that of the toughest set that has it" (seed: u32) {
  var rng = random.new(seed)
  size = rng.between(1, 10)
  links = any_links(edit rng, size)
  connectivities = Model.new(size, links).connectivities()
  found = find_blocks(links, nodes: List.filled_by(size, node => node))
  for node in 0..size {
    var toughest = 0
    for set, connectivity in connectivities {
      if (set & (1 << node)) != 0 { toughest = max(toughest, connectivity) }
    }

    expect found.levels[node] == toughest
    depths = found.blocks.filter(block => block.members.has(node)).map(block => block.depth)
    expect found.depths[node] == depths.max()
  }
}

fn groups(links: [(Int, Int)]) -> List<(Size, List<Int>)> {
  find_blocks(links).blocks.map(block => (block.connectivity, block.members.sorted())).sorted()
}

test "the order and direction of the links don't change the groups" (seed: u32) {
  var rng = random.new(seed)
  size = rng.between(1, 80)
  links = any_links(edit rng, size)
  var turned = links.map(((a, b)) => (b, a))
  rng.shuffle(edit turned)
  expect groups(turned) == groups(links)
}

// Depth first, the two cliques of four would each come straight after their parents.
test "all the blocks of one depth come before those of the next" {
  left = clique([0, 1, 2, 3]) + path([0, 4, 1])
  right = clique([5, 6, 7, 8]) + path([5, 9, 6])
  found = find_blocks(left + right + [(4, 9)], nodes: [9, 8, 7, 6, 5, 4, 3, 2, 1, 0])
  expect found.blocks.map(block => "{block.depth}: {block.members}") == [
    "0: [9, 8, 7, 6, 5, 4, 3, 2, 1, 0]",
    "1: [9, 8, 7, 6, 5]",
    "1: [4, 3, 2, 1, 0]",
    "2: [8, 7, 6, 5]",
    "2: [3, 2, 1, 0]",
  ]
}

test "blocks are listed as a queue would visit them" (seed: u32) {
  var rng = random.new(seed)
  size = rng.between(1, 80)
  blocks = find_blocks(any_links(edit rng, size)).blocks
  var visited: List<Size> = [0]
  for at in 0..blocks.size { visited.extend(blocks[visited[at]].children) }
  expect visited == List.filled_by(blocks.size, at => at)
}

test "nodes and children come in the order of first mention" (seed: u32) {
  var rng = random.new(seed)
  size = rng.between(1, 60)
  var links = any_links(edit rng, size)
  rng.shuffle(edit links)
  nodes = List.filled_by(rng.below(8), _ => rng.below(size + 3))
  found = find_blocks(links, nodes)

  var mentioned = List<Int>()
  for node in nodes + links.flat_map(((a, b)) => [a, b].list()) { mentioned.push_unique(node) }
  expect found.levels.keys() == mentioned
  expect found.depths.keys() == mentioned

  for block in found.blocks {
    expect block.members == mentioned.filter(node => block.members.has(node))
    if block.separator is some(separator) {
      expect separator == mentioned.filter(node => separator.has(node))
    }

    ranks = block.children.map(child => {
      found.blocks[child].members.filter_map(node => mentioned.find(node))
    })

    expect ranks.is_sorted()
  }
}
