// Asks about networks whose nodes or shapes are unusual, as a user would.

import ../cohesion { Block, WeakSpot, WeakSpotReport, find_blocks, find_weak_spots, index_links }
import ./shapes { clique, from_to, path }

test "nodes can be the largest and the smallest Int" {
  high = Int.max_value()
  low = Int.min_value()
  links = path([high, low, 0, high]) + [(low, -1)]
  expect find_blocks(links).blocks == [
    Block { members: [high, low, 0, -1], connectivity: 1, separator: some([low]), children: [1] },
    Block { members: [high, low, 0], connectivity: 2, separator: none, parent: 0, depth: 1 },
  ]

  expect find_weak_spots(index_links(links), [-1, 0, low, high]) == WeakSpotReport {
    connectivity: 1,
    weak_spots: [WeakSpot { separator: [low], cut_off: [[-1]], cut_off_count: 1 }],
    key_members: [low],
  }
}

test "a name can be empty, and its case and spaces matter" {
  links: List<(Text, Text)> = [("", "Ann"), ("Ann", "ann"), ("ann", ""), ("", "Ann ")]
  found = find_blocks(links)
  expect found.blocks == [
    Block {
      members: ["", "Ann", "ann", "Ann "],
      connectivity: 1,
      separator: some([""]),
      children: [1],
    },
    Block { members: ["", "Ann", "ann"], connectivity: 2, separator: none, parent: 0, depth: 1 },
  ]

  expect found.levels.into_list() == [("", 2), ("Ann", 2), ("ann", 2), ("Ann ", 1)]
}

test "nodes can be pairs" {
  corners: List<(Int, Int)> = [(0, 0), (0, 1), (1, 1), (1, 0)]
  links = List.filled_by(4, at => (corners[at], corners[(at + 1) % 4]))
  expect find_blocks(links, protected: [(0, 1)]).blocks
    == [Block { members: corners, connectivity: 2, separator: some([(0, 0), (1, 1)]) }]

  expect find_weak_spots(index_links(links), [(1, 1), (1, 0), (0, 1), (0, 0)]).weak_spots == [
    WeakSpot { separator: [(1, 1), (0, 0)], cut_off: [[(0, 1)]], cut_off_count: 1 },
    WeakSpot { separator: [(1, 0), (0, 1)], cut_off: [[(0, 0)]], cut_off_count: 1 },
  ]
}

test "if each of one trio is linked to each of another, either trio splits the other" {
  nodes = from_to(1, 6)
  links = clique(nodes).filter(((a, b)) => a <= 3 < b)
  expect find_blocks(links, nodes, protected: [1]).blocks
    == [Block { members: nodes, connectivity: 3, separator: some([4, 5, 6]) }]
  expect find_blocks(links, nodes, protected: [6]).blocks
    == [Block { members: nodes, connectivity: 3, separator: some([1, 2, 3]) }]
  expect find_blocks(links, nodes, protected: [1, 6]) == find_blocks(links, nodes)

  limit = each(10_000, 2, 1 << 56)
  expect find_weak_spots(index_links(links), nodes, limit) == WeakSpotReport {
    connectivity: 3,
    weak_spots: [
      WeakSpot { separator: [1, 2, 3], cut_off: [[5], [6]], cut_off_count: 2 },
      WeakSpot { separator: [4, 5, 6], cut_off: [[2], [3]], cut_off_count: 2 },
    ],
    key_members: nodes,
    is_complete: true,
  }
}

test "blocks can be nested 49 deep" {
  nodes = from_to(1, 99)
  found = find_blocks(clique(nodes).filter(((a, b)) => a + b >= 100), nodes)
  expect found.blocks.size == 49
  for depth, block in found.blocks {
    expect block == Block {
      members: from_to(depth + 1, 99),
      connectivity: depth + 1,
      separator: some(from_to(99 - depth, 99)),
      parent: Size.of(depth - 1),
      children: if depth < 48 { [depth + 1] } else { [] },
      depth,
    }
  }

  for node in nodes {
    expect found.levels[node] == min(node, 49) and found.depths[node] == min(node, 49) - 1
  }
}
