import ../tests/shapes { clique, path, ring, windmill }

test "a whole tail is dropped at once" {
  network = Network.new(7, clique([1, 3, 5]) + path([5, 0, 2, 4, 6]))
  expect split(network, [4], 1) == [[1, 3, 5]]
}

test "each side comes with the separator" {
  network = Network.new(6, path([0, 1, 2, 3, 4]) + [(2, 5)])
  expect parts_around(network, sides_without(network, [2]), 1)
    == [[0, 1, 2], [2, 3, 4], [2, 5], [2]]
}

test "many small groups are cut off in one pass" {
  blades = List.filled_by(20, i => [0, 3 * i + 1, 3 * i + 2, 3 * i + 3].list())
  network = Network.new(61, windmill(20))

  // The blades that have the first two anchors are left together, as the last part.
  first_anchors = Anchors.new(network).order[..2].filter(node => node != 0)
  left = Set.of(blades.filter(blade => blade.any(node => first_anchors.has(node))).flatten())
  parts = parts_around(network, fringe_cuts(network, 1), 1)
  expect parts[parts.size - 1] == left.keys().sorted()
  expect parts[..parts.size - 1].sorted() == blades.filter(blade => not left.has(blade[1]))
}

test "nothing is cut off from a tough network" {
  expect fringe_cuts(Network.new(30, ring(30, 2)), 3).is_empty()
}
