import ../tests/samples { clique, path }

test "a whole tail is dropped at once" {
  network = Network.new(7, clique([1, 3, 5]) + path([5, 0, 2, 4, 6]))
  expect split(network, [4], 1) == [[1, 3, 5]]
}

test "each side comes with the separator" {
  network = Network.new(6, path([0, 1, 2, 3, 4]) + [(2, 5)])
  expect sides(network, [2]) == [[0, 1, 2], [2, 3, 4], [2, 5]]
}
