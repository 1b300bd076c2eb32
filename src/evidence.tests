import ../tests/samples { path }

test "a cut needs nodes on both sides, and no link across" {
  line = Network.new(4, path([0, 1, 2, 3]))
  expect is_real_cut(line, Cut { separator: [1], side: [2, 3] })
  expect not is_real_cut(line, Cut { separator: [1], side: [2] })
  expect not is_real_cut(line, Cut { separator: [1], side: [] })
  expect not is_real_cut(line, Cut { separator: [0], side: [1, 2, 3] })
}

fn is_fan(paths: [List<Int>]) -> Bool {
  network = Network.new(6, path([0, 1, 3, 4]) + path([0, 2, 3, 5]) + [(2, 5)])
  var owner = List.filled(6, 0)
  is_real_fan(network, 0, network.flags([4, 5]), paths, edit owner)
}

test "a fan's paths have to follow links from targets to the source, and share no node" {
  expect is_fan([[4, 3, 1], [5, 2]])
  expect not is_fan([[4, 3, 1], [5, 3, 2]])
  expect not is_fan([[4, 1]])
  expect not is_fan([[4, 3]])
  expect not is_fan([[3, 1]])
  expect not is_fan([[]])
}
