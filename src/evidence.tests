import ../tests/samples { path }

test "a cut needs nodes on both sides, and no link across" {
  line = Network.new(4, path([0, 1, 2, 3]))
  expect is_real_cut(line, Cut { separator: [1], side: [2, 3] })
  expect not is_real_cut(line, Cut { separator: [1], side: [2] })
  expect not is_real_cut(line, Cut { separator: [1], side: [] })
  expect not is_real_cut(line, Cut { separator: [0], side: [1, 2, 3] })
}
