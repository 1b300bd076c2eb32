import system { FakeLog, FakeStdout }

// The groups are the same as those from NetworkX's k_components.
test "the karate club's blocks" {
  var stdout = FakeStdout.new()
  with Console = edit stdout, Log = FakeLog.new() { main() }
  expect stdout.out.utf8_lossy() == """
    connectivity 1, split by [1]: [1, 2, 3, 4, 5, 6, 7, 8, 9, 10, 11, 12, 13, 14, 15, 16, 17, 18, 19, 20, 21, 22, 23, 24, 25, 26, 27, 28, 29, 30, 31, 32, 33, 34]
        connectivity 2, split by [3, 34]: [1, 2, 3, 4, 8, 9, 10, 13, 14, 15, 16, 18, 19, 20, 21, 22, 23, 24, 25, 26, 27, 28, 29, 30, 31, 32, 33, 34]
            connectivity 3, split by [1, 2, 34]: [1, 2, 3, 4, 8, 9, 14, 20, 24, 25, 26, 28, 29, 30, 31, 32, 33, 34]
                connectivity 4, split by [1, 2, 3, 4]: [1, 2, 3, 4, 8, 9, 14, 31, 33, 34]
        connectivity 2, split by [6, 7]: [1, 5, 6, 7, 11, 17]
            connectivity 3, split by [1, 7, 11]: [1, 5, 6, 7, 11]
    level 1: [12]
    level 2: [10, 13, 15, 16, 17, 18, 19, 21, 22, 23, 27]
    level 3: [5, 6, 7, 11, 20, 24, 25, 26, 28, 29, 30, 32]
    level 4: [1, 2, 3, 4, 8, 9, 14, 31, 33, 34]

    """
}

test "the weak spots of the karate club's block of 28" {
  links = friends.flat_map(((member, others)) => others.map(other => (member, other)))
  group = cohesion.find_blocks(links).blocks[1].members.sorted()
  report = cohesion.find_weak_spots(cohesion.index_links(links), group)
  expect group.size == 28 and report.connectivity == 2 and report.is_complete
  expect report.key_members == [1, 2, 3, 4, 30, 33, 34]
  expect report.weak_spots.map(spot => "{spot.separator} {spot.cut_off} {spot.cut_off_count}") == [
    "[33, 34] [[15], [16], [19], [21], [23]] 5",
    "[1, 2] [[18], [22]] 2",
    "[1, 4] [[13]] 1",
    "[3, 34] [[10]] 1",
    "[30, 34] [[27]] 1",
  ]
}

test "the karate club's separators, with 4 and 34 protected" {
  links = friends.flat_map(((member, others)) => others.map(other => (member, other)))
  found = cohesion.find_blocks(links, protected: [4, 34])
  expect found.blocks[1].members.size == 28 and found.blocks[1].separator == some([1, 2])
  expect found.levels[4] == 4 and found.levels[34] == 4

  // Member 32 is mentioned first, as a friend of member 1, and then 28, as a friend of member 3.
  block = try found.blocks.first_where(each => each.members.size == 18)
  allowed: List<List<Int>> = [[32, 24, 25], [32, 28, 24], [32, 28, 26]]
  expect allowed.has(try block.separator)
}
