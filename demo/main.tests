import system { FakeLog, FakeStdout }

// The groups are the same as those from NetworkX's k_components.
test "the karate club's blocks" {
  var stdout = FakeStdout.new()
  with Console = edit stdout, Log = FakeLog.new() { main() }
  expect stdout.out.utf8_lossy() == """
    connectivity 1, split by [1]: [1, 2, 3, 4, 5, 6, 7, 8, 9, 10, 11, 12, 13, 14, 15, 16, 17, 18, 19, 20, 21, 22, 23, 24, 25, 26, 27, 28, 29, 30, 31, 32, 33, 34]
        connectivity 2, split by [3, 34]: [1, 2, 3, 4, 8, 9, 10, 13, 14, 15, 16, 18, 19, 20, 21, 22, 23, 24, 25, 26, 27, 28, 29, 30, 31, 32, 33, 34]
            connectivity 3, split by [1, 2, 34]: [1, 2, 3, 4, 8, 9, 14, 20, 24, 25, 26, 28, 29, 30, 31, 32, 33, 34]
                connectivity 4, split by [1, 2, 3, 4]: [1, 2, 3, 4, 8, 9, 14, 31, 33, 34]
        connectivity 2, split by [6, 7]: [1, 5, 6, 7, 11, 17]
            connectivity 3, split by [1, 7, 11]: [1, 5, 6, 7, 11]
    level 1: [12]
    level 2: [10, 13, 15, 16, 17, 18, 19, 21, 22, 23, 27]
    level 3: [5, 6, 7, 11, 20, 24, 25, 26, 28, 29, 30, 32]
    level 4: [1, 2, 3, 4, 8, 9, 14, 31, 33, 34]

    """
}
