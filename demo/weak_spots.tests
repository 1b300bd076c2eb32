// weak_spots.stet is README.md's example of a group's weak spots.

import system { FakeLog, FakeStdout }
import ./readme { is_in_readme }

const source: [u8] = embed "weak_spots.stet"

with Console = FakeStdout.new(), Log = FakeLog.new()

test "README.md shows this program, and what it prints" {
  main()
  expect is_in_readme(source, Console.out)
}

test "the example says when a list is incomplete" {
  report = WeakSpotReport<Text> { connectivity: 1, key_members: ["a"], is_complete: false }
  print_report(report)
  expect Console.out.utf8_lossy() == "  Key members: a\n  There are more, and they may be worse.\n"
}
