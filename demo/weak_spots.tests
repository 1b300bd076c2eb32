// weak_spots.stet is README.md's second example.

import system { FakeLog, FakeStdout }

const readme: [u8] = embed "../README.md"
const source: [u8] = embed "weak_spots.stet"

test "README.md shows this program, and what it prints" {
  var stdout = FakeStdout.new()
  with Console = edit stdout, Log = FakeLog.new() { main() }
  code = source.utf8_lossy().replace("import cohesion", "import local/cohesion")
  expect readme.contains("```stet\n{code}```\n```text\n{stdout.out.utf8_lossy()}```\n")
}

test "the example says when a list is incomplete" {
  var stdout = FakeStdout.new()
  report = WeakSpotReport<Text> { connectivity: 1, key_members: ["a"], is_complete: false }
  with Console = edit stdout, Log = FakeLog.new() { print_report(report) }
  expect stdout.out.utf8_lossy() == "  Key members: a\n  There are more, and they may be worse.\n"
}
