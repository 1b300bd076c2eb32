// protected.stet is README.md's example of protected members.

import system { FakeLog, FakeStdout }

const readme: [u8] = embed "../README.md"
const source: [u8] = embed "protected.stet"

test "README.md shows this program, and what it prints" {
  var stdout = FakeStdout.new()
  with Console = edit stdout, Log = FakeLog.new() { main() }
  code = source.utf8_lossy().replace("import cohesion", "import local/cohesion")
  expect readme.contains("```stet\n{code}```\n```text\n{stdout.out.utf8_lossy()}```\n")
}
