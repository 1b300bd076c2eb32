// protected.stet is README.md's example of protected members.

import system { FakeLog, FakeStdout }
import ./readme { is_in_readme }

const source: [u8] = embed "protected.stet"

with Console = FakeStdout.new(), Log = FakeLog.new()

test "README.md shows this program, and what it prints" {
  main()
  expect is_in_readme(source, Console.out)
}
