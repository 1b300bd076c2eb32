// teams.stet is README.md's example of blocks, which newcomers copy and then run on their own
// links.

import random
import system { FakeLog, FakeStdout }
import ./readme { is_in_readme }
import ../tests/samples { any_links }

const source: [u8] = embed "teams.stet"

with Console = FakeStdout.new(), Log = FakeLog.new()

fn printed_for(links: [(Text, Text)]) -> Text {
  var stdout = FakeStdout.new()
  with Console = edit stdout, Log = FakeLog.new() { print_groups(links) }
  stdout.out.utf8_lossy()
}

test "README.md shows this program, and what it prints" {
  main()
  expect is_in_readme(source, Console.out)
}

test "the example copes with a network that's empty or in pieces" {
  expect printed_for([]) == "0:  (all linked)\nLevels: \n"
  expect printed_for([("a", "b"), ("c", "c")])
    == "0: a b c (in pieces)\n  1: a b (all linked)\nLevels: a 1, b 1, c 0\n"
}

test "the example prints each block once, under its own parent" (seed: u32) {
  var rng = random.new(seed)
  size = rng.between(1, 40)
  links: List<(Text, Text)> = any_links(edit rng, size).map(((a, b)) => ("n{a}", "n{b}"))
  blocks = cohesion.find_blocks(links).blocks
  printed = printed_for(links)

  // A reader takes a line to be inside the nearest one above it that's indented less.
  var around = List<Int>(), shown = List<Int>()
  for line in printed.lines()[..printed.lines().size - 1] {
    text = line.trim_start()
    around.truncate((line.size - text.size) / 2)
    at = blocks.find_where(
      block => text.starts_with("{block.connectivity}: {block.members.join(" ")} (")
    ) else panic("each line should show a block")

    expect blocks[at].parent == around.last()
    around.push(at)
    shown.push(at)
  }

  expect shown.sorted() == List.filled_by(blocks.size, at => at)
}
