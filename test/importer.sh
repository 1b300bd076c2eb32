#!/bin/sh
# Adds the package to a new program, as a user would, and checks that the program can be released.
# The package's own proofs don't show that. The other importer scripts, here and in slow/, do the
# same for programs whose own claims rest on the package's.
. test/support/importing.sh

check_importer "[1, 1, 1, 1] 1
1" <<END
import local/cohesion

data Person { name: Text, age: u8 }
type Color = red | green

fn level<Node: Key + Copy + Owned>(a: Node, b: Node) -> Int {
  cohesion.find_blocks([(a, b)]).levels[a]
}

fn count_blocks(links: [(Int, Int)]) -> Int { cohesion.find_blocks(links).blocks.size }

fn main() {
  ann = Person { name: "Ann", age: 30 }
  bo = Person { name: "Bo", age: 40 }
  levels = [level(1, 2), level(ann.name, bo.name), level(ann, bo), level(Color.red, :green)]
  Console.print("{levels.list()} {count_blocks([])}")

  report = cohesion.find_weak_spots(cohesion.index_links([(ann, bo)]), [ann, bo])
  Console.print("{report.connectivity}")
}
END
