#!/bin/sh
# Adds the package to a new program, as a user would, and checks that the program can be released.
# The package's own proofs don't show that. Between them, the program's claims rest on each claim of
# find_blocks, so it has to prove the package's insides again, by an importer's stricter rules.
#
# That takes over a minute with an empty cache, so the gate doesn't run it. Run it from the package's
# folder after changing a proof.
. test/support/importing.sh

check_importer "[1, 1, 1, 1] 1" <<END
import local/cohesion { Hierarchy }

data Person { name: Text, age: u8 }
type Color = red | green

fn count_blocks(links: [(Int, Int)]) -> Int {
  claim result > 0

  cohesion.find_blocks(links).blocks.size
}

fn pair<Node: Key + Copy + Owned>(a: Node, b: Node) -> Hierarchy<Node> {
  claim terminates
$pair_body
}

fn level<Node: Key + Copy + Owned>(a: Node, b: Node) -> Int { pair(a, b).levels[a] }

fn main() {
  ann = Person { name: "Ann", age: 30 }
  bo = Person { name: "Bo", age: 40 }
  levels = [level(1, 2), level(ann.name, bo.name), level(ann, bo), level(Color.red, :green)]
  Console.print("{levels.list()} {count_blocks([])}")
}
END
