#!/bin/sh
# Adds the package to a new program, as a user would, and checks that the program can be released.
# The package's own proofs don't show that. Between them, the program's claims rest on each claim of
# find_blocks, so it has to prove the package's insides again, by an importer's stricter rules.
#
# That takes over a minute with an empty cache, so the gate doesn't run it. Run it from the package's
# folder after changing a proof.
set -eu

package=$PWD
folder=$(mktemp -d)
trap 'rm -rf "$folder"' EXIT
cd "$folder"
stet new app tool empty > /dev/null
cd app

stet add "$package" local/cohesion

cat > src/main.stet <<'END'
import local/cohesion { Hierarchy }

data Person { name: Text, age: u8 }
type Color = red | green

fn count_blocks(links: [(Int, Int)]) -> Int {
  claim result > 0

  cohesion.find_blocks(links).blocks.size
}

fn pair<Node: Key + Copy + Owned>(a: Node, b: Node) -> Hierarchy<Node> {
  claim never panics
  claim terminates
  claim result.blocks.size > 0 and result.blocks[0].members.has(a)
  claim result.levels.has(a) and result.depths.has(a)
  claim every at in 1..result.blocks.size { result.blocks[at - 1].depth <= result.blocks[at].depth }
  claim every block in result.blocks {
    if block.separator is some(nodes) { nodes.size == block.connectivity }
  }

  claim every block in result.blocks {
    if block.parent is some(up) { block.connectivity > result.blocks[up].connectivity }
  }

  claim every i, inner in result.blocks {
    every j, outer in result.blocks {
      if i != j and every node in inner.members { outer.members.has(node) } {
        inner.connectivity > outer.connectivity and inner.parent is not none
      }
    }
  }

  claim every block in result.blocks { block.spares_if_it_can([(a, b)], [b]) }

  cohesion.find_blocks([(a, b)], protected: [b])
}

fn level<Node: Key + Copy + Owned>(a: Node, b: Node) -> Int { pair(a, b).levels[a] }

fn main() {
  ann = Person { name: "Ann", age: 30 }
  bo = Person { name: "Bo", age: 40 }
  levels = [level(1, 2), level(ann.name, bo.name), level(ann, bo), level(Color.red, :green)]
  Console.print("{levels.list()} {count_blocks([])}")
}
END

stet prove
stet release
test "$(out/main)" = "[1, 1, 1, 1] 1"
