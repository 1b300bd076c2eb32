#!/bin/sh
# Checks that a program's own claims can rest on those of find_blocks. It has to prove the package's
# insides again, by an importer's stricter rules. This is as much of slow/importer_blocks.sh as takes
# under a minute with an empty cache: its nodes are only Ints, and it doesn't claim `terminates`.
set -eu

package=$PWD
folder=$(mktemp -d)
trap 'rm -rf "$folder"' EXIT
cd "$folder"
stet new app tool empty > /dev/null
cd app

stet add "$package" local/cohesion

cat > src/main.stet <<'END'
import local/cohesion { Hierarchy }

fn pair(a: Int, b: Int) -> Hierarchy<Int> {
  claim never panics
  claim result.blocks.size > 0 and result.blocks[0].members.has(a)
  claim result.levels.has(a) and result.depths.has(a)
  claim every at in 1..result.blocks.size { result.blocks[at - 1].depth <= result.blocks[at].depth }
  claim every block in result.blocks {
    if block.separator is some(nodes) { nodes.size == block.connectivity }
  }

  claim every block in result.blocks {
    if block.parent is some(up) { block.connectivity > result.blocks[up].connectivity }
  }

  claim every i, inner in result.blocks {
    every j, outer in result.blocks {
      if i != j and every node in inner.members { outer.members.has(node) } {
        inner.connectivity > outer.connectivity and inner.parent is not none
      }
    }
  }

  claim every block in result.blocks { block.spares_if_it_can([(a, b)], [b]) }

  cohesion.find_blocks([(a, b)], protected: [b])
}

fn main() { Console.print("{pair(1, 2).levels[1]}") }
END

stet prove
stet release
test "$(out/main)" = "1"
