#!/bin/sh
# Adds the package to a new program, as a user would, and checks that the program can be proved and
# run. The package's own proofs don't show that. For instance, a `proved require` on any `pub`
# function makes each user prove the package's insides again, and that fails.
set -eu

package=$PWD
folder=$(mktemp -d)
trap 'rm -rf "$folder"' EXIT
cd "$folder"
stet new app tool empty > /dev/null
cd app

stet add "$package" local/cohesion | tee ../added
if grep -q 'panic' ../added; then
  echo "users shouldn't be told of anything that could panic" >&2
  exit 1
fi

cat > src/main.stet <<'END'
import local/cohesion

data Person { name: Text, age: u8 }
type Color = red | green

fn level<Node: Key + Copy + Owned>(a: Node, b: Node) -> Int {
  cohesion.find_blocks([(a, b)]).levels[a]
}

fn main() {
  ann = Person { name: "Ann", age: 30 }
  bo = Person { name: "Bo", age: 40 }
  levels = [level(1, 2), level(ann.name, bo.name), level(ann, bo), level(Color.red, :green)]
  Console.print("{levels.list()}")
}
END

stet prove
test "$(stet run src/main.stet)" = "[1, 1, 1, 1]"
