#!/bin/sh
# As importer_blocks.sh, but this program's claims rest on those of find_weak_spots.
set -eu

package=$PWD
folder=$(mktemp -d)
trap 'rm -rf "$folder"' EXIT
cd "$folder"
stet new app tool empty > /dev/null
cd app

stet add "$package" local/cohesion

cat > src/main.stet <<'END'
import local/cohesion { WeakSpotReport }

data Person { name: Text, age: u8 }

fn chain<Node: Key + Copy + Owned>(a: Node, b: Node, c: Node) -> WeakSpotReport<Node> {
  claim never panics
  claim terminates
  claim result.weak_spots.size <= 5 and (result.is_complete or result.weak_spots.size == 5)
  claim result.key_members.all_distinct(member => member)
  claim every spot in result.weak_spots {
    spot.separator.size == result.connectivity and spot.cut_off.size > 0
  }

  claim every at in 1..result.weak_spots.size {
    result.weak_spots[at - 1].cut_off_count >= result.weak_spots[at].cut_off_count
  }

  cohesion.find_weak_spots(cohesion.index_links([(a, b), (b, c)]), [a, b, c], limit: 5)
}

fn main() {
  ann = Person { name: "Ann", age: 30 }
  bo = Person { name: "Bo", age: 40 }
  cy = Person { name: "Cy", age: 50 }
  numbers = chain(1, 2, 3).key_members
  names = chain(ann.name, bo.name, cy.name).key_members
  ages = chain(ann, bo, cy).key_members.map(person => Int(person.age))
  Console.print("{numbers} {names.join(" ")} {ages}")
}
END

stet prove
stet release
test "$(out/main)" = "[2] Bo [40]"
