#!/bin/sh
# As importer_blocks.sh, but this is the quick part of slow/importer_weak_spots.sh.
set -eu

package=$PWD
folder=$(mktemp -d)
trap 'rm -rf "$folder"' EXIT
cd "$folder"
stet new app tool empty > /dev/null
cd app

stet add "$package" local/cohesion

cat > src/main.stet <<'END'
import local/cohesion { WeakSpotReport }

fn chain(a: Int, b: Int, c: Int) -> WeakSpotReport<Int> {
  claim never panics
  claim result.weak_spots.size <= 5 and (result.is_complete or result.weak_spots.size == 5)
  claim result.key_members.all_distinct(member => member)
  claim every spot in result.weak_spots {
    spot.separator.size == result.connectivity and spot.cut_off.size > 0
  }

  claim every at in 1..result.weak_spots.size {
    result.weak_spots[at - 1].cut_off_count >= result.weak_spots[at].cut_off_count
  }

  cohesion.find_weak_spots(cohesion.index_links([(a, b), (b, c)]), [a, b, c], limit: 5)
}

fn main() { Console.print("{chain(1, 2, 3).key_members}") }
END

stet prove
stet release
test "$(out/main)" = "[2]"
