#!/bin/sh
# As importer_blocks.sh, but this is the quick part of slow/importer_weak_spots.sh.
. test/support/importing.sh

check_importer "[2]" <<END
import local/cohesion { WeakSpotReport }

fn chain(a: Int, b: Int, c: Int) -> WeakSpotReport<Int> {
$chain_body
}

fn main() { Console.print("{chain(1, 2, 3).key_members}") }
END
