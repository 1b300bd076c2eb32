#!/bin/sh
# Checks that a program's own claims can rest on those of find_blocks. It has to prove the package's
# insides again, by an importer's stricter rules. This is as much of slow/importer_blocks.sh as takes
# under a minute with an empty cache: its nodes are only Ints, and it doesn't claim `terminates`.
. test/support/importing.sh

check_importer "1" <<END
import local/cohesion { Hierarchy }

fn pair(a: Int, b: Int) -> Hierarchy<Int> {
$pair_body
}

fn main() { Console.print("{pair(1, 2).levels[1]}") }
END
