#!/bin/sh
# As importer_blocks.sh, but this program's claims rest on those of find_weak_spots.
. test/support/importing.sh

check_importer "[2] Bo [40]" <<END
import local/cohesion { WeakSpotReport }

data Person { name: Text, age: u8 }

fn chain<Node: Key + Copy + Owned>(a: Node, b: Node, c: Node) -> WeakSpotReport<Node> {
  claim terminates
$chain_body
}

fn main() {
  ann = Person { name: "Ann", age: 30 }
  bo = Person { name: "Bo", age: 40 }
  cy = Person { name: "Cy", age: 50 }
  numbers = chain(1, 2, 3).key_members
  names = chain(ann.name, bo.name, cy.name).key_members
  ages = chain(ann, bo, cy).key_members.map(person => Int(person.age))
  Console.print("{numbers} {names.join(" ")} {ages}")
}
END
