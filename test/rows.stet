// Runs long rows of teams through the package. They can only be cut off one after another, and each
// call has ten seconds.

import random
import ../tests/shapes { Links, add_clique, add_row, from_to, shuffled }
import ./support/harness { blocks_of, check, check_teams }

fn head_office() {
  office = from_to(0, 199)
  var links = Links()
  add_clique(edit links, office)
  teams = [office] + add_row(edit links, 200, 8000)

  name = "a head office"
  blocks = blocks_of(name, links)
  check_teams(name, blocks, 2, teams)
  separator = blocks[0].separator else []
  check(name, "the separator", separator == [199, 40195] or separator == [40195, 40196])
  check_teams(name, blocks_of("{name}, shuffled", shuffled(links)), 2, teams)

  protected = blocks_of("{name}, protected", links, [40196])
  check_teams(name, protected, 2, teams)
  check(name, "the protected separator", protected[0].separator == some([199, 40195]))
}

// Each newcomer is linked to five others. Those who have many links tend to get more.
fn social_network(size: Int) -> Links {
  var rng = random.new(8), links = Links()
  add_clique(edit links, from_to(0, 5))
  for node in 6..size {
    var contacts = Set<Int>()
    while contacts.size < 5 {
      (a, b) = links[rng.below(links.size)]
      contacts.add(if rng.below(2) == 0 { a } else { b })
    }

    for contact in contacts { links.push((contact, node)) }
  }

  links
}

fn social_office() {
  var links = social_network(20_000)
  teams = add_row(edit links, 20_000, 16_000)
  blocks = blocks_of("a social network as the office", links)
  found = blocks.map(block => (Int(block.connectivity), block.members.sorted()))
  check("a social network", "the office", found[1] == (5, from_to(0, 19_999)))
  check("a social network", "the teams", found[2..] == teams.map(team => (4, team)))
}

fn main() {
  head_office()
  social_office()
}
