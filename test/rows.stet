// Runs long rows of teams through the package. They can only be cut off one after another, and each
// call has ten seconds.

import random
import ./dense { blocks_of, check_teams, shuffled }
import ./large { Links, add_clique }
import ./weak_spots { check, from_to }

// Adds teams of five after the office's members, and returns them. Two members of each have a
// contact at the office, and the first of those is also linked to the team before.
fn add_row(edit links: Links, office_size: Int, count: Int) -> List<List<Int>> {
  teams = List.filled_by(count, i => from_to(office_size + 5 * i, office_size + 5 * i + 4))
  for i, team in teams {
    add_clique(edit links, team)
    links.extend([(team[0], 2 * i % office_size), (team[1], (2 * i + 1) % office_size)])
    if i > 0 { links.push((team[0], team[0] - 1)) }
  }

  teams
}

fn head_office() {
  office = from_to(0, 199)
  var links = Links()
  add_clique(edit links, office)
  teams = [office] + add_row(edit links, 200, 8000)

  name = "a head office"
  blocks = blocks_of(name, links)
  check_teams(name, blocks, 2, teams)
  separator = blocks[0].separator else []
  check(name, "the separator", separator == [199, 40195] or separator == [40195, 40196])
  check_teams(name, blocks_of("{name}, shuffled", shuffled(links)), 2, teams)

  protected = blocks_of("{name}, protected", links, [40196])
  check_teams(name, protected, 2, teams)
  check(name, "the protected separator", protected[0].separator == some([199, 40195]))
}

// Each newcomer is linked to five others. Those who have many links tend to get more.
fn social_network(size: Int) -> Links {
  var rng = random.new(8), links = Links()
  add_clique(edit links, from_to(0, 5))
  for node in 6..size {
    var contacts = Set<Int>()
    while contacts.size < 5 {
      (a, b) = links[rng.below(links.size)]
      contacts.add(if rng.below(2) == 0 { a } else { b })
    }

    for contact in contacts { links.push((contact, node)) }
  }

  links
}

fn social_office() {
  var links = social_network(20_000)
  teams = add_row(edit links, 20_000, 16_000)
  blocks = blocks_of("a social network as the office", links)
  found = blocks.map(block => (Int(block.connectivity), block.members.sorted()))
  check("a social network", "the office", found[1] == (5, from_to(0, 19_999)))
  check("a social network", "the teams", found[2..] == teams.map(team => (4, team)))
}

fn main() {
  head_office()
  social_office()
}
