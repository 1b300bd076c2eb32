// Runs groups of a few large teams through the package. They have millions of links but hang on a
// few, and each call has ten seconds.

import cohesion { WeakSpot, WeakSpotReport }
import random
import ../tests/shapes { Links, add_clique, from_to, shuffled }
import ./support/harness { blocks_of, check, check_teams, in_ten_seconds }

fn weak_spots_of(
  name: Str,
  links: Links,
  group: [Int],
  limit: Size = 10_000,
) -> WeakSpotReport<Int> {
  in_ten_seconds("weak spots of {name}", () => {
    cohesion.find_weak_spots(cohesion.index_links(links), group, limit)
  })
}

fn ring_of_teams() {
  teams = List.filled_by(5, i => from_to(1000 * i, 1000 * i + 999))
  var links = Links()
  for i, team in teams {
    add_clique(edit links, team)
    z = teams[(i + 1) % 5][999]
    links.extend([(team[0], z), (team[1], z - 1)])
  }

  check_teams("five teams", blocks_of("five teams", links), 4, teams)
  check_teams("five teams", blocks_of("five teams, shuffled", shuffled(links)), 4, teams)

  key_members = teams.flat_map(team => team[..2] + team[998..])
  report = weak_spots_of("five teams", links, from_to(0, 4999))
  check("five teams", "the connectivity", report.connectivity == 4)
  check("five teams", "the list", report.weak_spots.size == 160 and report.is_complete)
  check("five teams", "the key members", report.key_members == key_members)
  worst = report.weak_spots[0]
  check("five teams", "the worst", worst.separator == [0, 1, 3998, 3999])
  check("five teams", "who is cut off", worst.cut_off == [from_to(1000, 2999)])

  unlisted = weak_spots_of("five teams, with a limit of 0", links, from_to(0, 4999), limit: 0)
  expected = WeakSpotReport { connectivity: 4, key_members, is_complete: false }
  check("five teams", "a limit of 0", unlisted == expected)

  exposed: List<Int> = [0, 1, 2000, 2001]
  protected = from_to(0, 4999).filter(member => not exposed.has(member))
  blocks = blocks_of("five teams, protected", links, protected)
  check_teams("five teams", blocks, 4, teams)
  check("five teams", "the separator", (blocks[0].separator else []).sorted() == exposed)
}

fn two_teams() {
  teams = List.filled_by(2, i => from_to(2000 * i, 2000 * i + 1999))
  var links = Links()
  for team in teams { add_clique(edit links, team) }
  links.extend([(0, 3999), (1, 3998), (2, 3997)])
  check_teams("two teams", blocks_of("two teams", links), 3, teams)

  report = weak_spots_of("two teams", links, from_to(0, 3999))
  spots = report.weak_spots.map(spot => (spot.separator, spot.cut_off_count))
  check("two teams", "the list", spots.size == 8 and report.is_complete)
  check("two teams", "the key members", report.key_members == [0, 1, 2, 3997, 3998, 3999])
  check("two teams", "the worst", spots[0] == ([0, 1, 3997], 1998))
  check("two teams", "the mildest", spots[6..] == [([0, 1, 2], 1997), ([3997, 3998, 3999], 1997)])
}

fn teams_that_share_five() {
  name = "three teams"
  common = from_to(1, 5)
  others = List.filled_by(3, i => from_to(600 * i + 6, 600 * i + 605))
  teams = others.map(members => common + members)
  var links = Links()
  for team in teams { add_clique(edit links, team) }

  blocks = blocks_of(name, links)
  check_teams(name, blocks, 5, teams)
  check(name, "the whole network", blocks[0].members == from_to(1, 1805))
  check(name, "the separator", blocks[0].separator == some(common))

  // The sides are all as large, so the one that the group mentions first stays.
  rising = weak_spots_of(name, links, from_to(1, 1805))
  spot = WeakSpot { separator: common, cut_off: others[1..], cut_off_count: 1200 }
  check(name, "the list", rising.weak_spots == [spot] and rising.is_complete)

  falling = weak_spots_of("{name}, listed backward", links, from_to(1, 1805).reversed())
  cut_off: List<List<Int>> = [others[1].reversed(), others[0].reversed()]
  turned = WeakSpot { separator: common.reversed(), cut_off, cut_off_count: 1200 }
  check(name, "the list, backward", falling.weak_spots == [turned] and falling.is_complete)
}

// Links each two members, or a random half of those pairs, or each even member to each odd one.
fn add_dense_team(edit links: Links, team: [Int], edit rng: random.Rng) {
  var pairs = Links()
  add_clique(edit pairs, team)
  links.append(match rng.below(3) {
    0 => pairs
    1 => pairs.filter(_ => rng.below(2) == 0)
    else => pairs.filter(((a, b)) => a % 2 != b % 2)
  })
}

// Draws a row of large teams, with a smaller one at its end. Each is joined to the next by separate
// links: either a few, or so many that finding them says little about the connectivity.
fn any_dense_group(seed: Int) {
  var rng = random.new(seed), links = Links(), size = 0, key_members = List<Int>(), weak_joints = 0
  few = rng.between(1, 8)
  large_teams = rng.between(2, 5)
  for i in 0..large_teams {
    team = List.filled_by(rng.between(3000, 5000) / large_teams, j => size + j)
    add_dense_team(edit links, team, edit rng)
    size += team.size

    is_weak = i == large_teams - 1 or rng.below(3) == 0
    links.extend(List.filled_by(if is_weak { few } else { 250 }, j => (size - 1 - j, size + j)))
    if is_weak {
      key_members.extend(from_to(size - few, size + few - 1))
      weak_joints += 1
    }
  }

  last = size + rng.between(200, 600)
  add_clique(edit links, from_to(size, last))
  name = "dense group {seed}"
  report = weak_spots_of(name, shuffled(links), from_to(0, last))
  check(name, "the connectivity", report.connectivity == few)
  check(name, "the key members", report.key_members == key_members)

  // A weak spot has one end of each link in a weak joint.
  check(name, "the list", report.weak_spots.size == weak_joints << few and report.is_complete)
}

fn main() {
  ring_of_teams()
  two_teams()
  teams_that_share_five()
  for seed in 0..10 { any_dense_group(seed) }
}
