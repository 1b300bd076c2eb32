// Networks of known shapes, for the tests here and in src/, and for the programs in test/ and
// slow/. Those that are random are the same each time. samples.tests draws others from a test's
// seed.

import random

pub type Links = List<(Int, Int)>

pub fn from_to(first: Int, last: Int) -> List<Int> {
  List.filled_by(last - first + 1, i => first + i)
}

pub fn shuffled(take links: Links) -> Links {
  var rng = random.new(7)
  rng.shuffle(edit links)
  links
}

// Links each node to the next one.
pub fn path(nodes: [Int]) -> Links {
  List.filled_by(nodes.size - 1, i => (nodes[i], nodes[i + 1]))
}

// Links all of these nodes to each other.
pub fn add_clique(edit links: Links, nodes: [Int]) {
  for i, b in nodes {
    for a in nodes[..i] { links.push((a, b)) }
  }
}

pub fn clique(nodes: [Int]) -> Links {
  var links = Links()
  add_clique(edit links, nodes)
  links
}

// A ring in which each node is linked to the next `reach` nodes. Its connectivity is twice that.
pub fn ring(size: Int, reach: Int) -> Links {
  List.filled_by(size * reach, i => (i / reach, (i / reach + i % reach + 1) % size))
}

pub fn grid(side: Int) -> Links {
  var links = Links()
  for node in 0..side * side {
    if node % side > 0 { links.push((node - 1, node)) }
    if node >= side { links.push((node - side, node)) }
  }

  links
}

pub fn tree(size: Int) -> Links {
  var rng = random.new(1)
  List.filled_by(size - 1, i => (i + 1, rng.below(i + 1)))
}

// Cliques of six, each of which shares two members with the next.
pub fn chain(count: Int) -> Links {
  var links = Links()
  for i in 0..count { add_clique(edit links, List.filled_by(6, j => 4 * i + j)) }
  links
}

// Cliques of four that all share node 0.
pub fn windmill(count: Int) -> Links {
  var links = Links()
  for i in 0..count { add_clique(edit links, [0, 3 * i + 1, 3 * i + 2, 3 * i + 3]) }
  links
}

// Cliques of six in a ring, each with one more link to the clique that's paired with it at random.
// Any of them can be cut off by three nodes, but no one separator makes much headway.
pub fn villages(count: Int) -> Links {
  var rng = random.new(2), links = Links(), pairs = List.filled_by(count, i => i)
  rng.shuffle(edit pairs)
  for i in 0..count {
    add_clique(edit links, List.filled_by(6, j => 6 * i + j))
    links.push((6 * i, 6 * ((i + 1) % count) + 1))
    if i % 2 == 1 { links.push((6 * pairs[i - 1] + 2, 6 * pairs[i] + 2)) }
  }

  links
}

// Cliques of five in a row, each with a link to the next two. They come off one at a time.
pub fn braid(count: Int) -> Links {
  var links = Links()
  for i in 0..count {
    add_clique(edit links, List.filled_by(5, j => 5 * i + j))
    if i >= 1 { links.push((5 * i, 5 * (i - 1) + 1)) }
    if i >= 2 { links.push((5 * i + 2, 5 * (i - 2) + 3)) }
  }

  links
}

pub fn scattered(size: Int, count: Int) -> Links {
  var rng = random.new(3)
  List.filled_by(count, _ => (rng.below(size), rng.below(size)))
}

// Teams of two to six, as of a paper's authors. Those who are in many teams tend to join more.
pub fn teams(count: Int) -> Links {
  var rng = random.new(4), links = Links(), seats: List<Int> = [0]
  for _ in 0..count {
    team = List.filled_by(rng.between(2, 6), i => {
      if rng.below(3) == 0 { seats.size + i } else { seats[rng.below(seats.size)] }
    })

    add_clique(edit links, team)
    seats.extend(team)
  }

  links
}

// Random points in a square, linked when they're near each other, so that each has about 13 links.
// With 100,000 points in a unit square, near is within 0.0065.
pub fn nearby(size: Int) -> Links {
  reach = 6_500
  side = (10_000_000 * size).isqrt()
  var rng = random.new(5), links = Links(), cells = Map<(Int, Int), List<Int>>()
  points = List.filled_by(size, _ => (rng.below(side), rng.below(side)))
  for node, (x, y) in points {
    for cell in 0..9 {
      others = cells.get((x / reach + cell / 3 - 1, y / reach + cell % 3 - 1)) else continue
      for other in others {
        (other_x, other_y) = points[other]
        if (x - other_x).pow(2) + (y - other_y).pow(2) <= reach.pow(2) { links.push((other, node)) }
      }
    }

    cells.get_or_insert((x / reach, y / reach), []).push(node)
  }

  links
}

// Two teams of 30, which are 1 to 30 and 31 to 60. Each member is linked to one in the other team.
pub fn twin_teams() -> Links {
  clique(from_to(1, 30)) + clique(from_to(31, 60)) + from_to(1, 30).map(i => (i, i + 30))
}

// Rings of four with no links between them. The first is 1 to 4.
pub fn separate_rings(count: Int) -> Links {
  List.filled_by(4 * count, i => (i + 1, i - i % 4 + (i + 1) % 4 + 1))
}

// Adds teams of five after the office's members, and returns them. Two members of each have a
// contact at the office, and the first of those is also linked to the team before.
pub fn add_row(edit links: Links, office_size: Int, count: Int) -> List<List<Int>> {
  teams = List.filled_by(count, i => from_to(office_size + 5 * i, office_size + 5 * i + 4))
  for i, team in teams {
    add_clique(edit links, team)
    links.extend([(team[0], 2 * i % office_size), (team[1], (2 * i + 1) % office_size)])
    if i > 0 { links.push((team[0], team[0] - 1)) }
  }

  teams
}

// The kinds of network that are tried at a size that the tester chooses.
pub type Shape =
  | ring
  | thick_ring
  | grid
  | tree
  | chain
  | windmill
  | braid
  | villages
  | sparse
  | dense
  | teams
  | nearby

// `size` is roughly how many nodes there are. The two costliest shapes get fewer: `nearby` has half
// as many, and `dense` has that many links.
pub fn Shape.links(self, size: Int) -> Links {
  match self {
    :ring => ring(size, 1)
    :thick_ring => ring(size, 5)
    :grid => grid(size.isqrt())
    :tree => tree(size)
    :chain => chain(size / 4)
    :windmill => windmill(size / 3)
    :braid => braid(size / 5)
    :villages => villages(size / 12 * 2)
    :sparse => scattered(size, 5 * size)
    :dense => scattered(2 * size.isqrt(), size)
    :teams => teams(size)
    :nearby => nearby(size / 2)
  }
}
