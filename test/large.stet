// Runs large networks of many shapes through the package, checks what's known about their blocks,
// and prints the times. An argument sets their rough size, in nodes.

import cohesion { Hierarchy }
import graph
import random

pub type Links = List<(Int, Int)>

// Each node is linked to the next `reach` nodes.
pub fn ring(size: Int, reach: Int) -> Links {
  List.filled_by(size * reach, i => (i / reach, (i / reach + i % reach + 1) % size))
}

pub fn grid(side: Int) -> Links {
  var links = Links()
  for node in 0..side * side {
    if node % side > 0 { links.push((node - 1, node)) }
    if node >= side { links.push((node - side, node)) }
  }

  links
}

pub fn tree(size: Int) -> Links {
  var rng = random.new(1)
  List.filled_by(size - 1, i => (i + 1, rng.below(i + 1)))
}

pub fn add_clique(edit links: Links, nodes: [Int]) {
  for i, b in nodes {
    for a in nodes[..i] { links.push((a, b)) }
  }
}

// Cliques of six, each of which shares two members with the next.
pub fn chain(count: Int) -> Links {
  var links = Links()
  for i in 0..count { add_clique(edit links, List.filled_by(6, j => 4 * i + j)) }
  links
}

// Cliques of four that all share node 0.
pub fn windmill(count: Int) -> Links {
  var links = Links()
  for i in 0..count { add_clique(edit links, [0, 3 * i + 1, 3 * i + 2, 3 * i + 3]) }
  links
}

// Cliques of six in a ring, each with one more link to the clique that's paired with it at random.
// Any of them can be cut off by three nodes, but no one separator makes much headway.
pub fn villages(count: Int) -> Links {
  var rng = random.new(2), links = Links(), pairs = List.filled_by(count, i => i)
  rng.shuffle(edit pairs)
  for i in 0..count {
    add_clique(edit links, List.filled_by(6, j => 6 * i + j))
    links.push((6 * i, 6 * ((i + 1) % count) + 1))
    if i % 2 == 1 { links.push((6 * pairs[i - 1] + 2, 6 * pairs[i] + 2)) }
  }

  links
}

// Cliques of five in a row, each with a link to the next two. They come off one at a time.
pub fn braid(count: Int) -> Links {
  var links = Links()
  for i in 0..count {
    add_clique(edit links, List.filled_by(5, j => 5 * i + j))
    if i >= 1 { links.push((5 * i, 5 * (i - 1) + 1)) }
    if i >= 2 { links.push((5 * i + 2, 5 * (i - 2) + 3)) }
  }

  links
}

pub fn scattered(size: Int, count: Int) -> Links {
  var rng = random.new(3)
  List.filled_by(count, _ => (rng.below(size), rng.below(size)))
}

// Teams of two to six, as of a paper's authors. Those who are in many teams tend to join more.
pub fn teams(count: Int) -> Links {
  var rng = random.new(4), links = Links(), seats: List<Int> = [0]
  for _ in 0..count {
    team = List.filled_by(rng.between(2, 6), i => {
      if rng.below(3) == 0 { seats.size + i } else { seats[rng.below(seats.size)] }
    })

    add_clique(edit links, team)
    seats.extend(team)
  }

  links
}

// Random points in a square, linked when they're near each other, so that each has about 13 links.
// With 100,000 points in a unit square, near is within 0.0065.
pub fn nearby(size: Int) -> Links {
  reach = 6_500
  side = (10_000_000 * size).isqrt()
  var rng = random.new(5), links = Links(), cells = Map<(Int, Int), List<Int>>()
  points = List.filled_by(size, _ => (rng.below(side), rng.below(side)))
  for node, (x, y) in points {
    for cell in 0..9 {
      others = cells.get((x / reach + cell / 3 - 1, y / reach + cell % 3 - 1)) else continue
      for other in others {
        (other_x, other_y) = points[other]
        if (x - other_x).pow(2) + (y - other_y).pow(2) <= reach.pow(2) { links.push((other, node)) }
      }
    }

    cells.get_or_insert((x / reach, y / reach), []).push(node)
  }

  links
}

data WrongAnswer { network: Text, what: Text }

// Times the package, and then checks each separator by a search that shares no code with it.
fn timed(name: Str, links: Links) -> Hierarchy<Int> {
  start = Clock.monotonic()
  found = cohesion.find_blocks(links)
  time = Clock.monotonic() - start
  Console.print(
    "{name}: {found.levels.size} nodes, {links.size} links, {found.blocks.size} blocks, {time.ms()} ms"
  )

  for block in found.blocks {
    separator = block.separator else continue
    if separator.size != block.connectivity or not is_split(links, block.members, separator) {
      fail WrongAnswer { network: name, what: "{separator} isn't a separator" }
    }
  }

  found
}

pub fn is_split(links: Links, members: [Int], separator: [Int]) -> Bool {
  left = Set.of(members).difference(Set.of(separator))
  var sets = graph.UnionFind.new()
  for (a, b) in links {
    if left.has(a) and left.has(b) { _ = sets.union(a, b) }
  }

  Set.of(left.map(node => sets.find(node))).size > 1
}

// `expected` has each connectivity that should occur, with how many blocks should have it.
fn check(name: Str, links: Links, expected: [(Int, Int)]) {
  var counts = Map<Int, Int>()
  for block in timed(name, links).blocks { counts.increment(block.connectivity) }
  if counts != Map.of_pairs(copy expected) { fail WrongAnswer { network: name, what: "{counts}" } }
}

fn main() {
  size = match Env.args() {
    [] => 30_000
    [arg] => arg.to_int() else panic("the size should be a number")
    else => panic("there should be at most one argument")
  }

  check("ring", ring(size, 1), [(2, 1)])
  check("thick ring", ring(size, 5), [(10, 1)])
  check("grid", grid(size.isqrt()), [(2, 1)])
  check("tree", tree(size), [(1, 1)])
  check("chain", chain(size / 4), [(2, 1), (5, size / 4)])
  check("windmill", windmill(size / 3), [(1, 1), (3, size / 3)])
  check("braid", braid(size / 5), [(2, 1), (4, size / 5)])

  village_count = size / 12 * 2
  cliques =
    timed("villages", villages(village_count)).blocks.count(block => block.connectivity == 5)
  if cliques != village_count {
    fail WrongAnswer { network: "villages", what: "{cliques} cliques" }
  }

  _ = timed("sparse", scattered(size, 5 * size))
  _ = timed("dense", scattered(2 * size.isqrt(), size))
  _ = timed("teams", teams(size))
  _ = timed("nearby", nearby(size / 2))
}
