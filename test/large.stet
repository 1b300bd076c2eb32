// Runs large networks of many shapes through the package, checks what's known about their blocks,
// and prints the times. An argument sets their rough size, in nodes.

import cohesion { Hierarchy }
import graph
import ../tests/shapes {
  Links, braid, chain, grid, nearby, ring, scattered, teams, tree, villages, windmill,
}

data WrongAnswer { network: Text, what: Text }

// Times the package, and then checks each separator by a search that shares no code with it.
fn timed(name: Str, links: Links) -> Hierarchy<Int> {
  start = Clock.monotonic()
  found = cohesion.find_blocks(links)
  time = Clock.monotonic() - start
  Console.print(
    "{name}: {found.levels.size} nodes, {links.size} links, {found.blocks.size} blocks, {time.ms()} ms"
  )

  for block in found.blocks {
    separator = block.separator else continue
    if separator.size != block.connectivity or not is_split(links, block.members, separator) {
      fail WrongAnswer { network: name, what: "{separator} isn't a separator" }
    }
  }

  found
}

pub fn is_split(links: Links, members: [Int], separator: [Int]) -> Bool {
  left = Set.of(members).difference(Set.of(separator))
  var sets = graph.UnionFind.new()
  for (a, b) in links {
    if left.has(a) and left.has(b) { _ = sets.union(a, b) }
  }

  Set.of(left.map(node => sets.find(node))).size > 1
}

// `expected` has each connectivity that should occur, with how many blocks should have it.
fn check(name: Str, links: Links, expected: [(Int, Int)]) {
  var counts = Map<Int, Int>()
  for block in timed(name, links).blocks { counts.increment(block.connectivity) }
  if counts != Map.of_pairs(copy expected) { fail WrongAnswer { network: name, what: "{counts}" } }
}

fn main() {
  size = match Env.args() {
    [] => 30_000
    [arg] => arg.to_int() else panic("the size should be a number")
    else => panic("there should be at most one argument")
  }

  check("ring", ring(size, 1), [(2, 1)])
  check("thick ring", ring(size, 5), [(10, 1)])
  check("grid", grid(size.isqrt()), [(2, 1)])
  check("tree", tree(size), [(1, 1)])
  check("chain", chain(size / 4), [(2, 1), (5, size / 4)])
  check("windmill", windmill(size / 3), [(1, 1), (3, size / 3)])
  check("braid", braid(size / 5), [(2, 1), (4, size / 5)])

  village_count = size / 12 * 2
  cliques =
    timed("villages", villages(village_count)).blocks.count(block => block.connectivity == 5)
  if cliques != village_count {
    fail WrongAnswer { network: "villages", what: "{cliques} cliques" }
  }

  _ = timed("sparse", scattered(size, 5 * size))
  _ = timed("dense", scattered(2 * size.isqrt(), size))
  _ = timed("teams", teams(size))
  _ = timed("nearby", nearby(size / 2))
}
