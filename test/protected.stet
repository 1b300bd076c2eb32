// Finds the blocks of large networks with some members protected, checks them, and prints the
// times. An argument sets the rough size of those whose size the ticket didn't give.

import cohesion { Block, Hierarchy }
import random
import ../tests/shapes {
  Links, braid, chain, from_to, grid, nearby, ring, scattered, teams, tree, villages, windmill,
}
import ./large { is_split }
import ./weak_spots { check, within_ten_seconds }

fn twin_teams() {
  links = shapes.twin_teams()
  blocks = cohesion.find_blocks(links, protected: from_to(1, 15) + from_to(46, 60)).blocks
  expected = Block { members: from_to(1, 60), connectivity: 30, separator: some(from_to(16, 45)) }
  check("twin teams", "the blocks", blocks == [expected])
}

fn guarded_ring() {
  links = from_to(1, 3000).map(i => (i, i % 3000 + 1))
  protected = from_to(1, 3000).filter(i => i != 1000 and i != 2000)
  separators =
    cohesion.find_blocks(links, protected: protected).blocks.map(block => block.separator)
  check("guarded ring", "the separator", separators == [some([1000, 2000])])
}

fn separate_rings() {
  links = shapes.separate_rings(20_000)
  blocks = cohesion.find_blocks(links, protected: List.filled_by(20_000, i => 4 * i + 2)).blocks
  check("separate rings", "the count", blocks.size == 20_001)
  for i, block in blocks[1..] {
    check("separate rings", "ring {i}", block.separator == some([4 * i + 1, 4 * i + 3]))
  }
}

fn timed(links: Links, protected: [Int]) -> (Hierarchy<Int>, Duration) {
  start = Clock.monotonic()
  found = cohesion.find_blocks(links, protected: protected)
  (found, Clock.monotonic() - start)
}

// With everyone protected, each block that has a separator is searched to the end, and in vain.
fn compare(name: Str, links: Links) {
  (usual, usual_time) = timed(links, [])
  everyone = usual.levels.keys()
  (in_vain, longest_time) = timed(links, everyone)
  check(name, "protecting everyone changed something", in_vain == usual)
  check(name, "it took too long", longest_time < usual_time * 10 + 5s)

  var rng = random.new(6), replaced = 0
  protected = Set.of(everyone.filter(_ => rng.below(2) == 0))
  (found, time) = timed(links, protected.keys())
  check(
    name,
    "the levels and depths",
    found.levels == usual.levels and found.depths == usual.depths,
  )
  check(name, "the count", found.blocks.size == usual.blocks.size)
  for at, block in found.blocks {
    before = usual.blocks[at]
    check(name, "block {at}", Block { ..copy block, separator: before.separator } == before)
    if block.separator == before.separator { continue }

    separator = block.separator else []
    is_safe =
      separator.size == block.connectivity and not separator.any(node => protected.has(node))
    check(name, "{separator}", is_safe and is_split(links, block.members, separator))
    replaced += 1
  }

  Console.print(
    "{name}: {everyone.size} nodes, {usual_time.ms()} ms with none protected, {time.ms()} ms with half ({replaced} replaced), {longest_time.ms()} ms with all"
  )
}

fn main() {
  size = match Env.args() {
    [] => 10_000
    [arg] => arg.to_int() else panic("the size should be a number")
    else => panic("there should be at most one argument")
  }

  within_ten_seconds("twin teams", twin_teams)
  within_ten_seconds("guarded ring", guarded_ring)
  within_ten_seconds("separate rings", separate_rings)

  compare("ring", ring(size, 1))
  compare("thick ring", ring(size, 5))
  compare("grid", grid(size.isqrt()))
  compare("tree", tree(size))
  compare("chain", chain(size / 4))
  compare("windmill", windmill(size / 3))
  compare("braid", braid(size / 5))
  compare("villages", villages(size / 12 * 2))
  compare("sparse", scattered(size, 5 * size))
  compare("dense", scattered(2 * size.isqrt(), size))
  compare("teams", teams(size))
  compare("nearby", nearby(size / 2))
}
