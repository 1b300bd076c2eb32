// Finds the blocks of large networks with some members protected, checks them, and prints the
// times. An argument sets the rough size, in nodes, at which each `Shape` is tried.

import cohesion { Block }
import random
import ../tests/shapes { Links, Shape, from_to }
import ./support/harness { check, in_ten_seconds, is_split, size_argument, timed }

fn twin_teams() {
  links = shapes.twin_teams()
  blocks = cohesion.find_blocks(links, protected: from_to(1, 15) + from_to(46, 60)).blocks
  expected = Block { members: from_to(1, 60), connectivity: 30, separator: some(from_to(16, 45)) }
  check("twin teams", "the blocks", blocks == [expected])
}

fn guarded_ring() {
  links = from_to(1, 3000).map(i => (i, i % 3000 + 1))
  protected = from_to(1, 3000).filter(i => i != 1000 and i != 2000)
  separators =
    cohesion.find_blocks(links, protected: protected).blocks.map(block => block.separator)
  check("guarded ring", "the separator", separators == [some([1000, 2000])])
}

fn separate_rings() {
  links = shapes.separate_rings(20_000)
  blocks = cohesion.find_blocks(links, protected: List.filled_by(20_000, i => 4 * i + 2)).blocks
  check("separate rings", "the count", blocks.size == 20_001)
  for i, block in blocks[1..] {
    check("separate rings", "ring {i}", block.separator == some([4 * i + 1, 4 * i + 3]))
  }
}

// With everyone protected, each block that has a separator is searched to the end, and in vain.
fn compare(name: Str, links: Links) {
  (usual, usual_time) = timed(() => cohesion.find_blocks(links))
  everyone = usual.levels.keys()
  (in_vain, longest_time) = timed(() => cohesion.find_blocks(links, protected: everyone))
  check(name, "protecting everyone changed something", in_vain == usual)
  check(name, "it took too long", longest_time < usual_time * 10 + 5s)

  var rng = random.new(6), replaced = 0
  protected = Set.of(everyone.filter(_ => rng.below(2) == 0))
  (found, time) = timed(() => cohesion.find_blocks(links, protected: protected.keys()))
  check(
    name,
    "the levels and depths",
    found.levels == usual.levels and found.depths == usual.depths,
  )
  check(name, "the count", found.blocks.size == usual.blocks.size)
  for at, block in found.blocks {
    before = usual.blocks[at]
    check(name, "block {at}", Block { ..copy block, separator: before.separator } == before)
    if block.separator == before.separator { continue }

    separator = block.separator else []
    is_safe =
      separator.size == block.connectivity and not separator.any(node => protected.has(node))
    check(name, "{separator}", is_safe and is_split(links, block.members, separator))
    replaced += 1
  }

  Console.print(
    "{name}: {everyone.size} nodes, {usual_time.ms()} ms with none protected, {time.ms()} ms with half ({replaced} replaced), {longest_time.ms()} ms with all"
  )
}

fn main() {
  size = size_argument(10_000)
  in_ten_seconds("twin teams", twin_teams)
  in_ten_seconds("guarded ring", guarded_ring)
  in_ten_seconds("separate rings", separate_rings)
  for shape in Shape.all { compare(shape.name, shape.links(size)) }
}
