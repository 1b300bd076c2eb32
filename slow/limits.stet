// Measures the costs that README.md warns of, one in each run, so that the memory can be measured
// from outside. Build it with `stet build`, and give it one of these:
//
//     teams COUNT SIZE PERCENT    The blocks of teams that have had some of their links moved.
//     numbers LIMIT               The weak spots of a path of 30,000 Ints.
//     names LIMIT                 The same, with an e-mail address for each member.

import cohesion
import random
import ../test/support/harness { timed }
import ../tests/shapes { Links, add_clique, from_to }

fn time_teams(count: Int, size: Int, percent: Int) {
  var rng = random.new(1), links = Links()
  for i in 0..count {
    add_clique(edit links, from_to(size * i, size * i + size - 1))
  }

  for edit link in links {
    if rng.below(100) < percent { link.1 = rng.below(count * size) }
  }

  (blocks, time) = timed(() => cohesion.find_blocks(links).blocks)
  Console.print("{count * size} nodes, {links.size} links, {blocks.size} blocks, {time.ms()} ms")
}

fn time_path<Node: Key + Copy + Owned>(members: [Node], limit: Size) {
  links = List.filled_by(members.size - 1, i => (members[i], members[i + 1]))
  (report, time) =
    timed(() => cohesion.find_weak_spots(cohesion.index_links(links), members, limit))
  Console.print("{report.weak_spots.size} weak spots, {time.ms()} ms")
}

fn number(arg: [u8]) -> Size { Size(arg.to_int() else panic("that should be a number")) }

fn main() {
  members = from_to(1, 30_000)
  match Env.args() {
    ["teams", count, size, percent] => time_teams(number(count), number(size), number(percent))
    ["numbers", limit] => time_path(members, number(limit))
    ["names", limit] => time_path(members.map(i => "member.{i}@example.org"), number(limit))
    else => panic("the top of slow/limits.stet says which arguments to give")
  }
}
