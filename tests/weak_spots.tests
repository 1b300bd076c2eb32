// Asks for weak spots as a user would. test/weak_spots.stet has the large groups.

import random
import ../cohesion { WeakSpot, WeakSpotReport, find_blocks, find_weak_spots, index_links }
import ./model { Model, set_of }
import ./samples { mixed_links }
import ./shapes { clique, from_to, path }

fn ask(links: [(Int, Int)], group: [Int], limit: Size = 10_000) -> WeakSpotReport<Int> {
  find_weak_spots(index_links(links), group, limit)
}

fn spot(separator: [Int], cut_off: [List<Int>], cut_off_count: Size) -> WeakSpot<Int> {
  WeakSpot { separator, cut_off, cut_off_count }
}

test "two teams that share a pair, and a trio that hangs on one link" {
  links = clique([1, 2, 3, 4]) + clique([3, 4, 5, 6]) + clique([7, 8, 9]) + [(6, 7)]
  expect ask(links, from_to(1, 9)) == WeakSpotReport {
    connectivity: 1,
    weak_spots: [spot([6], [[7, 8, 9]], 3), spot([7], [[8, 9]], 2)],
    key_members: [6, 7],
  }

  expect ask(links, from_to(1, 6)) == WeakSpotReport {
    connectivity: 2,
    weak_spots: [spot([3, 4], [[5, 6]], 2)],
    key_members: [3, 4],
  }

  expect ask(links, from_to(1, 4)) == WeakSpotReport<Int> { connectivity: 3 }
}

test "a tree with three branches" {
  expect ask([(1, 2), (1, 3), (3, 4), (1, 5), (5, 6), (6, 7)], from_to(1, 7)) == WeakSpotReport {
    connectivity: 1,
    weak_spots: [
      spot([1], [[3, 4], [2]], 3),
      spot([5], [[6, 7]], 2),
      spot([3], [[4]], 1),
      spot([6], [[7]], 1),
    ],
    key_members: [1, 3, 5, 6],
  }
}

fn ring_of_six() -> List<(Int, Int)> { path([1, 2, 3, 4, 5, 6, 1]) }

test "a ring of six has nine weak spots, and a lower limit only shortens the list" {
  full = ask(ring_of_six(), from_to(1, 6))
  expect full == WeakSpotReport {
    connectivity: 2,
    weak_spots: [
      spot([1, 4], [[5, 6]], 2),
      spot([2, 5], [[3, 4]], 2),
      spot([3, 6], [[4, 5]], 2),
      spot([1, 3], [[2]], 1),
      spot([1, 5], [[6]], 1),
      spot([2, 4], [[3]], 1),
      spot([2, 6], [[1]], 1),
      spot([3, 5], [[4]], 1),
      spot([4, 6], [[5]], 1),
    ],
    key_members: from_to(1, 6),
  }

  expect ask(ring_of_six(), from_to(1, 6), limit: 9) == full
  for limit in [8, 0] {
    check_shortened(ask(ring_of_six(), from_to(1, 6), limit), full, limit)
  }
}

fn check_shortened(short: WeakSpotReport<Int>, full: WeakSpotReport<Int>, limit: Size) {
  expect short.weak_spots.size == limit
  expect short == WeakSpotReport {
    ..full,
    weak_spots: full.weak_spots.filter(found => short.weak_spots.has(found)),
    is_complete: false,
  }
}

test "only the links between a group's members count, and its own order decides ties" {
  expect ask(ring_of_six(), [4, 3, 2, 1]) == WeakSpotReport {
    connectivity: 1,
    weak_spots: [spot([3], [[4]], 1), spot([2], [[1]], 1)],
    key_members: [3, 2],
  }
}

test "a group that's in pieces has one weak spot, and no key members" {
  expect ask(ring_of_six(), [5, 4, 2, 1, 2, 9])
    == WeakSpotReport { connectivity: 0, weak_spots: [spot([], [[2, 1], [9]], 3)] }
  expect ask(ring_of_six(), [1, 3], limit: 0)
    == WeakSpotReport<Int> { connectivity: 0, is_complete: false }
}

test "a group of one member, or of none, has no weak spots" {
  limit = each(0, 10_000)
  expect ask(ring_of_six(), [1], limit) == WeakSpotReport<Int> { connectivity: 0 }
  expect ask(ring_of_six(), [], limit) == WeakSpotReport<Int> { connectivity: 0 }
}

test "the limit is 10,000 unless it's given" {
  report = find_weak_spots(index_links(path(from_to(1, 143) + [1])), from_to(1, 143))
  expect report.weak_spots.size == 10_000 and not report.is_complete
}

// The answer that README.md describes, from trying every set of members.
fn modeled(links: [(Int, Int)], group: [Int]) -> WeakSpotReport<Int> {
  var members = List<Int>()
  for node in group { members.push_unique(node) }
  inner = links.filter_map(((a, b)) => (try members.find(a), try members.find(b)))
  model = Model.new(members.size, inner)
  separators = model.smallest_separators()
  found = separators.map(separator => {
    cut_off = model.sides(set_of(separator))[1..].map(side => side.map(at => members[at]))
    spot(separator.map(at => members[at]), cut_off, cut_off.flatten().size)
  })

  WeakSpotReport {
    connectivity: model.connectivities()[(1 << members.size) - 1],
    weak_spots: found.sorted_by(one => {
      (-one.cut_off_count, one.separator.filter_map(node => members.find(node)))
    }),
    key_members: members.filter(node => found.any(one => one.separator.has(node))),
  }
}

test "any group's answer is the model's, whatever the limit" (seed: u32) {
  var rng = random.new(seed)
  size = rng.between(1, 11)
  links = mixed_links(edit rng, size)

  // Now and then a node is left out, or repeated, or has no links.
  var group = from_to(0, size - 1).filter(_ => rng.below(15) > 0)
  for _ in 0..rng.below(3) { group.push(rng.below(size + 1)) }
  rng.shuffle(edit group)

  expected = modeled(links, group)
  count = expected.weak_spots.size
  expect ask(links, group) == expected and ask(links, group, count) == expected
  if count > 0 {
    limit = rng.below(count)
    check_shortened(ask(links, group, limit), expected, limit)
  }
}

test "the order and direction of the links don't change the answer" (seed: u32) {
  var rng = random.new(seed)
  size = rng.between(1, 40)
  links = mixed_links(edit rng, size)
  var turned = links.map(((a, b)) => (b, a)) + links.filter(_ => rng.below(4) == 0)
  rng.shuffle(edit turned)
  expect ask(turned, from_to(0, size - 1)) == ask(links, from_to(0, size - 1))
}

test "a block's weak spots include its own separator" (seed: u32) {
  var rng = random.new(seed)
  size = rng.between(1, 50)
  links = mixed_links(edit rng, size)
  index = index_links(links)
  for block in find_blocks(links).blocks {
    report = find_weak_spots(index, block.members)
    expect report.connectivity == block.connectivity and report.is_complete
    expect match block.separator {
      some(own) => report.weak_spots.any(found => found.separator == own)
      none => report.weak_spots.is_empty()
    }
  }
}
