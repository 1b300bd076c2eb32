import random
import ../tests/model { Model, set_of }
import ../tests/samples { any_links, random_links }
import ../tests/shapes { clique, ring }

fn exact(size: Size, links: [(Int, Int)]) -> Weakness { weakness(Network.new(size, links), 0) }

test "a network whose nodes are all linked has no separator" {
  expect exact(0, []) == Weakness { connectivity: 0, separator: none }
  expect exact(1, []) == Weakness { connectivity: 0, separator: none }
  expect exact(4, clique([0, 1, 2, 3])) == Weakness { connectivity: 3, separator: none }
}

test "a network that's already in pieces has an empty separator" {
  expect exact(4, [(0, 1), (2, 3)]) == Weakness { connectivity: 0, separator: some([]) }
}

test "a group can have many links and still hang on two members" {
  links = clique([0, 1, 2, 3, 4, 5]) + clique([4, 5, 6, 7, 8, 9])
  expect exact(10, links) == Weakness { connectivity: 2, separator: some([4, 5]) }
}

test "a ring has to be cut in two places" {
  reach = each(1..=4)
  expect exact(200, ring(200, reach)).connectivity == 2 * reach
}

test "it agrees with trying every set of nodes" (seed: u32) {
  var rng = random.new(seed)
  size = rng.between(1, 11)
  links = any_links(edit rng, size)
  model = Model.new(size, links)
  everyone = (1 << size) - 1
  expected = model.connectivities()[everyone]
  for floor in 0..4 {
    found = weakness(Network.new(size, links), floor)
    if expected > floor or found.separator is none {
      expect found.connectivity == expected
    } else {
      expect found.connectivity <= floor
    }

    if found.separator is some(separator) {
      expect separator.size == found.connectivity and model.is_split(everyone - set_of(separator))
    } else {
      expect expected == size - 1
    }
  }
}

// The networks above are too small to be thinned.
test "two dense teams hang on as many members as there are links between them" (seed: u32) {
  var rng = random.new(seed)
  count = rng.between(0, 20)
  floor = rng.between(0, 8)
  team = random_links(edit rng, 60, 90)
  joint: List<(Int, Int)> = List.filled_by(count, i => (i, 60 + i))
  found = weakness(Network.new(120, team + team.map(((a, b)) => (60 + a, 60 + b)) + joint), floor)
  expect count <= found.connectivity <= max(count, floor)

  separator = found.separator else []
  expect separator.size == found.connectivity
  expect joint.all(((a, b)) => separator.has(a) or separator.has(b))
}
