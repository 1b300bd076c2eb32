import random
import ../tests/samples { any_links }

test "members are numbered as they're listed, and needn't have links" {
  index = LinkIndex<Int>.new([(1, 2), (3, 2), (2, 3), (3, 3), (3, 4)])
  expect index.among(Set.of([3, 9, 2, 1])).neighbors == [[2], [], [0, 3], [2]]
  expect index.among(Set<Int>()).size() == 0
}

test "a group gets just the links between its members" (seed: u32) {
  var rng = random.new(seed)
  size = rng.between(1, 30)
  links = any_links(edit rng, size)
  members = Set.of(List.filled_by(rng.below(size + 1), _ => rng.below(size + 2)))
  network = LinkIndex<Int>.new(links).among(members)
  expect network.size() == members.size
  for i, a in members.keys() {
    for j, b in members.keys() {
      expect network.neighbors[i].has(j) == (a != b and (links.has((a, b)) or links.has((b, a))))
    }
  }
}
