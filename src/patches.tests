import random
import ../tests/samples { any_links, clique, path }

fn inner_names(patch: Patch) -> List<Int> {
  patch.network.nodes().filter(at => not patch.rim.has(at)).map(at => patch.names[at]).sorted()
}

test "a patch leaves out what's been shed, and stops at its reach" {
  whole = Network.new(7, path([0, 1, 2, 3, 4, 5, 6]))
  patch = Patch.around([1, 2], whole, whole.flags([0, 1]), 5)
  expect patch.names == [2, 3, 4] and patch.rim == [2]
  expect patch.network.neighbors == [[1], [0, 2], [1]]
}

test "a hub that's beyond the reach stays on the rim, and the patch grows past it" {
  spokes: List<(Int, Int)> = List.filled_by(30, i => (0, i + 1))
  whole = Network.new(31, spokes + clique([1, 2, 3]))
  expect inner_names(Patch.around([0, 1], whole, whole.flags([]), 20)) == [1, 2, 3]
}

test "a patch fills a tough group before it spreads into a tree" {
  band = List.filled_by(20, i => clique([i, i + 1, i + 2])).flatten()
  tree: List<(Int, Int)> = List.filled_by(200, i => (22 + i / 3, 23 + i))
  whole = Network.new(223, band + [(0, 22)] + tree)
  inner = inner_names(Patch.around([0], whole, whole.flags([]), 90))
  expect inner.first_items(22) == List.filled_by(22, node => node)
}

test "a patch reads no more links than its reach" (seed: u32) {
  var rng = random.new(seed)
  size = rng.between(1, 60)
  whole = Network.new(size, any_links(edit rng, size))
  is_shed = List.filled_by(size, _ => rng.below(4) == 0)
  reach = rng.between(0, 200)
  patch = Patch.around([rng.below(size), rng.below(size)], whole, is_shed, reach)
  expect inner_names(patch).sum(node => Int(whole.neighbors[node].size)) <= reach
  expect patch.names.size <= reach + 2
}
