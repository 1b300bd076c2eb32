import random
import ../tests/model { Model }
import ../tests/samples { any_links }
import ../tests/shapes { clique }

fn links_of(network: Network) -> List<(Int, Int)> {
  network.nodes().flat_map(a => network.neighbors[a].filter(b => a < b).map(b => (a, b)))
}

test "each node of a clique keeps its links to the first few" {
  k = each(0..4)
  thin = thinned(Network.new(20, clique(List.filled_by(20, node => node))), k)
  expect links_of(thin).size == List.filled_by(20, earlier => min(earlier, k + 1)).sum()
}

test "any k nodes or fewer leave the same sides" (seed: u32) {
  var rng = random.new(seed)
  size = rng.between(1, 10)
  k = rng.below(4)
  links = any_links(edit rng, size)
  kept = links_of(thinned(Network.new(size, links), k))
  expect kept.size <= (k + 1) * size

  whole = Model.new(size, links)
  thin = Model.new(size, kept)
  for removed in 0..1 << size {
    if whole.nodes_in(removed).size <= k { expect thin.sides(removed) == whole.sides(removed) }
  }
}
