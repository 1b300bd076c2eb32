import random
import ../tests/model { Model }
import ../tests/samples { all_networks, any_links, layered_links }
import ../tests/shapes { ring }

fn check_against_model(size: Size, links: [(Int, Int)]) {
  expected = Model.new(size, links).smallest_separators()
  k = expected.first()?.size else return
  network = Network.new(size, links)
  for limit in [0, expected.size / 2, expected.size - 1, expected.size] {
    Separators { found, is_key } = smallest_separators(network, k, limit)
    expect found.size == min(limit + 1, expected.size)
    expect found.all(separator => expected.has(separator))
    expect is_key == network.flags(expected.flatten())
  }
}

test "it agrees with trying every set of nodes, on all networks of up to 5" {
  size = each(2..=5)
  for links in all_networks(size) { check_against_model(size, links) }
}

test "it agrees with trying every set of nodes, on random networks" (seed: u32) {
  var rng = random.new(seed)
  size = rng.between(6, 12)
  check_against_model(size, any_links(edit rng, size))
  check_against_model(size, layered_links(edit rng, size))
}

// A separator is two runs of `reach` nodes that don't touch.
test "a thick ring can be cut at any two places" {
  reach = each(1..=3)
  Separators { found, is_key } =
    smallest_separators(Network.new(40, ring(40, reach)), 2 * reach, 10_000)
  expect found.size == 40 * (40 - 2 * reach - 1) / 2 and not is_key.has(false)
}
