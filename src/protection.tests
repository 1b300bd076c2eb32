import random
import ./blocks { all_blocks }
import ../tests/model { Model, set_of }
import ../tests/samples { all_networks, any_links, layered_links, mixed_links }
import ../tests/shapes { ring }

// Tries each protected node as the seed.
fn check_against_model(network: Network, smallest: [List<Int>], protected: [Int]) {
  k = smallest.first()?.size else return
  allowed = smallest.filter(nodes => not nodes.any(node => protected.has(node)))
  for seed in protected {
    match search_from(network, k, seed, network.flags(protected)) {
      some(separator) => expect allowed.has(separator)
      none => expect allowed.is_empty()
    }
  }
}

test "it agrees with trying every set of nodes, on all networks of up to 5" {
  size = each(2..=5)
  for links in all_networks(size) {
    network = Network.new(size, links)
    model = Model.new(size, links)
    smallest = model.smallest_separators()
    for set in 0..1 << size { check_against_model(network, smallest, model.nodes_in(set)) }
  }
}

test "it agrees with trying every set of nodes, on random networks" (seed: u32) {
  var rng = random.new(seed)
  size = rng.between(6, 12)
  for links in [any_links(edit rng, size), layered_links(edit rng, size)] {
    network = Network.new(size, links)
    smallest = Model.new(size, links).smallest_separators()
    for count in 1..=size {
      check_against_model(network, smallest, List.filled_by(count, _ => rng.below(size)))
    }
  }
}

// A separator is two runs of three nodes that don't touch.
test "a thick ring is cut at the only two places that aren't protected" {
  network = Network.new(40, ring(40, 3))
  start = each(0..40)
  exposed = [5, 6, 7, start, (start + 1) % 40, (start + 2) % 40].sorted()
  is_protected = List.filled_by(40, node => not exposed.has(node))
  found = search_from(network, 6, try is_protected.find(true), is_protected)
  expect found == if 2 <= start <= 8 { none } else { some(exposed) }
}

test "a block only changes its separator, and only if another has no protected node" (seed: u32) {
  var rng = random.new(seed)
  size = rng.between(2, 11)
  links = mixed_links(edit rng, size)
  network = Network.new(size, links)
  protected = List.filled_by(rng.below(size), _ => rng.below(size))
  usual = all_blocks(network)
  blocks = protect(usual, network, network.flags(protected))
  expect blocks.size == usual.size
  for at, block in blocks {
    expect Block { ..block, separator: usual[at].separator } == usual[at]
    allowed = Model.new(size, links).separators_without(set_of(protected), set_of(block.members))
    if usual[at].separator is some(own) and not allowed.has(own) and not allowed.is_empty() {
      expect block.separator is some(separator) and allowed.has(separator)
    } else {
      expect block.separator == usual[at].separator
    }
  }
}
