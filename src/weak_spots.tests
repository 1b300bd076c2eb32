import random
import ../tests/model { Model }
import ../tests/samples { any_links }
import ../tests/shapes { path }

test "the largest side stays, and the others are cut off, larger ones first" {
  network = Network.new(7, path([1, 0, 3, 2]) + path([0, 4, 5, 6]))
  expect weak_spot(network, [0], ['a', 'b', 'c', 'd', 'e', 'f', 'g'].map(c => Char(c)))
    == WeakSpot { separator: ['a'], cut_off: [['c', 'd'], ['b']], cut_off_count: 3 }
}

test "on a tie, the side with the earliest member comes first" {
  network = Network.new(7, path([1, 6, 3, 5, 0]) + path([3, 2, 4]))
  expect weak_spot(network, [3], network.nodes()).cut_off == [[1, 6], [2, 4]]
}

test "the sides are those of the model, for any separator" (seed: u32) {
  var rng = random.new(seed)
  size = rng.between(2, 14)
  links = any_links(edit rng, size)
  network = Network.new(size, links)
  model = Model.new(size, links)
  for _ in 0..10 {
    removed = rng.below(1 << size)
    expected = model.sides(removed)
    if expected.size < 2 { continue }
    expect weak_spot(network, model.nodes_in(removed), network.nodes()) == WeakSpot {
      separator: model.nodes_in(removed),
      cut_off: expected[1..],
      cut_off_count: expected[1..].flatten().size,
    }
  }
}
