import random
import ./fans { FanSearch }
import ../tests/model { Model, set_of }
import ../tests/samples { any_links }
import ../tests/shapes { path }

// The separators between node 0 and the targets. This also checks that their nodes are flagged.
fn separators(network: Network, targets: [Int], limit: Size = 10_000) -> List<List<Int>> {
  is_target = network.flags(targets)
  var search = FanSearch.new(network), side = Side.new(network), found = Set<List<Int>>()
  _ = search.widen(network, 0, is_target, network.size())
  fan = Fan { network, flow: search.flow, source: 0, is_target }
  fan.list_separators(edit side, limit, edit found)

  var is_key = network.flags([])
  fan.flag_separators(edit side, edit is_key)
  if found.size <= limit { expect is_key == network.flags(found.keys().flatten()) }
  found.keys().sorted()
}

fn unprotected(network: Network, targets: [Int], protected: [Int]) -> List<Int>? {
  is_target = network.flags(targets)
  var search = FanSearch.new(network), side = Side.new(network)
  _ = search.widen(network, 0, is_target, network.size())
  fan = Fan { network, flow: search.flow, source: 0, is_target }
  fan.unprotected_separator(edit side, network.flags(protected))
}

test "two separate routes can each be cut anywhere" {
  network = Network.new(6, path([0, 1, 2, 3]) + path([0, 4, 5]))
  expect separators(network, [3, 5]) == [[1, 4], [1, 5], [2, 4], [2, 5], [3, 4], [3, 5]]
  expect separators(network, [3, 5], limit: 3).size == 4
}

test "a link between two routes rules out the cuts that it would bypass" {
  network = Network.new(7, path([0, 1, 2, 3]) + path([0, 4, 5, 6]) + [(1, 6)])
  expect separators(network, [3, 6]) == [[1, 4], [1, 5], [1, 6], [2, 6], [3, 6]]
}

// Node 2 only comes up once the side has passed node 1, and taking node 3 first would skip it.
test "a node that one step leaps over is still flagged" {
  network = Network.new(7, path([0, 1, 2, 4, 5]) + path([0, 3, 6]) + [(3, 5)])
  expect separators(network, [5, 6]) == [[1, 3], [2, 3], [3, 4], [3, 5], [5, 6]]
}

test "it agrees with trying every set of nodes" (seed: u32) {
  var rng = random.new(seed)
  size = rng.between(2, 9)
  links = any_links(edit rng, size)
  model = Model.new(size, links)
  targets = List.filled_by(rng.between(1, 4), _ => rng.between(1, size - 1))
  blocking = List.filled_by(1 << (size - 1), half => model.nodes_in(2 * half)).filter(nodes => {
    model.sides(set_of(nodes)).all(side => side[0] != 0 or not side.any(node => targets.has(node)))
  })

  fewest = try blocking.map(nodes => nodes.size).min()
  expect separators(Network.new(size, links), targets)
    == blocking.filter(nodes => nodes.size == fewest).sorted()
}

test "a route is cut beyond its protected nodes, even if that moves the cut in another" {
  network = Network.new(7, path([0, 1, 2, 3]) + path([0, 4, 5, 6]) + [(1, 6)])
  expect unprotected(network, [3, 6], protected: []) == some([1, 4])
  expect unprotected(network, [3, 6], protected: [0, 4]) == some([1, 5])
  expect unprotected(network, [3, 6], protected: [1]) == some([2, 6])
  expect unprotected(network, [3, 6], protected: [1, 6]) is none
}

test "a separator without protected nodes is found if the whole list has one" (seed: u32) {
  var rng = random.new(seed)
  size = rng.between(2, 12)
  network = Network.new(size, any_links(edit rng, size))
  targets = List.filled_by(rng.between(1, 4), _ => rng.between(1, size - 1))
  protected = List.filled_by(rng.below(size), _ => rng.below(size))
  allowed = separators(network, targets).filter(nodes => not nodes.any(node => protected.has(node)))
  match unprotected(network, targets, protected) {
    some(nodes) => expect allowed.has(nodes)
    none => expect allowed.is_empty()
  }
}
