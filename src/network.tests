type Node = Int where 0 <= it < 6

test "direction, repeats and loops don't matter" {
  network = Network.new(4, [(2, 0), (0, 1), (1, 0), (0, 2), (3, 3)])
  expect network.neighbors == [[1, 2], [0], [0], []]
}

test "a network has just the links that it was given" (links: List<(Node, Node)>) {
  network = Network.new(6, links.map(((a, b)) => (Int(a), Int(b))))
  for a in 0..6 {
    for b in 0..6 {
      expect network.neighbors[a].has(b) == (a != b and (links.has((a, b)) or links.has((b, a))))
    }
  }
}

test "a part has the links among its members" (links: List<(Node, Node)>, picks: List<Set<Node>>) {
  network = Network.new(6, links.map(((a, b)) => (Int(a), Int(b))))
  var positions = List.filled(6, 0)
  for pick in picks {
    members = pick.map(node => Int(node)).sorted()
    part = network.among(members, edit positions)
    expect part.size() == members.size
    for i, a in members {
      for j, b in members {
        expect part.neighbors[i].has(j) == network.neighbors[a].has(b)
      }
    }
  }
}

test "a small part keeps its links to a hub" {
  star = Network.new(200, List.filled_by(150, leaf => (7, leaf)))
  var positions = List.filled(200, 0)
  expect star.among([3, 7, 149, 150], edit positions).neighbors == [[1], [0, 2], [1], []]
}

test "nodes lose just their own links" (links: List<(Node, Node)>, gone: List<Node>) {
  pairs = links.map(((a, b)) => (Int(a), Int(b)))
  nodes = gone.map(node => Int(node))
  expected = Network.new(6, pairs.filter(((a, b)) => not nodes.has(a) and not nodes.has(b)))
  var network = Network.new(6, pairs)
  expect network.without(network.flags(nodes)) == expected
  network.unlink(nodes)
  expect network == expected
}
