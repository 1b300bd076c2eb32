// An undirected graph whose nodes are numbered from 0.

pub type Network { pub readonly neighbors: List<List<Int>> }
  claim every row in @neighbors { is_rising(row) }
  // A link joins two different nodes, and both of them list it.
  claim every a, row in @neighbors {
    every b in row { 0 <= b < @neighbors.size and b != a and @neighbors[b].has(a) }
  }

pub spec fn is_rising(nodes: [Int]) -> Bool {
  every j in 0..nodes.size {
    every i in 0..j { nodes[i] < nodes[j] }
  }
}

// A link's direction doesn't matter. Repeats, and links from a node to itself, are dropped, since
// they can't hold anything together.
internal fn Network.new(size: Size, links: [(Int, Int)]) -> Network {
  proved require every link in links { 0 <= link.0 < size and 0 <= link.1 < size }
  claim result.size() == size
  claim every a in 0..size {
    every b: Int { result.neighbors[a].has(b) == is_listed(links, a, b) }
  }

  var neighbors = List.filled(size, List<Int>())
  for at, (a, b) in links {
    invariant every x in 0..size {
      every y: Int { neighbors[x].has(y) == is_listed(links[..at], x, y) }
    }

    invariant every row in neighbors {
      every node in row { 0 <= node < size }
    }

    if a == b { continue }
    neighbors[a].push(b)
    neighbors[b].push(a)
  }

  for edit row in neighbors { sort_without_repeats(edit row) }
  Network { neighbors }
}

pub spec fn is_listed<Node: Exact>(links: [(Node, Node)], a: Node, b: Node) -> Bool {
  a != b and (links.has((a, b)) or links.has((b, a)))
}

fn sort_without_repeats(edit nodes: List<Int>) {
  claim is_rising(nodes)
  claim every node: Int { nodes.has(node) == (old nodes).has(node) }

  nodes.sort()
  nodes.dedup()
}

pub fn Network.size(self) -> Size { @neighbors.size }

// Each link has two ends.
pub fn Network.count_link_ends(self) -> Size {
  claim result <= @size() * @size()

  var count: Size = 0
  for at, row in @neighbors {
    invariant count <= at * @size()

    proof pigeonhole_in_range(row, node => node, 0, @size())

    // The rows are all in memory, so the clamp never applies. But the prover doesn't know that, and
    // `must not panic` needs it to rule out an overflow.
    count = min(count + row.size, Size.max_items())
  }

  count
}

pub fn Network.nodes(self) -> List<Int> {
  claim result == range_list(0, @size())

  List.filled_by(@size(), node => node)
}

pub spec fn Network.has_nodes(self, nodes: [Int]) -> Bool {
  every node in nodes { 0 <= node < @size() }
}

// Returns a flag for each node of the network, which says whether it's one of these.
internal fn Network.flags(self, nodes: [Int]) -> List<Bool> {
  proved require @has_nodes(nodes)
  claim result.size == @size() and every node, flag in result { flag == nodes.has(node) }

  var flags = List.filled(@size(), false)
  for node in nodes { flags[node] = true }
  flags
}

// Returns the nodes whose flag equals `mark`, in rising order.
pub fn nodes_marked(flags: [Bool], mark: Bool) -> List<Int> {
  claim is_rising(result) and result.size == flags.count(flag => flag == mark)
  claim every node: Int { result.has(node) == (flags.get(node) == mark) }

  var nodes = List<Int>()
  for node, flag in flags {
    if flag == mark { nodes.push(node) }
  }

  nodes
}

pub spec fn Network.is_linked(self, a: Int, b: Int) -> Bool {
  0 <= a < @size() and @neighbors[a].has(b)
}

pub spec fn Network.has_links(self, node: Int) -> Bool {
  @neighbors.get(node) is some(row) and row.size > 0
}

pub spec fn Network.links(self) -> List<(Int, Int)> {
  opaque

  claim every link in result { 0 <= link.0 < @size() and 0 <= link.1 < @size() }

  claim every a: Int {
    every b: Int { is_listed(result, a, b) == @is_linked(a, b) }
  }

  range_list(0, @size()).flat_map(a => @neighbors[a].map(b => (a, b)))
}

// It's the whole network, but for the links of the flagged nodes.
pub spec fn Network.is_left_of(self, whole: Network, is_gone: [Bool]) -> Bool {
  @size() == whole.size() and is_gone.size == whole.size() and every a, row in @neighbors {
    every b in 0..@size() {
      row.has(b) == (whole.neighbors[a].has(b) and not is_gone[a] and not is_gone[b])
    }
  }
}

// Returns a copy in which the flagged nodes keep their numbers, but lose their links. That takes
// one pass over the network, however many there are. `unlink` would take quadratic time for
// thousands of nodes around one hub, since each of them shifts the rest of the hub's row.
internal fn Network.without(self, is_gone: [Bool]) -> Network {
  proved require is_gone.size == @size()
  claim result.is_left_of(self, is_gone)

  Network {
    neighbors: List.filled_by(@size(), node => {
      if is_gone[node] { List<Int>() } else { @neighbors[node].filter(next => not is_gone[next]) }
    }),
  }
}

// Drops all the links of these nodes. It only touches their rows and their neighbors', so it suits
// a few nodes at a time, where `without` would take a pass over the network for each call.
internal fn Network.unlink(edit self, nodes: [Int]) {
  proved require @has_nodes(nodes)
  claim @size() == (old self).size() and every a, row in @neighbors {
    every b: Int {
      row.has(b) == ((old @neighbors)[a].has(b) and not nodes.has(a) and not nodes.has(b))
    }
  }

  for node in nodes { @unlink_one(node) }
}

fn Network.unlink_one(edit self, node: Int) {
  proved require 0 <= node < @size()
  claim @size() == (old self).size() and every a, row in @neighbors {
    every b: Int {
      row.has(b) == ((old @neighbors)[a].has(b) and a != node and b != node)
    }
  }

  dropped = replace(edit @neighbors[node], [])
  for at, next in dropped {
    invariant @neighbors.size == old @neighbors.size and every a, row in @neighbors {
      is_rising(row) and every b: Int {
        row.has(b)
          == ((old @neighbors)[a].has(b) and a != node and not (b == node and dropped[..at].has(a)))
      }
    }

    remove_sorted(edit @neighbors[next], node)
  }
}

// Returns the network of just these members. Its node i stands
// for members[i].
//
// `positions` is scratch space with an item for each node of self. Callers reuse it, so that a
// small part of a large network is cheap to take. What it held before doesn't matter.
internal fn Network.among(self, members: [Int], edit positions: [Int]) -> Network {
  proved require is_rising(members), @has_nodes(members), positions.size == @size()
  claim result.size() == members.size
  claim every i, a in members {
    every j, b in members { result.neighbors[i].has(j) == @neighbors[a].has(b) }
  }

  for position, member in members { positions[member] = position }

  Network {
    neighbors: members.map(member => positions_among(@neighbors[member], members, positions)),
  }
}

// Returns where in `members` the nodes of `row` are, leaving out those that aren't there.
fn positions_among(row: [Int], members: [Int], positions: [Int]) -> List<Int> {
  proved require is_rising(row), is_rising(members)
  proved require every at, member in members { positions.get(member) == at }
  proved require every node in row { 0 <= node < positions.size }
  claim is_rising(result)
  claim every at: Int {
    result.has(at) == (0 <= at < members.size and row.has(members[at]))
  }

  var found = List<Int>()

  // A hub can be in as many small groups as it has links, so its row mustn't be read for each one.
  // But a binary search of a long row takes about 16 steps, so looking each member up only pays if
  // the row is that many times as long. Both ways give the same answer.
  if row.size / 16 > members.size {
    for position, member in members {
      if has_sorted(row, member) { found.push(position) }
    }
  } else {
    found.reserve_exact(min(row.size, members.size))
    for node in row {
      if members.get(positions[node]) == node { found.push(positions[node]) }
    }
  }

  found
}

fn has_sorted(nodes: [Int], wanted: Int) -> Bool {
  proved require every j in 0..nodes.size {
    every i in 0..j { nodes[i] <= nodes[j] }
  }

  claim result == nodes.has(wanted)

  nodes.get(nodes.partition_point(node => node < wanted)) == wanted
}

// A hub can lose its links one at a time, so its row mustn't be read for each one.
fn remove_sorted(edit nodes: List<Int>, unwanted: Int) {
  proved require is_rising(nodes), nodes.has(unwanted)
  claim is_rising(nodes)
  claim every node: Int {
    nodes.has(node) == ((old nodes).has(node) and node != unwanted)
  }

  nodes.remove(nodes.partition_point(node => node < unwanted))
}
