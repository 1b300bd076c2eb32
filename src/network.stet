// An undirected graph whose nodes are numbered from 0.

// Each node's neighbors are in rising order, and no node is its own neighbor.
pub type Network { pub readonly neighbors: List<List<Int>> }

// A link's direction doesn't matter. Repeats, and links from a node to itself, are dropped, since
// they can't hold anything together.
pub fn Network.new(size: Size, links: [(Int, Int)]) -> Network {
  var neighbors = List.filled(size, List<Int>())
  for (a, b) in links {
    if a == b { continue }
    neighbors[a].push(b)
    neighbors[b].push(a)
  }

  for edit row in neighbors {
    row.sort()
    row.dedup()
  }

  Network { neighbors }
}

pub fn Network.size(self) -> Size { @neighbors.size }

pub fn Network.nodes(self) -> List<Int> { List.filled_by(@size(), node => node) }

pub fn Network.has_link(self, a: Int, b: Int) -> Bool { find_sorted(@neighbors[a], b) is not none }

// Returns the network of just these members, which have to be in rising order. Its node i stands
// for members[i].
//
// `positions` is scratch space with an item for each node of self. Callers reuse it, so that a
// small part of a large network is cheap to take. What it held before doesn't matter.
pub fn Network.among(self, members: [Int], edit positions: [Int]) -> Network {
  for position, member in members { positions[member] = position }

  Network {
    neighbors: members.map(member => positions_among(@neighbors[member], members, positions)),
  }
}

// Returns where in `members` the nodes of `row` are, leaving out those that aren't there.
fn positions_among(row: [Int], members: [Int], positions: [Int]) -> List<Int> {
  var found = List<Int>()

  // A hub can be in as many small groups as it has links, so its row mustn't be read for each one.
  if row.size / 16 > members.size {
    for position, member in members {
      if find_sorted(row, member) is not none { found.push(position) }
    }
  } else {
    found.reserve_exact(min(row.size, members.size))
    for node in row {
      if members.get(positions[node]) == node { found.push(positions[node]) }
    }
  }

  found
}

fn find_sorted(nodes: [Int], wanted: Int) -> Int? {
  at = nodes.partition_point(node => node < wanted)
  if nodes.get(at) == wanted { at } else { none }
}
