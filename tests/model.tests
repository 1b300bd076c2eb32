// What the answers should be, worked out from the definitions by trying every set of nodes. It
// shares no code with the package. A set is a number with a bit for each node.

pub type Model { size: Int, linked: List<Int> }

pub fn Model.new(size: Int, links: [(Int, Int)]) -> Model {
  var linked = List.filled(size, 0)
  for (a, b) in links {
    linked[a] |= 1 << b
    linked[b] |= 1 << a
  }

  Model { size, linked }
}

pub fn set_of(nodes: [Int]) -> Int { Set.of(nodes).keys().sum(node => 1 << node) }

fn size_of(set: Int) -> Int { Int(u64(set).count_ones()) }

// Whether some two of these nodes have no path between them that stays in the set.
pub fn Model.is_split(self, set: Int) -> Bool {
  var reached = set & -set, before = 0
  while reached != before {
    before = reached
    for node in 0..@size {
      if (reached & (1 << node)) != 0 { reached |= @linked[node] & set }
    }
  }

  reached != set
}

// For each set, the fewest nodes whose removal splits it or leaves just one node.
pub fn Model.connectivities(self) -> List<Int> {
  var fewest = List.filled(1 << @size, 0)
  for set in 1..fewest.size {
    if size_of(set) == 1 or @is_split(set) { continue }
    fewest[set] = @size
    for node in 0..@size {
      if (set & (1 << node)) != 0 {
        fewest[set] = min(fewest[set], 1 + fewest[set - (1 << node)])
      }
    }
  }

  fewest
}
