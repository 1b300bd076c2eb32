// What the answers should be, worked out from the definitions by trying every set of nodes. It
// shares no code with the package. A set is a number with a bit for each node.

pub type Model { size: Int, linked: List<Int> }

pub fn Model.new(size: Int, links: [(Int, Int)]) -> Model {
  var linked = List.filled(size, 0)
  for (a, b) in links {
    linked[a] |= 1 << b
    linked[b] |= 1 << a
  }

  Model { size, linked }
}

pub fn set_of(nodes: [Int]) -> Int { Set.of(nodes).keys().sum(node => 1 << node) }

fn size_of(set: Int) -> Int { Int(u64(set).count_ones()) }

// Whether some two of these nodes have no path between them that stays in the set.
pub fn Model.is_split(self, set: Int) -> Bool {
  var reached = set & -set, before = 0
  while reached != before {
    before = reached
    for node in 0..@size {
      if (reached & (1 << node)) != 0 { reached |= @linked[node] & set }
    }
  }

  reached != set
}

pub fn Model.nodes_in(self, set: Int) -> List<Int> {
  List.filled_by(@size, node => node).filter(node => (set & (1 << node)) != 0)
}

// What the other nodes fall into without the removed ones: the largest side first, and on a tie the
// one with the earliest node.
pub fn Model.sides(self, removed: Int) -> List<List<Int>> {
  var left = (1 << @size) - 1 - removed, sides = List<List<Int>>()
  while left != 0 {
    var side = 1 << @nodes_in(left)[@nodes_in(left).size - 1]
    for _ in 0..@size {
      for node in @nodes_in(side) { side |= @linked[node] & left }
    }

    sides.push(@nodes_in(side))
    left -= side
  }

  sides.sorted_by(side => (-side.size, side[0]))
}

// For each set, the fewest nodes whose removal splits it or leaves just one node.
pub fn Model.connectivities(self) -> List<Int> {
  var fewest = List.filled(1 << @size, 0)
  for set in 1..fewest.size {
    if size_of(set) == 1 or @is_split(set) { continue }
    fewest[set] = @size
    for node in 0..@size {
      if (set & (1 << node)) != 0 {
        fewest[set] = min(fewest[set], 1 + fewest[set - (1 << node)])
      }
    }
  }

  fewest
}

// All the smallest sets of nodes whose removal splits the network, in order.
pub fn Model.smallest_separators(self) -> List<List<Int>> {
  everyone = (1 << @size) - 1
  splitting = List.filled_by(everyone, set => set).filter(set => @is_split(everyone - set))
  fewest = splitting.map(set => size_of(set)).min()
  splitting.filter(set => size_of(set) == fewest).map(set => @nodes_in(set)).sorted()
}

// All the smallest sets of nodes whose removal splits the group, but for those with a protected
// one.
pub fn Model.separators_without(self, protected: Int, group: Int) -> List<List<Int>> {
  splitting =
    List.filled_by(group, set => set).filter(set => (set & group) == set and @is_split(group - set))
  fewest = splitting.map(set => size_of(set)).min()
  splitting
    .filter(set => size_of(set) == fewest and (set & protected) == 0)
    .map(set => @nodes_in(set))
}

// The whole network, and each connected set that no larger set around it is as tough as. Each comes
// with its connectivity.
pub fn Model.blocks(self) -> Map<Int, Int> {
  connectivities = @connectivities()
  everyone = connectivities.size - 1
  var blocks = Map.of_pairs([(everyone, connectivities[everyone])])

  // The highest connectivity of each set, or of any set around it.
  var best = copy connectivities
  for set in reverse 0..everyone {
    var around = 0
    for node in 0..@size {
      if (set & (1 << node)) == 0 { around = max(around, best[set | (1 << node)]) }
    }

    if connectivities[set] > around { blocks[set] = connectivities[set] }
    best[set] = max(best[set], around)
  }

  blocks
}
