// A separator, together with one side that it cuts off from the rest of a network.

import ./network { Network }

pub data Cut { separator: List<Int>, side: List<Int> }

// No node is in the cut twice, and every link that leaves its side goes to its separator.
pub spec fn Cut.is_sealed(self, network: Network) -> Bool {
  network.has_nodes(@side)
    and network.has_nodes(@separator)
    and @side.size > 0
    and @side.all_distinct(node => node)
    and @separator.all_distinct(node => node)
    and (every node in @separator { not @side.has(node) })
    and every node in @side {
      every next in network.neighbors[node] { @side.has(next) or @separator.has(next) }
    }
}

// Some node is beyond the cut, so its separator splits the network.
pub spec fn Cut.is_real(self, network: Network) -> Bool {
  @is_sealed(network)
    and any node in 0..network.size() { not @side.has(node) and not @separator.has(node) }
}

// The separator has only neighbors of the side.
pub spec fn Cut.is_tight(self, network: Network) -> Bool {
  every node in @separator {
    any inner in @side { network.is_linked(inner, node) }
  }
}

// The cut keeps the source from all the targets, other than those in its separator.
pub spec fn Cut.blocks(self, network: Network, source: Int, is_target: [Bool]) -> Bool {
  @is_sealed(network) and @side.has(source) and every node in @side { is_target.get(node) == false }
}

// The cuts keep clear of each other, and each has at most `floor` nodes in its separator.
pub spec fn are_small_cuts(cuts: [Cut], network: Network, floor: Int) -> Bool {
  keep_clear(cuts) and every cut in cuts { cut.is_sealed(network) and cut.separator.size <= floor }
}

// No cut has a node of an earlier one's side.
pub spec fn keep_clear(cuts: [Cut]) -> Bool {
  every j, later in cuts {
    every i in 0..j {
      every node in cuts[i].side { not later.side.has(node) and not later.separator.has(node) }
    }
  }
}

pub spec fn are_flagged(cuts: [Cut], flags: [Bool]) -> Bool {
  every cut in cuts {
    (every node in cut.side { flags.get(node) == true })
      and every node in cut.separator { flags.get(node) == true }
  }
}
