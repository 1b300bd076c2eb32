// Finds the next side to shed, without a pass over the network.
//
// Shedding a side can only expose another that has a node of its separator, so those nodes are the
// leads. A fan from one to some scattered targets finds the side, unless a target is in it. With
// targets further apart that's less likely, but the search takes longer. Nobody knows how large the
// side is, so each lead is tried at every scale, the latest first, and the scales share the time
// equally. All this only affects the speed, since the next pass finds whatever was missed.

import splitmix
import ./cuts { Cut }
import ./fans { FanSearch }
import ./network { Network }

pub type Leads { search: FanSearch, scales: List<Scale>, patience: Size }

data Scale {
  // About one link in this many leads to a target, so that's roughly what a path costs.
  spacing: Size,
  is_target: List<Bool>,
  // The leads that haven't been tried at this scale.
  untried: List<Int> = [],
  // What its paths have cost since the last leads were added.
  spent: Size = 0,
}

spec fn Scale.fits(self, size: Int) -> Bool {
  @is_target.size == size and every node in @untried { @is_target.get(node) == false }
}

pub spec fn Leads.are_ready(self, network: Network) -> Bool {
  @search.is_ready(network) and every scale in @scales { scale.fits(network.size()) }
}

// Each fan will need `floor + 1` paths.
pub fn Leads.new(network: Network, floor: Size) -> Leads {
  claim result.are_ready(network)

  width = floor + 1
  link_ends = network.count_link_ends()

  // A member of a tough group has at least `width` links, so at this spacing it has a chance of at
  // least one in four of being a target. At a finer one, few sides would be free of targets. The 4
  // only affects the speed, and not by much.
  var scales = List<Scale>(), spacing = 4 * width

  // At a larger scale, there might not be a target for each path.
  while spacing <= link_ends / (2 * width) {
    decreases link_ends - spacing

    scales.push(Scale { spacing, is_target: scatter(network, spacing) })
    spacing *= 2
  }

  // Once each scale has spent this much in vain, another pass is the better bet.
  Leads { search: FanSearch.new(network), scales, patience: link_ends / 4 }
}

// Picks the same nodes each time, but others for another spacing. A node's chance goes by its
// links, so a hub is always picked, and a search doesn't read its links.
fn scatter(network: Network, spacing: Size) -> List<Bool> {
  proved require spacing > 0
  claim result.size == network.size()

  salt = splitmix.mix(u64(spacing))
  List.filled_by(network.size(), node => {
    Int(splitmix.mix(u64(node) +% salt) >> 8) % spacing < network.neighbors[node].size
  })
}

// Adds the separator of a side that has just been shed.
internal fn Leads.add(edit self, network: Network, separator: [Int]) {
  proved require @are_ready(network), network.has_nodes(separator)
  claim @are_ready(network)

  for edit scale in @scales {
    scale.spent = 0
    for node in separator {
      if not scale.is_target[node] { scale.untried.push(node) }
    }
  }
}

// Returns a cut with at most `floor` nodes in its separator, or none if no lead is worth more time.
// The network should lack the links of the nodes that have been shed.
internal fn Leads.find_cut(edit self, network: Network, floor: Size) -> Cut? {
  proved require @are_ready(network), floor < network.size()
  claim @are_ready(network)
  claim if result is some(cut) {
    cut.is_sealed(network)
      and cut.is_tight(network)
      and cut.separator.size <= floor
      and every node in cut.side { network.has_links(node) }
  }

  loop {
    decreases @scales.sum(scale => scale.untried.size)
    invariant @are_ready(network)

    at = try @scales.find_min_by(scale => (scale.untried.is_empty(), scale.spent + scale.spacing))
    edit scale = @scales[at]
    if scale.spent + scale.spacing > @patience { return none }
    lead = try scale.untried.pop()
    if network.neighbors[lead].is_empty() { continue }
    scale.spent += scale.spacing
    if @search.find_bottleneck(network, lead, scale.is_target, floor + 1) is some(cut) {
      return cut
    }
  }
}
