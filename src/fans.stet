// Searches for a fan: paths from one source to different targets that share no other node. By
// Menger's theorem, the most paths that a fan can have is the fewest nodes that block them all.
//
// This is Dinic's maximum flow, with room for one path in each node. A search only touches the
// nodes that it reaches, so it's cheap when the targets are near, however large the network is.

import ./flows { Flow }
import ./network { Network }

// Each path runs from a target back to a neighbor of the source. `bottleneck` is there if the paths
// are fewer than were wanted.
pub data Fan { paths: List<List<Int>>, bottleneck: Cut? }

// Every link that leaves `side` goes to a node of `separator`.
pub data Cut { separator: List<Int>, side: List<Int> }

// Scratch space for searches in one network. Each search leaves it as it found it.
pub type FanSearch {
  flow: Flow,
  // How many steps each node is from the source, in this round.
  distance: List<Int>,
  // The nodes that have a distance, nearest first.
  reached: List<Int> = [],
}

const unreached = -1

// Stands in for a distance once a node has been dealt with, so that a round doesn't go there again.
const spent = -2

pub fn FanSearch.new(network: Network) -> FanSearch {
  FanSearch { flow: Flow.new(network), distance: List.filled(network.size(), unreached) }
}

// Returns a fan of `wanted` paths. If there's none, it returns the widest fan and the bottleneck
// that's nearest to the source. That has a node for each path, and no target on its side.
pub fn FanSearch.find(
  edit self,
  network: Network,
  source: Int,
  is_target: [Bool],
  wanted: Size,
) -> Fan {
  require not is_target[source]

  for neighbor in network.neighbors[source] {
    if @flow.ends.size == wanted { break }
    if is_target[neighbor] {
      @flow.reroute(neighbor, source)
      @flow.end_at(neighbor)
    }
  }

  var bottleneck: Cut? = none
  while @flow.ends.size < wanted and bottleneck is none {
    if @measure_distances(network, source, is_target, wanted - @flow.ends.size) {
      @add_paths(network, source, is_target, wanted)
    } else {
      bottleneck = @cut_around_reached(network)
    }

    for node in @reached { @distance[node] = unreached }
    @reached.clear()
  }

  paths = @flow.ends.map(end => @path_back(end, source))
  @flow.clear()
  Fan { paths, bottleneck }
}

// Returns a node's `choices` in turn.
fn choice(network: Network, node: Int, number: Size) -> Int? {
  row = network.neighbors[node]
  if number == row.size { node } else { try row.get(number) }
}

// Searches breadth first, until it has seen `missing` free targets or all that it can reach.
// Returns whether it saw any.
fn FanSearch.measure_distances(
  edit self,
  network: Network,
  source: Int,
  is_target: [Bool],
  missing: Int,
) -> Bool {
  @distance[source] = 0
  @reached.push(source)
  var targets_seen = 0, at = 0
  while at < @reached.size and targets_seen < missing {
    node = @reached[at]
    at += 1
    if is_target[node] { continue }

    var number = 0
    while choice(network, node, number) is some(chosen) {
      number += 1
      next = @flow.feeder[chosen]
      if @distance[next] != unreached { continue }
      @distance[next] = @distance[node] + 1
      @reached.push(next)
      if is_target[next] { targets_seen += 1 }
    }
  }

  targets_seen > 0
}

// A node on the route that's being tried, with its latest choice and how many it has made.
data Step { node: Int, distance: Int, chosen: Int, choices_made: Size = 0 }

// Searches depth first, away from the source, and adds a path for each free target that it meets.
fn FanSearch.add_paths(edit self, network: Network, source: Int, is_target: [Bool], wanted: Size) {
  var route: List<Step> = [Step { node: source, distance: 0, chosen: source }]
  while @flow.ends.size < wanted {
    edit step = route.last() else return
    chosen = choice(network, step.node, step.choices_made) else {
      route.pop()
      continue
    }

    step.chosen = chosen
    step.choices_made += 1
    next = @flow.feeder[chosen]
    distance = step.distance + 1
    if is_target[next] {
      for taken in route { @flow.reroute(taken.chosen, taken.node) }
      @flow.end_at(next)
      route.truncate(1)
    } else if @distance[next] == distance {
      @distance[next] = spent
      route.push(Step { node: next, distance, chosen: next })
    }
  }
}

fn FanSearch.cut_around_reached(edit self, network: Network) -> Cut {
  side = copy @reached
  var separator = List<Int>()
  for node in side {
    for neighbor in network.neighbors[node] {
      if @distance[neighbor] != unreached { continue }
      @distance[neighbor] = spent
      separator.push(neighbor)
    }
  }

  for node in separator { @distance[node] = unreached }
  Cut { separator, side }
}

fn FanSearch.path_back(self, end: Int, source: Int) -> List<Int> {
  var path = List<Int>(), node = end
  while node != source {
    path.push(node)
    node = @flow.feeder[node]
  }

  path
}
