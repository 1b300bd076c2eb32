// Searches for a fan: paths from one source to different targets that share no other node. By
// Menger's theorem, the most paths that a fan can have is the fewest nodes that block them all.
//
// This is Dinic's maximum flow, with room for one path in each node. A search only touches the
// nodes that it reaches, so it's cheap when the targets are near, however large the network is.

part proofs/fans

import ./cuts { Cut }
import ./divisions { Division, has_at_least, is_tied }
import ./flows { Flow, bottleneck_is_narrow, choices, paths_tie, rerouting_moves_tip }
import ./groups { one_is_left }
import ./network { Network }

// Whether the node has `k` neighbors that are targets, which is a fan that needs no search.
pub fn has_direct_fan(network: Network, node: Int, is_target: [Bool], k: Size) -> Bool {
  require is_target.size == network.size(), 0 <= node < network.size()
  claim if result { is_tied(network, node, is_target, k) }

  count = network.neighbors[node].count(neighbor => is_target[neighbor])
  proof neighbors_tie(network, node, is_target)
  count >= k
}

// Scratch space for searches in one network. Each search leaves it as it found it, except that the
// paths from `widen` stay until they're cleared.
pub type FanSearch {
  pub readonly flow: Flow,
  // How many steps each node is from the source, in this round.
  distance: List<Int>,
  // The nodes that have a distance, nearest first.
  reached: List<Int> = [],
}
  claim @distance.size == @flow.feeder.size

const unreached = -1

// Stands in for a distance once a node has been dealt with, so that a round doesn't go there again.
const spent = -2

pub spec fn FanSearch.is_ready(self, network: Network) -> Bool {
  @flow.is_empty(network.size()) and @is_between_rounds()
}

// It's ready for this network once its paths have been cleared.
pub spec fn FanSearch.fits(self, network: Network) -> Bool {
  @flow.feeder.size == network.size() and @is_between_rounds()
}

pub spec fn FanSearch.is_between_rounds(self) -> Bool {
  @reached.is_empty() and is_listing(@reached, @distance)
}

pub fn FanSearch.new(network: Network) -> FanSearch {
  claim result.is_ready(network)

  FanSearch { flow: Flow.new(network), distance: List.filled(network.size(), unreached) }
}

// Returns none if there's a fan of `wanted` paths, and otherwise the bottleneck that's nearest to
// the source. That has a node for each path of the widest fan.
internal fn FanSearch.find_bottleneck(
  edit self,
  network: Network,
  source: Int,
  is_target: [Bool],
  wanted: Size,
) -> Cut? {
  require is_target.size == network.size(), is_target.get(source) == false
  proved require @is_ready(network)
  claim @is_ready(network)
  claim match result {
    none => is_tied(network, source, is_target, wanted)
    some(cut) => cut.blocks(network, source, is_target)
      and cut.is_tight(network)
      and (every node in cut.side { node == source or network.has_links(node) })
      and cut.separator.size < wanted
      and (cut.is_real(network) or not has_at_least(is_target, wanted))
      and is_tied(network, source, is_target, cut.separator.size)
  }

  bottleneck = @widen(network, source, is_target, wanted)
  proof paths_tie(@flow, network, source, is_target)
  @clear()
  bottleneck
}

pub fn FanSearch.clear(edit self) {
  claim @flow.is_empty(old @flow.feeder.size)
  claim @is_between_rounds() == (old self).is_between_rounds()

  @flow.clear()
}

// Adds paths until there are `wanted`, or else returns the bottleneck.
internal fn FanSearch.widen(
  edit self,
  network: Network,
  source: Int,
  is_target: [Bool],
  wanted: Size,
) -> Cut? {
  require is_target.size == network.size(), is_target.get(source) == false
  proved require @is_ready(network)
  claim @flow.is_fan(network, source, is_target, source) and @is_between_rounds()
  claim match result {
    none => @flow.ends.size >= wanted
    some(cut) => cut.blocks(network, source, is_target)
      and cut.is_tight(network)
      and (every node in cut.side { node == source or network.has_links(node) })
      and cut.separator.size <= @flow.ends.size < wanted
  }

  @add_direct_paths(network, source, is_target, wanted)
  while @flow.ends.size < wanted {
    // Each round adds a path, or else finds the bottleneck.
    decreases wanted - @flow.ends.size

    if not @measure_distances(network, source, is_target, wanted - @flow.ends.size) {
      proof layers_have_links(@reached, @distance, network, @flow, source, is_target)
      cut = @cut_around_reached(network)
      proof bottleneck_is_narrow(@flow, network, source, is_target, cut.side, cut.separator)
      @end_round()
      return cut
    }

    @add_paths(network, source, is_target, wanted)
    @end_round()
  }

  none
}

fn FanSearch.add_direct_paths(
  edit self,
  network: Network,
  source: Int,
  is_target: [Bool],
  wanted: Size,
) {
  proved require is_target.size == network.size(), is_target.get(source) == false
  proved require @flow.is_empty(network.size())
  claim @flow.is_fan(network, source, is_target, source)

  for at, neighbor in network.neighbors[source] {
    invariant @flow.is_fan(network, source, is_target, source)
    invariant every node, from in @flow.feeder {
      from == node or network.neighbors[source][..at].has(node)
    }

    if @flow.ends.size == wanted { break }
    if is_target[neighbor] {
      @flow.reroute(neighbor, source)
      @flow.end_at(neighbor)
    }
  }
}

fn FanSearch.end_round(edit self) {
  proved require is_listing(@reached, @distance)
  claim @reached.is_empty() and is_listing(@reached, @distance)

  for at, node in @reached {
    invariant every other, distance in @distance {
      distance == unreached or @reached[at..].has(other)
    }

    @distance[node] = unreached
  }

  @reached.clear()
}

// Returns a node's `choices` in turn.
fn choice(network: Network, node: Int, number: Size) -> Int? {
  require 0 <= node < network.size()
  claim result == choices(network, node).get(number)

  row = network.neighbors[node]
  if number == row.size { node } else { try row.get(number) }
}

// Searches breadth first, until it has seen `missing` free targets or all that it can reach.
// Returns whether it saw any.
fn FanSearch.measure_distances(
  edit self,
  network: Network,
  source: Int,
  is_target: [Bool],
  missing: Int,
) -> Bool {
  proved require @flow.is_fan(network, source, is_target, source), missing > 0
  proved require @reached.is_empty() and is_listing(@reached, @distance)
  claim is_listing(@reached, @distance)
  claim are_layers(@reached, @distance, network, @flow.feeder, source, is_target)
  claim result == any node in @reached { is_target[node] }
  claim result or every node in @reached { is_expanded(node, @distance, network, @flow.feeder) }

  @distance[source] = 0
  @reached.push(source)
  var targets_seen = 0, at = 0
  while at < @reached.size and targets_seen < missing {
    decreases network.size() - at
    invariant is_listing(@reached, @distance) and 0 <= at <= @reached.size
    invariant are_layers(@reached, @distance, network, @flow.feeder, source, is_target)
    invariant targets_seen == @reached.count(node => is_target[node])
    invariant every i in 0..at {
      is_target[@reached[i]] or is_expanded(@reached[i], @distance, network, @flow.feeder)
    }

    proof pigeonhole_in_range(@reached, node => node, 0, network.size())
    node = @reached[at]
    at += 1
    if is_target[node] { continue }

    spec earlier = @reached
    var number = 0
    while choice(network, node, number) is some(chosen) {
      decreases choices(network, node).size - number
      invariant 0 <= number <= choices(network, node).size
      invariant is_listing(@reached, @distance) and earlier.is_prefix_of(@reached)
      invariant are_layers(@reached, @distance, network, @flow.feeder, source, is_target)
      invariant targets_seen == @reached.count(other => is_target[other])
      invariant every i in 0..number {
        @distance[@flow.feeder[choices(network, node)[i]]] != unreached
      }

      number += 1
      next = @flow.feeder[chosen]
      if @distance[next] != unreached { continue }
      proof layers_grow(
        @reached,
        @distance,
        network,
        @flow.feeder,
        source,
        is_target,
        at - 1,
        chosen,
      )
      @distance[next] = @distance[node] + 1
      @reached.push(next)
      if is_target[next] { targets_seen += 1 }
    }
  }

  targets_seen > 0
}

// A node on the route that's being tried, with its latest choice and how many it has made.
data Step { node: Int, distance: Int, chosen: Int, choices_made: Size = 0 }

// Searches depth first, away from the source, and adds a path for each free target that it meets.
fn FanSearch.add_paths(edit self, network: Network, source: Int, is_target: [Bool], wanted: Size) {
  proved require @flow.is_fan(network, source, is_target, source), @flow.ends.size < wanted
  proved require is_listing(@reached, @distance)
  proved require are_layers(@reached, @distance, network, @flow.feeder, source, is_target)
  proved require any node in @reached { is_target[node] }
  claim @flow.is_fan(network, source, is_target, source) and @flow.ends.size > old @flow.ends.size
  claim is_listing(@reached, @distance)

  spec measured = @distance
  spec feeder = @flow.feeder
  var route: List<Step> = [Step { node: source, distance: 0, chosen: source }]
  while @flow.ends.size < wanted and not route.is_empty() {
    decreases (
      wanted - @flow.ends.size,
      @distance.count(d => d != spent),
      route.size,
      choices_left(route, network),
    )
    invariant @flow.is_fan(network, source, is_target, source)
      and @flow.ends.size >= old @flow.ends.size
    invariant is_spending(measured, @distance)
    invariant every at, step in route { step.distance == at and measured[step.node] == at }
    invariant is_route(route, network, @flow.feeder, source, is_target)
    invariant @flow.ends.size > old @flow.ends.size
      or (@flow.feeder == feeder
        and are_dead_ends(route, measured, @distance, network, feeder, source, is_target))

    edit step = route[route.size - 1]
    chosen = choice(network, step.node, step.choices_made) else {
      route.pop()
      continue
    }

    step.chosen = chosen
    step.choices_made += 1
    next = @flow.feeder[chosen]
    distance = step.distance + 1
    if is_target[next] {
      @follow(route, next, network, source, is_target)
      route.truncate(1)
    } else if @distance[next] == distance {
      @distance[next] = spent
      route.push(Step { node: next, distance, chosen: next })
    }
  }

  proof if @flow.ends.size == old @flow.ends.size {
    no_target_is_missed(@reached, measured, @distance, network, feeder, source, is_target)
  }
}

// Adds a path to `target`, by making each step's latest choice.
fn FanSearch.follow(
  edit self,
  route: [Step],
  target: Int,
  network: Network,
  source: Int,
  is_target: [Bool],
) {
  proved require @flow.is_fan(network, source, is_target, source), is_target.get(target) == true
  proved require is_route(route, network, @flow.feeder, source, is_target)
  proved require route.last() is some(last) and last.leads_to(target, network, @flow.feeder)
  claim @flow.is_fan(network, source, is_target, source)
    and @flow.ends.size == old @flow.ends.size + 1

  for at, step in route {
    invariant @flow.is_fan(
      network,
      source,
      is_target,
      if at < route.size { route[at].node } else { target },
    )
    invariant every i in at..route.size {
      @flow.feeder[route[i].chosen] == (old @flow.feeder)[route[i].chosen]
    }

    spec before = @flow
    @flow.reroute(step.chosen, step.node)
    proof rerouting_moves_tip(before, @flow, network, source, is_target, step.node, step.chosen)
  }

  @flow.end_at(target)
}

fn FanSearch.cut_around_reached(edit self, network: Network) -> Cut {
  proved require is_listing(@reached, @distance), @distance.size == network.size()
  proved require @reached.size > 0
  claim @distance == old @distance
  claim result.side == @reached and result.is_sealed(network) and result.is_tight(network)

  side = copy @reached
  var separator = List<Int>()
  for at, node in side {
    invariant every i in 0..at {
      every next in network.neighbors[side[i]] { @distance[next] != unreached }
    }

    for neighbor in network.neighbors[node] {
      invariant has_spent_border(separator, side, old @distance, @distance, network)

      if @distance[neighbor] != unreached { continue }
      @distance[neighbor] = spent
      separator.push(neighbor)
    }
  }

  for at, node in separator {
    invariant @distance.size == network.size()
      and every other, d in @distance { d == (old @distance)[other] or separator[at..].has(other) }

    @distance[node] = unreached
  }

  Cut { separator, side }
}
