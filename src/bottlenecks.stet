// Finds all the bottlenecks of a fan that's as wide as it can be, and not just the nearest one.
//
// This is Picard and Queyranne's method. Each path crosses a bottleneck just once, so the source's
// side of one has the feeder of each node that's in it or next to it. And any set of nodes like
// that which has the source, and no target, is the side of a bottleneck. So no more paths need be
// found.

part proofs/bottlenecks

import ./divisions {
  Division, are_separators, has_at_least, is_clean, is_in_a_separator, is_separator,
  is_unprotected_separator, spares, splits, strands, withstands,
}
import ./flows { Flow, bottleneck_is_narrow }
import ./groups { is_within }
import ./network { Network }

pub data Fan { network: read Network, flow: read Flow, source: Int, is_target: [Bool] }

pub spec fn Fan.width(self) -> Int { @flow.ends.size }

// No separator is narrower than the fan, and none that's as wide can have all the targets.
pub spec fn Fan.is_sound(self) -> Bool {
  @flow.is_fan(@network, @source, @is_target, @source)
    and withstands(@network, @width())
    and has_at_least(@is_target, @width() + 1)
}

pub spec fn Fan.is_blocked_by(self, division: Division<Int>) -> Bool {
  strands(@network, division, @source, @is_target, @width())
}

// Scratch space for the source's side of a bottleneck, which can grow and then be cut back.
pub type Side { nodes: List<Int> = [], pub readonly is_inside: List<Bool> }
  claim @nodes.all_distinct(node => node) and every node in @nodes { 0 <= node < @is_inside.size }
  claim every node, flag in @is_inside { flag == @nodes.has(node) }

pub fn Side.new(network: Network) -> Side {
  claim result.is_inside.size == network.size()

  Side { is_inside: List.filled(network.size(), false) }
}

fn Side.add(edit self, node: Int) {
  proved require 0 <= node < @is_inside.size
  claim @is_inside.size == old @is_inside.size
  claim @nodes == if (old @nodes).has(node) { old @nodes } else { old @nodes + [node] }

  if @is_inside[node] { return }
  @is_inside[node] = true
  @nodes.push(node)
}

fn Side.truncate(edit self, size: Size) {
  proved require size <= @nodes.size
  claim @is_inside.size == old @is_inside.size and @nodes == (old @nodes)[..size]

  for at in size..@nodes.size {
    invariant every node, flag in @is_inside { not flag or @nodes.has(node) }

    @is_inside[@nodes[at]] = false
  }

  @nodes.truncate(size)
}

// Moves past a bottleneck, to the nearest one whose side also has `start`. Returns its separator,
// or none if there's no such bottleneck. Nodes that stay in the separator keep their order.
fn Side.advance(edit self, fan: Fan, separator: [Int], start: Int) -> List<Int>? {
  proved require fan.is_sound(), @is_inside.size == fan.network.size(), 0 <= start < @is_inside.size
  proved require fan.is_closed(@nodes), is_border(separator, @nodes, fan.network)
  claim @is_inside.size == fan.network.size() and (old @nodes).is_prefix_of(@nodes)
  claim if result is some(next) {
    @nodes.has(start)
      and fan.is_closed(@nodes)
      and is_border(next, @nodes, fan.network)
      and separator.filter(node => not @nodes.has(node)).is_prefix_of(next)
  }

  // It goes no further than it has to.
  claim every goal: Division<Int> {
    if fan.is_behind(old @nodes, goal) and goal.joins(fan.source, start) {
      result is not none and fan.is_behind(@nodes, goal)
    }
  }

  known = @nodes.size
  if not @grow(fan, start) { return none }
  @border(fan.network, separator, known)
}

// Adds `start` and all the nodes that have to come with it. Returns false if one is a target.
fn Side.grow(edit self, fan: Fan, start: Int) -> Bool {
  proved require fan.is_sound(), @is_inside.size == fan.network.size(), 0 <= start < @is_inside.size
  proved require fan.is_closed(@nodes)
  claim @is_inside.size == fan.network.size() and (old @nodes).is_prefix_of(@nodes)
  claim if result { @nodes.has(start) and fan.is_closed(@nodes) }
  claim every goal: Division<Int> {
    if fan.is_behind(old @nodes, goal) and goal.joins(fan.source, start) {
      result and fan.is_behind(@nodes, goal)
    }
  }

  var at = @nodes.size
  @add(start)
  while at < @nodes.size {
    decreases fan.network.size() - at
    invariant every i in 0..at { fan.is_expanded(@nodes[i], @nodes) }

    proof pigeonhole_in_range(@nodes, node => node, 0, fan.network.size())
    node = @nodes[at]
    if fan.is_target[node] { return false }
    @add_feeders(fan, node)
    at += 1
  }

  true
}

// Adds the feeders of the node and of its neighbors.
fn Side.add_feeders(edit self, fan: Fan, node: Int) {
  proved require fan.is_sound(), @is_inside.size == fan.network.size()
  proved require @nodes.has(node), fan.is_target.get(node) == false
  claim @is_inside.size == fan.network.size() and (old @nodes).is_prefix_of(@nodes)
  claim fan.is_expanded(node, @nodes)
  claim every goal: Division<Int> {
    if fan.is_behind(old @nodes, goal) { fan.is_behind(@nodes, goal) }
  }

  proof feeders_are_behind(fan, node)
  @add(fan.flow.feeder[node])
  for next in fan.network.neighbors[node] { @add(fan.flow.feeder[next]) }
}

// Returns the nodes around the side, given those that were around its first `known` nodes.
fn Side.border(self, network: Network, earlier: [Int], known: Size) -> List<Int> {
  proved require @is_inside.size == network.size(), known <= @nodes.size
  proved require is_border(earlier, @nodes[..known], network)
  claim is_border(result, @nodes, network)
  claim earlier.filter(node => not @nodes.has(node)).is_prefix_of(result)

  var around = earlier.filter(node => not @is_inside[node])
  spec kept = around
  for at in known..@nodes.size {
    invariant kept.is_prefix_of(around) and are_around(around, @nodes, network)
    invariant every i in 0..at {
      every next in network.neighbors[@nodes[i]] { @nodes.has(next) or around.has(next) }
    }

    for done, next in network.neighbors[@nodes[at]] {
      invariant every i in 0..done {
        @nodes.has(network.neighbors[@nodes[at]][i]) or around.has(network.neighbors[@nodes[at]][i])
      }

      if not @is_inside[next] { around.push_unique(next) }
    }
  }

  around
}

// The bottlenecks that are still to be found beyond one whose side has `size` nodes. They all have
// the first `pinned` nodes of its separator.
data Branch { size: Size, separator: List<Int>, pinned: Size = 0 }

// Adds the separator of each bottleneck, in rising order, but stops if there are more than `limit`.
internal fn Fan.list_separators(self, edit side: Side, limit: Size, edit found: Set<List<Int>>) {
  proved require @is_sound(), side.is_inside.size == @network.size()
  proved require are_separators(@network, found.keys(), @width())
  claim side.is_inside.size == @network.size()
  claim are_separators(@network, found.keys(), @width())
  claim (old found).keys().is_prefix_of(found.keys())
  claim found.size > limit or every goal: Division<Int> {
    if @is_blocked_by(goal) { is_found(goal, found.keys()) }
  }

  side.truncate(0)
  nearest = side.advance(self, [], @source) else return
  var pending: List<Branch> = [Branch { size: side.nodes.size, separator: nearest }]
  proof whole_side_is_a_branch(self, pending[0], side.nodes)
  while found.size <= limit {
    decreases pending.sum(branch => most_branches(branch.choices_left(@network)))
    invariant side.is_inside.size == @network.size()
    invariant are_separators(@network, found.keys(), @width())
    invariant (old found).keys().is_prefix_of(found.keys())
    invariant @is_on_track(pending, side.nodes, found.keys())

    spec stack = pending
    spec nodes = side.nodes
    spec listed = found.keys()
    branch = pending.pop() else break
    if branch.pinned == branch.separator.size {
      spec leaf = branch
      separator = branch.separator.sorted()
      proof border_is_a_separator(self, side.nodes[..leaf.size], leaf.separator, separator)
      proof leaf_is_found(self, stack, nodes, separator)
      found.put(separator)
      continue
    }

    // The next node either stays in the separator, or ends up on the source's side. A branch always
    // has at least one bottleneck, so none of this is wasted.
    beyond = @pass_next_node(branch, edit side)
    pending.push(Branch { ..branch, pinned: branch.pinned + 1 })
    if beyond is some(next) { pending.push(next) }
    proof fork_is_on_track(self, stack, nodes, beyond, pending, side.nodes, listed)
    proof fewer_branches(@network, stack, beyond, pending)
  }
}

// Returns the branch in which the first node that isn't pinned is on the source's side, if any.
fn Fan.pass_next_node(self, branch: Branch, edit side: Side) -> Branch? {
  proved require @is_sound(), side.is_inside.size == @network.size()
  proved require @is_branch(branch, side.nodes), branch.pinned < branch.separator.size
  claim side.is_inside.size == @network.size()
  claim @has_passed(branch, old side.nodes, result, side.nodes)

  Branch { size, separator, pinned } = branch
  side.truncate(size)
  next = side.advance(self, separator, separator[pinned]) else return none
  if separator[..pinned].any(node => side.is_inside[node]) { return none }
  proof pinned_nodes_stay(separator, pinned, side.nodes, next)
  beyond = Branch { size: side.nodes.size, separator: next, pinned }
  proof whole_side_is_a_branch(self, beyond, side.nodes)
  beyond
}

// One of those that have been found has only nodes that the division removes.
pub spec fn is_found(division: Division<Int>, found: [List<Int>]) -> Bool {
  any separator in found { is_within(separator, division.removed) }
}

// Flags each node that's in some bottleneck's separator. There can be far too many of those to
// list, but it's enough to look at the nearest one beyond each node that's been met.
internal fn Fan.flag_separators(self, edit side: Side, edit is_key: [Bool]) {
  proved require @is_sound(), side.is_inside.size == @network.size(), is_key.size == @network.size()
  claim side.is_inside.size == @network.size()
  claim every node, flag in is_key {
    if (old is_key)[node] { flag } else { not flag or is_in_a_separator(@network, node, @width()) }
  }

  claim every goal: Division<Int> {
    if @is_blocked_by(goal) {
      every node in goal.removed { is_key.get(node) == true }
    }
  }

  side.truncate(0)
  nearest = side.advance(self, [], @source) else return
  proof border_is_a_separator(self, side.nodes, nearest, nearest)
  size = side.nodes.size
  var met = Set.of(nearest), at = 0
  spec first = side.nodes
  spec var sides: List<List<Int>> = [first]
  while at < met.size {
    decreases @network.size() - at
    invariant side.is_inside.size == @network.size() and first.is_prefix_of(side.nodes)
    invariant 0 <= at <= met.size and @has_explored(sides, met.keys(), at)

    proof pigeonhole_in_range(met.keys(), node => node, 0, @network.size())
    spec earlier = met.keys()
    side.truncate(size)
    prove side.nodes == first
    if side.advance(self, nearest, met.key_at(at)) is some(next) {
      met.extend(next)
      prove earlier.is_prefix_of(met.keys())
      prove is_within(next, met.keys())
      prove every node in met.keys() { earlier.has(node) or next.has(node) }
      prove side.nodes.has(@source)
      proof explored_one_more(self, sides, earlier, at, side.nodes, next, met.keys())
      spec sides += [side.nodes]
    }

    at += 1
  }

  proof all_have_been_met(self, sides, met.keys())
  for node in met.keys() { is_key[node] = true }
}

// Returns the separator of the nearest bottleneck that has no protected node, in rising order. A
// protected node that's next to the source's side can only be on that side, so there's no choice to
// make.
internal fn Fan.unprotected_separator(self, edit side: Side, is_protected: [Bool]) -> List<Int>? {
  proved require @is_sound(), side.is_inside.size == @network.size()
  proved require is_protected.size == @network.size()
  claim side.is_inside.size == @network.size()
  claim match result {
    some(nodes) => is_unprotected_separator(@network, nodes, is_protected, @width())
    none => every goal: Division<Int> {
      not (@is_blocked_by(goal) and spares(goal.removed, is_protected))
    }
  }

  side.truncate(0)
  if not side.grow(self, @source) { return none }
  var at = 0
  while at < side.nodes.size {
    decreases @network.size() - at
    invariant @is_behind_all_that_spare(side.nodes, is_protected)
    invariant every i in 0..at {
      has_all_protected(side.nodes, @network.neighbors[side.nodes[i]], is_protected)
    }

    proof pigeonhole_in_range(side.nodes, node => node, 0, @network.size())
    spec earlier = side.nodes
    node = side.nodes[at]
    for done, next in @network.neighbors[node] {
      invariant earlier.is_prefix_of(side.nodes)
      invariant @is_behind_all_that_spare(side.nodes, is_protected)
      invariant has_all_protected(side.nodes, @network.neighbors[node][..done], is_protected)

      if is_protected[next] and not side.grow(self, next) { return none }
    }

    at += 1
  }

  border = side.border(@network, [], 0)
  spec unsorted = border
  separator = border.sorted()
  proof border_is_a_separator(self, side.nodes, unsorted, separator)
  separator
}
