// Finds all the bottlenecks of a fan that's as wide as it can be, and not just the nearest one.
//
// This is Picard and Queyranne's method. Each path crosses a bottleneck just once, so the source's
// side of one has the feeder of each node that's in it or next to it. And any set of nodes like
// that which has the source, and no target, is the side of a bottleneck. So no more paths need be
// found.

import ./flows { Flow }
import ./network { Network }

pub data Fan { network: read Network, flow: read Flow, source: Int, is_target: [Bool] }

// Scratch space for the source's side of a bottleneck, which can grow and then be cut back.
pub type Side { nodes: List<Int> = [], is_inside: List<Bool> }

pub fn Side.new(network: Network) -> Side { Side { is_inside: List.filled(network.size(), false) } }

fn Side.add(edit self, node: Int) {
  if @is_inside[node] { return }
  @is_inside[node] = true
  @nodes.push(node)
}

fn Side.truncate(edit self, size: Size) {
  for node in @nodes[size..] { @is_inside[node] = false }
  @nodes.truncate(size)
}

// Moves past a bottleneck, to the nearest one whose side also has `start`. Returns its separator,
// or none if there's no such bottleneck. Nodes that stay in the separator keep their order.
fn Side.advance(edit self, fan: Fan, separator: [Int], start: Int) -> List<Int>? {
  known = @nodes.size
  if not @grow(fan, start) { return none }

  var next_separator = separator.filter(node => not @is_inside[node])
  for node in @nodes[known..] {
    for next in fan.network.neighbors[node] {
      if not @is_inside[next] { next_separator.push_unique(next) }
    }
  }

  next_separator
}

// Adds `start` and all the nodes that have to come with it. Returns false if one is a target.
fn Side.grow(edit self, fan: Fan, start: Int) -> Bool {
  var at = @nodes.size
  @add(start)
  while at < @nodes.size {
    node = @nodes[at]
    if fan.is_target[node] { return false }
    @add(fan.flow.feeder[node])
    for next in fan.network.neighbors[node] { @add(fan.flow.feeder[next]) }
    at += 1
  }

  true
}

// The bottlenecks that are still to be found beyond one whose side has `size` nodes. They all have
// the first `pinned` nodes of its separator.
data Branch { size: Size, separator: List<Int>, pinned: Size = 0 }

// Adds the separator of each bottleneck, in rising order, but stops if there are more than `limit`.
internal fn Fan.list_separators(self, edit side: Side, limit: Size, edit found: Set<List<Int>>) {
  side.truncate(0)
  nearest = side.advance(self, [], @source) else return
  var pending: List<Branch> = [Branch { size: side.nodes.size, separator: nearest }]
  while found.size <= limit and pending.pop() is some(branch) {
    Branch { size, separator, pinned } = branch
    node = separator.get(pinned) else {
      found.put(separator.sorted())
      continue
    }

    // The node either stays in the separator, or ends up on the source's side. A branch always has
    // at least one bottleneck, so none of this is wasted.
    pending.push(Branch { size, separator, pinned: pinned + 1 })
    side.truncate(size)
    next = side.advance(self, separator, node) else continue
    if not separator[..pinned].any(kept => side.is_inside[kept]) {
      pending.push(Branch { size: side.nodes.size, separator: next, pinned })
    }
  }
}

// Flags each node that's in some bottleneck's separator. There can be far too many of those to
// list, but it's enough to look at the nearest one beyond each node that's been met.
internal fn Fan.flag_separators(self, edit side: Side, edit is_key: [Bool]) {
  side.truncate(0)
  nearest = side.advance(self, [], @source) else return
  size = side.nodes.size
  var met = Set.of(nearest), at = 0
  while at < met.size {
    side.truncate(size)
    if side.advance(self, nearest, met.key_at(at)) is some(next) { met.extend(next) }
    at += 1
  }

  for node in met { is_key[node] = true }
}
