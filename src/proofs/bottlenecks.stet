// A goal is any division that blocks the fan with no more nodes than it has paths. Each search
// keeps some side behind each goal, until it has found that goal's separator.

part of bottlenecks

// The node isn't a target, and the side has its feeder and those of its neighbors.
spec fn Fan.is_expanded(self, node: Int, side: [Int]) -> Bool {
  @is_target.get(node) == false
    and (@flow.feeder.get(node) is some(from) and side.has(from))
    and @network.neighbors.get(node) is some(row)
    and every next in row { @flow.feeder.get(next) is some(other) and side.has(other) }
}

spec fn Fan.is_closed(self, side: [Int]) -> Bool {
  side.all_distinct(node => node) and every node in side { @is_expanded(node, side) }
}

// Each is outside the side, and is linked to it.
spec fn are_around(nodes: [Int], side: [Int], network: Network) -> Bool {
  nodes.all_distinct(node => node) and every node in nodes {
    not side.has(node) and any inner in side { network.is_linked(inner, node) }
  }
}

spec fn is_border(separator: [Int], side: [Int], network: Network) -> Bool {
  network.has_nodes(side) and are_around(separator, side, network) and every node in side {
    every next in network.neighbors[node] { side.has(next) or separator.has(next) }
  }
}

// The goal blocks the fan, and leaves all of this side with the source.
spec fn Fan.is_behind(self, side: [Int], goal: Division<Int>) -> Bool {
  @is_blocked_by(goal) and every node in side { goal.joins(@source, node) }
}

// Count the nodes that are removed or on the far side, as `paths_tie` does. The ends and the far
// side's feeders use them all up, so none is left to feed a node that isn't on the far side.
proof fn feeder_is_behind(fan: Fan, goal: Division<Int>, chosen: Int) {
  require fan.is_sound(), fan.is_blocked_by(goal)
  require 0 <= chosen < fan.network.size(), not goal.parts(fan.source, chosen)
  claim goal.joins(fan.source, fan.flow.feeder[chosen])

  if not goal.joins(fan.source, fan.flow.feeder[chosen]) {
    far = range_list(0, fan.network.size()).filter(node => goal.parts(fan.source, node))
    prove every node in 0..fan.network.size() {
      range_list(0, fan.network.size())[node] == node
        and far.has(node) == goal.parts(fan.source, node)
    }

    fed = far + [chosen]
    prove every node in fed {
      goal.removed.has(fan.flow.feeder[node]) or far.has(fan.flow.feeder[node])
    }

    feeders = fed.map(node => fan.flow.feeder[node])
    prove feeders.all_distinct(node => node)
    pigeonhole(feeders + fan.flow.ends, node => node, far + goal.removed)
  }
}

proof fn feeders_are_behind(fan: Fan, node: Int) {
  require fan.is_sound(), 0 <= node < fan.network.size()
  claim every goal: Division<Int> {
    if fan.is_blocked_by(goal) and goal.joins(fan.source, node) {
      goal.joins(fan.source, fan.flow.feeder[node]) and every next in fan.network.neighbors[node] {
        goal.joins(fan.source, fan.flow.feeder[next])
      }
    }
  } by {
    feeder_is_behind(fan, goal, node)

    // No link crosses the goal, so a neighbor isn't on the far side either.
    prove every next in fan.network.neighbors[node] {
      goal.joins(fan.source, fan.flow.feeder[next])
    } by {
      feeder_is_behind(fan, goal, next)
    }
  }
}

// Some target is left beyond a side that has none, so what holds that side splits the network.
proof fn side_splits(fan: Fan, division: Division<Int>) {
  require fan.is_sound(), is_clean(fan.network, division), division.removed.size <= fan.width()
  require division.side.has(fan.source), not division.removed.has(fan.source)
  require every node in division.side { fan.is_target.get(node) == false }
  claim splits(fan.network, division) and division.removed.size == fan.width()
}

proof fn border_is_a_separator(fan: Fan, side: [Int], border: [Int], separator: [Int]) {
  require fan.is_sound(), fan.is_closed(side), side.has(fan.source)
  require is_border(border, side, fan.network), is_permutation(separator, border)
  claim separator.size == fan.width() and is_separator(fan.network, separator)
  claim every node in separator { is_in_a_separator(fan.network, node, fan.width()) }

  bottleneck_is_narrow(fan.flow, fan.network, fan.source, fan.is_target, side, border)
  side_splits(fan, Division { removed: separator, side })
}

spec fn Fan.is_branch(self, branch: Branch, nodes: [Int]) -> Bool {
  branch.size <= nodes.size
    and branch.size <= @network.size()
    and branch.pinned <= branch.separator.size
    and branch.separator.size == @width()
    and nodes[..branch.size].has(@source)
    and @is_closed(nodes[..branch.size])
    and is_border(branch.separator, nodes[..branch.size], @network)
}

proof fn whole_side_is_a_branch(fan: Fan, branch: Branch, side: [Int]) {
  require fan.is_sound(), fan.is_closed(side), side.has(fan.source)
  require is_border(branch.separator, side, fan.network)
  require branch.size == side.size, branch.pinned <= branch.separator.size
  claim fan.is_branch(branch, side) and side[..branch.size] == side

  border_is_a_separator(fan, side, branch.separator, branch.separator)
  pigeonhole_in_range(side, node => node, 0, fan.network.size())
}

spec fn Fan.leads_to(self, branch: Branch, nodes: [Int], goal: Division<Int>) -> Bool {
  branch.size <= nodes.size
    and @is_behind(nodes[..branch.size], goal)
    and every at, node in branch.separator { at >= branch.pinned or not goal.joins(@source, node) }
}

// Each branch's side starts the next one's, and each goal has been found or is in some branch.
spec fn Fan.is_on_track(self, pending: [Branch], nodes: [Int], found: [List<Int>]) -> Bool {
  (every branch in pending { @is_branch(branch, nodes) })
    and (every j, later in pending {
      every i in 0..j { pending[i].size <= later.size }
    })
    and every goal: Division<Int> {
      if @is_blocked_by(goal) {
        is_found(goal, found) or any branch in pending { @leads_to(branch, nodes, goal) }
      }
    }
}

// `beyond` has each of the branch's goals that leaves its next node with the source.
spec fn Fan.has_passed(self, branch: Branch, before: [Int], beyond: Branch?, after: [Int]) -> Bool {
  branch.size <= before.size
    and branch.pinned < branch.separator.size
    and before[..branch.size].is_prefix_of(after)
    and (beyond is not some(_)
      or (beyond is some(next)
        and @is_branch(next, after)
        and next.size > branch.size
        and next.pinned == branch.pinned
        and next.separator.size == branch.separator.size))
    and every goal: Division<Int> {
      if @leads_to(branch, before, goal) and goal.joins(@source, branch.separator[branch.pinned]) {
        beyond is some(next) and @leads_to(next, after, goal)
      }
    }
}

proof fn pinned_nodes_stay(separator: [Int], pinned: Int, side: [Int], next: [Int]) {
  require 0 <= pinned <= separator.size, every node in separator[..pinned] { not side.has(node) }
  require separator.filter(node => not side.has(node)).is_prefix_of(next)
  claim separator[..pinned].is_prefix_of(next)
}

proof fn leaf_is_found(fan: Fan, stack: [Branch], nodes: [Int], separator: [Int]) {
  require stack.size > 0

  spec leaf = stack[stack.size - 1]

  require fan.is_branch(leaf, nodes), leaf.pinned == leaf.separator.size
  require is_permutation(separator, leaf.separator)

  claim every goal: Division<Int> {
    if fan.leads_to(leaf, nodes, goal) { is_within(separator, goal.removed) }
  }
}

// The last branch has been replaced by one that pins another node, and then by `beyond`.
spec fn has_forked(stack: [Branch], beyond: Branch?, pending: [Branch]) -> Bool {
  last = stack.last() else return false
  held = pending.get(stack.size - 1) else return false
  pending[..stack.size - 1] == stack[..stack.size - 1]
    and (held.size, held.pinned) == (last.size, last.pinned + 1)
    and held.separator == last.separator
    and match beyond {
      some(next) => pending.size == stack.size + 1 and pending[stack.size] == next
      none => pending.size == stack.size
    }
}

proof fn fork_is_on_track(
  fan: Fan,
  stack: [Branch],
  before: [Int],
  beyond: Branch?,
  pending: [Branch],
  after: [Int],
  found: [List<Int>],
) {
  require fan.is_on_track(stack, before, found), has_forked(stack, beyond, pending)
  require fan.has_passed(stack[stack.size - 1], before, beyond, after)
  claim fan.is_on_track(pending, after, found)
}

spec fn Branch.choices_left(self, network: Network) -> Int {
  network.size() - @size + @separator.size - @pinned
}

// A loose limit on how many branches can come of one, itself included.
spec fn most_branches(choices: Int) -> Int {
  claim result >= 1

  if choices <= 0 { 1 } else { 1 + 2 * most_branches(choices - 1) }
}

proof fn more_choices_more_branches(small: Int, large: Int) {
  require small <= large
  decreases large - small
  claim most_branches(small) <= most_branches(large)

  if small < large { more_choices_more_branches(small, large - 1) }
}

proof fn fewer_branches(network: Network, stack: [Branch], beyond: Branch?, pending: [Branch]) {
  require has_forked(stack, beyond, pending)

  spec choices = stack[stack.size - 1].choices_left(network)

  require choices > 0, if beyond is some(next) { next.choices_left(network) < choices }

  claim pending.sum(branch => most_branches(branch.choices_left(network)))
    < stack.sum(branch => most_branches(branch.choices_left(network)))

  if beyond is some(next) {
    more_choices_more_branches(next.choices_left(network), choices - 1)
  }
}

// Only nodes that have been met are around these sides. Each goal that leaves the source or one of
// the first `done` nodes on the source's side has one of these behind it that has that node.
spec fn Fan.has_explored(self, sides: [List<Int>], met: [Int], done: Int) -> Bool {
  @network.has_nodes(met)
    and (every node in met { is_in_a_separator(@network, node, @width()) })
    and (every side in sides {
      @network.has_nodes(side) and every node in side {
        every next in @network.neighbors[node] { side.has(next) or met.has(next) }
      }
    })
    and every goal: Division<Int> {
      if @is_blocked_by(goal) {
        @has_reached(sides, @source, goal) and every at, node in met {
          if at < done and goal.joins(@source, node) { @has_reached(sides, node, goal) }
        }
      }
    }
}

spec fn Fan.has_reached(self, sides: [List<Int>], node: Int, goal: Division<Int>) -> Bool {
  claim if result { goal.joins(@source, node) }

  any side in sides { side.has(node) and @is_behind(side, goal) }
}

proof fn explored_one_more(
  fan: Fan,
  sides: [List<Int>],
  earlier: [Int],
  at: Int,
  side: List<Int>,
  border: [Int],
  met: [Int],
) {
  require fan.is_sound(), fan.has_explored(sides, earlier, at), 0 <= at < earlier.size
  require fan.is_closed(side), is_border(border, side, fan.network)
  require side.has(fan.source), side.has(earlier[at]), earlier.is_prefix_of(met)
  require is_within(border, met), every node in met { earlier.has(node) or border.has(node) }
  require every goal: Division<Int> {
    if fan.is_blocked_by(goal) and goal.joins(fan.source, earlier[at]) { fan.is_behind(side, goal) }
  }

  claim fan.has_explored(sides + [side], met, at + 1)

  border_is_a_separator(fan, side, border, border)
  prove fan.network.has_nodes(met)
  prove every goal: Division<Int> {
    every node: Int {
      if fan.has_reached(sides, node, goal) { fan.has_reached(sides + [side], node, goal) }
    }
  }

  prove every goal: Division<Int> {
    if fan.is_behind(side, goal) { fan.has_reached(sides + [side], earlier[at], goal) }
  }
}

// Together, the sides behind a goal are held by just those of its nodes that have been met. If that
// weren't all of them, it would be too small a separator.
proof fn all_have_been_met(fan: Fan, sides: [List<Int>], met: [Int]) {
  require fan.is_sound(), fan.has_explored(sides, met, met.size)
  claim every goal: Division<Int> {
    if fan.is_blocked_by(goal) { is_within(goal.removed, met) }
  } by {
    side = range_list(0, fan.network.size()).filter(node => fan.has_reached(sides, node, goal))
    prove every node in 0..fan.network.size() {
      range_list(0, fan.network.size())[node] == node
        and side.has(node) == fan.has_reached(sides, node, goal)
    }

    removed = goal.removed.filter(node => met.has(node))
    prove every node in side { goal.joins(fan.source, node) }
    prove every node in side {
      every next in fan.network.neighbors[node] {
        fan.has_reached(sides, next, goal) or (met.has(next) and not goal.parts(node, next))
      }
    }

    prove every node in met { not goal.joins(fan.source, node) or side.has(node) }
    prove every node in side {
      every next in fan.network.neighbors[node] { side.has(next) or removed.has(next) }
    }

    side_splits(fan, Division { removed, side })
  }
}

spec fn has_all_protected(side: [Int], nodes: [Int], is_protected: [Bool]) -> Bool {
  every node in nodes { is_protected.get(node) != true or side.has(node) }
}

spec fn Fan.is_behind_all_that_spare(self, side: [Int], is_protected: [Bool]) -> Bool {
  every goal: Division<Int> {
    if @is_blocked_by(goal) and spares(goal.removed, is_protected) { @is_behind(side, goal) }
  }
}
