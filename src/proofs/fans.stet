// What each phase of a round knows. The round makes progress because the depth-first search can't
// miss a target that the breadth-first one saw.

part of fans

// `reached` has each node that has a distance, once.
spec fn is_listing(reached: [Int], distance: [Int]) -> Bool {
  (every node in reached { 0 <= node < distance.size })
    and reached.all_distinct(node => node)
    and every node, d in distance { (d != unreached) == reached.has(node) }
}

spec fn can_step(network: Network, feeder: [Int], from: Int, to: Int) -> Bool {
  any chosen in choices(network, from) { feeder.get(chosen) == to }
}

// Each node but the source was reached in one step from an earlier one, which isn't a target.
spec fn are_layers(
  reached: [Int],
  distance: [Int],
  network: Network,
  feeder: [Int],
  source: Int,
  is_target: [Bool],
) -> Bool {
  reached.first() == source
    and distance.get(source) == 0
    and (every at, node in reached { distance.get(node) is some(d) and 0 <= d <= at })
    and every at in 1..reached.size {
      any earlier in 0..at {
        is_target.get(reached[earlier]) == false
          and distance[reached[at]] == distance[reached[earlier]] + 1
          and can_step(network, feeder, reached[earlier], reached[at])
      }
    }
}

proof fn layers_grow(
  reached: [Int],
  distance: [Int],
  network: Network,
  feeder: [Int],
  source: Int,
  is_target: [Bool],
  at: Int,
  chosen: Int,
) {
  require is_listing(reached, distance)
  require are_layers(reached, distance, network, feeder, source, is_target)
  require 0 <= at < reached.size, is_target.get(reached[at]) == false
  require choices(network, reached[at]).has(chosen), 0 <= chosen < feeder.size
  require distance.get(feeder[chosen]) == unreached

  spec next = feeder[chosen]
  spec after = distance.with_item_at(next, distance[reached[at]] + 1)
  claim is_listing(reached + [next], after)
  claim are_layers(reached + [next], after, network, feeder, source, is_target)
}

proof fn layers_have_links(
  reached: [Int],
  distance: [Int],
  network: Network,
  flow: Flow,
  source: Int,
  is_target: [Bool],
) {
  require flow.is_fan(network, source, is_target, source), is_listing(reached, distance)
  require are_layers(reached, distance, network, flow.feeder, source, is_target)
  claim every node in reached { node == source or network.has_links(node) }
}

// Each step from the node leads to one that has been reached.
spec fn is_expanded(node: Int, distance: [Int], network: Network, feeder: [Int]) -> Bool {
  every chosen in choices(network, node) {
    feeder.get(chosen) is some(next) and distance.get(next) is some(d) and d != unreached
  }
}

// Only nodes other than the source that were reached have been spent.
spec fn is_spending(measured: [Int], distance: [Int]) -> Bool {
  distance.size == measured.size
    and every node, d in distance { d == measured[node] or (d == spent and measured[node] > 0) }
}

spec fn Step.leads_to(self, next: Int, network: Network, feeder: [Int]) -> Bool {
  choices(network, @node).has(@chosen) and feeder.get(@chosen) == next
}

// The route starts at the source, and each step's latest choice leads to the next step.
spec fn is_route(
  route: [Step],
  network: Network,
  feeder: [Int],
  source: Int,
  is_target: [Bool],
) -> Bool {
  (route.is_empty() or route[0].node == source)
    and route.all_distinct(step => step.node)
    and (every step in route {
      is_target.get(step.node) == false and step.choices_made <= choices(network, step.node).size
    })
    and every at in 1..route.size { route[at - 1].leads_to(route[at].node, network, feeder) }
}

spec fn choices_left(route: [Step], network: Network) -> Int {
  step = route.last() else return 0
  choices(network, step.node).size - step.choices_made
}

// No choice that has been tried leads to a target, or to an unspent node in the next layer.
spec fn are_dead_ends(
  route: [Step],
  measured: [Int],
  distance: [Int],
  network: Network,
  feeder: [Int],
  source: Int,
  is_target: [Bool],
) -> Bool {
  every node, layer in measured {
    if node == source or distance.get(node) == spent {
      every number, chosen in choices(network, node) {
        (route.get(layer) is some(step) and step.node == node and step.choices_made <= number)
          or (feeder.get(chosen) is some(next)
            and is_target.get(next) == false
            and distance.get(next) != layer + 1)
      }
    }
  }
}

// If the route has backed all the way out, each layer in turn was spent, and has no target.
proof fn no_target_is_missed(
  reached: [Int],
  measured: [Int],
  distance: [Int],
  network: Network,
  feeder: [Int],
  source: Int,
  is_target: [Bool],
) {
  require are_layers(reached, measured, network, feeder, source, is_target)
  require is_spending(measured, distance), is_target.get(source) == false
  require are_dead_ends([], measured, distance, network, feeder, source, is_target)
  claim every node in reached { is_target.get(node) == false }

  prove every at in 0..reached.size {
    is_target.get(reached[at]) == false
      and (reached[at] == source or distance[reached[at]] == spent)
  }
}

// The separator has the neighbors of `side` that were unreached, and are now spent.
spec fn has_spent_border(
  separator: [Int],
  side: [Int],
  before: [Int],
  distance: [Int],
  network: Network,
) -> Bool {
  distance.size == before.size
    and separator.all_distinct(node => node)
    and (every node in separator {
      before.get(node) == unreached and any inner in side { network.is_linked(inner, node) }
    })
    and every node, d in distance {
      d == if separator.has(node) { spent } else { before[node] }
    }
}

proof fn neighbors_tie(network: Network, node: Int, is_target: [Bool]) {
  require 0 <= node < network.size(), is_target.size == network.size()

  spec k = network.neighbors[node].count(neighbor => is_target[neighbor])
  claim is_tied(network, node, is_target, k)

  near = network.neighbors[node].filter(neighbor => is_target[neighbor])
  prove every division: Division<Int> {
    if division.removed.size < k {
      any neighbor in near { not division.removed.has(neighbor) }
    }
  } by {
    one_is_left(near, division.removed)
  }
}

pub proof fn count_targets(is_target: [Bool], targets: [Int]) {
  require targets.all_distinct(node => node), every node in targets { is_target.get(node) == true }
  claim has_at_least(is_target, targets.size)

  prove every removed: List<Int> {
    if removed.size < targets.size {
      any node in targets { not removed.has(node) }
    }
  } by {
    one_is_left(targets, removed)
  }
}
