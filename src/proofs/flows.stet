// Each change that a search makes keeps its paths apart. The last two lemmas are the two halves of
// Menger's theorem.

part of flows

// The unfinished path takes over `chosen`, and so the node that fed it becomes the tip.
pub proof fn rerouting_moves_tip(
  before: Flow,
  after: Flow,
  network: Network,
  source: Int,
  is_target: [Bool],
  tip: Int,
  chosen: Int,
) {
  require before.is_fan(network, source, is_target, tip), not is_target[tip]
  require choices(network, tip).has(chosen), before.feeder[chosen] != source
  require after.feeder == before.feeder.with_item_at(chosen, tip), after.ends == before.ends
  claim after.is_fan(network, source, is_target, before.feeder[chosen])
}

// Fewer than k nodes can't block k paths. Otherwise, count the nodes that are removed or on the far
// side. They include the ends, and a different feeder for each node on the far side.
pub proof fn paths_tie(flow: Flow, network: Network, source: Int, is_target: [Bool]) {
  require flow.is_fan(network, source, is_target, source)
  claim is_tied(network, source, is_target, flow.ends.size)

  prove every division: Division<Int> {
    if is_threat(network, division, flow.ends.size) and not division.removed.has(source) {
      any end in flow.ends {
        not division.removed.has(end) and not division.parts(source, end)
      }
    }
  } by {
    if flow.ends.all(end => division.removed.has(end) or division.parts(source, end)) {
      far = range_list(0, network.size()).filter(node => division.parts(source, node))
      feeders = far.map(node => flow.feeder[node])
      prove every node in 0..network.size() {
        range_list(0, network.size())[node] == node
          and far.has(node) == division.parts(source, node)
      }

      prove every node in far {
        division.removed.has(flow.feeder[node]) or far.has(flow.feeder[node])
      }

      prove feeders.all_distinct(node => node)
      pigeonhole(feeders + flow.ends, node => node, far + division.removed)
    }
  }
}

// If a search can't get beyond `side`, the nodes around it are no more than the paths. That's
// because each node in it or around it has a feeder in it, and only the source feeds more than one.
pub proof fn bottleneck_is_narrow(
  flow: Flow,
  network: Network,
  source: Int,
  is_target: [Bool],
  side: [Int],
  around: [Int],
) {
  require flow.is_fan(network, source, is_target, source), side.has(source)
  require (side + around).all_distinct(node => node)
  require every node in side + around { flow.feeder.get(node) is some(from) and side.has(from) }
  claim around.size <= flow.ends.size

  starts = range_list(0, network.size()).filter(node => flow.feeder[node] == source)
  prove every node in 0..network.size() {
    range_list(0, network.size())[node] == node
      and starts.has(node) == (flow.feeder[node] == source)
  }

  // A node that the source feeds is given a key of its own, which is negative.
  keys = (side + around).map(node => if flow.feeder[node] == source {
    -1 - node
  } else {
    flow.feeder[node]
  })

  prove every key in keys { side.has(key) or starts.map(node => -1 - node).has(key) }
  pigeonhole(keys + [source], key => key, side + starts.map(node => -1 - node))
}
