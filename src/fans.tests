import random
import ../tests/samples { random_links }
import ../tests/shapes { path }

// What a search found. Each path runs from a target back to a neighbor of the source.
data Outcome { paths: List<List<Int>>, bottleneck: Cut? }

// Searches as `find_bottleneck` does, and reads off the paths before they're cleared.
fn FanSearch.find(
  edit self,
  network: Network,
  source: Int,
  is_target: [Bool],
  wanted: Size,
) -> Outcome {
  bottleneck = @widen(network, source, is_target, wanted)
  paths = @flow.ends.map(end => {
    var nodes = List<Int>(), node = end
    while node != source {
      nodes.push(node)
      node = @flow.feeder[node]
    }

    nodes
  })

  @flow.clear()
  expect @find_bottleneck(network, source, is_target, wanted) == bottleneck
  Outcome { paths, bottleneck }
}

fn fan_to(network: Network, targets: [Int], wanted: Size) -> Outcome {
  var search = FanSearch.new(network)
  search.find(network, 0, List.filled_by(network.size(), node => targets.has(node)), wanted)
}

test "two routes that meet in one node count as one" {
  network = Network.new(6, path([0, 1, 3, 4]) + path([0, 2, 3, 5]))
  fan = fan_to(network, [4, 5], 2)
  expect fan.paths == [[4, 3, 1]]
  expect fan.bottleneck is some(cut) and cut.separator == [3] and cut.side.sorted() == [0, 1, 2]
}

// The shortest path is 0-1-2-3-4. The second path needs its end, and the first then has to back out
// of node 2 altogether.
test "an early path is moved out of the way of a later one" {
  links = path([0, 1, 2, 3, 4]) + path([0, 5, 6, 7, 3]) + path([1, 8, 9, 10, 11, 12])
  fan = fan_to(Network.new(13, links), [4, 12], 2)
  expect fan == Outcome { paths: [[4, 3, 7, 6, 5], [12, 11, 10, 9, 8, 1]], bottleneck: none }
}

// A fan and a cut of the same size show that neither can be bettered, so this needs no model.
test "a fan is as wide as was wanted, or as its bottleneck" (seed: u32) {
  var rng = random.new(seed)
  size = rng.between(2, 60)
  network = Network.new(size, random_links(edit rng, size, rng.between(100, 700) / size))
  var search = FanSearch.new(network)
  for source in 0..size {
    is_target = List.filled_by(size, node => node != source and rng.below(6) == 0)
    wanted = rng.below(7)
    fan = search.find(network, source, is_target, wanted)

    nodes = fan.paths.flatten() + [source]
    expect Set.of(nodes).size == nodes.size
    for found in fan.paths {
      expect is_target[found[0]]
      expect path(found + [source]).all(((a, b)) => network.neighbors[a].has(b))
    }

    if fan.bottleneck is some(cut) {
      expect cut.separator.size == fan.paths.size and fan.paths.size < wanted
      expect cut.side.has(source)
      for node in cut.side {
        expect not is_target[node] and not cut.separator.has(node)
        expect network.neighbors[node].all(next => cut.side.has(next) or cut.separator.has(next))
      }
    } else {
      expect fan.paths.size == wanted
    }
  }
}
