// Drops links that make no difference to a network's small separators.
//
// This is Nagamochi and Ibaraki's method. The nodes are visited in turn, and each keeps its links
// to the first k + 1 neighbors that are visited before it. The next to be visited is always one
// that has kept the most.

import ./network { Network }

// Returns a network with at most k + 1 links for each node. Without any k nodes or fewer, it falls
// into just the same sides as this one does.
internal fn thinned(network: Network, k: Size) -> Network {
  var queue = Queue.new(network, k + 1), kept = List<(Int, Int)>()
  while queue.pop() is some(node) {
    for next in network.neighbors[node] {
      if queue.is_waiting[next] and queue.scores[next] <= k {
        queue.promote(next)
        kept.push((node, next))
      }
    }
  }

  Network.new(network.size(), kept)
}

// The nodes that haven't been visited, each with a score that starts at 0.
type Queue {
  is_waiting: List<Bool>,
  scores: List<Int>,
  // For each score, nodes that have had it.
  by_score: List<List<Int>>,
}

fn Queue.new(network: Network, top_score: Size) -> Queue {
  Queue {
    is_waiting: List.filled(network.size(), true),
    scores: List.filled(network.size(), 0),
    by_score: [network.nodes()] + List.filled(top_score, List<Int>()),
  }
}

fn Queue.promote(edit self, node: Int) {
  @scores[node] += 1
  @by_score[@scores[node]].push(node)
}

// Removes and returns a node that has the highest score.
fn Queue.pop(edit self) -> Int? {
  for score in reverse 0..@by_score.size {
    while @by_score[score].pop() is some(node) {
      if @is_waiting[node] {
        @is_waiting[node] = false
        return node
      }
    }
  }

  none
}
