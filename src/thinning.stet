// Drops links that make no difference to a network's small separators.
//
// This is Nagamochi and Ibaraki's method. The nodes are visited in turn, and each keeps its links
// to the first k + 1 neighbors that are visited before it. The next to be visited is always one
// that has kept the most.

part proofs/thinning

import ./divisions { Division, have_same_sides, is_clean }
import ./network { Network, is_listed }

// Returns a network with at most k + 1 links for each node. Without any k nodes or fewer, it falls
// into just the same sides as this one does.
internal fn thinned(network: Network, k: Size) -> Network {
  proved require k < network.size()
  claim have_same_sides(result, network, k)

  var queue = Queue.new(network, k + 1), kept = List<(Int, Int)>()
  loop {
    decreases queue.is_waiting.count(flag => flag)

    // Whatever splits the kept links splits all those of the nodes that have been visited.
    invariant loses_nothing(network, k, kept, queue.is_waiting, queue.scores)

    spec before = queue
    spec earlier = kept
    node = queue.pop() else break
    queue.keep_links(network, node, k, edit kept)
    proof visit_loses_nothing(network, k, node, earlier, kept, before, queue)
  }

  thin = Network.new(network.size(), kept)
  proof thin_is_alike(thin, network, k, kept, queue)
  thin
}

// The nodes that haven't been visited, each with a score of how many links it has kept.
type Queue {
  is_waiting: List<Bool>,
  scores: List<Int>,
  // For each score, nodes that have had it.
  by_score: List<List<Int>>,
}
  claim @scores.size == @is_waiting.size
  claim every score, nodes in @by_score {
    every node in nodes { 0 <= node < @scores.size and @scores[node] >= score }
  }

  claim every node, score in @scores {
    0 <= score < @by_score.size and (not @is_waiting[node] or @by_score[score].has(node))
  }

fn Queue.new(network: Network, top_score: Size) -> Queue {
  proved require top_score <= network.size()
  claim result.is_waiting.size == network.size() and not result.is_waiting.has(false)
  claim result.by_score.size == top_score + 1 and every score in result.scores { score == 0 }

  var by_score = List.filled(top_score, List<Int>())
  by_score.insert(0, network.nodes())
  Queue {
    is_waiting: List.filled(network.size(), true),
    scores: List.filled(network.size(), 0),
    by_score,
  }
}

// Keeps the node's links to those of its neighbors that are waiting, and have room for one more.
fn Queue.keep_links(edit self, network: Network, node: Int, k: Size, edit kept: List<(Int, Int)>) {
  proved require @is_waiting.size == network.size(), @by_score.size == k + 2
  proved require 0 <= node < network.size()
  claim @is_waiting == old @is_waiting and @by_score.size == k + 2
  claim has_kept(node, network.neighbors[node], k, old kept, kept, old @scores, self)

  for next in network.neighbors[node] {
    if @is_waiting[next] and @scores[next] <= k {
      @promote(next)
      kept.push((node, next))
    }
  }
}

fn Queue.promote(edit self, node: Int) {
  proved require 0 <= node < @scores.size, @scores[node] + 1 < @by_score.size
  claim @is_waiting == old @is_waiting and @by_score.size == old @by_score.size
  claim @scores == (old @scores).with_item_at(node, (old @scores)[node] + 1)

  @scores[node] += 1
  @by_score[@scores[node]].push(node)
}

// Removes and returns a node that has the highest score.
fn Queue.pop(edit self) -> Int? {
  claim @scores == old @scores and @by_score.size == old @by_score.size
  claim match result {
    some(node) =>
      is_next(node, old self) and @is_waiting == (old @is_waiting).with_item_at(node, false)
    none => @is_waiting == old @is_waiting and not @is_waiting.has(true)
  }

  for score in reverse 0..@by_score.size {
    invariant every node, flag in @is_waiting { not flag or @scores[node] < score }

    while @by_score[score].pop() is some(node) {
      decreases @by_score[score].size

      if @is_waiting[node] {
        @is_waiting[node] = false
        return node
      }
    }
  }

  none
}
