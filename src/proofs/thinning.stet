// Take at most k nodes that split what's kept. Only a removed node can give a kept link to both
// sides. The higher score always goes first, so on one side no score is above the number of removed
// nodes that have been visited. A link across would then have had room to be kept.

part of thinning

// It's waiting, and no other that is has a higher score.
spec fn is_next(node: Int, queue: Queue) -> Bool {
  queue.is_waiting.get(node) == true and every other, flag in queue.is_waiting {
    not flag or queue.scores[other] <= queue.scores[node]
  }
}

// The node's links to those in `row` have been kept wherever there was room.
spec fn has_kept(
  node: Int,
  row: [Int],
  k: Int,
  earlier: [(Int, Int)],
  kept: [(Int, Int)],
  scores: [Int],
  queue: Queue,
) -> Bool {
  scores.size == queue.scores.size
    and (every link in earlier { kept.has(link) })
    and (every link in kept { earlier.has(link) or (link.0 == node and row.has(link.1)) })
    and every next, score in scores {
      if row.has(next) and queue.is_waiting[next] and score <= k {
        queue.scores[next] == score + 1 and kept.has((node, next))
      } else {
        queue.scores[next] == score
      }
    }
}

spec fn is_clean_of(division: Division<Int>, kept: [(Int, Int)]) -> Bool {
  every link in kept { not division.parts(link.0, link.1) }
}

spec fn count_visited(nodes: [Int], is_waiting: [Bool]) -> Int {
  nodes.count(node => is_waiting.get(node) == false)
}

spec fn is_clean_so_far(
  network: Network,
  division: Division<Int>,
  is_waiting: [Bool],
  scores: [Int],
) -> Bool {
  is_waiting.size == network.size()
    and scores.size == network.size()
    and (every a, row in network.neighbors {
      every b in row { is_waiting[a] or not division.parts(a, b) }
    })
    and every a, score in scores {
      every b, other in scores {
        if is_waiting[a] and is_waiting[b] and division.parts(a, b) {
          min(score, other) <= count_visited(division.removed, is_waiting)
        }
      }
    }
}

spec fn loses_nothing(
  network: Network,
  k: Int,
  kept: [(Int, Int)],
  is_waiting: [Bool],
  scores: [Int],
) -> Bool {
  every division: Division<Int> {
    if division.removed.size <= k and is_clean_of(division, kept) {
      is_clean_so_far(network, division, is_waiting, scores)
    }
  }
}

proof fn visit_loses_nothing(
  network: Network,
  k: Int,
  node: Int,
  earlier: [(Int, Int)],
  kept: [(Int, Int)],
  before: Queue,
  after: Queue,
) {
  require before.is_waiting.size == network.size(), is_next(node, before)
  require after.is_waiting == before.is_waiting.with_item_at(node, false)
  require has_kept(node, network.neighbors[node], k, earlier, kept, before.scores, after)
  require loses_nothing(network, k, earlier, before.is_waiting, before.scores)
  claim loses_nothing(network, k, kept, after.is_waiting, after.scores)

  // Nobody across from the node has a score above the number visited, so each link across would
  // have been kept. An importer's proof needs these steps too.
  prove every division: Division<Int> {
    if division.removed.size <= k and is_clean_of(division, kept) {
      is_clean_so_far(network, division, after.is_waiting, after.scores)
    }
  } by {
    prove is_clean_of(division, earlier)
    prove is_clean_so_far(network, division, before.is_waiting, before.scores)
    visited = count_visited(division.removed, before.is_waiting)
    prove visited <= k
    prove count_visited(division.removed, after.is_waiting)
      >= visited + Int(division.removed.has(node))
    prove every other, score in before.scores {
      if before.is_waiting[other] and division.parts(node, other) { score <= visited }
    }

    prove every next in network.neighbors[node] { not division.parts(node, next) }
  }
}

proof fn thin_is_alike(thin: Network, network: Network, k: Int, kept: [(Int, Int)], queue: Queue) {
  require thin.size() == network.size(), not queue.is_waiting.has(true)
  require every a in 0..thin.size() {
    every b: Int { thin.neighbors[a].has(b) == is_listed(kept, a, b) }
  }

  require every link in kept { network.is_linked(link.0, link.1) }
  require loses_nothing(network, k, kept, queue.is_waiting, queue.scores)
  claim have_same_sides(thin, network, k)

  prove every division: Division<Int> {
    if is_clean(thin, division) { is_clean_of(division, kept) }
  }

  prove every division: Division<Int> {
    if is_clean(network, division) { is_clean(thin, division) }
  }
}
