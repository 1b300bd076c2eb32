// The easy half of Menger's theorem: fewer than k nodes can't block k paths that share none.

part of evidence

proof fn neighbors_tie(network: Network, node: Int, is_target: [Bool]) {
  require 0 <= node < network.size(), is_target.size == network.size()

  spec k = network.neighbors[node].count(neighbor => is_target[neighbor])
  claim is_tied(network, node, is_target, k)

  near = network.neighbors[node].filter(neighbor => is_target[neighbor])
  prove every division: Division<Int> {
    if division.removed.size < k {
      any neighbor in near { not division.removed.has(neighbor) }
    }
  } by {
    one_is_left(near, division.removed)
  }
}
