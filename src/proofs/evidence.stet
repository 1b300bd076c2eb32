// The easy half of Menger's theorem: fewer than k nodes can't block k paths that share none.

part of evidence

proof fn neighbors_tie(network: Network, node: Int, is_target: [Bool]) {
  require 0 <= node < network.size(), is_target.size == network.size()

  spec k = network.neighbors[node].count(neighbor => is_target[neighbor])
  claim is_tied(network, node, is_target, k)

  near = network.neighbors[node].filter(neighbor => is_target[neighbor])
  prove every division: Division<Int> {
    if division.removed.size < k {
      any neighbor in near { not division.removed.has(neighbor) }
    }
  } by {
    one_is_left(near, division.removed)
  }
}

proof fn paths_tie(
  network: Network,
  source: Int,
  is_target: [Bool],
  paths: [List<Int>],
  owner: [Int],
) {
  require every path in paths { leads(network, source, is_target, path) }
  require every index, path in paths {
    every node in path { owner.get(node) == index }
  }

  claim is_tied(network, source, is_target, paths.size)

  prove every division: Division<Int> {
    if is_threat(network, division, paths.size) and not division.removed.has(source) {
      any target, flag in is_target {
        flag and not division.removed.has(target) and not division.parts(source, target)
      }
    }
  } by {
    blocked = division.removed.map(node => owner.get(node) else -1)
    one_is_left(range_list(0, paths.size), blocked)
    if range_list(0, paths.size).first_where(index => not blocked.has(index)) is some(open) {
      prove every node in paths[open] { not division.removed.has(node) }
    }
  }
}
