part of connectivity

proof fn full_rows_make_a_clique(network: Network) {
  require every row in network.neighbors { row.size >= network.size() - 1 }
  claim is_clique(network)

  prove every a, row in network.neighbors {
    every b in 0..network.size() { a == b or row.has(b) }
  } by {
    pigeonhole_in_range(row + [a], node => node, 0, network.size())
  }
}

proof fn neighbors_are_a_cut(network: Network, node: Int, cut: Cut) {
  require network.neighbors.get(node) == cut.separator, cut.side == [node]
  require cut.separator.size != network.size() - 1
  claim cut.is_real(network) and cut.separator.size < network.size()

  pigeonhole_in_range(cut.separator + [node], other => other, 0, network.size())
  one_is_left(range_list(0, network.size()), cut.separator + [node])
}

proof fn cut_splits(network: Network, cut: Cut, separator: [Int]) {
  require cut.is_real(network), is_permutation(separator, cut.separator)
  claim is_separator(network, separator)

  prove separator.has(cut.side[0]) == false
  prove splits(network, Division { removed: separator, side: cut.side })
}
