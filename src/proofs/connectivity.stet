part of connectivity

proof fn full_rows_are_complete(network: Network) {
  require every row in network.neighbors { row.size >= network.size() - 1 }
  claim is_complete(network)

  prove every a, row in network.neighbors {
    every b in 0..network.size() { a == b or row.has(b) }
  } by {
    pigeonhole_in_range(row + [a], node => node, 0, network.size())
  }
}
