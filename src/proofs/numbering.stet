part of numbering

proof fn numbering_keeps_links<Node: Key + Copy>(
  links: [(Node, Node)],
  names: [Node],
  pairs: [(Int, Int)],
) {
  require are_numbered(links, names, pairs), names.all_distinct(name => name)
  claim every i, a in names {
    every j, b in names { is_listed(pairs, i, j) == is_listed(links, a, b) }
  }
}
