part of hierarchy

proof fn blocks_alike<Node: Key + Copy>(
  network: Network,
  names: [Node],
  links: [(Node, Node)],
  numbered: [Block<Int>],
  found: [Block<Node>],
) {
  require stands_for(network, names, links), found.size == numbered.size
  require every at, block in numbered { is_named(block, names, found[at]) }
  require every block in numbered { block.is_right(network.links()) }
  claim every block in found { block.is_right(links) }

  prove every at, block in numbered { found[at].is_right(links) } by {
    measured_alike(
      network,
      names,
      links,
      block.members,
      found[at].members,
      block.connectivity,
      block.separator,
      found[at].separator,
    )
  }
}

proof fn complete_alike<Node: Key + Copy>(
  network: Network,
  names: [Node],
  links: [(Node, Node)],
  numbered: [Block<Int>],
  found: [Block<Node>],
) {
  require stands_for(network, names, links), found.size == numbered.size
  require every link in links { names.has(link.0) and names.has(link.1) }
  require every at, block in numbered { is_named(block, names, found[at]) }
  require miss_nothing(numbered, network.links())
  claim miss_nothing(found, links)

  prove every group: Group<Node> {
    if group.is_above(links, 0) {
      any block in found {
        block.connectivity >= group.k and is_within(group.members, block.members)
      }
    }
  } by {
    members_are_linked(links, group)
    tough_alike(network, names, links, group, 0)
    inner = numbered_group(group, names)
    if numbered.find_where(
      block => block.connectivity >= group.k and is_within(inner.members, block.members)
    ) is some(at) {
      within_alike(names, inner.members, group.members, numbered[at].members, found[at].members)
    }
  }
}

proof fn listed_once_alike<Node: Key + Copy>(
  names: [Node],
  numbered: [Block<Int>],
  found: [Block<Node>],
) {
  require names.all_distinct(name => name), found.size == numbered.size
  require every at, block in numbered { is_named(block, names, found[at]) }
  require are_listed_once(numbered)
  claim are_listed_once(found)

  prove every i, inner in found {
    every j, outer in found {
      if is_within(inner.members, outer.members) {
        is_within(numbered[i].members, numbered[j].members)
      }
    }
  }
}

proof fn nearest_alike<Node: Key + Copy>(
  names: [Node],
  numbered: [Block<Int>],
  found: [Block<Node>],
) {
  require names.all_distinct(name => name), found.size == numbered.size
  require every at, block in numbered { is_named(block, names, found[at]) }
  require have_nearest_parents(numbered)
  claim have_nearest_parents(found)

  prove every i, inner in found {
    every j, outer in found {
      is_within(inner.members, outer.members) == is_within(numbered[i].members, numbered[j].members)
    }
  }
}

// A larger group would be inside some other block that's as tough, and so would this block.
proof fn none_can_grow<Node: Key + Copy>(blocks: [Block<Node>], links: [(Node, Node)]) {
  require miss_nothing(blocks, links), are_listed_once(blocks)
  claim are_maximal(blocks, links)
}

proof fn same_hierarchy(before: [Block<Int>], after: [Block<Int>], links: [(Int, Int)]) {
  require after.size == before.size
  require every at, block in after { block.differs_only_in_separator(before[at]) }
  require are_nested(before), are_breadth_first(before), miss_nothing(before, links)
  require are_listed_once(before), have_nearest_parents(before)
  claim are_nested(after) and are_breadth_first(after) and miss_nothing(after, links)
  claim are_listed_once(after) and have_nearest_parents(after)
}

spec fn are_flags_for<Node: Key + Copy>(
  is_protected: [Bool],
  protected: [Node],
  names: [Node],
) -> Bool {
  is_protected.size == names.size
    and every at, name in names { is_protected[at] == protected.has(name) }
}

proof fn protected_alike<Node: Key + Copy>(
  network: Network,
  names: [Node],
  links: [(Node, Node)],
  is_protected: [Bool],
  protected: [Node],
  usual: [Block<Int>],
  numbered: [Block<Int>],
  found: [Block<Node>],
) {
  require stands_for(network, names, links), are_flags_for(is_protected, protected, names)
  require found.size == numbered.size == usual.size
  require every at, block in numbered { is_named(block, names, found[at]) }
  require every at, block in numbered { is_protected_form(block, usual[at], network, is_protected) }
  claim every block in found { block.spares_if_it_can(links, protected) }

  prove every at, block in found { block.spares_if_it_can(links, protected) } by {
    if is_unavoidable(usual[at], network, is_protected) {
      prove every outer: Division<Node> {
        if splits_with(links, block.members, outer, block.connectivity) {
          not share_no_node(outer.removed, protected)
        }
      } by {
        inner = numbered_division(outer, names)
        divides_alike(network, names, links, usual[at].members, block.members, inner, outer)
      }
    }
  }
}

proof fn usual_alike<Node: Key + Copy>(
  network: Network,
  names: [Node],
  is_protected: [Bool],
  protected: [Node],
  usual: [Block<Int>],
  numbered: [Block<Int>],
  found: [Block<Node>],
) {
  require are_flags_for(is_protected, protected, names)
  require found.size == numbered.size == usual.size
  require every at, block in numbered { is_named(block, names, found[at]) }
  require every at, block in numbered { is_protected_form(block, usual[at], network, is_protected) }

  claim are_usual_but_for(found, usual, names, protected)
}
