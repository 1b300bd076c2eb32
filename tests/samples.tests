// Many networks for a test to try: all the small ones, or others that it draws from a seed.
// shapes.stet has those whose shapes are fixed.

import random
import ./shapes { Links, clique, from_to, ring }

// Returns the links of each network that has this many nodes.
pub fn all_networks(size: Int) -> List<Links> {
  pairs = clique(from_to(0, size - 1))
  List.filled_by(1 << pairs.size, chosen => {
    var links = Links()
    for bit, pair in pairs {
      if (chosen & (1 << bit)) != 0 { links.push(pair) }
    }

    links
  })
}

// Links each pair of nodes with a chance of `percent`.
pub fn random_links(edit rng: random.Rng, size: Int, percent: Int) -> Links {
  var links = Links()
  for b in 0..size {
    for a in 0..b {
      if rng.below(100) < percent { links.push((a, b)) }
    }
  }

  links
}

// Overlapping clumps, with a few stray links. Unlike a purely random network, this often has a
// separator that's smaller than any node's set of neighbors.
pub fn clumpy_links(edit rng: random.Rng, size: Int) -> Links {
  var nodes = List.filled_by(size, node => node), links = Links()
  rng.shuffle(edit nodes)
  var start = 0, end = 0
  while end < size {
    end = min(start + rng.between(3, 7), size)
    links.append(clique(nodes[start..end]).filter(_ => rng.below(12) > 0))
    start = max(end - rng.below(4), start + 1)
  }

  for _ in 0..rng.below(size / 2 + 1) { links.push((rng.below(size), rng.below(size))) }
  links
}

// Either kind of network, at any density.
pub fn any_links(edit rng: random.Rng, size: Int) -> Links {
  if rng.below(3) > 0 { return clumpy_links(edit rng, size) }
  percent = rng.between(10, 100)
  random_links(edit rng, size, percent)
}

// Layers of a few nodes in a row or a ring, which are joined by a link from each node to the next
// layer, and by others at random. These have many smallest separators, which cross each other.
pub fn layered_links(edit rng: random.Rng, size: Int) -> Links {
  var nodes = List.filled_by(size, node => node), links = Links()
  rng.shuffle(edit nodes)
  width = rng.between(1, 4)
  percent = rng.between(0, 40)
  is_ring = rng.below(3) == 0
  for at, node in nodes {
    start = at - at % width
    for other in start..at { links.push((nodes[other], node)) }
    for other in start + width..start + 2 * width {
      if (other < size or is_ring) and (other == at + width or rng.below(100) < percent) {
        links.push((node, nodes[other % size]))
      }
    }
  }

  links
}

// Any of the kinds above.
pub fn mixed_links(edit rng: random.Rng, size: Int) -> Links {
  if rng.below(2) == 0 { any_links(edit rng, size) } else { layered_links(edit rng, size) }
}

pub data Dominoes { size: Int, links: Links, groups: List<List<Int>> }

// A row of tough groups that can only be cut off one after another, since each is held by the ones
// next to it. The groups are cliques or thick rings, of mixed sizes. They may also each have a link
// to a core, which is either a few hubs or a large, loose network, and is then the first group.
pub fn dominoes(edit rng: random.Rng, count: Int) -> Dominoes {
  core_size = [0, 8, 4 * count][rng.below(3)]
  core = List.filled_by(core_size, node => node)
  var links = ring(core_size, 2), size = core_size, row = List<List<Int>>()
  for node in core { links.push((node, rng.below(core_size))) }

  held_by = if core_size == 0 { rng.between(2, 3) } else { rng.between(1, 2) }
  largest = rng.between(7, 16)
  for i in 0..count {
    group = List.filled_by(rng.between(7, largest), j => size + j)
    links.append(ring(group.size, 3).map(((a, b)) => (group[a], group[b])))
    for back in 1..=min(held_by, i) { links.push((group[back], row[i - back][3 + back])) }
    if core_size > 0 { links.push((group[0], rng.below(core_size))) }
    size += group.size
    row.push(group)
  }

  Dominoes { size, links, groups: if core_size > 0 { [core] + row } else { row } }
}

// A core that's tougher than any floor up to 4: a large team, a loose network, or one with hubs.
fn any_core(edit rng: random.Rng) -> Dominoes {
  kind = rng.below(3)
  size = if kind == 0 { rng.between(10, 120) } else { rng.between(500, 1500) }
  core = List.filled_by(size, node => node)
  var links = if kind == 0 { clique(core) } else { ring(size, 3) }
  for node in core {
    links.push((node, rng.below(if kind == 2 { 1 + rng.below(30) } else { size })))
  }

  Dominoes { size, links, groups: [core] }
}

// A core and a row of groups, which are the only ones with a connectivity above `floor`. That many
// members of each group have links back: one to the group before, and the rest to the core or to a
// recent group. A member can have several, so a cut may leave some of its group behind. The groups
// are teams or thick rings, and a few are much larger than the others.
pub fn tangled_dominoes(edit rng: random.Rng, count: Int, floor: Int) -> Dominoes {
  core = any_core(edit rng)
  var size = core.size, links = copy core.links, groups = copy core.groups
  percent_to_core = rng.between(50, 100)
  for _ in 0..count {
    group =
      List.filled_by(floor + rng.between(3, if rng.below(50) == 0 { 60 } else { 6 }), j => size + j)
    links.append(
      if group.size < 12 {
        clique(group)
      } else {
        ring(group.size, 3).map(((a, b)) => (group[a], group[b]))
      }
    )

    // The nth of those members has at most n links back, or they would toughen the core.
    links.push((group[floor - 1], size - 1))
    for at in 0..floor {
      for _ in Int(at == floor - 1)..rng.between(1, at + 1) {
        is_to_core = rng.below(100) < percent_to_core
        links.push(
          (group[at], if is_to_core { rng.below(core.size) } else { size - 1 - rng.below(10) })
        )
      }
    }

    size += group.size
    groups.push(group)
  }

  Dominoes { size, links, groups }
}
