import random
import ../tests/model { Model, set_of }
import ../tests/samples { all_networks, any_links, dominoes, tangled_dominoes }
import ../tests/shapes { add_row, braid, clique, from_to, path }

fn outline(size: Size, links: [(Int, Int)]) -> List<Text> {
  all_blocks(Network.new(size, links)).map(block => "{block.connectivity}: {block.members}")
}

fn expect_models_blocks(size: Size, links: [(Int, Int)]) {
  model = Model.new(size, links)
  expected = model.blocks()
  blocks = all_blocks(Network.new(size, links))
  expect blocks.size == expected.size
  expect Map.of(blocks, block => (set_of(block.members), Int(block.connectivity))) == expected

  for at, block in blocks {
    members = set_of(block.members)
    if block.separator is some(separator) {
      expect separator.size == block.connectivity and separator.is_sorted()
      expect separator.all(node => block.members.has(node))
      expect model.is_split(members - set_of(separator))
    } else {
      expect block.connectivity == max(block.members.size - 1, 0)
    }

    // A block's ancestors are all the other blocks that have its members.
    around = expected.keys().filter(set => set != members and (set & members) == members)
    expect block.depth == around.size
    expect block.parent.map(parent => set_of(blocks[parent].members)) == around.min()
    expect block.children.all(child => child > at and blocks[child].parent == at)
    expect block.children.size == blocks.count(other => other.parent == at)
    expect block.members.is_sorted()
    expect block.children.map(child => blocks[child].members).is_sorted()
  }
}

test "blocks overlap in their parent's separator" {
  links = clique([0, 1, 2, 3]) + clique([2, 3, 4, 5])
  expect outline(6, links) == ["2: [0, 1, 2, 3, 4, 5]", "3: [0, 1, 2, 3]", "3: [2, 3, 4, 5]"]
}

test "a tough group is found inside a side that's weaker than its parent" {
  links = clique([0, 1, 2, 3]) + path([0, 4, 5, 6, 7, 1])
  expect outline(8, links) == ["2: [0, 1, 2, 3, 4, 5, 6, 7]", "3: [0, 1, 2, 3]"]
}

test "a node with no links is only in the first block" {
  expect outline(3, [(0, 2)]) == ["0: [0, 1, 2]", "1: [0, 2]"]
}

test "every network of up to five nodes has the model's blocks" {
  for size in 0..=5 {
    for links in all_networks(size) { expect_models_blocks(size, links) }
  }
}

test "larger networks have the model's blocks" (seed: u32) {
  var rng = random.new(seed)
  size = rng.between(6, 12)
  expect_models_blocks(size, any_links(edit rng, size))
}

// These are too large for the model. But it's proved that each tough group is inside some block, so
// a block that could grow would be inside another that's as tough.
test "no block is repeated, or could be larger" (seed: u32) {
  var rng = random.new(seed)
  size = rng.between(13, 90)
  blocks = all_blocks(Network.new(size, any_links(edit rng, size)))
  for i, inner in blocks {
    for j, outer in blocks {
      if i == j or outer.connectivity < inner.connectivity { continue }
      expect not inner.members.all(node => outer.members.has(node))
    }
  }
}

// Looks for the largest groups whose connectivity is above the floor, which is the whole network's
// unless it's given. Returns them, and how many times over it had to read the network's nodes,
// which is a measure of the time that doesn't depend on the machine.
fn groups_and_passes(
  size: Size,
  links: [(Int, Int)],
  given_floor: Size? = none,
) -> (List<List<Int>>, Int) {
  network = Network.new(size, links)
  floor = given_floor else weakness(network, 0).connectivity
  var groups = List<List<Int>>(), pending: List<List<Int>> = [network.nodes()]
  var positions = List.filled(size, 0), nodes_read = 0
  while pending.pop() is some(members) {
    nodes_read += members.size
    match take examine(network, members, floor, edit positions) {
      :tough(block) => groups.push(block.members)
      :parts(parts) => pending.append(parts)
    }
  }

  (groups.sorted(), nodes_read / size)
}

// Only the cliques at the two ends hang on as few as two links, until those are gone.
test "a row of cliques, each linked to the next two, doesn't take a pass for each" {
  cliques = List.filled_by(300, i => List.filled_by(5, j => 5 * i + j))
  (groups, passes) = groups_and_passes(1500, braid(300))
  expect groups == cliques
  expect passes <= 25
}

// Cutting off the last team leaves two of its members behind, and they still hold the next.
test "a row of teams around a head office doesn't take a pass for each" {
  office = from_to(0, 199)
  var links = clique(office)
  teams = add_row(edit links, 200, 1000)
  (groups, passes) = groups_and_passes(5200, links)
  expect groups == [office] + teams
  expect passes <= 25
}

test "groups that fall like dominoes are all found in a few passes" (seed: u32) {
  set_time_limit(120s)
  var rng = random.new(seed)
  sample = dominoes(edit rng, 200)
  (groups, passes) = groups_and_passes(sample.size, sample.links)
  expect groups == sample.groups
  expect passes <= 25
}

test "dominoes are found in a few passes, however they're linked to a core" (seed: u32) {
  set_time_limit(120s)
  var rng = random.new(seed)
  floor = rng.between(1, 4)
  sample = tangled_dominoes(edit rng, 300, floor)
  (groups, passes) = groups_and_passes(sample.size, sample.links, floor)
  expect groups == sample.groups
  expect passes <= 25
}
