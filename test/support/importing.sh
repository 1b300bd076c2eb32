# What the importer scripts in test/ and slow/ share. They're run from the package's folder.
set -eu

# Makes a new program whose main.stet is the standard input, and adds the package to it, as a user
# would. The program has to be proved and released, and then to print $1.
check_importer() (
  package=$PWD
  folder=$(mktemp -d)
  trap 'rm -rf "$folder"' EXIT
  cd "$folder"
  cat > main.stet
  stet new app tool empty > /dev/null
  cd app

  stet add "$package" local/cohesion
  mv ../main.stet src/main.stet
  stet prove
  stet release
  test "$(out/main)" = "$1"
)

# The body of a function of the nodes a and b. Its claims rest on those of find_blocks.
pair_body='  claim never panics
  claim result.blocks.size > 0 and result.blocks[0].members.has(a)
  claim result.levels.has(a) and result.depths.has(a)
  claim every at in 1..result.blocks.size { result.blocks[at - 1].depth <= result.blocks[at].depth }
  claim every block in result.blocks {
    if block.separator is some(nodes) { nodes.size == block.connectivity }
  }

  claim every block in result.blocks {
    if block.parent is some(up) { block.connectivity > result.blocks[up].connectivity }
  }

  claim every i, inner in result.blocks {
    every j, outer in result.blocks {
      if i != j and every node in inner.members { outer.members.has(node) } {
        inner.connectivity > outer.connectivity and inner.parent is not none
      }
    }
  }

  claim every block in result.blocks { block.spares_if_it_can([(a, b)], [b]) }

  cohesion.find_blocks([(a, b)], protected: [b])'

# The body of a function of the nodes a, b and c. Its claims rest on those of find_weak_spots.
chain_body='  claim never panics
  claim result.weak_spots.size <= 5 and (result.is_complete or result.weak_spots.size == 5)
  claim result.key_members.all_distinct(member => member)
  claim every spot in result.weak_spots {
    spot.separator.size == result.connectivity and spot.cut_off.size > 0
  }

  claim every at in 1..result.weak_spots.size {
    result.weak_spots[at - 1].cut_off_count >= result.weak_spots[at].cut_off_count
  }

  cohesion.find_weak_spots(cohesion.index_links([(a, b), (b, c)]), [a, b, c], limit: 5)'
