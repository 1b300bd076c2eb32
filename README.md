# cohesion
A Stet package that finds the nested, overlapping groups in a network that stay connected despite the loss of ever more members, with a smallest separator for each. These are Moody and White's cohesive blocks, also known as k-components.

A group can have many links and still hang on two key members. Here, two teams of four share Cy and Di, and a trio hangs on Gil's link to Flo:

```stet
import local/cohesion { Hierarchy }

// `blocks` lists all of one depth before the next, so a tree has to follow `children`.
fn print_tree(found: Hierarchy<Text>, at: Size) {
  block = found.blocks[at]
  weak_spot = match block.separator {
    some([]) => "in pieces"
    some(nodes) => "split by {nodes.join(" and ")}"
    none => "all linked"
  }

  indent = "  ".repeat(block.depth)
  Console.print("{indent}{block.connectivity}: {block.members.join(" ")} ({weak_spot})")

  // allow(may-not-terminate): each child is tougher than its parent, so the depth is limited.
  for child in block.children { print_tree(found, child) }
}

fn print_groups(links: [(Text, Text)]) {
  found = cohesion.find_blocks(links)
  print_tree(found, 0)
  Console.print("Levels: {found.levels.map((node, level) => "{node} {level}").join(", ")}")
}

fn main() {
  print_groups([
    ("Ann", "Bo"),
    ("Ann", "Cy"),
    ("Ann", "Di"),
    ("Bo", "Cy"),
    ("Bo", "Di"),
    ("Cy", "Di"),
    ("Cy", "Ed"),
    ("Cy", "Flo"),
    ("Di", "Ed"),
    ("Di", "Flo"),
    ("Ed", "Flo"),
    ("Flo", "Gil"),
    ("Gil", "Hal"),
    ("Hal", "Ivy"),
    ("Ivy", "Gil"),
  ])
}
```
```text
1: Ann Bo Cy Di Ed Flo Gil Hal Ivy (split by Gil)
  2: Ann Bo Cy Di Ed Flo (split by Cy and Di)
    3: Ann Bo Cy Di (all linked)
    3: Cy Di Ed Flo (all linked)
  2: Gil Hal Ivy (all linked)
Levels: Ann 3, Bo 3, Cy 3, Di 3, Ed 3, Flo 3, Gil 2, Hal 2, Ivy 2
```

To add it to your program, run `stet add PATH_TO_THIS_FOLDER local/cohesion`. It needs no permissions. demo/main.stet prints the blocks of Zachary's karate club as a tree, and `stet build demo/main.stet -o tmp/demo && tmp/demo` builds and runs it.

## What you get
`find_blocks(links)` takes pairs of nodes, which can be integers, Texts or other values that a Map can have as keys. They have to own their data, so use a Text and not a Str. A link's direction doesn't matter, and repeats and links from a node to itself add nothing. To include nodes that have no links, write `find_blocks(links, nodes: everyone)`.

| In the result | What it is |
|-|-|
| `blocks` | The whole network, then its children, then theirs, and so on |
| `levels` | For each node, the highest connectivity of any block that has it |
| `depths` | For each node, the greatest depth of any block that has it |

| In a block | What it is |
|-|-|
| `members` | Its nodes, in the order that they were first mentioned, with `nodes` before `links` |
| `connectivity` | The fewest members whose removal splits it. If all n members are linked to each other, it's n - 1 |
| `separator` | One such set of members. It's none if all are linked, and empty if the network is in pieces already |
| `parent`, `children` | Positions in `blocks` |
| `depth` | How many blocks it's nested in |

## What's proved
These hold for any links:
- A call always ends, and never panics, unless it runs out of memory.
- A block with connectivity k stays connected after any fewer than k of its nodes are removed.
- Its separator has k of its members and really splits it. It only lacks one if all its members are linked to each other.
- The first block has every node. Each other block is inside its parent, and is strictly tougher.
- A block's parent is the smallest block around it, and its depth is one more than its parent's.
- No tough group is missed. If more than k nodes stay connected after any fewer than k are removed, and k is at least 1, they're inside a block with a connectivity of at least k.
- A block is as large as it can be: adding any nodes to it would lower its connectivity. No two blocks have the same members.
- All the blocks of one depth come before those of the next, and in the order of their parents.
- A node's level and depth are the highest among the blocks that have it.

The claims are on `find_blocks` in cohesion.stet, and src/groups.stet defines their terms. They cover the search for paths and cuts too, so nothing rests on a check at run time.

The proofs are run for nodes that are Ints or Texts, and take Stet's standard library as correct. They don't say how long a call takes.

`stet add` still reports unproved guards and loops that may not terminate, since it counts them without reading the claims. The first rule above covers them all, and `stet prove deps` proves it and the others again in your own project. Your own claims can build on them, which takes about a minute to prove the first time. Write `claim never panics` and `claim terminates` on a function that calls the package, since a release with `must not panic` or `must terminate` over that call is refused.

## What's only tested
- The order of a block's members, its separator and its children, and of `levels` and `depths`. Also that `children` has no repeats.
- That the order of the links doesn't change the groups.
- That the example above prints what's shown, and the right tree for other links.
- That a program which adds the package can be proved and released, with nodes of several types and claims of its own.
- That groups which can only be cut off one after another don't each take a pass over the network.

The tests also compare the blocks with a model that tries every set of nodes, on all networks of up to 5 nodes and on random ones of up to 12. Larger ones get lighter checks.

## Speed
These times are from test/large.stet with the argument 200000, on one core. That whole run needs 120 MB.

| Network | Nodes | Links | Blocks | Time |
|-|-:|-:|-:|-:|
| A grid | 200,000 | 400,000 | 1 | 0.3 s |
| A row of cliques, each linked to the next two | 200,000 | 480,000 | 40,001 | 3 s |
| Small cliques, loosely joined | 200,000 | 550,000 | 33,333 | 4 s |
| Overlapping teams, as of a paper's authors | 266,000 | 1,400,000 | 41,037 | 6 s |
| Random, sparse | 200,000 | 1,000,000 | 7 | 6 s |
| Random, dense, with a connectivity of about 300 | 894 | 200,000 | 5 | 15 s |
| Points in a square, linked to those nearby | 100,000 | 659,000 | 4,138 | 45 s |

**Clustered networks are the slowest for their size, and 100,000 nodes is about their practical limit.** In the last row, random points in a unit square are linked if they're within 0.0065 of each other. At that many links for each node, the time grows faster than the size: 3 s for 15,000 points, 45 s for 100,000, and nearly three minutes for 200,000. Large groups that are held by many links cost more still. A row of cliques of 30, each linked to the next ten, takes a minute and a half for 60,000 nodes.

A block with connectivity k takes up to k²/2 searches for k paths, besides at most one for each member. So a connectivity in the hundreds is costly too, even in a small network.
