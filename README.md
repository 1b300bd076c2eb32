# cohesion
A Stet package that finds the nested, overlapping groups in a network that stay connected despite the loss of ever more members, with a smallest separator for each. These are Moody and White's cohesive blocks, also known as k-components. It also shows every weak spot of a group, worst first.

A group can have many links and still hang on two key members. Here, two teams of four share Cy and Di, and a trio hangs on Gil's link to Flo:

```stet
import local/cohesion { Hierarchy }

// `blocks` lists all of one depth before the next, so a tree has to follow `children`.
fn print_tree(found: Hierarchy<Text>, at: Size) {
  block = found.blocks[at]
  weak_spot = match block.separator {
    some([]) => "in pieces"
    some(nodes) => "split by {nodes.join(" and ")}"
    none => "all linked"
  }

  indent = "  ".repeat(block.depth)
  Console.print("{indent}{block.connectivity}: {block.members.join(" ")} ({weak_spot})")

  // allow(may-not-terminate): each child is tougher than its parent, so the depth is limited.
  for child in block.children { print_tree(found, child) }
}

fn print_groups(links: [(Text, Text)]) {
  found = cohesion.find_blocks(links)
  print_tree(found, 0)
  Console.print("Levels: {found.levels.map((node, level) => "{node} {level}").join(", ")}")
}

fn main() {
  print_groups([
    ("Ann", "Bo"),
    ("Ann", "Cy"),
    ("Ann", "Di"),
    ("Bo", "Cy"),
    ("Bo", "Di"),
    ("Cy", "Di"),
    ("Cy", "Ed"),
    ("Cy", "Flo"),
    ("Di", "Ed"),
    ("Di", "Flo"),
    ("Ed", "Flo"),
    ("Flo", "Gil"),
    ("Gil", "Hal"),
    ("Hal", "Ivy"),
    ("Ivy", "Gil"),
  ])
}
```
```text
1: Ann Bo Cy Di Ed Flo Gil Hal Ivy (split by Gil)
  2: Ann Bo Cy Di Ed Flo (split by Cy and Di)
    3: Ann Bo Cy Di (all linked)
    3: Cy Di Ed Flo (all linked)
  2: Gil Hal Ivy (all linked)
Levels: Ann 3, Bo 3, Cy 3, Di 3, Ed 3, Flo 3, Gil 2, Hal 2, Ivy 2
```

To add it to your program, run `stet add PATH_TO_THIS_FOLDER local/cohesion`. It needs no permissions. demo/main.stet prints the blocks of Zachary's karate club as a tree, and `stet build demo/main.stet -o tmp/demo && tmp/demo` builds and runs it.

## What you get
`find_blocks(links)` takes pairs of nodes, which can be integers, Texts or other values that a Map can have as keys. They have to own their data, so use a Text and not a Str. A link's direction doesn't matter, and repeats and links from a node to itself add nothing. To include nodes that have no links, write `find_blocks(links, nodes: everyone)`.

| In the result | What it is |
|-|-|
| `blocks` | The whole network, then its children, then theirs, and so on |
| `levels` | For each node, the highest connectivity of any block that has it |
| `depths` | For each node, the greatest depth of any block that has it |

| In a block | What it is |
|-|-|
| `members` | Its nodes, in the order that they were first mentioned, with `nodes` before `links` |
| `connectivity` | The fewest members whose removal splits it. If all n members are linked to each other, it's n - 1 |
| `separator` | One such set of members. It's none if all are linked, and empty if the network is in pieces already |
| `parent`, `children` | Positions in `blocks` |
| `depth` | How many blocks it's nested in |

## Protected members
Some members are safe from loss, such as a head office, so a separator that names one gives you nothing to act on. List them as `protected`, and each block gets a smallest separator that leaves them out, if it has one:

```stet
import local/cohesion

fn main() {
  links: List<(Text, Text)> = [
    ("HQ", "North"),
    ("North", "Depot"),
    ("Depot", "South"),
    ("South", "HQ"),
  ]
  found = cohesion.find_blocks(links, protected: ["HQ"])
  if found.blocks[0].separator is some(nodes) { Console.print("Split by {nodes.join(" and ")}") }
}
```
```text
Split by North and South
```

Only separators change. The blocks, their order and their connectivities stay the same, and a protected member is still in its blocks, with its level and its depth. If the separator that a block gets without the list has no protected member, the block keeps it. Otherwise any that would do may be chosen, but the same input always gets the same one.

**A separator can still have a protected member,** if every smallest separator of its block has one, as in a star whose hub is protected. The block then keeps the separator that it gets without the list. So if you see one there, the block can't be split by losing that few members unless a protected one is among them.

The list's order and its repeats don't matter. A name that isn't in the network is ignored, and the list doesn't count as a first mention. `find_weak_spots` takes no such list.

## A group's weak spots
A block names just one smallest separator. `find_weak_spots` gives all of them, and says who would be lost with each:

```stet
import local/cohesion { WeakSpotReport }

fn print_report(report: WeakSpotReport<Text>) {
  Console.print("  Key members: {report.key_members.join(" ")}")
  for spot in report.weak_spots {
    sides = spot.cut_off.map(side => side.join(" ")).join(" | ")
    Console.print("  Losing [{spot.separator.join(" ")}] cuts off {spot.cut_off_count}: {sides}")
  }

  if not report.is_complete { Console.print("  There are more, and they may be worse.") }
}

fn main() {
  links: List<(Text, Text)> = [
    ("Ann", "Bo"),
    ("Bo", "Cy"),
    ("Cy", "Di"),
    ("Di", "Ann"),
    ("Di", "Ed"),
    ("Di", "Flo"),
    ("Flo", "Gil"),
  ]

  // Index the links once, and then ask about any number of groups.
  index = cohesion.index_links(links)
  for block in cohesion.find_blocks(links).blocks {
    report = cohesion.find_weak_spots(index, block.members)
    Console.print("{block.members.join(" ")} (connectivity {report.connectivity})")
    print_report(report)
  }
}
```
```text
Ann Bo Cy Di Ed Flo Gil (connectivity 1)
  Key members: Di Flo
  Losing [Di] cuts off 3: Flo Gil | Ed
  Losing [Flo] cuts off 1: Gil
Ann Bo Cy Di (connectivity 2)
  Key members: Ann Bo Cy Di
  Losing [Ann Cy] cuts off 1: Di
  Losing [Bo Di] cuts off 1: Cy
```

A group is a block's members, or any other list of nodes, such as a department. Only links between its members count, and they're read as they are for blocks. A repeated member counts once, and a node that no link mentions is a member without links. Every list of members in the answer is in the order that the group first mentions them, which also settles ties.

A weak spot is a smallest separator. Without it, the other members fall into two or more sides, each connected in itself. The largest side stays, or on a tie the one with the earliest member, and the others are cut off.

| In the result | What it is |
|-|-|
| `connectivity` | As for a block |
| `weak_spots` | Each one once, starting with the one that cuts off the most members. Ties go by their separators, member by member |
| `key_members` | Everyone who is in at least one weak spot |
| `is_complete` | Whether `weak_spots` has them all |

| In a weak spot | What it is |
|-|-|
| `separator` | Its members |
| `cut_off` | The sides that it cuts off: larger ones first, and on a tie the one with the earliest member |
| `cut_off_count` | How many members those hold in all |

A group whose members are all linked to each other, or that has one member or none, has no weak spots. One that's in pieces already has one, with an empty separator. Neither has key members.

A small group can have a billion weak spots, so at most 10,000 are listed. To change that, write `find_weak_spots(index, group, limit: 100)`. The limit may be 0. If there are more, exactly that many are listed, and `is_complete` is false. **The worst may then be missing,** since the ones that are listed are just the first that were found. The same input always gets the same ones. The connectivity and the key members are exact whatever the limit.

## What's proved
The proofs are for nodes that are Ints or Texts, and take Stet's standard library as correct. Every call ends, and never panics, unless it runs out of memory. Nothing is proved about how long it takes.

These hold for the blocks of any network, whoever is protected:
- A block with connectivity k stays connected after any fewer than k of its nodes are removed.
- Its separator has k of its members and really splits it. It only lacks one if all its members are linked to each other.
- The first block has every node. Each other block is inside its parent, and is strictly tougher.
- A block's parent is the smallest block around it, and its depth is one more than its parent's.
- No tough group is missed. If more than k nodes stay connected after any fewer than k are removed, and k is at least 1, they're inside a block with a connectivity of at least k.
- A block is as large as it can be: adding any nodes to it would lower its connectivity. No two blocks have the same members.
- All the blocks of one depth come before those of the next, and in the order of their parents.
- A node's level and depth are the highest among the blocks that have it.
- A block's separator only has a protected member if each of its smallest separators has one.

These hold for the weak spots of any group, whatever the limit:
- The connectivity is exact, by the same rule as a block's.
- Each weak spot has exactly that many members. Removing them leaves exactly the sides that it lists and one more, which is no smaller than any of those. Each side is connected in itself, and no link joins two of them. `cut_off_count` is right, and larger sides come first.
- No weak spot is listed twice, and those that cut off more members come first. But an incomplete list may lack the worst.
- The list is marked complete exactly when it misses no smallest separator. It's never longer than the limit, and is only incomplete if it has reached it.
- A member is a key member exactly when some smallest separator has it, and is listed once.

These compare two calls, and are only proved for nodes that are Ints:
- Protecting members changes nothing but separators. A separator is only replaced if it has a protected member, and its replacement has none.
- If you ask for a block's weak spots, you get the same connectivity, and a complete list includes the block's separator. This is proved for blocks that were found without `nodes` or `protected`.

The claims are in cohesion.stet and proved.stet, and src/groups.stet, src/blocks.stet, src/numbering.stet and src/weak_spots.stet define their terms. They cover the search for paths and cuts too, so nothing rests on a check at run time.

`stet add` still reports unproved guards and loops that may not terminate, since it counts them without reading the claims. The proofs above rule those out, and `stet prove deps` runs them again in your own project. Your own claims can build on the package's, which takes a minute or two to prove the first time. Write `claim never panics` and `claim terminates` on a function that calls the package, since a release with `must not panic` or `must terminate` over that call is refused.

## What's only tested
- The order of a block's members, its separator and its children, and of `levels` and `depths`. Also that `children` has no repeats.
- The order of the members in a weak spot and of the key members, and how ties are settled: which side stays, and which of two sides or weak spots comes first.
- That the order of the links doesn't change the groups, or a group's weak spots.
- That the order of the protected members, repeats and names that aren't in the network don't affect which separator is chosen.
- That the examples above print what's shown, and that the first prints the right tree for other links.
- That a program which adds the package can be proved and released, with nodes of several types and claims of its own. The scripts in test/ try such claims for nodes that are Ints. Those in slow/, which are run by hand, add other types and `claim terminates`.
- That asking about a small group doesn't take a pass over the network.
- That groups which can only be cut off one after another don't each take such a pass. The tests draw rows of hundreds of groups, with several kinds of core.
- That a dense group of a few thousand members gets its weak spots in seconds, if its connectivity is low. The tests draw rows of large teams, with a connectivity of up to 8.

The tests also compare the blocks and the smallest separators with a model that tries every set of nodes, on all networks of up to 5 nodes and on random ones of up to 12. Larger ones get lighter checks.

## Speed
All the times are from one core of one machine, and another may take two or three times as long. The nodes are Ints unless it says otherwise.

### Blocks
These times are from test/large.stet with the argument 200000. That whole run needs 160 MB.

| Network | Nodes | Links | Blocks | Time |
|-|-:|-:|-:|-:|
| A grid | 200,000 | 400,000 | 1 | 0.3 s |
| A row of cliques, each linked to the next two | 200,000 | 480,000 | 40,001 | 1 s |
| Small cliques, loosely joined | 200,000 | 550,000 | 33,333 | 2.5 s |
| Overlapping teams, as of a paper's authors | 266,000 | 1,400,000 | 41,037 | 3 s |
| Random, sparse | 200,000 | 1,000,000 | 7 | 4 s |
| Random, dense, with a connectivity of about 300 | 894 | 200,000 | 5 | 9 s |
| Points in a square, linked to those nearby | 100,000 | 659,000 | 4,138 | 30 s |

**For a clustered network whose nodes have up to about 20 links each, 100,000 nodes is about the practical limit.** In the last row, random points in a unit square are linked if they're within 0.0065 of each other. At that many links for each node, the time grows faster than the size: 1.3 s for 15,000 points, 30 s for 100,000, and a minute and a half for 200,000.

**That limit isn't for large teams that are held by many links.** A team has a link between each two of its members. In these networks, from slow/limits.stet, one end of some links has been moved to a random node:

| Teams | Links moved | Nodes | Links | Blocks | Time |
|-|-:|-:|-:|-:|-:|
| 10,000 teams of 10 | 5% | 100,000 | 450,000 | 11,622 | 2 s |
| 5,000 teams of 20 | 5% | 100,000 | 950,000 | 5,855 | 12 s |
| 2,000 teams of 30 | 5% | 60,000 | 870,000 | 2,446 | 23 s |
| 30 teams of 100 | 2% | 3,000 | 148,500 | 39 | 5 s |
| 100 teams of 100 | 2% | 10,000 | 495,000 | 125 | 17 s |

Likewise, a row of 2,000 teams of 30, each linked to the next ten, takes 12 s. Teams that hang on a few links are quick, whatever their size. These times are from test/dense.stet and test/rows.stet:

| Network | Nodes | Links | Blocks | Time |
|-|-:|-:|-:|-:|
| Five teams of 1,000 in a ring, each with two links to the next | 5,000 | 2,500,000 | 6 | 0.2 s |
| Two teams of 2,000, joined by three links | 4,000 | 4,000,000 | 3 | 0.2 s |
| A row of teams of five, around a head office of 200 | 40,200 | 124,000 | 8,002 | 0.1 s |
| Such a row around a social network of 20,000 | 100,000 | 308,000 | 16,002 | 0.3 s |

A block with connectivity k takes up to k²/2 searches for k paths, besides at most one for each member. So a connectivity in the hundreds is costly too, even in a small network. With 33 links to the next team, that ring of five has a connectivity of 66 and takes 6 s. With 100 links, it takes over two minutes.

### Protected members
A block whose separator has a protected member takes one more search, with at most one search for paths from each member. Other blocks take none. These times are from test/protected.stet with the argument 200000. With everyone protected, each of those searches runs to its end.

| Network | Nodes | With none protected | With half | With all |
|-|-:|-:|-:|-:|
| A ring | 200,000 | 0.2 s | 0.2 s | 0.3 s |
| A grid | 200,000 | 0.2 s | 0.7 s | 0.7 s |
| Overlapping teams | 266,000 | 3 s | 3 s | 3 s |
| Random, sparse | 200,000 | 4 s | 5 s | 7 s |
| Points in a square, linked to those nearby | 100,000 | 30 s | 30 s | 30 s |

### Weak spots
These times are from test/weak_spots.stet, with no argument and with 30000, and from test/dense.stet. They include indexing the links, and use the default limit unless they give another.

| Group | Members | Connectivity | Weak spots listed | Time | With ten times the members |
|-|-:|-:|-:|-:|-:|
| A grid | 2,916 | 2 | 4 | 0.01 s | 0.1 s |
| Two teams of 30, linked in pairs, with a limit of 100 | 60 | 30 | 100 | 0.01 s | |
| A row of teams of five | 3,002 | 2 | 999 | 0.03 s | |
| A path | 3,000 | 1 | 2,998 | 0.05 s | 3 s |
| Five teams of 1,000 in a ring | 5,000 | 4 | 160 | 0.2 s | |
| A team of 2,000, with a chain of 200 that leaves it and comes back | 2,200 | 2 | 10,000 | 0.2 s | |
| A ring | 3,000 | 2 | 10,000 | 0.3 s | 10 s |
| A ring where each is linked to the next five | 3,000 | 10 | 10,000 | 1 s | 44 s |

| Every block in turn, once they've been found | Nodes | Blocks | Time | With ten times the nodes |
|-|-:|-:|-:|-:|
| Separate rings of four | 80,000 | 20,001 | 0.1 s | |
| Overlapping teams | 4,026 | 654 | 0.1 s | 11 s |
| Random, sparse | 3,000 | 7 | 0.1 s | 8 s |
| Points in a square, linked to those nearby | 3,000 | 178 | 0.3 s | 8 s |

**About 30,000 members is the practical limit for a group that has thousands of weak spots.** Each one that's listed takes a pass over the group, and each key member can take several, so the time grows with the square of the size. A lower limit saves the passes for the weak spots, but not those for the key members. A high connectivity is costly here as well. The size of the network around a group only matters to `index_links`.

**Such a group can need gigabytes, and seven times as much with names as with numbers.** Each weak spot that's listed has its own copy of every member that it cuts off. These figures are the peak memory of slow/limits.stet, for a path of 30,000:

| Limit | With Ints | With names like "member.123@example.org" |
|-|-:|-:|
| 10,000, the default | 950 MB | 6.7 GB |
| 1,000 | 70 MB | 460 MB |
| 100 | 14 MB | 60 MB |
| 0 | 14 MB | 19 MB |

There are two ways to need less:
- Pass a lower `limit`. The connectivity and the key members stay exact, but the list may lack the worst weak spot.
- Number the members, and give the numbers to `index_links` and `find_weak_spots`. Then look up just the names that you show.
