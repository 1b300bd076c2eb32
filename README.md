# cohesion
A group can have many links and still hang on two key members. This Stet package finds such weaknesses in a network, and the tougher groups inside it.

You give it a list of links. It returns the nested, overlapping groups that stay connected despite the loss of ever more members, which are called *blocks*. Each comes with its *connectivity*, which is the fewest members whose loss would split it, and a *separator*, which is one such set of members. These are Moody and White's cohesive blocks, also known as k-components. The package can also list every weak spot of a group, worst first.

## Getting started
Make a program, unless you have one, and add the package to it. The package needs no permissions.

```sh
stet new app tool empty
cd app
stet add PATH_TO_THIS_FOLDER local/cohesion
```

Put this in src/main.stet, and run it with `stet run`. In its network, two teams of four share Cy and Di, and a trio hangs on Gil's link to Flo.

```stet
import local/cohesion { Hierarchy }

// `blocks` lists all of one depth before the next, so a tree has to follow `children`.
fn print_tree(found: Hierarchy<Text>, at: Size) {
  block = found.blocks[at]
  weak_spot = match block.separator {
    some([]) => "in pieces"
    some(nodes) => "split by {nodes.join(" and ")}"
    none => "all linked"
  }

  indent = "  ".repeat(block.depth)
  Console.print("{indent}{block.connectivity}: {block.members.join(" ")} ({weak_spot})")

  // allow(may-not-terminate): each child is tougher than its parent, so the depth is limited.
  for child in block.children { print_tree(found, child) }
}

fn print_groups(links: [(Text, Text)]) {
  found = cohesion.find_blocks(links)
  print_tree(found, 0)
  Console.print("Levels: {found.levels.map((node, level) => "{node} {level}").join(", ")}")
}

fn main() {
  print_groups([
    ("Ann", "Bo"),
    ("Ann", "Cy"),
    ("Ann", "Di"),
    ("Bo", "Cy"),
    ("Bo", "Di"),
    ("Cy", "Di"),
    ("Cy", "Ed"),
    ("Cy", "Flo"),
    ("Di", "Ed"),
    ("Di", "Flo"),
    ("Ed", "Flo"),
    ("Flo", "Gil"),
    ("Gil", "Hal"),
    ("Hal", "Ivy"),
    ("Ivy", "Gil"),
  ])
}
```
```text
1: Ann Bo Cy Di Ed Flo Gil Hal Ivy (split by Gil)
  2: Ann Bo Cy Di Ed Flo (split by Cy and Di)
    3: Ann Bo Cy Di (all linked)
    3: Cy Di Ed Flo (all linked)
  2: Gil Hal Ivy (all linked)
Levels: Ann 3, Bo 3, Cy 3, Di 3, Ed 3, Flo 3, Gil 2, Hal 2, Ivy 2
```

Each line but the last shows a block, with its connectivity first. The whole network falls apart without Gil, but it takes the loss of both Cy and Di to part the two teams. A member's level is the connectivity of the toughest block that has them.

For a real network, use `stet build`, which optimizes the program, and read the [limits](#limits) first.

## What you get
`find_blocks(links)` takes pairs of nodes, which can be integers, Texts or other values that a Map can have as keys. They have to own their data, so use a Text and not a Str. A link's direction doesn't matter, and repeats and links from a node to itself add nothing. To include nodes that have no links, write `find_blocks(links, nodes: everyone)`.

| In the result | What it is |
|-|-|
| `blocks` | The whole network, then its children, then theirs, and so on |
| `levels` | For each node, the highest connectivity of any block that has it |
| `depths` | For each node, the greatest depth of any block that has it |

| In a block | What it is |
|-|-|
| `members` | Its nodes, in the order that they were first mentioned, with `nodes` before `links` |
| `connectivity` | The fewest members whose removal splits it. If all n members are linked to each other, it's n - 1 |
| `separator` | One such set of members. It's none if all are linked, and empty if the network is in pieces already |
| `parent`, `children` | Positions in `blocks` |
| `depth` | How many blocks it's nested in |

## Protected members
Some members are safe from loss, such as a head office, so a separator that names one gives you nothing to act on. List them as `protected`, and each block gets a smallest separator that leaves them out, if it has one:

```stet
import local/cohesion

fn main() {
  links: List<(Text, Text)> = [
    ("HQ", "North"),
    ("North", "Depot"),
    ("Depot", "South"),
    ("South", "HQ"),
  ]
  found = cohesion.find_blocks(links, protected: ["HQ"])
  if found.blocks[0].separator is some(nodes) { Console.print("Split by {nodes.join(" and ")}") }
}
```
```text
Split by North and South
```

Only separators change. The blocks, their order and their connectivities stay the same, and a protected member is still in its blocks, with its level and its depth. If the separator that a block gets without the list has no protected member, the block keeps it. Otherwise any that would do may be chosen, but the same input always gets the same one.

**A separator can still have a protected member,** if every smallest separator of its block has one, as in a star whose hub is protected. The block then keeps the separator that it gets without the list. So if you see one there, the block can't be split by losing that few members unless a protected one is among them.

The list's order and its repeats don't matter. A name that isn't in the network is ignored, and the list doesn't count as a first mention. `find_weak_spots` takes no such list.

## A group's weak spots
A block names just one smallest separator. `find_weak_spots` gives all of them, and says who would be lost with each:

```stet
import local/cohesion { WeakSpotReport }

fn print_report(report: WeakSpotReport<Text>) {
  Console.print("  Key members: {report.key_members.join(" ")}")
  for spot in report.weak_spots {
    sides = spot.cut_off.map(side => side.join(" ")).join(" | ")
    Console.print("  Losing [{spot.separator.join(" ")}] cuts off {spot.cut_off_count}: {sides}")
  }

  if not report.is_complete { Console.print("  There are more, and they may be worse.") }
}

fn main() {
  links: List<(Text, Text)> = [
    ("Ann", "Bo"),
    ("Bo", "Cy"),
    ("Cy", "Di"),
    ("Di", "Ann"),
    ("Di", "Ed"),
    ("Di", "Flo"),
    ("Flo", "Gil"),
  ]

  // Index the links once, and then ask about any number of groups.
  index = cohesion.index_links(links)
  for block in cohesion.find_blocks(links).blocks {
    report = cohesion.find_weak_spots(index, block.members)
    Console.print("{block.members.join(" ")} (connectivity {report.connectivity})")
    print_report(report)
  }
}
```
```text
Ann Bo Cy Di Ed Flo Gil (connectivity 1)
  Key members: Di Flo
  Losing [Di] cuts off 3: Flo Gil | Ed
  Losing [Flo] cuts off 1: Gil
Ann Bo Cy Di (connectivity 2)
  Key members: Ann Bo Cy Di
  Losing [Ann Cy] cuts off 1: Di
  Losing [Bo Di] cuts off 1: Cy
```

A group is a block's members, or any other list of nodes, such as a department. Only links between its members count, and they're read as they are for blocks. A repeated member counts once, and a node that no link mentions is a member without links. Every list of members in the answer is in the order that the group first mentions them, which also settles ties.

A weak spot is a smallest separator. Without it, the other members fall into two or more sides, each connected in itself. The largest side stays, or on a tie the one with the earliest member, and the others are cut off.

| In the result | What it is |
|-|-|
| `connectivity` | As for a block |
| `weak_spots` | Each one once, starting with the one that cuts off the most members. Ties go by their separators, member by member |
| `key_members` | Everyone who is in at least one weak spot |
| `is_complete` | Whether `weak_spots` has them all |

| In a weak spot | What it is |
|-|-|
| `separator` | Its members |
| `cut_off` | The sides that it cuts off: larger ones first, and on a tie the one with the earliest member |
| `cut_off_count` | How many members those hold in all |

A group whose members are all linked to each other, or that has one member or none, has no weak spots. One that's in pieces already has one, with an empty separator. Neither has key members.

A small group can have a billion weak spots, so at most 10,000 are listed. To change that, write `find_weak_spots(index, group, limit: 100)`. The limit may be 0. If there are more, exactly that many are listed, and `is_complete` is false. **The worst may then be missing,** since the ones that are listed are just the first that were found. The same input always gets the same ones. The connectivity and the key members are exact whatever the limit.

## Limits
The package refuses no network, but some take minutes or gigabytes. These times are from one core of one machine, and another may take two or three times as long. [SPEED.md](SPEED.md) has all the measurements.

For `find_blocks`:
- **About 100,000 nodes is the practical limit** for a clustered network whose nodes have up to about 20 links each. That can take 30 s, and the time grows faster than the size.
- **That limit isn't for large teams that are held by many links.** A team has a link between each two of its members, and 100 teams of 100 can take 17 s, with only 10,000 nodes. Teams that hang on a few links are quick, whatever their size.
- **A connectivity in the hundreds can take minutes,** even in a network of a few thousand nodes.
- Protecting members takes one more search for each block whose separator has one of them.

For `find_weak_spots`:
- **About 30,000 members is the practical limit** for a group that has thousands of weak spots, even with a `limit` of 0. The time grows with the square of the size, and a high connectivity is costly here as well.
- **Such a group can need gigabytes.** A path of 30,000 members needs 950 MB with Ints, and 6.7 GB with names. To need less, pass a lower `limit`, or number the members and look up just the names that you show.
- **At most 10,000 weak spots are listed,** unless you pass another `limit`. If `is_complete` is false, the worst may be missing.
- The size of the network around a group only matters to `index_links`, even if the group has a hub with many links.

## What's proved
The proofs are for nodes that are Ints or Texts, and take Stet's standard library as correct. Every call ends, and never panics, unless it runs out of memory. Nothing is proved about how long it takes.

These hold for the blocks of any network, whoever is protected:
- A block with connectivity k stays connected after any fewer than k of its nodes are removed.
- Its separator has k of its members and really splits it. It only lacks one if all its members are linked to each other.
- The first block has every node. Each other block is inside its parent, and is strictly tougher.
- A block's parent is the smallest block around it, and its depth is one more than its parent's.
- No tough group is missed. If more than k nodes stay connected after any fewer than k are removed, and k is at least 1, they're inside a block with a connectivity of at least k.
- A block is as large as it can be: adding any nodes to it would lower its connectivity. No two blocks have the same members.
- All the blocks of one depth come before those of the next, and in the order of their parents.
- A node's level and depth are the highest among the blocks that have it.
- A block's separator only has a protected member if each of its smallest separators has one.

These hold for the weak spots of any group, whatever the limit:
- The connectivity is exact, by the same rule as a block's.
- Each weak spot has exactly that many members. Removing them leaves exactly the sides that it lists and one more, which is no smaller than any of those. Each side is connected in itself, and no link joins two of them. `cut_off_count` is right, and larger sides come first.
- No weak spot is listed twice, and those that cut off more members come first. But an incomplete list may lack the worst.
- The list is marked complete exactly when it misses no smallest separator. It's never longer than the limit, and is only incomplete if it has reached it.
- A member is a key member exactly when some smallest separator has it, and is listed once.

These compare two calls, and are only proved for nodes that are Ints:
- Protecting members changes nothing but separators. A separator is only replaced if it has a protected member, and its replacement has none.
- If you ask for a block's weak spots, you get the same connectivity, and a complete list includes the block's separator. This is proved for blocks that were found without `nodes` or `protected`.

The claims are in cohesion.stet and proved.stet, and the modules in src/ that those import define their terms. They cover the search for paths and cuts too, so nothing rests on a check at run time.

`stet add` still reports unproved guards and loops that may not terminate, since it counts them without reading the claims. The proofs above rule those out, and `stet prove deps` runs them again in your own project. Your own claims can build on the package's, which takes a minute or two to prove the first time. Write `claim never panics` and `claim terminates` on a function that calls the package, since a release with `must not panic` or `must terminate` over that call is refused.

## What's only tested
Tests check these, but no proof covers them:
- A block's members, its separator and its children are in the right order, and so are `levels` and `depths`. No child is listed twice.
- The members in a weak spot and the key members are in the right order. Ties are settled as described above: which side stays, and which of two sides or weak spots comes first.
- The order of the links doesn't change the groups, or a group's weak spots.
- The order of the protected members, repeats and names that aren't in the network don't affect which separator is chosen.
- The examples above print what's shown, and the first prints the right tree for other links.
- A program that adds the package can be proved and released, with nodes of several types and claims of its own. The scripts in test/ try such claims for nodes that are Ints. Those in slow/, which are run by hand, add other types and `claim terminates`.
- Asking about a small group doesn't take a pass over the network.
- Groups that can only be cut off one after another don't each take such a pass. The tests draw rows of hundreds of groups, with several kinds of core.
- A dense group of a few thousand members gets its weak spots in seconds, if its connectivity is low. The tests draw rows of large teams, with a connectivity of up to 8.

The tests also compare the blocks and the smallest separators with a model that tries every set of nodes, on all networks of up to 5 nodes and on random ones of up to 12. Larger ones get lighter checks.

## Where things are
| Place | What it holds |
|-|-|
| cohesion.stet | This is all that a program imports: the three functions, with their claims. proved.stet has the claims that compare two calls. |
| src/ | These modules do the work. `find_blocks` starts in hierarchy.stet, and `find_weak_spots` in weak_spots.stet. A module's tests are in the .tests file beside it. |
| src/proofs/ | The lemmas are here. Read [its README.md](src/proofs/README.md) before you change a proof. |
| demo/ | The examples above are here. So is main.stet, which prints the blocks of Zachary's karate club if you run `stet run demo/main.stet`. |
| tests/ | These quick tests call the package as a user would, and `stet test` runs them. The model and the sample networks are here too. |
| test/ | These programs time large networks, or add the package to a new program. `stet test --scripts` runs them, and test/support/ has what they share. |
| slow/ | These are like those in test/, but can take over a minute, so they're run by hand. |

[NOTES.md](NOTES.md) lists the rules that must always hold. To check a change, run `stet prove --thorough` and then `stet test --thorough --scripts`.
