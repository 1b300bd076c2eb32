# Speed and memory
These are the measurements behind the limits in [README.md](README.md#limits). To repeat one, build the program that's named and run it, as in `stet build test/large.stet -o tmp/large && tmp/large 200000`.

All the times are from one core of one machine, and another may take two or three times as long. The nodes are Ints unless it says otherwise.

## Blocks
These times are from test/large.stet with the argument 200000. That whole run needs 160 MB.

| Network | Nodes | Links | Blocks | Time |
|-|-:|-:|-:|-:|
| A grid | 200,000 | 400,000 | 1 | 0.3 s |
| A row of cliques, each linked to the next two | 200,000 | 480,000 | 40,001 | 1 s |
| Small cliques, loosely joined | 200,000 | 550,000 | 33,333 | 2.5 s |
| Overlapping teams, as of a paper's authors | 266,000 | 1,400,000 | 41,037 | 3 s |
| Random, sparse | 200,000 | 1,000,000 | 7 | 4 s |
| Random, dense, with a connectivity of about 300 | 894 | 200,000 | 5 | 9 s |
| Points in a square, linked to those nearby | 100,000 | 659,000 | 4,138 | 30 s |

**For a clustered network whose nodes have up to about 20 links each, 100,000 nodes is about the practical limit.** In the last row, random points in a unit square are linked if they're within 0.0065 of each other. At that many links for each node, the time grows faster than the size: 1.3 s for 15,000 points, 30 s for 100,000, and a minute and a half for 200,000.

**That limit isn't for large teams that are held by many links.** A team has a link between each two of its members. In these networks, from slow/limits.stet, one end of some links has been moved to a random node:

| Teams | Links moved | Nodes | Links | Blocks | Time |
|-|-:|-:|-:|-:|-:|
| 10,000 teams of 10 | 5% | 100,000 | 450,000 | 11,622 | 2 s |
| 5,000 teams of 20 | 5% | 100,000 | 950,000 | 5,855 | 12 s |
| 2,000 teams of 30 | 5% | 60,000 | 870,000 | 2,446 | 23 s |
| 30 teams of 100 | 2% | 3,000 | 148,500 | 39 | 5 s |
| 100 teams of 100 | 2% | 10,000 | 495,000 | 125 | 17 s |

Likewise, a row of 2,000 teams of 30, each linked to the next ten, takes 12 s. Teams that hang on a few links are quick, whatever their size. These times are from test/dense.stet and test/rows.stet:

| Network | Nodes | Links | Blocks | Time |
|-|-:|-:|-:|-:|
| Five teams of 1,000 in a ring, each with two links to the next | 5,000 | 2,500,000 | 6 | 0.2 s |
| Two teams of 2,000, joined by three links | 4,000 | 4,000,000 | 3 | 0.2 s |
| A row of teams of five, around a head office of 200 | 40,200 | 124,000 | 8,002 | 0.1 s |
| Such a row around a social network of 20,000 | 100,000 | 308,000 | 16,002 | 0.3 s |

A block with connectivity k takes up to k²/2 searches for k paths, besides at most one for each member. So a connectivity in the hundreds is costly too, even in a small network. With 33 links to the next team, that ring of five has a connectivity of 66 and takes 6 s. With 100 links, it takes over two minutes.

## Protected members
A block whose separator has a protected member takes one more search, with at most one search for paths from each member. Other blocks take none. These times are from test/protected.stet with the argument 200000. With everyone protected, each of those searches runs to its end.

| Network | Nodes | With none protected | With half | With all |
|-|-:|-:|-:|-:|
| A ring | 200,000 | 0.2 s | 0.2 s | 0.3 s |
| A grid | 200,000 | 0.2 s | 0.7 s | 0.7 s |
| Overlapping teams | 266,000 | 3 s | 3 s | 3 s |
| Random, sparse | 200,000 | 4 s | 5 s | 7 s |
| Points in a square, linked to those nearby | 100,000 | 30 s | 30 s | 30 s |

## Weak spots
These times are from test/weak_spots.stet, with no argument and with 30000, and from test/dense.stet. They include indexing the links, and use the default limit unless they give another.

| Group | Members | Connectivity | Weak spots listed | Time | With ten times the members |
|-|-:|-:|-:|-:|-:|
| A grid | 2,916 | 2 | 4 | 0.01 s | 0.1 s |
| Two teams of 30, linked in pairs, with a limit of 100 | 60 | 30 | 100 | 0.01 s | |
| A row of teams of five | 3,002 | 2 | 999 | 0.03 s | |
| A path | 3,000 | 1 | 2,998 | 0.05 s | 3 s |
| Five teams of 1,000 in a ring | 5,000 | 4 | 160 | 0.2 s | |
| A team of 2,000, with a chain of 200 that leaves it and comes back | 2,200 | 2 | 10,000 | 0.2 s | |
| A ring | 3,000 | 2 | 10,000 | 0.3 s | 10 s |
| A ring where each is linked to the next five | 3,000 | 10 | 10,000 | 1 s | 44 s |

| Every block in turn, once they've been found | Nodes | Blocks | Time | With ten times the nodes |
|-|-:|-:|-:|-:|
| Separate rings of four | 80,000 | 20,001 | 0.1 s | |
| Overlapping teams | 4,026 | 654 | 0.1 s | 11 s |
| Random, sparse | 3,000 | 7 | 0.1 s | 8 s |
| Points in a square, linked to those nearby | 3,000 | 178 | 0.3 s | 8 s |

**About 30,000 members is the practical limit for a group that has thousands of weak spots.** Each one that's listed takes a pass over the group, and each key member can take several, so the time grows with the square of the size. A lower limit saves the passes for the weak spots, but not those for the key members. A high connectivity is costly here as well. The size of the network around a group only matters to `index_links`.

**Such a group can need gigabytes, and seven times as much with names as with numbers.** Each weak spot that's listed has its own copy of every member that it cuts off. These figures are the peak memory of slow/limits.stet, for a path of 30,000:

| Limit | With Ints | With names like "member.123@example.org" |
|-|-:|-:|
| 10,000, the default | 950 MB | 6.7 GB |
| 1,000 | 70 MB | 460 MB |
| 100 | 14 MB | 60 MB |
| 0 | 14 MB | 19 MB |

There are two ways to need less:
- Pass a lower `limit`. The connectivity and the key members stay exact, but the list may lack the worst weak spot.
- Number the members, and give the numbers to `index_links` and `find_weak_spots`. Then look up just the names that you show.
