# Reviews
Each review describes the commit that it names. Both bugs below have since been fixed, and the owner has settled the questions. README.md has today's figures.

## 2027-01-09, a second review, at 0823859
The code is the same as in the review below, whose bug is still open. There's one more bug, which is also about time, and also slows `find_weak_spots`. I found no wrong answer and no panic.

### Bug: a few large teams that hang on a few links take minutes
**Input.** The nodes are Ints, and nobody is protected. Five teams of s members stand in a ring.
- For each i from 0 to 4, with a = i × s, there's the team a to a + s - 1.
- With z as the last member of the next team, a is linked to z, and a + 1 to z - 1. The first team follows the last.

Call `find_blocks`, or ask for the weak spots of the group 0 to 5s - 1.

**Right answer.** The connectivity is 4, with 160 weak spots and 20 key members. There are six blocks: the whole network and each team. That should take seconds, since NOTES.md says, "A group of a few thousand members with a low connectivity takes seconds, however dense it is." README.md's warning about a connectivity in the hundreds doesn't explain it. With s = 1,000, add a member 5000 who is linked to 10, 11, 12 and 13. The connectivity is still 4 and the teams are the same, but the weak spots take 0.4 s, and the blocks 0.7 s.

**What it did.** Those counts are right, but teams that are twice as large take eight to eleven times as long:

| s | Members | Links | Weak spots | Blocks |
|-:|-:|-:|-:|-:|
| 250 | 1,250 | 155,635 | 1.4 s | 1.4 s |
| 500 | 2,500 | 623,760 | 11 s | 11 s |
| 1,000 | 5,000 | 2,497,510 | 122 s | 120 s |

With s = 1,000, a limit of 0 took 125 s, and the blocks took 99 s with the links shuffled. Nor does it need a ring. Two teams of 2,500 that are joined by three separate links took 175 s for their 8 weak spots, and 1 s with one more member who has three links.

### For the owner to decide
README.md names both of these gaps, so I don't count them as bugs. But its figures could mislead a user.

1. **Weak spots take seven times the memory when the nodes are Texts.** A path of 30,000 members, which README.md gives as the practical limit, took 0.9 GB as Ints, much as it says. With names like "member.123@example.org", it took 6.5 GB at the default limit, and a path of 10,000 took 1.4 GB. README.md's examples use Texts, and it doesn't say that its figure is for Ints. Is that much acceptable?
2. **The blocks of a clustered network can take a minute at a tenth of the limit of 100,000 nodes.** Take 100 teams of 100, and move one end of 2% of the links to a random node, as NetworkX's `relaxed_caveman_graph(100, 100, 0.02, seed=1)` does. That took 61 s. With 2,000 teams of 30 and 5% moved, it took 86 s. Should the limit depend on the teams' size?

### What I tried
All of it went through built programs that add the package.
- The last review's solver stopped at 25 nodes, so I compared 300 networks of up to 300 nodes with one that's built on NetworkX's minimum cuts. All 8,890 blocks agreed, with their order, levels and depths.
- The weak spots of 3,650 of those blocks, with their members shuffled, against a full search. The longest list had 7,926. Sides, ties, key members and the protected separators were right, with room for all the weak spots, for exactly all, and for half.
- The time for blocks on about 55 networks of up to 100,000 nodes, such as lattices, small worlds, wheels, data centers and teams with moved links. Only the last of those took over 20 s.
- The time for weak spots on about 35 groups of 3,000 to 5,000 members, many of them dense, which found the bug. Those without large teams took at most 16 s.
- On 31 networks, protecting just the hubs, all but the least linked, 99% and everyone. That took at most three times as long.
- Nodes that are optionals, tuples, lists, arrays, variants, Chars, u8s, u64s and i128s. Ints that differ only in their high bits were no slower.
- Sixteen tasks that shared one index, which got the same answers as they did one at a time.

## 2027-01-09, at 0f58d71
There's one bug, in how long `find_blocks` takes. I found no wrong answer and no panic.

### Bug: a row of small teams around a head office takes minutes
**Input.** The nodes are Ints, and nobody is protected. A team has a link between each two of its members.
- The head office is the team 0 to 199.
- For each i from 0 to n - 1, with a = 200 + 5i, there's the team a to a + 4.
- Two of its members have a contact at the office: a is linked to 2i mod 200, and a + 1 to (2i + 1) mod 200.
- If i > 0, a is also linked to a - 1, in the team before.

**Right answer.** There are n + 2 blocks: the whole network, the office and each team. Finding them should take seconds. README.md says that groups which can only be cut off one after another don't each take a pass over the network, and gives 3 s for a row of cliques with 200,000 nodes. If that last link starts at a + 2 and not at a, the same groups are found in 1.5 s for n = 8,000, and in 9 s for n = 16,000.

**What it did.** It finds the n + 2 blocks, but twice as many teams take four to six times as long:

| n | Nodes | Links | Time |
|-:|-:|-:|-:|
| 2,000 | 10,200 | 45,899 | 2.5 s |
| 4,000 | 20,200 | 71,899 | 10 s |
| 8,000 | 40,200 | 123,899 | 58 s, and 102 s in another run |
| 16,000 | 80,200 | 227,899 | 376 s |

Shuffling the links doesn't help: n = 8,000 took 78 s. Nor does it need a high connectivity. With NetworkX's `powerlaw_cluster_graph(8000, 5, 0.7, seed=1)` as the office, and 8000 in place of 200 above, no block's connectivity is over 5, and n = 8,000 (48,000 nodes) took 207 s. With an office of 20,000 and n = 16,000 (100,000 nodes), I stopped it after 560 s.

### For the owner to decide
README.md or NOTES.md names each of these gaps, so I don't count them as bugs. But they could hurt a user.

1. **The default limit can hide the worst weak spot by a wide margin.** Join 1 and 2 by three chains of 1,500 members (3 to 1502, and so on), and ask about the group 1 to 4502. Losing 1 and 2 cuts off 3,000, but the list starts with a weak spot that cuts off 433. The only sign is that `is_complete` is false, and there are over three million weak spots to list. Should the limit keep the worst ones?
2. **A separator can be all protected members, when another has someone to act on.** The ring 1-2, 2-3, 3-4, 4-1 with 1, 2 and 4 protected gets 2 4, though 1 3 splits it too. Nothing in the result marks this, so a caller has to compare each separator with the list. This is the open question in NOTES.md.
3. **Even a limit of 0 takes minutes on a large group.** The key members of a ring of 100,000 took 281 s, though its blocks take under a second. So a program that asks about every block in turn, as README.md's example does, can stall on a network that's within the limit for blocks.

### What I tried
All of it went through built programs that add the package, as a user would.
- 6,000 networks of up to 25 nodes, against a separate solver that tries every separator. They had many ties, repeated links, links from a node to itself, and the largest and smallest Ints. Blocks, levels, depths, weak spots, key members and every order agreed, for limits from 0 to 2^56. That includes about 1,500 separators that protection replaced, and 3,400 that it couldn't.
- Reordering and repeating the protected members, adding unknown names, and reversing the links for weak spots. None changed an answer.
- The package from before protected members, on 7 networks of 2,000 to 5,000 nodes. Without a list, the answers are identical.
- Nodes that are records, or Texts that are empty or differ only in how an accent is encoded.
- The time for blocks on about 60 networks of up to 120,000 nodes, with nobody, half and everyone protected. Protecting members took at most about five times as long. Then about 90 more rows of groups around a core, which found the bug.
- The time for weak spots on 29 groups of 3,000 to 5,000 members. The slowest took 6 s.
- `stet prove deps` passes in an importer, and refuses a false claim that I put in a copy of proved.stet. An importer's `must not panic` is refused, as README.md says.
