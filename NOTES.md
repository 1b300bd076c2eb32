# Notes

## Open questions
None.

## Rules that must always hold
1. A block with connectivity k stays connected after any fewer than k of its nodes are removed.
2. A block's separator has exactly k of its members, and really splits it. A block only lacks one if
   all its members are linked to each other.
3. A child block is inside its parent, and is strictly tougher. No block lies between the two.
4. No tough group is missed: a group with connectivity k is inside a block that has at least k.
5. A block is as large as it can be without getting weaker, and is listed only once.
6. A node's level is the highest connectivity of any block that has it.
7. A call always ends, and never panics.
8. A program that adds the package can be proved and released, even if its own claims rest on the
   package's. So a spec function can't pass a proof's lists to one that's generic in code's types:
   make that one `Exact`. A function with a `proved require` is `internal`, so that other importers
   needn't prove it. And `must not panic` has to stay in proved.stet. After changing a proof, run the
   scripts in slow/.
9. A weak spot has exactly as many members as its group's connectivity. Removing them leaves exactly
   the sides that it lists and the one that stays, with no link between any two sides.
10. A list of weak spots that's marked complete misses no smallest separator, so for a block it
    includes the block's own.
11. A member is a key member exactly when some smallest separator has it, whatever the limit.
12. Protecting members changes nothing but separators. The blocks, their order, their
    connectivities, and each node's level and depth are the same as without the list.
13. With no protected members, every answer is the one that a call without the list gets.
14. A block's separator only has a protected member if each of its smallest separators has one.
15. A group of a few thousand members with a low connectivity gets its weak spots in seconds, however
    dense it is.
16. Groups that can only be cut off one after another don't each take a pass over the network.

## Other rules
- A network with no nodes has one empty block. It, and a network of one node, has connectivity 0 and
  no separator.
- In a network that's in pieces, each piece with a link is a child of the first block. A node with no
  links gets no block of its own, and has level 0.
- A group that's no tougher than the block around it isn't listed, but tougher groups inside it are.
- A block's children are sorted by their members, compared in the order of first mention.
- If a block has several smallest separators, the same input always gets the same one, but links in
  another order may get another. The groups themselves don't depend on that order.
- About 100,000 nodes is enough for finding the blocks of a clustered network whose nodes have up to
  about 20 links each, or whose large teams hang on a few links. That limit isn't for large teams
  that are held by many links, where 10,000 nodes can take as long.
- A network that takes seconds without protected members takes seconds with them.
- About 30,000 members is enough for a group with thousands of weak spots, even with a limit of 0.
- Asking for a small group's weak spots doesn't take a pass over the whole network, even if it has a
  hub.
- With a limit of 0, a group that's in pieces gets an incomplete list, since it has one weak spot. A
  group that has none gets a complete one.
