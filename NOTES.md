# Notes

## Rules that must always hold
1. A block with connectivity k stays connected after any fewer than k of its nodes are removed. Its
   separator has exactly k of its members, and really splits it. It only lacks one if all its members
   are linked to each other.
2. A child block is inside its parent, and is strictly tougher. No block lies between the two.
3. No tough group is missed: a group with connectivity k is inside a block that has at least k. A
   block is as large as it can be without getting weaker, and is listed only once.
4. A node's level is the highest connectivity of any block that has it.
5. Protecting members changes nothing but the separators that have one of them, so an empty list
   changes nothing at all.
6. A block's separator only has a protected member if each of its smallest separators has one.
7. A weak spot has exactly as many members as its group's connectivity. Removing them leaves exactly
   the sides that it lists and the one that stays, with no link between any two sides.
8. A list of weak spots that's marked complete misses no smallest separator, so for a block it
   includes the block's own.
9. A member is a key member exactly when some smallest separator has it, whatever the limit.
10. A call always ends, and never panics.
11. A group of a few thousand members with a low connectivity gets its weak spots in seconds, however
    dense it is.
12. Groups that can only be cut off one after another don't each take a pass over the network.
13. A program that adds the package can be proved and released, even if its own claims rest on the
    package's. src/proofs/README.md says how to keep that true.

## Other rules
- A network with no nodes has one empty block. It, and a network of one node, has connectivity 0 and
  no separator.
- In a network that's in pieces, each piece with a link is a child of the first block. A node with no
  links gets no block of its own, and has level 0.
- A block's children are sorted by their members, compared in the order of first mention.
- If a block has several smallest separators, the same input always gets the same one, but links in
  another order may get another.
- A network that takes seconds without protected members takes seconds with them.
- With a limit of 0, a group that's in pieces gets an incomplete list, since it has one weak spot. A
  group that has none gets a complete one.
