# Notes

## Open questions
- **Is a node's "deepest level" a connectivity, or a depth in the hierarchy?** They differ when a
  child is tougher than its parent by more than one. Here `level` is the highest connectivity of any
  block that has the node, and `depth` gives the other reading.
- **How large a network does it have to handle?** The spec gives no size. Clustered ones take minutes
  beyond 100,000 nodes (README.md, Speed).

## Rules that must always hold
1. A block with connectivity k stays connected after any fewer than k of its nodes are removed.
2. A block's separator has exactly k of its members, and really splits it. A block only lacks one if
   all its members are linked to each other.
3. A child block is inside its parent, and is strictly tougher. No block lies between the two.
4. No tough group is missed: a group with connectivity k is inside a block that has at least k.
5. A block is as large as it can be without getting weaker, and is listed only once.
6. A node's level is the highest connectivity of any block that has it.
7. A call always ends, and never panics.
8. A program that adds the package can be proved and released, even if its own claims rest on the
   package's. So a spec function can't pass a proof's lists to one that's generic in code's types:
   make that one `Exact`. A function with a `proved require` is `internal`, so that other importers
   needn't prove it. And `must not panic` has to stay in proved.stet.

## Other rules
- A network with no nodes has one empty block. It, and a network of one node, has connectivity 0 and
  no separator.
- In a network that's in pieces, each piece with a link is a child of the first block. A node with no
  links gets no block of its own, and has level 0.
- A group that's no tougher than the block around it isn't listed, but tougher groups inside it are.
- A block's children are sorted by their members, compared in the order of first mention.
- If a block has several smallest separators, the same input always gets the same one, but links in
  another order may get another. The groups themselves don't depend on that order.
