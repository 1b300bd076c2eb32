import cohesion { Hierarchy }

// `blocks` lists all of one depth before the next, so a tree has to follow `children`.
fn print_tree(found: Hierarchy<Text>, at: Size) {
  block = found.blocks[at]
  weak_spot = match block.separator {
    some([]) => "in pieces"
    some(nodes) => "split by {nodes.join(" and ")}"
    none => "all linked"
  }

  indent = "  ".repeat(block.depth)
  Console.print("{indent}{block.connectivity}: {block.members.join(" ")} ({weak_spot})")

  // allow(may-not-terminate): each child is tougher than its parent, so the depth is limited.
  for child in block.children { print_tree(found, child) }
}

fn print_groups(links: [(Text, Text)]) {
  found = cohesion.find_blocks(links)
  print_tree(found, 0)
  Console.print("Levels: {found.levels.map((node, level) => "{node} {level}").join(", ")}")
}

fn main() {
  print_groups([
    ("Ann", "Bo"),
    ("Ann", "Cy"),
    ("Ann", "Di"),
    ("Bo", "Cy"),
    ("Bo", "Di"),
    ("Cy", "Di"),
    ("Cy", "Ed"),
    ("Cy", "Flo"),
    ("Di", "Ed"),
    ("Di", "Flo"),
    ("Ed", "Flo"),
    ("Flo", "Gil"),
    ("Gil", "Hal"),
    ("Hal", "Ivy"),
    ("Ivy", "Gil"),
  ])
}
