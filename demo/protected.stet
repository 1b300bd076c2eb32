import cohesion

fn main() {
  links: List<(Text, Text)> = [
    ("HQ", "North"),
    ("North", "Depot"),
    ("Depot", "South"),
    ("South", "HQ"),
  ]
  found = cohesion.find_blocks(links, protected: ["HQ"])
  if found.blocks[0].separator is some(nodes) { Console.print("Split by {nodes.join(" and ")}") }
}
