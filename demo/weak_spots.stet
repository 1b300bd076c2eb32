import cohesion { WeakSpotReport }

fn print_report(report: WeakSpotReport<Text>) {
  Console.print("  Key members: {report.key_members.join(" ")}")
  for spot in report.weak_spots {
    sides = spot.cut_off.map(side => side.join(" ")).join(" | ")
    Console.print("  Losing [{spot.separator.join(" ")}] cuts off {spot.cut_off_count}: {sides}")
  }

  if not report.is_complete { Console.print("  There are more, and they may be worse.") }
}

fn main() {
  links: List<(Text, Text)> = [
    ("Ann", "Bo"),
    ("Bo", "Cy"),
    ("Cy", "Di"),
    ("Di", "Ann"),
    ("Di", "Ed"),
    ("Di", "Flo"),
    ("Flo", "Gil"),
  ]

  // Index the links once, and then ask about any number of groups.
  index = cohesion.index_links(links)
  for block in cohesion.find_blocks(links).blocks {
    report = cohesion.find_weak_spots(index, block.members)
    Console.print("{block.members.join(" ")} (connectivity {report.connectivity})")
    print_report(report)
  }
}
