// Asks for the weak spots of large groups, checks what's known about them, and prints the times. An
// argument sets the rough size of those that have no time limit.

import cohesion { WeakSpot, WeakSpotReport }
import ../tests/shapes {
  Links, add_clique, from_to, grid, nearby, ring, scattered, teams, tree, windmill,
}
import ./support/harness { check, in_ten_seconds, size_argument, timed }

// Asks about a group, and prints how long that took with the indexing.
fn ask(name: Str, links: Links, group: [Int], limit: Size = 10_000) -> WeakSpotReport<Int> {
  (report, time) = timed(() => cohesion.find_weak_spots(cohesion.index_links(links), group, limit))
  Console.print(
    "{name}: {group.size} members, {links.size} links, connectivity {report.connectivity}, {report.weak_spots.size} weak spots, {time.ms()} ms"
  )

  separators = Set.of(report.weak_spots.map(spot => spot.separator))
  check(name, "a weak spot is repeated", separators.size == report.weak_spots.size)
  check(name, "the list is too short", report.is_complete or separators.size == limit)
  report
}

// `expected` is the connectivity, and how many weak spots and key members there are.
fn check_counts(name: Str, links: Links, expected: (Int, Int, Int)) {
  report = ask(name, links, Set.of(links.flat_map(((a, b)) => [a, b].list())).keys().sorted())
  counts = (report.connectivity, report.weak_spots.size, report.key_members.size)
  check(name, "{counts}", counts == (expected.0, min(expected.1, 10_000), expected.2))
  check(name, "it's wrong about being complete", report.is_complete == (expected.1 <= 10_000))
}

fn twin_teams() {
  report = ask("twin teams", shapes.twin_teams(), from_to(1, 60), limit: 100)
  check("twin teams", "the connectivity", report.connectivity == 30)
  check("twin teams", "the list", report.weak_spots.size == 100 and not report.is_complete)
  check("twin teams", "the key members", report.key_members == from_to(1, 60))

  // Each weak spot has one end of each link between the teams, and isn't a whole team.
  for spot in report.weak_spots {
    ends = spot.separator.map(member => (member - 1) % 30 + 1).sorted()
    check("twin teams", "{spot.separator}", ends == from_to(1, 30) and spot.cut_off.size == 1)
  }
}

fn row_of_teams() {
  var links = Links()
  for i in 0..1000 { add_clique(edit links, from_to(3 * i + 1, 3 * i + 5)) }
  report = ask("row of teams", links, from_to(1, 3002))
  counts = (report.connectivity, report.key_members.size, report.weak_spots.size)
  check("row of teams", "{counts}", counts == (2, 1998, 999) and report.is_complete)
  check(
    "row of teams",
    "the worst",
    report.weak_spots[0]
      == WeakSpot { separator: [1501, 1502], cut_off: [from_to(1503, 3002)], cut_off_count: 1500 },
  )
}

// Asks about every block in turn, and prints how long that took.
fn each_block(name: Str, links: Links) -> List<WeakSpotReport<Int>> {
  blocks = cohesion.find_blocks(links).blocks
  (reports, time) = timed(() => {
    index = cohesion.index_links(links)
    blocks.map(block => cohesion.find_weak_spots(index, block.members))
  })

  Console.print(
    "each block of {name}: {blocks[0].members.size} nodes, {links.size} links, {blocks.size} blocks, {time.ms()} ms"
  )

  for at, block in blocks {
    report = reports[at]
    check(name, "a connectivity", report.connectivity == block.connectivity)
    own = block.separator else continue
    is_listed = report.weak_spots.any(spot => spot.separator == own)
    check(name, "{own} is missing", is_listed or not report.is_complete)
    check(name, "{own} aren't key members", own.all(member => report.key_members.has(member)))
  }

  reports
}

fn separate_rings() {
  links = shapes.separate_rings(20_000)
  reports = each_block("separate rings", links)
  check("rings", "the counts", reports.size == 20_001 and reports.all(report => report.is_complete))
  whole = reports[0].weak_spots.map(spot => (spot.separator, spot.cut_off_count, spot.cut_off.size))
  check("rings", "the whole network", whole == [([], 79_996, 19_999)])
  check(
    "rings",
    "the first ring",
    reports[1].weak_spots == [
      WeakSpot { separator: [1, 3], cut_off: [[4]], cut_off_count: 1 },
      WeakSpot { separator: [2, 4], cut_off: [[3]], cut_off_count: 1 },
    ],
  )
}

// Each of the many is linked to each of a few hubs.
fn hubs(count: Int, many: Int) -> Links {
  List.filled_by(count * many, i => (i % count, count + i / count))
}

// Cliques in a row, where each member is linked to the same one of the next.
fn column(width: Int, count: Int) -> Links {
  var links = List.filled_by(width * (count - 1), i => (i, i + width))
  for i in 0..count {
    add_clique(edit links, List.filled_by(width, j => width * i + j))
  }

  links
}

// A clique, with a chain of 200 that leaves one of its members and comes back to another.
fn handled_clique(size: Int) -> Links {
  var links = ring(202, 1)
  add_clique(edit links, from_to(200, 199 + size))
  links
}

fn main() {
  size = size_argument(3_000)
  in_ten_seconds("twin teams", twin_teams)
  in_ten_seconds("row of teams", row_of_teams)
  in_ten_seconds("separate rings", separate_rings)

  // Every block has the hub, whose links mustn't be read for each one.
  in_ten_seconds("windmill", () => { _ = each_block("windmill", windmill(40_000)) })

  // Nor must all the clique's links be read for each weak spot.
  in_ten_seconds("clique with a handle", () => {
    check_counts("clique with a handle", handled_clique(2_000), (2, 202 * 199 / 2, 202))
  })

  check_counts("path", ring(size, 1)[1..].list(), (1, size - 2, size - 2))
  check_counts("ring", ring(size, 1), (2, size * (size - 3) / 2, size))
  check_counts("thick ring", ring(size, 5), (10, size * (size - 11) / 2, size))
  check_counts("grid", grid(size.isqrt()), (2, 4, 8))
  check_counts("three hubs", hubs(3, size), (3, 1, 3))
  check_counts("column", column(5, size / 5), (5, 31 * (size / 5) - 32, size / 5 * 5))
  _ = each_block("tree", tree(size))
  _ = each_block("sparse", scattered(size, 5 * size))
  _ = each_block("teams", teams(size))
  _ = each_block("nearby", nearby(size))
}
