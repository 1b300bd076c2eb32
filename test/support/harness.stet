// What the programs in test/ and slow/ share, to time the package and check its answers.

import cohesion { Block }
import graph
import ../../tests/shapes { Links }

pub data WrongAnswer { network: Text, what: Text }

pub fn check(name: Str, what: Str, is_right: Bool) {
  if not is_right { fail WrongAnswer { network: name, what } }
}

// Returns the program's one argument, or `usual` if it has none.
pub fn size_argument(usual: Int) -> Int {
  match Env.args() {
    [] => usual
    [arg] => arg.to_int() else panic("the size should be a number")
    else => panic("there should be at most one argument")
  }
}

pub fn timed<Answer, E>(work: fn() -> Answer fails E) -> (Answer, Duration) {
  start = Clock.monotonic()
  answer = work()
  (answer, Clock.monotonic() - start)
}

// Prints how long the work took, and fails if that was ten seconds or more.
pub fn in_ten_seconds<Answer, E>(name: Str, work: fn() -> Answer fails E) -> Answer {
  (answer, time) = timed(work)
  Console.print("{name}: {time.ms()} ms")
  check(name, "it took too long", time < 10s)
  answer
}

// Finds the blocks, which has to take under ten seconds.
pub fn blocks_of(name: Str, links: Links, protected: [Int] = []) -> List<Block<Int>> {
  in_ten_seconds("blocks of {name}", () => cohesion.find_blocks(links, protected: protected).blocks)
}

// The blocks are the whole network and its children, which are the teams, in any order.
pub fn check_teams(name: Str, blocks: [Block<Int>], connectivity: Int, teams: [List<Int>]) {
  check(name, "the connectivity", blocks[0].connectivity == connectivity)
  check(name, "the groups", blocks[1..].map(block => block.members.sorted()).sorted() == teams)
  for team in blocks[1..] {
    is_right = team.connectivity == team.members.size - 1 and team.separator is none
    check(name, "a team", is_right and team.parent == 0)
  }
}

// Whether the members fall apart without the separator. This shares no code with the package.
pub fn is_split(links: Links, members: [Int], separator: [Int]) -> Bool {
  left = Set.of(members).difference(Set.of(separator))
  var sets = graph.UnionFind.new()
  for (a, b) in links {
    if left.has(a) and left.has(b) { _ = sets.union(a, b) }
  }

  Set.of(left.map(node => sets.find(node))).size > 1
}
