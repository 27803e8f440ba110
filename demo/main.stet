// A design round in miniature. It scores every pair of antibody loops, merges the near twins,
// replaces one candidate, and then scores only the pairs that are new.

import triangle { Candidate, Triangle }

data Likeness { percent: u8, same_length: Bool }

fn compare(a: Str, b: Str) -> Likeness {
  var matches = 0
  for i in 0..min(a.size, b.size) { matches += Int(a[i] == b[i]) }
  Likeness { percent: u8(100 * matches / max(a.size, b.size)), same_length: a.size == b.size }
}

fn closer(a: Likeness, b: Likeness) -> Likeness {
  if a.percent >= b.percent { a } else { b }
}

fn print_neighbors(pairs: Triangle<Likeness>, loops: [Text], candidate: Candidate) {
  pairs.each_result(candidate, (other, likeness) => {
    note = if likeness.same_length { "" } else { " (lengths differ)" }
    Console.print("  {loops[other.number]} {likeness.percent}%{note}")
  })
}

fn main() {
  // A candidate's number counts the additions, so it indexes a list of our own.
  var loops: List<Text> = ["ARDYYGSSY", "AKGGWLDP", "ARDYYGSGY", "ARDRGYFDY", "TTVGATDY"]
  var pairs = Triangle<Likeness>.new(Likeness { percent: 0, same_length: false }, room_for: 100)
  all = loops.map(_ => pairs.add())

  Console.print("{pairs.missing_count()} pairs to score")
  pairs.fill_missing((a, b) => compare(loops[a.number], loops[b.number]))
  Console.print("{loops[0]} is like:")
  print_neighbors(pairs, loops, all[0])

  pairs.merge(all[0], all[2], closer)
  pairs.retire(all[1])
  loops.push("ARDRGYFDV")
  newcomer = pairs.add()
  Console.print("{loops[newcomer.number]} takes position {pairs.position(newcomer)}")

  pairs.compact()
  for (a, b) in pairs.missing() {
    Console.print("scoring {loops[a.number]} with {loops[b.number]}")
    pairs.set(a, b, compare(loops[a.number], loops[b.number]))
  }

  Console.print("{loops[3]} is like:")
  print_neighbors(pairs, loops, all[3])
}
