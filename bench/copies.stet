// Times ten copies of a triangle that has shrunk from 10,000 candidates to ten, and then has a copy
// and the original grow. It waits for a line of input before the copies and after them, so that a
// script can read its memory.

import io
import triangle { Triangle }

const size = 10_000

fn pause(report: Str) {
  Console.print(report)
  _ = io.read_stdin_line(100)
}

fn main() {
  var pairs = Triangle<u32>.new(0, room_for: size)
  all = List.filled_by(size, _ => pairs.add())
  pairs.fill_missing((a, b) => u32(a.number + b.number))
  for leaver in all.filter(candidate => candidate.number % 1000 != 0) { pairs.retire(leaver) }
  pairs.compact()
  pause("compacted")

  start = Clock.monotonic()
  var copies = List.filled_by(10, _ => copy pairs)
  pause("{(Clock.monotonic() - start).micros()} us")

  for edit snapshot in copies {
    if snapshot.get(all[1000], all[9000]) is some(sum) { Console.print("a copy has {sum}") }
    newcomer = snapshot.add()
    Console.print(
      "{newcomer.number} is at {snapshot.position(newcomer)}, {snapshot.missing_count()} missing"
    )
  }

  Console.print("the original has {pairs.size()}, {pairs.missing_count()} missing")
  while pairs.size() < size { _ = pairs.add() }
  Console.print("the original has {pairs.size()}, {pairs.missing_count()} missing")
}
