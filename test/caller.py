#!/usr/bin/env python3
# Adds the package to a new program outside this project, and builds and releases that, as a user
# would. The program has its own record and closures, and calls every method.
from outside import Program

source = """\
import lab/triangle { Candidate, Triangle }

data Distance { edits: u16, weights: [F64; 2] }

data TooFar {}

fn measure(a: Candidate, b: Candidate) -> Distance {
  edits = u16.of(100 * a.number + b.number) else fail TooFar {}
  Distance { edits, weights: [0.5, 0.25] }
}

fn main() {
  var pairs = Triangle<Distance>.new(Distance { edits: 0, weights: [0.0, 0.0] }, room_for: 20)
  all = List.filled_by(20, _ => pairs.add())
  var computed = 0, combined = 0
  pairs.fill_missing((a, b) => {
    computed += 1
    measure(a, b)
  })

  pairs.merge(all[0], all[1], (own, given) => {
    combined += 1
    Distance { ..own, edits: max(own.edits, given.edits) }
  })

  for leaver in all[2..17] { pairs.retire(leaver) }
  Console.print("{computed} computed, {combined} combined, {pairs.gap_count()} gaps")

  pairs.clear(all[19], all[18])
  pairs.compact()
  Console.print("{pairs.size()} left, 19 at {pairs.position(all[19])}, has 1: {pairs.has(all[1])}")
  pairs.each_missing((a, b) => Console.print("{a.number} lacks {b.number}"))
  Console.print("{pairs.missing_count()} missing, {pairs.missing_partners(all[18]).size} for 18")

  for (a, b) in pairs.missing(10) { pairs.set(a, b, measure(a, b)) }
  if edit pairs.get(all[17], all[19]) is some(distance) { distance.edits = 7 }
  pairs.each_result(pairs.candidates()[1], (other, distance) => {
    Console.print("{other.number}: {distance.edits}")
  })

  loaded = Triangle<u16>.load(0, 4, 2, bytes => bytes.le16(0), give => {
    pairs.save(2, (distance, edit bytes) => bytes.store_le16(0, distance.edits), give)
  })

  found = loaded.find(all[17].triangle_id, 17)
  if loaded.get(found, all[19]) is some(edits) { Console.print("{edits} after a load") }

  pairs.merge_family(all[0], [all[19], all[18]], (so_far, next) => {
    Distance { ..so_far, edits: so_far.edits + next.edits }
  })

  if pairs.get(all[0], all[17]) is some(distance) { Console.print("the family has {distance.edits}") }
  pairs.skip_to(pairs.next_number() + 5)
  Console.print("the newcomer in {pairs.id()} is {pairs.add().number}")
}
"""

expected = """\
190 computed, 18 combined, 16 gaps
4 left, 19 at 1, has 1: false
19 lacks 18
1 missing, 1 for 18
0: 119
18: 1918
17: 7
7 after a load
the family has 1842
the newcomer in 0 is 25
"""

program = Program(source)
assert "may not terminate" not in program.add_report, program.add_report
program.stet("check", "--fix")
program.check_output(expected)
