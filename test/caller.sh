#!/bin/sh
# Adds the package to a new program outside this project, and builds and releases that, as a user
# would. The program has its own record and closures, and calls every method.
set -e

package=$PWD
program=$(mktemp -d)
trap 'rm -rf "$program"' EXIT
cd "$program"

stet new . tool empty
stet add "$package" lab/triangle > added.txt 2>&1 || { cat added.txt; exit 1; }
if grep "may not terminate" added.txt; then exit 1; fi

cat > src/main.stet <<'END'
import lab/triangle { Candidate, Triangle }

data Distance { edits: u16, weights: [F64; 2] }

data TooFar {}

fn measure(a: Candidate, b: Candidate) -> Distance {
  edits = u16.of(100 * a.number + b.number) else fail TooFar {}
  Distance { edits, weights: [0.5, 0.25] }
}

// These three are README.md's examples.
fn merge_a_family() {
  var pairs = Triangle<Int>.new(0)
  (a, b, c, outsider) = (pairs.add(), pairs.add(), pairs.add(), pairs.add())
  pairs.set(a, outsider, 1)
  pairs.set(b, outsider, 2)
  pairs.set(c, outsider, 3)
  pairs.set(a, b, 9)

  pairs.merge_family(a, [c, b], (so_far, next) => 10 * so_far + next)
  if pairs.get(a, outsider) is some(record) { Console.print("the family has {record}") }
}

fn mix_up_targets() {
  var targets = List.filled_by(2, target => Triangle<Int>.new(0, id: u32(target + 1)))
  (c, d) = (targets[1].add(), targets[1].add())
  targets[0].set(c, d, 7) catch refusal { Console.print("in {targets[0].id()}, {refusal}") }
}

fn go_back() {
  var pairs = Triangle<Int>.new(0)
  p = pairs.add()
  snapshot = copy pairs
  late = pairs.add()

  next = pairs.next_number()
  pairs = snapshot
  pairs.skip_to(next)

  Console.print("the newcomer is {pairs.add().number}")
  pairs.set(p, late, 55) catch refusal { Console.print("{refusal}") }
}

fn main() {
  var pairs = Triangle<Distance>.new(Distance { edits: 0, weights: [0.0, 0.0] }, room_for: 20)
  all = List.filled_by(20, _ => pairs.add())
  var computed = 0, combined = 0
  pairs.fill_missing((a, b) => {
    computed += 1
    measure(a, b)
  })

  pairs.merge(all[0], all[1], (own, given) => {
    combined += 1
    Distance { ..own, edits: max(own.edits, given.edits) }
  })

  for leaver in all[2..17] { pairs.retire(leaver) }
  Console.print("{computed} computed, {combined} combined, {pairs.gap_count()} gaps")

  pairs.clear(all[19], all[18])
  pairs.compact()
  Console.print("{pairs.size()} left, 19 at {pairs.position(all[19])}, has 1: {pairs.has(all[1])}")
  pairs.each_missing((a, b) => Console.print("{a.number} lacks {b.number}"))
  Console.print("{pairs.missing_count()} missing, {pairs.missing_partners(all[18]).size} for 18")

  for (a, b) in pairs.missing(10) { pairs.set(a, b, measure(a, b)) }
  if edit pairs.get(all[17], all[19]) is some(distance) { distance.edits = 7 }
  pairs.each_result(pairs.candidates()[1], (other, distance) => {
    Console.print("{other.number}: {distance.edits}")
  })

  loaded = Triangle<u16>.load(0, 4, 2, bytes => bytes.le16(0), give => {
    pairs.save(2, (distance, edit bytes) => bytes.store_le16(0, distance.edits), give)
  })

  found = loaded.find(all[17].triangle_id, 17)
  if loaded.get(found, all[19]) is some(edits) { Console.print("{edits} after a load") }

  merge_a_family()
  mix_up_targets()
  go_back()
}
END

cat > expected.txt <<'END'
190 computed, 18 combined, 16 gaps
4 left, 19 at 1, has 1: false
19 lacks 18
1 missing, 1 for 18
0: 119
18: 1918
17: 7
7 after a load
the family has 132
in 1, candidate 0 belongs to another triangle
the newcomer is 2
candidate 1 has been retired
END

stet check --fix
stet build -o tmp/built
tmp/built | diff expected.txt -

stet accept
stet release > release.txt 2>&1 || { cat release.txt; exit 1; }
out/main | diff expected.txt -

# A program with no claims of its own shouldn't have to prove the package's.
if grep claim release.txt; then exit 1; fi
