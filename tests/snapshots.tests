// Going back to a copy, and skipping the numbers that were given out after it was made.

import sim
import tasks
import triangle { Triangle }

import ./helpers { message_of, triangle_of }

test "a late result doesn't land on a newcomer after going back to a copy" {
  var pairs = Triangle<Int>.new(0)
  p = pairs.add()
  snapshot = copy pairs
  late = pairs.add()
  expect pairs.next_number() == 2

  pairs = snapshot
  expect pairs.next_number() == 1
  pairs.skip_to(2)
  newcomer = pairs.add()
  expect message_of(() => pairs.set(p, late, 55)) == "candidate 1 has been retired"
  expect pairs.missing() == [(p, newcomer)]
  expect newcomer.number == 2 and pairs.position(newcomer) == 1
}

test "a skip only raises the next number, and allocates nothing" {
  var (pairs, all) = triangle_of<Int>(3, blank: 0, results: [(0, 2, 8)])
  pairs.retire(all[1])
  for number in [0, 3] {
    pairs.skip_to(number)
    expect pairs.next_number() == 3
  }

  expect sim.bytes_allocated(() => pairs.skip_to(1_000_000_000_000)) == 0
  expect pairs.size() == 2 and pairs.gap_count() == 1 and pairs.missing_count() == 0

  newcomer = pairs.add()
  expect newcomer.number == 1_000_000_000_000 and pairs.position(newcomer) == 1
  expect pairs.get(all[0], all[2]) == 8 and pairs.missing_count() == 2
}

test "skipped candidates stay retired through compaction and growth" {
  var (pairs, early) = triangle_of<Int>(3, blank: 0)
  snapshot = copy pairs
  late = List.filled_by(2, _ => pairs.add())

  pairs = snapshot
  pairs.skip_to(5)
  pairs.retire(early[0])
  pairs.compact()
  for _ in 0..3 { _ = pairs.add() }
  expect pairs.candidates().map(candidate => candidate.number) == [2, 1, 5, 6, 7]
  for (gone, number) in [(early[0], 0), (late[0], 3), (late[1], 4)] {
    expect message_of(() => pairs.retire(gone)) == "candidate {number} has been retired"
  }

  expect pairs.next_number() == 8
}

test "a candidate that was retired after the copy was made is still current in it" {
  var pairs = Triangle<Int>.new(0)
  (a, b) = (pairs.add(), pairs.add())
  pairs.set(a, b, 90)
  snapshot = copy pairs
  pairs.retire(a)

  next = pairs.next_number()
  pairs = snapshot
  pairs.skip_to(next)
  expect pairs.has(a) and pairs.get(a, b) == 90
}

test "compacting a triangle leaves the gaps of its copy open" {
  var (original, all) = triangle_of<u32>(10, blank: 0, results: [(7, 8, 15)])
  for number in [2, 9] { original.retire(all[number]) }
  var snapshot = copy original
  original.compact()

  expect original.position(all[8]) == 2 and original.gap_count() == 0
  expect snapshot.position(all[8]) == 8 and snapshot.gap_count() == 2
  expect original.get(all[7], all[8]) == 15 and original.missing_count() == 27
  expect snapshot.get(all[7], all[8]) == 15 and snapshot.missing_count() == 27

  (newcomer, copy_newcomer) = (original.add(), snapshot.add())
  expect original.position(newcomer) == 8 and snapshot.position(copy_newcomer) == 2
}

test "skipped numbers count toward the limit on add" {
  var pairs = Triangle<Int>.new(0)
  pairs.skip_to((1 << 56) - 1)
  last = pairs.add()
  expect last.number == (1 << 56) - 1 and pairs.has(last)

  pairs.skip_to(pairs.next_number())
  sim.allow_panics(1)
  expect tasks.isolated(() => {
    var full = copy pairs
    full.add()
  }) fails tasks.StopReport { reason: :panic, .. }
}
