// What goes into a save, and what must not.

import triangle { Triangle }
import ./helpers { encode, save_of, scored, small_campaign, small_save, triangle_of }

test "a save has the bytes that the format gives" {
  expect save_of(small_campaign().0) == small_save
}

test "only the current results are turned into bytes, each once" {
  var encoded = List<u32>()
  small_campaign().0.save(4, (record, _) => encoded.push(record), _ => {})
  expect encoded == [24, 34]
}

fn with_leftovers(blank: u32, leftover: u32) -> Triangle<u32> {
  var (pairs, all) = triangle_of<u32>(4, blank, results: [(0, 1, 5)], id: 3)
  for (a, b) in [(0, 2), (1, 3), (2, 3)] { pairs.set(all[a], all[b], leftover) }
  pairs.clear(all[0], all[2])
  pairs.retire(all[3])
  _ = pairs.add()
  pairs
}

test "a save has no trace of a blank, a cleared result or a retired candidate's results" {
  expect save_of(with_leftovers(0, 111)) == save_of(with_leftovers(99, 222))
}

test "each record's bytes start as zeros" {
  scored(20).0.save(
    6,
    (_, bytes) => {
      expect bytes == [0, 0, 0, 0, 0, 0]
      bytes.fill(9)
    },
    _ => {},
  )
}

data DiskFull {}
data Unfit {}

test "a failure to take a piece is passed on, and ends the save" {
  (count, failing_call) = each((0, 1), (300, 1), (300, 2), (300, 3))
  (pairs, _) = scored(count)
  before = save_of(pairs)
  var calls = 0
  expect pairs.save(4, encode, _ => {
    calls += 1
    if calls == failing_call { fail DiskFull {} }
  }) fails DiskFull {}

  expect calls == failing_call and save_of(pairs) == before
}

test "a failure to encode is passed on, though the writer's would be of another type" {
  expect scored(2).0.save(4, (_, _) => fail Unfit {}, _ => fail DiskFull {}) fails Unfit {}
}
