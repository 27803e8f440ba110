import triangle { Candidate, Refusal, Triangle }
import ./helpers { triangle_of }

data Likeness { score: F32, flags: u8 = 0 }

test "an edit through one order is seen through the other" {
  var pairs = Triangle<Likeness>.new(Likeness { score: 0.0 })
  a = pairs.add()
  b = pairs.add()
  pairs.set(a, b, Likeness { score: 0.5 })
  if edit pairs.get(b, a) is some(record) { record.flags = 3 }
  expect pairs.get(a, b) == Likeness { score: 0.5, flags: 3 }
}

test "a result that equals the blank record is still a result" {
  var (pairs, all) = triangle_of<Int>(2, blank: 0)
  expect pairs.get(all[0], all[1]) is none
  pairs.set(all[0], all[1], 0)
  expect pairs.get(all[0], all[1]) == 0
  pairs.clear(all[1], all[0])
  expect pairs.get(all[0], all[1]) is none
}

test "a candidate has no pair with itself" {
  var (pairs, all) = triangle_of<Int>(2, blank: 0)
  expect pairs.get(all[1], all[1]) fails :paired_with_itself(_)
  expect pairs.clear(all[1], all[1]) fails :paired_with_itself(_)

  var message = ""
  pairs.set(all[1], all[1], 7) catch refusal { message = "{refusal}" }
  expect message == "candidate 1 has no pair with itself"
}

test "results survive growth past the room that was asked for" {
  var pairs = Triangle<Int>.new(0, room_for: 4), all = List<Candidate>()
  for _ in 0..40 {
    added = pairs.add()
    for other in all { pairs.set(added, other, 100 * added.number + other.number) }
    all.push(added)
  }

  expect pairs.size() == 40 and pairs.candidates() == all
  for i, a in all {
    for b in all[..i] { expect pairs.get(b, a) == 100 * a.number + b.number }
  }
}

test "a new candidate takes a retired position, and none of its results" {
  var (pairs, all) = triangle_of<Int>(20, blank: 0)
  leaver = all[each(0..20)]
  others = all.filter(other => other != leaver)
  for other in others { pairs.set(leaver, other, 1) }

  position = pairs.position(leaver)
  pairs.retire(leaver)
  newcomer = pairs.add()
  expect pairs.position(newcomer) == position and pairs.gap_count() == 0
  expect others.all(other => pairs.get(newcomer, other) is none)
}

test "a late result for a retired candidate doesn't reach its successor" {
  var (pairs, all) = triangle_of<Int>(2, blank: 0)
  pairs.retire(all[0])
  newcomer = pairs.add()

  var message = ""
  pairs.set(all[1], all[0], 7) catch refusal { message = "{refusal}" }
  expect message == "candidate 0 has been retired"
  expect pairs.retire(all[0]) fails :retired(_)
  expect pairs.has(newcomer) and pairs.get(newcomer, all[1]) is none
}

data Found { number: Int }

test "a walk stops at its closure's first failure, and refuses a retired candidate" {
  var (pairs, all) = triangle_of<Int>(20, blank: 0)
  for number in [2, 11, 19] { pairs.set(all[9], all[number], number) }
  expect pairs.each_result(all[9], (other, record) => {
    if record > 5 { fail Found { number: other.number } }
  }) fails Found { number: 11 }

  pairs.retire(all[9])
  expect pairs.each_result(all[9], (_, _) => {}) fails Refusal.retired(_)
}

test "a visit of the missing pairs stops at its closure's first failure" {
  (pairs, _) = triangle_of<Int>(16, blank: 0)
  last = each(1, 28, 29, 92, 120)
  var calls = 0
  expect pairs.each_missing((_, _) => {
    calls += 1
    if calls >= last { fail Found { number: calls } }
  }) fails Found { .. }

  expect calls == last
}

test "no pair is missing among fewer than two candidates" {
  (pairs, _) = triangle_of<Int>(each(0, 1), blank: 0)
  expect pairs.missing().is_empty() and pairs.missing_count() == 0
}

test "a limit lists the first of the missing pairs" {
  (pairs, _) = triangle_of<Int>(10, blank: 0)
  limit = each(0, 1, 28, 44, 45, 46)
  expect pairs.missing().size == 45
  expect pairs.missing(limit) == pairs.missing().first_items(limit)
}

test "a fill that fails keeps what it has computed, and the next one does the rest" {
  var (pairs, _) = triangle_of<Int>(10, blank: 0)
  var calls = 0
  expect pairs.fill_missing((_, _) => {
    calls += 1
    if calls > 30 { fail Found { number: calls } }
    1
  }) fails Found { number: 31 }

  expect pairs.missing_count() == 15
  pairs.fill_missing((_, _) => {
    calls += 1
    2
  })

  expect calls == 31 + 15 and pairs.missing_count() == 0
}

data Unscorable {}

test "a pair that can't be scored stops each fill, until it has a record" {
  var (pairs, all) = triangle_of<Int>(4, blank: 0)
  for (is_flagged, expected_calls, missing) in [(false, 1, 6), (false, 1, 6), (true, 5, 0)] {
    if is_flagged { pairs.set(all[0], all[1], 999) }
    var calls = 0, has_stopped = false
    pairs.fill_missing((a, b) => {
      calls += 1
      if (a.number, b.number) == (0, 1) { fail Unscorable {} }
      1
    }) catch Unscorable {} {
      has_stopped = true
    }

    expect has_stopped != is_flagged and calls == expected_calls
    expect pairs.missing_count() == missing and pairs.missing().size == missing
  }
}

test "a merge combines the results that both have, and keeps those that one has" {
  var (pairs, all) = triangle_of<Int>(6, blank: 0)
  (kept, absorbed) = (all[0], all[1])
  pairs.set(kept, absorbed, 99)
  pairs.set(kept, all[2], 5)
  pairs.set(absorbed, all[2], 3)
  pairs.set(kept, all[3], 7)
  pairs.set(absorbed, all[4], 8)

  pairs.merge(kept, absorbed, (own, given) => own - given)
  expect not pairs.has(absorbed) and pairs.gap_count() == 1
  expect all[2..].map(other => pairs.get(kept, other) else -1) == [2, 7, 8, -1]
}

test "compaction moves the last candidates into the gaps, and nobody else" {
  var (pairs, all) = triangle_of<Int>(8, blank: 0)
  for number in [1, 3, 6] { pairs.retire(all[number]) }
  pairs.compact()
  expect pairs.candidates().map(candidate => candidate.number) == [0, 7, 2, 5, 4]
}

test "compaction keeps the very bits of a float" {
  // These are -0, the least negative number and NaN, of which Stet has only one.
  bits = each(u32(0x8000_0000), 0x8000_0001, 0x7fc0_0000)
  var (pairs, all) = triangle_of(12, blank: Likeness { score: 0.0 })
  pairs.set(all[10], all[11], Likeness { score: F32.from_bits(bits), flags: 0xa5 })
  for leaver in all[..10] { pairs.retire(leaver) }
  pairs.compact()
  expect pairs.get(all[10], all[11]) is some(record)
    and record.score.bits() == bits
    and record.flags == 0xa5
}

test "compaction keeps results and missing pairs apart when it takes several sweeps" {
  set_time_limit(120s)
  var (pairs, all) = triangle_of<Int>(each(523, 528), blank: 0)
  pairs.fill_missing((a, b) => 1000 * a.number + b.number)
  for leaver in all[..261] { pairs.retire(leaver) }
  left = all[261..]
  for i, b in left {
    for a in left[..i] {
      if (a.number + 3 * b.number) % 50 == 0 { pairs.clear(a, b) }
    }
  }

  missing_count = pairs.missing_count()
  pairs.compact()
  expect pairs.missing_count() == missing_count and pairs.missing().size == missing_count
  for i, b in left {
    for a in left[..i] {
      is_missing = (a.number + 3 * b.number) % 50 == 0
      expect pairs.get(a, b) == if is_missing { none } else { some(1000 * a.number + b.number) }
    }
  }
}
