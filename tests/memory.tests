// A buffer can only move by being allocated again, so these count the bytes that are asked for.

import sim
import triangle { CandidateCount, Triangle }

// Grows to `size` candidates, through retirements, merges and compactions, and returns how many
// bytes that allocated.
fn bytes_to_grow<R: Plain>(blank: R, room_for: CandidateCount, size: CandidateCount) -> Int {
  var pairs = Triangle<R>.new(blank, room_for)
  sim.bytes_allocated(() => {
    for round in 0..3 {
      while pairs.size() < size { _ = pairs.add() }
      pairs.fill_missing((_, _) => blank)
      all = pairs.candidates()
      for leaver in all[..size / 2] { pairs.retire(leaver) }
      if size > 2 { pairs.merge(all[size - 1], all[size - 2], (own, _) => own) }
      if round > 0 { pairs.compact() }
    }
  })
}

// The lists that say who is where do grow, but by the same amount for any record.
test "no records are allocated while there are at most room_for candidates" {
  room_for: CandidateCount = each(1, 7, 8, 9, 64, 65, 100)
  expect bytes_to_grow([u64(0); 4], room_for, room_for) == bytes_to_grow(u8(0), room_for, room_for)
}

test "the buffer does move once it's outgrown" {
  expect bytes_to_grow([u64(0); 4], 64, 65) > bytes_to_grow(u8(0), 64, 65)
}

test "room_for reserves a record and a bit for each cell of the tiles that it needs" {
  (room_for, tiles) = each((0, 0), (64, 36), (65, 45), (100, 91))
  reserved = sim.bytes_allocated(() => { _ = Triangle<u32>.new(0, room_for) })
  expect reserved == tiles * (64 * 4 + 8)
}

// Two triangles that differ only in the size of a record, and are given the same calls.
type Twins { wide: Triangle<[u64; 4]>, narrow: Triangle<u8> }

fn Twins.new(room_for: CandidateCount) -> Twins {
  Twins { wide: Triangle.new([u64(0); 4], room_for), narrow: Triangle.new(u8(0), room_for) }
}

// Adds a candidate, and returns whether that allocated records.
fn Twins.add(edit self) -> Bool {
  sim.bytes_allocated(() => { _ = @wide.add() }) != sim.bytes_allocated(() => { _ = @narrow.add() })
}

// Adds candidates until there are `size`, and returns how many times that moved the buffer.
fn Twins.moves_to_reach(edit self, size: CandidateCount) -> Int {
  var moves = 0
  while @wide.size() < size { moves += Int(@add()) }
  moves
}

// Retires the first candidates until there are `size`, and closes their gaps.
fn shrink<R: Plain>(edit pairs: Triangle<R>, size: CandidateCount) {
  for leaver in pairs.candidates() {
    if pairs.size() > size { pairs.retire(leaver) }
  }

  pairs.compact()
}

test "each triangle of a filled list gets its room in one allocation" {
  var targets = List.filled(3, Twins.new(100))
  for edit twins in targets { expect twins.moves_to_reach(100) <= 1 }
}

fn reloaded<R: Plain>(pairs: Triangle<R>, blank: R, room_for: CandidateCount) -> Triangle<R> {
  Triangle<R>.load(blank, room_for, 1, _ => blank, give => pairs.save(1, (_, _) => {}, give))
}

test "a loaded triangle's buffer doesn't move within its room" {
  var saved = Twins.new(0)
  _ = saved.moves_to_reach(each(0, 9, 64))
  var twins = Twins {
    wide: reloaded(saved.wide, [0; 4], 100),
    narrow: reloaded(saved.narrow, 0, 100),
  }

  expect twins.moves_to_reach(100) == 0
}

type Count = Int where 0 <= it <= 100
type Step = grow_to(Count) | shrink_to(Count) | switch_to_copy
type Steps = List<Step> where it.size <= 12

test "within its room, a triangle's buffer never moves, and a copy's at most once" (
  room_for: Count,
  steps: Steps,
) {
  var twins = Twins.new(room_for), originals = List<Twins>(), moves_left = 0
  for step in steps {
    match step {
      :grow_to(size) => moves_left -= twins.moves_to_reach(min(size, room_for))
      :shrink_to(size) => {
        shrink(edit twins.wide, size)
        shrink(edit twins.narrow, size)
      }
      // The original is kept, so that the copy can't be turned into a move.
      :switch_to_copy => {
        duplicate = copy twins
        originals.push(replace(edit twins, duplicate))
        moves_left = 1
      }
    }

    expect moves_left >= 0
  }
}

fn bytes_to_copy<R: Plain>(pairs: Triangle<R>) -> Int {
  var kept: Triangle<R>? = none
  bytes = sim.bytes_allocated(() => { kept = copy pairs })
  expect kept?.size() == pairs.size()
  bytes
}

// What a copy takes for its records, since the rest is the same for both twins.
fn Twins.extra_to_copy(self) -> Int { bytes_to_copy(@wide) - bytes_to_copy(@narrow) }

type Sizes = List<Count> where it.size <= 6

test "a copy pays for the records of its candidates, whatever size it once had" (
  room_for: Count,
  sizes: Sizes,
) {
  var twins = Twins.new(room_for)
  for size in sizes {
    _ = twins.moves_to_reach(size)
    shrink(edit twins.wide, size)
    shrink(edit twins.narrow, size)

    var fresh = Twins.new(0)
    _ = fresh.moves_to_reach(size)
    expect twins.extra_to_copy() == fresh.extra_to_copy()
  }
}

test "a triangle that has shrunk from 10,000 candidates grows back in the same buffer" {
  var pairs = Triangle<u32>.new(0, room_for: 10_000)
  for _ in 0..10_000 { _ = pairs.add() }
  shrink(edit pairs, 10)

  // Its masks alone would take 6 MB.
  expect bytes_to_copy(pairs) < 1 << 20
  expect sim.bytes_allocated(() => while pairs.size() < 10_000 { _ = pairs.add() }) < 1 << 20
  expect pairs.missing_count() == 49_995_000
}
