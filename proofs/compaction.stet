// Why compaction keeps each pair's record and its mark.

part of grid

spec fn Grid.marks_are_covered(self) -> Bool {
  every a: Position, b: Position {
    if @lacks(a, b) { a != b and @covers(a) and @covers(b) }
  }
}

spec fn Grid.has_no_marks(self, position: Position) -> Bool {
  every a: Position, b: Position {
    if @lacks(a, b) { a != position and b != position }
  }
}

// Whether these moves go from inside the grid to positions that have no marks.
pub spec fn Grid.are_gaps(self, moves: [Move]) -> Bool {
  @marks_are_covered()
    and @covers_all(moves)
    and every move in moves { @has_no_marks(move.to.position()) }
}

spec fn Grid.covers_all(self, moves: [Move]) -> Bool {
  every move in moves { @covers(move.from.position()) }
}

pub proof fn origin_after(earlier: [Move], last: Move, all: [Move]) {
  require all == earlier + [last]
  claim every p: Position {
    origin(all, p) == origin(earlier, swapped(last.from.position(), last.to.position(), p))
  }
}

proof fn rows_have_records<R: Plain>(grid: Grid<R>, row: Band) {
  require row < grid.bands
  claim layout.tiles_for(row + 1) * tile_size <= grid.records.size
}

// Whether the only change is to the pairs of a move's gap with the positions from `first` to just
// before `end`, and those that matter now hold what the moved position had.
spec fn has_copied<R: Plain>(before: [R], after: [R], move: Move, first: Int, end: Int) -> Bool {
  opaque

  (from, to) = (move.from.position(), move.to.position())
  after.size == before.size
    and (every a: Position, b: Position {
      (a == to and first <= b < end)
        or (b == to and first <= a < end)
        or identical(stored(after, a, b), stored(before, a, b))
    })
    and every other: Position {
      if first <= other < end and other < from and other != to {
        identical(stored(after, to, other), stored(before, from, other))
      }
    }
}

proof fn copy_goes_on<R: Plain>(
  before: [R],
  now: [R],
  move: Move,
  first: Int,
  other: Position,
  source: Int,
) {
  spec (from, to) = (move.from.position(), move.to.position())
  spec target = cell_of(to, other).index()

  require move.is_valid(), first <= other, has_copied(before, now, move, first, other)
  require other >= from or source == cell_of(from, other).index()

  claim if 0 <= source < now.size and target < now.size {
    has_copied(before, now.with_item_at(target, now[source]), move, first, other + 1)
  }

  unfold has_copied
  if 0 <= source < now.size {
    prove other >= from or identical(stored(now, from, other), some(now[source]))
    one_pair_is_written(now, to, other, now[source])
  }
}

spec fn is_gap(moves: [Move], position: Position) -> Bool {
  any move in moves { move.to.position() == position }
}

// Whether a sweep has done the rows before this one, and the first `done` moves in this one.
spec fn has_swept<R: Plain>(
  before: [R],
  after: [R],
  moves: [Move],
  extent: Int,
  row: Int,
  done: Int,
) -> Bool {
  after.size == before.size
    and (every a: Position, b: Position {
      is_gap(moves, a) or is_gap(moves, b) or identical(stored(after, a, b), stored(before, a, b))
    })
    and every i, move in moves {
      every other: Position {
        spec (from, to) = (move.from.position(), move.to.position())
        if other < extent
            and not is_gap(moves, other)
            and max(to, other) / band_size < row + Int(i < done) {
          identical(stored(after, to, other), stored(before, from, other))
        }
      }
    }
}

proof fn sweep_goes_on<R: Plain>(
  start: [R],
  before: [R],
  after: [R],
  moves: [Move],
  extent: Int,
  row: Band,
  i: Size,
) {
  require is_plan(moves, extent), i < moves.size, moves[i].to.band() <= row
  require has_swept(start, before, moves, extent, row, i)
  require has_copied(
    before,
    after,
    moves[i],
    if moves[i].to.band() == row { 0 } else { row * band_size },
    (row + 1) * band_size,
  )
  claim has_swept(start, after, moves, extent, row, i + 1)

  unfold has_copied
  prove is_gap(moves, moves[i].to.position()) and not is_gap(moves, moves[i].from.position())
}

// Whether the only change is to pairs of two gaps, and those before the pair of these two moves now
// hold what the moved positions had.
spec fn has_copied_among<R: Plain>(
  before: [R],
  after: [R],
  moves: [Move],
  later: Int,
  earlier: Int,
) -> Bool {
  after.size == before.size
    and (every a: Position, b: Position {
      (is_gap(moves, a) and is_gap(moves, b))
        or identical(stored(after, a, b), stored(before, a, b))
    })
    and every i in 0..moves.size {
      every j in 0..i {
        if i < later or (i == later and j < earlier) {
          identical(
            stored(after, moves[i].to.position(), moves[j].to.position()),
            stored(before, moves[i].from.position(), moves[j].from.position()),
          )
        }
      }
    }
}

proof fn copy_among_goes_on<R: Plain>(before: [R], now: [R], moves: [Move], i: Size, j: Size) {
  require are_in_order(moves), j < i < moves.size, has_copied_among(before, now, moves, i, j)

  spec target = moves[i].to.row + moves[j].to.column
  spec source = moves[j].from.row + moves[i].from.column
  claim if source < now.size and target < now.size {
    has_copied_among(before, now.with_item_at(target, now[source]), moves, i, j + 1)
  }

  layout.index_of_ordered(moves[i].to, moves[j].to)
  layout.index_of_ordered(moves[j].from, moves[i].from)
  if source < now.size {
    prove identical(
      stored(now, moves[j].from.position(), moves[i].from.position()),
      some(now[source]),
    )
    prove is_gap(moves, moves[i].to.position()) and is_gap(moves, moves[j].to.position())
    prove not is_gap(moves, moves[i].from.position())
    one_pair_is_written(now, moves[i].to.position(), moves[j].to.position(), now[source])
  }
}

proof fn origin_in_plan(moves: [Move], position: Position) {
  require are_in_order(moves)
  decreases moves.size
  claim every move in moves {
    if move.to.position() == position { origin(moves, position) == move.from.position() }
  }

  claim if every move in moves {
    move.to.position() != position and move.from.position() != position
  } {
    origin(moves, position) == position
  }

  if moves.last() is some(last) {
    origin_in_plan(
      moves[..moves.size - 1],
      swapped(last.from.position(), last.to.position(), position),
    )
  }
}

proof fn records_are_moved<R: Plain>(
  before: [R],
  swept: [R],
  after: [R],
  moves: [Move],
  extent: PositionCount,
) {
  require is_plan(moves, extent)
  require has_swept(before, swept, moves, extent, layout.bands_for(extent), 0)
  require has_copied_among(swept, after, moves, moves.size, 0)
  claim every a: Position, b: Position {
    if a != b and a < extent and b < extent {
      identical(stored(after, a, b), stored(before, origin(moves, a), origin(moves, b)))
    }
  } by {
    origin_in_plan(moves, a)
    origin_in_plan(moves, b)
    cases is_gap(moves, a), is_gap(moves, b)
  }
}
