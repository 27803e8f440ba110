// Moves the pairs of the last positions into gaps.

part of grid

// The pairs of one position go to another.
pub data Move { from: Address, to: Address }

pub spec fn Move.is_valid(self) -> Bool {
  @from.is_valid() and @to.is_valid() and @to.position() < @from.position()
}

// Whether these moves go from `extent` or above to below it, and are in order.
pub spec fn is_plan(moves: [Move], extent: Int) -> Bool {
  are_in_order(moves)
    and every move in moves { move.to.position() < extent <= move.from.position() }
}

// Whether each `from` is lower than those before it, and each `to` is higher.
spec fn are_in_order(moves: [Move]) -> Bool {
  (every move in moves { move.is_valid() }) and every j in 0..moves.size {
    every i in 0..j {
      moves[i].to.position() < moves[j].to.position()
        and moves[i].from.position() > moves[j].from.position()
    }
  }
}

// Where whatever is at a position was before these moves. Each one leaves its gap behind.
pub spec fn origin(moves: [Move], position: Position) -> Position {
  last = moves.last() else return position
  origin(moves[..moves.size - 1], swapped(last.from.position(), last.to.position(), position))
}

pub spec fn swapped(from: Position, to: Position, position: Position) -> Position {
  if position == to { from } else if position == from { to } else { position }
}

// Moves some positions' pairs into gaps.
internal fn Grid.move_all(edit self, moves: [Move], extent: PositionCount) {
  proved require is_plan(moves, extent) and @are_gaps(moves)
  claim never panics
  claim @bands == old @bands
  claim every a: Position, b: Position {
    @lacks(a, b) == (old self).lacks(origin(moves, a), origin(moves, b))
  }

  claim every a: Position, b: Position {
    if a != b and a < extent and b < extent {
      identical(@at(a, b), (old self).at(origin(moves, a), origin(moves, b)))
    }
  }

  @sweep(moves, extent)
  spec swept = @records
  @copy_among(moves)
  proof records_are_moved(old @records, swept, @records, moves, extent)
  @move_all_marks(moves)
}

// Copies each moved position's records with those that stay. It's one sweep through the tiles, so
// that gaps which share a tile fetch it only once. Strips are copied whole, which also writes
// leftovers to the cells of positions that aren't taken.
inline fn Grid.sweep(edit self, moves: [Move], extent: PositionCount) {
  proved require is_plan(moves, extent) and @covers_all(moves)
  claim never panics
  claim @bands == old @bands and identical(@backlog, old @backlog)
  claim has_swept(old @records, @records, moves, extent, layout.bands_for(extent), 0)

  rows_ahead = 1 + prefetch_distance / max(moves.size, 1)
  for row in 0..layout.bands_for(extent) {
    // The earlier rows have the records of every move.
    invariant has_swept(old @records, @records, moves, extent, row, 0)

    ahead = layout.tile_below(layout.tiles_for(row), row, rows_ahead) * tile_size
    for i, move in moves {
      invariant has_swept(old @records, @records, moves, extent, row, i)

      if move.to.band() > row { break }
      spec before = @records
      if move.to.band() == row {
        @move_row(move)
      } else {
        @prefetch_column(ahead + move.to.column)
        @move_column(move, row)
      }

      proof sweep_goes_on(old @records, before, @records, moves, extent, row, i)
    }
  }
}

// Copies the records that a move puts in its gap's own row of tiles.
fn Grid.move_row(edit self, move: Move) {
  proved require move.is_valid() and @covers(move.from.position())
  claim never panics
  claim @bands == old @bands and identical(@backlog, old @backlog)
  claim has_copied(old @records, @records, move, 0, (move.to.band() + 1) * band_size)

  own = move.to.band()
  for band in 0..own {
    invariant has_copied(old @records, @records, move, 0, band * band_size)

    (source, target) = (move.from.row + band * tile_size, move.to.row + band * tile_size)
    @prefetch_row(source + prefetch_distance * tile_size)
    @prefetch_row(target + prefetch_distance * tile_size)
    for k in 0..band_size {
      proof {
        rows_have_records(self, move.from.band())
        rows_have_records(self, own)
        layout.index_in_row(move.from, band, k)
        layout.index_in_row(move.to, band, k)
        copy_goes_on(old @records, @records, move, 0, band * band_size + k, source + place_of(0, k))
      }

      @records[target + place_of(0, k)] = @records[source + place_of(0, k)]
    }
  }

  for lane in 0..band_size {
    invariant has_copied(old @records, @records, move, 0, own * band_size + lane)

    other = address_of(layout.position_at(own, lane))
    proof {
      pair_has_tile(self, move.from.position(), other.position())
      pair_has_tile(self, move.to.position(), other.position())
      layout.addresses_add_up(move.from.position(), other.position())
      layout.addresses_add_up(move.to.position(), other.position())
      copy_goes_on(
        old @records,
        @records,
        move,
        0,
        other.position(),
        layout.index_of(move.from, other),
      )
    }

    @records[layout.index_of(move.to, other)] = @records[layout.index_of(move.from, other)]
  }
}

// Copies the records that a move puts in a later row of tiles than its gap's.
inline fn Grid.move_column(edit self, move: Move, row: Band) {
  proved require move.is_valid() and @covers(move.from.position())
  proved require move.to.band() < row <= move.from.band()
  claim never panics
  claim @bands == old @bands and identical(@backlog, old @backlog)
  claim has_copied(old @records, @records, move, row * band_size, (row + 1) * band_size)

  source = move.from.row + row * tile_size
  target = layout.tiles_for(row) * tile_size + move.to.column
  @records.prefetch(source + 2 * tile_size)
  for k in 0..band_size {
    proof {
      rows_have_records(self, move.from.band())
      layout.index_in_row(move.from, row, k)
      layout.index_in_column(move.to, row, k)
      copy_goes_on(
        old @records,
        @records,
        move,
        row * band_size,
        row * band_size + k,
        source + place_of(0, k),
      )
    }

    @records[target + place_of(k, 0)] = @records[source + place_of(0, k)]
  }
}

// The sweep gives each pair of two moved positions a leftover, so this has to come after it.
inline fn Grid.copy_among(edit self, moves: [Move]) {
  proved require are_in_order(moves) and @covers_all(moves)
  claim never panics
  claim @bands == old @bands and identical(@backlog, old @backlog)
  claim has_copied_among(old @records, @records, moves, moves.size, 0)

  for i, later in moves {
    // Each pair of the earlier moves has its record.
    invariant has_copied_among(old @records, @records, moves, i, 0)

    for j, earlier in moves[..i] {
      proof {
        layout.index_of_ordered(later.to, earlier.to)
        layout.index_of_ordered(earlier.from, later.from)
        pair_has_tile(self, later.to.position(), earlier.to.position())
        pair_has_tile(self, earlier.from.position(), later.from.position())
        copy_among_goes_on(old @records, @records, moves, i, j)
      }

      @records[later.to.row + earlier.to.column] = @records[earlier.from.row + later.from.column]
    }
  }
}

inline fn Grid.move_all_marks(edit self, moves: [Move]) {
  proved require are_in_order(moves) and @are_gaps(moves)
  claim never panics
  claim @bands == old @bands and identical(@records, old @records)
  claim every a: Position, b: Position {
    @lacks(a, b) == (old self).lacks(origin(moves, a), origin(moves, b))
  }

  if @backlog.is_empty() { return }
  for i, move in moves {
    invariant every j in i..moves.size { @has_no_marks(moves[j].to.position()) }

    // The marks have followed the moves so far.
    invariant every a: Position, b: Position {
      @lacks(a, b) == (old self).lacks(origin(moves[..i], a), origin(moves[..i], b))
    }

    @move_marks(move.from.position(), move.to.position())
  }
}

fn Grid.move_marks(edit self, from: Position, to: Position) {
  proved require @covers(from) and @covers(to) and @marks_are_covered() and @has_no_marks(to)
  claim never panics
  claim @bands == old @bands and identical(@records, old @records)
  claim every a: Position, b: Position {
    @lacks(a, b) == (old self).lacks(swapped(from, to, a), swapped(from, to, b))
  }

  for band in 0..@bands {
    invariant every a: Position, b: Position {
      @lacks(a, b)
        == if is_before(from, band, a, b) or is_before(to, band, a, b) {
          (old self).lacks(swapped(from, to, a), swapped(from, to, b))
        } else {
          (old self).lacks(a, b)
        }
    }

    @backlog.prefetch(strip_of(to, min(band + backlog.prefetch_distance, @bands - 1), 0).tile)
    missing = @backlog.lanes_with(from, band)
    if missing == 0 { continue }
    @backlog.remove_strip(from, band, missing)
    @backlog.add_strip(to, band, missing)
  }
}
