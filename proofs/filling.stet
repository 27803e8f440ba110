// Why a fill stores just what it computes.

part of grid

// Whether the only change is that some pairs which lacked a result have got what call_compute
// returned for them.
pub spec fn has_filled<R: Plain, O: Plain>(
  before: Grid<R>,
  after: Grid<R>,
  occupants: [O],
) -> Bool {
  has_no_new_marks(before, after)
    and (every a: Position, b: Position {
      before.lacks(a, b) or identical(after.at(a, b), before.at(a, b))
    })
    and (every low: Position, high: Position {
      (call_compute<R, O>((low, high)) returned _)
        == (low < high and before.lacks(low, high) and not after.lacks(low, high))
    })
    and every call_compute<R, O>(pair, low, high, _) returned record {
      are_occupants(occupants, pair, low, high)
        and identical(after.at(pair.0, pair.1), some(record))
    }
}

// Whether no pair lacks a result in the tiles before this one.
spec fn Grid.is_filled_before(self, row: Int, column: Int) -> Bool {
  every low: Position, high: Position {
    if low < high and @lacks(low, high) {
      high / band_size > row or (high / band_size == row and low / band_size >= column)
    }
  }
}

// Whether the only change to a tile is that its missing places below `end` have been computed.
spec fn has_computed<R: Plain, O: Plain>(
  before: [R],
  after: [R],
  row: Band,
  column: Band,
  missing: u64,
  occupants: [O],
  end: Int,
) -> Bool {
  before.size == tile_size
    and after.size == tile_size
    and (every k: layout.Place {
      (has_bit(missing, k) and k < end) or identical(after[k], before[k])
    })
    and (every k: layout.Place {
      if has_bit(missing, k) and k < end {
        call_compute<R, O>(layout.pair_at(row, column, k)) returned _
      }
    })
    and every call_compute<R, O>(pair, low, high, _) returned record {
      spec place = place_of_pair(pair.0, pair.1)
      is_in_tile(row, column, pair.0, pair.1)
        and has_bit(missing, place)
        and place < end
        and are_occupants(occupants, pair, low, high)
        and identical(after[place], record)
    }
}

// Says of pairs what's known of a tile's places, once those below `end` have been filled.
proof fn tile_is_filled<R: Plain>(
  before: Grid<R>,
  after: Grid<R>,
  row: Band,
  column: Band,
  missing: u64,
  end: Int,
) {
  spec tile = layout.tile_of(row, column)
  spec first = tile * tile_size

  require column <= row, before.backlog.is_mask_at(row, column, missing)
  require first + tile_size <= before.records.size, after.records.size == before.records.size
  require every i in 0..before.records.size {
    (first <= i < first + tile_size and has_bit(missing, i - first) and i - first < end)
      or identical(after.records[i], before.records[i])
  }

  require every cell: layout.Cell {
    after.backlog.holds(cell)
      == (before.backlog.holds(cell) and not (cell.tile == tile and cell.place < end))
  }

  claim every low: Position, high: Position {
    spec place = place_of_pair(low, high)
    if low <= high {
      if is_in_tile(row, column, low, high) and has_bit(missing, place) and place < end {
        not after.lacks(low, high)
          and identical(after.at(low, high), some(after.records[first + place]))
      } else {
        after.lacks(low, high) == before.lacks(low, high)
          and identical(after.at(low, high), before.at(low, high))
      }
    }
  } by {
    unfold stored
    if low <= high { layout.pair_has_place(row, column, low, high) }
  }
}
