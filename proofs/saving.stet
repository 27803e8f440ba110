// Why a tile's mask and cells say just what its pairs' results are.

part of grid

// Whether no pair is marked in this tile, or in a later one.
pub spec fn Grid.has_no_marks_from(self, row: Int, column: Int) -> Bool {
  every low: Position, high: Position {
    if low <= high and @lacks(low, high) {
      high / band_size < row or (high / band_size == row and low / band_size < column)
    }
  }
}

proof fn tile_has_cells<R: Plain>(grid: Grid<R>, row: Band, column: Band) {
  require column <= row < grid.bands

  spec tile = layout.tile_of(row, column)
  claim grid.has_tile(tile)
  claim every place: layout.Place {
    spec (low, high) = pair_at(row, column, place)
    if low < high {
      is_in_tile(row, column, low, high)
        and grid.lacks(low, high) == grid.backlog.holds(layout.Cell { tile, place })
        and identical(stored(grid.records, low, high), some(grid.records[tile * tile_size + place]))
    }
  } by {
    unfold stored
    layout.place_has_pair(row, column, place)
  }
}

// What becomes of each pair when one tile gets new records, and marks at these places.
proof fn tile_is_replaced<R: Plain>(
  before: Grid<R>,
  after: Grid<R>,
  row: Band,
  column: Band,
  missing: u64,
) {
  spec tile = layout.tile_of(row, column)

  require column <= row, after.records.size == before.records.size
  require every i in 0..before.records.size {
    i / tile_size == tile or identical(after.records[i], before.records[i])
  }

  require every cell: layout.Cell {
    after.backlog.holds(cell)
      == (before.backlog.holds(cell) or (cell.tile == tile and has_bit(missing, cell.place)))
  }

  claim every a: Position, b: Position {
    spec (low, high) = (min(a, b), max(a, b))
    if high / band_size == row and low / band_size == column {
      after.lacks(a, b) == (before.lacks(a, b) or has_bit(missing, place_of_pair(low, high)))
        and pair_at(row, column, place_of_pair(low, high)) == (low, high)
    } else {
      after.lacks(a, b) == before.lacks(a, b) and identical(after.at(a, b), before.at(a, b))
    }
  } by {
    unfold stored
    layout.pair_has_place(row, column, min(a, b), max(a, b))
  }
}
