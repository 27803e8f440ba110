// The terms and lemmas that the grid's proofs share.

part of grid

// What's in a pair's cell, whether or not it's a result.
spec fn stored<R: Plain>(records: [R], a: Position, b: Position) -> R? {
  opaque

  index = cell_of(a, b).index()
  if index < records.size { records[index] } else { none }
}

proof fn stored_in_either_order<R: Plain>(records: [R], a: Position, b: Position) {
  about stored(records, a, b)
  claim identical(stored(records, a, b), stored(records, b, a))
}

proof fn stored_is_in_cell<R: Plain>(records: [R], a: Position, b: Position) {
  spec index = cell_of(a, b).index()
  claim if index < records.size { identical(stored(records, a, b), some(records[index])) }

  unfold stored
}

// A write to a pair's cell changes that pair and no other.
proof fn one_pair_is_written<R: Plain>(records: [R], c: Position, d: Position, record: R) {
  spec index = cell_of(c, d).index()
  claim if index < records.size {
    every a: Position, b: Position {
      identical(
        stored(records.with_item_at(index, record), a, b),
        if same_pair(a, b, c, d) { some(record) } else { stored(records, a, b) },
      )
    }
  }

  prove every a: Position, b: Position {
    (cell_of(a, b).index() == index) == same_pair(a, b, c, d)
  } by {
    layout.cells_are_distinct(a, b, c, d)
  }
}

pub spec fn has_no_new_marks<R: Plain>(before: Grid<R>, after: Grid<R>) -> Bool {
  every a: Position, b: Position {
    if after.lacks(a, b) { before.lacks(a, b) }
  }
}

// Whether there are records and a mask for a tile.
pub spec fn Grid.has_tile(self, tile: Int) -> Bool {
  (tile + 1) * tile_size <= @records.size and tile < layout.tiles_for(@backlog.bands())
}

pub proof fn pair_has_tile<R: Plain>(grid: Grid<R>, a: Position, b: Position) {
  require grid.covers(a), grid.covers(b)
  claim grid.has_tile(cell_of(a, b).tile)
}

// Every pair in the grid has a cell, so it only lacks a result if it's marked.
pub proof fn none_means_marked<R: Plain>(grid: Grid<R>, a: Position, b: Position) {
  claim if grid.covers(a) and grid.covers(b) { (grid.at(a, b) is none) == grid.lacks(a, b) }

  unfold stored
  layout.cell_is_inside(a, b, grid.bands)
}

pub spec fn is_occupant<O: Plain>(occupants: [O], position: Position, occupant: O) -> Bool {
  position < occupants.size and identical(occupants[position], occupant)
}

pub spec fn are_occupants<O: Plain>(
  occupants: [O],
  pair: (Position, Position),
  low: O,
  high: O,
) -> Bool {
  pair.0 < pair.1 and is_occupant(occupants, pair.0, low) and is_occupant(occupants, pair.1, high)
}

pub spec fn Grid.has_occupants_for_marks<R: Plain, O: Plain>(self, occupants: [O]) -> Bool {
  every a: Position, b: Position {
    if @lacks(a, b) { a < occupants.size and b < occupants.size }
  }
}

spec fn has_occupants_for_tile<O: Plain>(
  occupants: [O],
  row: Band,
  column: Band,
  mask: u64,
) -> Bool {
  (mask != u64.max_value() or (max(row, column) + 1) * band_size <= occupants.size)
    and every place: layout.Place {
      if has_bit(mask, place) { pair_at(row, column, place).1 < occupants.size }
    }
}

proof fn tile_has_occupants<R: Plain, O: Plain>(
  grid: Grid<R>,
  occupants: [O],
  row: Band,
  column: Band,
  mask: u64,
) {
  require column <= row,
    grid.has_occupants_for_marks(occupants),
    grid.backlog.is_mask_at(row, column, mask)
  claim has_occupants_for_tile(occupants, row, column, mask)

  prove every place: layout.Place {
    spec (low, high) = pair_at(row, column, place)
    if has_bit(mask, place) { grid.lacks(low, high) }
  }

  prove if mask == u64.max_value() {
    has_bit(mask, 63) and pair_at(row, column, 63).1 == row * band_size + 7
  }
}
