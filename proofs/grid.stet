// The terms and lemmas that only the grid's own proofs use.

part of grid

// Whether a pair is in one of a position's strips before this band's.
spec fn is_before(position: Int, band: Int, a: Int, b: Int) -> Bool {
  a != b and ((a == position and b < band * band_size) or (b == position and a < band * band_size))
}

// The other half of a pair that has this position in it.
spec fn partner_of(position: Position, a: Position, b: Position) -> Position {
  if a == position { b } else { a }
}

// What's in a pair's cell, whether or not it's a result.
spec fn stored<R: Plain>(records: [R], a: Position, b: Position) -> R? {
  cell = cell_of(a, b)
  if cell.index() < records.size { records[cell.index()] } else { none }
}

proof fn is_empty_beyond_its_bands<R: Plain>(grid: Grid<R>) {
  claim every a: Position, b: Position {
    if not (grid.covers(a) and grid.covers(b)) { grid.at(a, b) is none }
  }
}

pub proof fn is_symmetric<R: Plain>(grid: Grid<R>) {
  claim every a: Position, b: Position { identical(grid.at(a, b), grid.at(b, a)) }
}
