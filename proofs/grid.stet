// The terms and lemmas of the grid's proofs.

part of grid

// The other half of a pair that has this position in it.
spec fn partner_of(position: Position, a: Position, b: Position) -> Position {
  if a == position { b } else { a }
}

// What's in a pair's cell, whether or not it's a result.
spec fn stored<R: Plain>(records: [R], a: Position, b: Position) -> R? {
  index = cell_of(a, b).index()
  if index < records.size { records[index] } else { none }
}

// Whether the only change is that `to` has merged in the results that `from` has with the taken
// positions below a band.
spec fn has_handed_over<R: Plain>(
  before: Grid<R>,
  after: Grid<R>,
  from: Position,
  to: Position,
  taken: [Lanes],
  band: Int,
  combine: fn(R, R) -> R,
) -> Bool {
  every a: Position, b: Position {
    spec (was, other) = (before.at(a, b), partner_of(to, a, b))
    spec is_changed = is_before(to, band, a, b) and other != from and is_among(taken, other)
    identical(
      after.at(a, b),
      if is_changed { merged(was, before.at(from, other), combine) } else { was },
    )
  }
}

pub spec fn has_no_new_marks<R: Plain>(before: Grid<R>, after: Grid<R>) -> Bool {
  every a: Position, b: Position {
    if after.lacks(a, b) { before.lacks(a, b) }
  }
}

spec fn Grid.marks_are_covered(self) -> Bool {
  every a: Position, b: Position {
    if @lacks(a, b) { a != b and @covers(a) and @covers(b) }
  }
}

spec fn Grid.has_no_marks(self, position: Position) -> Bool {
  every a: Position, b: Position {
    if @lacks(a, b) { a != position and b != position }
  }
}

// Whether these moves go from inside the grid to positions that have no marks.
pub spec fn Grid.are_gaps(self, moves: [Move]) -> Bool {
  @marks_are_covered() and every move in moves {
    @covers(move.from.position()) and @has_no_marks(move.to.position())
  }
}

pub proof fn origin_after(earlier: [Move], last: Move, all: [Move]) {
  require all == earlier + [last]
  claim every p: Position {
    origin(all, p) == origin(earlier, swapped(last.from.position(), last.to.position(), p))
  }

  prove all[..all.size - 1] == earlier
}
