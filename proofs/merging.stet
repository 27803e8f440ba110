// The terms of the proof that a merge combines the right results.

part of grid

// The other half of a pair that has this position in it.
spec fn partner_of(position: Position, a: Position, b: Position) -> Position {
  if a == position { b } else { a }
}

// Whether the only change is that `to` has merged in the results that `from` has with its partners
// below a band.
spec fn has_handed_over<R: Plain>(
  before: Grid<R>,
  after: Grid<R>,
  from: Position,
  to: Position,
  partners: [Lanes],
  band: Int,
  combine: fn(R, R) -> R,
) -> Bool {
  every a: Position, b: Position {
    spec (was, other) = (before.at(a, b), partner_of(to, a, b))
    spec is_changed = is_before(to, band, a, b) and other != from and is_among(partners, other)
    identical(
      after.at(a, b),
      if is_changed { merged(was, before.at(from, other), combine) } else { was },
    )
  }
}

// The part of that which holds whatever `combine` does: those pairs of `to` only lack a result if
// both did, and no other pair has changed.
spec fn has_gained<R: Plain>(
  before: Grid<R>,
  after: Grid<R>,
  from: Position,
  to: Position,
  partners: [Lanes],
  band: Int,
) -> Bool {
  every a: Position, b: Position {
    spec other = partner_of(to, a, b)
    if is_before(to, band, a, b) and other != from and is_among(partners, other) {
      after.lacks(a, b) == (before.lacks(a, b) and before.lacks(from, other))
    } else {
      after.lacks(a, b) == before.lacks(a, b) and identical(after.at(a, b), before.at(a, b))
    }
  }
}
