// The lemmas of the triangle's own proofs.

part of triangle

// Two pairs of candidates are stored in the same cell exactly when they're the same pair.
pub proof fn pairs_have_own_cells<R: Plain>(
  pairs: Triangle<R>,
  a: Candidate,
  b: Candidate,
  c: Candidate,
  d: Candidate,
) {
  claim if pairs.cell_of(a, b) is some(first) and pairs.cell_of(c, d) is some(second) {
    (first == second) == ((a == c and b == d) or (a == d and b == c))
  }

  if pairs.has(a) and pairs.has(b) and pairs.has(c) and pairs.has(d) {
    layout.cells_are_distinct(
      pairs.position(a),
      pairs.position(b),
      pairs.position(c),
      pairs.position(d),
    )
  }
}

// What the grid says of positions is true of the candidates who sit there.
proof fn missing_means_marked<R: Plain>(pairs: Triangle<R>) {
  claim every p: Position, q: Position {
    if pairs.roster.is_taken(p) and pairs.roster.is_taken(q) {
      (pairs.grid.at(p, q) is none) == pairs.grid.lacks(p, q)
    }
  } by {
    grid.none_means_marked(pairs.grid, p, q)
  }

  claim every p: Position {
    if pairs.roster.is_taken(p) { pairs.roster.position_of(pairs.roster.seats[p]) == p }
  }
}

// Absorbing the member at `at` takes a family's merge from `before` to `after`.
proof fn family_goes_on<R: Plain>(
  start: Triangle<R>,
  before: Triangle<R>,
  after: Triangle<R>,
  kept: Candidate,
  absorbed: [Candidate],
  at: Size,
  outsiders: [Lanes],
) {
  require at < absorbed.size,
    start.is_family(kept, absorbed),
    start.are_outsiders(kept, absorbed, outsiders)
  require has_absorbed(start, before, kept, absorbed[..at])
  require has_absorbed(before, after, kept, [absorbed[at]])
  claim has_absorbed(start, after, kept, absorbed[..at + 1])

  // Nobody has moved, so the outsiders are still at the positions that were listed for them. The
  // earlier members only changed `kept`'s results, so this one handed over those that it began
  // with.
  claim every outsider: Candidate {
    if start.is_outsider(kept, absorbed, outsider) {
      after.is_pair(kept, outsider)
        and is_among(outsiders, after.position(outsider))
        and identical(
          before.result_of(absorbed[at], outsider),
          start.result_of(absorbed[at], outsider),
        )
    }
  }
}

// One more member's result is merged into the family's result so far, as `absorb` does it.
proof fn family_result_goes_on<R: Plain>(
  pairs: Triangle<R>,
  kept: Candidate,
  absorbed: [Candidate],
  at: Size,
  combine: fn(R, R) -> R,
) {
  require at < absorbed.size
  claim every outsider: Candidate {
    spec so_far = pairs.family_result(kept, absorbed[..at], outsider, combine)
    identical(
      pairs.family_result(kept, absorbed[..at + 1], outsider, combine),
      grid.merged(so_far, pairs.result_of(absorbed[at], outsider), combine),
    )
  }

  // `family_result` recurses on its list without the last member.
  prove absorbed[..at + 1][..at] == absorbed[..at]
}
