// The lemmas of the triangle's own proofs.

part of triangle

// Two pairs of candidates are stored in the same cell exactly when they're the same pair.
pub proof fn pairs_have_own_cells<R: Plain>(
  pairs: Triangle<R>,
  a: Candidate,
  b: Candidate,
  c: Candidate,
  d: Candidate,
) {
  claim if pairs.cell_of(a, b) is some(first) and pairs.cell_of(c, d) is some(second) {
    (first == second) == ((a == c and b == d) or (a == d and b == c))
  }

  if pairs.has(a) and pairs.has(b) and pairs.has(c) and pairs.has(d) {
    layout.cells_are_distinct(
      pairs.position(a),
      pairs.position(b),
      pairs.position(c),
      pairs.position(d),
    )
  }
}

// What the grid says of positions is true of the candidates who sit there.
proof fn missing_means_marked<R: Plain>(pairs: Triangle<R>) {
  claim every p: Position, q: Position {
    if pairs.roster.is_taken(p) and pairs.roster.is_taken(q) {
      (pairs.grid.at(p, q) is none) == pairs.grid.lacks(p, q)
    }
  } by {
    grid.none_means_marked(pairs.grid, p, q)
  }

  claim every p: Position {
    if pairs.roster.is_taken(p) { pairs.roster.position_of(pairs.roster.seats[p]) == p }
  }
}
