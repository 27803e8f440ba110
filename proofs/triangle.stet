// The terms and lemmas of the triangle's own proofs.

part of triangle

// Whether the only change is that these moves were made, into gaps, and the last gaps dropped.
spec fn has_reseated(before: Roster, after: Roster, moves: [Move]) -> Bool {
  is_plan(moves, after.extent)
    and after.size == before.size
    and after.next_number == before.next_number
    and (every move in moves {
      move.from.position() < before.extent and not before.is_taken(move.to.position())
    })
    and (every p: Position { after.is_taken(p) == before.is_taken(origin(moves, p)) })
    and every candidate: Candidate {
      before.position_of(candidate)
        == if after.position_of(candidate) is some(p) { some(origin(moves, p)) } else { none }
    }
}

// Whether a set has the positions of the candidates outside a family, and of no member.
spec fn Triangle.are_outsiders(self, kept: Candidate, absorbed: [Candidate], set: [Lanes]) -> Bool {
  set.size == @roster.taken.size and every candidate: Candidate {
    if @roster.position_of(candidate) is some(position) {
      is_among(set, position) == (candidate != kept and not absorbed.has(candidate))
    }
  }
}

// Two pairs of candidates are stored in the same cell exactly when they're the same pair.
pub proof fn pairs_have_own_cells<R: Plain>(
  pairs: Triangle<R>,
  a: Candidate,
  b: Candidate,
  c: Candidate,
  d: Candidate,
) {
  claim if pairs.cell_of(a, b) is some(first) and pairs.cell_of(c, d) is some(second) {
    (first == second) == ((a == c and b == d) or (a == d and b == c))
  }

  if pairs.has(a) and pairs.has(b) and pairs.has(c) and pairs.has(d) {
    layout.cells_are_distinct(
      pairs.position(a),
      pairs.position(b),
      pairs.position(c),
      pairs.position(d),
    )
  }
}

spec fn Triangle.cell_of(self, a: Candidate, b: Candidate) -> layout.Cell? {
  layout.cell_of(try @roster.position_of(a), try @roster.position_of(b))
}

// What the grid says of positions is true of the candidates who sit there.
proof fn missing_means_marked<R: Plain>(pairs: Triangle<R>) {
  claim every p: Position, q: Position {
    if pairs.roster.is_taken(p) and pairs.roster.is_taken(q) {
      (pairs.grid.at(p, q) is none) == pairs.grid.lacks(p, q)
    }
  } by {
    grid.none_means_marked(pairs.grid, p, q)
  }

  claim every p: Position {
    if pairs.roster.is_taken(p) { pairs.roster.position_of(pairs.roster.seats[p]) == p }
  }
}
