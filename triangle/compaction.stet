// Closes the gaps. This plans the moves, and the grid makes them.

part of triangle

// Compaction makes up to this many moves in each sweep. They're listed on the stack.
const max_moves = 64

// Closes every gap, by moving the last candidates into them. Each Candidate stays valid, and keeps
// its results. The time that it takes grows with the number of gaps times that of candidates.
pub fn Triangle.compact(edit self) {
  claim never panics
  claim never allocates
  claim terminates
  claim @gap_count() == 0 and @size() == (old self).size()
  claim every candidate: Candidate { @has(candidate) == (old self).has(candidate) }
  claim every a: Candidate, b: Candidate { identical(@result_of(a, b), (old self).result_of(a, b)) }
  claim has_moved_only_last(old @roster, @roster)

  while @roster.size < @roster.extent {
    decreases @roster.extent

    @close_some_gaps()
  }
}

// Closes up to max_moves gaps, in one sweep through the records.
fn Triangle.close_some_gaps(edit self) {
  require @roster.size < @roster.extent
  claim never panics
  claim @roster.extent < old @roster.extent
  claim @size() == (old self).size() and @roster.next_number == old @roster.next_number
  claim every candidate: Candidate { @has(candidate) == (old self).has(candidate) }
  claim every a: Candidate, b: Candidate { identical(@result_of(a, b), (old self).result_of(a, b)) }
  claim has_moved_only_last(old @roster, @roster)

  var moves = [Move { from: address_of(0), to: address_of(0) }; max_moves]
  count = reseat_some(edit @roster, edit moves)
  @grid.move_all(moves[..count], @roster.extent)
  @grid.shrink_to(@roster.extent)
  prove every a: Candidate, b: Candidate {
    if a != b and @roster.position_of(a) is some(p) and @roster.position_of(b) is some(q) {
      p != q
        and p < @roster.extent
        and q < @roster.extent
        and identical(
          @grid.at(p, q),
          (old @grid).at(origin(moves[..count], p), origin(moves[..count], q)),
        )
    }
  }
}

// Moves the last candidates into the first gaps, until there are no gaps or `moves` is full. It
// returns how many moves it has listed there.
fn reseat_some(edit roster: Roster, edit moves: [Move; max_moves]) -> Size {
  require roster.size < roster.extent
  claim never panics
  claim result <= max_moves and roster.extent < old roster.extent
  claim has_reseated(old roster, roster, moves[..result])
  claim has_moved_only_last(old roster, roster)

  var count = 0, gap = 0
  while roster.size < roster.extent and count < max_moves {
    decreases roster.extent
    invariant 0 <= count <= max_moves and roster.extent + count <= old roster.extent
    invariant has_reseated(old roster, roster, moves[..count])
    invariant has_moved_only_last(old roster, roster)
    invariant 0 <= gap <= roster.extent and every p in 0..gap { roster.is_taken(p) }
    invariant every move in moves[..count] {
      move.to.position() <= gap and roster.is_taken(move.to.position())
    }

    invariant every p in 0..roster.extent { roster.is_taken(p) or not (old roster).is_taken(p) }

    last = roster.extent - 1
    if roster.is_taken(last) {
      gap = roster.first_gap_from(gap)
      roster.reseat(last, gap)
      spec earlier = moves[..count]
      moves[count] = Move { from: address_of(last), to: address_of(gap) }
      proof grid.origin_after(earlier, moves[count], moves[..count + 1])
      count += 1
    }

    roster.drop_last()
  }

  count
}
