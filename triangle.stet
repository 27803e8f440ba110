// Stores one small record for every pair of candidates, in a triangle of square tiles.
//
// This file has the calls on one pair or one candidate, and triangle/ has a part for each larger
// job. The terms that their claims use are all in triangle/terms.stet.

pub module

part triangle/merging, triangle/compaction, triangle/walks, triangle/missing, triangle/saving
part triangle/terms, proofs/triangle

import ./grid { Grid, Move, call_compute, is_plan, origin, visit_pair, visit_result }
import ./layout { Address, Lanes, address_of, is_among }
import ./roster { Roster }
import ./saves

pub type Position = layout.Position

pub type Candidate = roster.Candidate
pub type CandidateCount = layout.PositionCount
pub type LoadRefusal = saves.LoadRefusal

// Why a call was refused. A refused call changes nothing.
pub type Refusal =
  | retired(Candidate)
  | paired_with_itself(Candidate)
  | from_another_triangle(Candidate)

Refusal is Shown {
  fn text(self) -> Text {
    match self {
      :retired(candidate) => "candidate {candidate.number} has been retired"
      :paired_with_itself(candidate) => "candidate {candidate.number} has no pair with itself"
      :from_another_triangle(candidate) =>
        "candidate {candidate.number} belongs to another triangle"
    }
  }
}

// Why an id and a number found nobody. Each case has the number.
pub type NotFound = retired(Size) | not_added(Size) | from_another_triangle(Size)

NotFound is Shown {
  fn text(self) -> Text {
    match self {
      :retired(number) => "candidate {number} has been retired"
      :not_added(number) => "candidate {number} hasn't been added"
      :from_another_triangle(number) => "candidate {number} belongs to another triangle"
    }
  }
}

// Each pair of candidates has either one record of type R, which is its result, or none yet.
pub type Triangle<R: Plain> { roster: Roster, grid: Grid<R> }
  claim @grid.bands == layout.bands_for(@roster.extent)
  // Only pairs of current candidates are marked as missing.
  claim @grid.marks_only(@roster.taken)
  // The id never changes.
  claim every pub method except [get] { @id() == (old self).id() }
  // A retired candidate never comes back.
  claim every pub method except [get] {
    every candidate: Candidate {
      if (old self).has_retired(candidate) { @has_retired(candidate) }
    }
  }
  // Only compaction moves a candidate.
  claim every pub method except [get, compact] {
    every candidate: Candidate {
      if (old self).has(candidate) and @has(candidate) {
        @seat_of(candidate) == (old self).seat_of(candidate)
      }
    }
  }
  // The next number never goes down, and only an addition or a skip raises it.
  claim every pub method except [get] { @next_number() >= (old self).next_number() }
  claim every pub method except [get, add, skip_to] { @next_number() == (old self).next_number() }

// `blank` can be any record. It only fills unused memory, and is never taken for a result.
// The buffer stays where it is for as long as there are at most `room_for` candidates. With more,
// it's copied to a larger one as a List would be. A copy of a triangle starts with no spare room,
// so its buffer moves once, when it first needs some.
// Give each triangle its own `id`, and it will refuse the others' candidates.
pub fn Triangle.new(blank: R, room_for: CandidateCount = 0, id: u32 = 0) -> Triangle<R> {
  claim never panics
  claim terminates
  claim result.size() == 0 and result.gap_count() == 0 and result.next_number() == 0
  claim result.id() == id

  Triangle { roster: Roster.new(id), grid: Grid.new(blank, room_for) }
}

// Returns a pair's result, or none if it has none yet. That's the record itself and not a copy, so
// "if edit pairs.get(a, b) is some(record)" can change it in place.
pub fn Triangle.get(self, a: Candidate, b: Candidate) -> edit R? fails Refusal {
  (first, second) = @addresses(a, b)
  @grid.get(first, second)
}

// Stores a pair's result, in place of any that it had.
pub fn Triangle.set(edit self, a: Candidate, b: Candidate, record: R) fails Refusal {
  claim never panics
  claim terminates
  claim succeeds == (old self).is_pair(a, b)
  claim if fails Refusal(why) { why == (old self).refusal_for(a, b) }
  claim if fails { identical(self, old self) } else { identical(@roster, old @roster) }
  claim every c: Candidate, d: Candidate {
    spec is_changed = succeeds and ((c == a and d == b) or (c == b and d == a))
    identical(@result_of(c, d), if is_changed { some(record) } else { (old self).result_of(c, d) })
  } by {
    pairs_have_own_cells(old self, a, b, c, d)
  }

  (first, second) = @addresses(a, b)
  @grid.set(first, second, record)
}

// Drops a pair's result, so that it's missing again.
pub fn Triangle.clear(edit self, a: Candidate, b: Candidate) fails Refusal {
  claim never panics
  claim terminates
  claim succeeds == (old self).is_pair(a, b)
  claim if fails Refusal(why) { why == (old self).refusal_for(a, b) }
  claim if fails { identical(self, old self) } else { identical(@roster, old @roster) }
  claim every c: Candidate, d: Candidate {
    spec is_changed = succeeds and ((c == a and d == b) or (c == b and d == a))
    identical(@result_of(c, d), if is_changed { none } else { (old self).result_of(c, d) })
  } by {
    pairs_have_own_cells(old self, a, b, c, d)
  }

  (first, second) = @addresses(a, b)
  @grid.clear(first, second)
}

// Adds a candidate that has no results. It takes the lowest retired position, if there is one.
pub fn Triangle.add(edit self) -> Candidate {
  claim never panics except [roster.out_of_room]
  claim before roster.out_of_room {
    (old self).size() == 1 << 24 or (old self).next_number() == 1 << 56
  }

  claim terminates
  claim @has(result) and not (old self).has(result) and not (old self).has_retired(result)
  claim @size() == (old self).size() + 1 and @gap_count() == max((old self).gap_count() - 1, 0)
  claim if (old self).gap_count() > 0 {
    @position(result) < (old self).size() + (old self).gap_count()
  }

  claim every position in 0..@seat_of(result) { (old @roster).is_taken(position) }
  claim result.number == (old self).next_number() and @next_number() == result.number + 1
  claim every other: Candidate { @result_of(result, other) is none }
  claim every other: Candidate { other == result or @has(other) == (old self).has(other) }
  claim every a: Candidate, b: Candidate { identical(@result_of(a, b), (old self).result_of(a, b)) }

  candidate = @roster.add()
  @grid.grow_to(@roster.extent)
  @grid.enter(@roster.position_of(candidate) else panic("it was just seated"), @roster.taken)
  candidate
}

// Removes a candidate and its results. That leaves a gap, and moves nobody.
pub fn Triangle.retire(edit self, candidate: Candidate) fails Refusal {
  claim never panics
  claim terminates
  claim succeeds == (old self).has(candidate)
  claim if fails Refusal(why) { why == (old self).why_absent(candidate) }
  claim if succeeds { @has_retired(candidate) }
  claim if fails { identical(self, old self) } else { @gap_count() == (old self).gap_count() + 1 }

  claim every other: Candidate {
    @has(other) == ((old self).has(other) and other != candidate)
  }

  claim every a: Candidate, b: Candidate {
    a == candidate or b == candidate or identical(@result_of(a, b), (old self).result_of(a, b))
  }

  position = @position(candidate)
  @grid.leave(position)
  @roster.vacate(position)
}

// The id that `new` was given. A copy has the same one.
pub fn Triangle.id(self) -> u32 {
  claim never panics
  claim terminates

  @roster.id
}

// The number of candidates.
pub fn Triangle.size(self) -> Size {
  claim never panics
  claim terminates

  @roster.size
}

// The number of retired positions that nobody has taken.
pub fn Triangle.gap_count(self) -> Size {
  claim never panics
  claim terminates

  @roster.extent - @roster.size
}

// Whether a candidate is one of this triangle's, and hasn't been retired.
pub fn Triangle.has(self, candidate: Candidate) -> Bool {
  claim never panics
  claim terminates

  @roster.position_of(candidate) is not none
}

// Where a candidate is stored, counting from 0. Only compaction changes that.
pub fn Triangle.position(self, candidate: Candidate) -> Position fails Refusal {
  claim never panics
  claim terminates
  claim succeeds == @has(candidate)
  claim if fails Refusal(why) { why == @why_absent(candidate) }

  @roster.position_of(candidate) else fail @why_absent(candidate)
}

// Returns the candidate who has this `triangle_id` and `number`.
pub fn Triangle.find(self, id: u32, number: Size) -> Candidate fails NotFound {
  claim never panics
  claim terminates
  claim if succeeds {
    @has(result) and result.triangle_id == id and result.number == number
  }

  claim every candidate: Candidate {
    if @has(candidate) and candidate.triangle_id == id and candidate.number == number {
      succeeds and result == candidate
    }
  }

  claim if fails NotFound(why) {
    match why {
      :from_another_triangle(named) => named == number and id != @id()
      :not_added(named) => named == number and id == @id() and number >= @next_number()
      :retired(named) => named == number and id == @id() and number < @next_number()
    }
  }

  if id != @id() { fail :from_another_triangle(number) }
  if number >= @next_number() { fail :not_added(number) }
  @roster.find(number) else fail :retired(number)
}

// Lists the candidates in order of position.
pub fn Triangle.candidates(self) -> List<Candidate> {
  claim never panics
  claim terminates
  claim result.size == @size()
  claim every candidate: Candidate { result.has(candidate) == @has(candidate) }
  claim every j in 0..result.size {
    every i in 0..j { @seat_of(result[i]) < @seat_of(result[j]) }
  }

  @roster.candidates()
}

// The number that the next new candidate will get.
pub fn Triangle.next_number(self) -> Size {
  claim never panics
  claim terminates

  @roster.next_number
}

// Raises the next number to this one, if it's larger. A candidate with a skipped number is refused
// as retired, for good. To go back to a copy, read next_number(), restore the copy and skip to
// that.
pub fn Triangle.skip_to(edit self, number: Size) {
  claim never panics
  claim never allocates
  claim terminates
  claim @next_number() == max((old self).next_number(), number)
  claim if number <= (old self).next_number() { identical(self, old self) }
  claim @size() == (old self).size() and @gap_count() == (old self).gap_count()
  claim every candidate: Candidate { @has(candidate) == (old self).has(candidate) }
  claim every a: Candidate, b: Candidate { identical(@result_of(a, b), (old self).result_of(a, b)) }
  claim every candidate: Candidate {
    spec is_skipped = (old self).next_number() <= candidate.number < number
    if is_skipped and not @roster.is_stranger(candidate) { @has_retired(candidate) }
  }

  @roster.skip_to(number)
}

fn Triangle.addresses(self, a: Candidate, b: Candidate) -> (Address, Address) fails Refusal {
  claim succeeds == @is_pair(a, b)
  claim if fails Refusal(why) { why == @refusal_for(a, b) }
  claim if succeeds {
    result == (address_of(@position(a)), address_of(@position(b)))
  }

  claim if succeeds {
    @cell_of(a, b)?.index() == layout.index_of(result.0, result.1)
  } by {
    layout.addresses_add_up(result.0.position(), result.1.position())
  }

  claim if succeeds {
    @grid.has_tile(layout.index_of(result.0, result.1) / layout.tile_size)
  } by {
    layout.pair_is_in_row(result.0, result.1)
    grid.pair_has_tile(@grid, result.0.position(), result.1.position())
  }

  first = @roster.address(a) else fail @why_absent(a)
  second = @roster.address(b) else fail @why_absent(b)
  if first.column == second.column { fail :paired_with_itself(a) }
  (first, second)
}

// The reason that's given for a candidate that isn't here.
fn Triangle.why_absent(self, candidate: Candidate) -> Refusal {
  if @roster.is_stranger(candidate) { return :from_another_triangle(candidate) }
  :retired(candidate)
}
