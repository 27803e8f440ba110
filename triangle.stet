// Stores one small record for every pair of candidates, in a triangle of square tiles.

pub module

import ./grid { Grid }
import ./layout
import ./roster { Roster }

pub type Position = layout.Position

pub type Candidate = roster.Candidate
pub type CandidateCount = layout.PositionCount

// Why a call was refused. A refused call changes nothing.
pub type Refusal = retired(Candidate) | paired_with_itself(Candidate)

Refusal is Shown {
  fn text(self) -> Text {
    match self {
      :retired(candidate) => "candidate {candidate.number} has been retired"
      :paired_with_itself(candidate) => "candidate {candidate.number} has no pair with itself"
    }
  }
}

// Each pair of candidates has either one record of type R, which is its result, or none yet.
pub type Triangle<R: Plain> { roster: Roster, grid: Grid<R> }

// `blank` can be any record. It only fills unused memory, and is never taken for a result.
// The buffer stays where it is for as long as there are at most `room_for` candidates. With more,
// it's copied to a larger one as a List would be.
pub fn Triangle.new(blank: R, room_for: CandidateCount = 0) -> Triangle<R> {
  Triangle { roster: Roster.new(), grid: Grid.new(blank, room_for) }
}

// The number of candidates.
pub fn Triangle.size(self) -> Size { @roster.size }

// The number of retired positions that nobody has taken.
pub fn Triangle.gap_count(self) -> Size { @roster.extent - @roster.size }

// Whether a candidate is still here, and hasn't been retired.
pub fn Triangle.has(self, candidate: Candidate) -> Bool {
  @roster.position_of(candidate) is not none
}

// Lists the candidates in order of position.
pub fn Triangle.candidates(self) -> List<Candidate> { @roster.candidates() }

// Adds a candidate that has no results. It takes the lowest retired position, if there is one.
pub fn Triangle.add(edit self) -> Candidate {
  candidate = @roster.add()
  @grid.grow_to(@roster.extent)
  candidate
}

// Removes a candidate and its results. That leaves a gap, and moves nobody.
pub fn Triangle.retire(edit self, candidate: Candidate) fails Refusal {
  position = @position(candidate)
  @grid.clear_all(position)
  @roster.vacate(position)
}

// Retires `absorbed`, and gives its results to `kept`. Where both have a result with some third
// candidate, that becomes `combine(kept's, absorbed's)`. Their result with each other is dropped.
pub fn Triangle.merge(edit self, kept: Candidate, absorbed: Candidate, combine: fn(R, R) -> R)
    fails Refusal {
  (to, from) = @positions(kept, absorbed)
  @grid.hand_over(from, to, combine)
  @roster.vacate(from)
}

// Closes every gap, by moving the last candidates into them. Each Candidate stays valid, and keeps
// its results. The time that it takes grows with the number of gaps times that of candidates.
pub fn Triangle.compact(edit self) {
  var gap = 0
  while @roster.size < @roster.extent {
    last = @roster.extent - 1
    if @roster.is_taken(last) {
      gap = @roster.first_gap_from(gap)
      @grid.move(last, gap)
      @roster.reseat(last, gap)
    }

    @roster.drop_last()
    @grid.shrink_to(@roster.extent)
  }
}

// Returns a pair's result, or none if it has none yet. That's the record itself and not a copy, so
// "if edit pairs.get(a, b) is some(record)" can change it in place.
pub fn Triangle.get(self, a: Candidate, b: Candidate) -> edit R? fails Refusal {
  (first, second) = @positions(a, b)
  @grid.get(first, second)
}

// Stores a pair's result, in place of any that it had.
pub fn Triangle.set(edit self, a: Candidate, b: Candidate, record: R) fails Refusal {
  (first, second) = @positions(a, b)
  @grid.set(first, second, record)
}

// Drops a pair's result, so that it's missing again.
pub fn Triangle.clear(edit self, a: Candidate, b: Candidate) fails Refusal {
  (first, second) = @positions(a, b)
  @grid.clear(first, second)
}

// Calls visit with each of a candidate's results, and the other candidate of that pair, in order of
// position. It stops at the first call that fails.
pub fn Triangle.each_result<R: Plain, E>(
  self,
  candidate: Candidate,
  visit: fn(Candidate, R) fails E,
) fails Refusal | E {
  @grid.each_result(
    @position(candidate),
    (other, record) => visit(@roster.candidate_at(other), record),
  )
}

// The number of pairs that have no result.
pub fn Triangle.missing_count(self) -> Size {
  @roster.size * (@roster.size - 1) / 2 - @grid.result_count()
}

// Calls visit once with each pair that has no result, and stops at the first call that fails.
pub fn Triangle.each_missing<R: Plain, E>(self, visit: fn(Candidate, Candidate) fails E) fails E {
  @grid.each_missing(@taken_positions(), (a, b) => {
    visit(@roster.candidate_at(a), @roster.candidate_at(b))
  })
}

type ListIsFull {}

// Lists the pairs that have no result, or the first `limit` of them.
pub fn Triangle.missing(self, limit: Size? = none) -> List<(Candidate, Candidate)> {
  var pairs = List<(Candidate, Candidate)>()
  @each_missing((a, b) => {
    if pairs.size == limit { fail ListIsFull {} }
    pairs.push((a, b))
  }) catch ListIsFull {} {}

  pairs
}

// Lists the candidates that have no result with this one, in order of position.
pub fn Triangle.missing_partners(self, candidate: Candidate) -> List<Candidate> fails Refusal {
  var partners = List<Candidate>()
  @grid.each_missing_partner(@position(candidate), other => {
    if @roster.is_taken(other) { partners.push(@roster.candidate_at(other)) }
  })

  partners
}

// Computes and stores a result for each pair that has none. If compute fails, the results so far
// are kept, so a later call carries on with the rest.
pub fn Triangle.fill_missing<R: Plain, E>(edit self, compute: fn(Candidate, Candidate) -> R fails E)
    fails E {
  @grid.fill_missing(@taken_positions(), (a, b) => {
    compute(@roster.candidate_at(a), @roster.candidate_at(b))
  })
}

// Where a candidate is stored, counting from 0. Only compaction changes that.
pub fn Triangle.position(self, candidate: Candidate) -> Position fails Refusal {
  @roster.position_of(candidate) else fail :retired(candidate)
}

fn Triangle.positions(self, a: Candidate, b: Candidate) -> (Position, Position) fails Refusal {
  first = @position(a)
  second = @position(b)
  if first == second { fail :paired_with_itself(a) }
  (first, second)
}

fn Triangle.taken_positions(self) -> layout.Selection {
  layout.Selection.of(@grid.bands, position => @roster.is_taken(position))
}
