// Keeps track of which candidate is at which position.

import ./layout { Position, PositionCount }

// Stands for one candidate, wherever it's stored. Nothing ties it to one triangle, so use it only
// with the triangle that it came from, or a copy of that.
pub type Candidate {
  // How many candidates were added before this one. No number is used twice.
  pub readonly number: Size,
  // Its index in Roster.positions. Slots are reused, so that list doesn't grow with turnover.
  slot: Position,
}

pub Candidate is Equal

// A vacant seat remembers its last candidate, and hands that one's slot to the next.
type Seat { candidate: Candidate, is_taken: Bool }

pub type Roster {
  // By position. Those from `extent` on are vacant, and are kept for their slots.
  seats: List<Seat> = [],
  // By slot.
  positions: List<Position> = [],
  // The number of candidates that were ever added.
  pub readonly added: Size = 0,
  // The number of current candidates.
  pub readonly size: PositionCount = 0,
  // The number of positions in use, gaps included.
  pub readonly extent: PositionCount = 0,
}
  tested claim @positions.size == @seats.size and @extent <= @seats.size
  tested claim every position in @positions { position < @seats.size }
  tested claim every position, seat in @seats { @positions.get(seat.candidate.slot) == position }
  tested claim every position, seat in @seats {
    if seat.is_taken { position < @extent and seat.candidate.number < @added }
  }
  tested claim @size <= @extent and @size == @seats[..@extent].count(seat => seat.is_taken)

pub fn Roster.new() -> Roster {
  tested claim result.size == 0 and result.extent == 0

  Roster {}
}

// Returns none if the candidate has been retired.
pub fn Roster.position_of(self, candidate: Candidate) -> Position? {
  tested claim if result is some(found) {
    @is_taken(found) and @seats[found].candidate == candidate
  }

  tested claim if result is not none { candidate.number < @added }

  position = try @positions.get(candidate.slot)
  seat = @seats[position]
  if seat.is_taken and seat.candidate == candidate { position } else { none }
}

pub fn Roster.is_taken(self, position: Position) -> Bool {
  position < @extent and @seats[position].is_taken
}

pub fn Roster.candidate_at(self, position: Position) -> Candidate {
  require @is_taken(position)

  @seats[position].candidate
}

pub fn Roster.candidates(self) -> List<Candidate> {
  @seats.filter_map(seat => if seat.is_taken { seat.candidate } else { none })
}

// Seats a new candidate in the lowest gap, or at the end if there's none.
pub fn Roster.add(edit self) -> Candidate {
  tested claim result.number == old @added and @added == old @added + 1 and @size == old @size + 1
  tested claim @extent == if old @size < old @extent { old @extent } else { old @extent + 1 }
  tested claim @position_of(result) is some(taken) and not (old self).is_taken(taken)
  tested claim every p: Position {
    @is_taken(p) == ((old self).is_taken(p) or @position_of(result) == p)
  }

  tested claim every other: Candidate {
    other == result or @position_of(other) == (old self).position_of(other)
  }

  position = if @size < @extent { @first_gap_from(0) } else { @extent }
  is_new_seat = position == @seats.size
  slot = if is_new_seat { position } else { @seats[position].candidate.slot }
  seat = Seat { candidate: Candidate { number: @added, slot }, is_taken: true }
  if is_new_seat {
    @seats.push(seat)
    @positions.push(position)
  } else {
    @seats[position] = seat
  }

  @extent = max(@extent, position + 1)
  @size += 1
  @added += 1
  seat.candidate
}

pub fn Roster.vacate(edit self, position: Position) {
  require @is_taken(position)
  tested claim @size == old @size - 1 and @extent == old @extent and @added == old @added
  tested claim every p: Position { @is_taken(p) == ((old self).is_taken(p) and p != position) }
  tested claim every candidate: Candidate {
    spec was = (old self).position_of(candidate)
    @position_of(candidate) == if was == position { none } else { was }
  }

  @seats[position].is_taken = false
  @size -= 1
}

// Takes the last position out of use. It has to be a gap.
pub fn Roster.drop_last(edit self) {
  require @extent > 0, not @is_taken(@extent - 1)
  tested claim @size == old @size and @extent == old @extent - 1 and @added == old @added
  tested claim every p: Position { @is_taken(p) == (old self).is_taken(p) }
  tested claim every candidate: Candidate {
    @position_of(candidate) == (old self).position_of(candidate)
  }

  @extent -= 1
}

// Moves a candidate into a gap, and leaves a gap behind.
pub fn Roster.reseat(edit self, from: Position, to: Position) {
  require @is_taken(from), to < @extent, not @is_taken(to)
  tested claim @size == old @size and @extent == old @extent and @added == old @added
  tested claim every p: Position {
    @is_taken(p) == (p == to or ((old self).is_taken(p) and p != from))
  }

  tested claim every candidate: Candidate {
    spec was = (old self).position_of(candidate)
    @position_of(candidate) == if was == from { some(to) } else { was }
  }

  @seats.swap(from, to)
  @positions[@seats[from].candidate.slot] = from
  @positions[@seats[to].candidate.slot] = to
}

// Returns `extent` if there's no gap from there on.
pub fn Roster.first_gap_from(self, start: PositionCount) -> PositionCount {
  require start <= @extent
  tested claim start <= result <= @extent
  tested claim every p in start..result { @is_taken(p) }
  tested claim if result < @extent { not @is_taken(result) }
  tested claim if @size < @extent and (every p in 0..start { @is_taken(p) }) { result < @extent }

  var position = start
  while position < @extent and @seats[position].is_taken { position += 1 }
  position
}
