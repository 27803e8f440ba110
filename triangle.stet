// Stores one small record for every pair of candidates, in a triangle of square tiles.

pub module

part proofs/triangle

import ./grid { Grid, Move, call_compute, is_plan, origin, visit_pair, visit_result }
import ./layout { Address, Lanes, address_of, is_among }
import ./roster { Roster }
import ./saves

// Compaction makes up to this many moves in each sweep. They're listed on the stack.
const max_moves = 64

pub type Position = layout.Position

pub type Candidate = roster.Candidate
pub type CandidateCount = layout.PositionCount
pub type LoadRefusal = saves.LoadRefusal

// Why a call was refused. A refused call changes nothing.
pub type Refusal =
  | retired(Candidate)
  | paired_with_itself(Candidate)
  | from_another_triangle(Candidate)

Refusal is Shown {
  fn text(self) -> Text {
    match self {
      :retired(candidate) => "candidate {candidate.number} has been retired"
      :paired_with_itself(candidate) => "candidate {candidate.number} has no pair with itself"
      :from_another_triangle(candidate) =>
        "candidate {candidate.number} belongs to another triangle"
    }
  }
}

// Why an id and a number found nobody. Each case has the number.
pub type NotFound = retired(Size) | not_added(Size) | from_another_triangle(Size)

NotFound is Shown {
  fn text(self) -> Text {
    match self {
      :retired(number) => "candidate {number} has been retired"
      :not_added(number) => "candidate {number} hasn't been added"
      :from_another_triangle(number) => "candidate {number} belongs to another triangle"
    }
  }
}

// Each pair of candidates has either one record of type R, which is its result, or none yet.
pub type Triangle<R: Plain> { roster: Roster, grid: Grid<R> }
  claim @grid.bands == layout.bands_for(@roster.extent)
  // Only pairs of current candidates are marked as missing.
  claim @grid.marks_only(@roster.taken)
  // The id never changes.
  claim every pub method except [get] { @id() == (old self).id() }
  // A retired candidate never comes back.
  claim every pub method except [get] {
    every candidate: Candidate {
      if (old self).has_retired(candidate) { @has_retired(candidate) }
    }
  }
  // Only compaction moves a candidate.
  claim every pub method except [get, compact] {
    every candidate: Candidate {
      if (old self).has(candidate) and @has(candidate) {
        @seat_of(candidate) == (old self).seat_of(candidate)
      }
    }
  }
  // The next number never goes down, and only an addition or a skip raises it.
  claim every pub method except [get] { @next_number() >= (old self).next_number() }
  claim every pub method except [get, add, skip_to] { @next_number() == (old self).next_number() }

// A pair's result. It's none if the pair has none yet, or isn't a pair of current candidates.
pub spec fn Triangle.result_of(self, a: Candidate, b: Candidate) -> R? {
  if a == b {
    none
  } else {
    @grid.at(try @roster.position_of(a), try @roster.position_of(b))
  }
}

pub spec fn Triangle.is_pair(self, a: Candidate, b: Candidate) -> Bool {
  a != b and @has(a) and @has(b)
}

// The reason that's given for two candidates that aren't a pair.
pub spec fn Triangle.refusal_for(self, a: Candidate, b: Candidate) -> Refusal {
  if not @has(a) { return @why_absent(a) }
  if @has(b) { :paired_with_itself(a) } else { @why_absent(b) }
}

// The reason that's given for a candidate that isn't here.
fn Triangle.why_absent(self, candidate: Candidate) -> Refusal {
  if @roster.is_stranger(candidate) { return :from_another_triangle(candidate) }
  :retired(candidate)
}

// Whether this is a pair of current candidates that has no result. So that a pair is only missing
// once, `a` has to be the one at the lower position.
pub spec fn Triangle.is_missing(self, a: Candidate, b: Candidate) -> Bool {
  @roster.position_of(a) is some(low)
    and @roster.position_of(b) is some(high)
    and low < high
    and @result_of(a, b) is none
}

// Whether a candidate has this triangle's id and a number that's used up, and isn't here.
pub spec fn Triangle.has_retired(self, candidate: Candidate) -> Bool {
  not @roster.is_stranger(candidate)
    and candidate.number < @roster.next_number
    and not @has(candidate)
}

// `blank` can be any record. It only fills unused memory, and is never taken for a result.
// The buffer stays where it is for as long as there are at most `room_for` candidates. With more,
// it's copied to a larger one as a List would be. A copy of a triangle starts with no spare room,
// so its buffer moves once, when it first needs some.
// Give each triangle its own `id`, and it will refuse the others' candidates.
pub fn Triangle.new(blank: R, room_for: CandidateCount = 0, id: u32 = 0) -> Triangle<R> {
  claim never panics
  claim terminates
  claim result.size() == 0 and result.gap_count() == 0 and result.next_number() == 0
  claim result.id() == id

  Triangle { roster: Roster.new(id), grid: Grid.new(blank, room_for) }
}

// Passes a save of this triangle to `write`, in pieces, and stops at the first call that fails.
// `encode` gets each current result once, with `record_size` zeros to overwrite.
// `label` stands for that encoding, so change it whenever the bytes' meaning changes.
pub fn Triangle.save<R: Plain, E>(
  self,
  record_size: Size,
  encode: fn(R, edit [u8]) fails E,
  write: fn([u8]) fails E,
  label: u32 = 0,
) fails E {
  // `encode` only gets current results, and each of them once. A `pair` is of positions.
  claim before saves.call_encode<R>(pair, record, _, _) {
    pair.0 < pair.1 < @roster.extent
      and identical(@result_of(@roster.seats[pair.0], @roster.seats[pair.1]), some(record))
      and not (saves.call_encode<R>(pair) returned _)
  }

  claim every a: Candidate, b: Candidate {
    if succeeds and @result_of(a, b) is not none and @seat_of(a) < @seat_of(b) {
      saves.call_encode<R>((@position(a), @position(b))) returned _
    }
  }

  proof missing_means_marked(self)
  saves.save(@roster, @grid, record_size, label, encode, write)
}

// Makes the triangle that was saved. `supply` gets a function, and passes all of the save's bytes
// to it, in pieces of any size. `blank` and `room_for` are as for `new`.
// `decode` gets `record_size` bytes, and returns none to reject them. They may be any bytes, since
// damage is only certain to be noticed at the end.
// A save that has another `label` is refused, and `decode` isn't called.
pub fn Triangle.load<R: Plain, E>(
  blank: R,
  room_for: CandidateCount,
  record_size: Size,
  decode: fn([u8]) -> R?,
  supply: fn(fn([u8]) fails LoadRefusal) fails E | LoadRefusal,
  label: u32 = 0,
) -> Triangle<R> fails E | LoadRefusal {
  claim if succeeds { result.size() + result.gap_count() <= room_for }

  (roster, grid) = saves.load(blank, room_for, record_size, label, decode, supply)
  Triangle { roster, grid }
}

// The id that `new` was given. A copy has the same one.
pub fn Triangle.id(self) -> u32 {
  claim never panics
  claim terminates

  @roster.id
}

// The number of candidates.
pub fn Triangle.size(self) -> Size {
  claim never panics
  claim terminates

  @roster.size
}

// The number of retired positions that nobody has taken.
pub fn Triangle.gap_count(self) -> Size {
  claim never panics
  claim terminates

  @roster.extent - @roster.size
}

// Whether a candidate is one of this triangle's, and hasn't been retired.
pub fn Triangle.has(self, candidate: Candidate) -> Bool {
  claim never panics
  claim terminates

  @roster.position_of(candidate) is not none
}

// Returns the candidate who has this `triangle_id` and `number`.
pub fn Triangle.find(self, id: u32, number: Size) -> Candidate fails NotFound {
  claim never panics
  claim terminates
  claim if succeeds {
    @has(result) and result.triangle_id == id and result.number == number
  }

  claim every candidate: Candidate {
    if @has(candidate) and candidate.triangle_id == id and candidate.number == number {
      succeeds and result == candidate
    }
  }

  claim if fails NotFound(why) {
    match why {
      :from_another_triangle(named) => named == number and id != @id()
      :not_added(named) => named == number and id == @id() and number >= @next_number()
      :retired(named) => named == number and id == @id() and number < @next_number()
    }
  }

  if id != @id() { fail :from_another_triangle(number) }
  if number >= @next_number() { fail :not_added(number) }
  @roster.find(number) else fail :retired(number)
}

// Lists the candidates in order of position.
pub fn Triangle.candidates(self) -> List<Candidate> {
  claim never panics
  claim terminates
  claim result.size == @size()
  claim every candidate: Candidate { result.has(candidate) == @has(candidate) }
  claim every j in 0..result.size {
    every i in 0..j { @seat_of(result[i]) < @seat_of(result[j]) }
  }

  @roster.candidates()
}

// The number that the next new candidate will get.
pub fn Triangle.next_number(self) -> Size {
  claim never panics
  claim terminates

  @roster.next_number
}

// Raises the next number to this one, if it's larger. A candidate with a skipped number is refused
// as retired, for good. To go back to a copy, read next_number(), restore the copy and skip to
// that.
pub fn Triangle.skip_to(edit self, number: Size) {
  claim never panics
  claim never allocates
  claim terminates
  claim @next_number() == max((old self).next_number(), number)
  claim if number <= (old self).next_number() { identical(self, old self) }
  claim @size() == (old self).size() and @gap_count() == (old self).gap_count()
  claim every candidate: Candidate { @has(candidate) == (old self).has(candidate) }
  claim every a: Candidate, b: Candidate { identical(@result_of(a, b), (old self).result_of(a, b)) }
  claim every candidate: Candidate {
    spec is_skipped = (old self).next_number() <= candidate.number < number
    if is_skipped and not @roster.is_stranger(candidate) { @has_retired(candidate) }
  }

  @roster.skip_to(number)
}

// Adds a candidate that has no results. It takes the lowest retired position, if there is one.
pub fn Triangle.add(edit self) -> Candidate {
  claim never panics except [roster.out_of_room]
  claim before roster.out_of_room {
    (old self).size() == 1 << 24 or (old self).next_number() == 1 << 56
  }

  claim terminates
  claim @has(result) and not (old self).has(result) and not (old self).has_retired(result)
  claim @size() == (old self).size() + 1 and @gap_count() == max((old self).gap_count() - 1, 0)
  claim if (old self).gap_count() > 0 {
    @position(result) < (old self).size() + (old self).gap_count()
  }

  claim every position in 0..@seat_of(result) { (old @roster).is_taken(position) }
  claim result.number == (old self).next_number() and @next_number() == result.number + 1
  claim every other: Candidate { @result_of(result, other) is none }
  claim every other: Candidate { other == result or @has(other) == (old self).has(other) }
  claim every a: Candidate, b: Candidate { identical(@result_of(a, b), (old self).result_of(a, b)) }

  candidate = @roster.add()
  @grid.grow_to(@roster.extent)
  @grid.enter(@roster.position_of(candidate) else panic("it was just seated"), @roster.taken)
  candidate
}

// Removes a candidate and its results. That leaves a gap, and moves nobody.
pub fn Triangle.retire(edit self, candidate: Candidate) fails Refusal {
  claim never panics
  claim terminates
  claim succeeds == (old self).has(candidate)
  claim if fails Refusal(why) { why == (old self).why_absent(candidate) }
  claim if succeeds { @has_retired(candidate) }
  claim if fails { identical(self, old self) } else { @gap_count() == (old self).gap_count() + 1 }

  claim every other: Candidate {
    @has(other) == ((old self).has(other) and other != candidate)
  }

  claim every a: Candidate, b: Candidate {
    a == candidate or b == candidate or identical(@result_of(a, b), (old self).result_of(a, b))
  }

  position = @position(candidate)
  @grid.leave(position)
  @roster.vacate(position)
}

// Retires `absorbed`, and gives its results to `kept`. Where both have a result with some third
// candidate, that becomes `combine(kept's, absorbed's)`. Their result with each other is dropped.
pub fn Triangle.merge(edit self, kept: Candidate, absorbed: Candidate, combine: fn(R, R) -> R)
    fails Refusal {
  claim succeeds == (old self).is_pair(kept, absorbed)
  claim if fails Refusal(why) { why == (old self).refusal_for(kept, absorbed) }
  claim if fails { identical(self, old self) }
  claim if succeeds { @has_retired(absorbed) }
  claim if succeeds {
    every other: Candidate { @has(other) == ((old self).has(other) and other != absorbed) }
  }

  claim every other: Candidate {
    spec own = (old self).result_of(kept, other)
    spec given = (old self).result_of(absorbed, other)
    if succeeds and @is_pair(kept, other) {
      identical(@result_of(kept, other), grid.merged(own, given, combine))
    }
  }

  claim every a: Candidate, b: Candidate {
    a == kept
      or b == kept
      or a == absorbed
      or b == absorbed
      or identical(@result_of(a, b), (old self).result_of(a, b))
  }

  (to, from) = (@position(kept), @position(absorbed))
  if to == from { fail :paired_with_itself(kept) }
  @grid.hand_over(from, to, @roster.taken, combine)
  @grid.leave(from)
  @roster.vacate(from)
}

// Retires each of `absorbed`, and gives their results with outsiders to `kept`. An outsider is
// anyone else. The family's results with each are combined from left to right, starting with
// `kept`'s, as `combine(so far, next)`. Results between two members are dropped.
pub fn Triangle.merge_family(
  edit self,
  kept: Candidate,
  absorbed: [Candidate],
  combine: fn(R, R) -> R,
) fails Refusal {
  claim succeeds == (old self).is_family(kept, absorbed)
  claim if fails Refusal(why) { (old self).is_first_fault(kept, absorbed, why) }
  claim if fails or absorbed.is_empty() { identical(self, old self) }
  claim if succeeds {
    @gap_count() == (old self).gap_count() + absorbed.size
      and @size() == (old self).size() - absorbed.size
      and every member in absorbed { @has_retired(member) }
  }

  claim if succeeds { has_absorbed(old self, self, kept, absorbed) }
  claim every outsider: Candidate {
    if succeeds and @is_pair(kept, outsider) {
      identical(
        @result_of(kept, outsider),
        (old self).family_result(kept, absorbed, outsider, combine),
      )
    }
  }

  // No result with an outsider is lost, and none is made up.
  claim every outsider: Candidate {
    if succeeds and @is_pair(kept, outsider) {
      (@result_of(kept, outsider) is none) == (old self).all_lack(kept, absorbed, outsider)
    }
  }

  // This checks the whole family before anything changes.
  outsiders = @outsiders(kept, absorbed)
  for at, member in absorbed {
    invariant has_absorbed(old self, self, kept, absorbed[..at])
    invariant @size() == (old self).size() - at and @roster.extent == old @roster.extent
    invariant @next_number() == (old self).next_number() and @id() == (old self).id()
    invariant if at == 0 { identical(self, old self) }
    invariant every outsider: Candidate {
      if (old self).is_pair(kept, outsider) and not absorbed.has(outsider) {
        identical(
          @result_of(kept, outsider),
          (old self).family_result(kept, absorbed[..at], outsider, combine),
        )
      }
    }

    invariant every outsider: Candidate {
      if (old self).is_pair(kept, outsider) and not absorbed.has(outsider) {
        (@result_of(kept, outsider) is none) == (old self).all_lack(kept, absorbed[..at], outsider)
      }
    }

    prove absorbed[..at + 1][..at] == absorbed[..at]
    prove every outsider: Candidate {
      if (old self).is_pair(kept, outsider) and not absorbed.has(outsider) {
        identical(@result_of(member, outsider), (old self).result_of(member, outsider))
      }
    }

    @absorb(kept, member, outsiders, combine)
    prove has_absorbed(old self, self, kept, absorbed[..at + 1])
    prove every outsider: Candidate {
      if (old self).is_pair(kept, outsider) and not absorbed.has(outsider) {
        @is_pair(kept, outsider) and is_among(outsiders, @position(outsider))
      }
    }

    prove every outsider: Candidate {
      spec so_far = (old self).family_result(kept, absorbed[..at], outsider, combine)
      identical(
        (old self).family_result(kept, absorbed[..at + 1], outsider, combine),
        grid.merged(so_far, (old self).result_of(member, outsider), combine),
      )
    }
  }
}

// Retires one member of a family, and gives its results with outsiders to the kept one.
fn Triangle.absorb(
  edit self,
  kept: Candidate,
  member: Candidate,
  outsiders: [Lanes],
  combine: fn(R, R) -> R,
) fails Refusal {
  proved require @is_pair(kept, member) and @grid.bands <= outsiders.size
  claim succeeds and has_absorbed(old self, self, kept, [member])
  claim @size() == (old self).size() - 1 and @roster.extent == old @roster.extent
  claim @next_number() == (old self).next_number() and @id() == (old self).id()
  claim every other: Candidate {
    spec (own, given) = ((old self).result_of(kept, other), (old self).result_of(member, other))
    if @is_pair(kept, other) and is_among(outsiders, @position(other)) {
      identical(@result_of(kept, other), grid.merged(own, given, combine))
    }
  }

  claim every other: Candidate {
    spec (own, given) = ((old self).result_of(kept, other), (old self).result_of(member, other))
    if @is_pair(kept, other) and is_among(outsiders, @position(other)) {
      (@result_of(kept, other) is none) == (own is none and given is none)
    }
  } by {
    missing_means_marked(old self)
    missing_means_marked(self)
  }

  (to, from) = (@position(kept), @position(member))
  @grid.hand_over(from, to, outsiders, combine)
  @grid.leave(from)
  prove every p: Position, q: Position {
    p == to or q == to or p == from or q == from or identical(@grid.at(p, q), (old @grid).at(p, q))
  }

  @roster.vacate(from)
  prove every candidate: Candidate {
    if @roster.position_of(candidate) is some(p) {
      (old @roster).position_of(candidate) == p and p != from and (p == to) == (candidate == kept)
    }
  }
}

// Whether these are all current candidates, and all different.
pub spec fn Triangle.is_family(self, kept: Candidate, absorbed: [Candidate]) -> Bool {
  @has(kept) and every j, member in absorbed {
    @is_pair(kept, member) and every i in 0..j { absorbed[i] != member }
  }
}

// Whether a reason is that of the first candidate who keeps these from being a family.
pub spec fn Triangle.is_first_fault(
  self,
  kept: Candidate,
  absorbed: [Candidate],
  why: Refusal,
) -> Bool {
  if not @has(kept) { return why == @why_absent(kept) }
  every at, member in absorbed {
    if @is_family(kept, absorbed[..at]) {
      if not @has(member) {
        why == @why_absent(member)
      } else if member == kept or absorbed[..at].has(member) {
        why == :paired_with_itself(member)
      } else {
        true
      }
    }
  }
}

// A family's results with an outsider, combined from left to right.
pub spec fn Triangle.family_result(
  self,
  kept: Candidate,
  absorbed: [Candidate],
  outsider: Candidate,
  combine: fn(R, R) -> R,
) -> R? {
  decreases absorbed.size

  last = absorbed.last() else return @result_of(kept, outsider)
  so_far = @family_result(kept, absorbed[..absorbed.size - 1], outsider, combine)
  grid.merged(so_far, @result_of(last, outsider), combine)
}

// Whether no member of a family has a result with an outsider.
pub spec fn Triangle.all_lack(
  self,
  kept: Candidate,
  absorbed: [Candidate],
  outsider: Candidate,
) -> Bool {
  @result_of(kept, outsider) is none
    and every member in absorbed { @result_of(member, outsider) is none }
}

// Whether just these candidates have left, nobody has moved, and only `kept` has other results.
pub spec fn has_absorbed<R: Plain>(
  before: Triangle<R>,
  after: Triangle<R>,
  kept: Candidate,
  absorbed: [Candidate],
) -> Bool {
  (every candidate: Candidate {
    after.roster.position_of(candidate)
      == if absorbed.has(candidate) { none } else { before.roster.position_of(candidate) }
  })
    and every a: Candidate, b: Candidate {
      if a != kept and b != kept and after.is_pair(a, b) {
        identical(after.result_of(a, b), before.result_of(a, b))
      }
    }
}

// The positions of the candidates who aren't in a family. It fails at the first member who isn't
// here, or has been named already.
fn Triangle.outsiders(self, kept: Candidate, absorbed: [Candidate]) -> List<Lanes> fails Refusal {
  claim never panics
  claim terminates
  claim succeeds == @is_family(kept, absorbed)
  claim if fails Refusal(why) { @is_first_fault(kept, absorbed, why) }
  claim if succeeds { @are_outsiders(kept, absorbed, result) }

  var outsiders = copy @roster.taken
  layout.exclude(edit outsiders, @position(kept))
  for at, member in absorbed {
    invariant @is_family(kept, absorbed[..at]) and @are_outsiders(kept, absorbed[..at], outsiders)

    position = @position(member)
    if not is_among(outsiders, position) { fail :paired_with_itself(member) }
    layout.exclude(edit outsiders, position)
  }

  outsiders
}

// Closes every gap, by moving the last candidates into them. Each Candidate stays valid, and keeps
// its results. The time that it takes grows with the number of gaps times that of candidates.
pub fn Triangle.compact(edit self) {
  claim never panics
  claim never allocates
  claim terminates
  claim @gap_count() == 0 and @size() == (old self).size()
  claim every candidate: Candidate { @has(candidate) == (old self).has(candidate) }
  claim every a: Candidate, b: Candidate { identical(@result_of(a, b), (old self).result_of(a, b)) }
  claim has_moved_only_last(old @roster, @roster)

  while @roster.size < @roster.extent {
    decreases @roster.extent

    @close_some_gaps()
  }
}

// Whether nobody has moved whose position is still needed once there are no gaps.
spec fn has_moved_only_last(before: Roster, after: Roster) -> Bool {
  every candidate: Candidate {
    if before.position_of(candidate) is some(position) and position < before.size {
      after.position_of(candidate) == position
    }
  }
}

// Closes up to max_moves gaps, in one sweep through the records.
fn Triangle.close_some_gaps(edit self) {
  require @roster.size < @roster.extent
  claim never panics
  claim @roster.extent < old @roster.extent
  claim @size() == (old self).size() and @roster.next_number == old @roster.next_number
  claim every candidate: Candidate { @has(candidate) == (old self).has(candidate) }
  claim every a: Candidate, b: Candidate { identical(@result_of(a, b), (old self).result_of(a, b)) }
  claim has_moved_only_last(old @roster, @roster)

  var moves = [Move { from: address_of(0), to: address_of(0) }; max_moves]
  count = reseat_some(edit @roster, edit moves)
  @grid.move_all(moves[..count], @roster.extent)
  @grid.shrink_to(@roster.extent)
  prove every a: Candidate, b: Candidate {
    if a != b and @roster.position_of(a) is some(p) and @roster.position_of(b) is some(q) {
      p != q
        and p < @roster.extent
        and q < @roster.extent
        and identical(
          @grid.at(p, q),
          (old @grid).at(origin(moves[..count], p), origin(moves[..count], q)),
        )
    }
  }
}

// Moves the last candidates into the first gaps, until there are no gaps or `moves` is full. It
// returns how many moves it has listed there.
fn reseat_some(edit roster: Roster, edit moves: [Move; max_moves]) -> Size {
  require roster.size < roster.extent
  claim never panics
  claim result <= max_moves and roster.extent < old roster.extent
  claim has_reseated(old roster, roster, moves[..result])
  claim has_moved_only_last(old roster, roster)

  var count = 0, gap = 0
  while roster.size < roster.extent and count < max_moves {
    decreases roster.extent
    invariant 0 <= count <= max_moves and roster.extent + count <= old roster.extent
    invariant has_reseated(old roster, roster, moves[..count])
    invariant has_moved_only_last(old roster, roster)
    invariant 0 <= gap <= roster.extent and every p in 0..gap { roster.is_taken(p) }
    invariant every move in moves[..count] {
      move.to.position() <= gap and roster.is_taken(move.to.position())
    }

    invariant every p in 0..roster.extent { roster.is_taken(p) or not (old roster).is_taken(p) }

    last = roster.extent - 1
    if roster.is_taken(last) {
      gap = roster.first_gap_from(gap)
      roster.reseat(last, gap)
      spec earlier = moves[..count]
      moves[count] = Move { from: address_of(last), to: address_of(gap) }
      proof grid.origin_after(earlier, moves[count], moves[..count + 1])
      count += 1
    }

    roster.drop_last()
  }

  count
}

// Returns a pair's result, or none if it has none yet. That's the record itself and not a copy, so
// "if edit pairs.get(a, b) is some(record)" can change it in place.
pub fn Triangle.get(self, a: Candidate, b: Candidate) -> edit R? fails Refusal {
  (first, second) = @addresses(a, b)
  @grid.get(first, second)
}

// Stores a pair's result, in place of any that it had.
pub fn Triangle.set(edit self, a: Candidate, b: Candidate, record: R) fails Refusal {
  claim never panics
  claim terminates
  claim succeeds == (old self).is_pair(a, b)
  claim if fails Refusal(why) { why == (old self).refusal_for(a, b) }
  claim if fails { identical(self, old self) } else { identical(@roster, old @roster) }
  claim every c: Candidate, d: Candidate {
    spec is_changed = succeeds and ((c == a and d == b) or (c == b and d == a))
    identical(@result_of(c, d), if is_changed { some(record) } else { (old self).result_of(c, d) })
  } by {
    pairs_have_own_cells(old self, a, b, c, d)
  }

  (first, second) = @addresses(a, b)
  @grid.set(first, second, record)
}

// Drops a pair's result, so that it's missing again.
pub fn Triangle.clear(edit self, a: Candidate, b: Candidate) fails Refusal {
  claim never panics
  claim terminates
  claim succeeds == (old self).is_pair(a, b)
  claim if fails Refusal(why) { why == (old self).refusal_for(a, b) }
  claim if fails { identical(self, old self) } else { identical(@roster, old @roster) }
  claim every c: Candidate, d: Candidate {
    spec is_changed = succeeds and ((c == a and d == b) or (c == b and d == a))
    identical(@result_of(c, d), if is_changed { none } else { (old self).result_of(c, d) })
  } by {
    pairs_have_own_cells(old self, a, b, c, d)
  }

  (first, second) = @addresses(a, b)
  @grid.clear(first, second)
}

// Calls visit with each of a candidate's results, and the other candidate of that pair, in order of
// position. It stops at the first call that fails.
pub fn Triangle.each_result<R: Plain, E>(
  self,
  candidate: Candidate,
  visit: fn(Candidate, R) fails E,
) fails Refusal | E {
  claim (fails Refusal) == not @has(candidate)
  claim if fails Refusal(why) { why == @why_absent(candidate) }

  // Each call gets a result and its partner, who sits after all the earlier ones.
  claim before visit_result<R, Candidate>(_, other, record, _) {
    identical(@result_of(candidate, other), some(record))
      and every visit_result<R, Candidate>(_, earlier, _, _) returned _ {
        @seat_of(earlier) < @seat_of(other)
      }
  }

  // No result is left out.
  claim every other: Candidate {
    if succeeds and @result_of(candidate, other) is not none {
      visit_result<R, Candidate>(label: other) returned _
    }
  }

  proof missing_means_marked(self)
  proof roster.gaps_are_counted(@roster)
  @grid.each_result(@position(candidate), @roster.taken, @gap_count() > 0, @roster.seats, visit)
}

// The number of pairs that have no result.
pub fn Triangle.missing_count(self) -> Size {
  claim never panics
  claim terminates

  @grid.missing_count()
}

// Calls visit once with each pair that has no result, and stops at the first call that fails.
pub fn Triangle.each_missing<R: Plain, E>(self, visit: fn(Candidate, Candidate) fails E) fails E {
  claim before visit_pair<Candidate>(_, a, b, _) {
    @is_missing(a, b) and not (visit_pair<Candidate>(low: a, high: b) returned _)
  }

  claim every a: Candidate, b: Candidate {
    if succeeds and @is_missing(a, b) { visit_pair<Candidate>(low: a, high: b) returned _ }
  }

  proof missing_means_marked(self)
  @grid.each_missing(@roster.seats, visit)
}

// Lists the pairs that have no result, or the first `limit` of them.
pub fn Triangle.missing(self, limit: Size? = none) -> List<(Candidate, Candidate)> {
  claim never panics
  claim terminates
  claim result.size == min(@missing_count(), limit else @missing_count())
  claim every pair in result { @is_missing(pair.0, pair.1) }
  claim every j in 0..result.size {
    every i in 0..j { result[i] != result[j] }
  }

  claim every a: Candidate, b: Candidate {
    if result.size == @missing_count() and @is_missing(a, b) { result.has((a, b)) }
  }

  proof missing_means_marked(self)
  count = @missing_count()
  var listed: ProofOnly<List<(Position, Position)>> = proof_only([])
  @grid.missing(@roster.seats, min(count, limit else count), edit listed)
}

// Lists the candidates that have no result with this one, in order of position.
pub fn Triangle.missing_partners(self, candidate: Candidate) -> List<Candidate> fails Refusal {
  claim never panics
  claim terminates
  claim succeeds == @has(candidate)
  claim if fails Refusal(why) { why == @why_absent(candidate) }
  claim if succeeds {
    @are_missing_partners(candidate, result, layout.max_positions)
  }

  position = @position(candidate)
  var partners = List<Candidate>()
  proof missing_means_marked(self)
  for band in 0..@grid.bands {
    invariant @are_missing_partners(candidate, partners, band * layout.band_size)

    lanes = @grid.missing_lanes(position, band)
    spec var done = 0
    var rest: u64 = lanes
    while rest != 0 {
      decreases rest
      invariant layout.is_rest_from(lanes, done, rest) and done <= layout.band_size
      invariant @are_missing_partners(candidate, partners, band * layout.band_size + done)

      lane = layout.take_lowest(edit rest)
      prove @grid.lacks(position, layout.position_at(band, lane))
      partners.push(@roster.seats[layout.position_at(band, lane)])
      spec done = lane + 1
    }
  }

  partners
}

// Whether a list has just the candidates below position `end` that have no result with this one, in
// order of position.
pub spec fn Triangle.are_missing_partners(
  self,
  candidate: Candidate,
  partners: [Candidate],
  end: Int,
) -> Bool {
  (every other: Candidate {
    partners.has(other)
      == (@is_pair(candidate, other)
        and @result_of(candidate, other) is none
        and @seat_of(other) < end)
  })
    and every j in 0..partners.size {
      every i in 0..j { @seat_of(partners[i]) < @seat_of(partners[j]) }
    }
}

// A candidate's position, or -1 if it has none.
spec fn Triangle.seat_of(self, candidate: Candidate) -> Int {
  @roster.position_of(candidate) else -1
}

// Computes and stores a result for each pair that has none. If compute fails, the results so far
// are kept, so a later call carries on with the rest.
pub fn Triangle.fill_missing<R: Plain, E>(edit self, compute: fn(Candidate, Candidate) -> R fails E)
    fails E {
  claim identical(@roster, old @roster)
  claim every a: Candidate, b: Candidate {
    (old self).result_of(a, b) is none or identical(@result_of(a, b), (old self).result_of(a, b))
  }

  // It only asks for missing pairs, stores each answer for its pair, and stores nothing else.
  claim before call_compute<R, Candidate>(_, a, b, _) { (old self).is_missing(a, b) }
  claim every call_compute<R, Candidate>(_, a, b, _) returned record {
    identical(@result_of(a, b), some(record))
  }

  claim every a: Candidate, b: Candidate {
    if (old self).is_missing(a, b) and not @is_missing(a, b) {
      call_compute<R, Candidate>(low: a, high: b) returned _
    }
  }

  claim if succeeds {
    every a: Candidate, b: Candidate { (@result_of(a, b) is not none) == @is_pair(a, b) }
  }

  @grid.fill_missing(@roster.seats, compute)
}

// Where a candidate is stored, counting from 0. Only compaction changes that.
pub fn Triangle.position(self, candidate: Candidate) -> Position fails Refusal {
  claim never panics
  claim terminates
  claim succeeds == @has(candidate)
  claim if fails Refusal(why) { why == @why_absent(candidate) }

  @roster.position_of(candidate) else fail @why_absent(candidate)
}

fn Triangle.addresses(self, a: Candidate, b: Candidate) -> (Address, Address) fails Refusal {
  claim succeeds == @is_pair(a, b)
  claim if fails Refusal(why) { why == @refusal_for(a, b) }
  claim if succeeds {
    result == (address_of(@position(a)), address_of(@position(b)))
  }

  claim if succeeds {
    @cell_of(a, b)?.index() == layout.index_of(result.0, result.1)
  } by {
    layout.addresses_add_up(result.0.position(), result.1.position())
  }

  claim if succeeds {
    @grid.has_tile(layout.index_of(result.0, result.1) / layout.tile_size)
  } by {
    layout.pair_is_in_row(result.0, result.1)
    grid.pair_has_tile(@grid, result.0.position(), result.1.position())
  }

  first = @roster.address(a) else fail @why_absent(a)
  second = @roster.address(b) else fail @why_absent(b)
  if first.column == second.column { fail :paired_with_itself(a) }
  (first, second)
}
