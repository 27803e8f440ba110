// This file is only here for its proofs. Generic code is proved for the types and closures that
// it's called with, so this calls each method of a triangle.

import ./grid
import ./roster { Roster, Seat }
import ./saves
import ./triangle { Candidate, CandidateCount, Position, Refusal, Triangle }

pub data Likeness { score: F32, flags: u8 }

// `get` lends a place, so it can't have claims of its own. The others speak of `result_of`, and
// this says that `get` gives just that, in either order.
pub fn look_up(pairs: Triangle<Likeness>, a: Candidate, b: Candidate) -> Likeness? {
  claim never panics
  claim terminates
  claim succeeds == pairs.is_pair(a, b)
  claim if fails Refusal(why) { why == pairs.refusal_for(a, b) }
  claim if succeeds {
    identical(result, pairs.result_of(a, b)) and identical(result, pairs.result_of(b, a))
  }

  if pairs.get(a, b) is some(record) { record } else { none }
}

// An edit through `get` is seen in both orders, and changes nothing else.
pub fn overwrite(edit pairs: Triangle<Likeness>, a: Candidate, b: Candidate, value: Likeness) {
  claim never panics
  claim terminates
  claim pairs.id() == (old pairs).id() and pairs.next_number() == (old pairs).next_number()
  claim every c: Candidate { pairs.has(c) == (old pairs).has(c) }
  claim every c: Candidate, d: Candidate {
    spec was = (old pairs).result_of(c, d)
    spec is_changed = succeeds and was is not none and ((c == a and d == b) or (c == b and d == a))
    identical(pairs.result_of(c, d), if is_changed { some(value) } else { was })
  } by {
    triangle.pairs_have_own_cells(old pairs, a, b, c, d)
  }

  if edit pairs.get(a, b) is some(record) { record = value }
}

// Triangles with different ids never share a candidate, whatever has happened to either. `home` may
// be an earlier state, so this covers a candidate that it has since retired. The methods' own
// claims say that a candidate for which `has` is false reads and changes nothing.
pub proof fn strangers_stay_out(home: Triangle<Likeness>, other: Triangle<Likeness>) {
  require home.id() != other.id()
  claim every candidate: Candidate { not (home.has(candidate) and other.has(candidate)) }
}

// A stranger is refused as one, and nobody else is. The other methods claim to give the same reason
// as `position`.
pub fn locate(
  home: Triangle<Likeness>,
  other: Triangle<Likeness>,
  candidate: Candidate,
) -> Position {
  require home.has(candidate)
  claim if fails Refusal(why) {
    if home.id() == other.id() {
      why == :retired(candidate)
    } else {
      why == :from_another_triangle(candidate)
    }
  }

  other.position(candidate)
}

// A held candidate's id and number lead back to it, and never to anyone else.
pub fn find_again(pairs: Triangle<Likeness>, held: Candidate) -> Candidate {
  claim if pairs.has(held) { succeeds and result == held }

  pairs.find(held.triangle_id, held.number)
}

// Goes back to a copy as README.md says to. Anyone who has been here, and whom the copy doesn't
// have, then counts as retired. The triangle's own claims say that they never come back, and that
// no newcomer is one of them.
pub fn go_back(edit pairs: Triangle<Likeness>, snapshot: Triangle<Likeness>) {
  require snapshot.id() == pairs.id()
  claim pairs.next_number() >= (old pairs).next_number()
  claim every c: Candidate {
    spec was_known = (old pairs).has(c) or (old pairs).has_retired(c)
    if was_known and not snapshot.has(c) { pairs.has_retired(c) }
  }

  claim every c: Candidate { pairs.has(c) == snapshot.has(c) }
  claim every a: Candidate, b: Candidate {
    identical(pairs.result_of(a, b), snapshot.result_of(a, b))
  }

  next = pairs.next_number()
  pairs = snapshot
  pairs.skip_to(next)
}

// The seats that a save keeps are enough to get the same candidates back, and no others.
pub fn restore_roster(original: Roster, saved: [Seat]) -> Roster? {
  require saved.size == original.seats.size
  claim if original.has_seats(saved) {
    result is some(restored) and every candidate: Candidate {
      restored.position_of(candidate) == original.position_of(candidate)
    }
  } by {
    roster.seats_are_accepted(original, saved)
    if result is some(restored) { roster.seats_say_who_is_where(original, restored, saved) }
  }

  Roster.restore(original.id, original.next_number, original.extent, saved)
}

pub data Stopped {}

// A closure that looks up its two records' flags here can depend on both, in any way.
pub type Answers = Map<(u8, u8), Likeness>

pub type Change =
  | start(Likeness, CandidateCount, u32)
  | add
  | skip_to(Size)
  | retire(Candidate)
  | merge(Candidate, Candidate)
  | merge_family(Candidate, List<Candidate>, Answers)
  | set(Candidate, Candidate, Likeness)
  | clear(Candidate, Candidate)
  | fill(List<Likeness>)
  | compact

// A method that takes a closure can't claim that it never panics or that it ends, since its
// caller's closure might not. So that's claimed here, for closures that are safe.
pub fn apply(edit pairs: Triangle<Likeness>, change: Change) {
  claim never panics except [roster.out_of_room]
  claim terminates

  match change {
    :start(blank, room_for, id) => pairs = Triangle.new(blank, room_for, id)
    :add => _ = pairs.add()
    :skip_to(number) => pairs.skip_to(number)
    :retire(candidate) => pairs.retire(candidate)
    // The order of this closure's arguments matters, so the proof covers that too.
    :merge(kept, absorbed) =>
      pairs.merge(kept, absorbed, (own, given) => Likeness { ..own, flags: given.flags })
    // With some table, any other order or number of calls would give another result.
    :merge_family(kept, absorbed, answers) => pairs.merge_family(kept, absorbed, (so_far, next) => {
      answers.get((so_far.flags, next.flags)) else so_far
    })
    :set(a, b, record) => pairs.set(a, b, record)
    :clear(a, b) => pairs.clear(a, b)
    // This closure can give any answers, whatever it's asked, and can fail at any call.
    :fill(records) => {
      var left = copy records
      pairs.fill_missing((_, _) => left.pop() else fail Stopped {})
    }
    :compact => pairs.compact()
  }
}

// The closures of these two can fail at any call.
pub fn visit_results(pairs: Triangle<Likeness>, candidate: Candidate, limit: Size) {
  claim never panics
  claim terminates

  var left = limit
  pairs.each_result(candidate, (_, _) => { left = Size.of(left - 1) else fail Stopped {} })
}

pub fn visit_missing(pairs: Triangle<Likeness>, limit: Size) {
  claim never panics
  claim terminates

  var left = limit
  pairs.each_missing((_, _) => { left = Size.of(left - 1) else fail Stopped {} })
}

// These closures can fail at any call.
pub fn save(pairs: Triangle<Likeness>, record_size: Size, label: u32, limit: Size) {
  claim never panics
  claim terminates

  var records_left = limit, pieces_left = limit
  pairs.save(
    record_size,
    (record, edit bytes) => {
      if bytes.size != record_size { panic("these aren't one record's bytes") }
      bytes.fill(record.flags)
      records_left = Size.of(records_left - 1) else fail Stopped {}
    },
    _ => { pieces_left = Size.of(pieces_left - 1) else fail Stopped {} },
    label,
  )
}

// No bytes make a load panic, in whatever pieces they come. This caller even ignores refusals, and
// its decoder can give any answers.
pub fn load(
  blank: Likeness,
  room_for: CandidateCount,
  record_size: Size,
  label: u32,
  pieces: [List<u8>],
  records: [Likeness],
) -> Triangle<Likeness> {
  claim never panics
  claim terminates

  var left = copy records
  Triangle<Likeness>.load(
    blank,
    room_for,
    record_size,
    bytes => {
      if bytes.size != record_size { panic("these aren't one record's bytes") }
      left.pop()
    },
    give => for piece in pieces {
      give(piece) catch _ {}
    },
    label,
  )
}

pub fn list_missing(pairs: Triangle<Likeness>, limit: Size?) -> List<(Candidate, Candidate)> {
  // Only a complete triangle has nothing to list, so a caller who stops there has missed no pair.
  claim every a: Candidate, b: Candidate {
    if result.is_empty() and limit != 0 and pairs.is_pair(a, b) {
      pairs.result_of(a, b) is not none
    }
  }

  pairs.missing(limit)
}

pub fn list_candidates(pairs: Triangle<Likeness>) -> List<Candidate> { pairs.candidates() }

pub fn list_partners(pairs: Triangle<Likeness>, candidate: Candidate) -> List<Candidate> {
  pairs.missing_partners(candidate)
}

// The triangle's claims about a closure's calls are written about those of a helper. The rest of
// this file shows that they're the same calls.

// Each helper calls the closure once, with its own arguments, and ends as the closure does.
pub fn pass_result(
  position: Position,
  other: Candidate,
  record: Likeness,
  stops: Bool,
  edit calls: List<(Candidate, Likeness)>,
) {
  claim identical(calls, old calls + [(other, record)]) and fails == stops

  grid.visit_result(position, other, record, (occupant, given) => {
    calls.push((occupant, given))
    if stops { fail Stopped {} }
  })
}

pub fn pass_pair(
  positions: (Position, Position),
  pair: (Candidate, Candidate),
  stops: Bool,
  edit calls: List<(Candidate, Candidate)>,
) {
  claim calls == old calls + [pair] and fails == stops

  grid.visit_pair(positions, pair.0, pair.1, (low, high) => {
    calls.push((low, high))
    if stops { fail Stopped {} }
  })
}

pub fn pass_question(
  positions: (Position, Position),
  pair: (Candidate, Candidate),
  answer: Likeness?,
  edit calls: List<(Candidate, Candidate)>,
) -> Likeness {
  claim calls == old calls + [pair]
  claim identical(answer, if succeeds { some(result) } else { none })

  grid.call_compute(positions, pair.0, pair.1, (low, high) => {
    calls.push((low, high))
    answer else fail Stopped {}
  })
}

pub fn pass_record(
  positions: (Position, Position),
  record: Likeness,
  stops: Bool,
  edit bytes: [u8],
  edit calls: List<Likeness>,
) {
  claim identical(calls, old calls + [record]) and fails == stops

  saves.call_encode(positions, record, edit bytes, (given, _) => {
    calls.push(given)
    if stops { fail Stopped {} }
  })
}

// Each method calls its closure as often as its helper, so no call goes round the helper.
pub fn count_missing(pairs: Triangle<Likeness>) -> Int {
  claim result == grid.visit_pair<Candidate>.calls.size

  var count = 0
  pairs.each_missing((_, _) => { count += 1 })
  count
}

pub fn count_results(pairs: Triangle<Likeness>, candidate: Candidate) -> Int {
  claim if succeeds { result == grid.visit_result<Likeness, Candidate>.calls.size }

  var count = 0
  pairs.each_result(candidate, (_, _) => { count += 1 })
  count
}

pub fn count_questions(edit pairs: Triangle<Likeness>, answer: Likeness) -> Int {
  claim result == grid.call_compute<Likeness, Candidate>.calls.size

  var count = 0
  pairs.fill_missing((_, _) => {
    count += 1
    answer
  })

  count
}

pub fn count_records(pairs: Triangle<Likeness>, record_size: Size, label: u32) -> Int {
  claim result == saves.call_encode<Likeness>.calls.size

  var count = 0
  pairs.save(record_size, (_, _) => { count += 1 }, _ => {}, label)
  count
}
