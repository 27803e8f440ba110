// Saves and loads a triangle. saves.stet has the format.

part of triangle

// Passes a save of this triangle to `write`, in pieces, and stops at the first call that fails.
// `encode` gets each current result once, with `record_size` zeros to overwrite.
// `label` stands for that encoding, so change it whenever the bytes' meaning changes.
pub fn Triangle.save<R: Plain, E>(
  self,
  record_size: Size,
  encode: fn(R, edit [u8]) fails E,
  write: fn([u8]) fails E,
  label: u32 = 0,
) fails E {
  // `encode` only gets current results, and each of them once. A `pair` is of positions.
  claim before saves.call_encode<R>(pair, record, _, _) {
    pair.0 < pair.1 < @roster.extent
      and identical(@result_of(@roster.seats[pair.0], @roster.seats[pair.1]), some(record))
      and not (saves.call_encode<R>(pair) returned _)
  }

  claim every a: Candidate, b: Candidate {
    if succeeds and @result_of(a, b) is not none and @seat_of(a) < @seat_of(b) {
      saves.call_encode<R>((@position(a), @position(b))) returned _
    }
  }

  proof missing_means_marked(self)
  saves.save(@roster, @grid, record_size, label, encode, write)
}

// Makes the triangle that was saved. `supply` gets a function, and passes all of the save's bytes
// to it, in pieces of any size. `blank` and `room_for` are as for `new`.
// `decode` gets `record_size` bytes, and returns none to reject them. They may be any bytes, since
// damage is only certain to be noticed at the end.
// A save that has another `label` is refused, and `decode` isn't called.
pub fn Triangle.load<R: Plain, E>(
  blank: R,
  room_for: CandidateCount,
  record_size: Size,
  decode: fn([u8]) -> R?,
  supply: fn(fn([u8]) fails LoadRefusal) fails E | LoadRefusal,
  label: u32 = 0,
) -> Triangle<R> fails E | LoadRefusal {
  claim if succeeds { result.size() + result.gap_count() <= room_for }

  (roster, grid) = saves.load(blank, room_for, record_size, label, decode, supply)
  Triangle { roster, grid }
}
