// The record that the benchmarks store when they check every pair.

import triangle { Candidate, Triangle }

pub data Likeness { score: F32, flags: u8 }

pub const blank = Likeness { score: 0.0, flags: 0 }

// A result that depends only on who the two candidates are, so that it can be checked later.
pub fn likeness(a: Candidate, b: Candidate) -> Likeness {
  mixed = u32.wrap(min(a.number, b.number)) *% 0x9e37_79b1 +% u32.wrap(max(a.number, b.number))
  Likeness { score: F32(mixed & 0xff_ffff), flags: u8(mixed >> 24) }
}

// Panics unless each pair of `count` candidates has its likeness, in both orders.
pub fn check_every_record(pairs: Triangle<Likeness>, count: Size) {
  var right = 0
  for a in pairs.candidates() {
    pairs.each_result(a, (b, record) => { right += Int(record == likeness(a, b)) })
  }

  if right != count * (count - 1) { panic("a record was lost or changed") }
}
