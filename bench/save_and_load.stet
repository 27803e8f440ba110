// Times a save and a load of a large triangle, and checks every record. Its arguments are the
// number of candidates, and a file to save to. Only one triangle exists at a time.

import io
import triangle { Candidate, CandidateCount, Triangle }

data Likeness { score: F32, flags: u8 }

const blank = Likeness { score: 0.0, flags: 0 }
const record_size = 5

fn likeness(a: Candidate, b: Candidate) -> Likeness {
  mixed = u32.wrap(min(a.number, b.number)) *% 0x9e37_79b1 +% u32.wrap(max(a.number, b.number))
  Likeness { score: F32(mixed & 0xff_ffff), flags: u8(mixed >> 24) }
}

fn encode(record: Likeness, edit bytes: [u8]) {
  bytes.store_le32(0, record.score.bits())
  bytes[4] = record.flags
}

fn decode(bytes: [u8]) -> Likeness? {
  Likeness { score: F32.from_bits(bytes.load_le32(0)), flags: bytes[4] }
}

fn time_save(title: Str, pairs: Triangle<Likeness>) {
  start = Clock.monotonic()
  var size = 0
  pairs.save(record_size, encode, piece => { size += piece.size })
  Console.print("{title} {(Clock.monotonic() - start).ms()} ms {size} bytes")
}

fn score_and_save(count: CandidateCount, path: Path) {
  var pairs = Triangle<Likeness>.new(blank, room_for: count)
  for _ in 0..count { _ = pairs.add() }
  time_save("unscored", pairs)
  pairs.fill_missing(likeness)
  time_save("scored", pairs)
  io.save_with(path, durable: false, write => pairs.save(record_size, encode, write))
}

fn load_and_check(count: CandidateCount, path: Path) {
  file = io.open(path)
  start = Clock.monotonic()
  pairs = Triangle<Likeness>.load(blank, count, record_size, decode, give => file.read_with(give))
  Console.print("loaded {(Clock.monotonic() - start).ms()} ms")

  var right = 0
  for a in pairs.candidates() {
    pairs.each_result(a, (b, record) => { right += Int(record == likeness(a, b)) })
  }

  if right != count * (count - 1) { panic("a record was lost or changed") }
  Console.print("every record is right")
}

fn main() -> u8 {
  args = Env.args()
  if args.size == 2
      and args[0].to_int() is some(number)
      and CandidateCount.of(number) is some(count) {
    score_and_save(count, "{args[1]}")
    load_and_check(count, "{args[1]}")
    return 0
  }

  Log.line("give the number of candidates, and a file to save to")
  2
}
