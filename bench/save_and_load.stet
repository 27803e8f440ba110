// Times a save and a load of a large triangle, and checks every record. Its arguments are the
// number of candidates, and a file to save to. Only one triangle exists at a time.

import io
import triangle { CandidateCount, Triangle }
import ./records { Likeness, blank, check_every_record, likeness }

const record_size = 5

fn encode(record: Likeness, edit bytes: [u8]) {
  bytes.store_le32(0, record.score.bits())
  bytes[4] = record.flags
}

fn decode(bytes: [u8]) -> Likeness? {
  Likeness { score: F32.from_bits(bytes.load_le32(0)), flags: bytes[4] }
}

fn time_save(title: Str, pairs: Triangle<Likeness>) {
  start = Clock.monotonic()
  var size = 0
  pairs.save(record_size, encode, piece => { size += piece.size })
  Console.print("{title} {(Clock.monotonic() - start).ms()} ms {size} bytes")
}

fn score_and_save(count: CandidateCount, path: Path) {
  var pairs = Triangle<Likeness>.new(blank, room_for: count)
  for _ in 0..count { _ = pairs.add() }
  time_save("unscored", pairs)
  pairs.fill_missing(likeness)
  time_save("scored", pairs)
  io.save_with(path, durable: false, write => pairs.save(record_size, encode, write))
}

fn load_and_check(count: CandidateCount, path: Path) {
  file = io.open(path)
  start = Clock.monotonic()
  pairs = Triangle<Likeness>.load(blank, count, record_size, decode, give => file.read_with(give))
  Console.print("loaded {(Clock.monotonic() - start).ms()} ms")

  check_every_record(pairs, count)
  Console.print("every record is right")
}

fn main() -> u8 {
  args = Env.args()
  if args.size == 2
      and args[0].to_int() is some(number)
      and CandidateCount.of(number) is some(count) {
    score_and_save(count, "{args[1]}")
    load_and_check(count, "{args[1]}")
    return 0
  }

  Log.line("give the number of candidates, and a file to save to")
  2
}
