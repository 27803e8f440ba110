// Times the merge of one family among 10,000 candidates who have 1 for every pair, and checks every
// record afterwards. Its argument is the size of the family.

import triangle { Triangle }

const size = 10_000

fn main() -> u8 {
  members = Env.args().first()?.to_int() else 0
  if not (1 <= members <= size) {
    Log.line("give the size of the family, from 1 to {size}")
    return 2
  }

  var pairs = Triangle<u32>.new(0, room_for: size), calls = 0
  all = List.filled_by(size, _ => pairs.add())
  pairs.fill_missing((_, _) => 1)

  start = Clock.monotonic()
  pairs.merge_family(all[0], all[1..members], (so_far, next) => {
    calls += 1
    so_far + next
  })

  Console.print("{(Clock.monotonic() - start).ms()} ms")

  for a in pairs.candidates() {
    pairs.each_result(a, (b, record) => {
      expected = if a == all[0] or b == all[0] { members } else { 1 }
      if record != expected { panic("a record is wrong") }
    })
  }

  Console.print("{calls} calls, {pairs.size() - 1} outsiders, {pairs.missing_count()} missing")
  0
}
