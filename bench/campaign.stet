// Runs a design campaign of ten rounds, as an ordinary caller would. Its argument is the number of
// candidates. It prints a digest of the answers after each round, and logs where the time went.

import random
import triangle { Candidate, CandidateCount, Triangle }

data Likeness { score: F32, flags: u8 = 0 }

type Phase = start | walk | flag | merge | retire | add | compact | score

const batch_size = 10_000

fn likeness(a: Candidate, b: Candidate) -> Likeness {
  mixed = (u32.wrap(a.number) *% 0x9e37_79b1) ^ (u32.wrap(b.number) *% 0x85eb_ca6b)
  Likeness { score: F32(mixed >> 8) / 16_777_216.0 }
}

fn closer(own: Likeness, given: Likeness) -> Likeness {
  Likeness { score: max(own.score, given.score), flags: own.flags | given.flags }
}

fn mix(edit digest: u64, number: Int) { digest = (digest ^ u64.wrap(number)) *% 0x100_0000_01b3 }

fn find_neighbors(pairs: Triangle<Likeness>, edit digest: u64) {
  for candidate in pairs.candidates() {
    var nearest = candidate, best = F32(-1.0)
    pairs.each_result(candidate, (other, record) => {
      if record.score > best { (nearest, best) = (other, record.score) }
    })

    mix(edit digest, nearest.number)
  }
}

fn flag_pairs(edit pairs: Triangle<Likeness>, edit rng: random.Rng, count: Size) {
  all = pairs.candidates()
  for _ in 0..count {
    (a, b) = (all[rng.below(all.size)], all[rng.below(all.size)])
    if a == b { continue }
    if edit pairs.get(a, b) is some(record) { record.flags |= 1 }
  }
}

fn merge_some(edit pairs: Triangle<Likeness>, edit rng: random.Rng, count: Size) {
  chosen = rng.sample(pairs.candidates(), 2 * count)
  for i in 0..count { pairs.merge(chosen[i], chosen[count + i], closer) }
}

fn score_new_pairs(edit pairs: Triangle<Likeness>, edit digest: u64) {
  while pairs.missing_count() > 0 {
    batch = pairs.missing(batch_size)
    for (a, b) in batch { pairs.set(a, b, likeness(a, b)) }
    mix(edit digest, batch[0].0.number)
    mix(edit digest, batch[0].1.number)
  }
}

// Reads the flags of a few candidates, so that the digest covers those too.
fn count_flags(pairs: Triangle<Likeness>) -> Int {
  var flagged = 0
  for candidate in pairs.candidates().first_items(16) {
    pairs.each_result(candidate, (_, record) => { flagged += record.flags })
  }

  flagged
}

type Stopwatch { last: MonotonicTime, spent: List<Duration> }

// Charges the time since the last lap to a phase.
fn Stopwatch.lap(edit self, phase: Phase) {
  now = Clock.monotonic()
  @spent[Int(phase)] += now - @last
  @last = now
}

fn asked_size() -> CandidateCount? {
  size = try Env.args().first()?.to_int()
  if size >= 2 { CandidateCount.of(size) } else { none }
}

fn main() -> u8 {
  size = asked_size() else {
    Log.line("give the number of candidates, which has to be at least 2")
    return 2
  }

  var watch = Stopwatch { last: Clock.monotonic(), spent: Phase.all.map(_ => 0s) }
  var pairs = Triangle<Likeness>.new(Likeness { score: 0.0 }, room_for: size)
  for _ in 0..size { _ = pairs.add() }
  pairs.fill_missing(likeness)
  watch.lap(:start)

  var rng = random.new(1), digest: u64 = 0
  for round in 1..=10 {
    find_neighbors(pairs, edit digest)
    watch.lap(:walk)
    flag_pairs(edit pairs, edit rng, 100 * size)
    watch.lap(:flag)
    merge_some(edit pairs, edit rng, size / 50)
    watch.lap(:merge)
    for leaver in rng.sample(pairs.candidates(), size / 10) { pairs.retire(leaver) }
    watch.lap(:retire)
    for _ in 0..size / 20 { _ = pairs.add() }
    watch.lap(:add)
    pairs.compact()
    watch.lap(:compact)
    while pairs.size() < size { _ = pairs.add() }
    watch.lap(:add)
    score_new_pairs(edit pairs, edit digest)
    watch.lap(:score)
    mix(edit digest, count_flags(pairs))
    Console.print("round {round}: {digest}")
  }

  for phase in Phase.all { Log.line("{phase} {watch.spent[Int(phase)].ms()} ms") }
  0
}
