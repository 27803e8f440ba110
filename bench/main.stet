// Times each operation on a large triangle, and checks every record along the way. Its argument is
// the number of candidates.

import random
import triangle { CandidateCount, Triangle }
import ./records { Likeness, blank, check_every_record, likeness }

fn timed<E>(title: Str, count: Int, work: fn() fails E) fails E {
  start = Clock.monotonic()
  work()
  elapsed = Clock.monotonic() - start
  each_ns = elapsed.float_seconds() * 1e9 / F64(max(count, 1))
  Console.print(
    "{title.pad_end(36)}{"{elapsed.ms()}".pad_start(7)} ms{each_ns.to_fixed(1).pad_start(11)} ns each"
  )
}

fn pair_count(pairs: Triangle<Likeness>) -> Int { pairs.size() * (pairs.size() - 1) / 2 }

fn time_reads(pairs: Triangle<Likeness>, edit rng: random.Rng) {
  var all = pairs.candidates(), flags = 0
  for title in ["each_result in order, per record", "  in any other order"] {
    timed(title, 2 * pair_count(pairs), () => {
      for a in all {
        pairs.each_result(a, (_, record) => { flags += record.flags })
      }
    })

    rng.shuffle(edit all)
  }

  // A walk of one of the first candidates is nearly all column, and of one of the last, row.
  tenth = all.size / 10
  low = all.filter(a => pairs.position(a) < tenth)
  high = all.filter(a => pairs.position(a) >= all.size - tenth)
  for (title, group) in [("  mostly columns", low), ("  mostly rows", high)] {
    timed(title, tenth * (all.size - 1), () => {
      for a in group {
        pairs.each_result(a, (_, record) => { flags += record.flags })
      }
    })
  }

  timed("get, at random", 100 * (all.size - 100), () => {
    for distance in 1..=100 {
      for i in 0..all.size - 100 {
        if pairs.get(all[i], all[i + distance]) is some(record) { flags += record.flags }
      }
    }
  })

  timed("find", 100 * all.size, () => {
    for _ in 0..100 {
      for a in all {
        if pairs.find(0, a.number) != a { panic("the wrong candidate was found") }
      }
    }
  })

  if flags == 0 { panic("no flags were read") }
}

// Retires some candidates at random, closes the gaps, and grows back to the same size.
fn time_turnover(edit pairs: Triangle<Likeness>, edit rng: random.Rng, count: Size) {
  leavers = rng.sample(pairs.candidates(), count)
  timed("retire {count}", count, () => for leaver in leavers { pairs.retire(leaver) })
  timed("  compact, per gap", count, () => pairs.compact())
  check_every_record(pairs, pairs.size())

  survivors = pair_count(pairs)
  for _ in 0..count { _ = pairs.add() }
  var missing = 0
  timed("  each_missing, per pair listed", pair_count(pairs) - survivors, () => {
    pairs.each_missing((_, _) => { missing += 1 })
  })

  if missing != pair_count(pairs) - survivors { panic("a new candidate inherited a result") }
  pairs.fill_missing((a, b) => likeness(a, b))
}

// Replaces some candidates, and then their replacements, who still lack their results. It scores
// the last ones in batches.
fn time_batches(edit pairs: Triangle<Likeness>, edit rng: random.Rng, count: Size) {
  for leaver in rng.sample(pairs.candidates(), count) { pairs.retire(leaver) }
  unscored = List.filled_by(count, _ => pairs.add())
  timed(
    "retire, with results missing",
    count,
    () => for leaver in unscored { pairs.retire(leaver) },
  )
  timed("add, into a gap", count, () => for _ in 0..count { _ = pairs.add() })
  timed("missing and set, per pair", pairs.missing_count(), () => {
    while pairs.missing_count() > 0 {
      for (a, b) in pairs.missing(10_000) { pairs.set(a, b, likeness(a, b)) }
    }
  })
}

fn asked_size() -> CandidateCount? {
  size = try Env.args().first()?.to_int()
  if size >= 200 { CandidateCount.of(size) } else { none }
}

fn main() -> u8 {
  size = asked_size() else {
    Log.line("give the number of candidates, which has to be at least 200")
    return 2
  }

  var pairs = Triangle<Likeness>.new(blank, room_for: size), rng = random.new(1)
  timed("add", size, () => for _ in 0..size { _ = pairs.add() })
  timed(
    "fill_missing, per pair",
    pair_count(pairs),
    () => pairs.fill_missing((a, b) => likeness(a, b)),
  )
  time_reads(pairs, edit rng)
  for count in [size / 100, size / 10, size / 2] { time_turnover(edit pairs, edit rng, count) }
  time_batches(edit pairs, edit rng, size / 10)

  merging = rng.sample(pairs.candidates(), 200)
  timed("merge", 100, () => {
    for i in 0..100 { pairs.merge(merging[i], merging[100 + i], (own, _) => own) }
  })

  check_every_record(pairs, pairs.size())
  Console.print("every record is right")
  0
}
