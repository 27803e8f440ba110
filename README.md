# triangle
A Stet package that stores one small record for every pair among thousands of candidates, such as a
similarity score and a few flags for each two antibodies. Candidates can be added, retired and
merged while it's in use, and it can list the pairs that still lack a result.

Add it to a program with `stet add PATH/TO/THIS/FOLDER lab/triangle`.

    import lab/triangle { Triangle }

    data Likeness { score: F32, flags: u8 = 0 }

    fn main() {
      var pairs = Triangle<Likeness>.new(Likeness { score: 0.0 }, room_for: 5000)
      (a, b, c) = (pairs.add(), pairs.add(), pairs.add())
      pairs.set(b, c, Likeness { score: 0.75 })
      Console.print("{pairs.missing_count()} pairs lack a result")  // 2

      pairs.retire(a)
      pairs.compact()  // This moves c, which is still valid.
      if pairs.get(c, b) is some(found) { Console.print("{found.score}") }  // 0.75
    }

demo/main.stet goes through a whole design round. Build it with `stet build demo/main.stet -o tmp/demo`.

| Call | What it does |
|-|-|
| `new(blank, room_for, id)` | Makes an empty triangle. `blank` is any record, and only fills unused memory. The other two are 0 if they're left out. |
| `id()` | Returns the id, which is a u32. It never changes, and a copy has the same one. |
| `add()` | Returns a new candidate with no results, in a retired position if there is one. |
| `next_number()` | Returns the number that the next new candidate will get. |
| `skip_to(n)` | Makes that n, if n is larger, and changes nothing else. n is a Size, from 0 to 2^56. |
| `retire(c)` | Removes a candidate and its results, and leaves a gap. |
| `merge(kept, absorbed, combine)` | Retires `absorbed` and gives its results to `kept`. `combine` decides where both have one. |
| `compact()` | Closes the gaps in place, by moving the last candidates into them. |
| `get(a, b)` | Returns the pair's result, which you can edit in place, or none. |
| `set(a, b, record)`, `clear(a, b)` | Stores or drops a pair's result. |
| `each_result(c, visit)` | Walks one candidate's results, along its row and down its column. |
| `missing(limit)`, `each_missing(visit)`, `missing_count()` | List, visit or count the pairs with no result. The limit is optional. |
| `missing_partners(c)` | Lists the candidates that have no result with this one. |
| `fill_missing(compute)` | Computes and stores each missing result. |
| `size()`, `gap_count()`, `candidates()`, `has(c)`, `position(c)` | Say who is there, and where. |

A record can be any plain type. A `Candidate` stays valid through compaction, and its `number` counts
the additions from 0, so it can index a list of your own, with holes for any numbers that you skip.
A call that's given a retired candidate, or the same one twice, fails with a `Refusal`, so a late
result can't land on a newcomer.

If the closure of `each_result` makes a call that can be refused, such as `get`, Stet won't let one
`catch e` stand for both refusals. Catch the closure's inside it.

## A triangle for each target
Give each triangle its own id, and it refuses the others' candidates with `:from_another_triangle`,
whether or not they've been retired at home. If both of a call's candidates are bad, the first is
named.

    var targets = List.filled_by(2, target => Triangle<Int>.new(0, id: u32(target + 1)))
    (c, d) = (targets[1].add(), targets[1].add())
    targets[0].set(c, d, 7) catch refusal {
      Console.print("{refusal}")  // candidate 0 belongs to another triangle
    }

Triangles with the same id can't be told apart, so one may silently take the other's candidate for
its own. That goes for all that are made with no id, and for copies, such as those of `List.filled`.

## Going back to a snapshot
A copy can't know which numbers were given out after it was made. So read `next_number()`, restore
the copy, and skip to that number before you add anyone.

    var pairs = Triangle<Int>.new(0)
    p = pairs.add()
    snapshot = copy pairs
    late = pairs.add()

    next = pairs.next_number()
    pairs = snapshot
    pairs.skip_to(next)

    Console.print("{pairs.add().number}")  // 2
    pairs.set(p, late, 55) catch refusal {
      Console.print("{refusal}")  // candidate 1 has been retired
    }

A skipped number is never given out, and a candidate that has one is refused as retired, for good.
Without the skip, the newcomer would get `late`'s number. The 55 would then silently be stored for
the newcomer's pair, which would no longer be listed as missing.

Anyone who was retired after the copy was made is still current in the copy, with the results that
they had then. Retire them again if they should stay out.

## Memory and speed
Each pair is stored once, in tiles of 8 x 8 that layout.stet describes, and takes its record and one
bit. Up to `room_for` candidates the buffer never moves, and beyond that it grows as a List does.
A copy of a triangle only reserves that room when it first needs more, so its buffer moves once.
Compaction keeps the freed memory for later candidates.

These are for 10,000 candidates with the record above, on one core of a Xeon, and vary by a fifth from
run to run. They take 245 MiB, of which the records are 238. To repeat them, run
`stet build bench/main.stet -o tmp/bench && tmp/bench 10000`, and the same for bench/campaign.stet,
which runs ten design rounds in about 2.4 s.

| Work | Time |
|-|-|
| `each_result` | 0.8 ns a record for the candidates in order of position, and 2.4 ns in any other order |
| `get` at random | 25 ns |
| `fill_missing` | 1.3 ns a missing pair |
| `missing(10_000)`, and a `set` for each | 7 ns a pair |
| `missing_count` | It reads one number |
| `skip_to` | It writes one number |
| `add` | 4 to 6 us |
| `retire` | Up to 5 us, and next to nothing while no result is missing |
| `merge` | 85 us |
| `compact` with 100 gaps, or with 5,000 | 3 ms, or 35 ms |

Those times leave out the check of a candidate's id. On an EPYC it makes a random `get` about a sixth
slower, at 30 ns, and the campaign takes 1.7 s there.

Walks are quickest while there are no gaps and no result is missing. To find a candidate's best
result, keep the other `Candidate` in your variable, as bench/campaign.stet does. Keeping only its
`number` compiles to slower code, which takes twice as long.

## What's proved
- A pair reaches the same record in either order, and no two pairs share one. `set`, `clear` and an
  edit through `get` change that pair and no other.
- Compaction closes every gap, keeps every candidate, and allocates nothing. Each pair keeps its
  result exactly, and one that had none still has none.
- Only compaction moves a candidate, and only one whose position is at least `size()`.
- A new candidate takes the next number, and the lowest retired position when there is one. It has no
  results, and changes nobody's.
- `candidates` lists each current candidate once, in order of position, and `size` is their number.
- Retiring a candidate leaves the other pairs alone. So does a merge, apart from giving the kept
  candidate the results that are described above.
- No call brings a retired candidate back. `get`, `set`, `clear`, `retire`, `merge`, `position`,
  `each_result` and `missing_partners` refuse exactly a candidate for which `has` is false, or a pair
  of one with itself. They then say which candidate and why, and change nothing.
- Triangles with different ids never have a candidate in common, and no call changes an id. So those
  calls refuse a candidate from a triangle with another id, and they give that as the reason.
- The next number never goes down, and only `add` and `skip_to` raise it. `skip_to` allocates nothing,
  and leaves every candidate, position, gap and result as it was. A skipped number never belongs to a
  current candidate.
- After going back to a copy as shown above, everyone who was added since it was made is refused as
  retired, and no newcomer is equal to one of them.
- `each_result` gives each of a candidate's results once, with the right partner, in order of
  position, and gives nothing else. It only stops short if your closure fails.
- `missing` and `each_missing` give exactly the current pairs with no result, each once, and
  `missing_count` is their number. With a limit, `missing` gives that many of them, if there are
  enough. `missing_partners` gives exactly one candidate's, in order of position.
- `fill_missing` never changes a result that's already there. It only asks for missing pairs, stores
  each answer for the pair that it was computed for, and stores nothing else. That holds even if
  your closure fails, and otherwise nothing is left missing.
- No call panics or loops forever, unless your closure does or memory runs out. The one exception is
  `add`, which only panics if there are 2^24 candidates already, or 2^56 numbers have been given out
  or skipped.

### Where the proofs stop
- They're checked for a record of an F32 and a u8, and for the closures that proved.stet passes. Some
  are also checked for the demo's and the benchmarks'. To prove a rule for your own record or
  closure, put a claim on your function that calls the package.
- A claim can't name a closure's calls. So those of `each_result`, `each_missing` and `fill_missing`
  are about the calls of a one-line helper that passes its arguments on. proved.stet proves that
  the helpers do so, and that nothing else calls the closure, for closures that record their calls.
- They don't say that a candidate of another triangle with the same id is refused, and it may not be.
  The same goes for a copy that's restored without a skip.
- `stet add` still warns of about 70 unproved guards and two calls of `panic`, because it doesn't use
  the claims. Those guards stay in your program, and the proofs show that they don't fail.
  `stet prove deps` checks that again on your machine.

## What's only tested
- tests/model.tests compares every method with a Map of pairs, over generated steps. Those include
  strangers, skips and going back to a copy. Only that and the examples check which gap compaction
  moves a candidate to, the order of the missing pairs, that a limit gives the first of them, and
  that `merge` calls `combine` just once for each result that both have.
- The examples check the words of each refusal, and that the id is 0 if it's left out.
- tests/memory.tests checks that the buffer never moves up to `room_for` candidates, that a copy's
  moves at most once, and how much memory `new` reserves.
- test/caller.sh adds the package to an outside program with its own record and closures, and
  builds, releases and runs that. test/caller_claim.sh has such a program prove a claim of its own.
- test/large.sh checks every record of 10,000 candidates after each compaction, and test/campaign.sh
  checks that a campaign gets the answers that it got before the tuning.

Nothing checks the timings above.
