# triangle
This Stet package stores one small record for every pair among thousands of candidates, such as a
similarity score and a few flags for each two antibodies. You can add, retire and merge candidates
while it's in use, list the pairs that still lack a result, and save it all as bytes.

A pair's record is called its *result*. Each candidate has a *position* in one buffer. A retired
candidate leaves a *gap* there, until a newcomer takes it or *compaction* closes it.

## A first program
Make a folder, and in it run `stet new . tool empty` and `stet add PATH/TO/THIS/FOLDER lab/triangle`.
Put this in src/main.stet, and run it with `stet run`. In every example here, a comment at the end of
a line shows what that line prints.

    import lab/triangle { Triangle }

    data Likeness { score: F32, flags: u8 = 0 }

    fn main() {
      var pairs = Triangle<Likeness>.new(Likeness { score: 0.0 }, room_for: 5000)
      (a, b, c) = (pairs.add(), pairs.add(), pairs.add())
      pairs.set(b, c, Likeness { score: 0.75 })
      Console.print("{pairs.missing_count()} pairs lack a result")  // 2 pairs lack a result

      // Compaction moves c into a's gap, and c is still valid.
      pairs.retire(a)
      pairs.compact()
      if pairs.get(c, b) is some(found) { Console.print("{found.score}") }  // 0.75
    }

demo/main.stet goes through a whole design round, in which it scores the missing pairs, merges two
candidates and replaces another. Run it from this folder with `stet run demo/main.stet`.

## What's proved
The compiler proves these rules. A candidate is *current* if it belongs to this triangle and hasn't
been retired.

- **Pairs.** A pair reaches the same record in either order, and no two pairs share one. `set`,
  `clear` and an edit through `get` change that pair and no other.
- **Adding and retiring.** A new candidate takes the next number, and the lowest gap if there is one.
  It has no results, and changes nobody's. `retire` removes just that candidate and its results, and
  no later call on that triangle brings it back. `candidates` lists each current candidate once, in
  order of position, and `size` is their number.
- **Compaction.** It closes every gap, keeps every candidate, and allocates nothing. Each pair keeps
  its result exactly, and one that had none still has none. Nothing else moves a candidate, and it
  only moves those whose position is at least `size()`. It leaves no unneeded tiles of records for a
  copy to take.
- **Merging.** A merge retires just the absorbed candidates, and leaves everyone else's pairs alone.
  The kept candidate then has a result with an outsider exactly when some member of the merge had
  one. That result is the members' results combined from left to right, each once. Absorbing an
  empty list changes nothing.
- **Missing pairs.** `missing` and `each_missing` give exactly the current pairs with no result, each
  once, and `missing_count` is their number. With a limit, `missing` gives that many if there are
  enough. `missing_partners` gives exactly those who have no result with a candidate, in order of
  position.
- **Filling.** `fill_missing` only asks for missing pairs, stores each answer for its own pair, and
  changes nothing else. That holds even if your closure fails, and otherwise nothing is left missing.
- **Walks.** `each_result` gives each of a candidate's results once, with the right partner, in order
  of position, and gives nothing else. It only stops short if your closure fails.
- **Refusals.** Each call that takes candidates, apart from `has`, is refused exactly when one isn't
  current or is named twice. It then names the first fault, and changes nothing. Triangles with
  different ids never share a candidate, and no call changes an id, so each refuses the other's and
  gives that as the reason.
- **Numbers.** `find` gives the current candidate with that id and number, or else the right reason.
  The next number never goes down, and only `add` and `skip_to` raise it. `skip_to` allocates nothing
  and changes nothing else, and a skipped number never belongs to a current candidate. After you go
  back to a copy as shown below, everyone who was added since is refused as retired, and no newcomer
  is equal to one of them.
- **Saves.** `save` changes nothing, only fails if one of your closures does, and gives `encode` each
  current result once and nothing else. Whatever bytes `load` gets, a triangle that it gives fits the
  room and keeps all of these rules.
- **Crashes.** No call panics or loops forever, unless your closure does or memory runs out. The one
  exception is `add`, which panics if there are 2^24 candidates already, or 2^56 numbers have been
  given out or skipped.

The proofs are for one type of record and certain closures, and take each argument to be in range.
[docs/proofs.md](docs/proofs.md) gives those limits and the others.

## What's only tested
Tests check these, and nothing proves them.

- A whole save is written, with no trace of blanks or old results, and it loads as the triangle that
  was saved. Saves of both versions that are kept in tests/saves/ still load.
- A damaged save is refused with the right reason, and a forged count takes no memory. A save with
  another label is refused, and nothing in it is decoded.
- Compaction fills each gap with the last candidate. Missing pairs come in the order that
  they're stored, and a limit gives the first of them.
- A merge calls `combine` no more than it needs to, and never with a result between two members.
- A copy and its original each go their own way. Redoing the lost changes after going back to a copy
  or a save gives back every result.
- The buffer stays where it is within its room, even after a load, and a copy's moves at most once.
  `new` reserves just that room, a copy doesn't pay for closed positions, and retirements and skips
  take no more memory.
- Each refusal has the right words, and an id or a label that's left out is 0.
- The examples on this page print what they say. Nothing is proved of the restart. It's run on real
  files with up to 2,000 candidates, and in a simulation of overlapping runs, kills, power cuts and a
  failing disk, where no number is given twice and the next run gets in.
- Among 10,000 candidates, merging a family of 100 takes under a second. A save or a load takes at
  most 2 s, and 16 MiB beyond the triangle. With records of 5 bytes the save has at most 260,000,000
  bytes, or 7,000,000 with no results. Ten copies of 10 candidates who are left of those take at most
  0.3 s and 100 MiB.

The tests are in tests/, where model.tests compares every call with a plain Map of pairs over
generated steps. The scripts in test/ run outside programs, check every record of 10,000 candidates,
and check that a long campaign gets the answers that it always has. To run it all, use
`stet prove --thorough` and then `stet test --thorough --scripts`.

## The calls
| Call | What it does |
|-|-|
| `new(blank, room_for, id)` | Makes an empty triangle. `blank` is any record, and only fills unused memory. The other two are 0 if they're left out. |
| `id()` | Returns the id, which is a u32. It never changes, and a copy has the same one. |
| `add()` | Returns a new candidate with no results, in a retired position if there is one. |
| `next_number()` | Returns the number that the next new candidate will get. |
| `skip_to(n)` | Makes that n, if n is larger, and changes nothing else. n is a Size, from 0 to 2^56. |
| `retire(c)` | Removes a candidate and its results, and leaves a gap. |
| `merge(kept, absorbed, combine)` | Retires `absorbed` and gives its results to `kept`. `combine` decides where both have one. |
| `merge_family(kept, absorbed, combine)` | Retires each candidate in the list `absorbed`, and gives `kept` their results with everyone else. |
| `compact()` | Closes the gaps in place, by moving the last candidates into them. |
| `get(a, b)` | Returns the pair's result, which you can edit in place, or none. |
| `set(a, b, record)`, `clear(a, b)` | Stores or drops a pair's result. |
| `each_result(c, visit)` | Walks one candidate's results, along its row and down its column. |
| `missing(limit)`, `each_missing(visit)`, `missing_count()` | List, visit or count the pairs with no result. The limit is optional. |
| `missing_partners(c)` | Lists the candidates that have no result with this one. |
| `fill_missing(compute)` | Computes and stores each missing result. |
| `size()`, `gap_count()`, `candidates()`, `has(c)`, `position(c)` | Say who is there, and where. |
| `find(id, number)` | Returns the candidate with that `triangle_id` and `number`, or fails with a `NotFound`. The number is a Size. |
| `save(record_size, encode, write, label)` | Passes a save to `write`, in pieces. `encode` gets each result once, with `record_size` zeros to overwrite. `label` is a u32 that stands for your encoding, and is 0 if it's left out. |
| `load(blank, room_for, record_size, decode, supply, label)` | Makes the triangle that was saved, or fails with a `LoadRefusal`. `supply` gets a function to give the bytes to, in pieces of any size. `label` is the one to expect, and is 0 if it's left out. |

A record can be any plain type. A `Candidate` stays valid through compaction, and its `number` counts
the additions from 0, so it can index a list of your own, with holes for any numbers that you skip.
A call that's given a retired candidate, or the same one twice, fails with a `Refusal`, so a late
result can't land on a newcomer.

`find` refuses another id as `:from_another_triangle`, whatever the number. Otherwise a retired or
skipped number is `:retired`, and one from `next_number()` on is `:not_added`. A negative number for
`find` or `skip_to`, or a `room_for` above 2^24, panics, so check a number that comes from outside.

If the closure of `each_result` makes a call that can be refused, such as `get`, Stet won't let one
`catch e` stand for both refusals. Catch the closure's inside it.

## A pair that can't be scored
If `compute` fails, `fill_missing` stops and keeps the results so far. So if a pair can never be
scored, store a record for it with a flag of your own. Otherwise each `fill_missing` stops at that
pair, and `missing` keeps listing it. The flagged record is a result like any other, so look for the
flag in your walks and in `combine`.

## Merging a family
A family is the candidate to keep and a list of those to absorb. Everyone else is an outsider.

    var pairs = Triangle<Int>.new(0)
    (a, b, c, outsider) = (pairs.add(), pairs.add(), pairs.add(), pairs.add())
    pairs.set(a, outsider, 1)
    pairs.set(b, outsider, 2)
    pairs.set(c, outsider, 3)
    pairs.set(a, b, 9)

    pairs.merge_family(a, [c, b], (so_far, next) => 10 * so_far + next)
    if pairs.get(a, outsider) is some(record) { Console.print("{record}") }  // 132

The family's results with each outsider are combined from left to right: the kept candidate's first,
and then in the list's order. A member who has none is passed over, a lone result is taken as it is,
and if nobody has one, the pair stays missing. Results between two members, such as the 9, are
dropped, and `combine` never gets them. Its calls for different outsiders may come in any order.

Each listed candidate leaves a gap, and the kept one stays where it is. An empty list merges nobody.
The call is refused at the first candidate, starting with the kept one, who is retired, belongs to
another triangle or has been named already. The last is `:paired_with_itself`, and counts at the
second mention, so absorbing 1, 2, 2 and 1 names 2. A refused call changes nothing, wherever in the
list the fault is.

## A triangle for each target
Give each triangle its own id, and it refuses the others' candidates with `:from_another_triangle`,
whether or not they've been retired at home. If both of a call's candidates are bad, the first is
named.

    var targets = List.filled_by(2, target => Triangle<Int>.new(0, id: u32(target + 1)))
    (c, d) = (targets[1].add(), targets[1].add())
    targets[0].set(c, d, 7) catch refusal {
      Console.print("{refusal}")  // candidate 0 belongs to another triangle
    }

Triangles with the same id can't be told apart, so one may silently take the other's candidate for
its own. That goes for all that are made with no id, and for copies, such as those of `List.filled`.

## Going back to a snapshot
A copy and a save are both snapshots, and neither knows what happened after it was made. When you go
back to one, first skip the numbers that were given out since, and then redo the lost changes.

**Skip before you add anyone.** For a copy, read `next_number()`, restore the copy, and skip to that
number. For a save, keep your own list of the numbers, as the next section does.

    var pairs = Triangle<Int>.new(0)
    p = pairs.add()
    snapshot = copy pairs
    late = pairs.add()

    next = pairs.next_number()
    pairs = snapshot
    pairs.skip_to(next)

    Console.print("{pairs.add().number}")  // 2
    pairs.set(p, late, 55) catch refusal {
      Console.print("{refusal}")  // candidate 1 has been retired
    }

A skipped number is never given out, and a candidate that has one is refused as retired, for good.
Nothing enforces the skip. Without it, the newcomer would get `late`'s number. The 55 would then
silently be stored for the newcomer's pair, which would no longer be listed as missing.

**Redo all the lost changes in their order.** Those are the additions, the results that were stored,
edited or cleared, the retirements and the merges. Until then, anyone who was retired or absorbed
since the snapshot is current again, with the results that they had in it. A candidate whom you add
again gets a new number, so use the new candidate in the changes that follow.

Redo a merge by merging again, with the same `combine`. Retiring the absorbed candidates instead
would lose the results that the merge gave to the kept one. Say that (a, c) has 1, (b, c) has 2, and
a absorbs b with 10x + y. Merging again gives (a, c) its 12. Retiring b leaves it at 1, and it isn't
listed as missing.

## Restarting
This program starts a campaign if there's none, saves it, adds one more candidate, and then loses its
triangle, as it would in a crash. It goes back to the save and skips the lost numbers, and so does
each later run. Redoing the other lost changes is up to you, as [above](#going-back-to-a-snapshot).

`io.save_with` only replaces the file once the new one is whole, so a crash while saving leaves the
earlier save. The package needs no access, but the program does. Add the line
`may edit campaign.lock, campaign.save, candidates.csv` to the end of its limits in package.stet.

    import io
    import lab/triangle { Candidate, CandidateCount, LoadRefusal, Triangle }

    // The room that a campaign starts with, and that a larger save gets beyond what it needs.
    const spare_room = 100

    // Change this whenever the bytes of `encode` and `decode` get another meaning.
    const label: u32 = 1

    fn encode(score: u32, edit bytes: [u8]) { bytes.store_le32(0, score) }
    fn decode(bytes: [u8]) -> u32? { bytes.load_le32(0) }

    fn save(pairs: Triangle<u32>) {
      io.save_with("campaign.save", write => pairs.save(4, encode, write, label))
    }

    fn load(room_for: CandidateCount) -> Triangle<u32> {
      file = io.open("campaign.save")
      Triangle<u32>.load(0, room_for, 4, decode, give => file.read_with(give), label)
    }

    // Our own list gets each number before the lab does.
    fn enroll(edit pairs: Triangle<u32>, name: Str) -> Candidate {
      candidate = pairs.add()
      io.append_lines("candidates.csv", "{candidate.number},{name}\n")
      candidate
    }

    fn has_campaign() -> Bool {
      io.exists("campaign.save") or (io.stat("candidates.csv")?.size else 0) > 0
    }

    fn first_run() {
      var pairs = Triangle<u32>.new(0, room_for: spare_room, id: 7)

      // In this order, a crash leaves either no campaign or both of its files.
      io.append_lines("candidates.csv", "")
      save(pairs)

      for name in ["ARDYY", "AKGGW"] { _ = enroll(edit pairs, name) }
      save(pairs)
      _ = enroll(edit pairs, "TTVGA")
    }

    data BadLine { line: Text }

    fn restart() -> Triangle<u32> {
      var pairs = load(spare_room) catch LoadRefusal.too_little_room(needed) {
        load(needed + spare_room)
      }

      for line in io.read_text("candidates.csv").lines() {
        // A power cut during `enroll` can leave zero bytes, but then the lab never got that number.
        digits = line.cut(',').0
        if digits.has(0) { continue }
        number = digits.to_int() else fail BadLine { line }
        pairs.skip_to(number + 1)
      }

      pairs
    }

    fn store(edit pairs: Triangle<u32>, id: u32, a: Size, b: Size, score: u32) {
      pairs.set(pairs.find(id, a), pairs.find(id, b), score) catch why { Console.print("{why}") }
    }

    data InUse {}

    InUse is Shown {
      fn text(self) -> LogLine { "another run is using this campaign" }
    }

    fn main() {
      // This has to come first, and be held until the last change.
      _lock = io.lock("campaign.lock", 0s) catch io.Error { reason: :busy, .. } { fail InUse {} }
      if not has_campaign() { first_run() }

      // This is what the first run prints. The next run's newcomer gets number 4.
      var pairs = restart()
      Console.print("{enroll(edit pairs, "ARDRG").number}")  // 3
      store(edit pairs, 7, 0, 1, 88)
      store(edit pairs, 7, 0, 2, 55)  // candidate 2 has been retired
      Console.print("{pairs.missing_count()}")  // 2
    }

Only one run may use a campaign at a time, or two would give out the same number. The lock refuses
another at once, before it has touched the save or the list. It ends with its run, even one that's
killed. Leave campaign.lock where it is, since removing it during a run would let another in. If the
save or the list has been lost, the program stops and names that file. It also stops at a bad line in
the list, and names that line.

## Saves and loads
A triangle may outgrow its room, and its save is then refused with that same room. So the restart
loads again, with the room that the refusal names and some to spare. Don't pass a huge room instead.
All of it is reserved at once, so a room far beyond the machine's memory ends the program in `new` or
`load`, even for a few candidates. With records of 4 bytes, room for 200,000 is 80 GB.

A save only loads with the label that it was saved with, so give each encoding its own. Encodings
with the same size and label can't be told apart: a whole number of 90 would load as the float
1.26e-43. A save that was made without a label has label 0. The restart doesn't fall back to that,
so set its `label` to 0 to carry on from one. To move to a new encoding, load with the old label and
a `decode` that converts, and save with the new label.

A failure of `encode`, `write` or `supply` is passed on. `decode` may get damaged bytes before the
damage is noticed, so have it return none for bytes that it can't read, and not panic.

| A load is refused as | If, and no row above applies |
|-|-|
| `:not_a_save` | The bytes don't start with the whole signature. |
| `:unknown_version(version)` | The version isn't 1 or 2. |
| `:other_record_size(saved)` | The header is sound, but has another size of record. |
| `:damaged` | The rest is cut short, changed or followed by more bytes, or breaks a rule of the format, or `decode` rejects a record. |
| `:other_label(saved)` | The save has another label. All of its bytes have been checked for damage, but `decode` hasn't been called. |
| `:too_little_room(needed)` | The save has more positions than `room_for`, gaps included. All of it has been read, and nothing else is wrong. |

[docs/format.md](docs/format.md) gives the bytes of a save. Its checksums catch accidents, but not
someone who changes a save and works them out again.

## Memory and speed
Each pair is stored once, in tiles of 8 x 8 that layout.stet describes, and takes its record and one
bit. So 10,000 candidates with the first program's record take 245 MiB.

Up to `room_for` candidates the buffer never moves. Beyond that it grows as a List does, so it may be
copied to a larger buffer, and both exist for that moment. A copy of a triangle only reserves its
room when it first needs more, so its buffer moves once.

Compaction keeps the freed memory for later candidates, but a copy doesn't take it. A copy only has
the tiles of the positions in use, gaps included, and some 65 bytes for each position that there has
ever been. `merge_family` takes one more bit for each position while it runs.

[docs/speed.md](docs/speed.md) has the timings, and advice on fast walks.
