# Reviews

## 2027-01-07, at 58d9672
**No bug was found.**

### What was tried
All of it ran in an outside program that added the package, and isn't committed.
- 600 random histories of 120 steps, with up to 857 positions, against a model that was written for
  this review. They mixed adding, retiring, storing, clearing, fills that fail partway, both merges,
  compaction, skips, going back to a copy, and loading with just enough room from pieces of 0 to 700
  bytes. Every pair, walk and list of missing pairs was compared after each step.
- In those, the arguments of every call of `combine`, and families with up to three faults. Each
  refusal named the first fault, and left the triangle's save the same.
- Each history's last save, read by a Python reader that follows README.md's format.
- Odd records through a fill, a family's merge, compaction and a load: an optional, a Bool, an empty
  record, a variant, a tuple, an i128, and arrays of 3 and 1,600 bytes. Also saved records of 0 bytes.
- 10,000 candidates grown from no room, merged in twos, in forties and all at once, compacted after
  each of 10,000 retirements, and asked for `missing(1)` five million times. Also 30,000, grown from
  room for 100, and merged in forties. None took more than 2.2 s.
- Closures that edit the triangle during a walk, or read it during a fill. They don't compile.
- README.md's restart with a line of the list cut short, and with the save behind a link.
- `stet prove deps`, and a caller's own claim about `merge_family` for another record. Both pass.

### Gaps for the owner to decide
Each of these was seen, and could hurt a user. None breaks the spec. README.md gives 2 to 4.
1. **A merge after a save is lost, and retiring again doesn't redo it.** Store 1 for (a, c) and 2 for
   (b, c), save, and absorb b into a with 10x + y, so that (a, c) reads 12. After a load b is back.
   README.md says to store and retire again, but doesn't mention merges. Retire b, and (a, c) reads 1
   and isn't listed as missing. Should its advice, for a copy too, say to merge again?
2. **Triangles that are made with no id take each other's candidates.** Make x and y that way, and add
   a and b to x, and c and d to y. `x.set(c, d, 7)` silently stores 7 for (a, b). Should the id be
   required?
3. **Nothing enforces the skip after a load.** Save, add `late`, load, and add a newcomer. A result
   that's stored by `late`'s number lands on the newcomer. Should `load` take the number to skip to?
4. **A save can be altered unnoticed.** A record that was changed from 2 to 77, with the last checksum
   worked out again, loads as 77. Do saves that come back from partners need a signature?
5. **No `room_for` suits every load.** A triangle may outgrow its room, but its save is then refused
   with that same room. And a very generous room stops the program: with 24 GiB of memory and records
   of 4 bytes, room for 200,000 ends `new` or `load` with "ran out of memory", even for three
   candidates. A caller can load again with the room that the refusal names. Should README.md's
   restart do that?

## 2027-01-08, at e289006
**No bug was found.** This review looked where the one above didn't, and left out README.md's
account of what's proved.

### What was tried
All of it ran in outside programs that added the package, and isn't committed.
- 20,000 saves from a Python writer of README.md's format, with shuffled slots, spare seats and next
  numbers up to 2^56. Of those, 8,438 broke a rule under correct checksums, had a rejected record or
  repeated some bytes, and 2,219 lacked room. Each got the right refusal, though `supply` ignored it.
- The other 9,343 were saved again, both at once and after a family's merge, an addition and
  compaction. The bytes matched the Python model's in a development build, a plain one and a release.
  Scores included NaN, -0, infinities and subnormals. Stet's `F32.from_bits` and `bits` make all NaNs
  the same, so a NaN's payload only survives in an integer field.
- README.md's restart with 2,000 candidates, killed 150 times while it enrolled and saved, and once
  with a write that failed partway. Every load was whole and right, and no number was given twice.
- At 10,000 candidates: a save piped into a load a byte at a time (1.5 s), a fill that failed on every
  eleventh call and was resumed five million times (5.5 s), scoring by `missing_partners`, and walks
  on several cores. Every record was right. Room for 50,000 took 1 MiB more than room for 10,000.
- 500,000 additions with 2,000 candidates current, and numbers 1, 2^16, 2^32 or 2^36 apart, to upset
  the index of `find`. Each took a second and 13 MiB. A forged save with 2^24 empty seats (192 MiB)
  loaded and saved again in 1.7 s and 1.1 GiB.
- Edits through `get` beside a copy or a `Frozen`, a result held across compaction and growth, nested
  walks, and closures that wait, in several tasks. Two live edits of one pair, an edit through a
  read-only triangle, and a `combine` that fails or reads the triangle don't compile.

### Gaps for the owner to decide
Each of these was seen, and could hurt a user. None breaks the spec.
1. **Two runs of README.md's restart at once give out the same number.** Both loaded and skipped, and
   then each enrolled a candidate and saved. The list got `3,FIRST` and `3,SECOND`, the later save
   replaced the earlier, and a result for number 3 was accepted, whichever of them it was meant for.
   Should the example take a lock, or say that only one run may use a campaign at a time?
2. **A save doesn't say what its records mean.** A score of 90 that was saved as a u32 loads as
   1.26e-43 in a program that has changed to F32, since both have 4 bytes. Should the caller be able
   to give its encoding a version, or README.md warn of this?
3. **A pair that can never be scored holds up the rest.** If `compute` always fails for (0, 1), each
   `fill_missing` stops there and stores nothing. A caller who asks for `missing(1000)` and passes
   over candidate 0's pairs is soon given only those, with 49,496,499 of 49,995,000 still missing.
   Should README.md say to store a flagged record for such a pair?
4. **A copy costs as much as the triangle did at its largest.** Retire all but 10 of 10,000 candidates
   with records of 4 bytes, and compact. Ten copies of that then take 2.3 s and about 2 GiB. After a
   save and a load with room for 10, they take next to nothing. README.md says that compaction keeps
   the freed memory. Should it say that each snapshot copies it too?
