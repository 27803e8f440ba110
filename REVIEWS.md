# Reviews

## 2027-01-07, at 58d9672
**No bug was found.**

### What was tried
All of it ran in an outside program that added the package, and isn't committed.
- 600 random histories of 120 steps, with up to 857 positions, against a model that was written for
  this review. They mixed adding, retiring, storing, clearing, fills that fail partway, both merges,
  compaction, skips, going back to a copy, and loading with just enough room from pieces of 0 to 700
  bytes. Every pair, walk and list of missing pairs was compared after each step.
- In those, the arguments of every call of `combine`, and families with up to three faults. Each
  refusal named the first fault, and left the triangle's save the same.
- Each history's last save, read by a Python reader that follows README.md's format.
- Odd records through a fill, a family's merge, compaction and a load: an optional, a Bool, an empty
  record, a variant, a tuple, an i128, and arrays of 3 and 1,600 bytes. Also saved records of 0 bytes.
- 10,000 candidates grown from no room, merged in twos, in forties and all at once, compacted after
  each of 10,000 retirements, and asked for `missing(1)` five million times. Also 30,000, grown from
  room for 100, and merged in forties. None took more than 2.2 s.
- Closures that edit the triangle during a walk, or read it during a fill. They don't compile.
- README.md's restart with a line of the list cut short, and with the save behind a link.
- `stet prove deps`, and a caller's own claim about `merge_family` for another record. Both pass.

### Gaps for the owner to decide
Each of these was seen, and could hurt a user. None breaks the spec. README.md gives 2 to 4.
1. **A merge after a save is lost, and retiring again doesn't redo it.** Store 1 for (a, c) and 2 for
   (b, c), save, and absorb b into a with 10x + y, so that (a, c) reads 12. After a load b is back.
   README.md says to store and retire again, but doesn't mention merges. Retire b, and (a, c) reads 1
   and isn't listed as missing. Should its advice, for a copy too, say to merge again?
2. **Triangles that are made with no id take each other's candidates.** Make x and y that way, and add
   a and b to x, and c and d to y. `x.set(c, d, 7)` silently stores 7 for (a, b). Should the id be
   required?
3. **Nothing enforces the skip after a load.** Save, add `late`, load, and add a newcomer. A result
   that's stored by `late`'s number lands on the newcomer. Should `load` take the number to skip to?
4. **A save can be altered unnoticed.** A record that was changed from 2 to 77, with the last checksum
   worked out again, loads as 77. Do saves that come back from partners need a signature?
5. **No `room_for` suits every load.** A triangle may outgrow its room, but its save is then refused
   with that same room. And a very generous room stops the program: with 24 GiB of memory and records
   of 4 bytes, room for 200,000 ends `new` or `load` with "ran out of memory", even for three
   candidates. A caller can load again with the room that the refusal names. Should README.md's
   restart do that?
