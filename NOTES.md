# Notes

## Rules that must always hold
1. Asking for a pair in either order reaches the same bytes, and no two pairs share any. Changing one
   pair or one candidate leaves everyone else's results alone, and a refused call changes nothing.
2. Compaction keeps every surviving pair's record exactly, and never needs a second triangle.
3. A new candidate takes a retired position when there is one, and inherits none of its results.
4. A result never lands on the wrong candidate. A candidate stays the same one through any
   compaction, and once it's retired it's refused for good. One from a triangle with another id never
   reads or changes anything here, and an id and a number find that very candidate, or nobody. This
   relies on the caller to give its triangles different ids, and to go back to a copy or a save as
   README.md says. Neither knows of a retirement or a merge that came after it was made.
5. A triangle's id never changes, its next number never goes down, and a skipped number never belongs
   to a current candidate.
6. The pairs that are listed as missing are exactly the current pairs with no result, each once.
7. A walk gives each of a candidate's results once, with the right partner.
8. A merge, of two candidates or of a family, keeps one and retires the rest. The kept one then has a
   result with an outsider exactly when some member had one. The caller's function combines those
   results, each once: the kept candidate's first, and then the others in the list's order. Results
   between members are dropped.
9. The buffer of records never moves while there are at most `room_for` candidates, except that a
   copy's may move once.
10. A copy gives the same answers as its original, and changing either leaves the other alone.
11. A save only loads with the label that it was saved with. It then gives back exactly the candidates
    and results that were saved, and a candidate who was retired by then stays refused. Later
    versions read today's saves.
12. A load never gives part of a triangle, or one that breaks a rule. No bytes make it panic, or
    take memory beyond the room that's out of proportion to their length.
13. A save has no trace of a blank, a cleared result or a retired candidate's results.
14. README.md's restart never gives one number to two candidates, and never starts a new campaign
    over an existing one. It carries on from any sound save with its own label that fits in memory.

## Other rules
- `new` reserves its room and must not fill it, so that unused room takes no real memory.
- A retired position stays a gap until it's taken or compacted, even if it's the last one.
- A retired candidate's records can't be reached, but their bytes aren't wiped.
- Missing pairs are listed in the order that they're stored, each with its lower position first.
- Finding a candidate doesn't scan the others.
