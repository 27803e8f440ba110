# Notes

## Open questions
- Should README.md's restart also load the saves that it made before it had a label? They have label
  0 and it now expects 1, so it refuses them and changes nothing. README.md says to set its label to
  0 for those. Falling back to 0 by itself would load them as nonsense once the records change.

## Rules that must always hold
1. Asking for a pair in either order reaches the same bytes, and no two pairs share any.
2. Compaction keeps every surviving pair's record exactly, and never needs a second triangle.
3. A new candidate takes a retired position when there is one, and inherits none of its results.
4. A result never lands on the wrong candidate. A candidate stays the same one through any
   compaction, and once it's retired it's refused for good. This relies on the caller to give its
   triangles different ids, and to go back to a copy or a save as README.md says. Neither knows of a
   retirement or a merge that came after it was made.
5. Changing one pair or one candidate leaves everyone else's results alone, and a call that's
   refused changes nothing.
6. The pairs that are listed as missing are exactly the current pairs with no result, each once.
7. The buffer of records never moves while there are at most `room_for` candidates, except that a
   copy's may move once.
8. A walk gives each of a candidate's results once, with the right partner.
9. A candidate from a triangle with another id never reads or changes anything here. A triangle's id
   never changes.
10. A triangle's next number never goes down, and a skipped number never belongs to a current
    candidate.
11. Loading a save gives back exactly the candidates and results that were saved, and a candidate
    who was retired by then stays refused. Later versions read today's saves.
12. A load never gives part of a triangle, or one that breaks a rule. No bytes make it panic, or
    take memory beyond the room that's out of proportion to their length.
13. An id and a number find that very candidate, or nobody.
14. A save has no trace of a blank, a cleared result or a retired candidate's results.
15. After a family is merged, the kept candidate has a result with an outsider exactly when some
    member had one.
16. Merging a family uses each member's result with an outsider once: the kept candidate's first, and
    then the others in the list's order.
17. README.md's restart never gives one number to two candidates, and never starts a new campaign
    over an existing one.
18. A save only loads with the label that it was saved with.
19. A copy gives the same answers as its original, and changing either leaves the other alone.

## Other rules
- README.md's restart carries on from any sound save of its own that fits in memory.
- A merge keeps one candidate and retires the other. The kept one gains each result that only the
  other had, and where both have one, the caller's function decides. The result of the two with each
  other is dropped.
- Among 10,000 candidates with every result, merging a family of 100 takes under a second.
- Adding more than `room_for` candidates isn't refused. The buffer may then be copied to a larger
  one, and both exist for that moment.
- `new` reserves its room and must not fill it, so that unused room takes no real memory.
- Compaction needn't keep the candidates in order. It fills each gap with the last candidate.
- A new candidate takes the lowest retired position.
- A retired position stays a gap until it's taken or compacted, even if it's the last one.
- A retired candidate's records can't be reached, but their bytes aren't wiped.
- Missing pairs are listed in the order that they're stored, each with its lower position first.
- Checking a candidate's id may make a campaign 3 to 4% slower, and keeping closed positions out of
  copies up to 5% more.
- Finding a candidate doesn't scan the others, and its memory doesn't grow with retirements or
  skips.
- Damage is never reported as a lack of room or as another label, even if the room is too small or
  the label differs as well.
- For 10,000 candidates and records of 5 bytes, a save is at most 260,000,000 bytes, or 7,000,000
  with no results. Saving and loading each take at most 2 s, and 16 MiB beyond the triangle.
