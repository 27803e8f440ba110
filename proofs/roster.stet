// What the roster's proofs need to know about counting positions.

part of roster

spec fn taken_below(taken: [Lanes], end: PositionCount) -> Int {
  decreases end

  // is_among is ordinary code. In a user's proofs, nothing else says that `taken` is short enough.
  if end == 0 or taken.size > Size.max_items() {
    0
  } else {
    taken_below(taken, end - 1) + Int(is_among(taken, end - 1))
  }
}

proof fn bounds(taken: [Lanes], end: PositionCount) {
  require taken.size <= Size.max_items()
  decreases end
  claim 0 <= taken_below(taken, end) <= end
  claim if (every p in 0..end { is_among(taken, p) }) { taken_below(taken, end) == end }
  claim if taken_below(taken, end) == end {
    every p in 0..end { is_among(taken, p) }
  }

  if end > 0 { bounds(taken, end - 1) }
}

proof fn one_more(fewer: [Lanes], more: [Lanes], extra: Position, end: PositionCount) {
  require fewer.size <= Size.max_items(), more.size <= Size.max_items()
  require not is_among(fewer, extra)
  require every p: Position { is_among(more, p) == (p == extra or is_among(fewer, p)) }
  decreases end
  claim taken_below(more, end) == taken_below(fewer, end) + Int(extra < end)

  if end > 0 { one_more(fewer, more, extra, end - 1) }
}

pub proof fn gaps_are_counted(roster: Roster) {
  claim (roster.size == roster.extent) == every p in 0..roster.extent { roster.is_taken(p) }

  bounds(roster.taken, roster.extent)
}
