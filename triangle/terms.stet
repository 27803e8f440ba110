// The terms that the triangle's claims and proofs use. A caller's claims can use the `pub` ones.
// They say again what the code should do, so they mustn't be merged with it.

part of triangle

// A pair's result. It's none if the pair has none yet, or isn't a pair of current candidates.
pub spec fn Triangle.result_of(self, a: Candidate, b: Candidate) -> R? {
  if a == b {
    none
  } else {
    @grid.at(try @roster.position_of(a), try @roster.position_of(b))
  }
}

pub spec fn Triangle.is_pair(self, a: Candidate, b: Candidate) -> Bool {
  a != b and @has(a) and @has(b)
}

// The reason that's given for two candidates that aren't a pair.
pub spec fn Triangle.refusal_for(self, a: Candidate, b: Candidate) -> Refusal {
  if not @has(a) { return @why_absent(a) }
  if @has(b) { :paired_with_itself(a) } else { @why_absent(b) }
}

// Whether a candidate has this triangle's id and a number that's used up, and isn't here.
pub spec fn Triangle.has_retired(self, candidate: Candidate) -> Bool {
  not @roster.is_stranger(candidate)
    and candidate.number < @roster.next_number
    and not @has(candidate)
}

// A candidate's position, or -1 if it has none.
spec fn Triangle.seat_of(self, candidate: Candidate) -> Int {
  @roster.position_of(candidate) else -1
}

spec fn Triangle.cell_of(self, a: Candidate, b: Candidate) -> layout.Cell? {
  layout.cell_of(try @roster.position_of(a), try @roster.position_of(b))
}

// Whether this is a pair of current candidates that has no result. So that a pair is only missing
// once, `a` has to be the one at the lower position.
pub spec fn Triangle.is_missing(self, a: Candidate, b: Candidate) -> Bool {
  @roster.position_of(a) is some(low)
    and @roster.position_of(b) is some(high)
    and low < high
    and @result_of(a, b) is none
}

// Whether a list has just the candidates below position `end` that have no result with this one, in
// order of position.
pub spec fn Triangle.are_missing_partners(
  self,
  candidate: Candidate,
  partners: [Candidate],
  end: Int,
) -> Bool {
  (every other: Candidate {
    partners.has(other)
      == (@is_pair(candidate, other)
        and @result_of(candidate, other) is none
        and @seat_of(other) < end)
  })
    and every j in 0..partners.size {
      every i in 0..j { @seat_of(partners[i]) < @seat_of(partners[j]) }
    }
}

// Whether these are all current candidates, and all different.
pub spec fn Triangle.is_family(self, kept: Candidate, absorbed: [Candidate]) -> Bool {
  @has(kept) and every j, member in absorbed {
    @is_pair(kept, member) and every i in 0..j { absorbed[i] != member }
  }
}

// Whether a reason is that of the first candidate who keeps these from being a family.
pub spec fn Triangle.is_first_fault(
  self,
  kept: Candidate,
  absorbed: [Candidate],
  why: Refusal,
) -> Bool {
  if not @has(kept) { return why == @why_absent(kept) }
  every at, member in absorbed {
    if @is_family(kept, absorbed[..at]) {
      if not @has(member) {
        why == @why_absent(member)
      } else if member == kept or absorbed[..at].has(member) {
        why == :paired_with_itself(member)
      } else {
        true
      }
    }
  }
}

spec fn Triangle.is_outsider(
  self,
  kept: Candidate,
  absorbed: [Candidate],
  other: Candidate,
) -> Bool {
  @is_pair(kept, other) and not absorbed.has(other)
}

// Whether a set has the positions of the candidates outside a family, and of no member.
spec fn Triangle.are_outsiders(self, kept: Candidate, absorbed: [Candidate], set: [Lanes]) -> Bool {
  set.size == @roster.taken.size and every candidate: Candidate {
    if @roster.position_of(candidate) is some(position) {
      is_among(set, position) == (candidate != kept and not absorbed.has(candidate))
    }
  }
}

// A family's results with an outsider, combined from left to right.
pub spec fn Triangle.family_result(
  self,
  kept: Candidate,
  absorbed: [Candidate],
  outsider: Candidate,
  combine: fn(R, R) -> R,
) -> R? {
  decreases absorbed.size

  last = absorbed.last() else return @result_of(kept, outsider)
  so_far = @family_result(kept, absorbed[..absorbed.size - 1], outsider, combine)
  grid.merged(so_far, @result_of(last, outsider), combine)
}

// Whether no member of a family has a result with an outsider.
pub spec fn Triangle.all_lack(
  self,
  kept: Candidate,
  absorbed: [Candidate],
  outsider: Candidate,
) -> Bool {
  @result_of(kept, outsider) is none
    and every member in absorbed { @result_of(member, outsider) is none }
}

// Whether just these candidates have left, nobody has moved, and only `kept` has other results.
pub spec fn has_absorbed<R: Plain>(
  before: Triangle<R>,
  after: Triangle<R>,
  kept: Candidate,
  absorbed: [Candidate],
) -> Bool {
  (every candidate: Candidate {
    after.roster.position_of(candidate)
      == if absorbed.has(candidate) { none } else { before.roster.position_of(candidate) }
  })
    and every a: Candidate, b: Candidate {
      if a != kept and b != kept and after.is_pair(a, b) {
        identical(after.result_of(a, b), before.result_of(a, b))
      }
    }
}

// Whether a family's merge has absorbed the first `count` of its list. `kept` then lacks a result
// with one of the whole family's outsiders just when it and all of those did.
spec fn has_absorbed_first<R: Plain>(
  before: Triangle<R>,
  after: Triangle<R>,
  kept: Candidate,
  absorbed: [Candidate],
  count: Int,
) -> Bool {
  0 <= count <= absorbed.size
    and has_absorbed(before, after, kept, absorbed[..count])
    and (count > 0 or identical(after, before))
    and after.size() == before.size() - count
    and after.roster.extent == before.roster.extent
    and after.next_number() == before.next_number()
    and after.id() == before.id()
    and every outsider: Candidate {
      if before.is_outsider(kept, absorbed, outsider) {
        (after.result_of(kept, outsider) is none)
          == before.all_lack(kept, absorbed[..count], outsider)
      }
    }
}

// Whether `kept`'s results with the outsiders are those of it and the first `count`, combined.
spec fn has_combined_first<R: Plain>(
  before: Triangle<R>,
  after: Triangle<R>,
  kept: Candidate,
  absorbed: [Candidate],
  count: Int,
  combine: fn(R, R) -> R,
) -> Bool {
  0 <= count <= absorbed.size and every outsider: Candidate {
    if before.is_outsider(kept, absorbed, outsider) {
      identical(
        after.result_of(kept, outsider),
        before.family_result(kept, absorbed[..count], outsider, combine),
      )
    }
  }
}

// Whether nobody has moved whose position is still needed once there are no gaps.
spec fn has_moved_only_last(before: Roster, after: Roster) -> Bool {
  every candidate: Candidate {
    if before.position_of(candidate) is some(position) and position < before.size {
      after.position_of(candidate) == position
    }
  }
}

// Whether the only change is that these moves were made, into gaps, and the last gaps dropped.
spec fn has_reseated(before: Roster, after: Roster, moves: [Move]) -> Bool {
  is_plan(moves, after.extent)
    and after.size == before.size
    and after.next_number == before.next_number
    and (every move in moves {
      move.from.position() < before.extent and not before.is_taken(move.to.position())
    })
    and (every p: Position { after.is_taken(p) == before.is_taken(origin(moves, p)) })
    and every candidate: Candidate {
      before.position_of(candidate)
        == if after.position_of(candidate) is some(p) { some(origin(moves, p)) } else { none }
    }
}
