// Walks one candidate's results.

part of triangle

// Calls visit with each of a candidate's results, and the other candidate of that pair, in order of
// position. It stops at the first call that fails.
pub fn Triangle.each_result<R: Plain, E>(
  self,
  candidate: Candidate,
  visit: fn(Candidate, R) fails E,
) fails Refusal | E {
  claim (fails Refusal) == not @has(candidate)
  claim if fails Refusal(why) { why == @why_absent(candidate) }

  // Each call gets a result and its partner, who sits after all the earlier ones.
  claim before visit_result<R, Candidate>(_, other, record, _) {
    identical(@result_of(candidate, other), some(record))
      and every visit_result<R, Candidate>(_, earlier, _, _) returned _ {
        @seat_of(earlier) < @seat_of(other)
      }
  }

  // No result is left out.
  claim every other: Candidate {
    if succeeds and @result_of(candidate, other) is not none {
      visit_result<R, Candidate>(occupant: other) returned _
    }
  }

  proof missing_means_marked(self)
  proof roster.gaps_are_counted(@roster)
  @grid.each_result(@position(candidate), @roster.taken, @gap_count() > 0, @roster.seats, visit)
}
