// Counts, lists and fills the pairs that have no result.

part of triangle

// The number of pairs that have no result.
pub fn Triangle.missing_count(self) -> Size {
  claim never panics
  claim terminates

  @grid.missing_count()
}

// Calls visit once with each pair that has no result, and stops at the first call that fails.
pub fn Triangle.each_missing<R: Plain, E>(self, visit: fn(Candidate, Candidate) fails E) fails E {
  claim before visit_pair<Candidate>(_, a, b, _) {
    @is_missing(a, b) and not (visit_pair<Candidate>(low: a, high: b) returned _)
  }

  claim every a: Candidate, b: Candidate {
    if succeeds and @is_missing(a, b) { visit_pair<Candidate>(low: a, high: b) returned _ }
  }

  proof missing_means_marked(self)
  @grid.each_missing(@roster.seats, visit)
}

// Lists the pairs that have no result, or the first `limit` of them.
pub fn Triangle.missing(self, limit: Size? = none) -> List<(Candidate, Candidate)> {
  claim never panics
  claim terminates
  claim result.size == min(@missing_count(), limit else @missing_count())
  claim every pair in result { @is_missing(pair.0, pair.1) }
  claim every j in 0..result.size {
    every i in 0..j { result[i] != result[j] }
  }

  claim every a: Candidate, b: Candidate {
    if result.size == @missing_count() and @is_missing(a, b) { result.has((a, b)) }
  }

  proof missing_means_marked(self)
  count = @missing_count()
  var listed: ProofOnly<List<(Position, Position)>> = proof_only([])
  @grid.missing(@roster.seats, min(count, limit else count), edit listed)
}

// Lists the candidates that have no result with this one, in order of position.
pub fn Triangle.missing_partners(self, candidate: Candidate) -> List<Candidate> fails Refusal {
  claim never panics
  claim terminates
  claim succeeds == @has(candidate)
  claim if fails Refusal(why) { why == @why_absent(candidate) }
  claim if succeeds {
    @are_missing_partners(candidate, result, layout.max_positions)
  }

  position = @position(candidate)
  var partners = List<Candidate>()
  proof missing_means_marked(self)
  for band in 0..@grid.bands {
    invariant @are_missing_partners(candidate, partners, band * layout.band_size)

    lanes = @grid.missing_lanes(position, band)
    spec var done = 0
    var rest: u64 = lanes
    while rest != 0 {
      decreases rest
      invariant layout.is_rest_from(lanes, done, rest) and done <= layout.band_size
      invariant @are_missing_partners(candidate, partners, band * layout.band_size + done)

      lane = layout.take_lowest(edit rest)
      prove @grid.lacks(position, layout.position_at(band, lane))
      partners.push(@roster.seats[layout.position_at(band, lane)])
      spec done = lane + 1
    }
  }

  partners
}

// Computes and stores a result for each pair that has none. If compute fails, the results so far
// are kept, so a later call carries on with the rest.
pub fn Triangle.fill_missing<R: Plain, E>(edit self, compute: fn(Candidate, Candidate) -> R fails E)
    fails E {
  claim identical(@roster, old @roster)
  claim every a: Candidate, b: Candidate {
    (old self).result_of(a, b) is none or identical(@result_of(a, b), (old self).result_of(a, b))
  }

  // It only asks for missing pairs, stores each answer for its pair, and stores nothing else.
  claim before call_compute<R, Candidate>(_, a, b, _) { (old self).is_missing(a, b) }
  claim every call_compute<R, Candidate>(_, a, b, _) returned record {
    identical(@result_of(a, b), some(record))
  }

  claim every a: Candidate, b: Candidate {
    if (old self).is_missing(a, b) and not @is_missing(a, b) {
      call_compute<R, Candidate>(low: a, high: b) returned _
    }
  }

  claim if succeeds {
    every a: Candidate, b: Candidate { (@result_of(a, b) is not none) == @is_pair(a, b) }
  }

  @grid.fill_missing(@roster.seats, compute)
}
