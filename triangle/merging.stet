// Merges two candidates, or a family of them.

part of triangle

// Retires `absorbed`, and gives its results to `kept`. Where both have a result with some third
// candidate, that becomes `combine(kept's, absorbed's)`. Their result with each other is dropped.
pub fn Triangle.merge(edit self, kept: Candidate, absorbed: Candidate, combine: fn(R, R) -> R)
    fails Refusal {
  claim succeeds == (old self).is_pair(kept, absorbed)
  claim if fails Refusal(why) { why == (old self).refusal_for(kept, absorbed) }
  claim if fails { identical(self, old self) }
  claim if succeeds { @has_retired(absorbed) }
  claim if succeeds {
    every other: Candidate { @has(other) == ((old self).has(other) and other != absorbed) }
  }

  claim every other: Candidate {
    spec own = (old self).result_of(kept, other)
    spec given = (old self).result_of(absorbed, other)
    if succeeds and @is_pair(kept, other) {
      identical(@result_of(kept, other), grid.merged(own, given, combine))
    }
  }

  // No result with an outsider is lost, and none is made up.
  claim every outsider: Candidate {
    if succeeds and @is_pair(kept, outsider) {
      (@result_of(kept, outsider) is none) == (old self).all_lack(kept, [absorbed], outsider)
    }
  }

  claim every a: Candidate, b: Candidate {
    a == kept
      or b == kept
      or a == absorbed
      or b == absorbed
      or identical(@result_of(a, b), (old self).result_of(a, b))
  }

  if @position(kept) == @position(absorbed) { fail :paired_with_itself(kept) }
  @absorb(kept, absorbed, outsiders: none, combine)
}

// Retires each of `absorbed`, and gives their results with outsiders to `kept`. An outsider is
// anyone else. The family's results with each are combined from left to right, starting with
// `kept`'s, as `combine(so far, next)`. Results between two members are dropped.
pub fn Triangle.merge_family(
  edit self,
  kept: Candidate,
  absorbed: [Candidate],
  combine: fn(R, R) -> R,
) fails Refusal {
  claim succeeds == (old self).is_family(kept, absorbed)
  claim if fails Refusal(why) { (old self).is_first_fault(kept, absorbed, why) }
  claim if fails or absorbed.is_empty() { identical(self, old self) }
  claim if succeeds {
    @gap_count() == (old self).gap_count() + absorbed.size
      and @size() == (old self).size() - absorbed.size
      and every member in absorbed { @has_retired(member) }
  }

  claim if succeeds { has_absorbed(old self, self, kept, absorbed) }
  claim every outsider: Candidate {
    if succeeds and @is_pair(kept, outsider) {
      identical(
        @result_of(kept, outsider),
        (old self).family_result(kept, absorbed, outsider, combine),
      )
    }
  }

  // No result with an outsider is lost, and none is made up.
  claim every outsider: Candidate {
    if succeeds and @is_pair(kept, outsider) {
      (@result_of(kept, outsider) is none) == (old self).all_lack(kept, absorbed, outsider)
    }
  }

  // This checks the whole family before anything changes.
  outsiders = @outsiders(kept, absorbed)
  for at, member in absorbed {
    invariant has_absorbed_first(old self, self, kept, absorbed, at)

    // This says nothing if `combine` edits something, so it's kept apart from the rest.
    invariant has_combined_first(old self, self, kept, absorbed, at, combine)

    spec before = self
    @absorb(kept, member, outsiders, combine)
    proof family_goes_on(old self, before, self, kept, absorbed, at, outsiders)
    proof family_result_goes_on(old self, kept, absorbed, at, combine)
  }
}

// The positions of the candidates who aren't in a family. It fails at the first member who isn't
// here, or has been named already.
fn Triangle.outsiders(self, kept: Candidate, absorbed: [Candidate]) -> List<Lanes> fails Refusal {
  claim never panics
  claim terminates
  claim succeeds == @is_family(kept, absorbed)
  claim if fails Refusal(why) { @is_first_fault(kept, absorbed, why) }
  claim if succeeds { @are_outsiders(kept, absorbed, result) }

  var outsiders = copy @roster.taken
  layout.exclude(edit outsiders, @position(kept))
  for at, member in absorbed {
    invariant @is_family(kept, absorbed[..at]) and @are_outsiders(kept, absorbed[..at], outsiders)

    position = @position(member)
    if not is_among(outsiders, position) { fail :paired_with_itself(member) }
    layout.exclude(edit outsiders, position)
  }

  outsiders
}

// Retires one member of a family, and gives its results with outsiders to the kept one.
// `outsiders` has their positions, or is none if everyone else is one, which saves making a list.
fn Triangle.absorb(
  edit self,
  kept: Candidate,
  member: Candidate,
  outsiders: [Lanes]?,
  combine: fn(R, R) -> R,
) fails Refusal {
  spec partners = outsiders else old @roster.taken
  proved require @is_pair(kept, member)
  proved require if outsiders is some(listed) { @grid.bands <= listed.size }
  claim succeeds and has_absorbed(old self, self, kept, [member])
  claim @size() == (old self).size() - 1 and @roster.extent == old @roster.extent
  claim @next_number() == (old self).next_number() and @id() == (old self).id()
  claim every other: Candidate {
    spec (own, given) = ((old self).result_of(kept, other), (old self).result_of(member, other))
    if @is_pair(kept, other) and is_among(partners, @position(other)) {
      identical(@result_of(kept, other), grid.merged(own, given, combine))
    }
  }

  claim every other: Candidate {
    spec (own, given) = ((old self).result_of(kept, other), (old self).result_of(member, other))
    if @is_pair(kept, other) and is_among(partners, @position(other)) {
      (@result_of(kept, other) is none) == (own is none and given is none)
    }
  } by {
    missing_means_marked(old self)
  }

  @grid.hand_over(@position(member), @position(kept), outsiders else @roster.taken, combine)
  @retire(member)
}
