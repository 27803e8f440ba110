// What the roster's proofs need to know about counting positions, and about saved seats.

part of roster

spec fn taken_below(taken: [Lanes], end: PositionCount) -> Int {
  decreases end

  // is_among is ordinary code. In a user's proofs, nothing else says that `taken` is short enough.
  if end == 0 or taken.size > Size.max_items() {
    0
  } else {
    taken_below(taken, end - 1) + Int(is_among(taken, end - 1))
  }
}

proof fn bounds(taken: [Lanes], end: PositionCount) {
  require taken.size <= Size.max_items()
  decreases end
  claim 0 <= taken_below(taken, end) <= end
  claim if (every p in 0..end { is_among(taken, p) }) { taken_below(taken, end) == end }
  claim if taken_below(taken, end) == end {
    every p in 0..end { is_among(taken, p) }
  }

  if end > 0 { bounds(taken, end - 1) }
}

proof fn one_more(fewer: [Lanes], more: [Lanes], extra: Position, end: PositionCount) {
  require fewer.size <= Size.max_items(), more.size <= Size.max_items()
  require not is_among(fewer, extra)
  require every p: Position { is_among(more, p) == (p == extra or is_among(fewer, p)) }
  decreases end
  claim taken_below(more, end) == taken_below(fewer, end) + Int(extra < end)

  if end > 0 { one_more(fewer, more, extra, end - 1) }
}

pub proof fn gaps_are_counted(roster: Roster) {
  claim (roster.size == roster.extent) == every p in 0..roster.extent { roster.is_taken(p) }

  bounds(roster.taken, roster.extent)
}

pub spec fn Roster.has_seats(self, saved: [Seat]) -> Bool {
  saved.size == @seats.size and every position, seat in saved { seat == @seat(position) }
}

// Whether each slot belongs to exactly one seat.
pub spec fn has_each_slot(saved: [Seat]) -> Bool {
  (every j, seat in saved {
    seat.slot < saved.size and every i in 0..j { saved[i].slot != seat.slot }
  })
    and every slot in 0..saved.size {
      any seat in saved { seat.slot == slot }
    }
}

// Whether the candidates sit below `extent`, and have different numbers that have been given out.
pub spec fn has_valid_numbers(saved: [Seat], next_number: Int, extent: Int) -> Bool {
  every j, seat in saved {
    if seat.number is some(number) {
      j < extent and number < next_number and every i in 0..j { saved[i].number != number }
    }
  }
}

// Whether these are the entries of the first slots.
spec fn are_entries(saved: [Seat], entries: [Entry]) -> Bool {
  every slot, entry in entries {
    spec position = entry.address.position()
    position < saved.size
      and saved[position].slot == slot
      and entry.address == address_of(position)
      and entry.number == if saved[position].number is some(number) { number } else { nobody }
  }
}

// A roster's own seats are never refused.
pub proof fn seats_are_accepted(roster: Roster, saved: [Seat]) {
  require roster.has_seats(saved)
  claim has_each_slot(saved) and has_valid_numbers(saved, roster.next_number, roster.extent)

  prove every slot in 0..saved.size { saved[roster.entries[slot].address.position()].slot == slot }
}

// The id and the seats say who is where, so nobody is lost and nobody comes back.
pub proof fn seats_say_who_is_where(roster: Roster, other: Roster, saved: [Seat]) {
  require roster.id == other.id, roster.has_seats(saved), other.has_seats(saved)
  claim every candidate: Candidate {
    roster.position_of(candidate) == other.position_of(candidate)
  }
}
