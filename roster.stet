// Keeps track of which candidate is at which position.

part proofs/roster

import ./layout { Address, Lanes, Position, PositionCount, address_of, band_size, is_among }

// Stands for one candidate, wherever it's stored. A triangle with another id refuses it. One with
// the same id may take it for one of its own. So may a copy that was made before it was added,
// unless that has skipped its number.
pub type Candidate {
  // How many numbers were given out or skipped before this one. No number is used twice.
  pub readonly number: Size,
  // Its index in Roster.entries. Slots are reused, so that list doesn't grow with turnover.
  // It's an array so that a caller's Candidate variable stays in memory. A walk that keeps the best
  // candidate so far then gets a branch in place of conditional moves, and takes half the time.
  slot: [u32; 1],
  // The id of the triangle that it was added to.
  pub readonly triangle_id: u32,
}

pub Candidate is Equal

// Who has a slot, and where they sit. It's all that finding a candidate has to read.
type Entry { number: Int, address: Address }

// The number in the entry of a slot that's free.
const nobody = -1

// A candidate's number is a Size.
const max_numbers = 1 << 56

pub type Roster {
  // The triangle's id.
  pub readonly id: u32,
  // By position. A vacant seat remembers its last candidate, and hands that one's slot to the next.
  // Those from `extent` on are vacant, and are kept for their slots.
  pub readonly seats: List<Candidate> = [],
  // The positions that have a candidate.
  pub readonly taken: List<Lanes> = [],
  // By slot.
  entries: List<Entry> = [],
  // Each current candidate's slot, by its number.
  slots: Map<Size, u32> = Map(),
  // The number that the next new candidate will get.
  pub readonly next_number: Size = 0,
  // The number of current candidates.
  pub readonly size: PositionCount = 0,
  // The number of positions in use, gaps included.
  pub readonly extent: PositionCount = 0,
}
  claim @entries.size == @seats.size and @extent <= @seats.size <= layout.max_positions
  claim @seats.size <= @taken.size * band_size
  claim every slot, entry in @entries {
    spec position = entry.address.position()
    position < @seats.size
      and @seats[position].slot[0] == slot
      and entry.address == address_of(position)
      and entry.number == if is_among(@taken, position) { @seats[position].number } else { nobody }
  }
  claim every position, seat in @seats {
    seat.slot[0] < @entries.size and @entries[seat.slot[0]].address.position() == position
  }
  claim every seat in @seats { seat.triangle_id == @id }
  claim every position: Position {
    if is_among(@taken, position) {
      position < @extent and @seats[position].number < @next_number
    }
  }
  claim @size <= @extent and @size == taken_below(@taken, @extent)
  claim every number, slot in @slots { slot < @entries.size and @entries[slot].number == number }
  claim every slot, entry in @entries {
    if Size.of(entry.number) is some(number) { @slots.get(number) is some(found) and found == slot }
  }

pub fn Roster.new(id: u32) -> Roster {
  claim result.id == id and result.size == 0 and result.extent == 0 and result.next_number == 0

  Roster { id }
}

// What a save keeps of a seat. A vacant one has no number, but its slot goes to a later candidate,
// who has to be the same one after a load.
pub data Seat { slot: u32, number: Size? }

pub fn Roster.seat(self, position: Position) -> Seat {
  require position < @seats.size

  last = @seats[position]
  Seat { slot: last.slot[0], number: if @is_taken(position) { last.number } else { none } }
}

// Makes the roster that has these seats, or returns none if no roster could have them.
pub fn Roster.restore(id: u32, next_number: Size, extent: PositionCount, saved: [Seat]) -> Roster? {
  require extent <= saved.size <= layout.max_positions
  claim never panics
  claim if has_each_slot(saved) and has_valid_numbers(saved, next_number, extent) {
    result is not none
  }

  claim if result is some(roster) {
    roster.id == id
      and roster.next_number == next_number
      and roster.extent == extent
      and roster.has_seats(saved)
  }

  entries = try entries_for(saved)
  var taken: List<Lanes> = List.filled(layout.bands_for(saved.size), 0)
  var slots = Map<Size, u32>()
  for position, seat in saved {
    invariant slots.size == taken_below(taken, extent)
    invariant every p: Position {
      is_among(taken, p) == (p < position and saved[p].number is not none)
    }

    invariant every p in 0..position {
      if saved[p].number is some(n) {
        p < extent and n < next_number and slots.get(n) == saved[p].slot
      }
    }

    invariant every n, slot in slots {
      slot < entries.size
        and entries[slot].number == n
        and entries[slot].address.position() < position
    }

    number = seat.number else continue
    prove if slots.get(number) is some(slot) {
      spec earlier = entries[slot].address.position()
      earlier < position and saved[earlier].number == number
    }

    if position >= extent or number >= next_number or slots.has(number) { return none }
    slots[number] = seat.slot
    spec fewer = taken
    layout.include(edit taken, position)
    proof one_more(fewer, taken, position, extent)
  }

  proof bounds(taken, extent)

  // Nothing reads the number of a vacant seat.
  seats =
    saved.map(seat => Candidate { number: seat.number else 0, slot: [seat.slot], triangle_id: id })
  Roster { id, seats, taken, entries, next_number, size: slots.size, extent, slots }
}

// Returns none unless each slot belongs to exactly one seat.
fn entries_for(saved: [Seat]) -> List<Entry>? {
  require saved.size <= layout.max_positions
  claim never panics
  claim if has_each_slot(saved) { result is not none }
  claim if result is some(entries) {
    entries.size == saved.size and are_entries(saved, entries) and every position, seat in saved {
      seat.slot < entries.size and entries[seat.slot].address.position() == position
    }
  }

  var positions: List<Position?> = List.filled(saved.size, none)
  for position, seat in saved {
    invariant every p in 0..position {
      saved[p].slot < saved.size and positions[saved[p].slot] == p
    }

    invariant every slot, found in positions {
      if found is some(p) { p < position and saved[p].slot == slot }
    }

    if seat.slot >= saved.size or positions[seat.slot] is not none { return none }
    positions[seat.slot] = position
  }

  var entries = List<Entry>()
  for slot, found in positions {
    invariant entries.size == slot and are_entries(saved, entries)

    position = try found
    number: Int = saved[position].number else nobody
    entries.push(Entry { number, address: address_of(position) })
  }

  entries
}

// Whether a candidate is from a triangle with another id.
pub fn Roster.is_stranger(self, candidate: Candidate) -> Bool { candidate.triangle_id != @id }

// Returns none if the candidate has been retired, or is a stranger.
pub fn Roster.position_of(self, candidate: Candidate) -> Position? {
  claim if result is some(found) { @is_taken(found) and @seats[found] == candidate }

  claim if result is not none { candidate.number < @next_number }

  @address(candidate)?.position()
}

pub fn Roster.address(self, candidate: Candidate) -> Address? {
  claim if result is some(found) { found == address_of(found.position()) }

  if @is_stranger(candidate) { return none }
  entry = try @entries.get(candidate.slot[0])
  if entry.number == candidate.number { entry.address } else { none }
}

// The current candidate who has this number.
pub fn Roster.find(self, number: Size) -> Candidate? {
  claim every candidate: Candidate {
    (result == candidate) == (candidate.number == number and @position_of(candidate) is not none)
  }

  Candidate { number, slot: [try @slots.get(number)], triangle_id: @id }
}

pub fn Roster.is_taken(self, position: Position) -> Bool { is_among(@taken, position) }

pub fn Roster.candidates(self) -> List<Candidate> {
  claim result.size == @size and @are_seated_below(result, @extent)

  var all = List<Candidate>()
  all.reserve_exact(@size)
  for position in 0..@extent {
    invariant all.size == taken_below(@taken, position) and @are_seated_below(all, position)

    if @is_taken(position) { all.push(@seats[position]) }
  }

  all
}

// Whether a list has just the candidates below position `end`, in order of position.
pub spec fn Roster.are_seated_below(self, all: [Candidate], end: Int) -> Bool {
  (every candidate: Candidate {
    all.has(candidate) == (@position_of(candidate) is some(position) and position < end)
  })
    and every j in 0..all.size {
      every i in 0..j {
        (@position_of(all[i]) else -1) < (@position_of(all[j]) else -1)
      }
    }
}

// Seats a new candidate in the lowest gap, or at the end if there's none.
pub fn Roster.add(edit self) -> Candidate {
  claim result.number == old @next_number
    and @next_number == old @next_number + 1
    and @size == old @size + 1
  claim @extent == if old @size < old @extent { old @extent } else { old @extent + 1 }
  claim @position_of(result) is some(chosen) and not (old self).is_taken(chosen)
  claim @position_of(result) is some(chosen) and every p in 0..chosen { (old self).is_taken(p) }
  claim every p: Position {
    @is_taken(p) == ((old self).is_taken(p) or @position_of(result) == p)
  }

  claim every other: Candidate {
    other == result or @position_of(other) == (old self).position_of(other)
  }

  if @size == layout.max_positions or @next_number == max_numbers { out_of_room() }
  proof gaps_are_counted(self)
  position = if @size < @extent { @first_gap_from(0) } else { @extent }
  is_new_seat = position == @seats.size
  slot = if is_new_seat { u32(position) } else { @seats[position].slot[0] }
  candidate = Candidate { number: @next_number, slot: [slot], triangle_id: @id }
  entry = Entry { number: @next_number, address: address_of(position) }
  if is_new_seat {
    @seats.push(candidate)
    @entries.push(entry)
    @taken.grow_to(position / band_size + 1, 0)
  } else {
    @seats[position] = candidate
    @entries[slot] = entry
  }

  @slots[candidate.number] = slot
  layout.include(edit @taken, position)
  @extent = max(@extent, position + 1)
  proof { one_more(old @taken, @taken, position, @extent) }

  @size += 1
  @next_number += 1
  candidate
}

// Memory runs out long before positions do, and numbers only run out if nearly all are skipped.
pub fn out_of_room() -> never { panic("the triangle has no position or number left") }

pub fn Roster.skip_to(edit self, number: Size) { @next_number = max(@next_number, number) }

pub fn Roster.vacate(edit self, position: Position) {
  require @is_taken(position)
  claim @size == old @size - 1 and @extent == old @extent and @next_number == old @next_number
  claim every p: Position { @is_taken(p) == ((old self).is_taken(p) and p != position) }
  claim every candidate: Candidate {
    spec was = (old self).position_of(candidate)
    @position_of(candidate) == if was == position { none } else { was }
  }

  @entries[@seats[position].slot[0]].number = nobody
  @slots.swap_remove(@seats[position].number)
  layout.exclude(edit @taken, position)
  proof one_more(@taken, old @taken, position, @extent)
  @size -= 1
}

// Takes the last position out of use. It has to be a gap.
pub fn Roster.drop_last(edit self) {
  require @extent > 0, not @is_taken(@extent - 1)
  claim @size == old @size and @extent == old @extent - 1 and @next_number == old @next_number
  claim every p: Position { @is_taken(p) == (old self).is_taken(p) }
  claim every candidate: Candidate { @position_of(candidate) == (old self).position_of(candidate) }

  proof bounds(@taken, @extent - 1)
  @extent -= 1
}

// Moves a candidate into a gap, and leaves a gap behind.
pub fn Roster.reseat(edit self, from: Position, to: Position) {
  require @is_taken(from), to < @extent, not @is_taken(to)
  claim @size == old @size and @extent == old @extent and @next_number == old @next_number
  claim every p: Position {
    @is_taken(p) == (p == to or ((old self).is_taken(p) and p != from))
  }

  claim every candidate: Candidate {
    spec was = (old self).position_of(candidate)
    @position_of(candidate) == if was == from { some(to) } else { was }
  }

  @seats.swap(from, to)
  @entries[@seats[from].slot[0]].address = address_of(from)
  @entries[@seats[to].slot[0]].address = address_of(to)
  layout.exclude(edit @taken, from)
  spec between = @taken
  layout.include(edit @taken, to)
  proof {
    one_more(between, old @taken, from, @extent)
    one_more(between, @taken, to, @extent)
  }
}

// Returns `extent` if there's no gap from there on.
pub fn Roster.first_gap_from(self, start: PositionCount) -> PositionCount {
  require start <= @extent
  claim start <= result <= @extent
  claim every p in start..result { @is_taken(p) }
  claim if result < @extent { not @is_taken(result) }
  claim if @size < @extent and (every p in 0..start { @is_taken(p) }) { result < @extent }

  var position = start
  while position < @extent and @is_taken(position) {
    is_band_full = @taken[position / band_size] == layout.all_lanes
    prove if is_band_full { @is_taken(position / band_size * band_size + 7) }
    position += if is_band_full { band_size - position % band_size } else { 1 }
  }

  position
}
