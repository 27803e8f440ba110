// Why a walk gives each result once, with the right partner.

part of grid

// Whether every position is taken in the bands before this one.
pub spec fn are_taken_before(taken: [Lanes], band: Int) -> Bool {
  every p: Position {
    if p / band_size < band { is_among(taken, p) }
  }
}

pub spec fn occupants_cover<O: Plain>(occupants: [O], taken: [Lanes]) -> Bool {
  every p: Position {
    if is_among(taken, p) { p < occupants.size }
  }
}

pub spec fn Grid.has_result(self, position: Position, taken: [Lanes], other: Position) -> Bool {
  other != position and is_among(taken, other) and not @lacks(position, other)
}

// Whether a walk may pass these to visit_result now. They have to be a result and its partner, who
// comes after those so far.
pub spec fn Grid.is_next<R: Plain, O: Plain>(
  self,
  position: Position,
  taken: [Lanes],
  occupants: [O],
  other: Position,
  occupant: O,
  record: R,
) -> Bool {
  @has_result(position, taken, other)
    and identical(@at(position, other), some(record))
    and is_occupant(occupants, other, occupant)
    and every visit_result<R, O>(earlier, its_occupant, _, _) returned _ {
      earlier < other and is_among(taken, earlier) and is_occupant(occupants, earlier, its_occupant)
    }
}

// Whether visit_result has had the results with the positions from `first` to just before `end`.
pub spec fn Grid.has_walked<R: Plain, O: Plain>(
  self,
  position: Position,
  taken: [Lanes],
  occupants: [O],
  first: Int,
  end: Int,
) -> Bool {
  (every other: Position {
    if first <= other < end and @has_result(position, taken, other) {
      visit_result<R, O>(other) returned _
    }
  })
    and every visit_result<R, O>(other, occupant, _, _) returned _ {
      first <= other < end and is_among(taken, other) and is_occupant(occupants, other, occupant)
    }
}

spec fn Grid.has_all_results(self, position: Position, taken: [Lanes], band: Band) -> Bool {
  every other: Position {
    if other / band_size == band { @has_result(position, taken, other) }
  }
}

proof fn whole_strip_has_results<R: Plain>(
  grid: Grid<R>,
  position: Position,
  taken: [Lanes],
  band: Band,
) {
  spec (own, lane) = (position / band_size, position % band_size)

  require band != own, band < taken.size, max(band, own) < grid.bands

  claim grid.has_tile(layout.tile_of(max(own, band), min(own, band)))

  claim if band < own
        and grid.is_whole(taken[band], layout.tile_of(own, band), layout.row_mask(lane))
      or band > own
        and grid.is_whole(taken[band], layout.tile_of(band, own), layout.column_mask(lane)) {
    grid.has_all_results(position, taken, band)
  }

  tile = layout.tile_of(max(own, band), min(own, band))
  places = if band < own { layout.row_mask(lane) } else { layout.column_mask(lane) }
  if grid.is_whole(taken[band], tile, places) {
    prove every other: Position {
      if other / band_size == band { grid.has_result(position, taken, other) }
    } by {
      layout.whole_strip_has_cell(position, other)
    }
  }
}

proof fn result_is_in_cell<R: Plain>(
  grid: Grid<R>,
  a: Position,
  b: Position,
  tile: Tile,
  place: layout.Place,
) {
  require cell_of(a, b).tile == tile, cell_of(a, b).place == place, not grid.lacks(a, b)

  spec index = tile * tile_size + place
  claim if index < grid.records.size { identical(grid.at(a, b), some(grid.records[index])) }

  unfold stored
}

// Whether `found` has the places of a strip's results, and those from `done` on are with the
// positions from `next` on.
spec fn Grid.is_strip_rest(
  self,
  position: Position,
  taken: [Lanes],
  band: Band,
  found: u64,
  done: Int,
  next: Int,
) -> Bool {
  every other: Position {
    spec place = cell_of(position, other).place
    if other / band_size == band {
      has_bit(found, place) == @has_result(position, taken, other)
        and (place >= done) == (other >= next)
    }
  }
}

proof fn strip_has_results<R: Plain>(
  grid: Grid<R>,
  position: Position,
  taken: [Lanes],
  band: Band,
  found: u64,
) {
  require band < taken.size

  spec strip = strip_of(position, band, taken[band])

  require every k: layout.Place {
    has_bit(found, k)
      == (has_bit(strip.mask, k)
        and not grid.backlog.holds(layout.Cell { tile: strip.tile, place: k }))
  }

  claim grid.is_strip_rest(position, taken, band, found, 0, band * band_size)

  prove every other: Position {
    if other / band_size == band {
      has_bit(found, cell_of(position, other).place) == grid.has_result(position, taken, other)
    }
  } by {
    layout.strip_has_only(position, band, taken[band], position, other)
  }
}

// The next place that's visited is the first one in `found` from `done` on.
proof fn strip_goes_on<R: Plain>(
  grid: Grid<R>,
  position: Position,
  taken: [Lanes],
  band: Band,
  found: u64,
  done: Int,
  next: Int,
  place: layout.Place,
) {
  require band < taken.size

  spec strip = strip_of(position, band, taken[band])
  spec other = layout.partner_at(position, band, place)
  spec index = strip.tile * tile_size + place

  require grid.is_strip_rest(position, taken, band, found, done, next)
  require done <= place, has_bit(found, place), has_bit(strip.mask, place)
  require every k: layout.Place { not (done <= k < place and has_bit(found, k)) }

  claim other / band_size == band and other >= next and grid.has_result(position, taken, other)
  claim if index < grid.records.size {
    identical(grid.at(position, other), some(grid.records[index]))
  }

  claim every p: Position {
    if p / band_size == band and next <= p < other { not grid.has_result(position, taken, p) }
  }

  claim grid.is_strip_rest(position, taken, band, found, place + 1, other + 1)

  layout.place_has_partner(position, band, taken[band], place)
  prove every p: Position {
    spec its = cell_of(position, p).place
    if p / band_size == band {
      (its < place) == (p < other) and (its > place) == (p > other)
    }
  } by {
    layout.strip_is_in_order(position, p, other)
  }
}
