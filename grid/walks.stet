// Walks one position's results.

part of grid

// Visits each of a position's results, along its row and then down its column. `visit` gets the
// other position's occupant. `simd` keeps this from being inlined, where a search for the best
// result would get conditional moves that each wait for the last.
internal simd fn Grid.each_result<R: Plain, O: Plain, E>(
  self,
  position: Position,
  taken: [Lanes],
  has_gaps: Bool,
  occupants: [O],
  visit: fn(O, R) fails E,
) fails E {
  proved require @covers(position) and @bands <= taken.size
  proved require has_gaps or are_taken_before(taken, @bands - 1)
  proved require occupants_cover(occupants, taken)
  claim before visit_result<R, O>(other, occupant, record, _) {
    @is_next(position, taken, occupants, other, occupant, record)
  }

  claim if succeeds {
    @has_walked(position, taken, occupants, 0, @bands * band_size)
  }

  if has_gaps or not @backlog.is_empty() {
    @walk(position, taken, false, occupants, visit)
  } else {
    @walk(position, taken, true, occupants, visit)
  }
}

// With `is_full`, only the last band can have a lane that isn't taken, and no result is missing.
// It's a literal in each call, so the loops for a full triangle have no tests.
inline fn Grid.walk<R: Plain, O: Plain, E>(
  self,
  position: Position,
  taken: [Lanes],
  is_full: Bool,
  occupants: [O],
  visit: fn(O, R) fails E,
) fails E {
  proved require @covers(position) and @bands <= taken.size
  proved require not is_full or (are_taken_before(taken, @bands - 1) and @backlog.is_empty())
  proved require occupants_cover(occupants, taken)
  claim before visit_result<R, O>(other, occupant, record, _) {
    @is_next(position, taken, occupants, other, occupant, record)
  }

  claim if succeeds {
    @has_walked(position, taken, occupants, 0, @bands * band_size)
  }

  (own, lane) = (position / band_size, position % band_size)

  // Callers mostly walk the positions in order. So each walk also asks for an eighth of the next
  // band's records, which then arrive while this one computes.
  next_row = layout.tiles_for(own) + own + 1
  for band in 0..own {
    invariant @has_walked(position, taken, occupants, 0, band * band_size)

    tile = layout.tile_of(own, band)
    proof whole_strip_has_results(self, position, taken, band)
    @prefetch_row((tile + prefetch_distance) * tile_size + place_of(lane, 0))
    @records.prefetch(next_row * tile_size + (lane * own + band) * band_size)
    if is_full or @is_whole(taken[band], tile, layout.row_mask(lane)) {
      @visit_whole_strip(position, taken, band, tile, true, occupants, visit)
    } else {
      @visit_strip(position, taken, band, occupants, visit)
    }
  }

  @visit_strip(position, taken, own, occupants, visit)
  last = @bands - 1
  for band in own + 1..last {
    invariant @has_walked(position, taken, occupants, 0, band * band_size)

    tile = layout.tile_of(band, own)
    proof whole_strip_has_results(self, position, taken, band)
    ahead = layout.tile_below(tile, band, prefetch_distance)
    @prefetch_column(ahead * tile_size + place_of(0, lane))
    @records.prefetch((tile + 1) * tile_size + lane * band_size)
    if not is_full { @backlog.prefetch(ahead) }
    if is_full or @is_whole(taken[band], tile, layout.column_mask(lane)) {
      @visit_whole_strip(position, taken, band, tile, false, occupants, visit)
    } else {
      @visit_strip(position, taken, band, occupants, visit)
    }
  }

  if own < last { @visit_strip(position, taken, last, occupants, visit) }
}

// The strip is in a row of this tile, or else in a column.
inline fn Grid.visit_whole_strip<R: Plain, O: Plain, E>(
  self,
  position: Position,
  taken: [Lanes],
  band: Band,
  tile: Tile,
  is_row: Bool,
  occupants: [O],
  visit: fn(O, R) fails E,
) fails E {
  spec own = position / band_size
  proved require if is_row {
    band < own and tile == layout.tile_of(own, band)
  } else {
    band > own and tile == layout.tile_of(band, own)
  }

  proved require occupants_cover(occupants, taken) and @covers(position) and band < @bands
  proved require @has_all_results(position, taken, band)
  claim before visit_result<R, O>(other, occupant, record, _) {
    other / band_size == band and @is_next(position, taken, occupants, other, occupant, record)
  }

  claim if succeeds {
    @has_walked(position, taken, occupants, band * band_size, (band + 1) * band_size)
  }

  prove @has_result(position, taken, layout.position_at(band, 7))
  lane = position % band_size
  (others, records) = (occupants.chunk(band, band_size), @tile(tile))
  for k in 0..band_size {
    place = if is_row { place_of(lane, k) } else { place_of(k, lane) }
    proof result_is_in_cell(self, position, layout.position_at(band, k), tile, place)
    visit_result(layout.position_at(band, k), others[k], records[place], visit)
  }
}

inline fn Grid.visit_strip<R: Plain, O: Plain, E>(
  self,
  position: Position,
  taken: [Lanes],
  band: Band,
  occupants: [O],
  visit: fn(O, R) fails E,
) fails E {
  proved require band < taken.size and band < @bands and @covers(position)
  proved require occupants_cover(occupants, taken)
  claim before visit_result<R, O>(other, occupant, record, _) {
    other / band_size == band and @is_next(position, taken, occupants, other, occupant, record)
  }

  claim if succeeds {
    @has_walked(position, taken, occupants, band * band_size, (band + 1) * band_size)
  }

  (tile, found) = @find_results(position, taken, band)
  records = @tile(tile)
  spec var done = 0, next = band * band_size
  var rest = found
  while rest != 0 {
    decreases rest
    invariant is_rest_from(found, done, rest) and band * band_size <= next <= (band + 1) * band_size

    // A strip's places are in the order of the other positions, so `next` keeps step with `done`.
    invariant @is_strip_rest(position, taken, band, found, done, next)
    invariant @has_walked(position, taken, occupants, band * band_size, next)

    place = take_lowest(edit rest)
    other = layout.partner_at(position, band, place)
    proof strip_goes_on(self, position, taken, band, found, done, next, place)
    visit_result(other, occupants[other], records[place], visit)
    spec done = place + 1
    spec next = other + 1
  }
}

// A strip's tile, and the places in it that have a result.
inline fn Grid.find_results(self, position: Position, taken: [Lanes], band: Band) -> (Tile, u64) {
  proved require band < taken.size and band < @bands and @covers(position)
  spec whole = strip_of(position, band, taken[band])
  claim never panics
  claim result.0 == whole.tile and @has_tile(result.0)
  claim @is_strip_rest(position, taken, band, result.1, 0, band * band_size)
  claim every k: layout.Place {
    if has_bit(result.1, k) {
      has_bit(whole.mask, k) and is_among(taken, layout.partner_at(position, band, k))
    }
  } by {
    if has_bit(whole.mask, k) { layout.place_has_partner(position, band, taken[band], k) }
  }

  strip = strip_of(position, band, taken[band])
  found = strip.mask & ~@backlog.mask(strip.tile)
  proof strip_has_results(self, position, taken, band, found)
  (strip.tile, found)
}

// Every call of `visit` has to go through here, or the claims won't see it.
pub inline fn visit_result<R: Plain, O: Plain, E>(
  _other: Position,
  occupant: O,
  record: R,
  visit: fn(O, R) fails E,
) fails E {
  visit(occupant, record)
}

// Whether a strip has a result in each of its eight cells.
inline fn Grid.is_whole(self, lanes: Lanes, tile: Tile, places: u64) -> Bool {
  lanes == all_lanes and (@backlog.mask(tile) & places) == 0
}
