// Computes the results that are missing.

part of grid

// Stores a result for each pair that each_missing would visit.
internal fn Grid.fill_missing<R: Plain, O: Plain, E>(
  edit self,
  occupants: [O],
  compute: fn(O, O) -> R fails E,
) fails E {
  proved require @has_occupants_for_marks(occupants)
  claim @bands == old @bands and has_filled(old self, self, occupants)
  claim every a: Position, b: Position {
    if succeeds and a != b and @covers(a) and @covers(b) { @at(a, b) is not none }
  } by {
    none_means_marked(self, a, b)
  }

  claim before call_compute<R, O>(pair, low, high, _) {
    are_occupants(occupants, pair, low, high) and (old self).lacks(pair.0, pair.1)
  }

  for row in 0..@bands {
    invariant has_filled(old self, self, occupants) and @is_filled_before(row, 0)

    if @backlog.is_done(row) { continue }
    for column in 0..row + 1 {
      invariant has_filled(old self, self, occupants) and @is_filled_before(row, column)

      missing = @backlog.mask_at(row, column)
      if missing != 0 { @fill_tile(row, column, missing, occupants, compute) }
    }
  }
}

inline fn Grid.fill_tile<R: Plain, O: Plain, E>(
  edit self,
  row: Band,
  column: Band,
  missing: u64,
  occupants: [O],
  compute: fn(O, O) -> R fails E,
) fails E {
  proved require column <= row < @bands and @backlog.is_mask_at(row, column, missing)
  proved require @has_occupants_for_marks(occupants)
  claim @bands == old @bands and has_filled(old self, self, occupants)
  claim before call_compute<R, O>(pair, low, high, _) {
    are_occupants(occupants, pair, low, high) and (old self).lacks(pair.0, pair.1)
  }

  claim every low: Position, high: Position {
    if succeeds and is_in_tile(row, column, low, high) { not @lacks(low, high) }
  }

  tile = layout.tile_of(row, column)
  @prefetch_tile(tile + prefetch_distance)

  // The tile leaves the backlog in one step, so a failure has to say how far it got.
  var reached: layout.Place = 0
  proof tile_has_occupants(self, occupants, row, column, missing)
  compute_tile(edit @tile(tile), row, column, missing, occupants, edit reached, compute) catch e {
    @backlog.remove(row, tile, bit(reached) - 1)
    proof tile_is_filled(old self, self, row, column, missing, reached)
    fail e
  }

  @backlog.remove(row, tile, missing)
  proof tile_is_filled(old self, self, row, column, missing, tile_size)
}

// Computes the records at some places of a tile. If that fails, `reached` says where.
inline fn compute_tile<R: Plain, O: Plain, E>(
  edit records: [R],
  row: Band,
  column: Band,
  missing: u64,
  occupants: [O],
  edit reached: layout.Place,
  compute: fn(O, O) -> R fails E,
) fails E {
  proved require records.size == tile_size and layout.has_only_pairs(row, column, missing)
  proved require has_occupants_for_tile(occupants, row, column, missing)
  claim before call_compute<R, O>(pair, low, high, _) {
    are_occupants(occupants, pair, low, high)
      and is_in_tile(row, column, pair.0, pair.1)
      and has_bit(missing, place_of_pair(pair.0, pair.1))
  }

  claim has_computed(
    old records,
    records,
    row,
    column,
    missing,
    occupants,
    if fails { reached } else { tile_size },
  )

  if missing == u64.max_value() {
    (lows, highs) = (occupants.chunk(column, band_size), occupants.chunk(row, band_size))
    for place in 0..tile_size {
      invariant has_computed(old records, records, row, column, missing, occupants, place)

      reached = place
      (low, high) = (lows[layout.column_lane(place)], highs[layout.row_lane(place)])
      records[place] = call_compute(pair_at(row, column, place), low, high, compute)
    }
  } else {
    spec var done = 0
    var rest = missing
    while rest != 0 {
      decreases rest
      invariant is_rest_from(missing, done, rest)
      invariant has_computed(old records, records, row, column, missing, occupants, done)

      place = take_lowest(edit rest)
      reached = place
      pair = pair_at(row, column, place)
      records[place] = call_compute(pair, occupants[pair.0], occupants[pair.1], compute)
      spec done = place + 1
    }
  }
}

// Every call of `compute` has to go through here, or the claims won't see it.
pub inline fn call_compute<R: Plain, O: Plain, E>(
  _pair: (Position, Position),
  low: O,
  high: O,
  compute: fn(O, O) -> R fails E,
) -> R fails E {
  compute(low, high)
}
