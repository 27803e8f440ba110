// Visits and lists the pairs that have no result.

part of grid

// The lanes of a band whose positions have no result with this one.
internal inline fn Grid.missing_lanes(self, position: Position, band: Band) -> Lanes {
  proved require @covers(position) and band < @bands
  claim every other: Position {
    if other / band_size == band {
      has_bit(result, other % band_size) == (other != position and @lacks(position, other))
    }
  }

  @backlog.lanes_with(position, band)
}

// Visits the occupants of each pair that has no result, in the order that they're stored.
internal fn Grid.each_missing<R: Plain, O: Plain, E>(self, occupants: [O], visit: fn(O, O) fails E)
    fails E {
  proved require @has_occupants_for_marks(occupants)
  claim before visit_pair<O>(pair, low, high, _) {
    are_occupants(occupants, pair, low, high)
      and @lacks(pair.0, pair.1)
      and every visit_pair<O>(earlier, first, second, _) returned _ {
        earlier != pair and are_occupants(occupants, earlier, first, second)
      }
  }

  claim if succeeds { @has_visited(occupants, rank_at(layout.max_bands, 0)) }

  proof backlog.marks_are_inside(@backlog)
  for row in 0..@backlog.bands() {
    invariant @has_visited(occupants, rank_at(row, 0))

    if @backlog.is_done(row) { continue }
    for column in 0..row + 1 {
      invariant @has_visited(occupants, rank_at(row, column))

      missing = @backlog.mask_at(row, column)
      proof tile_has_occupants(self, occupants, row, column, missing)
      if missing != 0 { visit_tile(row, column, missing, occupants, visit) }
    }
  }
}

inline fn visit_tile<O: Plain, E>(
  row: Band,
  column: Band,
  missing: u64,
  occupants: [O],
  visit: fn(O, O) fails E,
) fails E {
  proved require layout.has_only_pairs(row, column, missing)
  proved require has_occupants_for_tile(occupants, row, column, missing)
  claim before visit_pair<O>(pair, low, high, _) {
    are_occupants(occupants, pair, low, high)
      and is_in_tile(row, column, pair.0, pair.1)
      and has_bit(missing, place_of_pair(pair.0, pair.1))
      and every visit_pair<O>(earlier, first, second, _) returned _ {
        earlier != pair and are_occupants(occupants, earlier, first, second)
      }
  }

  claim if succeeds { has_visited_tile(row, column, missing, occupants, tile_size) }

  if missing == u64.max_value() {
    (lows, highs) = (occupants.chunk(column, band_size), occupants.chunk(row, band_size))
    for place in 0..tile_size {
      invariant has_visited_tile(row, column, missing, occupants, place)

      (low, high) = (lows[layout.column_lane(place)], highs[layout.row_lane(place)])
      visit_pair(pair_at(row, column, place), low, high, visit)
    }
  } else {
    spec var done = 0
    var rest = missing
    while rest != 0 {
      decreases rest
      invariant is_rest_from(missing, done, rest)
      invariant has_visited_tile(row, column, missing, occupants, done)

      place = take_lowest(edit rest)
      pair = pair_at(row, column, place)
      visit_pair(pair, occupants[pair.0], occupants[pair.1], visit)
      spec done = place + 1
    }
  }
}

// Every call of `visit` has to go through here, or the claims won't see it.
pub inline fn visit_pair<O: Plain, E>(
  _pair: (Position, Position),
  low: O,
  high: O,
  visit: fn(O, O) fails E,
) fails E {
  visit(low, high)
}

// Lists the first `count` pairs that each_missing would visit. `listed` gets their positions.
internal fn Grid.missing<R: Plain, O: Plain>(
  self,
  occupants: [O],
  count: Size,
  edit listed: ProofOnly<List<(Position, Position)>>,
) -> List<(O, O)> {
  proved require count <= @missing_count() and listed.size == 0
  proved require @has_occupants_for_marks(occupants)
  claim never panics
  claim result.size == count and @is_list(occupants, listed, result)
  claim if count == @missing_count() { @is_list_complete(listed, rank_at(layout.max_bands, 0)) }

  var pairs = List<(O, O)>()
  if count == 0 { return pairs }

  // Whole tiles are listed, and the extra pairs are dropped at the end.
  pairs.reserve_exact(min(count + tile_size, @missing_count()))
  proof backlog.marks_are_inside(@backlog)
  for row in 0..@backlog.bands() {
    invariant pairs.size == @backlog.count_before(row, 0) and pairs.size <= count

    // The list has just the missing pairs of the earlier rows.
    invariant @has_listed(occupants, listed, pairs, rank_at(row, 0))

    proof backlog.count_past_row(@backlog, row)
    if @backlog.is_done(row) { continue }
    for column in 0..row + 1 {
      invariant pairs.size == @backlog.count_before(row, column) and pairs.size <= count

      // It also has those of this row's earlier tiles.
      invariant @has_listed(occupants, listed, pairs, rank_at(row, column))

      proof backlog.count_past_tile(@backlog, row, column)
      missing = @backlog.mask_at(row, column)
      if missing == 0 { continue }

      // A caller who lists pairs is about to store their results.
      @prefetch_tile(layout.tile_of(row, column))
      @list_tile(row, column, missing, occupants, edit listed, edit pairs)

      // Stopping only past `count` shows that this isn't meant to be the whole list.
      if pairs.size > count {
        pairs.truncate(count)
        listed = proof_only(listed[..count])
        return pairs
      }
    }
  }

  pairs
}

inline fn Grid.list_tile<R: Plain, O: Plain>(
  self,
  row: Band,
  column: Band,
  missing: u64,
  occupants: [O],
  edit listed: ProofOnly<List<(Position, Position)>>,
  edit pairs: List<(O, O)>,
) {
  proved require column <= row and @backlog.is_mask_at(row, column, missing)
  proved require @has_listed(occupants, listed, pairs, rank_at(row, column))
  proved require @has_occupants_for_marks(occupants)
  claim never panics
  claim @has_listed(occupants, listed, pairs, rank_at(row, column + 1))
  claim pairs.size == old pairs.size + missing.count_ones()

  proof tile_has_occupants(self, occupants, row, column, missing)
  if missing == u64.max_value() {
    (lows, highs) = (occupants.chunk(column, band_size), occupants.chunk(row, band_size))
    for place in 0..tile_size {
      invariant pairs.size == old pairs.size + place
      invariant @has_listed(occupants, listed, pairs, rank_at(row, column) + place)

      proof listing_goes_on(self, occupants, listed, pairs, row, column, missing, place, place)
      pairs.push((lows[layout.column_lane(place)], highs[layout.row_lane(place)]))
      listed = proof_only(listed + [pair_at(row, column, place)])
    }
  } else {
    spec var done = 0
    var rest = missing
    while rest != 0 {
      decreases rest
      invariant is_rest_from(missing, done, rest)
      invariant pairs.size + rest.count_ones() == old pairs.size + missing.count_ones()
      invariant @has_listed(occupants, listed, pairs, rank_at(row, column) + done)

      place = take_lowest(edit rest)
      proof listing_goes_on(self, occupants, listed, pairs, row, column, missing, done, place)
      (low, high) = pair_at(row, column, place)
      pairs.push((occupants[low], occupants[high]))
      listed = proof_only(listed + [(low, high)])
      spec done = place + 1
    }
  }
}
