// Gives out whole tiles for a save, and takes them back for a load.

part of grid

// A pair's result. It's none unless both positions are taken, and the lower one is first.
pub spec fn Grid.result_among(self, taken: [Lanes], pair: (Position, Position)) -> R? {
  (low, high) = pair
  if low < high and is_among(taken, low) and is_among(taken, high) { @at(low, high) } else { none }
}

// Whether a tile's results are just those of `records` whose places are in `results`.
pub spec fn Grid.is_tile(
  self,
  taken: [Lanes],
  row: Band,
  column: Band,
  results: u64,
  records: [R],
) -> Bool {
  records.size == tile_size and every place: layout.Place {
    identical(
      @result_among(taken, pair_at(row, column, place)),
      if has_bit(results, place) { some(records[place]) } else { none },
    )
  }
}

// The places of a tile that have a result.
internal fn Grid.results_at(self, row: Band, column: Band, taken: [Lanes]) -> u64 {
  proved require column <= row < @bands <= taken.size
  claim @is_tile(taken, row, column, result, @records_at(row, column))

  results = layout.pairs_among(taken, row, column) & ~@backlog.mask_at(row, column)
  proof tile_has_cells(self, row, column)
  results
}

// All of a tile's cells, including those with leftovers.
internal fn Grid.records_at(self, row: Band, column: Band) -> [R] {
  proved require column <= row < @bands

  proof tile_has_cells(self, row, column)
  @tile(layout.tile_of(row, column))
}

// Sets up a tile that hasn't been used yet. `results` has the places whose records are results.
internal fn Grid.put_tile(
  edit self,
  row: Band,
  column: Band,
  taken: [Lanes],
  results: u64,
  records: [R],
) {
  proved require column <= row < taken.size and records.size == tile_size
  proved require (results & ~layout.pairs_among(taken, row, column)) == 0
  proved require @has_no_marks_from(row, column)
  claim never panics
  claim @bands == max(old @bands, row + 1) and @has_no_marks_from(row, column + 1)
  claim if (old self).marks_only(taken) { @marks_only(taken) }
  claim @is_tile(taken, row, column, results, records)
  claim every low: Position, high: Position {
    if low < high and (old self).covers(high) and not is_in_tile(row, column, low, high) {
      identical(@at(low, high), (old self).at(low, high))
    }
  }

  @grow_to((row + 1) * band_size)
  spec grown = self
  proof tile_has_cells(self, row, column)
  tile = layout.tile_of(row, column)
  @tile(tile).copy_from(records)
  missing = layout.pairs_among(taken, row, column) & ~results
  @backlog.add(row, tile, missing)
  proof {
    tile_has_cells(self, row, column)
    tile_is_replaced(grown, self, row, column, missing)
  }
}
