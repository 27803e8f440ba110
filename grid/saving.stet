// Gives out whole tiles for a save, and takes them back for a load.

part of grid

// The places of a tile that have a result.
internal fn Grid.results_at(self, row: Band, column: Band, taken: [Lanes]) -> u64 {
  proved require column <= row < @bands <= taken.size

  layout.pairs_among(taken, row, column) & ~@backlog.mask_at(row, column)
}

// All of a tile's cells, including those with leftovers.
internal fn Grid.records_at(self, row: Band, column: Band) -> [R] {
  proved require column <= row < @bands

  @tile(layout.tile_of(row, column))
}

// Sets up a tile that hasn't been used yet. `results` has the places whose records are results.
internal fn Grid.put_tile(
  edit self,
  row: Band,
  column: Band,
  taken: [Lanes],
  results: u64,
  records: [R],
) {
  proved require column <= row < taken.size and records.size == tile_size

  @grow_to((row + 1) * band_size)
  tile = layout.tile_of(row, column)
  @tile(tile).copy_from(records)
  @backlog.add(row, tile, layout.pairs_among(taken, row, column) & ~results)
}
