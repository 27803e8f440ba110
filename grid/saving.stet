// Gives out whole tiles, for a save.

part of grid

// The places of a tile that have a result.
internal fn Grid.results_at(self, row: Band, column: Band, taken: [Lanes]) -> u64 {
  proved require column <= row < @bands <= taken.size

  layout.pairs_among(taken, row, column) & ~@backlog.mask_at(row, column)
}

// All of a tile's cells, including those with leftovers.
internal fn Grid.records_at(self, row: Band, column: Band) -> [R] {
  proved require column <= row < @bands

  @tile(layout.tile_of(row, column))
}
