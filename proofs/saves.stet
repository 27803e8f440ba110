// Why a save encodes each result once and nothing else, and a load keeps the rules.

part of saves

// Whether a pair is at one of these places of a tile.
spec fn is_at(pair: (Position, Position), row: Band, column: Band, places: u64) -> Bool {
  place = place_of_pair(pair.0, pair.1)
  has_bit(places, place) and pair == pair_at(row, column, place)
}

// Whether call_encode has had these places of a tile below `end`, and no others.
spec fn has_encoded_tile<R: Plain>(row: Band, column: Band, places: u64, end: Int) -> Bool {
  every low: Position, high: Position {
    (call_encode<R>((low, high)) returned _)
      == (is_at((low, high), row, column, places) and place_of_pair(low, high) < end)
  }
}

// Whether call_encode has had the results below this rank, and no others.
pub spec fn has_encoded<R: Plain>(grid: Grid<R>, taken: [layout.Lanes], end: Int) -> Bool {
  every low: Position, high: Position {
    (call_encode<R>((low, high)) returned _)
      == (grid.result_among(taken, (low, high)) is not none and layout.rank_of(low, high) < end)
  }
}

// Says of pairs what's known of a tile's places.
proof fn mask_has_results<R: Plain>(
  grid: Grid<R>,
  taken: [layout.Lanes],
  row: Band,
  column: Band,
  results: u64,
  records: [R],
) {
  require column <= row, grid.is_tile(taken, row, column, results, records)
  claim every low: Position, high: Position {
    spec found = grid.result_among(taken, (low, high))
    if is_at((low, high), row, column, results) {
      layout.is_in_tile(row, column, low, high)
        and identical(found, some(records[place_of_pair(low, high)]))
    } else {
      not layout.is_in_tile(row, column, low, high) or found is none
    }
  } by {
    if low <= high { layout.pair_has_place(row, column, low, high) }
  }
}

// Whether a roster and a grid have got as far as this part.
spec fn can_await<R: Plain>(
  awaited: Part,
  roster: Roster,
  grid: Grid<R>,
  tile_use: TileUse,
) -> Bool {
  bands = layout.bands_for(roster.extent)
  match awaited {
    :signature
      | :version
      | :header(_)
      | :header_checksum(_, _)
      | :label(_)
      | :seats(_, _) => grid.bands == 0 and every a: Position, b: Position { not grid.lacks(a, b) }
    :mask(row, column) =>
      column <= row < bands and grid.bands <= row + 1 and grid.has_no_marks_from(row, column)
    :records(row, column, results) => column <= row < bands
      and grid.bands <= row + 1
      and grid.has_no_marks_from(row, column)
      and (results & ~layout.pairs_among(roster.taken, row, column)) == 0
    :checksum | :end => tile_use is not :keep or grid.bands == bands
    :refused(_) => true
  }
}
