// What the backlog's proofs need to know about its rows of masks.

part of backlog

// How many of the tiles from `first` to just before `end` have a mark.
spec fn open_among(masks: [u64], first: Int, end: Int) -> Int {
  decreases max(end - first, 0)

  if end <= first {
    0
  } else {
    open_among(masks, first, end - 1) + Int(is_open(masks, end - 1))
  }
}

spec fn is_open(masks: [u64], tile: Int) -> Bool { 0 <= tile < masks.size and masks[tile] != 0 }

proof fn open_bounds(masks: [u64], first: Int, end: Int) {
  require first <= end
  decreases end - first
  claim 0 <= open_among(masks, first, end) <= end - first
  claim (open_among(masks, first, end) == 0)
    == every tile in first..end { not is_open(masks, tile) }

  if first < end { open_bounds(masks, first, end - 1) }
}

proof fn open_differs_at(before: [u64], after: [u64], tile: Int, first: Int, end: Int) {
  require every other in first..end {
    other == tile or is_open(after, other) == is_open(before, other)
  }

  decreases max(end - first, 0)
  claim open_among(after, first, end) - open_among(before, first, end)
    == if first <= tile < end { Int(is_open(after, tile)) - Int(is_open(before, tile)) } else { 0 }

  if first < end { open_differs_at(before, after, tile, first, end - 1) }
}

// What becomes of the rows when one mask is replaced.
proof fn mask_is_replaced(masks: [u64], open_tiles: [Int], row: Band, tile: Tile, mask: u64) {
  require rows_are_right(masks, open_tiles), row < open_tiles.size, are_pairs(row, tile, mask)
  claim tile < masks.size
  claim rows_are_right(
    masks.with_item_at(tile, mask),
    open_tiles.with_item_at(row, open_tiles[row] + Int(mask != 0) - Int(masks[tile] != 0)),
  )

  after = masks.with_item_at(tile, mask)
  counts = open_tiles.with_item_at(row, open_tiles[row] + Int(mask != 0) - Int(masks[tile] != 0))
  prove every other in 0..open_tiles.size { is_row_right(after, other, counts[other]) } by {
    open_differs_at(masks, after, tile, tiles_for(other), tiles_for(other) + other + 1)
  }
}

// What the rows say about one tile.
proof fn tile_is_right(masks: [u64], open_tiles: [Int], row: Band, tile: Tile) {
  require rows_are_right(masks, open_tiles), row < open_tiles.size, are_pairs(row, tile, 0)
  claim tile < masks.size and are_pairs(row, tile, masks[tile])
  claim Int(masks[tile] != 0) <= open_tiles[row] <= row + 1
}

proof fn rows_are_added(masks: [u64], open_tiles: [Int], more: [u64], counts: [Int]) {
  require rows_are_right(masks, open_tiles)
  require open_tiles.size <= counts.size <= layout.max_bands, more.size == tiles_for(counts.size)
  require every tile, mask in more { mask == (masks.get(tile) else 0) }
  require every row, count in counts { count == (open_tiles.get(row) else 0) }
  claim rows_are_right(more, counts)

  prove every row in 0..counts.size { is_row_right(more, row, counts[row]) } by {
    (first, end) = (tiles_for(row), tiles_for(row) + row + 1)
    layout.rows_are_in_order(row, open_tiles.size)
    if row >= open_tiles.size { open_bounds(more, first, end) }
  }
}

proof fn rows_are_dropped(masks: [u64], open_tiles: [Int], fewer: [u64], counts: [Int]) {
  require rows_are_right(masks, open_tiles)
  require counts.size <= open_tiles.size, fewer.size == tiles_for(counts.size)
  require fewer.size <= masks.size,
    fewer == masks[..fewer.size],
    counts == open_tiles[..counts.size]
  claim rows_are_right(fewer, counts)

  prove every row in 0..counts.size { is_row_right(fewer, row, counts[row]) }
}

// The rows from `bands` to just before `end` have no marks, so dropping them loses none.
proof fn last_masks_are_zero(backlog: Backlog, bands: BandCount, end: BandCount) {
  require bands <= end <= backlog.bands(), backlog.fits_in(bands)
  decreases end
  claim every tile in tiles_for(bands)..tiles_for(end) { backlog.masks[tile] == 0 }

  if bands < end {
    row = end - 1
    last_masks_are_zero(backlog, bands, row)
    prove every tile in tiles_for(row)..tiles_for(end) { backlog.masks[tile] == 0 } by {
      mask_has_pairs(backlog, row, tile - tiles_for(row))
    }
  }
}

// The prover uses this wherever it meets has_pair, which is opaque.
pub proof fn order_is_ignored(backlog: Backlog, a: Position, b: Position) {
  about backlog.has_pair(a, b)
  claim backlog.has_pair(a, b) == backlog.has_pair(b, a)
}

proof fn mask_has_pairs(backlog: Backlog, row: Band, column: Band) {
  require column <= row < backlog.bands()

  spec tile = layout.tile_of(row, column)
  claim tile < backlog.masks.size and backlog.is_mask_at(row, column, backlog.masks[tile])
  claim backlog.size != 0 or backlog.masks[tile] == 0

  tile_is_right(backlog.masks, backlog.open_tiles, row, tile)
  mask = backlog.masks[tile]
  prove every place: Place {
    spec (low, high) = layout.pair_at(row, column, place)
    if has_bit(mask, place) {
      is_in_tile(row, column, low, high) and place_of_pair(low, high) == place
    }
  }

  prove every low: Position, high: Position {
    if is_in_tile(row, column, low, high) {
      backlog.has_pair(low, high) == has_bit(mask, place_of_pair(low, high))
        and layout.pair_at(row, column, place_of_pair(low, high)) == (low, high)
    }
  } by {
    if low <= high { layout.pair_has_place(row, column, low, high) }
  }
}

// The number of marks in the tiles before the one at this row and column.
pub spec fn Backlog.count_before(self, row: BandCount, column: Int) -> Int {
  opaque

  @masks[..min(max(tiles_for(row) + column, 0), @masks.size)].sum(mask => Int(mask.count_ones()))
}

pub proof fn marks_are_inside(backlog: Backlog) {
  claim every a: Position, b: Position {
    if backlog.has_pair(a, b) { max(a, b) / band_size < backlog.bands() }
  }
}

pub proof fn count_past_tile(backlog: Backlog, row: Band, column: Band) {
  require column <= row < backlog.bands()
  claim backlog.count_before(row, column + 1)
    == backlog.count_before(row, column) + backlog.mask_at(row, column).count_ones()
  claim backlog.count_before(row, column + 1) <= backlog.size

  mask_has_pairs(backlog, row, column)
}

pub proof fn count_past_row(backlog: Backlog, row: Band) {
  require row < backlog.bands()
  claim backlog.count_before(row + 1, 0) == backlog.count_before(row, row + 1)
  claim if backlog.is_done(row) {
    backlog.count_before(row + 1, 0) == backlog.count_before(row, 0)
  }

  (first, end) = (tiles_for(row), tiles_for(row) + row + 1)
  if backlog.is_done(row) {
    prove every tile in first..end { backlog.masks[tile] == 0 } by {
      tile_is_right(backlog.masks, backlog.open_tiles, row, tile)
    }
  }
}
