// Keeps track of the pairs that lack a result. It marks those and not the others, so a tile that
// needs no work has a mask of 0, whichever of its positions are in use.

part proofs/backlog

import ./layout {
  Band, BandCount, Cell, Lanes, Place, Position, Tile, are_pairs, band_size, bit, cell_of, is_among,
  is_before, is_in_strip, is_in_tile, lane_bit, place_of_pair, strip_of, tile_size, tiles_for,
}

// How many rows ahead a pass down a column asks for its masks.
pub const prefetch_distance = 32

pub type Backlog {
  // By tile.
  masks: List<u64> = [],
  // By band, how many tiles of its row have a mask that isn't 0.
  open_tiles: List<Int> = [],
  // The number of pairs.
  pub readonly size: Int = 0,
}
  claim @size == @masks.sum(mask => Int(mask.count_ones()))
  claim @open_tiles.size <= layout.max_bands and @masks.size == tiles_for(@open_tiles.size)
  claim rows_are_right(@masks, @open_tiles)

spec fn rows_are_right(masks: [u64], open_tiles: [Int]) -> Bool {
  opaque

  open_tiles.size <= layout.max_bands
    and masks.size == tiles_for(open_tiles.size)
    and every row, open in open_tiles { is_row_right(masks, row, open) }
}

// A row's count of open tiles matches its masks, and its last tile has marks only for real pairs.
spec fn is_row_right(masks: [u64], row: Band, open: Int) -> Bool {
  last = tiles_for(row) + row
  open == open_among(masks, tiles_for(row), last + 1)
    and are_pairs(row, last, masks.get(last) else 0)
}

// The number of rows.
pub fn Backlog.bands(self) -> BandCount { @open_tiles.size }

pub spec fn Backlog.holds(self, cell: Cell) -> Bool {
  cell.tile < @masks.size and has_bit(@masks[cell.tile], cell.place)
}

pub spec fn Backlog.has_pair(self, a: Position, b: Position) -> Bool {
  opaque

  @holds(cell_of(a, b))
}

pub fn Backlog.new(room_for: BandCount) -> Backlog {
  claim result.bands() == 0
  claim every cell: Cell { not result.holds(cell) }

  var backlog = Backlog {}
  backlog.masks.reserve_exact(tiles_for(room_for))
  backlog
}

pub fn Backlog.grow_to(edit self, bands: BandCount) {
  claim @bands() == max((old self).bands(), bands)
  claim every cell: Cell { @holds(cell) == (old self).holds(cell) }

  @masks.grow_to(tiles_for(bands), 0)
  @open_tiles.grow_to(bands, 0)
  proof rows_are_added(old @masks, old @open_tiles, @masks, @open_tiles)
}

// Drops the last rows, which have to be done.
internal fn Backlog.shrink_to(edit self, bands: BandCount) {
  proved require bands <= @bands() and @fits_in(bands)
  claim @bands() == bands
  claim every cell: Cell { @holds(cell) == (old self).holds(cell) }

  proof last_masks_are_zero(self, bands, @bands())
  @masks.truncate(tiles_for(bands))
  @open_tiles.truncate(bands)
  proof rows_are_dropped(old @masks, old @open_tiles, @masks, @open_tiles)
}

// Whether every marked pair is in the first rows.
pub spec fn Backlog.fits_in(self, bands: BandCount) -> Bool {
  every a: Position, b: Position {
    if @has_pair(a, b) { max(a, b) / band_size < bands }
  }
}

pub fn Backlog.is_empty(self) -> Bool {
  claim if result {
    every a: Position, b: Position { not @has_pair(a, b) }
  }

  prove if @size == 0 {
    every cell: Cell { not @holds(cell) }
  }

  @size == 0
}

// A mask is usually a cache miss, so an empty backlog reads none.
pub inline fn Backlog.mask(self, tile: Tile) -> u64 {
  claim every place: Place { has_bit(result, place) == @holds(Cell { tile, place }) }

  if @size == 0 { 0 } else { @masks[tile] }
}

// Whether the cell with this index is marked.
pub fn Backlog.has(self, index: Size) -> Bool {
  claim every cell: Cell {
    if cell.index() == index { result == @holds(cell) }
  }

  @size != 0 and (@masks[index / tile_size] & bit(index % tile_size)) != 0
}

// The lanes of a band whose pairs with this position are marked.
pub inline fn Backlog.lanes_with(self, position: Position, band: Band) -> Lanes {
  claim every other: Position {
    if other / band_size == band {
      ((result & lane_bit(other)) != 0) == (other != position and @has_pair(position, other))
    }
  } by {
    layout.strip_has_only(position, band, layout.all_lanes, position, other)
  }

  strip = strip_of(position, band, layout.all_lanes)
  marks = strip.mask & @mask(strip.tile)
  if marks == 0 { 0 } else { layout.lanes_in(position, band, marks) }
}

// The mask of the tile at this row and column.
internal inline fn Backlog.mask_at(self, row: Band, column: Band) -> u64 {
  proved require column <= row < @bands()
  claim @is_mask_at(row, column, result)

  proof mask_has_pairs(self, row, column)
  @mask(layout.tile_of(row, column))
}

// Whether a mask has the places of the marked pairs in this tile, and no other places.
pub spec fn Backlog.is_mask_at(self, row: Band, column: Band, mask: u64) -> Bool {
  layout.has_only_pairs(row, column, mask)
    and (every place: Place {
      has_bit(mask, place) == @holds(Cell { tile: layout.tile_of(row, column), place })
    })
    and every low: Position, high: Position {
      if is_in_tile(row, column, low, high) {
        @has_pair(low, high) == has_bit(mask, place_of_pair(low, high))
          and layout.pair_at(row, column, place_of_pair(low, high)) == (low, high)
      }
    }
}

internal fn Backlog.is_done(self, row: Band) -> Bool {
  proved require row < @bands()
  claim every low: Position, high: Position {
    if result and low <= high and high / band_size == row { not @has_pair(low, high) }
  } by {
    if low <= high and high / band_size == row {
      tile_is_right(@masks, @open_tiles, row, cell_of(low, high).tile)
    }
  }

  @open_tiles[row] == 0
}

pub inline fn Backlog.prefetch(self, tile: Tile) {
  if @size != 0 { @masks.prefetch(tile) }
}

// Marks some places of a tile in this row.
internal inline fn Backlog.add(edit self, row: Band, tile: Tile, places: u64) {
  proved require row < @bands() and are_pairs(row, tile, places)
  claim @bands() == (old self).bands()
  claim every cell: Cell {
    @holds(cell) == ((old self).holds(cell) or (cell.tile == tile and has_bit(places, cell.place)))
  }

  proof tile_is_right(@masks, @open_tiles, row, tile)
  before = @masks[tile]
  proof mask_is_replaced(@masks, @open_tiles, row, tile, before | places)
  @masks[tile] = before | places
  @size += Int((before | places).count_ones()) - Int(before.count_ones())
  @open_tiles[row] += Int((before == 0) & (places != 0))
}

// Marks a position's pair with each other position that's taken.
internal fn Backlog.add_position(edit self, position: Position, taken: [Lanes]) {
  proved require position / band_size < taken.size <= @bands()
  claim @bands() == (old self).bands()
  claim has_added(old self, self, position, taken, taken.size)

  // The row's masks are side by side, and only the column's need prefetching.
  own = position / band_size
  for band in 0..own {
    invariant has_added(old self, self, position, taken, band)

    @add_strip(position, band, taken[band])
  }

  for band in own..taken.size {
    invariant has_added(old self, self, position, taken, band)

    @masks.prefetch(layout.tile_below(layout.tile_of(band, own), band, prefetch_distance))
    @add_strip(position, band, taken[band])
  }
}

// Whether the only change is that a position's pairs with the taken ones below a band are marked.
pub spec fn has_added(
  before: Backlog,
  after: Backlog,
  position: Position,
  taken: [Lanes],
  band: Int,
) -> Bool {
  every a: Position, b: Position {
    after.has_pair(a, b)
      == (before.has_pair(a, b)
        or (is_before(position, band, a, b) and is_among(taken, if a == position { b } else { a })))
  }
}

internal inline fn Backlog.add_strip(edit self, position: Position, band: Band, lanes: Lanes) {
  proved require position / band_size < @bands() and band < @bands()
  claim @bands() == (old self).bands()
  claim every a: Position, b: Position {
    @has_pair(a, b)
      == ((old self).has_pair(a, b)
        or (is_in_strip(position, band, a, b)
          and (lanes & lane_bit(if a == position { b } else { a })) != 0))
  } by {
    layout.strip_has_only(position, band, lanes, a, b)
  }

  strip = strip_of(position, band, lanes)
  @add(strip.row, strip.tile, strip.mask)
}

// Unmarks all of a position's pairs in the first bands.
internal fn Backlog.remove_position(edit self, position: Position, bands: BandCount) {
  proved require position / band_size < bands <= @bands()
  claim @bands() == (old self).bands()
  claim every a: Position, b: Position {
    @has_pair(a, b) == ((old self).has_pair(a, b) and not is_before(position, bands, a, b))
  }

  if @is_empty() { return }
  for band in 0..bands { @remove_strip(position, band, layout.all_lanes) }
}

internal inline fn Backlog.remove_strip(edit self, position: Position, band: Band, lanes: Lanes) {
  proved require position / band_size < @bands() and band < @bands()
  claim @bands() == (old self).bands()
  claim every a: Position, b: Position {
    @has_pair(a, b)
      == ((old self).has_pair(a, b)
        and not (is_in_strip(position, band, a, b)
          and (lanes & lane_bit(if a == position { b } else { a })) != 0))
  } by {
    layout.strip_has_only(position, band, lanes, a, b)
  }

  strip = strip_of(position, band, lanes)
  @remove(strip.row, strip.tile, strip.mask)
}

internal inline fn Backlog.remove(edit self, row: Band, tile: Tile, places: u64) {
  proved require row < @bands() and are_pairs(row, tile, 0)
  claim @bands() == (old self).bands()
  claim every cell: Cell {
    @holds(cell)
      == ((old self).holds(cell) and not (cell.tile == tile and has_bit(places, cell.place)))
  }

  proof tile_is_right(@masks, @open_tiles, row, tile)
  before = @masks[tile]
  after = before & ~places
  proof mask_is_replaced(@masks, @open_tiles, row, tile, after)
  @masks[tile] = after
  @size -= Int(before.count_ones()) - Int(after.count_ones())
  @open_tiles[row] -= Int((before != 0) & (after == 0))
}

// Does what `remove` does for one place, in fewer steps.
internal inline fn Backlog.remove_cell(edit self, row: Band, tile: Tile, place: Place) {
  proved require row < @bands() and are_pairs(row, tile, 0)
  claim @bands() == (old self).bands()
  claim every cell: Cell {
    @holds(cell) == ((old self).holds(cell) and not (cell.tile == tile and cell.place == place))
  }

  proof tile_is_right(@masks, @open_tiles, row, tile)
  (before, mark) = (@masks[tile], bit(place))
  if (before & mark) == 0 { return }
  prove Int((before ^ mark).count_ones()) == Int(before.count_ones()) - 1
  proof mask_is_replaced(@masks, @open_tiles, row, tile, before ^ mark)
  @masks[tile] = before ^ mark
  @size -= 1
  if before == mark { @open_tiles[row] -= 1 }
  prove @open_tiles
    == (old @open_tiles).with_item_at(row, (old @open_tiles)[row] - Int(before == mark))
}
