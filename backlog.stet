// Keeps track of the pairs that lack a result. It marks those and not the others, so a tile that
// needs no work has a mask of 0, whichever of its positions are in use.

import hint
import ./layout {
  Address, Band, BandCount, Lanes, Position, band_size, bit, strip_of, tile_size, tiles_for,
}

pub type Backlog {
  // By tile.
  masks: List<u64> = [],
  // By band, how many tiles of its row have a mask that isn't 0.
  open_tiles: List<Int> = [],
  // The number of pairs.
  pub readonly size: Int = 0,
}
  tested claim @size == @masks.sum(mask => Int(mask.count_ones()))

pub spec fn Backlog.holds(self, cell: layout.Cell) -> Bool {
  cell.tile < @masks.size and has_bit(@masks[cell.tile], cell.place)
}

pub fn Backlog.new(room_for: BandCount) -> Backlog {
  var backlog = Backlog {}
  backlog.masks.reserve_exact(tiles_for(room_for))
  backlog
}

pub fn Backlog.grow_to(edit self, bands: BandCount) {
  @masks.grow_to(tiles_for(bands), 0)
  @open_tiles.grow_to(bands, 0)
}

// Whether any of these places is marked. A mask is usually a cache miss, so an empty backlog reads
// none.
pub inline fn Backlog.has_any(self, tile: Size, places: u64) -> Bool {
  @size != 0 and (@masks[tile] & places) != 0
}

// Whether the cell with this index is marked.
pub fn Backlog.has(self, index: Size) -> Bool {
  @has_any(index / tile_size, bit(index % tile_size))
}

pub fn Backlog.is_done(self, row: Band) -> Bool { @open_tiles[row] == 0 }

// The mask of a tile in this row.
pub inline fn Backlog.mask(self, row: Band, tile: Size) -> u64 {
  if @is_done(row) { 0 } else { @masks[tile] }
}

pub inline fn Backlog.prefetch(self, tile: Size) {
  if @size != 0 { @masks.prefetch(tile) }
}

// Marks some places of a tile in this row.
pub inline fn Backlog.add(edit self, row: Band, tile: Size, places: u64) {
  before = @masks[tile]
  @masks[tile] = before | places
  @size += Int((places & ~before).count_ones())
  @open_tiles[row] += Int((before == 0) & (places != 0))
}

// Marks a position's pair with each other position that's taken.
pub fn Backlog.add_position(edit self, position: Position, taken: [Lanes]) {
  hint.no_inline()
  own = position / band_size
  for band in 0..own {
    strip = strip_of(position, band, taken[band])
    @add(strip.row, strip.tile, strip.mask)
  }

  for band in own..taken.size {
    strip = strip_of(position, band, taken[band])
    @masks.prefetch(layout.tile_below(strip.tile, band, 32))
    @add(strip.row, strip.tile, strip.mask)
  }
}

pub inline fn Backlog.remove(edit self, row: Band, tile: Size, places: u64) {
  before = @masks[tile]
  after = before & ~places
  @masks[tile] = after
  @size -= Int((before & places).count_ones())
  @open_tiles[row] -= Int((before != 0) & (after == 0))
}

// Does what `remove` does for one pair, in fewer steps.
pub inline fn Backlog.remove_pair(edit self, a: Address, b: Address) {
  index = layout.index_of(a, b)
  (tile, place) = (index / tile_size, bit(index % tile_size))
  before = @masks[tile]
  if (before & place) == 0 { return }
  @masks[tile] = before ^ place
  @size -= 1
  if before == place { @open_tiles[layout.band_of(a, b)] -= 1 }
}

// Visits the row, the column and the mask of each tile that has a mark, in the order that they're
// stored.
pub inline fn Backlog.each_tile<E>(self, visit: fn(Band, Band, u64) fails E) fails E {
  for row, open in @open_tiles {
    if open == 0 { continue }
    for column, mask in @masks[tiles_for(row)..=tiles_for(row) + row] {
      if mask != 0 { visit(row, column, mask) }
    }
  }
}
