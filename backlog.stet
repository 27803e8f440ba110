// Keeps track of the pairs that lack a result. It marks those and not the others, so a tile that
// needs no work has a mask of 0, whichever of its positions are in use.

import ./layout {
  Address, Band, BandCount, Cell, Lanes, Position, band_size, bit, cell_of, is_among, is_before,
  is_in_strip, lane_bit, strip_of, tile_size, tiles_for,
}

// How many rows ahead a pass down a column asks for its masks.
pub const prefetch_distance = 32

pub type Backlog {
  // By tile.
  masks: List<u64> = [],
  // By band, how many tiles of its row have a mask that isn't 0.
  open_tiles: List<Int> = [],
  // The number of pairs.
  pub readonly size: Int = 0,
}
  claim @size == @masks.sum(mask => Int(mask.count_ones()))

pub spec fn Backlog.holds(self, cell: Cell) -> Bool {
  cell.tile < @masks.size and has_bit(@masks[cell.tile], cell.place)
}

pub fn Backlog.new(room_for: BandCount) -> Backlog {
  var backlog = Backlog {}
  backlog.masks.reserve_exact(tiles_for(room_for))
  backlog
}

pub fn Backlog.grow_to(edit self, bands: BandCount) {
  claim every cell: Cell { @holds(cell) == (old self).holds(cell) }

  @masks.grow_to(tiles_for(bands), 0)
  @open_tiles.grow_to(bands, 0)
}

// A mask is usually a cache miss, so an empty backlog reads none.
pub inline fn Backlog.mask(self, tile: Size) -> u64 {
  claim every place: layout.Place { has_bit(result, place) == @holds(Cell { tile, place }) }

  if @size == 0 { 0 } else { @masks[tile] }
}

// Whether the cell with this index is marked.
pub fn Backlog.has(self, index: Size) -> Bool {
  claim result == @holds(Cell { tile: index / tile_size, place: index % tile_size })

  @size != 0 and (@masks[index / tile_size] & bit(index % tile_size)) != 0
}

// The lanes of a band whose pairs with this position are marked.
pub inline fn Backlog.lanes_with(self, position: Position, band: Band) -> Lanes {
  claim every other: Position {
    if other / band_size == band {
      ((result & lane_bit(other)) != 0) == (other != position and @holds(cell_of(position, other)))
    }
  } by {
    layout.strip_has_only(position, band, layout.all_lanes, position, other)
  }

  strip = strip_of(position, band, layout.all_lanes)
  marks = strip.mask & @mask(strip.tile)
  if marks == 0 { 0 } else { layout.lanes_in(position, band, marks) }
}

pub fn Backlog.is_done(self, row: Band) -> Bool { @open_tiles[row] == 0 }

pub inline fn Backlog.prefetch(self, tile: Size) {
  if @size != 0 { @masks.prefetch(tile) }
}

// Marks some places of a tile in this row.
pub inline fn Backlog.add(edit self, row: Band, tile: Size, places: u64) {
  claim every cell: Cell {
    @holds(cell) == ((old self).holds(cell) or (cell.tile == tile and has_bit(places, cell.place)))
  }

  before = @masks[tile]
  @masks[tile] = before | places
  @size += Int((before | places).count_ones()) - Int(before.count_ones())
  @open_tiles[row] += Int((before == 0) & (places != 0))
}

// Marks a position's pair with each other position that's taken.
pub fn Backlog.add_position(edit self, position: Position, taken: [Lanes]) {
  claim has_added(old self, self, position, taken, taken.size)

  // The row's masks are side by side, and only the column's need prefetching.
  own = position / band_size
  for band in 0..own {
    invariant has_added(old self, self, position, taken, band)

    @add_strip(position, band, taken[band])
  }

  for band in own..taken.size {
    invariant has_added(old self, self, position, taken, band)

    @masks.prefetch(layout.tile_below(layout.tile_of(band, own), band, prefetch_distance))
    @add_strip(position, band, taken[band])
  }
}

// Whether the only change is that a position's pairs with the taken ones below a band are marked.
pub spec fn has_added(
  before: Backlog,
  after: Backlog,
  position: Position,
  taken: [Lanes],
  band: Int,
) -> Bool {
  every a: Position, b: Position {
    after.holds(cell_of(a, b))
      == (before.holds(cell_of(a, b))
        or (is_before(position, band, a, b) and is_among(taken, if a == position { b } else { a })))
  }
}

pub inline fn Backlog.add_strip(edit self, position: Position, band: Band, lanes: Lanes) {
  claim every a: Position, b: Position {
    @holds(cell_of(a, b))
      == ((old self).holds(cell_of(a, b))
        or (is_in_strip(position, band, a, b)
          and (lanes & lane_bit(if a == position { b } else { a })) != 0))
  } by {
    layout.strip_has_only(position, band, lanes, a, b)
  }

  strip = strip_of(position, band, lanes)
  @add(strip.row, strip.tile, strip.mask)
}

// Unmarks all of a position's pairs in the first bands.
pub fn Backlog.remove_position(edit self, position: Position, bands: BandCount) {
  claim every a: Position, b: Position {
    a == position or b == position or @holds(cell_of(a, b)) == (old self).holds(cell_of(a, b))
  }

  if @size == 0 { return }
  for band in 0..bands { @remove_strip(position, band, layout.all_lanes) }
}

pub inline fn Backlog.remove_strip(edit self, position: Position, band: Band, lanes: Lanes) {
  claim every a: Position, b: Position {
    @holds(cell_of(a, b))
      == ((old self).holds(cell_of(a, b))
        and not (is_in_strip(position, band, a, b)
          and (lanes & lane_bit(if a == position { b } else { a })) != 0))
  } by {
    layout.strip_has_only(position, band, lanes, a, b)
  }

  strip = strip_of(position, band, lanes)
  @remove(strip.row, strip.tile, strip.mask)
}

pub inline fn Backlog.remove(edit self, row: Band, tile: Size, places: u64) {
  claim every cell: Cell {
    @holds(cell)
      == ((old self).holds(cell) and not (cell.tile == tile and has_bit(places, cell.place)))
  }

  before = @masks[tile]
  after = before & ~places
  @masks[tile] = after
  @size -= Int(before.count_ones()) - Int(after.count_ones())
  @open_tiles[row] -= Int((before != 0) & (after == 0))
}

// Does what `remove` does for one pair, in fewer steps.
pub inline fn Backlog.remove_pair(edit self, a: Address, b: Address) {
  claim every cell: Cell {
    @holds(cell) == ((old self).holds(cell) and cell.index() != layout.index_of(a, b))
  }

  index = layout.index_of(a, b)
  (tile, place) = (index / tile_size, bit(index % tile_size))
  before = @masks[tile]
  if (before & place) == 0 { return }
  prove Int((before ^ place).count_ones()) == Int(before.count_ones()) - 1
  @masks[tile] = before ^ place
  @size -= 1
  if before == place { @open_tiles[layout.band_of(a, b)] -= 1 }
}

// Visits the row, the column and the mask of each tile that has a mark, in the order that they're
// stored.
pub inline fn Backlog.each_tile<E>(self, visit: fn(Band, Band, u64) fails E) fails E {
  for row, open in @open_tiles {
    if open == 0 { continue }
    for column, mask in @masks[tiles_for(row)..=tiles_for(row) + row] {
      if mask != 0 { visit(row, column, mask) }
    }
  }
}
