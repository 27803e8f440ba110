// The buffer of records, addressed by position. It knows nothing about candidates.

import ./layout { Cell, Place, Position, PositionCount, cell_of, tile_size }

pub type Grid<R: Plain> {
  tiles: List<[R; tile_size]>,
  // A mask for each tile, of the places that hold a result. The masks are kept apart so that a
  // search for missing results reads no records.
  known: List<u64>,
  // Fills a new tile, and is never read back.
  blank: R,
}

pub fn Grid.new(blank: R, room_for: PositionCount) -> Grid<R> {
  var grid = Grid<R> { tiles: [], known: [], blank }
  tile_count = layout.tiles_for(layout.bands_for(room_for))
  grid.tiles.reserve_exact(tile_count)
  grid.known.reserve_exact(tile_count)
  grid
}

// Adds empty tiles until there are enough for this many positions.
pub fn Grid.grow_to(edit self, positions: PositionCount) {
  tile_count = layout.tiles_for(layout.bands_for(positions))
  if tile_count <= @tiles.size { return }
  @tiles.grow_to(tile_count, [@blank; tile_size])
  @known.grow_to(tile_count, 0)
}

pub fn Grid.get(self, a: Position, b: Position) -> edit R? {
  cell = cell_of(a, b)
  if @is_known(cell) { @tiles[cell.tile][cell.place] } else { none }
}

pub fn Grid.set(edit self, a: Position, b: Position, record: R) {
  cell = cell_of(a, b)
  @tiles[cell.tile][cell.place] = record
  @known[cell.tile] |= bit(cell.place)
}

pub fn Grid.clear(edit self, a: Position, b: Position) {
  cell = cell_of(a, b)
  @known[cell.tile] &= ~bit(cell.place)
}

fn Grid.is_known(self, cell: Cell) -> Bool { (@known[cell.tile] & bit(cell.place)) != 0 }

fn bit(place: Place) -> u64 { u64(1) << place }
