// The buffer of records, addressed by position. It knows nothing about candidates.

import ./layout {
  Band, BandCount, Cell, Places, Position, PositionCount, Selection, band_size, bit, cell_of,
  strip_of, tile_size,
}

// How many tiles ahead a walk asks for its records.
const prefetch_distance = 8

pub type Grid<R: Plain> {
  tiles: List<[R; tile_size]>,
  // A mask for each tile, of the places that hold a result. The masks are kept apart so that a
  // search for missing results reads no records.
  known: List<u64>,
  // Fills a new tile, and is never read back.
  blank: R,
  pub readonly bands: BandCount = 0,
}

pub fn Grid.new(blank: R, room_for: PositionCount) -> Grid<R> {
  var grid = Grid<R> { tiles: [], known: [], blank }
  tile_count = layout.tiles_for(layout.bands_for(room_for))
  grid.tiles.reserve_exact(tile_count)
  grid.known.reserve_exact(tile_count)
  grid
}

// Adds empty tiles until there are enough for this many positions.
pub fn Grid.grow_to(edit self, positions: PositionCount) {
  bands = layout.bands_for(positions)
  if bands <= @bands { return }
  @tiles.grow_to(layout.tiles_for(bands), [@blank; tile_size])
  @known.grow_to(layout.tiles_for(bands), 0)
  @bands = bands
}

// Drops the tiles that this many positions don't need. Their memory is kept for later growth, since
// giving it back would copy the rest to a second buffer.
pub fn Grid.shrink_to(edit self, positions: PositionCount) {
  bands = layout.bands_for(positions)
  if bands >= @bands { return }
  @tiles.truncate(layout.tiles_for(bands))
  @known.truncate(layout.tiles_for(bands))
  @bands = bands
}

pub fn Grid.get(self, a: Position, b: Position) -> edit R? {
  cell = cell_of(a, b)
  if @is_known(cell) { @tiles[cell.tile][cell.place] } else { none }
}

pub fn Grid.set(edit self, a: Position, b: Position, record: R) {
  cell = cell_of(a, b)
  @tiles[cell.tile][cell.place] = record
  @known[cell.tile] |= bit(cell.place)
}

pub fn Grid.clear(edit self, a: Position, b: Position) {
  cell = cell_of(a, b)
  @known[cell.tile] &= ~bit(cell.place)
}

// Drops all of a position's results. Only the masks are touched.
pub fn Grid.clear_all(edit self, position: Position) {
  for band in 0..@bands {
    strip = strip_of(position, band)
    @known[strip.tile] &= ~strip.mask
  }
}

// Hands the results of `from` over to `to`, and drops the one that they have with each other. Where
// `to` has a result already, it gets `combine(its own, the other)`.
pub fn Grid.hand_over(edit self, from: Position, to: Position, combine: fn(R, R) -> R) {
  @clear(from, to)
  for band in 0..@bands {
    @prefetch_after(from, band)
    @prefetch_after(to, band)
    strip = strip_of(from, band)
    for place in (Places { mask: @known[strip.tile] & strip.mask }) {
      other = layout.partner_at(from, band, place)
      given = @tiles[strip.tile][place]
      record = if @get(to, other) is some(own) { combine(own, given) } else { given }
      @set(to, other, record)
    }

    @known[strip.tile] &= ~strip.mask
  }
}

// Moves the results of `from` to `to`, which mustn't have any. It copies each strip whole, with or
// without results, so that it has no branch to mispredict.
pub fn Grid.move(edit self, from: Position, to: Position) {
  for band in 0..@bands {
    @prefetch_after(from, band)
    @prefetch_after(to, band)
    @move_strip(from, to, band)
  }
}

fn Grid.move_strip(edit self, from: Position, to: Position, band: Band) {
  (source, target) = (strip_of(from, band), strip_of(to, band))
  source_places = layout.places_of(from, band)
  target_places = layout.places_of(to, band)
  known = @known[source.tile] & source.mask
  var moved: u64 = 0
  for lane in 0..band_size {
    @tiles[target.tile][target_places[lane]] = @tiles[source.tile][source_places[lane]]
    moved |= ((known >> source_places[lane]) & 1) << target_places[lane]
  }

  @known[source.tile] &= ~source.mask
  @known[target.tile] |= moved
}

// Visits each of a position's results, along its row and then down its column.
pub fn Grid.each_result<R: Plain, E>(self, position: Position, visit: fn(Position, R) fails E)
    fails E {
  for band in 0..@bands {
    @prefetch_after(position, band)
    strip = strip_of(position, band)
    tile = @tiles[strip.tile]
    for place in (Places { mask: @known[strip.tile] & strip.mask }) {
      visit(layout.partner_at(position, band, place), tile[place])
    }
  }
}

// Visits the positions that have no result with this one, in order, whether or not they're in use.
pub fn Grid.each_missing_partner(self, position: Position, visit: fn(Position)) {
  for band in 0..@bands {
    strip = strip_of(position, band)
    for place in (Places { mask: ~@known[strip.tile] & strip.mask }) {
      visit(layout.partner_at(position, band, place))
    }
  }
}

pub fn Grid.result_count(self) -> Int { @known.sum(mask => Int(mask.count_ones())) }

// Visits the pairs of selected positions that have no result, in the order that they're stored.
pub fn Grid.each_missing<R: Plain, E>(self, among: Selection, visit: fn(Position, Position) fails E)
    fails E {
  for row in 0..@bands {
    for column in 0..=row {
      tile = layout.tile_of(row, column)
      for place in (Places { mask: among.pairs_in(row, column) & ~@known[tile] }) {
        (low, high) = layout.pair_at(row, column, place)
        visit(low, high)
      }
    }
  }
}

// Stores a result for each pair that each_missing would visit.
pub fn Grid.fill_missing<R: Plain, E>(
  edit self,
  among: Selection,
  compute: fn(Position, Position) -> R fails E,
) fails E {
  for row in 0..@bands {
    for column in 0..=row {
      tile = layout.tile_of(row, column)
      edit records = @tiles[tile]
      edit known = @known[tile]
      for place in (Places { mask: among.pairs_in(row, column) & ~known }) {
        (low, high) = layout.pair_at(row, column, place)
        records[place] = compute(low, high)
        known |= bit(place)
      }
    }
  }
}

fn Grid.is_known(self, cell: Cell) -> Bool { (@known[cell.tile] & bit(cell.place)) != 0 }

// A column's tiles are ever further apart, so the processor can't guess the next one. Asking for
// them early halves the time of a walk.
inline fn Grid.prefetch_after(self, position: Position, band: Band) {
  ahead = band + prefetch_distance
  if ahead >= @bands { return }
  tile = strip_of(position, ahead).tile
  @known.prefetch(tile)

  // Two neighboring lanes usually share a cache line.
  places = layout.places_of(position, ahead)
  for lane in 0..band_size by 2 { @tiles[tile].prefetch(places[lane]) }
}
