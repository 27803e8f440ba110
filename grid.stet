// The buffer of records, addressed by position. It knows nothing about candidates.
//
// Keep any function that has a `proved require` internal. If it were pub, each user's release would
// have to prove this whole module again for their own closures, which is slow and can fail.

part proofs/grid

import hint
import ./layout {
  Address, Band, BandCount, Cell, Lane, Lanes, Place, Places, Position, PositionCount, address_of,
  band_size, bit, cell_of, is_among, is_in_strip, place_of, same_pair, strip_of, tile_size,
}

// How many tiles ahead a walk asks for its records.
const prefetch_distance = 16

pub type Grid<R: Plain> {
  // The tiles, end to end. Those of bands that have been dropped stay here for later growth.
  records: List<R>,
  // A mask for each tile, of the places that hold a result. The masks are kept apart so that a
  // search for missing results reads no records.
  known: List<u64>,
  // By band, the number of results in its row of tiles. A search for missing results skips the rows
  // that have all of theirs.
  counts: List<Int>,
  pub readonly result_count: Int = 0,
  // Fills a new tile, and is never read back.
  blank: R,
  pub readonly bands: BandCount = 0,
}
  tested claim @known.size == layout.tiles_for(@bands) and @counts.size == @bands
  tested claim @records.size >= @known.size * tile_size

// What the grid holds for a pair. Beyond its bands, that's nothing.
pub spec fn Grid.at(self, a: Position, b: Position) -> R? {
  opaque
  cell = cell_of(a, b)
  if cell.tile < @known.size
      and cell.index() < @records.size
      and has_bit(@known[cell.tile], cell.place) {
    @records[cell.index()]
  } else {
    none
  }
}

pub spec fn Grid.covers(self, position: Position) -> Bool { position < @bands * band_size }

pub fn Grid.new(blank: R, room_for: PositionCount) -> Grid<R> {
  tested claim result.bands == 0
  tested claim every a: Position, b: Position { result.at(a, b) is none }

  var grid = Grid<R> { records: [], known: [], counts: [], blank }
  tile_count = layout.tiles_for(layout.bands_for(room_for))
  grid.records.reserve_exact(tile_count * tile_size)
  grid.known.reserve_exact(tile_count)
  grid
}

// Adds empty tiles until there are enough for this many positions.
pub fn Grid.grow_to(edit self, positions: PositionCount) {
  tested claim @bands == max(old @bands, layout.bands_for(positions))
  tested claim every a: Position, b: Position { identical(@at(a, b), (old self).at(a, b)) }

  bands = layout.bands_for(positions)
  if bands <= @bands { return }
  @records.grow_to(layout.tiles_for(bands) * tile_size, @blank)
  @known.grow_to(layout.tiles_for(bands), 0)
  @counts.grow_to(bands, 0)
  @bands = bands
}

// Drops the tiles that this many positions don't need. Their memory is kept for later growth, since
// giving it back would copy the rest to a second buffer.
pub fn Grid.shrink_to(edit self, positions: PositionCount) {
  tested claim @bands == min(old @bands, layout.bands_for(positions))
  tested claim every a: Position, b: Position {
    identical(@at(a, b), if @covers(a) and @covers(b) { (old self).at(a, b) } else { none })
  } by {
    layout.cell_is_inside(a, b, @bands)
  }

  bands = layout.bands_for(positions)
  if bands >= @bands { return }
  @known.truncate(layout.tiles_for(bands))
  @counts.truncate(bands)
  @bands = bands
}

pub fn Grid.get(self, a: Address, b: Address) -> edit R? {
  index = layout.index_of(a, b)
  if @is_known(index) { @records[index] } else { none }
}

pub fn Grid.set(edit self, a: Address, b: Address, record: R) {
  tested claim @bands == old @bands
  tested claim every c: Position, d: Position {
    spec is_changed = same_pair(a.position(), b.position(), c, d)
    identical(@at(c, d), if is_changed { some(record) } else { (old self).at(c, d) })
  }

  index = layout.index_of(a, b)
  @records[index] = record
  if not @is_known(index) {
    @known[index / tile_size] |= bit(index % tile_size)
    @counts[layout.band_of(a, b)] += 1
    @result_count += 1
  }
}

pub fn Grid.clear(edit self, a: Address, b: Address) {
  tested claim @bands == old @bands
  tested claim every c: Position, d: Position {
    spec is_changed = same_pair(a.position(), b.position(), c, d)
    identical(@at(c, d), if is_changed { none } else { (old self).at(c, d) })
  }

  index = layout.index_of(a, b)
  @unmark(layout.band_of(a, b), index / tile_size, bit(index % tile_size))
}

// Drops all of a position's results. Only the masks are touched.
pub fn Grid.clear_all(edit self, position: Position) {
  tested claim @bands == old @bands
  tested claim every a: Position, b: Position {
    identical(
      @at(a, b),
      if a != b and (a == position or b == position) { none } else { (old self).at(a, b) },
    )
  } by {
    layout.cell_is_inside(a, b, @bands)
  }

  for band in 0..@bands {
    invariant every a: Position, b: Position {
      identical(@at(a, b), if is_before(position, band, a, b) { none } else { (old self).at(a, b) })
    }

    @clear_strip(position, band)
  }
}

fn Grid.clear_strip(edit self, position: Position, band: Band) {
  tested claim @bands == old @bands
  tested claim every a: Position, b: Position {
    identical(@at(a, b), if is_in_strip(position, band, a, b) { none } else { (old self).at(a, b) })
  } by {
    layout.strip_has_only(position, band, a, b)
  }

  strip = strip_of(position, band)
  @unmark(max(position / band_size, band), strip.tile, strip.mask)
}

// Hands the results of `from` over to `to`, and drops the one that they have with each other. Where
// `to` has a result already, it gets `combine(its own, the other)`.
internal fn Grid.hand_over(edit self, from: Position, to: Position, combine: fn(R, R) -> R) {
  proved require from != to and @at(from, from) is none
  tested claim @bands == old @bands
  tested claim every a: Position, b: Position {
    spec was = (old self).at(a, b)
    spec other = partner_of(to, a, b)
    identical(
      @at(a, b),
      if a == from or b == from {
        none
      } else if a != b and (a == to or b == to) {
        merged(was, (old self).at(from, other), combine)
      } else {
        was
      },
    )
  }

  @clear(address_of(from), address_of(to))
  spec start = self
  for band in 0..@bands {
    invariant every a: Position, b: Position {
      identical(
        @at(a, b),
        if is_before(to, band, a, b) {
          merged(start.at(a, b), start.at(from, partner_of(to, a, b)), combine)
        } else {
          start.at(a, b)
        },
      )
    }

    @prefetch_after(from, band)
    @prefetch_after(to, band)
    @combine_strip(from, to, band, combine)
  }

  @clear_all(from)
}

// The result that a merge leaves, given those that the kept and the absorbed candidate had.
pub spec fn merged<R: Plain>(own: R?, given: R?, combine: fn(R, R) -> R) -> R? {
  if own is some(first) and given is some(second) { combine(first, second) } else { own else given }
}

fn Grid.combine_strip(edit self, from: Position, to: Position, band: Band, combine: fn(R, R) -> R) {
  proved require from != to and @at(from, from) is none and @at(from, to) is none
  tested claim @bands == old @bands
  tested claim every a: Position, b: Position {
    spec was = (old self).at(a, b)
    identical(
      @at(a, b),
      if is_in_strip(to, band, a, b) {
        merged(was, (old self).at(from, partner_of(to, a, b)), combine)
      } else {
        was
      },
    )
  }

  strip = strip_of(from, band)
  pending = @known[strip.tile] & strip.mask
  prove every other: Position {
    if other / band_size == band {
      has_bit(pending, cell_of(from, other).place) == (@at(from, other) is not none)
    }
  } by {
    layout.strip_has_only(from, band, from, other)
    layout.strip_has_cell(from, band, other % band_size)
  }

  for place in (Places { mask: pending }) {
    invariant every k: Place {
      if has_bit(_rest.mask, k) { has_bit(pending, k) }
    }

    invariant every a: Position, b: Position {
      spec was = (old self).at(a, b)
      spec other = partner_of(to, a, b)
      identical(
        @at(a, b),
        if is_in_strip(to, band, a, b) and not has_bit(_rest.mask, cell_of(from, other).place) {
          merged(was, (old self).at(from, other), combine)
        } else {
          was
        },
      )
    }

    other = layout.partner_at(from, band, place)
    proof layout.strip_place_is_pair(from, band, place)
    prove every x: Position {
      if x / band_size == band and cell_of(from, x).place == place { x == other }
    }

    given = @records[strip.tile * tile_size + place]
    prove identical(@at(from, other), some(given))
    prove identical((old self).at(from, other), some(given)) and other != to
    proof is_symmetric(old self)
    record = if @get(address_of(to), address_of(other)) is some(own) {
      combine(own, given)
    } else {
      given
    }

    prove identical(some(record), merged(@at(to, other), some(given), combine))
    @set(address_of(to), address_of(other), record)
  }
}

// Moves the results of `from` to `to`, which mustn't have any. It copies each strip whole, with or
// without results, so that it has no branch to mispredict.
internal fn Grid.move(edit self, from: Position, to: Position) {
  proved require from != to and @at(from, from) is none
  proved require every other: Position { @at(to, other) is none }
  tested claim @bands == old @bands
  tested claim every a: Position, b: Position {
    identical(
      @at(a, b),
      if a == from or b == from {
        none
      } else if a == to or b == to {
        (old self).at(from, partner_of(to, a, b))
      } else {
        (old self).at(a, b)
      },
    )
  }

  proof {
    is_empty_beyond_its_bands(self)
    is_symmetric(self)
  }

  for band in 0..@bands {
    invariant every a: Position, b: Position {
      identical(
        @at(a, b),
        if is_before(from, band, a, b) {
          none
        } else if is_before(to, band, a, b) {
          (old self).at(from, partner_of(to, a, b))
        } else {
          (old self).at(a, b)
        },
      )
    }

    @prefetch_after(from, band)
    @prefetch_after(to, band)
    @move_strip(from, to, band)
  }
}

fn Grid.move_strip(edit self, from: Position, to: Position, band: Band) {
  proved require from != to and @at(from, from) is none and @at(from, to) is none
  proved require every other: Position {
    if other / band_size == band { @at(to, other) is none }
  }

  tested claim @bands == old @bands
  tested claim every a: Position, b: Position {
    identical(
      @at(a, b),
      if is_in_strip(from, band, a, b) {
        none
      } else if is_in_strip(to, band, a, b) {
        (old self).at(from, partner_of(to, a, b))
      } else {
        (old self).at(a, b)
      },
    )
  }

  (source, target) = (strip_of(from, band), strip_of(to, band))
  source_places = layout.places_of(from, band)
  target_places = layout.places_of(to, band)
  known = @known[source.tile] & source.mask
  prove every other: Position {
    if other / band_size == band {
      has_bit(known, cell_of(from, other).place) == (@at(from, other) is not none)
    }
  } by {
    layout.strip_has_only(from, band, from, other)
    layout.strip_has_cell(from, band, other % band_size)
  }

  var moved: u64 = 0
  for lane in 0..band_size {
    invariant @records.size == old @records.size
    invariant every a: Position, b: Position {
      spec cell = cell_of(a, b)
      spec other = partner_of(to, a, b)
      spec is_done = (a == to or b == to) and other / band_size == band and other % band_size < lane
      (cell.tile == target.tile and has_bit(moved, cell.place))
        == (is_done and has_bit(known, cell_of(from, other).place))
    }

    invariant every a: Position, b: Position {
      spec other = partner_of(to, a, b)
      spec is_done = (a == to or b == to) and other / band_size == band and other % band_size < lane
      if is_done {
        a == b or identical(stored(@records, a, b), stored(old @records, from, other))
      } else {
        identical(stored(@records, a, b), stored(old @records, a, b))
      }
    }

    spec other = layout.position_at(band, lane)
    proof {
      layout.strip_has_cell(from, band, lane)
      layout.strip_has_cell(to, band, lane)
    }

    prove every a: Position, b: Position {
      (cell_of(a, b) == cell_of(to, other)) == same_pair(a, b, to, other)
    } by {
      layout.cells_are_distinct(a, b, to, other)
    }

    @records[target.tile * tile_size + target_places[lane]] =
      @records[source.tile * tile_size + source_places[lane]]
    moved |= ((known >> source_places[lane]) & 1) << target_places[lane]
  }

  @mark(max(to / band_size, band), target.tile, moved)
  prove every other: Position {
    if other / band_size == band { identical(@at(to, other), (old self).at(from, other)) }
  } by {
    layout.strip_has_cell(from, band, other % band_size)
    layout.strip_has_cell(to, band, other % band_size)
    spec cell = cell_of(to, other)
    prove has_bit(moved, cell.place) == ((old self).at(from, other) is not none)
    prove (old self).at(to, other) is none
    prove other == to or identical(stored(@records, to, other), stored(old @records, from, other))
  }

  prove every a: Position, b: Position {
    if not ((a == to or b == to) and partner_of(to, a, b) / band_size == band) {
      identical(@at(a, b), (old self).at(a, b))
    }
  } by {
    spec cell = cell_of(a, b)
    prove not (cell.tile == target.tile and has_bit(moved, cell.place))
    prove identical(stored(@records, a, b), stored(old @records, a, b))
  }

  proof is_symmetric(self)
  @clear_strip(from, band)
}

// Visits each of a position's results, along its row and then down its column. `labels` has an item
// for each position in use, and `visit` gets the other position's.
pub fn Grid.each_result<R: Plain, L: Plain, E>(
  self,
  position: Position,
  labels: [L],
  visit: fn(L, R) fails E,
) fails E {
  // Inlined, a search for the best result gets conditional moves, which each wait for the last.
  hint.no_inline()

  // If no result is missing anywhere, the bands that are wholly in use need no masks.
  is_full = @result_count == labels.size * (labels.size - 1) / 2
  full_bands = if is_full { labels.size / band_size } else { 0 }
  (own, lane) = (position / band_size, position % band_size)

  // Callers mostly walk the positions in order. So each walk also asks for an eighth of the next
  // band's records, which then arrive while this one computes.
  next_row = layout.tiles_for(own) + own + 1
  for band in 0..own {
    tile = layout.tile_of(own, band)
    @prefetch_row(tile + prefetch_distance, lane)
    @records.prefetch(next_row * tile_size + (lane * own + band) * band_size)
    if band < full_bands or @has_all(tile, layout.row_mask(lane)) {
      (others, records) = (labels.chunk(band, band_size), @tile(tile))
      for k in 0..band_size { visit(others[k], records[place_of(lane, k)]) }
    } else {
      @visit_strip(position, band, labels, visit)
    }
  }

  @visit_strip(position, own, labels, visit)
  for band in own + 1..@bands {
    tile = layout.tile_of(band, own)
    ahead = layout.tile_below(tile, band, prefetch_distance)
    @prefetch_column(ahead, lane)
    @records.prefetch((tile + 1) * tile_size + lane * band_size)
    if not is_full { @known.prefetch(ahead) }
    if band < full_bands or @has_all(tile, layout.column_mask(lane)) {
      (others, records) = (labels.chunk(band, band_size), @tile(tile))
      for k in 0..band_size { visit(others[k], records[place_of(k, lane)]) }
    } else {
      @visit_strip(position, band, labels, visit)
    }
  }
}

inline fn Grid.visit_strip<R: Plain, L: Plain, E>(
  self,
  position: Position,
  band: Band,
  labels: [L],
  visit: fn(L, R) fails E,
) fails E {
  strip = strip_of(position, band)
  records = @tile(strip.tile)
  for place in (Places { mask: @known[strip.tile] & strip.mask }) {
    visit(labels[layout.partner_at(position, band, place)], records[place])
  }
}

// Visits the positions that have no result with this one, in order, whether or not they're in use.
pub fn Grid.each_missing_partner(self, position: Position, visit: fn(Position)) {
  for band in 0..@bands {
    strip = strip_of(position, band)
    for place in (Places { mask: ~@known[strip.tile] & strip.mask }) {
      visit(layout.partner_at(position, band, place))
    }
  }
}

// Visits the tiles in which pairs of the set's positions have no result, in the order that they're
// stored. `visit` gets a tile's row and column, and the mask of those pairs.
inline fn Grid.each_short_tile<R: Plain, E>(
  self,
  among: [Lanes],
  visit: fn(Band, Band, u64) fails E,
) fails E {
  var below = 0
  for row in 0..@bands {
    if @has_whole_row(row, among, edit below) { continue }
    for column in 0..=row {
      missing = layout.pairs_among(among, row, column) & ~@known[layout.tile_of(row, column)]
      if missing != 0 { visit(row, column, missing) }
    }
  }
}

// Visits the labels of each pair of the set's positions that has no result.
pub fn Grid.each_missing<R: Plain, L: Plain, E>(
  self,
  among: [Lanes],
  labels: [L],
  visit: fn(L, L) fails E,
) fails E {
  @each_short_tile(among, (row, column, missing) => {
    layout.each_pair(row, column, missing, labels, (_, low, high) => visit(low, high))
  })
}

type ListIsFull {}

// Lists the first `count` pairs that each_missing would visit.
pub fn Grid.missing<R: Plain, L: Plain>(
  self,
  among: [Lanes],
  labels: [L],
  count: Size,
) -> List<(L, L)> {
  hint.no_inline()
  var pairs = List<(L, L)>()
  if count == 0 { return pairs }
  pairs.reserve_exact(count + tile_size)
  @each_short_tile(among, (row, column, missing) => {
    // A caller who lists pairs is about to store their results.
    @prefetch_tile(layout.tile_of(row, column))
    layout.each_pair(row, column, missing, labels, (_, low, high) => pairs.push((low, high)))
    if pairs.size >= count { fail ListIsFull {} }
  }) catch ListIsFull {} {}

  pairs.truncate(count)
  pairs
}

// Stores a result for each pair that each_missing would visit.
pub fn Grid.fill_missing<R: Plain, E>(
  edit self,
  among: [Lanes],
  compute: fn(Position, Position) -> R fails E,
) fails E {
  tested claim @bands == old @bands and only_filled(old self, self, among)

  var below = 0
  for row in 0..@bands {
    if @has_whole_row(row, among, edit below) { continue }
    for column in 0..=row { @fill_tile(row, column, among, compute) }
  }
}

// Whether the only changes are new results for pairs of selected positions.
pub spec fn only_filled<R: Plain>(before: Grid<R>, after: Grid<R>, among: [Lanes]) -> Bool {
  every a: Position, b: Position {
    identical(after.at(a, b), before.at(a, b))
      or (before.at(a, b) is none and a != b and is_among(among, a) and is_among(among, b))
  }
}

fn Grid.fill_tile<R: Plain, E>(
  edit self,
  row: Band,
  column: Band,
  among: [Lanes],
  compute: fn(Position, Position) -> R fails E,
) fails E {
  require column <= row
  tested claim @bands == old @bands and only_filled(old self, self, among)

  tile = layout.tile_of(row, column)
  missing = layout.pairs_among(among, row, column) & ~@known[tile]
  for place in (Places { mask: missing }) {
    invariant every k: Place {
      if has_bit(_rest.mask, k) { has_bit(missing, k) }
    }

    invariant @bands == old @bands and only_filled(old self, self, among)

    (low, high) = layout.pair_at(row, column, place)
    proof layout.selected_place_is_pair(among, row, column, place)
    prove (old self).at(low, high) is none
    prove every a: Position, b: Position {
      (cell_of(a, b) == Cell { tile, place }) == same_pair(a, b, low, high)
    } by {
      layout.cells_are_distinct(a, b, low, high)
    }

    proof is_symmetric(old self)

    @records[tile * tile_size + place] = compute(low, high)
    @mark(row, tile, bit(place))
  }
}

// Whether a row of tiles has a result for each of its pairs in the set. `below` counts the set's
// positions in the lower bands, and this adds the row's own.
inline fn Grid.has_whole_row(self, row: Band, among: [Lanes], edit below: Int) -> Bool {
  own = Int(among[row].count_ones())
  pairs = own * below + own * (own - 1) / 2
  below += own
  @counts[row] == pairs
}

// Notes that some places of a tile in this row hold results.
inline fn Grid.mark(edit self, row: Band, tile: Size, places: u64) {
  gained = Int((places & ~@known[tile]).count_ones())
  @counts[row] += gained
  @result_count += gained
  @known[tile] |= places
}

inline fn Grid.unmark(edit self, row: Band, tile: Size, places: u64) {
  lost = Int((places & @known[tile]).count_ones())
  @counts[row] -= lost
  @result_count -= lost
  @known[tile] &= ~places
}

inline fn Grid.tile(self, tile: Size) -> edit [R] { @records.chunk(tile, tile_size) }

inline fn Grid.has_all(self, tile: Size, places: u64) -> Bool { (@known[tile] & places) == places }

inline fn Grid.prefetch_tile(self, tile: Size) {
  for place in 0..tile_size by 12 { @records.prefetch(tile * tile_size + place) }
}

// Two neighboring lanes usually share a cache line.
inline fn Grid.prefetch_row(self, tile: Size, lane: Lane) {
  for k in 0..band_size by 2 { @records.prefetch(tile * tile_size + place_of(lane, k)) }
}

inline fn Grid.prefetch_column(self, tile: Size, lane: Lane) {
  for k in 0..band_size by 2 { @records.prefetch(tile * tile_size + place_of(k, lane)) }
}

fn Grid.is_known(self, index: Size) -> Bool {
  (@known[index / tile_size] & bit(index % tile_size)) != 0
}

// A column's tiles are ever further apart, so the processor can't guess the next one. Asking for
// them early halves the time of a walk.
inline fn Grid.prefetch_after(self, position: Position, band: Band) {
  ahead = band + prefetch_distance
  if ahead >= @bands { return }
  tile = strip_of(position, ahead).tile
  @known.prefetch(tile)

  // Two neighboring lanes usually share a cache line.
  places = layout.places_of(position, ahead)
  for lane in 0..band_size by 2 { @records.prefetch(tile * tile_size + places[lane]) }
}
