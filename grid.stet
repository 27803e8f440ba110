// The buffer of records, addressed by position. It knows nothing about candidates, so its callers
// say which positions are `taken`. The cells of the others hold leftovers, and aren't in the
// backlog. A call that names pairs also gets the `occupants`, who are listed by position.
//
// A claim can't ask about a closure's calls, so it asks about those of visit_result, visit_pair or
// call_compute, which only pass them on. Their first argument is just there for the claims.
// proved.stet shows that the closure gets exactly those calls.
//
// A function that has a `proved require` has to be private or `internal`. If it were pub, each
// user's release would prove this whole module again, which test/caller.py checks for.

part grid/merging, grid/compaction, grid/walks, grid/missing, grid/filling, grid/saving
part proofs/grid, proofs/merging, proofs/compaction, proofs/walks, proofs/missing, proofs/filling
part proofs/saving

import ./backlog { Backlog }
import ./layout {
  Address, Band, BandCount, Lane, Lanes, Position, PositionCount, Tile, address_of, all_lanes,
  band_size, bit, cell_of, is_among, is_before, is_in_strip, is_in_tile, is_rest_from, lane_bit,
  pair_at, place_of, place_of_pair, rank_at, rank_of, same_pair, strip_of, take_lowest, tile_size,
}

// How many tiles ahead a walk asks for its records.
const prefetch_distance = 16

pub type Grid<R: Plain> {
  // The tiles, end to end.
  records: List<R>,
  // The pairs of taken positions whose cells don't hold a result.
  backlog: Backlog,
  // Fills a new tile, and is never taken for a result.
  blank: R,
  // How many bands the caller asked to have room for.
  room: BandCount,
  pub readonly bands: BandCount = 0,
}
  // A copy takes every item of a List, so there are only the tiles and masks that the bands need.
  claim @records.size == layout.tiles_for(@bands) * tile_size
  claim @bands == @backlog.bands()

pub spec fn Grid.lacks(self, a: Position, b: Position) -> Bool { @backlog.has_pair(a, b) }

// The result of a pair of taken positions.
pub spec fn Grid.at(self, a: Position, b: Position) -> R? {
  if @lacks(a, b) { none } else { stored(@records, a, b) }
}

pub spec fn Grid.covers(self, position: Position) -> Bool { position < @bands * band_size }

// Whether each pair that's marked as missing is of two different positions that are taken.
pub spec fn Grid.marks_only(self, taken: [Lanes]) -> Bool {
  every a: Position, b: Position {
    if @lacks(a, b) { a != b and is_among(taken, a) and is_among(taken, b) }
  }
}

pub fn Grid.new(blank: R, room_for: PositionCount) -> Grid<R> {
  claim result.bands == 0
  claim every a: Position, b: Position { not result.lacks(a, b) }

  room = layout.bands_for(room_for)
  var grid = Grid<R> { records: [], backlog: Backlog.new(room), blank, room }
  reserve_room(edit grid.records, room)
  grid
}

// Does nothing if there's room for this many bands already.
fn reserve_room<R: Plain>(edit records: List<R>, bands: BandCount) {
  more = layout.tiles_for(bands) * tile_size - records.size
  if more > 0 { records.reserve_exact(more) }
}

// Adds tiles until there are enough for this many positions.
pub fn Grid.grow_to(edit self, positions: PositionCount) {
  claim @bands == max(old @bands, layout.bands_for(positions))
  claim every a: Position, b: Position { @lacks(a, b) == (old self).lacks(a, b) }
  claim every a: Position, b: Position {
    if (old self).covers(a) and (old self).covers(b) { identical(@at(a, b), (old self).at(a, b)) }
  } by {
    layout.cell_is_inside(a, b, old @bands)
  }

  bands = layout.bands_for(positions)
  if bands <= @bands { return }

  // A copy of a List has no spare capacity, so a copy of a grid has to get its room back.
  reserve_room(edit @records, @room)
  @records.grow_to(layout.tiles_for(bands) * tile_size, @blank)
  @backlog.grow_to(bands)
  @bands = bands
}

// Drops the bands that this many positions don't need. Their memory stays as spare capacity for
// later growth, since giving it back would copy the rest to a second buffer.
internal fn Grid.shrink_to(edit self, positions: PositionCount) {
  proved require every a: Position, b: Position {
    if @lacks(a, b) { a < positions and b < positions }
  }

  claim @bands == min(old @bands, layout.bands_for(positions))
  claim every a: Position, b: Position { @lacks(a, b) == (old self).lacks(a, b) }
  claim every a: Position, b: Position {
    if @covers(a) and @covers(b) { identical(@at(a, b), (old self).at(a, b)) }
  } by {
    layout.cell_is_inside(a, b, @bands)
  }

  @bands = min(@bands, layout.bands_for(positions))
  @records.truncate(layout.tiles_for(@bands) * tile_size)
  @backlog.shrink_to(@bands)
}

pub fn Grid.missing_count(self) -> Size { @backlog.size }

pub fn Grid.get(self, a: Address, b: Address) -> edit R? {
  index = layout.index_of(a, b)
  if @backlog.has(index) { none } else { @records[index] }
}

internal fn Grid.set(edit self, a: Address, b: Address, record: R) {
  proved require layout.is_pair(a, b) and @covers(a.position()) and @covers(b.position())
  claim never panics
  claim @bands == old @bands
  claim every c: Position, d: Position {
    spec is_changed = cell_of(c, d).index() == layout.index_of(a, b)
    identical(@at(c, d), if is_changed { some(record) } else { (old self).at(c, d) })
  }

  claim has_no_new_marks(old self, self)

  index = layout.index_of(a, b)
  proof {
    layout.pair_is_in_row(a, b)
    pair_has_tile(self, a.position(), b.position())
  }

  @records[index] = record
  @backlog.remove_cell(layout.band_of(a, b), index / tile_size, index % tile_size)
}

internal fn Grid.clear(edit self, a: Address, b: Address) {
  proved require layout.is_pair(a, b) and @covers(a.position()) and @covers(b.position())
  claim @bands == old @bands
  claim every c: Position, d: Position {
    spec is_changed = cell_of(c, d).index() == layout.index_of(a, b)
    identical(@at(c, d), if is_changed { none } else { (old self).at(c, d) })
  }

  claim every c: Position, d: Position {
    @lacks(c, d) == ((old self).lacks(c, d) or same_pair(c, d, a.position(), b.position()))
  } by {
    layout.cells_are_distinct(c, d, a.position(), b.position())
  }

  index = layout.index_of(a, b)
  proof layout.pair_is_in_row(a, b)
  @backlog.add(layout.band_of(a, b), index / tile_size, bit(index % tile_size))
}

// Marks all of a newcomer's pairs as missing, so that it inherits nothing from their cells.
internal fn Grid.enter(edit self, position: Position, taken: [Lanes]) {
  proved require @covers(position) and @bands <= taken.size
  claim @bands == old @bands
  claim every a: Position, b: Position {
    a == position or b == position or identical(@at(a, b), (old self).at(a, b))
  }

  claim every other: Position {
    if other != position and @covers(other) and is_among(taken, other) { @lacks(position, other) }
  }

  claim if (old self).marks_only(taken) and is_among(taken, position) { @marks_only(taken) }

  @backlog.add_position(position, taken[..@bands])
}

// Takes a position's pairs out of the backlog. Its records are left as they are.
internal fn Grid.leave(edit self, position: Position) {
  proved require @covers(position)
  claim @bands == old @bands
  claim every a: Position, b: Position {
    a == position or b == position or identical(@at(a, b), (old self).at(a, b))
  }

  claim every a: Position, b: Position {
    @lacks(a, b) == ((old self).lacks(a, b) and not is_before(position, @bands, a, b))
  }

  @backlog.remove_position(position, @bands)
}

inline fn Grid.tile(self, tile: Tile) -> edit [R] { @records.chunk(tile, tile_size) }

// A cache line holds about twelve records of a float and a byte.
inline fn Grid.prefetch_tile(self, tile: Tile) {
  for place in 0..tile_size by 12 { @records.prefetch(tile * tile_size + place) }
}

// These take the index of a strip's first cell. Two neighboring cells usually share a cache line.
inline fn Grid.prefetch_row(self, first: Int) {
  for k in 0..band_size by 2 { @records.prefetch(first + place_of(0, k)) }
}

inline fn Grid.prefetch_column(self, first: Int) {
  for k in 0..band_size by 2 { @records.prefetch(first + place_of(k, 0)) }
}

// A column's tiles are ever further apart, so the processor can't guess the next one.
inline fn Grid.prefetch_strip(self, address: Address, band: Int) {
  if band < address.band() {
    @prefetch_row(address.row + band * tile_size)
  } else if band < @bands {
    first = layout.tiles_for(band) * tile_size + address.column
    @prefetch_column(first)
    @backlog.prefetch(first / tile_size)
  }
}
