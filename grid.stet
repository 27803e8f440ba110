// The buffer of records, addressed by position. It knows nothing about candidates, so its callers
// say which positions are `taken`. The cells of the others hold leftovers, and aren't in the
// backlog.
//
// A function that has a `proved require` has to be private or `internal`. If it were pub, each
// user's release would prove this whole module again, which test/caller.sh checks for.

part proofs/grid

import ./backlog { Backlog }
import ./layout {
  Address, Band, BandCount, Lane, Lanes, take_lowest, Position, Tile, PositionCount, address_of,
  all_lanes, band_size, bit, cell_of, is_among, is_before, is_in_strip, is_in_tile, rank_at,
  rank_of, is_rest_from, pair_at, lane_bit, place_of_pair, same_pair, place_of, strip_of, tile_size,
}

// How many tiles ahead a walk asks for its records.
const prefetch_distance = 16

pub type Grid<R: Plain> {
  // The tiles, end to end. Those of bands that have been dropped stay here for later growth.
  records: List<R>,
  // The pairs of taken positions whose cells don't hold a result.
  backlog: Backlog,
  // Fills a new tile, and is never taken for a result.
  blank: R,
  pub readonly bands: BandCount = 0,
}
  claim @records.size >= layout.tiles_for(@bands) * tile_size
  claim @bands <= @backlog.bands()

pub spec fn Grid.lacks(self, a: Position, b: Position) -> Bool { @backlog.has_pair(a, b) }

// The result of a pair of taken positions.
pub spec fn Grid.at(self, a: Position, b: Position) -> R? {
  if @lacks(a, b) { none } else { stored(@records, a, b) }
}

pub spec fn Grid.covers(self, position: Position) -> Bool { position < @bands * band_size }

// Whether each pair that's marked as missing is of two different positions that are taken.
pub spec fn Grid.marks_only(self, taken: [Lanes]) -> Bool {
  every a: Position, b: Position {
    if @lacks(a, b) { a != b and is_among(taken, a) and is_among(taken, b) }
  }
}

pub fn Grid.new(blank: R, room_for: PositionCount) -> Grid<R> {
  claim result.bands == 0
  claim every a: Position, b: Position { not result.lacks(a, b) }

  bands = layout.bands_for(room_for)
  var grid = Grid<R> { records: [], backlog: Backlog.new(bands), blank }
  grid.records.reserve_exact(layout.tiles_for(bands) * tile_size)
  grid
}

// Adds tiles until there are enough for this many positions.
pub fn Grid.grow_to(edit self, positions: PositionCount) {
  claim @bands == max(old @bands, layout.bands_for(positions))
  claim every a: Position, b: Position { @lacks(a, b) == (old self).lacks(a, b) }
  claim every a: Position, b: Position {
    if (old self).covers(a) and (old self).covers(b) { identical(@at(a, b), (old self).at(a, b)) }
  } by {
    layout.cell_is_inside(a, b, old @bands)
  }

  bands = layout.bands_for(positions)
  if bands <= @bands { return }
  @records.grow_to(layout.tiles_for(bands) * tile_size, @blank)
  @backlog.grow_to(bands)
  @bands = bands
}

// Drops the bands that this many positions don't need. Their memory is kept for later growth, since
// giving it back would copy the rest to a second buffer.
pub fn Grid.shrink_to(edit self, positions: PositionCount) {
  claim @bands == min(old @bands, layout.bands_for(positions))

  @bands = min(@bands, layout.bands_for(positions))
}

pub fn Grid.missing_count(self) -> Size { @backlog.size }

pub fn Grid.get(self, a: Address, b: Address) -> edit R? {
  index = layout.index_of(a, b)
  if @backlog.has(index) { none } else { @records[index] }
}

internal fn Grid.set(edit self, a: Address, b: Address, record: R) {
  proved require layout.is_pair(a, b) and @covers(a.position()) and @covers(b.position())
  claim never panics
  claim @bands == old @bands
  claim every c: Position, d: Position {
    spec is_changed = cell_of(c, d).index() == layout.index_of(a, b)
    identical(@at(c, d), if is_changed { some(record) } else { (old self).at(c, d) })
  }

  claim has_no_new_marks(old self, self)

  index = layout.index_of(a, b)
  proof {
    layout.pair_is_in_row(a, b)
    pair_has_tile(self, a.position(), b.position())
  }

  @records[index] = record
  @backlog.remove_cell(layout.band_of(a, b), index / tile_size, index % tile_size)
}

internal fn Grid.clear(edit self, a: Address, b: Address) {
  proved require layout.is_pair(a, b) and @covers(a.position()) and @covers(b.position())
  claim @bands == old @bands
  claim every c: Position, d: Position {
    spec is_changed = cell_of(c, d).index() == layout.index_of(a, b)
    identical(@at(c, d), if is_changed { none } else { (old self).at(c, d) })
  }

  claim every c: Position, d: Position {
    @lacks(c, d) == ((old self).lacks(c, d) or same_pair(c, d, a.position(), b.position()))
  } by {
    layout.cells_are_distinct(c, d, a.position(), b.position())
  }

  index = layout.index_of(a, b)
  proof layout.pair_is_in_row(a, b)
  @backlog.add(layout.band_of(a, b), index / tile_size, bit(index % tile_size))
}

// Marks all of a newcomer's pairs as missing, so that it inherits nothing from their cells.
internal fn Grid.enter(edit self, position: Position, taken: [Lanes]) {
  proved require @covers(position) and @bands <= taken.size
  claim @bands == old @bands
  claim every a: Position, b: Position {
    a == position or b == position or identical(@at(a, b), (old self).at(a, b))
  }

  claim every other: Position {
    if other != position and @covers(other) and is_among(taken, other) { @lacks(position, other) }
  }

  claim if (old self).marks_only(taken) and is_among(taken, position) { @marks_only(taken) }

  @backlog.add_position(position, taken[..@bands])
}

// Takes a position's pairs out of the backlog. Its records are left as they are.
internal fn Grid.leave(edit self, position: Position) {
  proved require @covers(position)
  claim @bands == old @bands
  claim every a: Position, b: Position {
    a == position or b == position or identical(@at(a, b), (old self).at(a, b))
  }

  claim every a: Position, b: Position {
    @lacks(a, b) == ((old self).lacks(a, b) and not is_before(position, @bands, a, b))
  }

  @backlog.remove_position(position, @bands)
}

// Gives the results of `from` to `to`. Where `to` has a result already, it gets
// `combine(its own, the other)`.
internal fn Grid.hand_over(
  edit self,
  from: Position,
  to: Position,
  taken: [Lanes],
  combine: fn(R, R) -> R,
) {
  require from != to, from < @bands * band_size, to < @bands * band_size
  proved require @bands <= taken.size
  claim @bands == old @bands and has_no_new_marks(old self, self)
  claim every a: Position, b: Position {
    a == to or b == to or identical(@at(a, b), (old self).at(a, b))
  }

  claim every other: Position {
    spec (own, given) = ((old self).at(to, other), (old self).at(from, other))
    if other != from and other != to and @covers(other) and is_among(taken, other) {
      identical(@at(to, other), merged(own, given, combine))
    }
  }

  (source, target) = (address_of(from), address_of(to))
  for band in 0..@bands {
    invariant has_handed_over(old self, self, from, to, taken, band, combine)
    invariant has_no_new_marks(old self, self)

    @prefetch_strip(source, band + prefetch_distance)
    @prefetch_strip(target, band + prefetch_distance)
    others = taken[band] & ~layout.lanes_of(from, band) & ~layout.lanes_of(to, band)
    @hand_over_strip(from, to, band, others, combine)
  }
}

inline fn Grid.hand_over_strip(
  edit self,
  from: Position,
  to: Position,
  band: Band,
  others: Lanes,
  combine: fn(R, R) -> R,
) {
  proved require from != to and @covers(from) and @covers(to) and band < @bands
  proved require (others & (layout.lanes_of(from, band) | layout.lanes_of(to, band))) == 0
  claim @bands == old @bands and has_no_new_marks(old self, self)
  claim every a: Position, b: Position {
    spec (was, other) = ((old self).at(a, b), partner_of(to, a, b))
    spec is_changed = is_in_strip(to, band, a, b) and (others & lane_bit(other)) != 0
    identical(
      @at(a, b),
      if is_changed { merged(was, (old self).at(from, other), combine) } else { was },
    )
  }

  given = others & ~@backlog.lanes_with(from, band)
  gained = given & @backlog.lanes_with(to, band)
  (source, target) = (strip_of(from, band, given), strip_of(to, band, given))
  source_places = layout.places_of(from, band)
  target_places = layout.places_of(to, band)
  prove every other: Position {
    if other / band_size == band and (others & lane_bit(other)) != 0 {
      other != from
        and other != to
        and ((given & lane_bit(other)) != 0) == not @lacks(from, other)
        and ((gained & lane_bit(other)) != 0) == (not @lacks(from, other) and @lacks(to, other))
    }
  }

  var rest: u64 = given
  while rest != 0 {
    decreases rest
    invariant every k: layout.Place {
      if has_bit(rest, k) { k < band_size and (given & lane_bit(k)) != 0 }
    }

    invariant every a: Position, b: Position {
      spec other = partner_of(to, a, b)
      spec (own, record) = (stored(old @records, a, b), stored(old @records, from, other))
      spec is_done = (given & lane_bit(other)) != 0 and not has_bit(rest, other % band_size)
      identical(
        stored(@records, a, b),
        if not (is_in_strip(to, band, a, b) and is_done) {
          own
        } else if (gained & lane_bit(other)) != 0 {
          record
        } else {
          merged(own, record, combine)
        },
      )
    }

    lane = take_lowest(edit rest)
    spec other = layout.position_at(band, lane)
    proof {
      layout.strip_has_cell(from, band, given, lane)
      layout.strip_has_cell(to, band, given, lane)
      pair_has_tile(self, from, other)
      pair_has_tile(self, to, other)
      stored_is_in_cell(@records, from, other)
      stored_is_in_cell(@records, to, other)
    }

    record = @records[source.tile * tile_size + source_places[lane]]
    prove identical(stored(old @records, from, other), some(record))
    spec before = @records
    edit own = @records[target.tile * tile_size + target_places[lane]]
    prove identical(stored(old @records, to, other), some(own))
    own = if (gained & lane_bit(lane)) != 0 { record } else { combine(own, record) }
    proof one_pair_is_written(before, to, other, own)
  }

  if gained != 0 { @backlog.remove_strip(to, band, gained) }
  prove every a: Position, b: Position {
    spec is_gained = is_in_strip(to, band, a, b) and (gained & lane_bit(partner_of(to, a, b))) != 0
    @lacks(a, b) == ((old self).lacks(a, b) and not is_gained)
  }

  prove every other: Position { cell_of(to, other) == cell_of(other, to) }
}

// The result that a merge leaves, given those that the kept and the absorbed candidate had.
pub spec fn merged<R: Plain>(own: R?, given: R?, combine: fn(R, R) -> R) -> R? {
  if own is some(first) and given is some(second) { combine(first, second) } else { own else given }
}

// The pairs of one position go to another.
pub data Move { from: Address, to: Address }

pub spec fn Move.is_valid(self) -> Bool {
  @from.is_valid() and @to.is_valid() and @to.position() < @from.position()
}

// Whether these moves go from `extent` or above to below it, and are in order.
pub spec fn is_plan(moves: [Move], extent: Int) -> Bool {
  are_in_order(moves)
    and every move in moves { move.to.position() < extent <= move.from.position() }
}

// Whether each `from` is lower than those before it, and each `to` is higher.
spec fn are_in_order(moves: [Move]) -> Bool {
  (every move in moves { move.is_valid() }) and every j in 0..moves.size {
    every i in 0..j {
      moves[i].to.position() < moves[j].to.position()
        and moves[i].from.position() > moves[j].from.position()
    }
  }
}

// Where whatever is at a position was before these moves. Each one leaves its gap behind.
pub spec fn origin(moves: [Move], position: Position) -> Position {
  last = moves.last() else return position
  origin(moves[..moves.size - 1], swapped(last.from.position(), last.to.position(), position))
}

pub spec fn swapped(from: Position, to: Position, position: Position) -> Position {
  if position == to { from } else if position == from { to } else { position }
}

// Moves some positions' pairs into gaps.
internal fn Grid.move_all(edit self, moves: [Move], extent: PositionCount) {
  proved require is_plan(moves, extent) and @are_gaps(moves)
  claim never panics
  claim @bands == old @bands
  claim every a: Position, b: Position {
    @lacks(a, b) == (old self).lacks(origin(moves, a), origin(moves, b))
  }

  claim every a: Position, b: Position {
    if a != b and a < extent and b < extent {
      identical(@at(a, b), (old self).at(origin(moves, a), origin(moves, b)))
    }
  }

  @sweep(moves, extent)
  spec swept = @records
  @copy_among(moves)
  proof records_are_moved(old @records, swept, @records, moves, extent)
  @move_all_marks(moves)
}

// Copies each moved position's records with those that stay. It's one sweep through the tiles, so
// that gaps which share a tile fetch it only once. Strips are copied whole, which also writes
// leftovers to the cells of positions that aren't taken.
inline fn Grid.sweep(edit self, moves: [Move], extent: PositionCount) {
  proved require is_plan(moves, extent) and @covers_all(moves)
  claim never panics
  claim @bands == old @bands and identical(@backlog, old @backlog)
  claim has_swept(old @records, @records, moves, extent, layout.bands_for(extent), 0)

  rows_ahead = 1 + prefetch_distance / max(moves.size, 1)
  for row in 0..layout.bands_for(extent) {
    invariant has_swept(old @records, @records, moves, extent, row, 0)

    ahead = layout.tile_below(layout.tiles_for(row), row, rows_ahead) * tile_size
    for i, move in moves {
      invariant has_swept(old @records, @records, moves, extent, row, i)

      if move.to.band() > row { break }
      spec before = @records
      if move.to.band() == row {
        @move_row(move)
      } else {
        @prefetch_column(ahead + move.to.column)
        @move_column(move, row)
      }

      proof sweep_goes_on(old @records, before, @records, moves, extent, row, i)
    }
  }
}

// Copies the records that a move puts in its gap's own row of tiles.
fn Grid.move_row(edit self, move: Move) {
  proved require move.is_valid() and @covers(move.from.position())
  claim never panics
  claim @bands == old @bands and identical(@backlog, old @backlog)
  claim has_copied(old @records, @records, move, 0, (move.to.band() + 1) * band_size)

  own = move.to.band()
  for band in 0..own {
    invariant has_copied(old @records, @records, move, 0, band * band_size)

    (source, target) = (move.from.row + band * tile_size, move.to.row + band * tile_size)
    @prefetch_row(source + prefetch_distance * tile_size)
    @prefetch_row(target + prefetch_distance * tile_size)
    for k in 0..band_size {
      invariant has_copied(old @records, @records, move, 0, band * band_size + k)

      proof {
        rows_have_records(self, move.from.band())
        rows_have_records(self, own)
        layout.index_in_row(move.from, band, k)
        layout.index_in_row(move.to, band, k)
        copy_goes_on(old @records, @records, move, 0, band * band_size + k, source + place_of(0, k))
      }

      @records[target + place_of(0, k)] = @records[source + place_of(0, k)]
    }
  }

  for lane in 0..band_size {
    invariant has_copied(old @records, @records, move, 0, own * band_size + lane)

    other = address_of(layout.position_at(own, lane))
    proof {
      pair_has_tile(self, move.from.position(), other.position())
      pair_has_tile(self, move.to.position(), other.position())
      layout.addresses_add_up(move.from.position(), other.position())
      layout.addresses_add_up(move.to.position(), other.position())
      copy_goes_on(
        old @records,
        @records,
        move,
        0,
        other.position(),
        layout.index_of(move.from, other),
      )
    }

    @records[layout.index_of(move.to, other)] = @records[layout.index_of(move.from, other)]
  }
}

// Copies the records that a move puts in a later row of tiles than its gap's.
inline fn Grid.move_column(edit self, move: Move, row: Band) {
  proved require move.is_valid() and @covers(move.from.position())
  proved require move.to.band() < row <= move.from.band()
  claim never panics
  claim @bands == old @bands and identical(@backlog, old @backlog)
  claim has_copied(old @records, @records, move, row * band_size, (row + 1) * band_size)

  source = move.from.row + row * tile_size
  target = layout.tiles_for(row) * tile_size + move.to.column
  @records.prefetch(source + 2 * tile_size)
  for k in 0..band_size {
    invariant has_copied(old @records, @records, move, row * band_size, row * band_size + k)

    proof {
      rows_have_records(self, move.from.band())
      pair_has_tile(self, move.to.position(), layout.position_at(row, k))
      layout.index_in_row(move.from, row, k)
      layout.index_in_column(move.to, row, k)
      copy_goes_on(
        old @records,
        @records,
        move,
        row * band_size,
        row * band_size + k,
        source + place_of(0, k),
      )
    }

    @records[target + place_of(k, 0)] = @records[source + place_of(0, k)]
  }
}

// The sweep gives each pair of two moved positions a leftover, so this has to come after it.
inline fn Grid.copy_among(edit self, moves: [Move]) {
  proved require are_in_order(moves) and @covers_all(moves)
  claim never panics
  claim @bands == old @bands and identical(@backlog, old @backlog)
  claim has_copied_among(old @records, @records, moves, moves.size, 0)

  for i, later in moves {
    invariant has_copied_among(old @records, @records, moves, i, 0)

    for j, earlier in moves[..i] {
      invariant has_copied_among(old @records, @records, moves, i, j)

      proof {
        layout.index_of_ordered(later.to, earlier.to)
        layout.index_of_ordered(earlier.from, later.from)
        pair_has_tile(self, later.to.position(), earlier.to.position())
        pair_has_tile(self, earlier.from.position(), later.from.position())
        copy_among_goes_on(old @records, @records, moves, i, j)
      }

      @records[later.to.row + earlier.to.column] = @records[earlier.from.row + later.from.column]
    }
  }
}

inline fn Grid.move_all_marks(edit self, moves: [Move]) {
  proved require are_in_order(moves) and @are_gaps(moves)
  claim never panics
  claim @bands == old @bands and identical(@records, old @records)
  claim every a: Position, b: Position {
    @lacks(a, b) == (old self).lacks(origin(moves, a), origin(moves, b))
  }

  if @backlog.is_empty() { return }
  for i, move in moves {
    invariant @marks_are_covered()
    invariant every j in i..moves.size { @has_no_marks(moves[j].to.position()) }
    invariant every a: Position, b: Position {
      @lacks(a, b) == (old self).lacks(origin(moves[..i], a), origin(moves[..i], b))
    }

    proof origin_after(moves[..i], move, moves[..i + 1])
    @move_marks(move.from.position(), move.to.position())
  }
}

fn Grid.move_marks(edit self, from: Position, to: Position) {
  proved require @covers(from) and @covers(to) and @marks_are_covered() and @has_no_marks(to)
  claim never panics
  claim @bands == old @bands and identical(@records, old @records)
  claim every a: Position, b: Position {
    @lacks(a, b) == (old self).lacks(swapped(from, to, a), swapped(from, to, b))
  }

  for band in 0..@bands {
    invariant every a: Position, b: Position {
      @lacks(a, b)
        == if is_before(from, band, a, b) or is_before(to, band, a, b) {
          (old self).lacks(swapped(from, to, a), swapped(from, to, b))
        } else {
          (old self).lacks(a, b)
        }
    }

    @backlog.prefetch(strip_of(to, min(band + backlog.prefetch_distance, @bands - 1), 0).tile)
    missing = @backlog.lanes_with(from, band)
    if missing == 0 { continue }
    @backlog.remove_strip(from, band, missing)
    @backlog.add_strip(to, band, missing)
  }
}

// Visits each of a position's results, along its row and then down its column. `visit` gets the
// other position's label. `simd` keeps this from being inlined, where a search for the best result
// would get conditional moves that each wait for the last.
internal simd fn Grid.each_result<R: Plain, L: Plain, E>(
  self,
  position: Position,
  taken: [Lanes],
  has_gaps: Bool,
  labels: [L],
  visit: fn(L, R) fails E,
) fails E {
  proved require @covers(position) and @bands <= taken.size
  proved require has_gaps or are_taken_before(taken, @bands - 1)
  proved require labels_cover(labels, taken)
  claim before visit_result<R, L>(other, label, record, _) {
    @is_next(position, taken, labels, other, label, record)
  }

  claim if succeeds { @has_walked(position, taken, labels, 0, @bands * band_size) }

  if has_gaps or not @backlog.is_empty() {
    @walk(position, taken, false, labels, visit)
  } else {
    @walk(position, taken, true, labels, visit)
  }
}

// Whether every position is taken in the bands before this one.
pub spec fn are_taken_before(taken: [Lanes], band: Int) -> Bool {
  every p: Position {
    if p / band_size < band { is_among(taken, p) }
  }
}

pub spec fn Grid.has_result(self, position: Position, taken: [Lanes], other: Position) -> Bool {
  other != position and is_among(taken, other) and not @lacks(position, other)
}

// Whether a walk may pass these to visit_result now. They have to be a result and its partner, who
// comes after those so far.
pub spec fn Grid.is_next<R: Plain, L: Plain>(
  self,
  position: Position,
  taken: [Lanes],
  labels: [L],
  other: Position,
  label: L,
  record: R,
) -> Bool {
  @has_result(position, taken, other)
    and identical(@at(position, other), some(record))
    and is_label(labels, other, label)
    and every visit_result<R, L>(earlier, its_label, _, _) returned _ {
      earlier < other and is_among(taken, earlier) and is_label(labels, earlier, its_label)
    }
}

// Whether visit_result has had the results with the positions from `first` to just before `end`.
pub spec fn Grid.has_walked<R: Plain, L: Plain>(
  self,
  position: Position,
  taken: [Lanes],
  labels: [L],
  first: Int,
  end: Int,
) -> Bool {
  (every other: Position {
    if first <= other < end and @has_result(position, taken, other) {
      visit_result<R, L>(other) returned _
    }
  })
    and every visit_result<R, L>(other, label, _, _) returned _ {
      first <= other < end and is_among(taken, other) and is_label(labels, other, label)
    }
}

pub spec fn is_label<L: Plain>(labels: [L], position: Position, label: L) -> Bool {
  position < labels.size and identical(labels[position], label)
}

// With `is_full`, only the last band can have a lane that isn't taken, and no result is missing.
// It's a literal in each call, so the loops for a full triangle have no tests.
inline fn Grid.walk<R: Plain, L: Plain, E>(
  self,
  position: Position,
  taken: [Lanes],
  is_full: Bool,
  labels: [L],
  visit: fn(L, R) fails E,
) fails E {
  proved require @covers(position) and @bands <= taken.size
  proved require not is_full or (are_taken_before(taken, @bands - 1) and @backlog.is_empty())
  proved require labels_cover(labels, taken)
  claim before visit_result<R, L>(other, label, record, _) {
    @is_next(position, taken, labels, other, label, record)
  }

  claim if succeeds { @has_walked(position, taken, labels, 0, @bands * band_size) }

  (own, lane) = (position / band_size, position % band_size)

  // Callers mostly walk the positions in order. So each walk also asks for an eighth of the next
  // band's records, which then arrive while this one computes.
  next_row = layout.tiles_for(own) + own + 1
  for band in 0..own {
    invariant @has_walked(position, taken, labels, 0, band * band_size)

    tile = layout.tile_of(own, band)
    proof whole_strip_has_results(self, position, taken, band)
    @prefetch_row((tile + prefetch_distance) * tile_size + place_of(lane, 0))
    @records.prefetch(next_row * tile_size + (lane * own + band) * band_size)
    if is_full or @is_whole(taken[band], tile, layout.row_mask(lane)) {
      @visit_whole_strip(position, taken, band, tile, true, labels, visit)
    } else {
      @visit_strip(position, taken, band, labels, visit)
    }
  }

  @visit_strip(position, taken, own, labels, visit)
  last = @bands - 1
  for band in own + 1..last {
    invariant @has_walked(position, taken, labels, 0, band * band_size)

    tile = layout.tile_of(band, own)
    proof whole_strip_has_results(self, position, taken, band)
    ahead = layout.tile_below(tile, band, prefetch_distance)
    @prefetch_column(ahead * tile_size + place_of(0, lane))
    @records.prefetch((tile + 1) * tile_size + lane * band_size)
    if not is_full { @backlog.prefetch(ahead) }
    if is_full or @is_whole(taken[band], tile, layout.column_mask(lane)) {
      @visit_whole_strip(position, taken, band, tile, false, labels, visit)
    } else {
      @visit_strip(position, taken, band, labels, visit)
    }
  }

  if own < last { @visit_strip(position, taken, last, labels, visit) }
}

// The strip is in a row of this tile, or else in a column.
inline fn Grid.visit_whole_strip<R: Plain, L: Plain, E>(
  self,
  position: Position,
  taken: [Lanes],
  band: Band,
  tile: Tile,
  is_row: Bool,
  labels: [L],
  visit: fn(L, R) fails E,
) fails E {
  spec own = position / band_size
  proved require if is_row {
    band < own and tile == layout.tile_of(own, band)
  } else {
    band > own and tile == layout.tile_of(band, own)
  }

  proved require labels_cover(labels, taken) and @covers(position) and band < @bands

  proved require @has_all_results(position, taken, band)
  claim before visit_result<R, L>(other, label, record, _) {
    other / band_size == band and @is_next(position, taken, labels, other, label, record)
  }

  claim if succeeds {
    @has_walked(position, taken, labels, band * band_size, (band + 1) * band_size)
  }

  proof pair_has_tile(self, position, layout.position_at(band, 0))
  prove @has_result(position, taken, layout.position_at(band, 7))
  lane = position % band_size
  (others, records) = (labels_of_band(labels, band), @tile(tile))
  for k in 0..band_size {
    invariant @has_walked(position, taken, labels, band * band_size, band * band_size + k)

    place = if is_row { place_of(lane, k) } else { place_of(k, lane) }
    proof result_is_in_cell(self, position, layout.position_at(band, k), tile, place)
    visit_result(layout.position_at(band, k), others[k], records[place], visit)
  }
}

inline fn Grid.visit_strip<R: Plain, L: Plain, E>(
  self,
  position: Position,
  taken: [Lanes],
  band: Band,
  labels: [L],
  visit: fn(L, R) fails E,
) fails E {
  proved require band < taken.size
  proved require labels_cover(labels, taken) and @covers(position) and band < @bands
  claim before visit_result<R, L>(other, label, record, _) {
    other / band_size == band and @is_next(position, taken, labels, other, label, record)
  }

  claim if succeeds {
    @has_walked(position, taken, labels, band * band_size, (band + 1) * band_size)
  }

  (tile, found) = @find_results(position, taken, band)
  records = @tile(tile)
  spec var done = 0, next = band * band_size
  var rest = found
  while rest != 0 {
    decreases rest
    invariant is_rest_from(found, done, rest) and band * band_size <= next <= (band + 1) * band_size
    invariant @is_strip_rest(position, taken, band, found, done, next)
    invariant @has_walked(position, taken, labels, band * band_size, next)

    place = take_lowest(edit rest)
    other = layout.partner_at(position, band, place)
    proof strip_goes_on(self, position, taken, band, found, done, next, place)
    visit_result(other, labels[other], records[place], visit)
    spec done = place + 1
    spec next = other + 1
  }
}

// A strip's tile, and the places in it that have a result.
inline fn Grid.find_results(self, position: Position, taken: [Lanes], band: Band) -> (Tile, u64) {
  proved require band < taken.size and band < @bands and @covers(position)
  spec whole = strip_of(position, band, taken[band])
  claim never panics
  claim result.0 == whole.tile and @has_tile(result.0)
  claim @is_strip_rest(position, taken, band, result.1, 0, band * band_size)
  claim every k: layout.Place {
    if has_bit(result.1, k) {
      has_bit(whole.mask, k) and is_among(taken, layout.partner_at(position, band, k))
    }
  } by {
    if has_bit(whole.mask, k) { layout.place_has_partner(position, band, taken[band], k) }
  }

  strip = strip_of(position, band, taken[band])
  proof {
    pair_has_tile(self, position, layout.position_at(band, 0))
    layout.strip_has_cell(position, band, taken[band], 0)
  }

  found = strip.mask & ~@backlog.mask(strip.tile)
  proof strip_has_results(self, position, taken, band, found)
  (strip.tile, found)
}

pub inline fn visit_result<R: Plain, L: Plain, E>(
  _other: Position,
  label: L,
  record: R,
  visit: fn(L, R) fails E,
) fails E {
  visit(label, record)
}

// The lanes of a band whose positions have no result with this one.
internal inline fn Grid.missing_lanes(self, position: Position, band: Band) -> Lanes {
  proved require @covers(position) and band < @bands
  claim every other: Position {
    if other / band_size == band {
      has_bit(result, other % band_size) == (other != position and @lacks(position, other))
    }
  }

  @backlog.lanes_with(position, band)
}

// Visits the labels of each pair that has no result, in the order that they're stored.
internal fn Grid.each_missing<R: Plain, L: Plain, E>(self, labels: [L], visit: fn(L, L) fails E)
    fails E {
  proved require @has_labels_for_marks(labels)
  claim before visit_pair<L>(pair, low, high, _) {
    are_labels(labels, pair, low, high)
      and @lacks(pair.0, pair.1)
      and every visit_pair<L>(earlier, first, second, _) returned _ {
        earlier != pair and are_labels(labels, earlier, first, second)
      }
  }

  claim if succeeds { @has_visited(labels, rank_at(layout.max_bands, 0)) }

  proof backlog.marks_are_inside(@backlog)
  for row in 0..@backlog.bands() {
    invariant @has_visited(labels, rank_at(row, 0))

    if @backlog.is_done(row) { continue }
    for column in 0..row + 1 {
      invariant @has_visited(labels, rank_at(row, column))

      missing = @backlog.mask_at(row, column)
      proof tile_has_labels(self, labels, row, column, missing)
      if missing != 0 { visit_tile(row, column, missing, labels, visit) }
    }
  }
}

// Whether visit_pair has had the missing pairs below this rank, and no others.
pub spec fn Grid.has_visited<R: Plain, L: Plain>(self, labels: [L], end: Int) -> Bool {
  (every low: Position, high: Position {
    if low < high and @lacks(low, high) and rank_of(low, high) < end {
      visit_pair<L>((low, high)) returned _
    }
  })
    and every visit_pair<L>(pair, low, high, _) returned _ {
      are_labels(labels, pair, low, high) and rank_of(pair.0, pair.1) < end
    }
}

inline fn visit_tile<L: Plain, E>(
  row: Band,
  column: Band,
  missing: u64,
  labels: [L],
  visit: fn(L, L) fails E,
) fails E {
  proved require layout.has_only_pairs(row, column, missing)
  proved require has_labels_for_tile(labels, row, column, missing)
  claim before visit_pair<L>(pair, low, high, _) {
    are_labels(labels, pair, low, high)
      and is_in_tile(row, column, pair.0, pair.1)
      and has_bit(missing, place_of_pair(pair.0, pair.1))
      and every visit_pair<L>(earlier, first, second, _) returned _ {
        earlier != pair and are_labels(labels, earlier, first, second)
      }
  }

  claim if succeeds { has_visited_tile(row, column, missing, labels, tile_size) }

  if missing == u64.max_value() {
    (lows, highs) = (labels.chunk(column, band_size), labels.chunk(row, band_size))
    for place in 0..tile_size {
      invariant has_visited_tile(row, column, missing, labels, place)

      (low, high) = (lows[layout.column_lane(place)], highs[layout.row_lane(place)])
      visit_pair(pair_at(row, column, place), low, high, visit)
    }
  } else {
    spec var done = 0
    var rest = missing
    while rest != 0 {
      decreases rest
      invariant is_rest_from(missing, done, rest)
      invariant has_visited_tile(row, column, missing, labels, done)

      place = take_lowest(edit rest)
      pair = pair_at(row, column, place)
      visit_pair(pair, labels[pair.0], labels[pair.1], visit)
      spec done = place + 1
    }
  }
}

pub inline fn visit_pair<L: Plain, E>(
  _pair: (Position, Position),
  low: L,
  high: L,
  visit: fn(L, L) fails E,
) fails E {
  visit(low, high)
}

// Lists the first `count` pairs that each_missing would visit. `listed` gets their positions.
internal fn Grid.missing<R: Plain, L: Plain>(
  self,
  labels: [L],
  count: Size,
  edit listed: ProofOnly<List<(Position, Position)>>,
) -> List<(L, L)> {
  proved require count <= @missing_count() and listed.size == 0
  proved require @has_labels_for_marks(labels)
  claim never panics
  claim result.size == count and @is_list(labels, listed, result)
  claim if count == @missing_count() { @is_list_complete(listed, rank_at(layout.max_bands, 0)) }

  var pairs = List<(L, L)>()
  prove if @backlog.is_empty() { @is_list_complete(listed, rank_at(layout.max_bands, 0)) }
  if count == 0 { return pairs }

  // Whole tiles are listed, and the extra pairs are dropped at the end.
  pairs.reserve_exact(min(count + tile_size, @missing_count()))
  proof backlog.count_at_ends(@backlog)
  proof backlog.marks_are_inside(@backlog)
  for row in 0..@backlog.bands() {
    invariant pairs.size == @backlog.count_before(row, 0) and pairs.size <= count
    invariant @has_listed(labels, listed, pairs, rank_at(row, 0))

    proof backlog.count_past_row(@backlog, row)
    if @backlog.is_done(row) { continue }
    for column in 0..row + 1 {
      invariant pairs.size == @backlog.count_before(row, column) and pairs.size <= count
      invariant @has_listed(labels, listed, pairs, rank_at(row, column))

      proof backlog.count_past_tile(@backlog, row, column)
      missing = @backlog.mask_at(row, column)
      if missing == 0 { continue }

      // A caller who lists pairs is about to store their results.
      @prefetch_tile(layout.tile_of(row, column))
      @list_tile(row, column, missing, labels, edit listed, edit pairs)
      if pairs.size > count {
        pairs.truncate(count)
        listed = proof_only(listed[..count])
        return pairs
      }
    }
  }

  pairs
}

// Whether `listed` has missing pairs, in the order that they're stored, and `pairs` has their
// labels.
pub spec fn Grid.is_list<R: Plain, L: Plain>(
  self,
  labels: [L],
  listed: [(Position, Position)],
  pairs: [(L, L)],
) -> Bool {
  listed.size == pairs.size
    and (every i, pair in listed {
      are_labels(labels, pair, pairs[i].0, pairs[i].1) and @lacks(pair.0, pair.1)
    })
    and every j in 0..listed.size {
      every i in 0..j {
        rank_of(listed[i].0, listed[i].1) < rank_of(listed[j].0, listed[j].1)
      }
    }
}

// Whether a list has every missing pair below this rank.
pub spec fn Grid.is_list_complete(self, listed: [(Position, Position)], end: Int) -> Bool {
  every low: Position, high: Position {
    if low < high and @lacks(low, high) and rank_of(low, high) < end { listed.has((low, high)) }
  }
}

inline fn Grid.list_tile<R: Plain, L: Plain>(
  self,
  row: Band,
  column: Band,
  missing: u64,
  labels: [L],
  edit listed: ProofOnly<List<(Position, Position)>>,
  edit pairs: List<(L, L)>,
) {
  proved require column <= row and @backlog.is_mask_at(row, column, missing)
  proved require @has_listed(labels, listed, pairs, rank_at(row, column))
  proved require @has_labels_for_marks(labels)
  claim never panics
  claim @has_listed(labels, listed, pairs, rank_at(row, column + 1))
  claim pairs.size == old pairs.size + missing.count_ones()

  proof tile_has_labels(self, labels, row, column, missing)
  if missing == u64.max_value() {
    (lows, highs) = (labels.chunk(column, band_size), labels.chunk(row, band_size))
    for place in 0..tile_size {
      invariant pairs.size == old pairs.size + place
      invariant @has_listed(labels, listed, pairs, rank_at(row, column) + place)

      proof listing_goes_on(self, labels, listed, pairs, row, column, missing, place, place)
      pairs.push((lows[layout.column_lane(place)], highs[layout.row_lane(place)]))
      listed = proof_only(listed + [pair_at(row, column, place)])
    }
  } else {
    spec var done = 0
    var rest = missing
    while rest != 0 {
      decreases rest
      invariant is_rest_from(missing, done, rest)
      invariant pairs.size + rest.count_ones() == old pairs.size + missing.count_ones()
      invariant @has_listed(labels, listed, pairs, rank_at(row, column) + done)

      place = take_lowest(edit rest)
      proof listing_goes_on(self, labels, listed, pairs, row, column, missing, done, place)
      (low, high) = pair_at(row, column, place)
      pairs.push((labels[low], labels[high]))
      listed = proof_only(listed + [(low, high)])
      spec done = place + 1
    }
  }
}

// Stores a result for each pair that each_missing would visit.
internal fn Grid.fill_missing<R: Plain, L: Plain, E>(
  edit self,
  labels: [L],
  compute: fn(L, L) -> R fails E,
) fails E {
  proved require @has_labels_for_marks(labels)
  claim @bands == old @bands and has_filled(old self, self, labels)
  claim every a: Position, b: Position {
    if succeeds and a != b and @covers(a) and @covers(b) { @at(a, b) is not none }
  } by {
    none_means_marked(self, a, b)
  }

  claim before call_compute<R, L>(pair, low, high, _) {
    are_labels(labels, pair, low, high) and (old self).lacks(pair.0, pair.1)
  }

  for row in 0..@bands {
    invariant has_filled(old self, self, labels) and @is_filled_before(row, 0)

    if @backlog.is_done(row) { continue }
    for column in 0..row + 1 {
      invariant has_filled(old self, self, labels) and @is_filled_before(row, column)

      missing = @backlog.mask_at(row, column)
      if missing != 0 { @fill_tile(row, column, missing, labels, compute) }
    }
  }
}

// Whether the only change is that some pairs which lacked a result have got what call_compute
// returned for them.
pub spec fn has_filled<R: Plain, L: Plain>(before: Grid<R>, after: Grid<R>, labels: [L]) -> Bool {
  has_no_new_marks(before, after)
    and (every a: Position, b: Position {
      before.lacks(a, b) or identical(after.at(a, b), before.at(a, b))
    })
    and (every low: Position, high: Position {
      (call_compute<R, L>((low, high)) returned _)
        == (low < high and before.lacks(low, high) and not after.lacks(low, high))
    })
    and every call_compute<R, L>(pair, low, high, _) returned record {
      are_labels(labels, pair, low, high) and identical(after.at(pair.0, pair.1), some(record))
    }
}

pub spec fn are_labels<L: Plain>(labels: [L], pair: (Position, Position), low: L, high: L) -> Bool {
  pair.0 < pair.1 and is_label(labels, pair.0, low) and is_label(labels, pair.1, high)
}

inline fn Grid.fill_tile<R: Plain, L: Plain, E>(
  edit self,
  row: Band,
  column: Band,
  missing: u64,
  labels: [L],
  compute: fn(L, L) -> R fails E,
) fails E {
  proved require column <= row < @bands and @backlog.is_mask_at(row, column, missing)
  proved require @has_labels_for_marks(labels)
  claim @bands == old @bands and has_filled(old self, self, labels)
  claim before call_compute<R, L>(pair, low, high, _) {
    are_labels(labels, pair, low, high) and (old self).lacks(pair.0, pair.1)
  }

  claim every low: Position, high: Position {
    if succeeds and is_in_tile(row, column, low, high) { not @lacks(low, high) }
  }

  tile = layout.tile_of(row, column)
  @prefetch_tile(tile + prefetch_distance)

  // The tile leaves the backlog in one step, so a failure has to say how far it got.
  var reached: layout.Place = 0
  proof tile_has_labels(self, labels, row, column, missing)
  compute_tile(edit @tile(tile), row, column, missing, labels, edit reached, compute) catch e {
    @backlog.remove(row, tile, bit(reached) - 1)
    proof tile_is_filled(old self, self, row, column, missing, reached)
    fail e
  }

  @backlog.remove(row, tile, missing)
  proof tile_is_filled(old self, self, row, column, missing, tile_size)
}

// Computes the records at some places of a tile. If that fails, `reached` is the place where it
// did.
inline fn compute_tile<R: Plain, L: Plain, E>(
  edit records: [R],
  row: Band,
  column: Band,
  missing: u64,
  labels: [L],
  edit reached: layout.Place,
  compute: fn(L, L) -> R fails E,
) fails E {
  proved require records.size == tile_size and layout.has_only_pairs(row, column, missing)
  proved require has_labels_for_tile(labels, row, column, missing)
  claim before call_compute<R, L>(pair, low, high, _) {
    are_labels(labels, pair, low, high)
      and is_in_tile(row, column, pair.0, pair.1)
      and has_bit(missing, place_of_pair(pair.0, pair.1))
  }

  claim has_computed(
    old records,
    records,
    row,
    column,
    missing,
    labels,
    if fails { reached } else { tile_size },
  )

  if missing == u64.max_value() {
    (lows, highs) = (labels.chunk(column, band_size), labels.chunk(row, band_size))
    for place in 0..tile_size {
      invariant has_computed(old records, records, row, column, missing, labels, place)

      reached = place
      (low, high) = (lows[layout.column_lane(place)], highs[layout.row_lane(place)])
      records[place] = call_compute(pair_at(row, column, place), low, high, compute)
    }
  } else {
    spec var done = 0
    var rest = missing
    while rest != 0 {
      decreases rest
      invariant is_rest_from(missing, done, rest)
      invariant has_computed(old records, records, row, column, missing, labels, done)

      place = take_lowest(edit rest)
      reached = place
      pair = pair_at(row, column, place)
      records[place] = call_compute(pair, labels[pair.0], labels[pair.1], compute)
      spec done = place + 1
    }
  }
}

// A claim can't ask about a closure's calls, so it asks about those of this function.
pub inline fn call_compute<R: Plain, L: Plain, E>(
  _pair: (Position, Position),
  low: L,
  high: L,
  compute: fn(L, L) -> R fails E,
) -> R fails E {
  compute(low, high)
}

// A walk can't claim that it never panics, since its closure might. This can, which makes its
// callers' proofs shorter.
inline fn labels_of_band<L: Plain>(labels: [L], band: Band) -> [L] {
  proved require (band + 1) * band_size <= labels.size
  claim never panics

  labels.chunk(band, band_size)
}

// Whether a strip has a result in each of its eight cells.
inline fn Grid.is_whole(self, lanes: Lanes, tile: Tile, places: u64) -> Bool {
  lanes == all_lanes and (@backlog.mask(tile) & places) == 0
}

inline fn Grid.tile(self, tile: Tile) -> edit [R] { @records.chunk(tile, tile_size) }

// A cache line holds about twelve records of a float and a byte.
inline fn Grid.prefetch_tile(self, tile: Tile) {
  for place in 0..tile_size by 12 { @records.prefetch(tile * tile_size + place) }
}

// These take the index of a strip's first cell. Two neighboring cells usually share a cache line.
inline fn Grid.prefetch_row(self, first: Int) {
  for k in 0..band_size by 2 { @records.prefetch(first + place_of(0, k)) }
}

inline fn Grid.prefetch_column(self, first: Int) {
  for k in 0..band_size by 2 { @records.prefetch(first + place_of(k, 0)) }
}

// A column's tiles are ever further apart, so the processor can't guess the next one.
inline fn Grid.prefetch_strip(self, address: Address, band: Int) {
  if band < address.band() {
    @prefetch_row(address.row + band * tile_size)
  } else if band < @bands {
    first = layout.tiles_for(band) * tile_size + address.column
    @prefetch_column(first)
    @backlog.prefetch(first / tile_size)
  }
}
