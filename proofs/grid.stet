// The terms and lemmas of the grid's proofs.

part of grid

// The other half of a pair that has this position in it.
spec fn partner_of(position: Position, a: Position, b: Position) -> Position {
  if a == position { b } else { a }
}

// What's in a pair's cell, whether or not it's a result.
spec fn stored<R: Plain>(records: [R], a: Position, b: Position) -> R? {
  opaque

  index = cell_of(a, b).index()
  if index < records.size { records[index] } else { none }
}

// Whether the only change is that `to` has merged in the results that `from` has with the taken
// positions below a band.
spec fn has_handed_over<R: Plain>(
  before: Grid<R>,
  after: Grid<R>,
  from: Position,
  to: Position,
  taken: [Lanes],
  band: Int,
  combine: fn(R, R) -> R,
) -> Bool {
  every a: Position, b: Position {
    spec (was, other) = (before.at(a, b), partner_of(to, a, b))
    spec is_changed = is_before(to, band, a, b) and other != from and is_among(taken, other)
    identical(
      after.at(a, b),
      if is_changed { merged(was, before.at(from, other), combine) } else { was },
    )
  }
}

pub spec fn has_no_new_marks<R: Plain>(before: Grid<R>, after: Grid<R>) -> Bool {
  every a: Position, b: Position {
    if after.lacks(a, b) { before.lacks(a, b) }
  }
}

spec fn Grid.marks_are_covered(self) -> Bool {
  every a: Position, b: Position {
    if @lacks(a, b) { a != b and @covers(a) and @covers(b) }
  }
}

spec fn Grid.has_no_marks(self, position: Position) -> Bool {
  every a: Position, b: Position {
    if @lacks(a, b) { a != position and b != position }
  }
}

// Whether these moves go from inside the grid to positions that have no marks.
pub spec fn Grid.are_gaps(self, moves: [Move]) -> Bool {
  @marks_are_covered()
    and @covers_all(moves)
    and every move in moves { @has_no_marks(move.to.position()) }
}

spec fn Grid.covers_all(self, moves: [Move]) -> Bool {
  every move in moves { @covers(move.from.position()) }
}

pub proof fn origin_after(earlier: [Move], last: Move, all: [Move]) {
  require all == earlier + [last]
  claim every p: Position {
    origin(all, p) == origin(earlier, swapped(last.from.position(), last.to.position(), p))
  }

  prove all[..all.size - 1] == earlier
}

proof fn stored_in_either_order<R: Plain>(records: [R], a: Position, b: Position) {
  about stored(records, a, b)
  claim identical(stored(records, a, b), stored(records, b, a))
}

proof fn stored_is_in_cell<R: Plain>(records: [R], a: Position, b: Position) {
  spec index = cell_of(a, b).index()
  claim if index < records.size { identical(stored(records, a, b), some(records[index])) }

  unfold stored
}

// A write to a pair's cell changes that pair and no other.
proof fn one_pair_is_written<R: Plain>(records: [R], c: Position, d: Position, record: R) {
  spec index = cell_of(c, d).index()
  claim if index < records.size {
    every a: Position, b: Position {
      identical(
        stored(records.with_item_at(index, record), a, b),
        if same_pair(a, b, c, d) { some(record) } else { stored(records, a, b) },
      )
    }
  }

  prove every a: Position, b: Position {
    (cell_of(a, b).index() == index) == same_pair(a, b, c, d)
  } by {
    layout.cells_are_distinct(a, b, c, d)
  }
}

// Whether the only change is to the pairs of a move's gap with the positions from `first` to just
// before `end`, and those that matter now hold what the moved position had.
spec fn has_copied<R: Plain>(before: [R], after: [R], move: Move, first: Int, end: Int) -> Bool {
  opaque

  (from, to) = (move.from.position(), move.to.position())
  after.size == before.size
    and (every a: Position, b: Position {
      (a == to and first <= b < end)
        or (b == to and first <= a < end)
        or identical(stored(after, a, b), stored(before, a, b))
    })
    and every other: Position {
      if first <= other < end and other < from and other != to {
        identical(stored(after, to, other), stored(before, from, other))
      }
    }
}

proof fn copy_goes_on<R: Plain>(
  before: [R],
  now: [R],
  move: Move,
  first: Int,
  other: Position,
  source: Int,
) {
  spec (from, to) = (move.from.position(), move.to.position())
  spec target = cell_of(to, other).index()

  require move.is_valid(), first <= other, has_copied(before, now, move, first, other)
  require other >= from or source == cell_of(from, other).index()

  claim if 0 <= source < now.size and target < now.size {
    has_copied(before, now.with_item_at(target, now[source]), move, first, other + 1)
  }

  unfold has_copied
  if 0 <= source < now.size {
    prove other >= from or identical(stored(now, from, other), some(now[source]))
    one_pair_is_written(now, to, other, now[source])
  }
}

spec fn is_gap(moves: [Move], position: Position) -> Bool {
  any move in moves { move.to.position() == position }
}

// Whether a sweep has done the rows before this one, and the first `done` moves in this one.
spec fn has_swept<R: Plain>(
  before: [R],
  after: [R],
  moves: [Move],
  extent: Int,
  row: Int,
  done: Int,
) -> Bool {
  after.size == before.size
    and (every a: Position, b: Position {
      is_gap(moves, a) or is_gap(moves, b) or identical(stored(after, a, b), stored(before, a, b))
    })
    and every i, move in moves {
      every other: Position {
        spec (from, to) = (move.from.position(), move.to.position())
        if other < extent
            and not is_gap(moves, other)
            and max(to, other) / band_size < row + Int(i < done) {
          identical(stored(after, to, other), stored(before, from, other))
        }
      }
    }
}

proof fn sweep_goes_on<R: Plain>(
  start: [R],
  before: [R],
  after: [R],
  moves: [Move],
  extent: Int,
  row: Band,
  i: Size,
) {
  require is_plan(moves, extent), i < moves.size, moves[i].to.band() <= row
  require has_swept(start, before, moves, extent, row, i)
  require has_copied(
    before,
    after,
    moves[i],
    if moves[i].to.band() == row { 0 } else { row * band_size },
    (row + 1) * band_size,
  )
  claim has_swept(start, after, moves, extent, row, i + 1)

  unfold has_copied
  prove is_gap(moves, moves[i].to.position()) and not is_gap(moves, moves[i].from.position())
}

// Whether the only change is to pairs of two gaps, and those before the pair of these two moves now
// hold what the moved positions had.
spec fn has_copied_among<R: Plain>(
  before: [R],
  after: [R],
  moves: [Move],
  later: Int,
  earlier: Int,
) -> Bool {
  after.size == before.size
    and (every a: Position, b: Position {
      (is_gap(moves, a) and is_gap(moves, b))
        or identical(stored(after, a, b), stored(before, a, b))
    })
    and every i in 0..moves.size {
      every j in 0..i {
        if i < later or (i == later and j < earlier) {
          identical(
            stored(after, moves[i].to.position(), moves[j].to.position()),
            stored(before, moves[i].from.position(), moves[j].from.position()),
          )
        }
      }
    }
}

proof fn copy_among_goes_on<R: Plain>(before: [R], now: [R], moves: [Move], i: Size, j: Size) {
  require are_in_order(moves), j < i < moves.size, has_copied_among(before, now, moves, i, j)

  spec target = moves[i].to.row + moves[j].to.column
  spec source = moves[j].from.row + moves[i].from.column
  claim if source < now.size and target < now.size {
    has_copied_among(before, now.with_item_at(target, now[source]), moves, i, j + 1)
  }

  layout.index_of_ordered(moves[i].to, moves[j].to)
  layout.index_of_ordered(moves[j].from, moves[i].from)
  if source < now.size {
    prove identical(
      stored(now, moves[j].from.position(), moves[i].from.position()),
      some(now[source]),
    )
    prove is_gap(moves, moves[i].to.position()) and is_gap(moves, moves[j].to.position())
    prove not is_gap(moves, moves[i].from.position())
    one_pair_is_written(now, moves[i].to.position(), moves[j].to.position(), now[source])
  }
}

proof fn origin_in_plan(moves: [Move], position: Position) {
  require are_in_order(moves)
  decreases moves.size
  claim every move in moves {
    if move.to.position() == position { origin(moves, position) == move.from.position() }
  }

  claim if every move in moves {
    move.to.position() != position and move.from.position() != position
  } {
    origin(moves, position) == position
  }

  if moves.last() is some(last) {
    origin_in_plan(
      moves[..moves.size - 1],
      swapped(last.from.position(), last.to.position(), position),
    )
  }
}

proof fn records_are_moved<R: Plain>(
  before: [R],
  swept: [R],
  after: [R],
  moves: [Move],
  extent: PositionCount,
) {
  require is_plan(moves, extent)
  require has_swept(before, swept, moves, extent, layout.bands_for(extent), 0)
  require has_copied_among(swept, after, moves, moves.size, 0)
  claim every a: Position, b: Position {
    if a != b and a < extent and b < extent {
      identical(stored(after, a, b), stored(before, origin(moves, a), origin(moves, b)))
    }
  } by {
    origin_in_plan(moves, a)
    origin_in_plan(moves, b)
    cases is_gap(moves, a), is_gap(moves, b)
  }
}

// Whether the only change to a tile is that its missing places below `end` have been computed.
spec fn has_computed<R: Plain, L: Plain>(
  before: [R],
  after: [R],
  row: Band,
  column: Band,
  missing: u64,
  labels: [L],
  end: Int,
) -> Bool {
  before.size == tile_size
    and after.size == tile_size
    and (every k: layout.Place {
      (has_bit(missing, k) and k < end) or identical(after[k], before[k])
    })
    and (every k: layout.Place {
      if has_bit(missing, k) and k < end {
        call_compute<R, L>(layout.pair_at(row, column, k)) returned _
      }
    })
    and every call_compute<R, L>(pair, low, high, _) returned record {
      spec place = place_of_pair(pair.0, pair.1)
      is_in_tile(row, column, pair.0, pair.1)
        and has_bit(missing, place)
        and place < end
        and are_labels(labels, pair, low, high)
        and identical(after[place], record)
    }
}

// Says of pairs what's known of a tile's places, once those below `end` have been filled.
proof fn tile_is_filled<R: Plain>(
  before: Grid<R>,
  after: Grid<R>,
  row: Band,
  column: Band,
  missing: u64,
  end: Int,
) {
  spec tile = layout.tile_of(row, column)
  spec first = tile * tile_size

  require column <= row, before.backlog.is_mask_at(row, column, missing)
  require first + tile_size <= before.records.size, after.records.size == before.records.size
  require every i in 0..before.records.size {
    (first <= i < first + tile_size and has_bit(missing, i - first) and i - first < end)
      or identical(after.records[i], before.records[i])
  }

  require every cell: layout.Cell {
    after.backlog.holds(cell)
      == (before.backlog.holds(cell) and not (cell.tile == tile and cell.place < end))
  }

  claim every low: Position, high: Position {
    spec place = place_of_pair(low, high)
    if low <= high {
      if is_in_tile(row, column, low, high) and has_bit(missing, place) and place < end {
        not after.lacks(low, high)
          and identical(after.at(low, high), some(after.records[first + place]))
      } else {
        after.lacks(low, high) == before.lacks(low, high)
          and identical(after.at(low, high), before.at(low, high))
      }
    }
  } by {
    unfold stored
    unfold Backlog.has_pair
    if low <= high { layout.pair_has_place(row, column, low, high) }
  }
}

// Whether no pair lacks a result in the tiles before this one.
spec fn Grid.is_filled_before(self, row: Int, column: Int) -> Bool {
  every low: Position, high: Position {
    if low < high and @lacks(low, high) {
      high / band_size > row or (high / band_size == row and low / band_size >= column)
    }
  }
}

// Every pair in the grid has a cell, so it only lacks a result if it's marked.
pub proof fn none_means_marked<R: Plain>(grid: Grid<R>, a: Position, b: Position) {
  claim if grid.covers(a) and grid.covers(b) { (grid.at(a, b) is none) == grid.lacks(a, b) }

  unfold stored
  layout.cell_is_inside(a, b, grid.bands)
}

// Whether visit_pair has had the missing places of a tile below `end`, and no others.
spec fn has_visited_tile<L: Plain>(
  row: Band,
  column: Band,
  missing: u64,
  labels: [L],
  end: Int,
) -> Bool {
  (every k: layout.Place {
    if has_bit(missing, k) and k < end { visit_pair<L>(pair_at(row, column, k)) returned _ }
  })
    and every visit_pair<L>(pair, low, high, _) returned _ {
      are_labels(labels, pair, low, high)
        and is_in_tile(row, column, pair.0, pair.1)
        and place_of_pair(pair.0, pair.1) < end
    }
}

// Whether the list has just the missing pairs below this rank.
spec fn Grid.has_listed<R: Plain, L: Plain>(
  self,
  labels: [L],
  listed: [(Position, Position)],
  pairs: [(L, L)],
  end: Int,
) -> Bool {
  @is_list(labels, listed, pairs)
    and @is_list_complete(listed, end)
    and every pair in listed { rank_of(pair.0, pair.1) < end }
}

// The next place that's listed is the first one in the mask from `done` on.
proof fn listing_goes_on<R: Plain, L: Plain>(
  grid: Grid<R>,
  labels: [L],
  listed: [(Position, Position)],
  pairs: [(L, L)],
  row: Band,
  column: Band,
  missing: u64,
  done: Int,
  place: layout.Place,
) {
  spec pair = pair_at(row, column, place)

  require grid.backlog.is_mask_at(row, column, missing), 0 <= done <= place, has_bit(missing, place)
  require every k: layout.Place { not (done <= k < place and has_bit(missing, k)) }
  require grid.has_listed(labels, listed, pairs, rank_at(row, column) + done)

  claim if pair.1 < labels.size {
    grid.has_listed(
      labels,
      listed + [pair],
      pairs + [(labels[pair.0], labels[pair.1])],
      rank_at(row, column) + place + 1,
    )
  }

  prove rank_of(pair.0, pair.1) == rank_at(row, column) + place
}

spec fn Grid.has_all_results(self, position: Position, taken: [Lanes], band: Band) -> Bool {
  every other: Position {
    if other / band_size == band { @has_result(position, taken, other) }
  }
}

proof fn whole_strip_has_results<R: Plain>(
  grid: Grid<R>,
  position: Position,
  taken: [Lanes],
  band: Band,
) {
  spec (own, lane) = (position / band_size, position % band_size)

  require band != own, band < taken.size, max(band, own) < grid.bands

  claim grid.has_tile(layout.tile_of(max(own, band), min(own, band)))

  claim if band < own
        and grid.is_whole(taken[band], layout.tile_of(own, band), layout.row_mask(lane))
      or band > own
        and grid.is_whole(taken[band], layout.tile_of(band, own), layout.column_mask(lane)) {
    grid.has_all_results(position, taken, band)
  }

  pair_has_tile(grid, position, layout.position_at(band, 0))
  tile = layout.tile_of(max(own, band), min(own, band))
  places = if band < own { layout.row_mask(lane) } else { layout.column_mask(lane) }
  if grid.is_whole(taken[band], tile, places) {
    prove every other: Position {
      if other / band_size == band { grid.has_result(position, taken, other) }
    } by {
      unfold Backlog.has_pair
      layout.whole_strip_has_cell(position, other)
      prove not has_bit(grid.backlog.mask(tile), cell_of(position, other).place)
    }
  }
}

proof fn result_is_in_cell<R: Plain>(
  grid: Grid<R>,
  a: Position,
  b: Position,
  tile: Tile,
  place: layout.Place,
) {
  require cell_of(a, b).tile == tile, cell_of(a, b).place == place, not grid.lacks(a, b)

  spec index = tile * tile_size + place
  claim if index < grid.records.size { identical(grid.at(a, b), some(grid.records[index])) }

  unfold stored
}

// Whether `found` has the places of a strip's results, and those from `done` on are with the
// positions from `next` on.
spec fn Grid.is_strip_rest(
  self,
  position: Position,
  taken: [Lanes],
  band: Band,
  found: u64,
  done: Int,
  next: Int,
) -> Bool {
  every other: Position {
    spec place = cell_of(position, other).place
    if other / band_size == band {
      has_bit(found, place) == @has_result(position, taken, other)
        and (place >= done) == (other >= next)
    }
  }
}

proof fn strip_has_results<R: Plain>(
  grid: Grid<R>,
  position: Position,
  taken: [Lanes],
  band: Band,
  found: u64,
) {
  require band < taken.size

  spec strip = strip_of(position, band, taken[band])

  require every k: layout.Place {
    has_bit(found, k)
      == (has_bit(strip.mask, k)
        and not grid.backlog.holds(layout.Cell { tile: strip.tile, place: k }))
  }

  claim grid.is_strip_rest(position, taken, band, found, 0, band * band_size)

  prove every other: Position {
    if other / band_size == band {
      has_bit(found, cell_of(position, other).place) == grid.has_result(position, taken, other)
    }
  } by {
    unfold Backlog.has_pair
    layout.strip_has_only(position, band, taken[band], position, other)
    layout.strip_has_cell(position, band, taken[band], other % band_size)
  }
}

// The next place that's visited is the first one in `found` from `done` on.
proof fn strip_goes_on<R: Plain>(
  grid: Grid<R>,
  position: Position,
  taken: [Lanes],
  band: Band,
  found: u64,
  done: Int,
  next: Int,
  place: layout.Place,
) {
  require band < taken.size

  spec strip = strip_of(position, band, taken[band])
  spec other = layout.partner_at(position, band, place)
  spec index = strip.tile * tile_size + place

  require grid.is_strip_rest(position, taken, band, found, done, next)
  require done <= place, has_bit(found, place), has_bit(strip.mask, place)
  require every k: layout.Place { not (done <= k < place and has_bit(found, k)) }

  claim other / band_size == band and other >= next and grid.has_result(position, taken, other)
  claim if index < grid.records.size {
    identical(grid.at(position, other), some(grid.records[index]))
  }

  claim every p: Position {
    if p / band_size == band and next <= p < other { not grid.has_result(position, taken, p) }
  }

  claim grid.is_strip_rest(position, taken, band, found, place + 1, other + 1)

  layout.place_has_partner(position, band, taken[band], place)
  layout.strip_has_cell(position, band, taken[band], other % band_size)
  result_is_in_cell(grid, position, other, strip.tile, place)
  prove every p: Position {
    spec its = cell_of(position, p).place
    if p / band_size == band {
      (its < place) == (p < other) and (its > place) == (p > other)
    }
  } by {
    layout.strip_is_in_order(position, p, other)
    layout.strip_is_in_order(position, other, p)
  }
}

pub spec fn labels_cover<L: Plain>(labels: [L], taken: [Lanes]) -> Bool {
  every p: Position {
    if is_among(taken, p) { p < labels.size }
  }
}

pub spec fn Grid.has_labels_for_marks<R: Plain, L: Plain>(self, labels: [L]) -> Bool {
  every a: Position, b: Position {
    if @lacks(a, b) { a < labels.size and b < labels.size }
  }
}

spec fn has_labels_for_tile<L: Plain>(labels: [L], row: Band, column: Band, mask: u64) -> Bool {
  (mask != u64.max_value() or (max(row, column) + 1) * band_size <= labels.size)
    and every place: layout.Place {
      if has_bit(mask, place) { pair_at(row, column, place).1 < labels.size }
    }
}

proof fn tile_has_labels<R: Plain, L: Plain>(
  grid: Grid<R>,
  labels: [L],
  row: Band,
  column: Band,
  mask: u64,
) {
  require column <= row,
    grid.has_labels_for_marks(labels),
    grid.backlog.is_mask_at(row, column, mask)
  claim has_labels_for_tile(labels, row, column, mask)

  prove every place: layout.Place {
    spec (low, high) = pair_at(row, column, place)
    if has_bit(mask, place) { grid.lacks(low, high) }
  }

  prove if mask == u64.max_value() {
    has_bit(mask, 63) and pair_at(row, column, 63).1 == row * band_size + 7
  }
}

// Whether there are records and a mask for a tile.
pub spec fn Grid.has_tile(self, tile: Int) -> Bool {
  (tile + 1) * tile_size <= @records.size and tile < layout.tiles_for(@backlog.bands())
}

pub proof fn pair_has_tile<R: Plain>(grid: Grid<R>, a: Position, b: Position) {
  require grid.covers(a), grid.covers(b)
  claim grid.has_tile(cell_of(a, b).tile)

  layout.cell_is_inside(a, b, grid.bands)
  layout.cell_is_inside(a, b, grid.backlog.bands())
}

proof fn rows_have_records<R: Plain>(grid: Grid<R>, row: Band) {
  require row < grid.bands
  claim layout.tiles_for(row + 1) * tile_size <= grid.records.size

  layout.rows_are_in_order(row, grid.bands)
}
