// What the other modules' proofs need to know about the layout.

part of layout

pub spec fn same_pair(a: Int, b: Int, c: Int, d: Int) -> Bool {
  (a == c and b == d) or (a == d and b == c)
}

// A pair has the same cell in either order, and no other pair has that cell.
pub proof fn cells_are_distinct(a: Position, b: Position, c: Position, d: Position) {
  claim (cell_of(a, b) == cell_of(c, d)) == same_pair(a, b, c, d)
}

// The first bands' tiles hold the pairs of those bands, and no others.
pub proof fn cell_is_inside(a: Position, b: Position, bands: BandCount) {
  claim (cell_of(a, b).tile < tiles_for(bands)) == (max(a, b) < bands * band_size)
}

// A row's tiles all come before those of a later row.
pub proof fn rows_are_in_order(row: Band, other: BandCount) {
  claim if row < other {
    tiles_for(row) + row < tiles_for(other)
  } else {
    tiles_for(other) <= tiles_for(row)
  }
}

// Whether a tile is in this row, and each of these places in it is the cell of two positions.
pub spec fn are_pairs(row: Band, tile: Int, places: u64) -> Bool {
  tiles_for(row) <= tile <= tiles_for(row) + row
    and (tile < tiles_for(row) + row or (places & ~below_diagonal) == 0)
}

pub spec fn Address.is_valid(self) -> Bool { self == address_of(@position()) }

// Whether these are the addresses of two different positions.
pub spec fn is_pair(a: Address, b: Address) -> Bool {
  a.is_valid() and b.is_valid() and a.position() != b.position()
}

// Two addresses add up to the index of their pair's cell.
pub proof fn addresses_add_up(a: Position, b: Position) {
  claim index_of(address_of(a), address_of(b)) == cell_of(a, b).index()
}

// A strip's indexes, worked out from an address. In the position's own band, the lanes above its
// own give cells that no pair has.
pub proof fn index_in_row(address: Address, band: Band, lane: Lane) {
  require address.is_valid(), band <= address.band()

  spec other = position_at(band, lane)
  spec index = address.row + band * tile_size + place_of(0, lane)
  claim index < tiles_for(address.band() + 1) * tile_size
  claim if other <= address.position() { index == cell_of(address.position(), other).index() }
}

pub proof fn index_in_column(address: Address, band: Band, lane: Lane) {
  require address.is_valid(), band > address.band()
  claim tiles_for(band) * tile_size + address.column + place_of(lane, 0)
    == cell_of(address.position(), position_at(band, lane)).index()
}

pub proof fn index_of_ordered(high: Address, low: Address) {
  require high.is_valid(), low.is_valid(), low.position() < high.position()
  claim high.row + low.column == cell_of(high.position(), low.position()).index()
}

pub proof fn pair_is_in_row(a: Address, b: Address) {
  require is_pair(a, b)

  spec cell = cell_of(a.position(), b.position())
  claim index_of(a, b) / tile_size == cell.tile and index_of(a, b) % tile_size == cell.place
  claim band_of(a, b) == max(a.position(), b.position()) / band_size
  claim are_pairs(band_of(a, b), cell.tile, bit(cell.place))

  addresses_add_up(a.position(), b.position())
  (row, column) = (max(a.position(), b.position()), min(a.position(), b.position()))
  masks_have_lanes(0, row % band_size, column % band_size)
}

// Whether `rest` has just the places of a mask from `first` on.
pub spec fn is_rest_from(mask: u64, first: Int, rest: u64) -> Bool {
  0 <= first <= tile_size
    and every k: Place { has_bit(rest, k) == (has_bit(mask, k) and k >= first) }
}

// Whether a pair is in this tile, and has its lower position first.
pub spec fn is_in_tile(row: Band, column: Band, low: Int, high: Int) -> Bool {
  low < high and high / band_size == row and low / band_size == column
}

pub spec fn place_of_pair(low: Position, high: Position) -> Place {
  place_of(high % band_size, low % band_size)
}

// A number that grows in the order that pairs are stored.
pub spec fn rank_of(low: Position, high: Position) -> Int {
  rank_at(high / band_size, low / band_size) + place_of_pair(low, high)
}

// The rank of a tile's first place.
pub spec fn rank_at(row: Int, column: Int) -> Int { (row * max_bands + column) * tile_size }

// Whether each place in a tile's mask is that of a pair.
pub spec fn has_only_pairs(row: Band, column: Band, mask: u64) -> Bool {
  every place: Place {
    spec (low, high) = pair_at(row, column, place)
    if has_bit(mask, place) {
      is_in_tile(row, column, low, high) and place_of_pair(low, high) == place
    }
  }
}

pub proof fn pair_has_place(row: Band, column: Band, low: Position, high: Position) {
  require column <= row, low <= high

  spec cell = cell_of(low, high)
  claim cell.place == place_of_pair(low, high)
  claim (cell.tile == tile_of(row, column))
    == (high / band_size == row and low / band_size == column)
  claim if cell.tile == tile_of(row, column) { pair_at(row, column, cell.place) == (low, high) }
}

pub proof fn place_has_pair(row: Band, column: Band, place: Place) {
  spec pair = pair_at(row, column, place)
  claim place_of_pair(pair.0, pair.1) == place
  claim if pair.0 < pair.1 {
    is_in_tile(row, column, pair.0, pair.1)
      and cell_of(pair.0, pair.1) == Cell { tile: tile_of(row, column), place }
  }
}

proof fn lanes_make_place(place: Place) {
  claim place_of(row_lane(place), column_lane(place)) == place
}

// A strip has the cell of each pair that the position has in that band.
pub proof fn strip_has_cell(position: Position, band: Band, lanes: Lanes, lane: Lane) {
  spec cell = cell_of(position, position_at(band, lane))
  claim cell.tile == strip_of(position, band, lanes).tile
  claim cell.place == places_of(position, band)[lane]
}

// Whether a pair is in one of a position's strips before this band's.
pub spec fn is_before(position: Int, band: Int, a: Int, b: Int) -> Bool {
  a != b and ((a == position and b < band * band_size) or (b == position and a < band * band_size))
}

pub spec fn is_in_strip(position: Int, band: Int, a: Int, b: Int) -> Bool {
  a != b
    and ((a == position and b / band_size == band) or (b == position and a / band_size == band))
}

// A strip's mask has those of the pairs whose other position is in its lanes, and no others.
pub proof fn strip_has_only(
  position: Position,
  band: Band,
  lanes: Lanes,
  a: Position,
  b: Position,
) {
  spec strip = strip_of(position, band, lanes)
  spec cell = cell_of(a, b)
  claim (cell.tile == strip.tile and has_bit(strip.mask, cell.place))
    == (is_in_strip(position, band, a, b)
      and (lanes & lane_bit(if a == position { b } else { a })) != 0)

  row = max(a, b)
  column = min(a, b)
  own = position / band_size
  tiles_are_distinct(row / band_size, column / band_size, max(own, band), min(own, band))
  masks_have_lanes(position % band_size, row % band_size, column % band_size)
  tables_have_lanes(lanes, row % band_size, column % band_size)
}

// Each place in a strip is the cell of the position and its partner there.
pub proof fn place_has_partner(position: Position, band: Band, lanes: Lanes, place: Place) {
  require has_bit(strip_of(position, band, lanes).mask, place)

  spec other = partner_at(position, band, place)
  claim other / band_size == band and cell_of(position, other).place == place

  (lane, row, column) = (position % band_size, row_lane(place), column_lane(place))
  lanes_make_place(place)
  masks_have_lanes(lane, row, column)
  prove row == lane or column == lane
  prove other == position_at(band, if row == lane { column } else { row })
}

// A strip's places are in the order of the other positions.
pub proof fn strip_is_in_order(position: Position, a: Position, b: Position) {
  require a / band_size == b / band_size
  claim (cell_of(position, a).place < cell_of(position, b).place) == (a < b)
}

pub proof fn whole_strip_has_cell(position: Position, other: Position) {
  spec (own, band) = (position / band_size, other / band_size)
  spec cell = cell_of(position, other)
  claim if band < own {
    cell.tile == tile_of(own, band) and has_bit(row_mask(position % band_size), cell.place)
  }

  claim if band > own {
    cell.tile == tile_of(band, own) and has_bit(column_mask(position % band_size), cell.place)
  }

  masks_have_lanes(
    position % band_size,
    max(position, other) % band_size,
    min(position, other) % band_size,
  )
}

proof fn lanes_come_back(lane: Lane, other: Lane, mask: u64) {
  spec across = pack_row((mask >> place_of(lane, 0)) & first_row)
  spec down = pack_column((mask >> place_of(0, lane)) & first_column)
  claim ((across & lane_bit(other)) != 0) == has_bit(mask, place_of(lane, other))
  claim ((down & lane_bit(other)) != 0) == has_bit(mask, place_of(other, lane))
  claim has_bit(below_diagonal, place_of(lane, other)) == (lane > other)
  claim has_bit(below_diagonal, place_of(other, lane)) == (other > lane)
}

proof fn tables_have_lanes(lanes: Lanes, row: Lane, column: Lane) {
  claim has_bit(rows_of[lanes], place_of(row, column)) == ((lanes & lane_bit(row)) != 0)
  claim has_bit(columns_of[lanes], place_of(row, column)) == ((lanes & lane_bit(column)) != 0)
}

proof fn tiles_are_distinct(row: Band, column: Band, other_row: Band, other_column: Band) {
  require column <= row, other_column <= other_row
  claim (tile_of(row, column) == tile_of(other_row, other_column))
    == (row == other_row and column == other_column)
}

proof fn masks_have_lanes(lane: Lane, row: Lane, column: Lane) {
  spec place = place_of(row, column)
  claim has_bit(row_mask(lane), place) == (row == lane)
  claim has_bit(column_mask(lane), place) == (column == lane)
  claim has_bit(below_diagonal, place) == (row > column)
}
