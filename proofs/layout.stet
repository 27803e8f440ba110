// What the other modules' proofs need to know about the layout.

part of layout

pub spec fn same_pair(a: Int, b: Int, c: Int, d: Int) -> Bool {
  (a == c and b == d) or (a == d and b == c)
}

// A pair has the same cell in either order, and no other pair has that cell.
pub proof fn cells_are_distinct(a: Position, b: Position, c: Position, d: Position) {
  claim (cell_of(a, b) == cell_of(c, d)) == same_pair(a, b, c, d)
}

// The first bands' tiles hold the pairs of those bands, and no others.
pub proof fn cell_is_inside(a: Position, b: Position, bands: BandCount) {
  claim (cell_of(a, b).tile < tiles_for(bands)) == (max(a, b) < bands * band_size)
}

// A strip has the cell of each pair that the position has in that band.
pub proof fn strip_has_cell(position: Position, band: Band, lane: Lane) {
  spec cell = cell_of(position, position_at(band, lane))
  claim cell.tile == strip_of(position, band, all_lanes).tile
  claim cell.place == places_of(position, band)[lane]
  claim partner_at(position, band, cell.place) == position_at(band, lane)
}

pub spec fn is_in_strip(position: Int, band: Int, a: Int, b: Int) -> Bool {
  a != b
    and ((a == position and b / band_size == band) or (b == position and a / band_size == band))
}

// A strip's mask has those pairs, and no others.
pub proof fn strip_has_only(position: Position, band: Band, a: Position, b: Position) {
  spec strip = strip_of(position, band, all_lanes)
  spec cell = cell_of(a, b)
  claim (cell.tile == strip.tile and has_bit(strip.mask, cell.place))
    == is_in_strip(position, band, a, b)

  row = max(a, b)
  column = min(a, b)
  own = position / band_size
  tiles_are_distinct(row / band_size, column / band_size, max(own, band), min(own, band))
  masks_have_lanes(position % band_size, row % band_size, column % band_size)
}

// Each place in a strip's mask is the position's pair with the partner there.
pub proof fn strip_place_is_pair(position: Position, band: Band, place: Place) {
  require has_bit(strip_of(position, band, all_lanes).mask, place)

  spec other = partner_at(position, band, place)
  claim other != position and other / band_size == band
  claim cell_of(position, other) == Cell { tile: strip_of(position, band, all_lanes).tile, place }

  masks_have_lanes(position % band_size, row_lane(place), column_lane(place))
  prove place_of(row_lane(place), column_lane(place)) == place
}

proof fn tiles_are_distinct(row: Band, column: Band, other_row: Band, other_column: Band) {
  require column <= row, other_column <= other_row
  claim (tile_of(row, column) == tile_of(other_row, other_column))
    == (row == other_row and column == other_column)
}

proof fn masks_have_lanes(lane: Lane, row: Lane, column: Lane) {
  spec place = place_of(row, column)
  claim has_bit(row_mask(lane), place) == (row == lane)
  claim has_bit(column_mask(lane), place) == (column == lane)
  claim has_bit((row_mask(lane) | column_mask(lane)) & below_diagonal, place)
    == (row > column and (row == lane or column == lane))
}
