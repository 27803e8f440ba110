// Says where each pair of positions is stored.
//
// Positions are grouped into bands of eight, and a position's lane is its place in its band. Each
// two bands share a tile of 8 x 8 pairs, whose row is the higher position and whose column is the
// lower. The tiles are stored a band at a time, so a new band moves nothing:
//
//     0
//     1 2
//     3 4 5
//
// Inside a tile the pairs are in Z order, so a cache line holds a block of them and not a row. That
// makes a column nearly as quick to walk as a row, whatever the size of a record.

part proofs/layout

pub const band_size = 8
pub const tile_size = 64

// This many would need 2^47 records, so memory runs out long before positions do.
pub const max_positions = 1 << 24
pub const max_bands = max_positions / band_size

pub type Position = Int where 0 <= it < max_positions
pub type PositionCount = Int where 0 <= it <= max_positions
pub type Band = Int where 0 <= it < max_bands
pub type BandCount = Int where 0 <= it <= max_bands
pub type Lane = Int where 0 <= it < band_size

// A pair's index in its tile, and its bit in any mask of that tile.
pub type Place = Int where 0 <= it < tile_size

// A tile's index among all the tiles.
pub type Tile = Int where 0 <= it < 1 << 43

// A lane and a place, as tables hold them.
type ByteLane = u8 where it < band_size
type BytePlace = u8 where it < tile_size

pub data Cell { tile: Tile, place: Place }

// A position and itself have a cell too, which never holds a result.
pub fn cell_of(a: Position, b: Position) -> Cell {
  row = max(a, b)
  column = min(a, b)
  Cell {
    tile: tile_of(row / band_size, column / band_size),
    place: place_of(row % band_size, column % band_size),
  }
}

// A cell's index among the cells of all the tiles.
pub fn Cell.index(self) -> Size { @tile * tile_size + @place }

// A position's two shares of a cell's index, which are worked out once so that a lookup only has to
// add. Both grow with the position, so the index is the greater row plus the lesser column.
pub data Address { row: Int where 0 <= it < 1 << 48, column: u32 where it < max_positions * 8 }

pub fn address_of(position: Position) -> Address {
  claim result.position() == position

  (band, lane) = (position / band_size, position % band_size)
  Address {
    row: tiles_for(band) * tile_size + place_of(lane, 0),
    column: u32(band * tile_size + place_of(0, lane)),
  }
}

pub fn Address.position(self) -> Position { position_at(@band(), @lane()) }

pub fn Address.band(self) -> Band { Int(@column) / tile_size }

pub fn Address.lane(self) -> Lane { column_lane(Int(@column) % tile_size) }

// The index of a pair's cell.
pub fn index_of(a: Address, b: Address) -> Size { max(a.row, b.row) + Int(min(a.column, b.column)) }

// The band whose row of tiles has a pair's cell.
pub fn band_of(a: Address, b: Address) -> Band { Int(max(a.column, b.column)) / tile_size }

pub fn tile_of(row: Band, column: Band) -> Tile { tiles_for(row) + column }

// The tile that's some rows further down the column from one in this row.
pub fn tile_below(tile: Size, row: Band, rows: Band) -> Int { tile + rows * row + tiles_for(rows) }

// Interleaves the bits of the two lanes.
pub fn place_of(row: Lane, column: Lane) -> Place { 2 * spread(row) + spread(column) }

// Moves a lane's three bits to bits 0, 2 and 4.
fn spread(lane: Lane) -> Int { lane + (lane & 2) + 3 * (lane & 4) }

// Undoes `spread`, and ignores the bits in between.
fn gather(place: Place) -> u8 { u8((place & 1) | ((place >> 1) & 2) | ((place >> 2) & 4)) }

// The row and the column of each place.
const row_lanes: [ByteLane; tile_size] = lanes_by_place(1)
const column_lanes: [ByteLane; tile_size] = lanes_by_place(0)

fn lanes_by_place(first_bit: Lane) -> [ByteLane; tile_size] {
  var lanes: [ByteLane; tile_size] = [0; tile_size]
  for place in 0..tile_size { lanes[place] = gather(place >> first_bit) }
  lanes
}

pub fn row_lane(place: Place) -> Lane { row_lanes[place] }
pub fn column_lane(place: Place) -> Lane { column_lanes[place] }

pub fn position_at(band: Band, lane: Lane) -> Position { band * band_size + lane }

pub fn bands_for(positions: PositionCount) -> BandCount { (positions + band_size - 1) / band_size }

pub fn tiles_for(bands: BandCount) -> Size { bands * (bands + 1) / 2 }

pub fn bit(place: Place) -> u64 { u64(1) << place }

// Removes the lowest place from a mask, and returns it.
pub inline fn take_lowest(edit mask: u64) -> Place {
  require mask != 0
  claim mask < old mask
  claim has_bit(old mask, result) and every k: Place {
    if k < result { not has_bit(old mask, k) }
  }

  claim every k: Place { has_bit(mask, k) == (has_bit(old mask, k) and k != result) }
  claim Int(mask.count_ones()) == Int((old mask).count_ones()) - 1

  place = Int(mask.trailing_zeros())
  mask &= mask - 1
  place
}

// The masks of a tile's first row and first column.
const first_row: u64 = 0x0000_0000_0033_0033
const first_column: u64 = 0x0000_0505_0000_0505

// The places whose row is greater than their column. A band's own tile uses only these.
const below_diagonal: u64 = 0x4f04_ffff_0000_4f04

pub fn row_mask(row: Lane) -> u64 { first_row << place_of(row, 0) }
pub fn column_mask(column: Lane) -> u64 { first_column << place_of(0, column) }

// Some of a band's positions, with a bit for each lane. A list of these, by band, is a set of
// positions.
pub type Lanes = u8

pub const all_lanes: Lanes = 0xff

pub fn lane_bit(position: Position) -> Lanes { u8(1) << (position % band_size) }

// The lane of a position if it's in this band, and otherwise no lanes.
pub fn lanes_of(position: Position, band: Band) -> Lanes {
  if position / band_size == band { lane_bit(position) } else { 0 }
}

pub fn is_among(set: [Lanes], position: Position) -> Bool {
  set.get(position / band_size) is some(lanes) and (lanes & lane_bit(position)) != 0
}

pub fn include(edit set: [Lanes], position: Position) {
  claim every p: Position { is_among(set, p) == (p == position or is_among(old set, p)) }

  set[position / band_size] |= lane_bit(position)
}

pub fn exclude(edit set: [Lanes], position: Position) {
  claim every p: Position { is_among(set, p) == (p != position and is_among(old set, p)) }

  set[position / band_size] &= ~lane_bit(position)
}

// For each set of lanes, the places whose row is in it, and those whose column is.
const rows_of: [u64; 256] = masks_by_lanes(row_mask)
const columns_of: [u64; 256] = masks_by_lanes(column_mask)

fn masks_by_lanes(mask_of: fn(Lane) -> u64) -> [u64; 256] {
  var masks = [u64(0); 256]
  for lanes in 0..256 {
    for lane in 0..band_size {
      if ((lanes >> lane) & 1) == 1 { masks[lanes] |= mask_of(lane) }
    }
  }

  masks
}

// The places of a tile whose pairs have both of their positions in a set.
pub fn pairs_among(set: [Lanes], row: Band, column: Band) -> u64 {
  require column <= row < set.size
  claim are_pairs(row, tile_of(row, column), result)
  claim every place: Place {
    spec (low, high) = pair_at(row, column, place)
    has_bit(result, place) == (low < high and is_among(set, low) and is_among(set, high))
  } by {
    lanes_make_place(place)
    tables_have_lanes(set[row], row_lane(place), column_lane(place))
    tables_have_lanes(set[column], row_lane(place), column_lane(place))
  }

  places = rows_of[set[row]] & columns_of[set[column]]
  if row == column { places & below_diagonal } else { places }
}

// The pairs that one position has with some lanes of one band. They're in a row of a tile if that
// band is lower than the position's, a column if it's higher, and part of each if it's the same.
// `row` is the band whose row has that tile.
pub data Strip { row: Band, tile: Tile, mask: u64 }

pub inline fn strip_of(position: Position, band: Band, lanes: Lanes) -> Strip {
  (own, lane) = (position / band_size, position % band_size)
  across = row_mask(lane) & columns_of[lanes]
  down = column_mask(lane) & rows_of[lanes]
  if band < own {
    Strip { row: own, tile: tile_of(own, band), mask: across }
  } else if band > own {
    Strip { row: band, tile: tile_of(band, own), mask: down }
  } else {
    Strip { row: own, tile: tile_of(own, own), mask: (across | down) & below_diagonal }
  }
}

// Undoes `strip_of`, by giving the lanes whose pairs are in some of a strip's places.
pub inline fn lanes_in(position: Position, band: Band, mask: u64) -> Lanes {
  claim every other: Position {
    if other / band_size == band and (mask & ~strip_of(position, band, all_lanes).mask) == 0 {
      ((result & lane_bit(other)) != 0) == has_bit(mask, cell_of(position, other).place)
    }
  } by {
    lanes_come_back(position % band_size, other % band_size, mask)
  }

  (own, lane) = (position / band_size, position % band_size)
  across = if band <= own { pack_row((mask >> place_of(lane, 0)) & first_row) } else { 0 }
  down = if band >= own { pack_column((mask >> place_of(0, lane)) & first_column) } else { 0 }
  across | down
}

// These move the eight bits of a tile's first row, or first column, together.
fn pack_row(mask: u64) -> Lanes {
  halves = (mask | (mask >> 2)) & 0x000f_000f
  u8((halves | (halves >> 12)) & 0xff)
}

fn pack_column(mask: u64) -> Lanes {
  quarters = (mask | (mask >> 1)) & 0x0303_0000_0303
  halves = (quarters | (quarters >> 6)) & 0x000f_0000_000f
  u8((halves | (halves >> 28)) & 0xff)
}

pub type StripPlaces = [BytePlace; band_size]

// The places of a strip, by the other position's lane. They include the position's cell with
// itself.
pub fn places_of(position: Position, band: Band) -> StripPlaces {
  own = position / band_size
  strip_places[position % band_size][Int(band >= own) + Int(band > own)]
}

// By the position's lane, and then by whether the other band is lower, the same or higher.
const strip_places: [[StripPlaces; 3]; band_size] = all_strip_places()

fn all_strip_places() -> [[StripPlaces; 3]; band_size] {
  var places: [[StripPlaces; 3]; band_size] = [[[0; band_size]; 3]; band_size]
  for lane in 0..band_size {
    for other in 0..band_size {
      places[lane][0][other] = u8(place_of(lane, other))
      places[lane][1][other] = u8(place_of(max(lane, other), min(lane, other)))
      places[lane][2][other] = u8(place_of(other, lane))
    }
  }

  places
}

// The other position in the pair at a place of a strip of this position and band. One of the
// place's two lanes is the position's own, so that one cancels out.
pub fn partner_at(position: Position, band: Band, place: Place) -> Position {
  position_at(band, row_lane(place) ^ column_lane(place) ^ (position % band_size))
}

// The pair at a place of a tile, with the lower position first.
pub fn pair_at(row: Band, column: Band, place: Place) -> (Position, Position) {
  (position_at(column, column_lane(place)), position_at(row, row_lane(place)))
}
