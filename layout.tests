test "a tile is in Z order" {
  expect List.filled_by(8, lane => place_of(0, lane)) == [0, 1, 4, 5, 16, 17, 20, 21]
  expect List.filled_by(8, lane => place_of(lane, 0)) == [0, 2, 8, 10, 32, 34, 40, 42]
  expect place_of(7, 7) == 63
}

test "tiles are stored a band at a time" {
  corners = [(1, 0), (8, 0), (9, 8), (16, 0), (16, 8), (17, 16)]
  expect corners.map(((a, b)) => cell_of(a, b).tile) == [0, 1, 2, 3, 4, 5]
}

test "each pair has a cell of its own, in the tiles that its positions need" {
  var used = Set<Cell>()
  for a in 0..70 {
    for b in 0..=a {
      cell = cell_of(a, b)
      expect cell == cell_of(b, a)
      expect cell.tile < tiles_for(bands_for(a + 1))
      expect used.add(cell)
    }
  }
}

expect tile_below(tile_of(5, 2), 5, 16) == tile_of(21, 2)

test "the last pair is in the last tile" {
  last = cell_of(max_positions - 1, max_positions - 2)
  expect last.tile == tiles_for(bands_for(max_positions)) - 1
}

test "two addresses add up to their pair's cell" (a: Position, b: Position, lane: Lane) {
  for other in [b, position_at(a / 8, lane)] {
    expect index_of(address_of(a), address_of(other)) == cell_of(a, other).index()
    expect band_of(address_of(a), address_of(other)) == max(a, other) / 8
  }

  expect address_of(a).position() == a
}

test "a strip has just the cells that a position shares with a band" {
  position = each(0..24)
  band = each(0..3)
  lanes: Lanes = each(0xff, 0xa6, 0x59, 0)
  strip = strip_of(position, band, lanes)
  var mask: u64 = 0
  for other in 8 * band..8 * band + 8 {
    cell = cell_of(position, other)
    expect cell.tile == strip.tile and strip.row == max(position, other) / 8
    if other != position and (lanes & lane_bit(other)) != 0 { mask |= bit(cell.place) }
    expect places_of(position, band)[other % 8] == cell.place
    expect partner_at(position, band, cell.place) == other
  }

  expect strip.mask == mask
}

test "a strip's places give back its lanes" {
  (position, band) = (each(8..16), each(0..3))
  for lanes in 0..256 {
    expected = u8(lanes) & ~lanes_of(position, band)
    expect lanes_in(position, band, strip_of(position, band, u8(lanes)).mask) == expected
  }
}

test "a mask's places are its bits" (mask: u64) {
  all = List.filled_by(64, place => place)
  var rest = mask, taken = List<Int>()
  while rest != 0 { taken.push(take_lowest(edit rest)) }
  expect taken == all.filter(place => ((mask >> place) & 1) == 1)
}
