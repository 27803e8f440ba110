// The format of a save, which README.md describes. Later versions have to read today's saves.

part saves/loading, proofs/saves

import crc
import ./grid { Grid }
import ./layout {
  Band, BandCount, Position, PositionCount, pair_at, place_of_pair, rank_at, take_lowest,
}
import ./pieces { Writer }
import ./roster { Roster, Seat }

const signature: [u8; 8] = [0x89, 'P', 'A', 'I', 'R', 'S', '\r', '\n']

// A save with label 0 has the first version, and leaves its label out.
const unlabeled_version: u32 = 1
const labeled_version: u32 = 2

// The number that's saved for a vacant seat.
const vacant = u64.max_value()

// What follows the signature and the version.
data Header {
  id: u32,
  record_size: Size,
  next_number: Size,
  extent: PositionCount,
  seat_count: PositionCount,
} where extent <= seat_count

const header_size = 28
const seat_size = 12

fn Header.bytes(self) -> [u8; header_size] {
  claim Header.from_bytes(result) == self

  var bytes = [u8(0); header_size]
  bytes.store_le32(0, @id)
  bytes.store_le64(4, u64(@record_size))
  bytes.store_le64(12, u64(@next_number))
  bytes.store_le32(20, u32(@extent))
  bytes.store_le32(24, u32(@seat_count))
  bytes
}

fn Header.from_bytes(bytes: [u8]) -> Header? {
  require bytes.size == header_size
  claim never panics
  claim terminates

  record_size = try Size.of(bytes.load_le64(4))
  next_number = try Size.of(bytes.load_le64(12))
  extent = try PositionCount.of(bytes.load_le32(20))
  seat_count = try PositionCount.of(bytes.load_le32(24))
  if extent > seat_count { return none }
  Header { id: bytes.load_le32(0), record_size, next_number, extent, seat_count }
}

fn seat_bytes(seat: Seat) -> [u8; seat_size] {
  claim seat_from(result) == seat

  var bytes = [u8(0); seat_size]
  bytes.store_le32(0, seat.slot)
  bytes.store_le64(4, if seat.number is some(number) { u64(number) } else { vacant })
  bytes
}

fn seat_from(bytes: [u8]) -> Seat? {
  require bytes.size == seat_size
  claim never panics
  claim terminates

  (slot, number) = (bytes.load_le32(0), bytes.load_le64(4))
  Seat { slot, number: if number == vacant { none } else { try Size.of(number) } }
}

// Replaces `bytes` with the records at some places of a tile, in order of place.
fn encode_tile<R: Plain, E>(
  row: Band,
  column: Band,
  records: [R],
  places: u64,
  record_size: Size,
  edit bytes: List<u8>,
  encode: fn(R, edit [u8]) fails E,
) fails E {
  require records.size == layout.tile_size
  claim before call_encode<R>(pair, record, _, _) {
    is_at(pair, row, column, places)
      and identical(records[place_of_pair(pair.0, pair.1)], record)
      and not (call_encode<R>(pair) returned _)
  }

  claim if succeeds { has_encoded_tile<R>(row, column, places, layout.tile_size) }

  count = Int(places.count_ones())

  // Any byte that `encode` leaves alone has to be 0, and not part of an earlier record.
  bytes.clear()
  bytes.grow_to(count * record_size, 0)
  spec var done = 0
  var rest = places
  for i in 0..count {
    invariant rest.count_ones() == count - i and layout.is_rest_from(places, done, rest)
    invariant has_encoded_tile<R>(row, column, places, done)

    place = take_lowest(edit rest)
    proof layout.place_has_pair(row, column, place)
    call_encode(
      pair_at(row, column, place),
      records[place],
      edit bytes.chunk(i, record_size),
      encode,
    )
    spec done = place + 1
  }
}

// Every call of `encode` has to go through here, or the claims won't see it.
pub inline fn call_encode<R: Plain, E>(
  _pair: (Position, Position),
  record: R,
  edit bytes: [u8],
  encode: fn(R, edit [u8]) fails E,
) fails E {
  encode(record, edit bytes)
}

// Undoes `encode_tile`, and leaves the other places alone.
fn decode_tile<R: Plain>(
  edit records: [R],
  places: u64,
  record_size: Size,
  bytes: [u8],
  decode: fn([u8]) -> R?,
) fails LoadRefusal {
  var rest = places
  for i in 0..Int(places.count_ones()) {
    invariant rest.count_ones() == places.count_ones() - i

    place = take_lowest(edit rest)
    records[place] = decode(bytes.chunk(i, record_size)) else fail :damaged
  }
}

internal fn save<R: Plain, E>(
  roster: Roster,
  grid: Grid<R>,
  record_size: Size,
  label: u32,
  encode: fn(R, edit [u8]) fails E,
  write: fn([u8]) fails E,
) fails E {
  proved require grid.bands <= roster.taken.size
  claim before call_encode<R>(pair, record, _, _) {
    identical(grid.result_among(roster.taken, pair), some(record))
      and not (call_encode<R>(pair) returned _)
  }

  claim if succeeds { has_encoded(grid, roster.taken, rank_at(grid.bands, 0)) }

  header = Header {
    id: roster.id,
    record_size,
    next_number: roster.next_number,
    extent: roster.extent,
    seat_count: roster.seats.size,
  }

  version = if label == 0 { unlabeled_version } else { labeled_version }
  var writer = Writer.new()
  writer.add(signature, write)
  writer.add(version.le_bytes(), write)
  writer.add(header.bytes(), write)
  writer.add_checksum()

  // The header's checksum covers the same bytes in both versions, so it's sure to catch one version
  // that has been changed to the other.
  if version == labeled_version { writer.add(label.le_bytes(), write) }
  for position in 0..header.seat_count { writer.add(seat_bytes(roster.seat(position)), write) }

  var encoded = List<u8>()
  for row in 0..grid.bands {
    invariant has_encoded(grid, roster.taken, rank_at(row, 0))

    for column in 0..row + 1 {
      invariant has_encoded(grid, roster.taken, rank_at(row, column))

      results = grid.results_at(row, column, roster.taken)
      proof mask_has_results(grid, roster.taken, row, column, results, grid.records_at(row, column))
      encode_tile(
        row,
        column,
        grid.records_at(row, column),
        results,
        record_size,
        edit encoded,
        encode,
      )
      writer.add(results.le_bytes(), write)
      writer.add(encoded, write)
    }
  }

  writer.add_checksum()
  writer.flush(write)
}
