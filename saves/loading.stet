// Reads a save as its pieces arrive.

part of saves

// Why a load gave no triangle.
pub type LoadRefusal =
  | not_a_save
  | unknown_version(u32)
  | other_record_size(saved: Size)
  | damaged
  | too_little_room(needed: PositionCount)
  | other_label(saved: u32)

LoadRefusal is Shown {
  fn text(self) -> Text {
    match self {
      :not_a_save => "this isn't a save of a triangle"
      :unknown_version(found) => "the save's version, {found}, is unknown"
      :other_record_size(saved) => "the save's records have another size, {saved.with_noun("byte")}"
      :damaged => "the save is damaged"
      :too_little_room(needed) => "the save needs room for {needed.with_noun("position")}"
      :other_label(saved) => "the save's records have another label, {saved}"
    }
  }
}

// The parts of a save, in order. Each has what it needs from the earlier ones.
type Part =
  | signature
  | version
  | header(is_labeled: Bool)
  | header_checksum(header: Header, is_labeled: Bool)
  | label(Header)
  | seats(header: Header, label: u32)
  | mask(row: Band, column: Band)
  | records(row: Band, column: Band, results: u64)
  | checksum
  | end
  // The caller may ignore a refusal and give more bytes, so it's remembered.
  | refused(LoadRefusal)

fn Part.size(self, record_size: Size) -> Int {
  match self {
    :signature => signature.size
    :version | :header_checksum(_, _) | :label(_) | :checksum => 4
    :header(_) => header_size
    :seats(header, _) => header.seat_count * seat_size
    :mask(_, _) => 8
    :records(_, _, results) => Int(results.count_ones()) * record_size
    // One more byte is enough for a refusal.
    :end | :refused(_) => 1
  }
}

// What a load does with a save's tiles. A save that it can't keep is still read to its end, since
// another label or a lack of room is only reported if there's no damage.
type TileUse =
  | keep
  // The save needs more room, but a record that `decode` rejects would still be damage.
  | only_decode(needed: PositionCount)
  // The save has another label, so its records would mean nothing to `decode`.
  | pass_over(label: u32)

fn tile_use_for(
  label: u32,
  expected_label: u32,
  needed: PositionCount,
  room_for: PositionCount,
) -> TileUse {
  if label != expected_label { return :pass_over(label) }
  if needed > room_for { :only_decode(needed) } else { :keep }
}

// Gathers each part's bytes for the reader, wherever the pieces happen to end.
type Loader<R: Plain> { reader: Reader<R>, bytes: List<u8> = [] }
  claim @bytes.size < @reader.part_size()

// Reads a save a whole part at a time.
type Reader<R: Plain> {
  record_size: Size,
  expected_label: u32,
  room_for: PositionCount,
  awaited: Part = :signature,
  // The checksum of the earlier parts.
  checksum: u32 = 0,
  // It's empty until the seats have been read.
  roster: Roster,
  grid: Grid<R>,
  // It's decided along with the roster.
  tile_use: TileUse = :keep,
  // Each tile is decoded here first.
  tile: List<R>,
}
  claim @tile.size == layout.tile_size and @grid.marks_only(@roster.taken)
  claim if @tile_use is :keep { @roster.extent <= @room_for }
  claim can_await(@awaited, @roster, @grid, @tile_use)

internal fn load<R: Plain, E>(
  blank: R,
  room_for: PositionCount,
  record_size: Size,
  label: u32,
  decode: fn([u8]) -> R?,
  supply: fn(fn([u8]) fails LoadRefusal) fails E | LoadRefusal,
) -> (Roster, Grid<R>) fails E | LoadRefusal {
  claim if succeeds {
    spec (roster, grid) = result
    roster.extent <= room_for
      and grid.bands == layout.bands_for(roster.extent)
      and grid.marks_only(roster.taken)
  }

  reader = Reader<R> {
    record_size,
    expected_label: label,
    room_for,
    roster: Roster.new(0),
    grid: Grid.new(blank, room_for),
    tile: List.filled(layout.tile_size, blank),
  }

  var loader = Loader { reader }
  supply(piece => loader.push(piece, decode))
  (take loader.reader).finish()
}

fn Loader.push(edit self, piece: [u8], decode: fn([u8]) -> R?) fails LoadRefusal {
  var rest = piece
  while not rest.is_empty() {
    // The awaited part always lacks a byte, so each pass takes at least one.
    invariant @bytes.size < @reader.part_size()

    count: Progress = min(rest.size, @reader.part_size() - @bytes.size)
    @bytes.extend(rest[..count])
    rest = rest[count..]
    if @bytes.size < @reader.part_size() { return }
    @reader.advance(@bytes, decode)
    @bytes.clear()

    // The next part may have no bytes, but then the one after it has some.
    if @reader.part_size() == 0 { @reader.advance([], decode) }
    if @reader.awaited is :refused(why) { fail why }
  }
}

// `stet add` doesn't use claims, so this is how it sees that `push` ends.
type Progress = Int where it > 0

fn Reader.part_size(self) -> Int { @awaited.size(@record_size) }

fn Reader.advance(edit self, bytes: [u8], decode: fn([u8]) -> R?) {
  require bytes.size == @part_size()
  claim if bytes.is_empty() { @part_size() > 0 }

  if @awaited is not :header_checksum(_, _) | :checksum { @checksum = crc.crc32(@checksum, bytes) }
  @read_part(bytes, decode) catch why { @awaited = :refused(why) }
}

// Reads the awaited part, and moves on to the next one.
fn Reader.read_part(edit self, bytes: [u8], decode: fn([u8]) -> R?) fails LoadRefusal {
  require bytes.size == @part_size()
  claim if succeeds and bytes.is_empty() { @part_size() > 0 }

  @awaited = match @awaited {
    :signature => if bytes == signature { :version } else { fail :not_a_save }
    :version => read_version(bytes)
    :header(is_labeled) => :header_checksum(Header.from_bytes(bytes) else fail :damaged, is_labeled)
    :header_checksum(header, is_labeled) => @check_header(header, is_labeled, bytes)
    :label(header) => read_label(header, bytes)
    :seats(header, label) => @read_seats(header, label, bytes)
    :mask(row, column) => @read_mask(row, column, bytes)
    :records(row, column, results) => return @read_records(row, column, results, bytes, decode)
    :checksum => if bytes.load_le32(0) == @checksum { :end } else { fail :damaged }
    :end => fail :damaged
    :refused(why) => fail why
  }
}

// Each of these five reads one part, and returns the next.
inline fn read_version(bytes: [u8]) -> Part fails LoadRefusal {
  version = bytes.load_le32(0)
  if version != unlabeled_version and version != labeled_version { fail :unknown_version(version) }
  :header(is_labeled: version == labeled_version)
}

inline fn Reader.check_header(self, header: Header, is_labeled: Bool, bytes: [u8]) -> Part
    fails LoadRefusal {
  if bytes.load_le32(0) != @checksum { fail :damaged }
  if header.record_size != @record_size { fail :other_record_size(header.record_size) }
  if is_labeled { :label(header) } else { :seats(header, label: 0) }
}

inline fn read_label(header: Header, bytes: [u8]) -> Part fails LoadRefusal {
  label = bytes.load_le32(0)
  if label == 0 { fail :damaged }
  :seats(header, label)
}

inline fn Reader.read_seats(edit self, header: Header, label: u32, bytes: [u8]) -> Part
    fails LoadRefusal {
  proved require @awaited is :seats(_, _)

  @roster = roster_from(header, bytes) else fail :damaged
  @tile_use = tile_use_for(label, @expected_label, header.extent, @room_for)
  start_of_row(0, header.extent)
}

inline fn Reader.read_mask(self, row: Band, column: Band, bytes: [u8]) -> Part fails LoadRefusal {
  results = bytes.load_le64(0)
  if (results & ~layout.pairs_among(@roster.taken, row, column)) != 0 { fail :damaged }
  :records(row, column, results)
}

// This one moves on by itself, since the grid and the awaited part have to change together.
inline fn Reader.read_records(
  edit self,
  row: Band,
  column: Band,
  results: u64,
  bytes: [u8],
  decode: fn([u8]) -> R?,
) fails LoadRefusal {
  proved require @awaited == :records(row, column, results)

  if @tile_use is not :pass_over(_) {
    decode_tile(edit @tile, results, @record_size, bytes, decode)
  }

  if @tile_use is :keep { @grid.put_tile(row, column, @roster.taken, results, @tile) }
  @awaited = after_tile(row, column, @roster.extent)
}

fn Reader.finish(take self) -> (Roster, Grid<R>) fails LoadRefusal {
  match @awaited {
    :signature => fail :not_a_save
    :refused(why) => fail why
    :end => {}
    else => fail :damaged
  }

  match @tile_use {
    :keep => (take @roster, take @grid)
    :only_decode(needed) => fail :too_little_room(needed)
    :pass_over(label) => fail :other_label(label)
  }
}

fn after_tile(row: Band, column: Band, extent: PositionCount) -> Part {
  if column < row { :mask(row, column + 1) } else { start_of_row(row + 1, extent) }
}

fn start_of_row(row: BandCount, extent: PositionCount) -> Part {
  if row < layout.bands_for(extent) { :mask(row, 0) } else { :checksum }
}

fn roster_from(header: Header, bytes: [u8]) -> Roster? {
  require bytes.size == header.seat_count * seat_size
  claim never panics

  var seats = List<Seat>()
  for position in 0..header.seat_count {
    seats.push(try seat_from(bytes.chunk(position, seat_size)))
  }

  Roster.restore(header.id, header.next_number, header.extent, seats)
}
