// Reads a save as its pieces arrive.

part of saves

// Why a load gave no triangle.
pub type LoadRefusal =
  | not_a_save
  | unknown_version(u32)
  | other_record_size(saved: Size)
  | damaged
  | too_little_room(needed: PositionCount)
  | other_label(saved: u32)

LoadRefusal is Shown {
  fn text(self) -> Text {
    match self {
      :not_a_save => "this isn't a save of a triangle"
      :unknown_version(found) => "the save's version, {found}, is unknown"
      :other_record_size(saved) => "the save's records have another size, {saved.with_noun("byte")}"
      :damaged => "the save is damaged"
      :too_little_room(needed) => "the save needs room for {needed.with_noun("position")}"
      :other_label(saved) => "the save's records have another label, {saved}"
    }
  }
}

// The parts of a save, in order.
type Part =
  | signature
  | version
  | header
  | header_checksum(Header)
  | label(Header)
  | seats(Header)
  | mask(row: Band, column: Band)
  | records(row: Band, column: Band, results: u64)
  | checksum
  | end
  // The caller may ignore a refusal and give more bytes, so it's remembered.
  | refused(LoadRefusal)

fn Part.size(self, record_size: Size) -> Int {
  match self {
    :signature => signature.size
    :version | :header_checksum(_) | :label(_) | :checksum => 4
    :header => header_size
    :seats(header) => header.seat_count * seat_size
    :mask(_, _) => 8
    :records(_, _, results) => Int(results.count_ones()) * record_size
    // One more byte is enough for a refusal.
    :end | :refused(_) => 1
  }
}

// Gathers each part's bytes for the reader, wherever the pieces happen to end.
type Loader<R: Plain> { reader: Reader<R>, bytes: List<u8> = [] }
  claim @bytes.size < @reader.part_size()

// Reads a save a whole part at a time.
type Reader<R: Plain> {
  record_size: Size,
  expected_label: u32,
  room_for: PositionCount,
  awaited: Part = :signature,
  // These are the save's own, once they've been read.
  version: u32 = 0,
  label: u32 = 0,
  // The checksum of the earlier parts.
  checksum: u32 = 0,
  // It's empty until the seats have been read.
  roster: Roster,
  grid: Grid<R>,
  // Each tile is decoded here first. A save that has another label or doesn't fit is still read to
  // its end, since those are only reported if there's no damage.
  tile: List<R>,
}
  claim @tile.size == layout.tile_size and @grid.marks_only(@roster.taken)
  claim can_await(
    @awaited,
    @roster,
    @grid,
    @label == @expected_label and @roster.extent <= @room_for,
  )

internal fn load<R: Plain, E>(
  blank: R,
  room_for: PositionCount,
  record_size: Size,
  label: u32,
  decode: fn([u8]) -> R?,
  supply: fn(fn([u8]) fails LoadRefusal) fails E | LoadRefusal,
) -> (Roster, Grid<R>) fails E | LoadRefusal {
  claim if succeeds {
    spec (roster, grid) = result
    roster.extent <= room_for
      and grid.bands == layout.bands_for(roster.extent)
      and grid.marks_only(roster.taken)
  }

  reader = Reader<R> {
    record_size,
    expected_label: label,
    room_for,
    roster: Roster.new(0),
    grid: Grid.new(blank, room_for),
    tile: List.filled(layout.tile_size, blank),
  }

  var loader = Loader { reader }
  supply(piece => loader.push(piece, decode))
  (take loader.reader).finish()
}

fn Loader.push(edit self, piece: [u8], decode: fn([u8]) -> R?) fails LoadRefusal {
  var rest = piece
  while not rest.is_empty() {
    // The awaited part always lacks a byte, so each pass takes at least one.
    invariant @bytes.size < @reader.part_size()

    count: Progress = min(rest.size, @reader.part_size() - @bytes.size)
    @bytes.extend(rest[..count])
    rest = rest[count..]
    if @bytes.size < @reader.part_size() { return }
    @reader.advance(@bytes, decode)
    @bytes.clear()

    // The next part may have no bytes, but then the one after it has some.
    if @reader.part_size() == 0 { @reader.advance([], decode) }
    if @reader.awaited is :refused(why) { fail why }
  }
}

// `stet add` doesn't use claims, so this is how it sees that `push` ends.
type Progress = Int where it > 0

fn Reader.part_size(self) -> Int { @awaited.size(@record_size) }

fn Reader.has_expected_label(self) -> Bool { @label == @expected_label }

fn Reader.has_room(self) -> Bool { @roster.extent <= @room_for }

fn Reader.advance(edit self, bytes: [u8], decode: fn([u8]) -> R?) {
  require bytes.size == @part_size()
  claim if bytes.is_empty() { @part_size() > 0 }

  if @awaited is not :header_checksum(_) | :checksum { @checksum = crc.crc32(@checksum, bytes) }
  @read_part(bytes, decode) catch why { @awaited = :refused(why) }
}

// Reads the awaited part, and moves on to the next one.
fn Reader.read_part(edit self, bytes: [u8], decode: fn([u8]) -> R?) fails LoadRefusal {
  require bytes.size == @part_size()
  claim if succeeds and bytes.is_empty() { @part_size() > 0 }

  @awaited = match @awaited {
    :signature => if bytes == signature { :version } else { fail :not_a_save }
    :version => {
      @version = bytes.load_le32(0)
      if @version != unlabeled_version and @version != labeled_version {
        fail :unknown_version(@version)
      }

      :header
    }
    :header => :header_checksum(Header.from_bytes(bytes) else fail :damaged)
    :header_checksum(header) => {
      if bytes.load_le32(0) != @checksum { fail :damaged }
      if header.record_size != @record_size { fail :other_record_size(header.record_size) }
      if @version == labeled_version { :label(header) } else { :seats(header) }
    }
    :label(header) => {
      @label = bytes.load_le32(0)
      if @label == 0 { fail :damaged }
      :seats(header)
    }
    :seats(header) => {
      @roster = roster_from(header, bytes) else fail :damaged
      start_of_row(0, @roster.extent)
    }
    :mask(row, column) => {
      results = bytes.load_le64(0)
      if (results & ~layout.pairs_among(@roster.taken, row, column)) != 0 { fail :damaged }
      :records(row, column, results)
    }
    :records(row, column, results) => {
      if @has_expected_label() {
        decode_tile(edit @tile, results, @record_size, bytes, decode)
        if @has_room() { @grid.put_tile(row, column, @roster.taken, results, @tile) }
      }

      if column < row { :mask(row, column + 1) } else { start_of_row(row + 1, @roster.extent) }
    }
    :checksum => if bytes.load_le32(0) == @checksum { :end } else { fail :damaged }
    :end => fail :damaged
    :refused(why) => fail why
  }
}

fn Reader.finish(take self) -> (Roster, Grid<R>) fails LoadRefusal {
  match @awaited {
    :signature => fail :not_a_save
    :refused(why) => fail why
    :end => {
      if not @has_expected_label() { fail :other_label(@label) }
      if not @has_room() { fail :too_little_room(@roster.extent) }
    }
    else => fail :damaged
  }

  (take @roster, take @grid)
}

fn start_of_row(row: BandCount, extent: PositionCount) -> Part {
  if row < layout.bands_for(extent) { :mask(row, 0) } else { :checksum }
}

fn roster_from(header: Header, bytes: [u8]) -> Roster? {
  require bytes.size == header.seat_count * seat_size
  claim never panics

  var seats = List<Seat>()
  for position in 0..header.seat_count {
    seats.push(try seat_from(bytes.chunk(position, seat_size)))
  }

  Roster.restore(header.id, header.next_number, header.extent, seats)
}
