// Bytes that a load has to refuse, and forged ones that it may accept.

import crc
import sim
import triangle { CandidateCount, Triangle }
import ./helpers { decode, labeled_save, load, one_score, save_of, small_save }

fn verdict(bytes: [u8], room_for: CandidateCount, label: u32 = 0) -> Text {
  _ = load(bytes, room_for, label: label) catch why { return "{why}" }
  "it loaded"
}

const not_a_save = "this isn't a save of a triangle"
const damaged = "the save is damaged"

test "gaps count toward the room that a save needs" {
  expect verdict(small_save, each(0..=4)) == "the save needs room for 5 positions"
}

test "records of another size are refused" {
  _ = Triangle<u32>.load(0, 5, 8, _ => panic("it decoded"), give => give(small_save)) catch why {
    expect "{why}" == "the save's records have another size, 4 bytes"
    return
  }

  panic("it loaded")
}

test "other bytes aren't a save" {
  expect verdict("name,score" + " ".repeat(1000), 5) == not_a_save
}

// Each kind of damage is tried with enough room, and with too little.
test "a rejected record is damage" {
  expect Triangle<u32>.load(
    0,
    each(4, 5),
    4,
    bytes => if decode(bytes) == 34 { none } else { decode(bytes) },
    give => give(small_save),
  ) fails :damaged
}

// The next three try saves of both versions, with each save's room, one less and none, and expect
// its label and another. So damage is never reported as another label, or as a lack of room.
type Attempt { save: List<u8>, room_for: CandidateCount, label: u32 }

fn each_attempt() -> Attempt {
  (save, needed) =
    each((copy small_save, 5), (copy labeled_save, 5), (save_of(one_score().0, label: 3), 2))
  Attempt { save, room_for: each(0, needed - 1, needed), label: each(0, 3) }
}

test "a save that's cut short is refused" {
  Attempt { save, room_for, label } = each_attempt()
  size = each(0..save.size)
  expect verdict(save[..size], room_for, label) == if size < 8 { not_a_save } else { damaged }
}

test "a byte after the end is refused, even in a piece of its own" {
  Attempt { save, room_for, label } = each_attempt()
  piece_size = each(save.size, save.size + 1)
  for byte in 0..=255 {
    expect load(concat([save, [u8(byte)]]), room_for, piece_size, label) fails :damaged
  }
}

test "a save with any one byte changed is refused" {
  Attempt { save, room_for, label } = each_attempt()
  at = each(0..save.size)
  for change in 1..=255 {
    var bytes = copy save
    bytes[at] ^= u8(change)
    version = bytes.load_le32(8)
    expected: Text = match at {
      0..=7 => not_a_save
      8..=11 if version is not 1 | 2 => "the save's version, {version}, is unknown"
      else => damaged
    }

    expect verdict(bytes, room_for, label) == expected
  }
}

test "one save's header on another's body is damage" {
  (first, second) = (save_of(Triangle<u32>.new(0, id: 1)), save_of(Triangle<u32>.new(0, id: 2)))
  expect verdict(concat([first[..44], second[44..]]), 5) == damaged
}

data Unplugged {}

test "a failure to supply bytes is passed on, even after the last one" {
  size = each(0..=small_save.size)
  expect Triangle<u32>.load(0, each(4, 5), 4, decode, give => {
    give(small_save[..size])
    fail Unplugged {}
  }) fails Unplugged {}
}

test "a refusal stands if the caller ignores it" {
  expect Triangle<u32>.load(0, 5, 4, decode, give => {
    give("12345678") catch _ {}
    give(small_save) catch _ {}
  }) fails :not_a_save

  expect Triangle<u32>.load(0, 5, 4, decode, give => {
    give(small_save)
    give("!") catch _ {}
  }) fails :damaged
}

// Makes both checksums right, as a forger would.
fn seal(edit bytes: [u8]) {
  header = crc.crc32(0, bytes[..40])
  bytes.store_le32(40, header)
  bytes.store_le32(bytes.size - 4, crc.crc32(header, bytes[44..bytes.size - 4]))
}

test "a forged save that breaks a rule is damaged" {
  (at, byte) = each(
    (24, 4),   // Candidate 4 has the next number.
    (31, 1),   // The next number is above 2^56.
    (32, 4),   // Candidate 4 is beyond the positions.
    (32, 6),   // There are more positions than seats.
    (44, 1),   // Two seats have slot 1.
    (44, 5),   // There's no slot 5.
    (48, 2),   // Two candidates have number 2.
    (60, 0),   // The gap has a number above 2^56.
    (104, 1),  // Candidate 0 has a result with itself.
    (104, 4),  // The gap has a result.
  )

  var bytes = copy small_save
  bytes[at] = u8(byte)
  if at == 104 { bytes.grow_by(4, 0) }
  seal(edit bytes)
  expect verdict(bytes, each(0, 10)) == damaged
}

test "a forged save of version 2 with label 0 is damaged" {
  var bytes = copy labeled_save
  bytes.store_le32(44, 0)
  seal(edit bytes)
  expect verdict(bytes, 5, each(0, 3)) == damaged
}

test "a forged count takes no memory" {
  var bytes = copy small_save
  bytes.store_le32(32, each(u32(5), 1 << 24))
  bytes.store_le32(36, each(u32(1 << 24), u32.max_value()))
  seal(edit bytes)
  expect sim.bytes_allocated(() => { expect load(bytes, 5) fails :damaged }) < 2000
}

type Forgery = List<(u8, u8)> where it.size <= 3

test "a forged save that loads is the save of a triangle that works" (changes: Forgery) {
  var bytes = copy small_save
  for (at, byte) in changes { bytes[12 + Int(at) % (bytes.size - 12)] = byte }
  seal(edit bytes)
  var pairs = load(bytes, 5) catch _ { return }
  expect save_of(pairs) == bytes

  newcomer = pairs.add()
  pairs.compact()
  expect pairs.missing_partners(newcomer).size == pairs.size() - 1
  expect pairs.missing().size == pairs.missing_count()
  for held in pairs.candidates() { expect pairs.find(pairs.id(), held.number) == held }
}
