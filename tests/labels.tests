// A label tells apart encodings whose records have the same size.

import triangle { CandidateCount, LoadRefusal, Triangle }
import ./helpers {
  encode, labeled_save, load, one_score, save_of, scored, small_campaign, small_save,
}

fn load_floats(bytes: [u8], label: u32) -> Triangle<F32> {
  Triangle<F32>.load(
    0.0,
    2,
    4,
    record => F32.from_bits(record.load_le32(0)),
    give => give(bytes),
    label,
  )
}

test "a whole number doesn't load as a float of the same size" {
  expect load_floats(save_of(one_score().0, label: 3), label: 4) fails why
    and "{why}" == "the save's records have another label, 3"
}

test "a save moves to a new encoding by loading with its old label, and saving with a new one" {
  (original, held) = one_score()
  whole_numbers = save_of(original, label: 3)
  expect whole_numbers.size == 88

  converted = Triangle<F32>.load(
    0.0,
    2,
    4,
    record => F32(record.load_le32(0)),
    give => give(whole_numbers),
    label: 3,
  )

  var floats = List<u8>()
  converted.save(
    4,
    (score, edit bytes) => encode(score.bits(), edit bytes),
    piece => floats.extend(piece),
    label: 4,
  )

  expect load_floats(floats, label: 4).get(held[0], held[1]) == 90.0
  expect load_floats(floats, label: 3) fails why
    and "{why}" == "the save's records have another label, 4"
}

// The refusal of a load that mustn't read any record.
fn unread(bytes: [u8], room_for: CandidateCount, record_size: Size, label: u32) -> LoadRefusal? {
  _ = Triangle<u32>.load(
    0,
    room_for,
    record_size,
    _ => panic("it decoded"),
    give => give(bytes),
    label,
  ) catch why {
    return why
  }

  none
}

type Count = Int where 0 <= it <= 20

test "a save loads with its own label, and no other" (
  count: Count,
  room_for: Count,
  piece_size: Count,
  saved: u32,
  other: u32,
) {
  (pairs, _) = scored(count)
  bytes = save_of(pairs, saved)
  expect save_of(load(bytes, count, piece_size + 1, label: saved)) == save_of(pairs)

  for expected in [other, 0, saved ^ (u32(1) << (other % 32))] {
    if expected != saved {
      expect unread(bytes, room_for, 4, expected) == :other_label(saved)
    }

    expect unread(bytes, room_for, 8, expected) == :other_record_size(4)
  }
}

test "a label may be any u32, and a load that leaves it out expects 0" {
  label: u32 = each(3, 4_294_967_295)
  bytes = save_of(one_score().0, label)
  pairs = load(bytes, 2, label: label)
  expect pairs.get(pairs.find(7, 0), pairs.find(7, 1)) == 90

  room_for: CandidateCount = each(0, 2)
  expect unread(bytes, room_for, 4, 4) == :other_label(label)
  expect unread(bytes, room_for, 8, 4) == :other_record_size(4)
  expect Triangle<u32>.load(0, room_for, 4, _ => panic("it decoded"), give => give(bytes)) fails why
    and why == :other_label(label)
  expect load(bytes, 1, label: label) fails :too_little_room(2)
}

test "a save of version 1 has label 0" {
  expect save_of(load(small_save, 5, label: 0), label: 0) == small_save
  expect load(small_save, 5, label: 1) fails why
    and "{why}" == "the save's records have another label, 0"
}

test "a labeled save has the bytes that the format gives" {
  expect save_of(small_campaign().0, label: 3) == labeled_save
  expect save_of(load(labeled_save, 5, each(1..=labeled_save.size), label: 3)) == small_save
}
