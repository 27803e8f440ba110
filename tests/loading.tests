// Carrying on from a save.

import triangle { Triangle }
import ./helpers {
  decode, load, message_of, numbers, save_of, scored, small_campaign, small_save, triangle_of,
  why_not_found,
}

test "a save of version 1 loads, from pieces of any size" {
  (original, all) = small_campaign()
  var pairs = load(small_save, 5, piece_size: each(1..=small_save.size))
  expect pairs.id() == 7 and pairs.next_number() == 5
  expect pairs.size() == 4 and pairs.gap_count() == 1
  expect pairs.get(all[4], all[2]) == 24 and pairs.get(all[3], all[4]) == 34
  expect pairs.missing() == original.missing()
  expect numbers(pairs.missing()) == [(0, 2), (0, 3), (2, 3), (0, 4)]

  expect pairs.find(7, 4) == all[4]
  expect why_not_found(pairs, 7, 1) == "candidate 1 has been retired"
  expect why_not_found(pairs, 7, 5) == "candidate 5 hasn't been added"
  expect why_not_found(pairs, 8, 5) == "candidate 5 belongs to another triangle"

  newcomer = pairs.add()
  expect newcomer.number == 5 and pairs.position(newcomer) == 1 and pairs.missing_count() == 8
}

test "candidates that were held through a compaction and a save still work" {
  var (original, all) = scored(10)
  for number in [0, 3] { original.retire(all[number]) }
  original.compact()

  bytes = save_of(original)
  var pairs = load(bytes, 8)
  expect save_of(pairs) == bytes
  expect pairs.candidates().map(candidate => candidate.number) == [9, 1, 2, 8, 4, 5, 6, 7]
  expect pairs.get(all[9], all[8]) == 809
  for number in [0, 3] {
    expect message_of(() => pairs.retire(all[number])) == "candidate {number} has been retired"
  }

  for (number, position) in [(10, 8), (11, 9), (12, 10)] {
    newcomer = pairs.add()
    expect newcomer.number == number and pairs.position(newcomer) == position
    expect newcomer == original.add()
  }

  expect pairs.missing_count() == 27
}

test "a save doesn't know who came after it, and skipped numbers take no space in it" {
  var (original, _) = triangle_of<u32>(2, blank: 0)
  early = save_of(original)
  _ = original.add()

  var pairs = load(early, 10)
  expect why_not_found(pairs, 0, 2) == "candidate 2 hasn't been added"
  pairs.skip_to(3)
  expect why_not_found(pairs, 0, 2) == "candidate 2 has been retired"
  newcomer = pairs.add()
  expect newcomer.number == 3 and pairs.position(newcomer) == 2

  pairs.skip_to(1_000_000_000_000)
  _ = pairs.add()
  late = save_of(pairs)
  expect late.size < 2000
  loaded = load(late, 10)
  expect loaded.position(loaded.find(0, 1_000_000_000_000)) == 3
  expect loaded.find(0, 999_999_999_999) fails :retired(999_999_999_999)
}

test "an empty triangle loads with no room" {
  pairs = load(save_of(Triangle<u32>.new(0, id: 4_294_967_295)), 0)
  expect pairs.id() == 4_294_967_295 and pairs.size() == 0 and pairs.next_number() == 0
}

test "a triangle whose candidates have all retired needs no room once it's compacted" {
  var (original, all) = scored(20)
  for leaver in all { original.retire(leaver) }
  expect load(save_of(original), 0) fails why and "{why}" == "the save needs room for 20 positions"

  original.compact()
  bytes = save_of(original)
  expect bytes.size == 288
  var pairs = load(bytes, 0)
  expect why_not_found(pairs, 0, 19) == "candidate 19 has been retired"
  newcomer = pairs.add()
  expect newcomer.number == 20 and pairs.position(newcomer) == 0
}

test "an empty piece changes nothing, wherever it comes" {
  cut = each(0..=small_save.size)
  pairs = Triangle<u32>.load(0, 5, 4, decode, give => {
    give(small_save[..cut])
    give([])
    give(small_save[cut..])
  })

  expect save_of(pairs) == small_save
}

test "a record may take no bytes, or more than a piece has" {
  (original, all) = small_campaign()
  size: Size = each(0, 1, 100_000)
  pairs = Triangle<u32>.load(
    9,
    5,
    size,
    bytes => u32(bytes.size),
    give => {
      original.save(size, (_, _) => {}, give)
    },
  )

  expect pairs.get(all[2], all[4]) == u32(size) and pairs.missing() == original.missing()
}
