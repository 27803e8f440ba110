import triangle { Candidate, CandidateCount, NotFound, Refusal, Triangle }

pub fn refusal_of(call: fn() fails Refusal) -> Refusal? {
  call() catch refusal { return refusal }
  none
}

pub fn message_of(call: fn() fails Refusal) -> Text {
  if refusal_of(call) is some(refusal) { "{refusal}" } else { "not refused" }
}

pub fn not_found<R: Plain>(pairs: Triangle<R>, id: u32, number: Size) -> NotFound? {
  _ = pairs.find(id, number) catch why { return why }
  none
}

pub fn why_not_found(pairs: Triangle<u32>, id: u32, number: Size) -> Text {
  if not_found(pairs, id, number) is some(why) { "{why}" } else { "it was found" }
}

// Has the id 7 and five candidates, of whom number 1 has been retired.
pub fn small_campaign() -> (Triangle<u32>, List<Candidate>) {
  var pairs = Triangle<u32>.new(0, id: 7)
  all = List.filled_by(5, _ => pairs.add())
  for (a, b, record) in [(0, 1, 10), (1, 3, 13), (2, 4, 24), (3, 4, 34)] {
    pairs.set(all[a], all[b], u32(record))
  }

  pairs.retire(all[1])
  (pairs, all)
}

pub fn encode(record: u32, edit bytes: [u8]) { bytes.store_le32(0, record) }

pub fn save_of(pairs: Triangle<u32>, label: u32 = 0) -> List<u8> {
  var bytes = List<u8>()
  pairs.save(4, encode, piece => bytes.extend(piece), label)
  bytes
}

// A save of small_campaign, which another program wrote from the description of the format. Every
// later version has to load it, so never replace it.
pub const small_save: [u8] = embed "saves/small-v1.bin"

// The same, with label 3.
pub const labeled_save: [u8] = embed "saves/small-v2.bin"

pub fn decode(bytes: [u8]) -> u32? { bytes.load_le32(0) }

pub fn load(
  bytes: [u8],
  room_for: CandidateCount,
  piece_size: Size = 1000,
  label: u32 = 0,
) -> Triangle<u32> {
  Triangle<u32>.load(77, room_for, 4, decode, give => {
    for piece in bytes.chunks(piece_size) { give(piece) }
  }, label)
}
