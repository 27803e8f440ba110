import triangle { Candidate, CandidateCount, NotFound, Refusal, Triangle }

pub fn refusal_of(call: fn() fails Refusal) -> Refusal? {
  call() catch refusal { return refusal }
  none
}

pub fn message_of(call: fn() fails Refusal) -> Text {
  if refusal_of(call) is some(refusal) { "{refusal}" } else { "not refused" }
}

pub fn not_found<R: Plain>(pairs: Triangle<R>, id: u32, number: Size) -> NotFound? {
  _ = pairs.find(id, number) catch why { return why }
  none
}

pub fn why_not_found(pairs: Triangle<u32>, id: u32, number: Size) -> Text {
  if not_found(pairs, id, number) is some(why) { "{why}" } else { "it was found" }
}

// A triangle and its candidates. Each result is a pair's two numbers, and then its record.
pub fn triangle_of<R: Plain>(
  count: Size,
  blank: R,
  results: [(Size, Size, R)] = [],
  id: u32 = 0,
) -> (Triangle<R>, List<Candidate>) {
  var pairs = Triangle<R>.new(blank, id: id)
  all = List.filled_by(count, _ => pairs.add())
  for (a, b, record) in results { pairs.set(all[a], all[b], record) }
  (pairs, all)
}

// Every pair has a result, which is 100 times its lower number plus its higher.
pub fn scored(count: Size) -> (Triangle<u32>, List<Candidate>) {
  var (pairs, all) = triangle_of<u32>(count, blank: 0)
  pairs.fill_missing((a, b) => u32(100 * a.number + b.number))
  (pairs, all)
}

pub fn one_score() -> (Triangle<u32>, List<Candidate>) {
  triangle_of<u32>(2, blank: 0, results: [(0, 1, 90)], id: 7)
}

// The triangle that's in the saves below.
pub fn small_campaign() -> (Triangle<u32>, List<Candidate>) {
  var (pairs, all) =
    triangle_of<u32>(5, blank: 0, results: [(0, 1, 10), (1, 3, 13), (2, 4, 24), (3, 4, 34)], id: 7)
  pairs.retire(all[1])
  (pairs, all)
}

pub fn numbers(pairs: [(Candidate, Candidate)]) -> List<(Size, Size)> {
  pairs.map(((a, b)) => (a.number, b.number))
}

// A generated step names a candidate by a u8, which picks among all that were ever added. So it may
// be a retired one.
pub fn pick(everyone: [Candidate], choice: u8) -> Candidate {
  everyone[Int(choice) % everyone.size]
}

pub type FewChoices = List<u8> where it.size <= 5

pub fn encode(record: u32, edit bytes: [u8]) { bytes.store_le32(0, record) }

pub fn save_of(pairs: Triangle<u32>, label: u32 = 0) -> List<u8> {
  var bytes = List<u8>()
  pairs.save(4, encode, piece => bytes.extend(piece), label)
  bytes
}

// A save of small_campaign, which another program wrote from the description of the format. Every
// later version has to load it, so never replace it.
pub const small_save: [u8] = embed "saves/small-v1.bin"

// The same, with label 3.
pub const labeled_save: [u8] = embed "saves/small-v2.bin"

pub fn decode(bytes: [u8]) -> u32? { bytes.load_le32(0) }

pub fn load(
  bytes: [u8],
  room_for: CandidateCount,
  piece_size: Size = 1000,
  label: u32 = 0,
) -> Triangle<u32> {
  Triangle<u32>.load(77, room_for, 4, decode, give => {
    for piece in bytes.chunks(piece_size) { give(piece) }
  }, label)
}
