import triangle { Candidate, Triangle }
import ./helpers { message_of, numbers, save_of, triangle_of }

// Candidates 0, 1 and 2 have a 9 with each other, and everyone has a result with 4.
fn three_alike() -> (Triangle<u32>, List<Candidate>) {
  triangle_of<u32>(5, blank: 0, results: [
    (0, 4, 1),
    (1, 4, 2),
    (2, 4, 3),
    (3, 4, 7),
    (0, 1, 9),
    (0, 2, 9),
    (1, 2, 9),
  ])
}

// Merges a family by appending each result as a digit, and returns the calls that this took.
fn merge_digits(
  edit pairs: Triangle<u32>,
  kept: Candidate,
  absorbed: [Candidate],
) -> List<(u32, u32)> {
  var calls = List<(u32, u32)>()
  pairs.merge_family(kept, absorbed, (so_far, next) => {
    calls.push((so_far, next))
    10 * so_far + next
  })

  calls
}

// Returns the words of a family's refusal, and checks that nothing was combined or changed.
fn refusal(edit pairs: Triangle<u32>, kept: Candidate, absorbed: [Candidate]) -> Text {
  before = save_of(pairs)
  message = message_of(() => pairs.merge_family(kept, absorbed, (_, _) => panic("it combined")))
  expect save_of(pairs) == before
  message
}

fn stranger_one() -> Candidate {
  (_, strangers) = triangle_of<u32>(2, blank: 0, id: 1)
  strangers[1]
}

test "a family's results with an outsider are combined, and those inside it are dropped" {
  var (pairs, all) = three_alike()
  expect merge_digits(edit pairs, all[0], [all[1], all[2]]) == [(1, 2), (12, 3)]
  expect pairs.get(all[0], all[4]) == 123 and pairs.get(all[3], all[4]) == 7
  expect numbers(pairs.missing()) == [(0, 3)]
  expect pairs.size() == 3 and pairs.gap_count() == 2
  expect pairs.candidates().map(candidate => pairs.position(candidate)) == [0, 3, 4]
  expect message_of(() => { _ = pairs.get(all[1], all[4]) }) == "candidate 1 has been retired"
  expect message_of(() => { _ = pairs.get(all[2], all[4]) }) == "candidate 2 has been retired"
}

test "the kept candidate's result comes first, and it stays where it is" {
  var (pairs, all) = three_alike()
  _ = merge_digits(edit pairs, all[2], [all[1], all[0]])
  expect pairs.get(all[2], all[4]) == 321 and pairs.position(all[2]) == 2

  newcomer = pairs.add()
  expect newcomer.number == 5 and pairs.position(newcomer) == 0 and pairs.missing_count() == 4
}

test "a member who has no result with an outsider is passed over" {
  var (pairs, all) = triangle_of<u32>(6, blank: 0, results: [(1, 3, 4), (2, 3, 5), (2, 4, 6)])
  expect merge_digits(edit pairs, all[0], [all[2], all[1]]) == [(5, 4)]
  expect pairs.get(all[0], all[3]) == 54 and pairs.get(all[0], all[4]) == 6
  expect numbers(pairs.missing()).sorted() == [(0, 5), (3, 4), (3, 5), (4, 5)]
}

test "an empty list merges nobody, and a list of one is a merge of two" {
  var (pairs, all) = three_alike()
  var merged = copy pairs
  expect merge_digits(edit pairs, all[0], []).is_empty()
  expect pairs.size() == 5 and save_of(pairs) == save_of(merged)

  _ = merge_digits(edit pairs, all[0], [all[1]])
  expect pairs.get(all[0], all[2]) == 99 and pairs.get(all[0], all[4]) == 12
  merged.merge(all[0], all[1], (own, given) => 10 * own + given)
  expect save_of(pairs) == save_of(merged)
}

test "a family may be everyone" {
  var (pairs, all) = three_alike()
  expect merge_digits(edit pairs, all[4], all[..4]).is_empty()
  expect pairs.candidates() == [all[4]] and pairs.missing_count() == 0
}

test "a family is refused for a retired candidate, a stranger or one who's named twice" {
  var (pairs, all) = three_alike()
  pairs.retire(all[3])
  expect refusal(edit pairs, all[3], []) == "candidate 3 has been retired"
  expect refusal(edit pairs, all[3], [all[1]]) == "candidate 3 has been retired"
  expect refusal(edit pairs, all[0], [all[3]]) == "candidate 3 has been retired"
  expect refusal(edit pairs, all[0], [all[0]]) == "candidate 0 has no pair with itself"
  expect refusal(edit pairs, all[0], [stranger_one()]) == "candidate 1 belongs to another triangle"
}

test "a fault at the end of the list leaves the members before it alone" {
  var (pairs, all) = three_alike()
  pairs.retire(all[3])
  (last, message) = each(
    (all[3], "candidate 3 has been retired"),
    (all[0], "candidate 0 has no pair with itself"),
    (all[1], "candidate 1 has no pair with itself"),
    (stranger_one(), "candidate 1 belongs to another triangle"),
  )

  expect refusal(edit pairs, all[0], [all[1], all[2], last]) == message
}

test "the first fault is the one that's named, and a repeat is at its second mention" {
  var (pairs, all) = three_alike()
  (kept, one, two, gone, stranger) = (all[0], all[1], all[2], all[3], stranger_one())
  pairs.retire(gone)
  expect refusal(edit pairs, stranger, [gone]) == "candidate 1 belongs to another triangle"
  expect refusal(edit pairs, kept, [gone, stranger]) == "candidate 3 has been retired"
  expect refusal(edit pairs, kept, [gone, gone]) == "candidate 3 has been retired"
  expect refusal(edit pairs, kept, [one, one, gone]) == "candidate 1 has no pair with itself"
  expect refusal(edit pairs, kept, [one, gone, one]) == "candidate 3 has been retired"
  expect refusal(edit pairs, kept, [one, two, two, one]) == "candidate 2 has no pair with itself"
}
