// A label tells apart encodings whose records have the same size.

import triangle { Triangle }
import ./helpers { save_of }

// Has the id 7 and two candidates, whose pair has 90.
fn one_score() -> Triangle<u32> {
  var pairs = Triangle<u32>.new(0, id: 7)
  (a, b) = (pairs.add(), pairs.add())
  pairs.set(a, b, 90)
  pairs
}

test "a whole number doesn't load as a float of the same size" {
  bytes = save_of(one_score(), label: 3)
  pairs = Triangle<F32>.load(
    0.0,
    2,
    4,
    record => F32.from_bits(record.load_le32(0)),
    give => give(bytes),
    label: 4,
  ) catch why {
    expect "{why}" == "the save's records have another label, 3"
    return
  }

  expect pairs.get(pairs.find(7, 0), pairs.find(7, 1)) == 90.0
}
