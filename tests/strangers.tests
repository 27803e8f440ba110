// A stranger is a candidate from a triangle with another id.

import triangle { Candidate, Triangle }
import ./helpers { message_of }

test "a triangle that's made with no id reads back 0" {
  expect Triangle<Int>.new(0).id() == 0 and Triangle<Int>.new(0, 100).id() == 0
}

test "a triangle keeps its id, and a copy has the same one" {
  id = each(u32(0), 1, 4_294_967_295)
  var pairs = Triangle<Int>.new(0, id: id)
  pairs.retire(pairs.add())
  pairs.compact()
  duplicate = copy pairs
  expect pairs.id() == id and duplicate.id() == id
}

// x has a and b, with 90 for their pair, and y has c and d.
fn two_targets() -> (Triangle<Int>, Triangle<Int>, Candidate, Candidate, Candidate, Candidate) {
  var x = Triangle<Int>.new(0, id: 1), y = Triangle<Int>.new(0, id: 2)
  (a, b, c, d) = (x.add(), x.add(), y.add(), y.add())
  x.set(a, b, 90)
  (x, y, a, b, c, d)
}

test "a stranger's result or retirement doesn't land on a candidate with its number" {
  var (x, _, a, b, c, d) = two_targets()
  expect message_of(() => x.set(c, d, 7)) == "candidate 0 belongs to another triangle"
  expect message_of(() => x.retire(c)) == "candidate 0 belongs to another triangle"
  expect x.get(a, b) == 90 and x.size() == 2
  expect not x.has(c) and a != c
}

test "every call refuses a stranger, in a copy too, and whether or not it's retired at home" {
  var (original, y, a, _, _, d) = two_targets()
  if each(false, true) { y.retire(d) }
  var both = [copy original, original]
  for edit x in both {
    messages = [
      message_of(() => { _ = x.get(a, d) }),
      message_of(() => x.clear(a, d)),
      message_of(() => x.merge(a, d, (_, _) => panic("it combined"))),
      message_of(() => x.merge(d, a, (_, _) => panic("it combined"))),
      message_of(() => { _ = x.position(d) }),
      message_of(() => x.each_result(d, (_, _) => panic("it visited"))),
      message_of(() => { _ = x.missing_partners(d) }),
    ]

    for message in messages { expect message == "candidate 1 belongs to another triangle" }
  }
}

test "the first of two bad candidates is the one that's named" {
  var (x, _, a, b, _, d) = two_targets()
  x.retire(a)
  expect message_of(() => { _ = x.get(a, d) }) == "candidate 0 has been retired"
  expect message_of(() => { _ = x.get(d, a) }) == "candidate 1 belongs to another triangle"
  expect message_of(() => { _ = x.get(d, d) }) == "candidate 1 belongs to another triangle"
  expect message_of(() => { _ = x.get(b, b) }) == "candidate 1 has no pair with itself"
}

test "triangles with no id and with the largest refuse each other's candidates" {
  var x = Triangle<Int>.new(0), y = Triangle<Int>.new(0, id: 4_294_967_295)
  (a, c) = (x.add(), y.add())
  expect message_of(() => x.retire(c)) == "candidate 0 belongs to another triangle"
  expect message_of(() => y.retire(a)) == "candidate 0 belongs to another triangle"
}
