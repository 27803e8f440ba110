// A stranger is a candidate from a triangle with another id.

import triangle { Triangle }

test "a triangle that's made with no id reads back 0" {
  expect Triangle<Int>.new(0).id() == 0 and Triangle<Int>.new(0, 100).id() == 0
}

test "a triangle keeps its id, and a copy has the same one" {
  id = each(u32(0), 1, 4_294_967_295)
  var pairs = Triangle<Int>.new(0, id: id)
  pairs.retire(pairs.add())
  pairs.compact()
  duplicate = copy pairs
  expect pairs.id() == id and duplicate.id() == id
}
