// Finding a candidate by its triangle's id and its number.

import sim
import triangle { Triangle }
import ./helpers { small_campaign, triangle_of, why_not_found }

test "an id and a number find that very candidate, or say why not" {
  (pairs, all) = small_campaign()
  expect all[4].triangle_id == 7 and pairs.find(7, 4) == all[4]
  expect why_not_found(pairs, 7, 1) == "candidate 1 has been retired"
  expect why_not_found(pairs, 7, 5) == "candidate 5 hasn't been added"
  for number in [1, 4, 5] {
    expect why_not_found(pairs, 8, number) == "candidate {number} belongs to another triangle"
  }
}

test "a skipped number is refused as retired, up to the largest" {
  var pairs = Triangle<u32>.new(0)
  pairs.skip_to((1 << 56) - 1)
  last = pairs.add()
  expect pairs.find(0, last.number) == last
  expect pairs.find(0, last.number - 1) fails :retired(_)
  expect pairs.find(0, last.number + 1) fails :not_added(_)
}

test "retirements and skips take no more memory" {
  var (pairs, all) = triangle_of<u32>(each(1, 7, 8, 50), blank: 0)
  allocated = sim.bytes_allocated(() => {
    for round in 0..5000 {
      pairs.retire(all[round % all.size])
      pairs.skip_to(pairs.next_number() + round)
      all[round % all.size] = pairs.add()
    }
  })

  expect allocated == 0
  for candidate in all { expect pairs.find(0, candidate.number) == candidate }
}
