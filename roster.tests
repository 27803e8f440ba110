fn roster_of(count: Size) -> Roster {
  var roster = Roster.new(id: 0)
  for _ in 0..count { _ = roster.add() }
  roster
}

test "a new candidate takes the lowest gap, and then the end" {
  var roster = roster_of(6)
  for position in [4, 1, 5] { roster.vacate(position) }
  expect roster.size == 3 and roster.extent == 6

  for position in [1, 4, 5, 6] {
    candidate = roster.add()
    expect roster.position_of(candidate) == position
  }

  expect roster.candidates().map(candidate => candidate.number) == [0, 6, 2, 3, 7, 8, 9]
}

test "a retired candidate isn't mistaken for the one that takes its position" {
  var roster = Roster.new(id: 0)
  first = roster.add()
  roster.vacate(0)
  expect roster.position_of(first) is none

  second = roster.add()
  expect roster.position_of(second) == 0 and roster.position_of(first) is none
}

test "a steady turnover needs no more memory" {
  var roster = roster_of(3)
  for round in 0..1000 {
    roster.vacate(round % 3)
    _ = roster.add()
  }

  expect roster.seats.size == 3 and roster.entries.size == 3 and roster.slots.size == 3
}
