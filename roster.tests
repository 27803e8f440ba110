fn roster_of(count: Size) -> Roster {
  var roster = Roster.new(id: 0)
  for _ in 0..count { _ = roster.add() }
  roster
}

test "a new candidate takes the lowest gap, and then the end" {
  var roster = roster_of(6)
  for position in [4, 1, 5] { roster.vacate(position) }
  expect roster.size == 3 and roster.extent == 6

  for position in [1, 4, 5, 6] {
    candidate = roster.add()
    expect roster.position_of(candidate) == position
  }

  expect roster.candidates().map(candidate => candidate.number) == [0, 6, 2, 3, 7, 8, 9]
}

test "a retired candidate isn't mistaken for the one that takes its position" {
  var roster = Roster.new(id: 0)
  first = roster.add()
  roster.vacate(0)
  expect roster.position_of(first) is none

  second = roster.add()
  expect roster.position_of(second) == 0 and roster.position_of(first) is none
}

test "a steady turnover needs no more memory" {
  var roster = roster_of(3)
  for round in 0..1000 {
    roster.vacate(round % 3)
    _ = roster.add()
  }

  expect roster.seats.size == 3 and roster.entries.size == 3 and roster.slots.size == 3
}

fn seats_of(roster: Roster) -> List<Seat> {
  List.filled_by(roster.seats.size, position => roster.seat(position))
}

test "a restored roster has the same candidates, and gets the same newcomers" {
  var original = roster_of(6)
  for position in [1, 2] { original.vacate(position) }
  original.reseat(5, 1)
  original.drop_last()

  var restored = Roster.restore(0, 6, 5, seats_of(original)) else panic("it was refused")
  expect restored.candidates() == original.candidates() and restored.size == 4
  for _ in 0..3 { expect restored.add() == original.add() }
}

fn is_restored(next_number: Size, extent: PositionCount, seats: [(u32, Size?)]) -> Bool {
  saved = seats.map(((slot, number)) => Seat { slot, number })
  Roster.restore(0, next_number, extent, saved) is not none
}

test is_restored {
  2, 2, [(1, 0), (0, 1)]    => true
  2, 1, [(1, 0), (0, none)] => true
  // A number is used twice, or hasn't been given out.
  2, 2, [(1, 1), (0, 1)]    => false
  2, 2, [(1, 0), (0, 2)]    => false
  // A candidate sits beyond the positions in use.
  2, 1, [(1, 0), (0, 1)]    => false
  // A slot is used twice, or doesn't exist.
  2, 2, [(0, 0), (0, none)] => false
  2, 2, [(0, 0), (2, none)] => false
}
