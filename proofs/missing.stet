// Why each pair that has no result is visited or listed once.

part of grid

// Whether visit_pair has had the missing pairs below this rank, and no others.
pub spec fn Grid.has_visited<R: Plain, O: Plain>(self, occupants: [O], end: Int) -> Bool {
  (every low: Position, high: Position {
    if low < high and @lacks(low, high) and rank_of(low, high) < end {
      visit_pair<O>((low, high)) returned _
    }
  })
    and every visit_pair<O>(pair, low, high, _) returned _ {
      are_occupants(occupants, pair, low, high) and rank_of(pair.0, pair.1) < end
    }
}

// Whether visit_pair has had the missing places of a tile below `end`, and no others.
spec fn has_visited_tile<O: Plain>(
  row: Band,
  column: Band,
  missing: u64,
  occupants: [O],
  end: Int,
) -> Bool {
  (every k: layout.Place {
    if has_bit(missing, k) and k < end { visit_pair<O>(pair_at(row, column, k)) returned _ }
  })
    and every visit_pair<O>(pair, low, high, _) returned _ {
      are_occupants(occupants, pair, low, high)
        and is_in_tile(row, column, pair.0, pair.1)
        and place_of_pair(pair.0, pair.1) < end
    }
}

// Whether `listed` has missing pairs, in the order that they're stored, and `pairs` has their
// occupants.
pub spec fn Grid.is_list<R: Plain, O: Plain>(
  self,
  occupants: [O],
  listed: [(Position, Position)],
  pairs: [(O, O)],
) -> Bool {
  listed.size == pairs.size
    and (every i, pair in listed {
      are_occupants(occupants, pair, pairs[i].0, pairs[i].1) and @lacks(pair.0, pair.1)
    })
    and every j in 0..listed.size {
      every i in 0..j {
        rank_of(listed[i].0, listed[i].1) < rank_of(listed[j].0, listed[j].1)
      }
    }
}

// Whether a list has every missing pair below this rank.
pub spec fn Grid.is_list_complete(self, listed: [(Position, Position)], end: Int) -> Bool {
  every low: Position, high: Position {
    if low < high and @lacks(low, high) and rank_of(low, high) < end { listed.has((low, high)) }
  }
}

// Whether the list has just the missing pairs below this rank.
spec fn Grid.has_listed<R: Plain, O: Plain>(
  self,
  occupants: [O],
  listed: [(Position, Position)],
  pairs: [(O, O)],
  end: Int,
) -> Bool {
  @is_list(occupants, listed, pairs)
    and @is_list_complete(listed, end)
    and every pair in listed { rank_of(pair.0, pair.1) < end }
}

// The next place that's listed is the first one in the mask from `done` on.
proof fn listing_goes_on<R: Plain, O: Plain>(
  grid: Grid<R>,
  occupants: [O],
  listed: [(Position, Position)],
  pairs: [(O, O)],
  row: Band,
  column: Band,
  missing: u64,
  done: Int,
  place: layout.Place,
) {
  spec pair = pair_at(row, column, place)

  require grid.backlog.is_mask_at(row, column, missing), 0 <= done <= place, has_bit(missing, place)
  require every k: layout.Place { not (done <= k < place and has_bit(missing, k)) }
  require grid.has_listed(occupants, listed, pairs, rank_at(row, column) + done)

  claim if pair.1 < occupants.size {
    grid.has_listed(
      occupants,
      listed + [pair],
      pairs + [(occupants[pair.0], occupants[pair.1])],
      rank_at(row, column) + place + 1,
    )
  }

  prove rank_of(pair.0, pair.1) == rank_at(row, column) + place
}
