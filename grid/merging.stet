// Gives one position's results to another.

part of grid

// Gives `to` the results that `from` has with `partners`, which may be any of the taken positions.
// Where `to` has a result already, it gets `combine(its own, the other)`.
internal fn Grid.hand_over(
  edit self,
  from: Position,
  to: Position,
  partners: [Lanes],
  combine: fn(R, R) -> R,
) {
  require from != to, from < @bands * band_size, to < @bands * band_size
  proved require @bands <= partners.size
  claim @bands == old @bands and has_no_new_marks(old self, self)
  claim every a: Position, b: Position {
    a == to or b == to or identical(@at(a, b), (old self).at(a, b))
  }

  claim every other: Position {
    spec (own, given) = ((old self).at(to, other), (old self).at(from, other))
    if other != from and other != to and @covers(other) and is_among(partners, other) {
      identical(@at(to, other), merged(own, given, combine))
    }
  }

  // A claim that calls `combine` says nothing if that edits something, as one that counts its calls
  // does. So which pairs have a result is claimed apart from what the results are.
  claim every other: Position {
    if other != from and other != to and @covers(other) and is_among(partners, other) {
      @lacks(to, other) == ((old self).lacks(to, other) and (old self).lacks(from, other))
    }
  }

  (source, target) = (address_of(from), address_of(to))
  for band in 0..@bands {
    invariant has_handed_over(old self, self, from, to, partners, band, combine)
    invariant has_gained(old self, self, from, to, partners, band)

    // This asks for two strips where a walk asks for one, so it looks half as far ahead.
    @prefetch_strip(source, band + prefetch_distance / 2)
    @prefetch_strip(target, band + prefetch_distance / 2)
    others = partners[band] & ~layout.lanes_of(from, band) & ~layout.lanes_of(to, band)
    @hand_over_strip(from, to, band, others, combine)
  }
}

inline fn Grid.hand_over_strip(
  edit self,
  from: Position,
  to: Position,
  band: Band,
  others: Lanes,
  combine: fn(R, R) -> R,
) {
  proved require from != to and @covers(from) and @covers(to) and band < @bands
  proved require (others & (layout.lanes_of(from, band) | layout.lanes_of(to, band))) == 0
  claim @bands == old @bands and has_no_new_marks(old self, self)
  claim every a: Position, b: Position {
    spec (was, other) = ((old self).at(a, b), partner_of(to, a, b))
    spec is_changed = is_in_strip(to, band, a, b) and (others & lane_bit(other)) != 0
    identical(
      @at(a, b),
      if is_changed { merged(was, (old self).at(from, other), combine) } else { was },
    )
  }

  claim every a: Position, b: Position {
    spec other = partner_of(to, a, b)
    if is_in_strip(to, band, a, b) and (others & lane_bit(other)) != 0 {
      @lacks(a, b) == ((old self).lacks(a, b) and (old self).lacks(from, other))
    } else {
      @lacks(a, b) == (old self).lacks(a, b) and identical(@at(a, b), (old self).at(a, b))
    }
  }

  given = others & ~@backlog.lanes_with(from, band)
  gained = given & @backlog.lanes_with(to, band)
  (source, target) = (strip_of(from, band, given), strip_of(to, band, given))
  source_places = layout.places_of(from, band)
  target_places = layout.places_of(to, band)
  prove every other: Position {
    if other / band_size == band and (others & lane_bit(other)) != 0 {
      other != from
        and other != to
        and ((given & lane_bit(other)) != 0) == not @lacks(from, other)
        and ((gained & lane_bit(other)) != 0) == (not @lacks(from, other) and @lacks(to, other))
    }
  }

  var rest: u64 = given
  while rest != 0 {
    decreases rest
    invariant every k: layout.Place {
      if has_bit(rest, k) { k < band_size and (given & lane_bit(k)) != 0 }
    }

    invariant every a: Position, b: Position {
      spec other = partner_of(to, a, b)
      spec (own, record) = (stored(old @records, a, b), stored(old @records, from, other))
      spec is_done = (given & lane_bit(other)) != 0 and not has_bit(rest, other % band_size)
      identical(
        stored(@records, a, b),
        if not (is_in_strip(to, band, a, b) and is_done) {
          own
        } else if (gained & lane_bit(other)) != 0 {
          record
        } else {
          merged(own, record, combine)
        },
      )
    }

    invariant every a: Position, b: Position {
      spec other = partner_of(to, a, b)
      spec is_done = (given & lane_bit(other)) != 0 and not has_bit(rest, other % band_size)
      (is_in_strip(to, band, a, b) and is_done)
        or identical(stored(@records, a, b), stored(old @records, a, b))
    }

    lane = take_lowest(edit rest)
    spec other = layout.position_at(band, lane)

    // The two indexes below are those of the pairs that `from` and `to` have with `other`.
    proof {
      layout.strip_has_cell(from, band, given, lane)
      layout.strip_has_cell(to, band, given, lane)
      pair_has_tile(self, from, other)
      pair_has_tile(self, to, other)
      stored_is_in_cell(@records, from, other)
      stored_is_in_cell(@records, to, other)
    }

    record = @records[source.tile * tile_size + source_places[lane]]
    prove identical(stored(old @records, from, other), some(record))
    spec before = @records
    edit own = @records[target.tile * tile_size + target_places[lane]]
    prove identical(stored(old @records, to, other), some(own))
    own = if (gained & lane_bit(lane)) != 0 { record } else { combine(own, record) }
    proof one_pair_is_written(before, to, other, own)
  }

  if gained != 0 { @backlog.remove_strip(to, band, gained) }

  // Only the pairs that gained a result have lost their marks.
  prove every a: Position, b: Position {
    spec is_gained = is_in_strip(to, band, a, b) and (gained & lane_bit(partner_of(to, a, b))) != 0
    @lacks(a, b) == ((old self).lacks(a, b) and not is_gained)
  }

  // The claim is about a pair in either order.
  prove every other: Position { cell_of(to, other) == cell_of(other, to) }
}

// The result that a merge leaves, given those that the kept and the absorbed candidate had.
pub spec fn merged<R: Plain>(own: R?, given: R?, combine: fn(R, R) -> R) -> R? {
  if own is some(first) and given is some(second) { combine(first, second) } else { own else given }
}
