// Runs the same steps on a Triangle and on a plain version that keeps a Map of pairs. It compares
// all that a caller can see, including the order of each list and of the calls to each closure,
// wherever that's promised.

import random
import triangle { Candidate, Refusal, Triangle }
import ./helpers { FewChoices, encode, load, not_found, numbers, pick, refusal_of, save_of }

type Step =
  | add(Few)
  | retire(u8)
  | set(u8, u8, u32)
  | clear(u8, u8)
  | merge(u8, u8)
  | merge_family(u8, FewChoices)
  | merge_cluster(u8)
  | thin(u8)
  | compact
  | scatter(u8)
  | fill
  | fill_some(u8)
  | batch(u8)
  | intrude(u8, u8)
  | skip_to(u8)
  | make_copy
  | go_back
  | save_and_load(u8)

type Few = Int where 1 <= it <= 9

// The model knows candidates by their numbers, and a pair by its lower number and then its higher.
type Model {
  // By position. A gap is none.
  seats: List<Size?> = [],
  results: Map<(Int, Int), u32> = Map(),
  next_number: Size = 0,
}

fn key(a: Int, b: Int) -> (Int, Int) { (min(a, b), max(a, b)) }

fn Model.has(self, number: Size) -> Bool { @seats.has(number) }

fn Model.current(self) -> List<Size> { @seats.filter_map(seat => seat) }

fn Model.add(edit self) -> Size {
  number = @next_number
  @next_number += 1
  if @seats.find(none) is some(gap) { @seats[gap] = number } else { @seats.push(number) }
  number
}

fn Model.retire(edit self, number: Size) {
  @seats[@seats.find(number) else panic("it was retired already")] = none
  @results.retain((pair, _) => pair.0 != number and pair.1 != number)
}

fn Model.compact(edit self) {
  while @seats.find(none) is some(gap) { _ = @seats.swap_remove(gap) }
}

// Pairs are stored by tiles of 8 x 8, and within a tile by the interleaved bits of their positions.
fn storage_order(low: Int, high: Int) -> [Int; 8] {
  [high / 8, low / 8, high & 4, low & 4, high & 2, low & 2, high & 1, low & 1]
}

// Each pair has the number at the lower position first.
fn Model.missing(self) -> List<(Size, Size)> {
  var found = List<([Int; 8], (Size, Size))>()
  for high, second in @seats {
    for low, first in @seats[..high] {
      if first is some(a) and second is some(b) and not @results.has(key(a, b)) {
        found.push((storage_order(low, high), (a, b)))
      }
    }
  }

  found.sorted().map(((_, pair)) => pair)
}

// The order of the arguments matters here, so that a swap is noticed.
fn blend(kept: u32, absorbed: u32) -> u32 { kept *% 3 +% absorbed }

fn Model.merge(edit self, kept: Size, absorbed: Size, combine: fn(u32, u32) -> u32) {
  for other in @current() {
    if other == kept or other == absorbed { continue }
    given = @results.get(key(absorbed, other)) else continue
    record = if @results.get(key(kept, other)) is some(own) { combine(own, given) } else { given }
    @results[key(kept, other)] = record
  }

  @retire(absorbed)
}

// The family starts with the candidate to keep.
fn Model.merge_family(edit self, family: [Size], combine: fn(u32, u32) -> u32) {
  for outsider in @current().filter(number => not family.has(number)) {
    records = family.filter_map(member => @results.get(key(member, outsider)))
    var combined = records.first() else continue
    for record in records[1..] { combined = combine(combined, record) }
    @results[key(family[0], outsider)] = combined
  }

  for member in family[1..] { @retire(member) }
}

fn Model.family_refusal(self, family: [Candidate]) -> Refusal? {
  for i, member in family {
    if not @has(member.number) { return :retired(member) }
    if family[..i].has(member) { return :paired_with_itself(member) }
  }

  none
}

fn Model.refusal(self, a: Candidate, b: Candidate) -> Refusal? {
  if not @has(a.number) { return :retired(a) }
  if not @has(b.number) { return :retired(b) }
  if a == b { :paired_with_itself(a) } else { none }
}

type Both {
  pairs: Triangle<u32>,
  model: Model,
  everyone: List<Candidate>,
  snapshot: (Triangle<u32>, Model),
}

fn Both.new(count: Size) -> Both {
  (pairs, model) = (Triangle<u32>.new(0), Model {})
  var both = Both { pairs, model, everyone: [], snapshot: (pairs, model) }
  for _ in 0..count { both.add() }
  both
}

fn Both.add(edit self) {
  added = @pairs.add()
  expect added.number == @model.add()
  @everyone.push(added)
  expect @pairs.position(added) == @model.seats.find(added.number)
}

fn Both.set(edit self, a: Candidate, b: Candidate, record: u32) {
  var refusal: Refusal? = none
  @pairs.set(a, b, record) catch e { refusal = e }
  expect refusal == @model.refusal(a, b)
  if refusal is none { @model.results[key(a.number, b.number)] = record }
}

// Gives every call a stranger that has the same number as `twin`, alone and on each side of `own`.
fn Both.intrude(edit self, own: Candidate, twin: Candidate) {
  var neighbor = Triangle<u32>.new(0, id: 1)
  for _ in 0..twin.number { _ = neighbor.add() }
  stranger = neighbor.add()
  refusal = Refusal.from_another_triangle(stranger)
  expect stranger != twin and not @pairs.has(stranger)
  expect refusal_of(() => @pairs.retire(stranger)) == refusal
  expect refusal_of(() => { _ = @pairs.position(stranger) }) == refusal
  expect refusal_of(() => { _ = @pairs.missing_partners(stranger) }) == refusal
  expect refusal_of(() => @pairs.each_result(stranger, (_, _) => panic("it visited"))) == refusal

  for (a, b) in [(own, stranger), (stranger, own), (stranger, stranger)] {
    expected = if a == own and not @model.has(own.number) { Refusal.retired(own) } else { refusal }
    expect refusal_of(() => { _ = @pairs.get(a, b) }) == expected
    expect refusal_of(() => @pairs.set(a, b, 7)) == expected
    expect refusal_of(() => @pairs.clear(a, b)) == expected
    expect refusal_of(() => @pairs.merge(a, b, (_, _) => panic("it combined"))) == expected
    expect refusal_of(() => @pairs.merge_family(a, [b], (_, _) => panic("it combined"))) == expected
  }
}

fn Both.merge_family(edit self, family: [Candidate]) {
  var calls = List<(u32, u32)>(), expected = List<(u32, u32)>()
  refusal = refusal_of(() => @pairs.merge_family(family[0], family[1..], (so_far, next) => {
    calls.push((so_far, next))
    blend(so_far, next)
  }))

  expect refusal == @model.family_refusal(family)
  if refusal is none {
    @model.merge_family(family.map(member => member.number), (so_far, next) => {
      expected.push((so_far, next))
      blend(so_far, next)
    })
  }

  // The calls for different outsiders may come in any order.
  expect calls.sorted() == expected.sorted()
}

type Enough {}

// Fills the missing pairs until `limit` are done, and then fails the computation.
fn Both.fill(edit self, limit: Size) {
  expected = @model.missing()
  var done = 0
  @pairs.fill_missing((a, b) => {
    expect (a.number, b.number) == expected[done]
    if done == limit { fail Enough {} }
    record = u32(1000 * a.number + b.number)
    @model.results[key(a.number, b.number)] = record
    done += 1
    record
  }) catch Enough {} {}

  expect done == min(limit, expected.size)
}

// Carries on from a save, with just enough room. The model stays as it is.
fn Both.save_and_load(edit self, piece_size: Size) {
  var bytes = List<u8>(), encoded = List<u32>()
  @pairs.save(
    4,
    (record, edit into) => {
      encoded.push(record)
      encode(record, edit into)
    },
    piece => bytes.extend(piece),
  )

  expect encoded.sorted() == @model.results.values().sorted()
  @pairs = load(bytes, @model.seats.size, piece_size)
}

fn Both.take_step(edit self, step: Step) {
  var refusal: Refusal? = none
  match step {
    :add(count) => for _ in 0..count { @add() }
    :retire(choice) => {
      leaver = pick(@everyone, choice)
      @pairs.retire(leaver) catch e { refusal = e }
      if @model.has(leaver.number) {
        expect refusal is none
        @model.retire(leaver.number)
      } else {
        expect refusal == :retired(leaver)
      }
    }
    :set(first, second, record) => @set(pick(@everyone, first), pick(@everyone, second), record)
    :clear(first, second) => {
      (a, b) = (pick(@everyone, first), pick(@everyone, second))
      @pairs.clear(a, b) catch e { refusal = e }
      expect refusal == @model.refusal(a, b)
      if refusal is none { _ = @model.results.swap_remove(key(a.number, b.number)) }
    }
    :merge(first, second) => {
      (kept, absorbed) = (pick(@everyone, first), pick(@everyone, second))
      var calls = List<(u32, u32)>(), expected = List<(u32, u32)>()
      @pairs.merge(kept, absorbed, (own, given) => {
        calls.push((own, given))
        blend(own, given)
      }) catch e {
        refusal = e
      }

      expect refusal == @model.refusal(kept, absorbed)
      if refusal is none {
        @model.merge(kept.number, absorbed.number, (own, given) => {
          expected.push((own, given))
          blend(own, given)
        })
      }

      expect calls == expected
    }
    :merge_family(kept, absorbed) =>
      @merge_family(([kept] + absorbed).map(choice => pick(@everyone, choice)))
    // Those families are often refused. This one is of any size and order, and never is.
    :merge_cluster(seed) => {
      var rng = random.new(seed), current = @pairs.candidates()
      rng.shuffle(edit current)
      if not current.is_empty() { @merge_family(current[..1 + rng.below(current.size)]) }
    }
    // Retires about half of the candidates, so that compaction frees whole bands.
    :thin(seed) => {
      var rng = random.new(seed)
      for leaver in @pairs.candidates() {
        if rng.chance(0.5) {
          @pairs.retire(leaver)
          @model.retire(leaver.number)
        }
      }
    }
    :compact => {
      @pairs.compact()
      @model.compact()
      expect @pairs.candidates().all(candidate => @pairs.position(candidate) < @pairs.size())
    }
    :intrude(own, twin) => @intrude(pick(@everyone, own), pick(@everyone, twin))
    :skip_to(number) => {
      @pairs.skip_to(number)
      if number > @model.next_number { @model.next_number = number }
    }
    :make_copy => @snapshot = (@pairs, @model)
    // Those who were added since the copy stay in `everyone`, so later steps keep trying them.
    :go_back => {
      next = @pairs.next_number()
      @pairs = @snapshot.0
      @pairs.skip_to(next)
      @model = Model { ..@snapshot.1, next_number: @model.next_number }
    }
    :save_and_load(choice) => @save_and_load(piece_size: Int(choice) + 1)
    :fill => @fill(1 << 32)
    :fill_some(limit) => @fill(limit)
    :batch(limit) => {
      batch = @pairs.missing(limit)
      expect numbers(batch) == @model.missing().first_items(limit)
      for (a, b) in batch { @set(a, b, u32(7000 * a.number + b.number)) }
    }
    // Gives about half of the pairs a new result, so that later steps have something to damage.
    :scatter(seed) => {
      var rng = random.new(seed)
      current = @pairs.candidates()
      for i, a in current {
        for b in current[..i] {
          if rng.chance(0.5) { @set(a, b, u32.wrap(rng.next())) }
        }
      }
    }
  }
}

fn Both.compare(self) {
  expect @pairs.next_number() == @model.next_number
  current = @pairs.candidates()
  expect current.map(candidate => candidate.number) == @model.current()
  expect current.all(candidate => @model.seats[@pairs.position(candidate)] == candidate.number)
  expect @pairs.size() == current.size and @pairs.gap_count() == @model.seats.size - current.size
  expect @everyone.all(candidate => @pairs.has(candidate) == @model.has(candidate.number))

  for gone in @everyone.filter(candidate => not @model.has(candidate.number)) {
    expect refusal_of(() => { _ = @pairs.position(gone) }) == :retired(gone)
    expect refusal_of(() => { _ = @pairs.missing_partners(gone) }) == :retired(gone)
    expect refusal_of(() => @pairs.each_result(gone, (_, _) => {})) == :retired(gone)
    first = @everyone[0]
    expect refusal_of(() => { _ = @pairs.get(first, gone) }) == @model.refusal(first, gone)
    expect not_found(@pairs, 0, gone.number) == :retired(gone.number)
  }

  expect not_found(@pairs, 0, @model.next_number) == :not_added(@model.next_number)
  for a in current {
    expect @pairs.find(0, a.number) == a
    expect not_found(@pairs, 1, a.number) == :from_another_triangle(a.number)

    var results = List<(Candidate, u32)>(), partners = List<Candidate>()
    for b in current {
      if a == b { continue }
      expected = @model.results.get(key(a.number, b.number))
      expect @pairs.get(a, b) == expected
      if expected is some(record) { results.push((b, record)) } else { partners.push(b) }
    }

    var walked = List<(Candidate, u32)>()
    @pairs.each_result(a, (b, record) => walked.push((b, record)))
    expect walked == results
    expect @pairs.missing_partners(a) == partners
  }

  missing = @model.missing()
  var visited = List<(Candidate, Candidate)>()
  @pairs.each_missing((a, b) => visited.push((a, b)))
  expect numbers(visited) == missing and @pairs.missing() == visited
  expect @pairs.missing_count() == missing.size
}

type StartingCount = Int where 1 <= it <= 26
type Steps = List<Step> where it.size <= 16

test "it behaves like a Map of pairs" (count: StartingCount, steps: Steps) {
  set_time_limit(120s)
  var both = Both.new(count)
  both.take_step(:scatter(0))
  for step in steps {
    both.take_step(step)
    both.compare()
  }
}

type FewSteps = List<Step> where it.size <= 5

test "going back to a copy undoes any steps, and keeps their candidates out" (
  count: StartingCount,
  kept: FewSteps,
  undone: FewSteps,
) {
  set_time_limit(120s)
  var both = Both.new(count)
  both.take_step(:scatter(0))
  for step in kept + [:make_copy, :add(3)] + undone + [:go_back, :add(9)] { both.take_step(step) }
  both.compare()
}

test "a copy of a compacted triangle and its original each go their own way" (
  count: StartingCount,
  earlier: FewSteps,
  own: FewSteps,
  copied: FewSteps,
) {
  set_time_limit(120s)
  var original = Both.new(count)
  for step in [Step.scatter(0)] + earlier + [:thin(0), :compact] { original.take_step(step) }

  var duplicate = copy original
  duplicate.compare()
  for step in own + [:add(9)] { original.take_step(step) }
  for step in copied + [:add(9), :fill] { duplicate.take_step(step) }
  original.compare()
  duplicate.compare()
}

test "a loaded triangle and its original get the same answers from then on" (
  count: StartingCount,
  earlier: FewSteps,
  later: FewSteps,
) {
  set_time_limit(120s)
  var original = Both.new(count)
  original.take_step(:scatter(0))
  for step in earlier { original.take_step(step) }

  var loaded = copy original
  loaded.save_and_load(piece_size: 7)
  for step in later + [:add(9)] {
    original.take_step(step)
    loaded.take_step(step)
  }

  loaded.compare()
  expect loaded.everyone == original.everyone and save_of(loaded.pairs) == save_of(original.pairs)
}

test "any two candidates of three bands can be merged, and the gap refilled" {
  var both = Both.new(19)
  both.take_step(:scatter(1))
  both.take_step(:merge(u8(each(0..19)), u8(each(0..19))))
  both.compare()
  both.take_step(:add(1))
  both.compare()
}

test "any three of six candidates can be named as a family, even if one has been retired" {
  var both = Both.new(6)
  for step in [Step.scatter(3), :retire(2)] { both.take_step(step) }
  both.take_step(:merge_family(u8(each(0..6)), [u8(each(0..6)), u8(each(0..6))]))
  both.compare()
}

test "a family of dozens can be merged across many bands, and its gaps refilled and closed" {
  var both = Both.new(70)
  for step in [Step.scatter(5), :retire(9), :retire(40)] { both.take_step(step) }
  if each(false, true) { both.take_step(:fill) }
  for step in [Step.merge_cluster(u8(each(0..6))), :save_and_load(9), :add(9), :compact] {
    both.take_step(step)
    both.compare()
  }
}

test "every set of gaps among ten candidates can be closed, and the triangle regrown" {
  var both = Both.new(10)
  both.take_step(:scatter(2))
  leavers = each(0..1 << 10)
  for number in 0..10 {
    if ((leavers >> number) & 1) == 1 { both.take_step(:retire(u8(number))) }
  }

  both.take_step(:compact)
  both.compare()
  both.take_step(:add(9))
  both.compare()
}

test "it behaves like a Map of pairs over a long run with many bands" {
  var both = Both.new(90), rng = random.new(each(1..=3))
  for _ in 0..4 {
    (a, b) = (u8.wrap(rng.next()), u8.wrap(rng.next()))
    steps: List<Step> = [:scatter(a), :merge(a, b), :thin(b), :add(9), :compact, :save_and_load(a)]
    for step in steps {
      both.take_step(step)
      both.compare()
    }

    for _ in 0..35 { both.add() }
  }
}

// Most steps here meet a triangle with every result, or with only a newcomer's missing.
test "it behaves like a Map of pairs over the rounds of a campaign" {
  set_time_limit(120s)
  var both = Both.new(each(40, 64, 131)), rng = random.new(4)
  for _ in 0..2 {
    var steps: List<Step> = [:fill, :merge(any_choice(edit rng), any_choice(edit rng))]
    for _ in 0..5 { steps.push(:retire(any_choice(edit rng))) }
    steps.append([:add(2), :compact, :add(9), :batch(200), :fill_some(200)])
    for step in steps {
      both.take_step(step)
      if step is not :retire(_) { both.compare() }
    }
  }
}

fn any_choice(edit rng: random.Rng) -> u8 { u8.wrap(rng.next()) }
