// Runs the same steps on a Triangle and on a Map of pairs, and compares all that a caller can see.

import random
import triangle { Candidate, Refusal, Triangle }

// A u8 picks one of the candidates that were ever added, so it may be a retired one.
type Step =
  | add(Few)
  | retire(u8)
  | set(u8, u8, u32)
  | clear(u8, u8)
  | merge(u8, u8)
  | thin(u8)
  | compact
  | scatter(u8)
  | fill

type Few = Int where 1 <= it <= 9

// The model knows candidates by their numbers, and a pair by its lower number and then its higher.
type Model { current: Set<Size> = Set(), results: Map<(Int, Int), u32> = Map(), gap_count: Int = 0 }

fn key(a: Int, b: Int) -> (Int, Int) { (min(a, b), max(a, b)) }

fn Model.retire(edit self, number: Size) {
  _ = @current.swap_remove(number)
  @results.retain((pair, _) => pair.0 != number and pair.1 != number)
  @gap_count += 1
}

// The order of the arguments matters here, so that a swap is noticed.
fn blend(kept: u32, absorbed: u32) -> u32 { kept *% 3 +% absorbed }

fn Model.merge(edit self, kept: Size, absorbed: Size) {
  for other in @current.keys() {
    if other == kept or other == absorbed { continue }
    given = @results.get(key(absorbed, other)) else continue
    record = if @results.get(key(kept, other)) is some(own) { blend(own, given) } else { given }
    @results[key(kept, other)] = record
  }

  @retire(absorbed)
}

fn Model.refusal(self, a: Candidate, b: Candidate) -> Refusal? {
  if not @current.has(a.number) { return :retired(a) }
  if not @current.has(b.number) { return :retired(b) }
  if a == b { :paired_with_itself(a) } else { none }
}

type Both { pairs: Triangle<u32>, model: Model, everyone: List<Candidate> }

fn Both.new(count: Size) -> Both {
  var both = Both { pairs: Triangle<u32>.new(0), model: Model {}, everyone: [] }
  for _ in 0..count { both.add() }
  both
}

fn Both.pick(self, choice: u8) -> Candidate { @everyone[Int(choice) % @everyone.size] }

fn Both.add(edit self) {
  taken = @pairs.candidates().map(candidate => @pairs.position(candidate))
  added = @pairs.add()
  expect added.number == @everyone.size

  var lowest_free = 0
  while taken.has(lowest_free) { lowest_free += 1 }
  expect @pairs.position(added) == lowest_free

  @everyone.push(added)
  @model.current.add(added.number)
  if @model.gap_count > 0 { @model.gap_count -= 1 }
}

fn Both.set(edit self, a: Candidate, b: Candidate, record: u32) {
  var refusal: Refusal? = none
  @pairs.set(a, b, record) catch e { refusal = e }
  expect refusal == @model.refusal(a, b)
  if refusal is none { @model.results[key(a.number, b.number)] = record }
}

fn Both.take_step(edit self, step: Step) {
  var refusal: Refusal? = none
  match step {
    :add(count) => for _ in 0..count { @add() }
    :retire(choice) => {
      leaver = @pick(choice)
      @pairs.retire(leaver) catch e { refusal = e }
      if @model.current.has(leaver.number) {
        expect refusal is none
        @model.retire(leaver.number)
      } else {
        expect refusal == :retired(leaver)
      }
    }
    :set(first, second, record) => @set(@pick(first), @pick(second), record)
    :clear(first, second) => {
      (a, b) = (@pick(first), @pick(second))
      @pairs.clear(a, b) catch e { refusal = e }
      expect refusal == @model.refusal(a, b)
      if refusal is none { _ = @model.results.swap_remove(key(a.number, b.number)) }
    }
    :merge(first, second) => {
      (kept, absorbed) = (@pick(first), @pick(second))
      @pairs.merge(kept, absorbed, blend) catch e { refusal = e }
      expect refusal == @model.refusal(kept, absorbed)
      if refusal is none { @model.merge(kept.number, absorbed.number) }
    }
    // Retires about half of the candidates, so that compaction frees whole bands.
    :thin(seed) => {
      var rng = random.new(seed)
      for leaver in @pairs.candidates() {
        if rng.chance(0.5) {
          @pairs.retire(leaver)
          @model.retire(leaver.number)
        }
      }
    }
    :compact => {
      @pairs.compact()
      @model.gap_count = 0
      expect @pairs.candidates().all(candidate => @pairs.position(candidate) < @pairs.size())
    }
    :fill => @pairs.fill_missing((a, b) => {
      record = u32(1000 * a.number + b.number)
      expect @model.refusal(a, b) is none
      expect @model.results.put(key(a.number, b.number), record) is none
      record
    })
    // Gives about half of the pairs a new result, so that later steps have something to damage.
    :scatter(seed) => {
      var rng = random.new(seed)
      current = @pairs.candidates()
      for i, a in current {
        for b in current[..i] {
          if rng.chance(0.5) { @set(a, b, u32.wrap(rng.next())) }
        }
      }
    }
  }
}

fn Both.compare(self) {
  current = @pairs.candidates()
  expect Set.of(current.map(candidate => candidate.number)) == @model.current
  expect @pairs.size() == @model.current.size and current.size == @model.current.size
  expect @pairs.gap_count() == @model.gap_count
  expect @everyone.all(candidate => @pairs.has(candidate) == @model.current.has(candidate.number))

  var missing = List<(Int, Int)>()
  for a in current {
    var results = List<(Candidate, u32)>(), partners = List<Candidate>()
    for b in current {
      if a == b { continue }
      expected = @model.results.get(key(a.number, b.number))
      expect @pairs.get(a, b) == expected
      if expected is some(record) { results.push((b, record)) } else { partners.push(b) }
      if expected is none and a.number < b.number { missing.push((a.number, b.number)) }
    }

    var walked = List<(Candidate, u32)>()
    @pairs.each_result(a, (b, record) => walked.push((b, record)))
    expect walked == results
    expect @pairs.missing_partners(a) == partners
  }

  listed = @pairs.missing()
  expect listed.map(((a, b)) => key(a.number, b.number)).sorted() == missing.sorted()
  expect listed.all(((a, b)) => @pairs.position(a) < @pairs.position(b))
  expect @pairs.missing_count() == missing.size
}

type StartingCount = Int where 1 <= it <= 26
type Steps = List<Step> where it.size <= 16

test "it behaves like a Map of pairs" (count: StartingCount, steps: Steps) {
  set_time_limit(120s)
  var both = Both.new(count)
  both.take_step(:scatter(0))
  for step in steps {
    both.take_step(step)
    both.compare()
  }
}

test "any two candidates of three bands can be merged, and the gap refilled" {
  var both = Both.new(19)
  both.take_step(:scatter(1))
  both.take_step(:merge(u8(each(0..19)), u8(each(0..19))))
  both.compare()
  both.take_step(:add(1))
  both.compare()
}

test "every set of gaps among ten candidates can be closed, and the triangle regrown" {
  var both = Both.new(10)
  both.take_step(:scatter(2))
  leavers = each(0..1 << 10)
  for number in 0..10 {
    if ((leavers >> number) & 1) == 1 { both.take_step(:retire(u8(number))) }
  }

  both.take_step(:compact)
  both.compare()
  both.take_step(:add(9))
  both.compare()
}

test "it behaves like a Map of pairs over a long run with many bands" {
  var both = Both.new(90), rng = random.new(each(1..=3))
  for _ in 0..4 {
    (a, b) = (u8.wrap(rng.next()), u8.wrap(rng.next()))
    steps: List<Step> = [:scatter(a), :merge(a, b), :thin(b), :add(9), :compact]
    for step in steps {
      both.take_step(step)
      both.compare()
    }

    for _ in 0..35 { both.add() }
  }
}
