// Following README.md's advice on the changes that are lost by going back to a copy or a save.

import random
import triangle { Candidate, Triangle }
import ./helpers { FewChoices, load, message_of, pick, refusal_of, save_of }

type Change =
  | add
  | set(u8, u8, u32)
  | clear(u8, u8)
  | retire(u8)
  | merge(u8, u8)
  | merge_family(u8, FewChoices)
  | fill(u32)
  | compact

type Campaign { pairs: Triangle<u32>, everyone: List<Candidate> = [] }

fn Campaign.after(changes: [Change]) -> Campaign {
  var campaign = Campaign { pairs: Triangle<u32>.new(0) }
  for change in changes { campaign.apply(change) }
  campaign
}

fn append_digit(so_far: u32, next: u32) -> u32 { 10 *% so_far +% next }

// A change that's refused does nothing.
fn Campaign.apply(edit self, change: Change) {
  _ = refusal_of(() => match change {
    :add => @everyone.push(@pairs.add())
    :set(a, b, record) => @pairs.set(pick(@everyone, a), pick(@everyone, b), record)
    :clear(a, b) => @pairs.clear(pick(@everyone, a), pick(@everyone, b))
    :retire(leaver) => @pairs.retire(pick(@everyone, leaver))
    :merge(kept, absorbed) =>
      @pairs.merge(pick(@everyone, kept), pick(@everyone, absorbed), append_digit)
    :merge_family(kept, absorbed) => @pairs.merge_family(
      pick(@everyone, kept),
      absorbed.map(choice => pick(@everyone, choice)),
      append_digit,
    )
    :fill(record) => @pairs.fill_missing((_, _) => record)
    :compact => @pairs.compact()
  })
}

// Who is current, and each pair's result, in order of addition. That leaves out the numbers, since
// a candidate who is added again gets a new one.
fn Campaign.answers(self) -> (List<Bool>, List<u32?>) {
  current = @everyone.filter(candidate => @pairs.has(candidate))
  var results = List<u32?>()
  for i, a in current {
    for b in current[..i] { results.push(@pairs.get(a, b)) }
  }

  (@everyone.map(candidate => @pairs.has(candidate)), results)
}

type Snapshot = a_copy | a_save

// Makes some changes after a snapshot, goes back to it, and does as README.md says.
fn Campaign.lose_and_redo(edit self, snapshot: Snapshot, lost: [Change]) {
  var earlier = copy self
  if snapshot is :a_save { earlier.pairs = load(save_of(@pairs), @everyone.size) }
  for change in lost { @apply(change) }

  earlier.pairs.skip_to(@pairs.next_number())
  self = earlier
  for change in lost { @apply(change) }
}

test "following the advice brings back a lost merge" {
  var campaign = Campaign.after([:add, :add, :add, :set(0, 2, 1), :set(1, 2, 2)])
  campaign.lose_and_redo(each(Snapshot.all), [:merge(0, 1)])

  (a, b, c) = (campaign.everyone[0], campaign.everyone[1], campaign.everyone[2])
  expect campaign.pairs.get(a, c) == 12 and campaign.pairs.missing_count() == 0
  expect message_of(() => campaign.pairs.retire(b)) == "candidate 1 has been retired"
}

type Changes = List<Change> where it.size <= 10

test "following the advice brings back whatever was lost" (
  seed: u8,
  kept: Changes,
  snapshot: Snapshot,
  lost: Changes,
) {
  // About half of the first pairs have a result, so that later changes have something to lose.
  var history = List.filled(7, Change.add), rng = random.new(seed)
  for record in 1..=15 {
    history.push(:set(u8(rng.below(7)), u8(rng.below(7)), u32(record)))
  }

  var campaign = Campaign.after(history + kept)
  campaign.lose_and_redo(snapshot, lost)
  expect campaign.answers() == Campaign.after(history + kept + lost).answers()
}
