// Following README.md's advice on the changes that are lost by going back to a copy or a save.

import triangle { Candidate, Triangle }
import ./helpers { load, message_of, save_of }

// A u8 picks one of the candidates that were ever added.
type Change = add | set(u8, u8, u32) | merge(u8, u8)

type Campaign { pairs: Triangle<u32>, everyone: List<Candidate> = [] }

fn Campaign.after(changes: [Change]) -> Campaign {
  var campaign = Campaign { pairs: Triangle<u32>.new(0) }
  for change in changes { campaign.apply(change) }
  campaign
}

fn Campaign.pick(self, choice: u8) -> Candidate { @everyone[Int(choice) % @everyone.size] }

fn append_digit(so_far: u32, next: u32) -> u32 { 10 *% so_far +% next }

fn Campaign.apply(edit self, change: Change) {
  match change {
    :add => @everyone.push(@pairs.add())
    :set(a, b, record) => @pairs.set(@pick(a), @pick(b), record)
    :merge(kept, absorbed) => @pairs.merge(@pick(kept), @pick(absorbed), append_digit)
  }
}

type Snapshot = a_copy | a_save

// Makes some changes after a snapshot, goes back to it, and does as README.md says.
fn Campaign.lose_and_redo(edit self, snapshot: Snapshot, lost: [Change]) {
  var earlier = copy self
  if snapshot is :a_save { earlier.pairs = load(save_of(@pairs), @everyone.size) }
  for change in lost { @apply(change) }

  earlier.pairs.skip_to(@pairs.next_number())
  self = earlier
  for change in lost {
    if change is :merge(_, absorbed) { @pairs.retire(@pick(absorbed)) } else { @apply(change) }
  }
}

test "following the advice brings back a lost merge" {
  var campaign = Campaign.after([:add, :add, :add, :set(0, 2, 1), :set(1, 2, 2)])
  campaign.lose_and_redo(each(Snapshot.all), [:merge(0, 1)])

  (a, b, c) = (campaign.pick(0), campaign.pick(1), campaign.pick(2))
  expect campaign.pairs.get(a, c) == 12 and campaign.pairs.missing_count() == 0
  expect message_of(() => campaign.pairs.retire(b)) == "candidate 1 has been retired"
}
