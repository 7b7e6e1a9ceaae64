// Works out what to move now, and what the other cutoffs would save and cost.

import ./histogram { Histogram }
import ./item { Item }
import ./tuner { Tuner }

pub data Plan<Id: Owned> {
  cutoff: Duration?,
  // The items to move to slow storage, in no particular order.
  moves: List<Id>,
  // One for each of the policy's cutoffs, including the chosen one, shortest first.
  alternatives: List<Alternative>,
}

pub data Alternative {
  cutoff: Duration,
  // Whether a period has tried it. Until then it can't be chosen, however few recalls it shows.
  is_tried: Bool,
  // The size of the unpinned items that have been idle this long, whether or not they've moved.
  saved_bytes: Int,
  // The part of that which is still in fast storage.
  bytes_to_move: Int,
  // The recalls that it would have caused in the latest period, and in the worst recent one. These
  // are none until a period has closed.
  latest_recalls: Int?,
  worst_recalls: Int?,
}

pub fn moves<Id: Key + Owned + Copy>(
  items: Map<Id, Item>,
  cutoff: Duration,
  now: Moment,
) -> List<Id> {
  var ids = List<Id>()
  for id, item in items {
    if item.should_move(cutoff, now) { ids.push(id) }
  }

  ids
}

pub fn alternatives<Id: Key>(items: Map<Id, Item>, tuner: Tuner, now: Moment) -> List<Alternative> {
  proved require items.values().sum(item => item.bytes) <= Int.max_value()

  cutoffs = tuner.policy.cutoffs
  var all_ages = Histogram.new(cutoffs), fast_ages = Histogram.new(cutoffs)
  for _, item in items {
    // No sum overflows, since each histogram only ever holds a part of the tenant's total.
    invariant max(all_ages.total_weight(), fast_ages.total_weight())
        + _rest.entry_list().sum(entry => entry.value.bytes)
      <= Int.max_value()

    // Each cutoff's savings so far, with those of the items to come, make up its whole savings.
    invariant every i, cutoff in cutoffs {
      all_ages.reaching(i) + _rest.entry_list().sum(entry => cold_bytes(entry.value, cutoff, now))
        == items.values().sum(other => cold_bytes(other, cutoff, now))
    }

    // The same goes for the part that's still in fast storage.
    invariant every i, cutoff in cutoffs {
      fast_ages.reaching(i) + _rest.entry_list().sum(entry => due_bytes(entry.value, cutoff, now))
        == items.values().sum(other => due_bytes(other, cutoff, now))
    }

    if item.is_pinned() { continue }
    all_ages.add(item.idle_age(now), item.bytes)
    if item.tier is :fast { fast_ages.add(item.idle_age(now), item.bytes) }
  }

  saved = all_ages.totals()
  to_move = fast_ages.totals()
  List.filled_by(cutoffs.size, i => {
    recalls = tuner.recent.map(period => period.recalls_by_cutoff[i])
    Alternative {
      cutoff: cutoffs[i],
      is_tried: cutoffs[i] <= tuner.tried_up_to(),
      saved_bytes: saved[i],
      bytes_to_move: to_move[i],
      latest_recalls: recalls.last(),
      worst_recalls: recalls.max(),
    }
  })
}

// What an item adds to a cutoff's savings.
pub spec fn cold_bytes(item: Item, cutoff: Duration, now: Moment) -> Int {
  if item.pinned_since is none and now - item.last_used >= cutoff { item.bytes } else { 0 }
}

// The part of that which has yet to move.
pub spec fn due_bytes(item: Item, cutoff: Duration, now: Moment) -> Int {
  if item.tier is :fast { cold_bytes(item, cutoff, now) } else { 0 }
}
