// Works out what to move now, and what the other pairs would save and cost.

import ./histogram { Histogram }
import ./item { Item }
import ./tuner { Policy, Tuner, recalls_of }

pub data Plan<Id: Owned> {
  cutoff: Duration?,
  // The floor in force, or 0 if there's none, which `floor` tells apart. It isn't optional, so that
  // a plan that's written or was saved with no floor has the floor 0.
  min_bytes: Int = 0,
  // The items to move to slow storage, in no particular order.
  moves: List<Id>,
  // One for each pair, including the chosen one. The lowest floor comes first, and within a floor,
  // the shortest cutoff.
  alternatives: List<Alternative>,
}

pub fn Plan.floor(self) -> Int? {
  if @cutoff is none { none } else { @min_bytes }
}

pub data Alternative {
  cutoff: Duration,
  floor: Int = 0,
  // Whether a period has tried it. Until then it can't be chosen, however few recalls it shows.
  is_tried: Bool,
  // The size of the covered, unpinned items that have been idle this long, whether or not they've
  // moved.
  saved_bytes: Int,
  // The part of that which is still in fast storage.
  bytes_to_move: Int,
  // The recalls that it would have caused in the latest period, and in the worst recent one. These
  // are none until a period has closed.
  latest_recalls: Int?,
  worst_recalls: Int?,
}

pub fn moves<Id: Key + Owned + Copy>(
  items: Map<Id, Item>,
  cutoff: Duration,
  floor: Int,
  now: Moment,
) -> List<Id> {
  var ids = List<Id>()
  for id, item in items {
    if item.should_move(cutoff, floor, now) { ids.push(id) }
  }

  ids
}

pub fn alternatives<Id: Key>(items: Map<Id, Item>, tuner: Tuner, now: Moment) -> List<Alternative> {
  proved require items.values().sum(item => item.bytes) <= Int.max_value()

  savings = savings_of(items, tuner.policy, now)
  var listed = List<Alternative>()
  for level, floor in tuner.policy.floors {
    for i, cutoff in tuner.policy.cutoffs {
      recalls = tuner.recent.map(period => recalls_of(period, level, i))
      listed.push(Alternative {
        cutoff,
        floor,
        is_tried: cutoff <= tuner.tried_up_to(level),
        saved_bytes: savings.saved[level][i],
        bytes_to_move: savings.to_move[level][i],
        latest_recalls: recalls.last(),
        worst_recalls: recalls.max(),
      })
    }
  }

  listed
}

// Each pair's savings, and the part that's still in fast storage, with a row for each floor.
pub data Savings { saved: List<List<Int>>, to_move: List<List<Int>> }

pub fn savings_of<Id: Key>(items: Map<Id, Item>, policy: Policy, now: Moment) -> Savings {
  proved require items.values().sum(item => item.bytes) <= Int.max_value()

  // Every floor covers the slow items, so they need only one histogram.
  var slow_ages = Histogram.new(policy.cutoffs)
  var fast_bands = List.filled(policy.floors.size, slow_ages)
  for _, item in items {
    if item.is_pinned() { continue }
    if item.tier is :slow {
      slow_ages.add(item.idle_age(now), item.bytes)
    } else if item.top_level(policy.floors) is some(top) {
      fast_bands[top].add(item.idle_age(now), item.bytes)
    }
  }

  moved = slow_ages.totals()
  to_move = histogram.totals_by_floor(fast_bands, policy.cutoffs)
  Savings { saved: to_move.map(row => List.filled_by(moved.size, i => row[i] + moved[i])), to_move }
}

// What an item adds to a pair's savings.
pub spec fn cold_bytes(item: Item, cutoff: Duration, floor: Int, now: Moment) -> Int {
  is_cold = item.pinned_since is none and now - item.last_used >= cutoff
  if is_cold and item.is_covered_by(floor) { item.bytes } else { 0 }
}

// The part of that which has yet to move.
pub spec fn due_bytes(item: Item, cutoff: Duration, floor: Int, now: Moment) -> Int {
  if item.tier is :fast { cold_bytes(item, cutoff, floor, now) } else { 0 }
}
