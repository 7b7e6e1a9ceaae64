// Works out what to move now, and what the other pairs would save and cost.

import ./histogram { Histogram }
import ./item { Item }
import ./tuner { Pair, PairIndex, Policy, Tuner, recalls_of }

pub data Plan<Id: Owned> {
  cutoff: Duration?,
  // The floor in force, or 0 if there's none, which `floor` tells apart. It isn't optional, so that
  // a plan that's written or was saved with no floor has the floor 0.
  min_bytes: Int = 0,
  // The items to move to slow storage, in no particular order.
  moves: List<Id>,
  // One for each pair, including the chosen one. The lowest floor comes first, and within a floor,
  // the shortest cutoff.
  alternatives: List<Alternative>,
}

pub fn Plan.floor(self) -> Int? {
  if @cutoff is none { none } else { @min_bytes }
}

pub data Alternative {
  cutoff: Duration,
  floor: Int = 0,
  // Whether a period has tried it. Until then it can't be chosen, however few recalls it shows.
  is_tried: Bool,
  // The size of the covered, unpinned items that have been idle this long, whether or not they've
  // moved.
  saved_bytes: Int,
  // The part of that which is still in fast storage.
  bytes_to_move: Int,
  // The recalls that it would have caused in the latest period, and in the worst recent one. These
  // are none until a period has closed.
  latest_recalls: Int?,
  worst_recalls: Int?,
}

pub fn moves<Id: Key + Owned + Copy>(
  items: Map<Id, Item>,
  cutoff: Duration,
  floor: Int,
  now: Moment,
) -> List<Id> {
  var ids = List<Id>()
  for id, item in items {
    if item.should_move(cutoff, floor, now) { ids.push(id) }
  }

  ids
}

pub fn alternatives<Id: Key>(items: Map<Id, Item>, tuner: Tuner, now: Moment) -> List<Alternative> {
  proved require items.values().sum(item => item.bytes) <= Int.max_value()
  claim never panics
  spec width = tuner.policy.cutoffs.size
  claim result.size == tuner.policy.floors.size * width
  claim every i, shown in result { describes(shown, i / width, i % width, items, tuner, now) }

  savings = savings_of(items, tuner.policy, now)
  var listed = List<Alternative>()
  for level, floor in tuner.policy.floors {
    invariant listed.size == level * width
    invariant every i, shown in listed { describes(shown, i / width, i % width, items, tuner, now) }

    for position, cutoff in tuner.policy.cutoffs {
      recalls = tuner.recent.map(period => recalls_of(period, level, position))
      listed.push(Alternative {
        cutoff,
        floor,
        is_tried: tuner.is_tried(level, position),
        saved_bytes: savings.saved[level][position],
        bytes_to_move: savings.to_move[level][position],
        latest_recalls: recalls.last(),
        worst_recalls: recalls.max(),
      })
    }
  }

  listed
}

// Each pair's savings, and the part that's still in fast storage, with a row for each floor.
pub data Savings { saved: List<List<Int>>, to_move: List<List<Int>> }

pub fn savings_of<Id: Key>(items: Map<Id, Item>, policy: Policy, now: Moment) -> Savings {
  proved require items.values().sum(item => item.bytes) <= Int.max_value()
  claim never panics
  claim result.saved.size == policy.floors.size and result.to_move.size == policy.floors.size
  claim every level, floor in policy.floors {
    result.saved[level].size == policy.cutoffs.size
      and result.to_move[level].size == policy.cutoffs.size
      and every position, cutoff in policy.cutoffs {
        result.saved[level][position]
            == items.values().sum(item => cold_bytes(item, cutoff, floor, now))
          and result.to_move[level][position]
            == items.values().sum(item => due_bytes(item, cutoff, floor, now))
      }
  }

  // Every floor covers the slow items, so they need only one histogram.
  var slow_ages = Histogram.new(policy.cutoffs)
  var fast_bands = List.filled(policy.floors.size, slow_ages)
  prove fast_bands.sum(band => band.total_weight()) == 0
  for _, item in items {
    invariant slow_ages.cutoffs == policy.cutoffs and fast_bands.size == policy.floors.size
    invariant every band in fast_bands { band.cutoffs == policy.cutoffs }

    // No sum overflows, since the histograms only ever hold a part of the tenant's total.
    invariant slow_ages.total_weight()
        + fast_bands.sum(band => band.total_weight())
        + _rest.entry_list().sum(entry => entry.value.bytes)
      <= Int.max_value()

    // Each pair's bytes to move so far, with those of the items to come, make up the whole of them.
    invariant every level, floor in policy.floors {
      every position, cutoff in policy.cutoffs {
        histogram.reaching(fast_bands, level, position)
            + _rest.entry_list().sum(entry => due_bytes(entry.value, cutoff, floor, now))
          == items.values().sum(other => due_bytes(other, cutoff, floor, now))
      }
    }

    // The same goes for its savings.
    invariant every level, floor in policy.floors {
      every position, cutoff in policy.cutoffs {
        histogram.reaching(fast_bands, level, position)
            + slow_ages.reaching(position)
            + _rest.entry_list().sum(entry => cold_bytes(entry.value, cutoff, floor, now))
          == items.values().sum(other => cold_bytes(other, cutoff, floor, now))
      }
    }

    if item.is_pinned() { continue }
    if item.tier is :slow {
      slow_ages.add(item.idle_age(now), item.bytes)
    } else if item.top_level(policy.floors) is some(top) {
      spec before = fast_bands
      fast_bands[top].add(item.idle_age(now), item.bytes)
      proof histogram.reaching_after_change(before, fast_bands, top)
    }
  }

  add_up(slow_ages, fast_bands)
}

fn add_up(slow_ages: Histogram, fast_bands: [Histogram]) -> Savings {
  proved require every band in fast_bands { band.cutoffs == slow_ages.cutoffs }
  proved require slow_ages.total_weight() + fast_bands.sum(band => band.total_weight())
    <= Int.max_value()
  claim never panics

  moved = slow_ages.totals()
  to_move = histogram.totals_by_floor(fast_bands, slow_ages.cutoffs)
  var saved = List<List<Int>>()
  for level, row in to_move {
    invariant saved.size == level and every done, sums in saved {
      sums.size == moved.size
        and every position, sum in sums { sum == to_move[done][position] + moved[position] }
    }

    saved.push(List.filled_by(moved.size, position => {
      prove 0 <= row[position] + moved[position] <= Int.max_value()
      row[position] + moved[position]
    }))
  }

  Savings { saved, to_move }
}

// Returns a number for each pair, with a row for each floor, which ranks the pairs as their savings
// do.
pub fn ranking<Id: Key>(items: Map<Id, Item>, policy: Policy, now: Moment) -> List<List<Int>> {
  proved require items.values().sum(item => item.bytes) <= Int.max_value()
  claim result.size == policy.floors.size
    and every row in result { row.size == policy.cutoffs.size }
  claim every level, floor in policy.floors {
    every position, cutoff in policy.cutoffs {
      every other_level, other_floor in policy.floors {
        every other_position, other_cutoff in policy.cutoffs {
          if PairIndex { level, position }.is_no_worse(other_level, other_position, result) {
            other = Pair { cutoff: other_cutoff, floor: other_floor }
            does_as_well(Pair { cutoff, floor }, other, items.values(), now)
          }
        }
      }
    }
  } by {
    longer_saves_no_more(items.values(), cutoff, other_cutoff, other_floor, now)
  }

  // Adding up the savings is most of a close's work. With one floor, a longer cutoff never saves
  // more, so calling them all a tie gives the same choice.
  if policy.floors.size == 1 { return [List.filled(policy.cutoffs.size, 0)] }
  savings_of(items, policy, now).saved
}

// Whether a pair saves at least as much as another. If it saves the same, it has to have the
// shorter cutoff, or else the same cutoff and no higher a floor.
pub spec fn does_as_well(pair: Pair, other: Pair, items: [Item], now: Moment) -> Bool {
  ours = items.sum(item => cold_bytes(item, pair.cutoff, pair.floor, now))
  theirs = items.sum(item => cold_bytes(item, other.cutoff, other.floor, now))
  wins_tie =
    pair.cutoff < other.cutoff or (pair.cutoff == other.cutoff and pair.floor <= other.floor)
  ours > theirs or (ours == theirs and wins_tie)
}

// Whether this alternative is exactly right for the floor at this level and the cutoff at this
// position.
pub spec fn describes<Id: Key>(
  shown: Alternative,
  level: Int,
  position: Int,
  items: Map<Id, Item>,
  tuner: Tuner,
  now: Moment,
) -> Bool {
  if not tuner.has_pair(level, position) { return false }
  cutoff = tuner.policy.cutoffs[position]
  floor = tuner.policy.floors[level]
  has_recalls = if tuner.recent.last() is some(latest) {
    shown.latest_recalls == recalls_of(latest, level, position)
      and shown.worst_recalls is some(worst)
      and tuner.recent.any(period => recalls_of(period, level, position) == worst)
      and tuner.recent.all(period => recalls_of(period, level, position) <= worst)
  } else {
    shown.latest_recalls is none and shown.worst_recalls is none
  }

  shown.cutoff == cutoff
    and shown.floor == floor
    and shown.is_tried == (cutoff <= tuner.tried_up_to(level))
    and shown.saved_bytes == items.values().sum(item => cold_bytes(item, cutoff, floor, now))
    and shown.bytes_to_move == items.values().sum(item => due_bytes(item, cutoff, floor, now))
    and has_recalls
}

// What an item adds to a pair's savings.
pub spec fn cold_bytes(item: Item, cutoff: Duration, floor: Int, now: Moment) -> Int {
  is_cold = item.pinned_since is none and now - item.last_used >= cutoff
  if is_cold and item.is_covered_by(floor) { item.bytes } else { 0 }
}

// The part of that which has yet to move.
pub spec fn due_bytes(item: Item, cutoff: Duration, floor: Int, now: Moment) -> Int {
  if item.tier is :fast { cold_bytes(item, cutoff, floor, now) } else { 0 }
}

proof fn longer_saves_no_more(
  items: [Item],
  shorter: Duration,
  longer: Duration,
  floor: Int,
  now: Moment,
) {
  claim if shorter <= longer {
    items.sum(item => cold_bytes(item, longer, floor, now))
      <= items.sum(item => cold_bytes(item, shorter, floor, now))
  }
}
