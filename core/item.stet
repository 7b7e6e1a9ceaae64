// What's known about one page, file or row.

import ./floors { Floors }

pub type ByteCount = Int where it >= 0
pub type Tier = fast | slow

pub data Item { bytes: ByteCount, tier: Tier, last_used: Moment, pinned_since: Moment? = none }

pub fn Item.is_pinned(self) -> Bool { @pinned_since is not none }

pub fn Item.idle_age(self, now: Moment) -> Duration { now - @last_used }

// Raising the floor brings nothing back, so every floor covers a slow item.
pub spec fn Item.is_covered_by(self, floor: Int) -> Bool { @bytes >= floor or @tier is :slow }

// The level of the highest floor that covers the item, if any does.
pub fn Item.top_level(self, floors: Floors) -> Int? {
  claim if result is some(top) { 0 <= top < floors.size }
  claim every level, floor in floors {
    @is_covered_by(floor) == (result is some(top) and level <= top)
  }

  if @tier is :slow { return floors.size - 1 }
  covering = floors.partition_point(floor => floor <= @bytes)
  if covering > 0 { covering - 1 } else { none }
}

pub fn Item.should_move(self, cutoff: Duration, floor: Int, now: Moment) -> Bool {
  @tier is :fast and not @is_pinned() and @idle_age(now) >= cutoff and @bytes >= floor
}

// Returns the idle age that the item had reached while it was free to move. That's negative for a
// report that arrives after a later one, so it reaches no cutoff.
pub fn Item.mark_used(edit self, at: Moment) -> Duration {
  // A pin stops the clock but doesn't reset it. A database pins a page just before reading it, by
  // which time a cold page would already have moved.
  age = @idle_age(min(at, @pinned_since else at))
  @last_used = max(@last_used, at)  // A late report mustn't make the item look idler than it is.
  age
}

// For each floor, the longest that an unpinned item which it covers has been idle. If none has been
// idle at all, that's zero, which reaches no cutoff.
pub fn longest_idle_ages<Id: Key>(
  items: Map<Id, Item>,
  floors: Floors,
  now: Moment,
) -> List<Duration> {
  claim result.size == floors.size
  claim every level, floor in floors {
    every id: Id {
      if items.get(id) is some(item) and item.pinned_since is none and item.is_covered_by(floor) {
        now - item.last_used <= result[level]
      }
    }
  }

  claim every level, floor in floors { is_idle_age(result[level], items, floor, now) }

  var longest = List.filled(floors.size, 0s)
  for _, item in items {
    invariant every id: Id {
      if not _rest.has(id)
          and items.get(id) is some(done)
          and done.pinned_since is none
          and done.top_level(floors) is some(top) {
        now - done.last_used <= max(longest[top], longest[floors.size - 1])
      }
    }

    // The highest floor's age counts for every floor, so most items needn't look for their own.
    age = item.idle_age(now)
    if item.is_pinned() or age <= longest[floors.size - 1] { continue }
    if item.top_level(floors) is some(top) { longest[top] = max(longest[top], age) }
  }

  spec by_top = longest
  for level in reverse 1..floors.size {
    invariant every done in level - 1..floors.size {
      every top in done..floors.size { longest[done] >= by_top[top] }
    }

    longest[level - 1] = max(longest[level - 1], longest[level])
  }

  longest
}

// Whether this is zero, or the idle age of an unpinned item that the floor covers.
pub spec fn is_idle_age<Id: Key>(
  age: Duration,
  items: Map<Id, Item>,
  floor: Int,
  now: Moment,
) -> Bool {
  age == 0s or any id: Id {
    items.get(id) is some(item)
      and item.pinned_since is none
      and item.is_covered_by(floor)
      and now - item.last_used == age
  }
}
