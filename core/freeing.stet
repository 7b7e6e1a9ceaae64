// Works out which items to move to free an amount of fast storage.

import ./item { ByteCount, Item }

pub data FreeingPlan<Id: Owned> {
  // The items to move, longest idle first. Of two with the same last use, the larger comes first.
  moves: List<Id>,
  // The sum of their sizes, which can be more than the amount.
  freed_bytes: Int,
  // How far that is below the amount, or 0 if it isn't.
  shortfall: Int,
}

// An item that may be proposed. It has the item's *slot*, its index in the map, in place of its id,
// which can be costly to copy and to sort.
data Candidate { slot: Int, last_used: Moment, bytes: ByteCount }

pub fn plan<Id: Key + Owned + Copy>(
  items: Map<Id, Item>,
  cutoff: Duration,
  floor: Int,
  amount: ByteCount,
  now: Moment,
) -> FreeingPlan<Id> {
  proved require items.values().sum(item => item.bytes) <= Int.max_value()

  candidates = candidates_in_order(items, cutoff, floor, now)
  var moves = List<Id>(), freed_bytes = 0
  for turn, candidate in candidates {
    invariant moves.size == turn
    invariant every i, id in moves { id == items.key_at(candidates[i].slot) }
    invariant freed_bytes == candidates[..turn].sum(taken => taken.bytes)
    invariant freed_bytes == size_of(moves, items)
    invariant if turn > 0 { freed_bytes - candidates[turn - 1].bytes < amount }

    if freed_bytes >= amount { break }
    moves.push(items.key_at(candidate.slot))
    freed_bytes += candidate.bytes
  }

  FreeingPlan { moves, freed_bytes, shortfall: max(amount - freed_bytes, 0) }
}

fn candidates_in_order<Id: Key>(
  items: Map<Id, Item>,
  cutoff: Duration,
  floor: Int,
  now: Moment,
) -> List<Candidate> {
  claim never panics
  claim every candidate in result { candidate.is_due(items, cutoff, floor, now) }
  claim every slot in 0..items.size {
    item = items.value_at(slot)
    if item.should_move(cutoff, floor, now) and item.bytes > 0 {
      any candidate in result { candidate.slot == slot }
    }
  }

  claim result.all_distinct(candidate => candidate.slot)
  claim result.sum(candidate => candidate.bytes)
    <= items.values().sum(item => if item.tier is :fast { item.bytes } else { 0 })
  claim result.sorted(
    (a, b) => a.last_used < b.last_used or (a.last_used == b.last_used and a.bytes > b.bytes)
  )

  var candidates = List<Candidate>()
  for slot in 0..items.size {
    invariant every candidate in candidates {
      candidate.slot < slot and candidate.is_due(items, cutoff, floor, now)
    }

    invariant every done in 0..slot {
      other = items.value_at(done)
      if other.should_move(cutoff, floor, now) and other.bytes > 0 {
        any candidate in candidates { candidate.slot == done }
      }
    }

    invariant candidates.all_distinct(candidate => candidate.slot)
    invariant candidates.sum(candidate => candidate.bytes)
      <= items.values()[..slot].sum(other => if other.tier is :fast { other.bytes } else { 0 })

    item = items.value_at(slot)
    if item.should_move(cutoff, floor, now) and item.bytes > 0 {
      candidates.push(Candidate { slot, last_used: item.last_used, bytes: item.bytes })
    }
  }

  candidates.sort_by(candidate => (candidate.last_used, -candidate.bytes))
  candidates
}

// Whether this is a true copy of an item that should move, and that would free something.
spec fn Candidate.is_due<Id: Key>(
  self,
  items: Map<Id, Item>,
  cutoff: Duration,
  floor: Int,
  now: Moment,
) -> Bool {
  if not (0 <= @slot < items.size) { return false }
  item = items.value_at(@slot)
  item.last_used == @last_used
    and item.bytes == @bytes
    and item.should_move(cutoff, floor, now)
    and @bytes > 0
}

// The total size of the items with these ids.
pub spec fn size_of<Id: Key>(ids: [Id], items: Map<Id, Item>) -> Int {
  ids.sum(id => items.get(id)?.bytes else 0)
}

// Whether the first item has been idle longer than the second, or else as long and is no smaller.
pub spec fn may_precede<Id: Key>(first: Id, second: Id, items: Map<Id, Item>, now: Moment) -> Bool {
  items.get(first) is some(a)
    and items.get(second) is some(b)
    and (now - a.last_used > now - b.last_used
      or (a.last_used == b.last_used and a.bytes >= b.bytes))
}
