// Works out which items to move to free an amount of fast storage.

import ./item { ByteCount, Item }

pub data FreeingPlan<Id: Owned> {
  // The items to move, longest idle first. Of two with the same last use, the larger comes first.
  moves: List<Id>,
  // The sum of their sizes, which can be more than the amount.
  freed_bytes: Int,
  // How far that is below the amount, or 0 if it isn't.
  shortfall: Int,
}

// An item that may be proposed. It has the item's position in the map in place of its id, which can
// be costly to copy and to sort.
data Candidate { position: Int, last_used: Moment, bytes: ByteCount }

pub fn plan<Id: Key + Owned + Copy>(
  items: Map<Id, Item>,
  cutoff: Duration,
  floor: Int,
  amount: ByteCount,
  now: Moment,
) -> FreeingPlan<Id> {
  var moves = List<Id>(), freed_bytes = 0
  for candidate in candidates_in_order(items, cutoff, floor, now) {
    if freed_bytes >= amount { break }
    moves.push(items.key_at(candidate.position))
    freed_bytes += candidate.bytes
  }

  FreeingPlan { moves, freed_bytes, shortfall: max(amount - freed_bytes, 0) }
}

fn candidates_in_order<Id: Key>(
  items: Map<Id, Item>,
  cutoff: Duration,
  floor: Int,
  now: Moment,
) -> List<Candidate> {
  var candidates = List<Candidate>()
  for position in 0..items.size {
    item = items.value_at(position)
    if item.should_move(cutoff, floor, now) and item.bytes > 0 {
      candidates.push(Candidate { position, last_used: item.last_used, bytes: item.bytes })
    }
  }

  candidates.sort_by(candidate => (candidate.last_used, -candidate.bytes))
  candidates
}
