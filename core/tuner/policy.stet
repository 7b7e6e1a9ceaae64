// The caller's settings, and the pairs that they give to choose from.

part of tuner

pub type Count = Int where it >= 0

pub data Policy {
  cutoffs: Cutoffs,
  // An item that's smaller than the floor in force stays in fast storage.
  floors: Floors = [0],
  // The most recalls that one period may have.
  recall_limit: Count,
  // How many of the latest periods the pair is chosen from.
  window: Int where it >= 1 = 30,
  // The pair has to have kept the limit in at least this percentage of those, and in the last one.
  percentile: Int where 1 <= it <= 100 = 100,
  // There's no cutoff until this many periods have closed.
  warm_up: Int where it >= 1 = 7,
}

// One of the policy's cutoffs, with one of its floors.
pub data Pair { cutoff: Duration, floor: Int }

// Where a pair is in the policy. Throughout the package, a *level* is an index into the floors, and
// a *position* is an index into the cutoffs.
pub data PairIndex { level: Int, position: Int }

pub spec fn Tuner.has_pair(self, level: Int, position: Int) -> Bool {
  0 <= level < @policy.floors.size and 0 <= position < @policy.cutoffs.size
}

// Whether there's a row for each floor, with a number for each cutoff.
pub spec fn Tuner.has_every_pair(self, rows: [List<Int>]) -> Bool {
  rows.size == @policy.floors.size and every row in rows { row.size == @policy.cutoffs.size }
}
