// Facts about the window that other proofs use.

part of tuner

// If a pair keeps the limit, so does one with a longer cutoff or a higher floor.
proof fn still_keeps_limit(
  tuner: Tuner,
  latest: Period,
  lower: Int,
  shorter: Int,
  level: Int,
  position: Int,
) {
  require tuner.recent.last() == latest and tuner.has_pair(level, position)
  require 0 <= lower <= level and 0 <= shorter <= position
  claim if tuner.keeps_limit_spec(lower, shorter, latest) {
    tuner.keeps_limit_spec(level, position, latest)
  }

  prove every period in tuner.recent {
    recalls_of(period, level, position) <= recalls_of(period, lower, shorter)
  } by {
    recalls_fall(tuner, period, lower, shorter, level, position)
  }
}

// If the pair in force would have kept the limit in the latest period, so would each pair whose
// cutoff is no shorter and whose floor is no lower.
pub proof fn no_bolder_pairs_kept_limit(tuner: Tuner, latest: Period) {
  require tuner.recent.last() == latest

  spec policy = tuner.policy
  claim every level, floor in policy.floors {
    every position, cutoff in policy.cutoffs {
      if tuner.pair_index() is some(chosen)
          and recalls_of(latest, chosen.level, chosen.position) <= policy.recall_limit
          and cutoff >= policy.cutoffs[chosen.position]
          and floor >= policy.floors[chosen.level] {
        recalls_of(latest, level, position) <= policy.recall_limit
      }
    }
  } by {
    if tuner.pair_index() is some(chosen) {
      recalls_fall(tuner, latest, chosen.level, chosen.position, level, position)
    }
  }
}

// In a recent period, a longer cutoff or a higher floor never has more recalls.
proof fn recalls_fall(
  tuner: Tuner,
  period: Period,
  lower: Int,
  shorter: Int,
  level: Int,
  position: Int,
) {
  require tuner.recent.has(period) and tuner.has_pair(level, position)
  require 0 <= lower <= level and 0 <= shorter <= position
  claim recalls_of(period, level, position) <= recalls_of(period, lower, shorter)
  decreases level + position

  if shorter < position {
    recalls_fall(tuner, period, lower, shorter, level, position - 1)
  } else if lower < level {
    recalls_fall(tuner, period, lower, shorter, level - 1, position)
  }
}
