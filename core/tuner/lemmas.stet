// Facts about the window that other proofs use.

part of tuner

// If a pair keeps the limit, so does one with a longer cutoff or a higher floor.
proof fn still_keeps_limit(
  tuner: Tuner,
  latest: Period,
  lower: Int,
  shorter: Int,
  level: Int,
  position: Int,
) {
  require tuner.recent.last() == latest and tuner.has_pair(level, position)
  require 0 <= lower <= level and 0 <= shorter <= position
  claim if tuner.keeps_limit_spec(lower, shorter, latest) {
    tuner.keeps_limit_spec(level, position, latest)
  }

  prove every period in tuner.recent {
    recalls_of(period, level, position) <= recalls_of(period, lower, shorter)
  } by {
    recalls_fall(tuner, period, lower, shorter, level, position)
  }
}

// In a recent period, a longer cutoff or a higher floor never has more recalls.
proof fn recalls_fall(
  tuner: Tuner,
  period: Period,
  lower: Int,
  shorter: Int,
  level: Int,
  position: Int,
) {
  require tuner.recent.has(period) and tuner.has_pair(level, position)
  require 0 <= lower <= level and 0 <= shorter <= position
  claim recalls_of(period, level, position) <= recalls_of(period, lower, shorter)
  decreases level + position

  if shorter < position {
    recalls_fall(tuner, period, lower, shorter, level, position - 1)
  } else if lower < level {
    recalls_fall(tuner, period, lower, shorter, level - 1, position)
  }
}
