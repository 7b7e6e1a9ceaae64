// Facts about the window that other proofs use.

part of tuner

proof fn stays_cautious(
  tuner: Tuner,
  latest: Period,
  lower: Int,
  shorter: Int,
  level: Int,
  position: Int,
) {
  require tuner.recent.last() == latest and tuner.has_pair(level, position)
  require 0 <= lower <= level and 0 <= shorter <= position
  claim if tuner.keeps_limit(lower, shorter, latest) { tuner.keeps_limit(level, position, latest) }

  prove every period in tuner.recent {
    recalls_of(period, level, position) <= recalls_of(period, lower, shorter)
  } by {
    recalls_fall(tuner, period, lower, shorter, level, position)
  }
}

proof fn recalls_fall(
  tuner: Tuner,
  period: Period,
  lower: Int,
  shorter: Int,
  level: Int,
  position: Int,
) {
  require tuner.recent.has(period) and tuner.has_pair(level, position)
  require 0 <= lower <= level and 0 <= shorter <= position
  claim recalls_of(period, level, position) <= recalls_of(period, lower, shorter)
  decreases level + position

  if shorter < position {
    recalls_fall(tuner, period, lower, shorter, level, position - 1)
  } else if lower < level {
    recalls_fall(tuner, period, lower, shorter, level - 1, position)
  }
}
