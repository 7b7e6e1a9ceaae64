// Says which pairs may be chosen, and which of two is better. It checks search.stet, so the two are
// written separately on purpose.

part of tuner

// The whole rule for which pairs may be chosen. It says whether this one may follow the pair that
// was in force before, once the latest period is in the window.
pub spec fn Tuner.allows(self, level: Int, position: Int, latest: Period, before: Tuner) -> Bool {
  require @fits(latest)

  if not @has_pair(level, position) { return false }
  is_no_shorter = before.cutoff is some(cutoff) and @policy.cutoffs[position] >= cutoff
  is_no_lower = before.floor() is some(floor) and @policy.floors[level] >= floor

  @periods_closed >= @policy.warm_up
    and @policy.cutoffs[position] <= @tried_up_to(level)
    and @keeps_limit_spec(level, position, latest)
    and (latest.recalls <= @policy.recall_limit or (is_no_shorter and is_no_lower))
}

// Whether this pair would have kept the limit in the latest period, and in enough of the window.
spec fn Tuner.keeps_limit_spec(self, level: Int, position: Int, latest: Period) -> Bool {
  require @has_pair(level, position) and @fits(latest)

  limit = @policy.recall_limit
  breaches = @recent.count(period => recalls_of(period, level, position) > limit)
  recalls_of(latest, level, position) <= limit
    and breaches * 100 <= @recent.size * (100 - @policy.percentile)
}

// Whether this saves more than another pair, or as much and doesn't lose the tie.
pub spec fn PairIndex.is_no_worse(self, level: Int, position: Int, savings: [List<Int>]) -> Bool {
  require 0 <= @level < savings.size and 0 <= @position < savings[@level].size
  require 0 <= level < savings.size and 0 <= position < savings[level].size

  ours = savings[@level][@position]
  theirs = savings[level][position]
  ours > theirs
    or (ours == theirs and (@position < position or (@position == position and @level <= level)))
}
