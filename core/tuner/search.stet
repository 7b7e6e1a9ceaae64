// Finds the best pair. Its claims check it against specs.stet.

part of tuner

fn Tuner.best_pair(self, latest: Period, savings: [List<Int>]) -> PairIndex? {
  proved require @recent.last() == latest and @has_every_pair(savings)
  proved require latest.broke_limit == (latest.recalls > @policy.recall_limit)
  claim if result is some(chosen) { @offers(chosen, latest) }
  claim every position in 0..@policy.cutoffs.size {
    every level in 0..@policy.floors.size { @cannot_beat(result, level, position, latest, savings) }
  }

  if @periods_closed < @policy.warm_up { return none }
  shortest = @shortest_cautious(latest)

  // The first of a tie stays, so the order of these loops is the rule for ties.
  var best: PairIndex? = none
  for position in 0..@policy.cutoffs.size {
    for level, row in savings {
      invariant if best is some(chosen) {
        @offers(chosen, latest)
          and (chosen.position < position or (chosen.position == position and chosen.level < level))
      }

      invariant every shorter in 0..position {
        every other_level in 0..@policy.floors.size {
          @cannot_beat(best, other_level, shorter, latest, savings)
        }
      }

      if best is some(earlier) and savings[earlier.level][earlier.position] >= row[position] {
        continue
      }

      if position >= shortest[level] and @is_eligible(level, position, latest) {
        best = PairIndex { level, position }
      }
    }
  }

  best
}

// Whether the pair has been tried, and is no bolder than the latest period leaves room for.
fn Tuner.is_eligible(self, level: Int, position: Int, latest: Period) -> Bool {
  proved require @has_pair(level, position)

  cutoff = @policy.cutoffs[position]

  // Recalls can break the limit while the histogram looks fine, as when they're of items that moved
  // under an earlier, shorter cutoff. If there's no cutoff now, any cutoff would be shorter.
  is_no_bolder = @cutoff is some(held) and cutoff >= held and level >= @level
  cutoff <= @tried_up_to(level) and (is_no_bolder or not latest.broke_limit)
}

// For each floor, the position of its shortest cautious cutoff, or the number of cutoffs if it has
// none. Asking about a pair reads the whole window, so this asks about few of them. It relies on a
// cautious pair staying so with a longer cutoff or a higher floor.
fn Tuner.shortest_cautious(self, latest: Period) -> List<Int> {
  proved require @recent.last() == latest
  claim result.size == @policy.floors.size
  claim every level, first in result {
    every position in 0..@policy.cutoffs.size {
      @keeps_limit(level, position, latest) == (position >= first)
    }
  }

  var shortest = List<Int>()
  var first = if @is_cautious(0, 0, latest) { 0 } else { @policy.cutoffs.size }
  for level in 0..@policy.floors.size {
    invariant first == @policy.cutoffs.size or @keeps_limit(max(level - 1, 0), first, latest)

    proof if first < @policy.cutoffs.size {
      stays_cautious(self, latest, max(level - 1, 0), first, level, first)
    }

    first = @first_cautious_below(first, level, latest)
    prove every position in 0..@policy.cutoffs.size {
      @keeps_limit(level, position, latest) == (position >= first)
    } by {
      if position >= first {
        stays_cautious(self, latest, level, first, level, position)
      } else {
        stays_cautious(self, latest, level, position, level, first - 1)
      }
    }

    shortest.push(first)
  }

  shortest
}

// Returns the first position before `end` whose cutoff is cautious with this floor, or else `end`.
fn Tuner.first_cautious_below(self, end: Int, level: Int, latest: Period) -> Int {
  proved require 0 <= end <= @policy.cutoffs.size and @has_pair(level, 0) and @fits(latest)
  claim 0 <= result <= end
  claim result == end or @keeps_limit(level, result, latest)
  claim result == 0 or not @keeps_limit(level, result - 1, latest)

  // A floor often has the same answer as the one below it, and then there's no need to search.
  if end == 0 or not @is_cautious(level, end - 1, latest) { return end }
  (end - 1).partition_point(position => not @is_cautious(level, position, latest))
}

// The latest period is never let off as an outlier, since it may be the start of a new pattern.
fn Tuner.is_cautious(self, level: Int, position: Int, latest: Period) -> Bool {
  proved require @has_pair(level, position) and @fits(latest)
  claim result == @keeps_limit(level, position, latest)

  limit = @policy.recall_limit
  if recalls_of(latest, level, position) > limit { return false }
  kept = @recent.count(period => recalls_of(period, level, position) <= limit)
  kept * 100 >= @recent.size * @policy.percentile
}

spec fn Tuner.offers(self, pair: PairIndex, latest: Period) -> Bool {
  require @fits(latest)

  @has_pair(pair.level, pair.position) and @allows(pair.level, pair.position, latest, self)
}

// Whether the pair at this level and position can't be chosen, or is no better than the best one.
spec fn Tuner.cannot_beat(
  self,
  best: PairIndex?,
  level: Int,
  position: Int,
  latest: Period,
  savings: [List<Int>],
) -> Bool {
  require @has_pair(level, position) and @fits(latest) and @has_every_pair(savings)

  not @allows(level, position, latest, self)
    or (best is some(chosen)
      and @has_pair(chosen.level, chosen.position)
      and chosen.is_no_worse(level, position, savings))
}
