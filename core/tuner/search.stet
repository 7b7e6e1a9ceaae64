// Finds the best of the pairs that may be chosen. `allows`, in specs.stet, is the whole of that
// rule, and `best_pair` is proved against it. The code tests it in four parts:
// - The warm-up is over.
// - The pair `is_tried`.
// - It `keeps_limit`, which is proved against `keeps_limit_spec`.
// - If the latest period broke the limit, it `is_no_bolder` than the pair in force.

part of tuner

fn Tuner.best_pair(self, latest: Period, savings: [List<Int>]) -> PairIndex? {
  proved require @recent.last() == latest and @has_every_pair(savings)
  proved require latest.broke_limit == (latest.recalls > @policy.recall_limit)
  claim if result is some(chosen) { @allows(chosen.level, chosen.position, latest, self) }
  claim every position in 0..@policy.cutoffs.size {
    every level in 0..@policy.floors.size { @cannot_beat(result, level, position, latest, savings) }
  }

  if @periods_closed < @policy.warm_up { return none }
  shortest = @shortest_keeping_limit(latest)

  // The first of a tie stays, so the order of these loops is the rule for ties.
  var best: PairIndex? = none
  for position in 0..@policy.cutoffs.size {
    for level, row in savings {
      invariant if best is some(chosen) {
        @allows(chosen.level, chosen.position, latest, self)
          and (chosen.position < position or (chosen.position == position and chosen.level < level))
      }

      invariant every shorter in 0..position {
        every other_level in 0..@policy.floors.size {
          @cannot_beat(best, other_level, shorter, latest, savings)
        }
      }

      invariant every lower in 0..level { @cannot_beat(best, lower, position, latest, savings) }

      if best is some(earlier) and savings[earlier.level][earlier.position] >= row[position] {
        continue
      }

      if position >= shortest[level]
          and @is_tried(level, position)
          and (not latest.broke_limit or @is_no_bolder(level, position)) {
        best = PairIndex { level, position }
      }
    }
  }

  best
}

// Whether this pair has no shorter a cutoff and no lower a floor than the one in force. With none
// in force nothing moves, so any pair is bolder. `keeps_limit` doesn't cover this, since recalls
// can break the limit while the histograms look fine, as when they're of items that moved under an
// earlier, shorter cutoff.
fn Tuner.is_no_bolder(self, level: Int, position: Int) -> Bool {
  proved require @has_pair(level, position)

  @cutoff is some(cutoff) and @policy.cutoffs[position] >= cutoff and level >= @level
}

// For each floor, the position of the shortest cutoff that keeps the limit, or the number of
// cutoffs if none does. Asking about a pair reads the whole window, so this asks about few of them,
// and relies on `still_keeps_limit` for the rest.
fn Tuner.shortest_keeping_limit(self, latest: Period) -> List<Int> {
  proved require @recent.last() == latest
  claim result.size == @policy.floors.size
  claim every level, first in result {
    every position in 0..@policy.cutoffs.size {
      @keeps_limit_spec(level, position, latest) == (position >= first)
    }
  }

  var shortest = List<Int>()
  var first = if @keeps_limit(0, 0, latest) { 0 } else { @policy.cutoffs.size }
  for level in 0..@policy.floors.size {
    invariant first == @policy.cutoffs.size or @keeps_limit_spec(max(level - 1, 0), first, latest)

    proof if first < @policy.cutoffs.size {
      still_keeps_limit(self, latest, max(level - 1, 0), first, level, first)
    }

    first = @first_keeping_limit(first, level, latest)
    prove every position in 0..@policy.cutoffs.size {
      @keeps_limit_spec(level, position, latest) == (position >= first)
    } by {
      if position >= first {
        still_keeps_limit(self, latest, level, first, level, position)
      } else {
        still_keeps_limit(self, latest, level, position, level, first - 1)
      }
    }

    shortest.push(first)
  }

  shortest
}

// Returns the first position before `end` that keeps the limit with this floor, or else `end`.
fn Tuner.first_keeping_limit(self, end: Int, level: Int, latest: Period) -> Int {
  proved require 0 <= end <= @policy.cutoffs.size and @has_pair(level, 0) and @fits(latest)
  claim 0 <= result <= end
  claim result == end or @keeps_limit_spec(level, result, latest)
  claim result == 0 or not @keeps_limit_spec(level, result - 1, latest)

  // A floor often has the same answer as the one below it, and then there's no need to search.
  if end == 0 or not @keeps_limit(level, end - 1, latest) { return end }
  (end - 1).partition_point(position => not @keeps_limit(level, position, latest))
}

// Whether this pair would have kept the limit in enough of the window. The latest period is never
// let off as an outlier, since it may be the start of a new pattern.
fn Tuner.keeps_limit(self, level: Int, position: Int, latest: Period) -> Bool {
  proved require @has_pair(level, position) and @fits(latest)
  claim result == @keeps_limit_spec(level, position, latest)

  limit = @policy.recall_limit
  if recalls_of(latest, level, position) > limit { return false }
  kept = @recent.count(period => recalls_of(period, level, position) <= limit)
  kept * 100 >= @recent.size * @policy.percentile
}

// What `best_pair` knows of each pair that it has passed: either it isn't allowed, or it's no
// better than the best one.
spec fn Tuner.cannot_beat(
  self,
  best: PairIndex?,
  level: Int,
  position: Int,
  latest: Period,
  savings: [List<Int>],
) -> Bool {
  require @has_pair(level, position) and @fits(latest) and @has_every_pair(savings)

  not @allows(level, position, latest, self)
    or (best is some(chosen)
      and @has_pair(chosen.level, chosen.position)
      and chosen.is_no_worse(level, position, savings))
}
