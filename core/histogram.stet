// A histogram of idle ages. Its buckets begin at the cutoffs, so what it says about each cutoff is
// exact.

import bytes { Bytes }
import ./count

// The cutoffs to choose from, shortest first.
pub type Cutoffs = List<Duration>
  where are_cutoffs(it), "must be one or more positive durations, each longer than the last"

fn are_cutoffs(ages: [Duration]) -> Bool {
  ages.size > 0 and ages[0] > 0s and every i in 1..ages.size { ages[i - 1] < ages[i] }
}

pub type Weight = Int where it >= 0

// Bucket n holds the ages that reach exactly n of the cutoffs.
pub type Histogram { pub readonly cutoffs: Cutoffs, buckets: List<Weight> }
  claim @buckets.size == @cutoffs.size + 1

pub Histogram is Bytes

pub fn Histogram.new(take cutoffs: Cutoffs) -> Histogram {
  claim result.cutoffs == old cutoffs and result.total_weight() == 0
  claim every position in 0..result.cutoffs.size { result.reaching(position) == 0 }

  buckets: List<Weight> = List.filled(cutoffs.size + 1, 0)
  Histogram { cutoffs, buckets }
}

pub fn Histogram.add(edit self, age: Duration, weight: Weight) {
  // An age counts toward each cutoff that it reaches, and no other.
  claim every position, cutoff in @cutoffs {
    @reaching(position) == (old self).reaching(position) + if age >= cutoff { weight } else { 0 }
  }

  @add_to(@bucket_of(age), weight)
}

pub fn Histogram.bucket_of(self, age: Duration) -> Int {
  claim every position, cutoff in @cutoffs { (position < result) == (age >= cutoff) }

  @cutoffs.partition_point(cutoff => cutoff <= age)
}

pub fn Histogram.add_to(edit self, bucket: Int, weight: Weight) {
  proved require 0 <= bucket <= @cutoffs.size
  claim @total_weight() == (old self).total_weight() + weight
  claim every position in 0..@cutoffs.size {
    @reaching(position)
      == (old self).reaching(position) + if position < bucket { weight } else { 0 }
  }

  @buckets[bucket] = count.add(@buckets[bucket], weight)
}

// Returns, for each cutoff, the total weight of the ages that are at least that long.
pub fn Histogram.totals(self) -> List<Int> {
  claim result.size == @cutoffs.size
  claim every position, total in result { total == @reaching(position) }
  claim every position, total in result {
    every shorter in 0..position { result[shorter] >= total }
  }

  var totals = List.filled(@cutoffs.size, 0), total = 0
  for position in reverse 0..@cutoffs.size {
    invariant total == @buckets[position + 1..].sum()
    invariant every done in position..@cutoffs.size { totals[done] == @reaching(done) }

    total = count.add(total, @buckets[position + 1])
    totals[position] = total
  }

  totals
}

// Takes a *band* for each floor, which is a histogram of what that floor covers and no higher one
// does. So an age is only added once, however many floors there are. Returns each floor's totals,
// which take in the bands above its own.
pub fn totals_by_floor(bands: [Histogram], cutoffs: Cutoffs) -> List<List<Int>> {
  proved require every band in bands { band.cutoffs == cutoffs }
  claim result.size == bands.size
  claim every level, totals in result {
    totals.size == cutoffs.size
      and every position, total in totals { total == reaching(bands, level, position) }
  }

  // A longer cutoff or a higher floor never has more.
  claim every level, totals in result {
    every position, total in totals {
      total >= 0
        and (position == 0 or total <= totals[position - 1])
        and (level == 0 or total <= result[level - 1][position])
    }
  }

  var running = List.filled(cutoffs.size, 0)
  var rows = List.filled(bands.size, running)
  for level in reverse 0..bands.size {
    invariant rows.size == bands.size and running.size == cutoffs.size
    invariant every position, total in running { total == reaching(bands, level, position) }
    invariant every done in level..bands.size {
      rows[done].size == cutoffs.size
        and every position, total in rows[done] { total == reaching(bands, done, position) }
    }

    prove bands[level].total_weight() <= bands.sum(band => band.total_weight())
    own = bands[level].totals()
    for position, more in own {
      invariant running.size == cutoffs.size and every other, total in running {
        total == reaching(bands, if other < position { level } else { level + 1 }, other)
      }

      prove running[position] + more == reaching(bands, level, position)
      running[position] = count.add(running[position], more)
    }

    rows[level] = running
  }

  prove every level in 0..bands.size {
    every position in 1..cutoffs.size {
      reaching(bands, level, position) <= reaching(bands, level, position - 1)
    }
  } by {
    reaching_falls(bands, level, position - 1, level, position)
  }

  prove every level in 1..bands.size {
    every position in 0..cutoffs.size {
      reaching(bands, level, position) <= reaching(bands, level - 1, position)
    }
  } by {
    reaching_falls(bands, level - 1, position, level, position)
  }

  rows
}

// The total weight that the floor at this level covers, and that reaches the cutoff at this
// position.
pub spec fn reaching(bands: [Histogram], level: Int, position: Int) -> Int {
  opaque

  require 0 <= level <= bands.size and position >= 0
  claim 0 <= result <= bands.sum(band => band.total_weight())

  bands[level..].sum(band => band.weight_past(position))
}

pub proof fn reaching_falls(
  bands: [Histogram],
  lower: Int,
  shorter: Int,
  level: Int,
  position: Int,
) {
  require 0 <= lower <= level <= bands.size and 0 <= shorter <= position
  claim reaching(bands, level, position) <= reaching(bands, lower, shorter)

  sum_le(bands[level..], band => band.weight_past(position), band => band.weight_past(shorter))
}

// Changing one band changes each floor up to its own by as much.
pub proof fn reaching_after_change(before: [Histogram], after: [Histogram], top: Int) {
  require 0 <= top < before.size, after.size == before.size
  require after == before.with_item_at(top, after[top]), after[top].cutoffs == before[top].cutoffs
  claim every level in 0..before.size {
    every position in 0..before[top].cutoffs.size {
      change = after[top].reaching(position) - before[top].reaching(position)
      reaching(after, level, position)
        == reaching(before, level, position) + if level <= top { change } else { 0 }
    }
  } by {
    if level <= top {
      prove after[level..] == before[level..].with_item_at(top - level, after[top])
    }
  }
}

// The same as `Histogram.reaching`, but for any position, as a sum over bands needs.
spec fn Histogram.weight_past(self, position: Int) -> Int {
  claim 0 <= result <= @total_weight()

  if 0 <= position < @cutoffs.size { @reaching(position) } else { 0 }
}

// The total weight of the ages that reach the cutoff at this position.
pub spec fn Histogram.reaching(self, position: Int) -> Int {
  require 0 <= position < @cutoffs.size

  @buckets[position + 1..].sum()
}

pub spec fn Histogram.total_weight(self) -> Int { @buckets.sum() }
