// A histogram of idle ages. Its buckets begin at the cutoffs, so what it says about each cutoff is
// exact.

import bytes { Bytes }
import ./count

// The cutoffs to choose from, shortest first.
pub type Cutoffs = List<Duration>
  where are_cutoffs(it), "must be one or more positive durations, each longer than the last"

fn are_cutoffs(ages: [Duration]) -> Bool {
  ages.size > 0 and ages[0] > 0s and every i in 1..ages.size { ages[i - 1] < ages[i] }
}

pub type Weight = Int where it >= 0

// Bucket n holds the ages that reach exactly n of the cutoffs.
pub type Histogram { pub readonly cutoffs: Cutoffs, buckets: List<Weight> }
  claim @buckets.size == @cutoffs.size + 1

pub Histogram is Bytes

pub fn Histogram.new(take cutoffs: Cutoffs) -> Histogram {
  claim result.cutoffs == old cutoffs
  claim every i in 0..result.cutoffs.size { result.reaching(i) == 0 }

  buckets: List<Weight> = List.filled(cutoffs.size + 1, 0)
  Histogram { cutoffs, buckets }
}

pub fn Histogram.add(edit self, age: Duration, weight: Weight) {
  // An age counts toward each cutoff that it reaches, and no other.
  claim every i, cutoff in @cutoffs {
    @reaching(i) == (old self).reaching(i) + if age >= cutoff { weight } else { 0 }
  }

  @add_to(@bucket_of(age), weight)
}

pub fn Histogram.bucket_of(self, age: Duration) -> Int {
  @cutoffs.partition_point(cutoff => cutoff <= age)
}

pub fn Histogram.add_to(edit self, bucket: Int, weight: Weight) {
  proved require 0 <= bucket <= @cutoffs.size

  @buckets[bucket] = count.add(@buckets[bucket], weight)
}

// Returns, for each cutoff, the total weight of the ages that are at least that long.
pub fn Histogram.totals(self) -> List<Int> {
  claim result.size == @cutoffs.size
  claim every i, total in result { total == @reaching(i) }
  claim every i, total in result {
    every shorter in 0..i { result[shorter] >= total }
  }

  var totals = List.filled(@cutoffs.size, 0), total = 0
  for i in reverse 0..@cutoffs.size {
    invariant total == @buckets[i + 1..].sum()
    invariant every done in i..@cutoffs.size { totals[done] == @reaching(done) }

    total = count.add(total, @buckets[i + 1])
    totals[i] = total
  }

  totals
}

// Takes a *band* for each floor, which is a histogram of what that floor covers and no higher one
// does. So an age is only added once, however many floors there are. Returns each floor's totals,
// which take in the bands above its own.
pub fn totals_by_floor(bands: [Histogram], cutoffs: Cutoffs) -> List<List<Int>> {
  proved require every band in bands { band.cutoffs == cutoffs }
  claim result.size == bands.size
  claim every level, totals in result {
    totals.size == cutoffs.size and every i, total in totals { total == reaching(bands, level, i) }
  }

  var rows = bands.map(band => band.totals())
  for level in reverse 1..bands.size {
    rows[level - 1] =
      List.filled_by(cutoffs.size, i => count.add(rows[level - 1][i], rows[level][i]))
  }

  rows
}

// The total weight that the floor at this level covers, and that reaches the cutoff at this
// position.
pub spec fn reaching(bands: [Histogram], level: Int, position: Int) -> Int {
  require 0 <= level <= bands.size

  bands[level..].sum(band => if 0 <= position < band.cutoffs.size {
    band.reaching(position)
  } else {
    0
  })
}

// The total weight of the ages that reach the cutoff at this position.
pub spec fn Histogram.reaching(self, position: Int) -> Int {
  require 0 <= position < @cutoffs.size

  @buckets[position + 1..].sum()
}

pub spec fn Histogram.total_weight(self) -> Int { @buckets.sum() }
