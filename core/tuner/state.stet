// What a Tuner keeps, in the form that it's saved in.

part of tuner

// When a period began, and for each floor, the longest that an unpinned item which it covered had
// been idle by then. The period tries that floor with the cutoffs up to that age, so long as it
// ends later.
pub data Beginning { at: Moment, idle_age: Duration, higher_idle_ages: List<Duration> = [] }

pub fn Beginning.idle_age_at(self, level: Int) -> Duration {
  proved require 0 <= level <= @higher_idle_ages.size

  by_floor.at_level(@idle_age, @higher_idle_ages, level)
}

// by_floor.stet explains the `higher_` fields. Some claims below give a rule twice, once for the
// lowest floor and once for the rest. Don't merge them: a type's claims are part of its saved form,
// so even renaming a variable in one stops each importer's release until it runs `stet accept`.
pub type Tuner {
  pub readonly policy: Policy,
  // With no cutoff nothing moves, so none counts as longer than any other.
  pub readonly cutoff: Duration? = none,
  // The level of the floor in force, or 0 if there's no cutoff.
  pub readonly level: Count = 0,
  // The periods in the window, oldest first.
  pub readonly recent: List<Period> = [],
  pub readonly periods_closed: Count = 0,
  // Read these by `tried_up_to`. The first is none until a period has been closed with a time.
  tried_age: Duration? = none,
  higher_tried_ages: List<Duration> = [],
  // The rest are for the period that's open.
  pub readonly beginning: Beginning? = none,
  pub readonly recalls: Count = 0,
  pub readonly ages_at_use: Histogram,
  pub readonly higher_ages_at_use: List<Histogram> = [],
}
  // Everything is kept for just the policy's floors and cutoffs.
  claim @ages_at_use.cutoffs == @policy.cutoffs
  claim @higher_ages_at_use.size == @policy.floors.size - 1
  claim @higher_tried_ages.size == @policy.floors.size - 1
  claim if @beginning is some(began) { began.higher_idle_ages.size == @policy.floors.size - 1 }
  claim every band in @higher_ages_at_use { band.cutoffs == @policy.cutoffs }
  claim every period in @recent { period.recalls_by_cutoff.size == @policy.cutoffs.size }
  claim every period in @recent {
    period.higher_recalls.size == @policy.floors.size - 1
      and every row in period.higher_recalls { row.size == @policy.cutoffs.size }
  }
  // The window holds as many periods as it can.
  claim @recent.size == min(@periods_closed, @policy.window)
  // The pair in force is one of the policy's, and there's none during the warm-up. Saved data is
  // tested against these claims, so damage can't bring in any other pair.
  claim if @cutoff is some(cutoff) {
    @policy.cutoffs.has(cutoff) and @periods_closed >= @policy.warm_up
  }
  claim @level < @policy.floors.size and (@level == 0 or @cutoff is not none)
  // The pair in force has always been tried.
  claim if @cutoff is some(cutoff) and @level == 0 and @tried_age is some(age) { cutoff <= age }
  claim if @cutoff is some(cutoff) and @level > 0 { cutoff <= @higher_tried_ages[@level - 1] }
  // A close sets both of these, so saved data that has just one is damaged.
  claim (@tried_age is none) == (@beginning is none)
  // No count is negative, and a longer cutoff never has more recalls than a shorter one.
  claim every period in @recent {
    period.recalls >= 0 and every i, recalls in period.recalls_by_cutoff {
      recalls >= 0 and (i == 0 or recalls <= period.recalls_by_cutoff[i - 1])
    }
  }
  // The same goes for each higher floor, which never has more recalls than the one below it.
  claim every period in @recent {
    every n, row in period.higher_recalls {
      every i, recalls in row {
        below = if n == 0 { period.recalls_by_cutoff[i] } else { period.higher_recalls[n - 1][i] }
        0 <= recalls <= below and (i == 0 or recalls <= row[i - 1])
      }
    }
  }

pub Tuner is Bytes

pub fn Tuner.new(policy: Policy) -> Tuner {
  claim result.has_counted_nothing()

  empty = Histogram.new(policy.cutoffs)
  Tuner {
    policy,
    higher_tried_ages: List.filled(policy.floors.size - 1, 0s),
    ages_at_use: empty,
    higher_ages_at_use: List.filled(policy.floors.size - 1, empty),
  }
}

pub fn Tuner.floor(self) -> Int? {
  if @cutoff is none { none } else { @policy.floors[@level] }
}

// The cutoffs up to this age have been tried with the floor at this level, and no others. Earlier
// versions didn't save it, so the cutoff that they saved stands in for it. An `upgrade` couldn't do
// that, since it isn't run on a tenant inside a caller's own record unless that record says
// `is_saved`.
pub fn Tuner.tried_up_to(self, level: Int) -> Duration {
  proved require 0 <= level < @policy.floors.size

  lowest = @tried_age else @cutoff else 0s
  by_floor.at_level(lowest, @higher_tried_ages, level)
}

pub fn Tuner.set_recall_limit(edit self, limit: Count) { @policy.recall_limit = limit }

// Adds a use at this idle age to the band of the floor at this level.
fn Tuner.add_to_band(edit self, level: Int, age: Duration) {
  proved require 0 <= level < @policy.floors.size

  // Every band has the same buckets. Searching a fixed one lets the processor do this while it's
  // still finding `level`.
  bucket = @ages_at_use.bucket_of(age)
  if level == 0 {
    @ages_at_use.add_to(bucket, 1)
  } else {
    @higher_ages_at_use[level - 1].add_to(bucket, 1)
  }
}

// The open period's uses that count against each pair, with a row for each floor.
fn Tuner.band_totals(self) -> List<List<Int>> {
  histogram.totals_by_floor([@ages_at_use] + @higher_ages_at_use, @policy.cutoffs)
}

// Marks what the open period has tried, and replaces it with one that has counted nothing.
fn Tuner.begin_next_period(edit self, at: Moment, idle_ages: [Duration]) {
  proved require idle_ages.size == @policy.floors.size

  tried_ages = List.filled_by(@policy.floors.size, level => @tried_after_close(level, at))
  (tried_age, higher_tried_ages) = by_floor.split(tried_ages)
  @tried_age = tried_age
  @higher_tried_ages = higher_tried_ages

  (idle_age, higher_idle_ages) = by_floor.split(idle_ages)
  @beginning = Beginning { at, idle_age, higher_idle_ages }
  @recalls = 0
  @ages_at_use = Histogram.new(@policy.cutoffs)
  @higher_ages_at_use = List.filled(@higher_ages_at_use.size, @ages_at_use)
}

// The open period's histograms, one for each floor. `histogram.totals_by_floor` explains a band.
pub spec fn Tuner.bands(self) -> [Histogram] { [@ages_at_use] + @higher_ages_at_use }

// Where the pair in force is in the policy.
pub spec fn Tuner.pair_index(self) -> PairIndex? {
  claim if result is some(index) {
    @has_pair(index.level, index.position)
      and index.level == @level
      and @cutoff == @policy.cutoffs[index.position]
  } else {
    @cutoff is none
  }

  PairIndex { level: @level, position: try @policy.cutoffs.find(try @cutoff) }
}
