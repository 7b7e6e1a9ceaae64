// The counts of the period that's open.

part of tuner

// Counts a use that would have been a recall under any cutoff of up to this age, with any floor of
// up to this level.
pub fn Tuner.count_use(edit self, age: Duration, top: Int) {
  proved require 0 <= top < @policy.floors.size
  claim every level in 0..@policy.floors.size {
    every position, cutoff in @policy.cutoffs {
      @counted(level, position)
        == (old self).counted(level, position) + Int(age >= cutoff and level <= top)
    }
  }

  @add_to_band(top, age)
  proof histogram.reaching_after_change((old self).bands(), @bands(), top)
}

pub fn Tuner.count_recall(edit self) { @recalls = count.add(@recalls, 1) }

// Whether the open period's reported recalls are more than the limit as it stands.
pub fn Tuner.is_over_limit(self) -> Bool { @recalls > @policy.recall_limit }

// How many of the open period's uses count against this pair.
pub spec fn Tuner.counted(self, level: Int, position: Int) -> Int {
  require @has_pair(level, position)

  histogram.reaching(@bands(), level, position)
}

// Whether the open period has no recalls yet, either reported or under any pair.
pub spec fn Tuner.has_counted_nothing(self) -> Bool {
  @recalls == 0 and every level in 0..@policy.floors.size {
    every position in 0..@policy.cutoffs.size { @counted(level, position) == 0 }
  }
}
