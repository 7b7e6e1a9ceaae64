// The terms that `Tenant.close_period` uses in its claims. `before` is the tenant as it was before
// the close, `at` is the time of the close, and `period` is what the close returned.

part of coldcutoff

// A pair has been tried if it had been before, or if the period tried it. One with no known
// beginning tries nothing, and nor does one that doesn't end later than it began.
spec fn Tenant.marked_tried_pairs(self, before: Tenant<Id>, at: Moment) -> Bool {
  before.policy() == @policy() and every level in 0..@policy().floors.size {
    every cutoff in @policy().cutoffs {
      @has_tried_pair(cutoff, level)
        == (before.has_tried_pair(cutoff, level) or before.is_trying_pair(cutoff, level, at))
    }
  }
}

// The cutoff wasn't shortened or the floor lowered, and neither was set if there was none.
spec fn Tenant.got_no_bolder(self, before: Tenant<Id>) -> Bool {
  is_no_shorter = if @cutoff() is some(next) {
    before.cutoff() is some(previous) and next >= previous
  }

  is_no_lower = if @floor() is some(next) { before.floor() is some(previous) and next >= previous }
  is_no_shorter and is_no_lower
}

// The period holds exactly what this tenant's open period has counted.
spec fn Tenant.has_counted(self, period: Period) -> Bool {
  require @tuner.fits(period)

  period.recalls == @open_period_recalls()
    and period.broke_limit == (period.recalls > @policy().recall_limit)
    and every level in 0..@policy().floors.size {
      every position in 0..@policy().cutoffs.size {
        recalls_of(period, level, position) == @tuner.counted(level, position)
      }
    }
}

// Just that one period joined the history, and the oldest left only if the window was full.
spec fn Tenant.added_to_history(self, before: Tenant<Id>, period: Period) -> Bool {
  history = before.recent_periods() + [period]
  @recent_periods() == history[max(0, history.size - @policy().window)..]
    and @tuner.periods_closed == before.tuner.periods_closed + 1
}

// The next period began with nothing counted. It's to try each floor with just the cutoffs that an
// unpinned item which it covers has reached.
spec fn Tenant.began_period(self, at: Moment) -> Bool {
  next = @tuner.beginning else return false
  next.at == at and @tuner.has_counted_nothing() and every level, floor in @policy().floors {
    every cutoff in @policy().cutoffs {
      (next.idle_age_at(level) >= cutoff) == any id: Id {
        @get(id) is some(item)
          and item.pinned_since is none
          and item.is_covered_by(floor)
          and at - item.last_used >= cutoff
      }
    }
  }
}

// The new pair is one that's allowed. No other that's allowed saves more, or saves as much and
// should have won the tie.
spec fn Tenant.chose_best_allowed_pair(
  self,
  before: Tenant<Id>,
  period: Period,
  at: Moment,
) -> Bool {
  require @tuner.fits(period)

  is_allowed = if @tuner.pair_index() is some(chosen) {
    @tuner.allows(chosen.level, chosen.position, period, before.tuner)
  }

  is_allowed and every level, floor in @policy().floors {
    every position, cutoff in @policy().cutoffs {
      if @tuner.allows(level, position, period, before.tuner) {
        @does_as_well_as(Pair { cutoff, floor }, at)
      }
    }
  }
}

// The new pair would have kept the limit in this period, and at a percentile of 100, in every
// recent one. This mustn't go through `allows`, since it's here in case that's wrong.
spec fn Tenant.chose_within_limit(self, period: Period) -> Bool {
  require @tuner.fits(period)

  if @tuner.pair_index() is some(chosen) {
    recalls_of(period, chosen.level, chosen.position) <= @policy().recall_limit
      and (@policy().percentile < 100 or @always_kept_limit(chosen.level, chosen.position))
  }
}

// If the warm-up is over and the limit wasn't broken, a tried pair that always kept it wasn't
// passed over for one that saves less, or for none. This mustn't go through `allows` either.
spec fn Tenant.wasted_no_space(self, period: Period, at: Moment) -> Bool {
  if @tuner.periods_closed >= @policy().warm_up and not period.broke_limit {
    every level, floor in @policy().floors {
      every position, cutoff in @policy().cutoffs {
        if @has_tried_pair(cutoff, level) and @always_kept_limit(level, position) {
          @does_as_well_as(Pair { cutoff, floor }, at)
        }
      }
    }
  }
}

// If the pair that was in force would have broken the limit, it was given up for a longer cutoff, a
// higher floor or none, even if the caller moved nothing and so had no recalls.
spec fn Tenant.gave_up_failing_pair(self, before: Tenant<Id>, period: Period) -> Bool {
  require @tuner.fits(period)

  every level, floor in @policy().floors {
    every position, cutoff in @policy().cutoffs {
      if before.cutoff() == cutoff
          and before.floor() == floor
          and recalls_of(period, level, position) > @policy().recall_limit {
        if @cutoff() is some(new_cutoff) and @floor() is some(new_floor) {
          new_cutoff > cutoff or new_floor > floor
        }
      }
    }
  }
}

// Whether there's a pair in force, and the other neither saves more nor wins a tie with it.
spec fn Tenant.does_as_well_as(self, other: Pair, now: Moment) -> Bool {
  @cutoff() is some(cutoff)
    and @floor() is some(floor)
    and planning.does_as_well(Pair { cutoff, floor }, other, @items.values(), now)
}

// Whether this pair would have kept the limit in every recent period.
spec fn Tenant.always_kept_limit(self, level: Int, position: Int) -> Bool {
  require @tuner.has_pair(level, position)

  every period in @recent_periods() {
    recalls_of(period, level, position) <= @policy().recall_limit
  }
}
