// Chooses the cutoff and the floor, from the recalls that each pair would have caused in recent
// periods. This file closes a period, and each other job has a part in tuner/.
//
// They're parts and not modules because a saved type is known by its module. Moving one to another
// would stop each importer's release until it ran `stet accept`.

import bytes { Bytes }
import ./by_floor
import ./count
import ./floors { Floors }
import ./histogram { Cutoffs, Histogram }

part tuner/policy, tuner/period  // The records that callers see.
part tuner/state  // The Tuner itself, as it's saved.
part tuner/open_period, tuner/history  // What's being counted, and what has been.
part tuner/search  // The code that finds the best pair.
part tuner/specs, tuner/lemmas  // The rule that it's proved against, and facts for the proofs.

// `idle_ages` has, for each floor, the longest that an unpinned item which it covers has been idle.
// `savings` has a row for each floor, with a number for each cutoff. Only their order matters.
pub fn Tuner.close_period(
  edit self,
  at: Moment,
  idle_ages: [Duration],
  savings: [List<Int>],
) -> Period {
  proved require idle_ages.size == @policy.floors.size
  proved require @has_every_pair(savings)
  claim @policy == old @policy and @periods_closed == old @periods_closed + 1

  // The period holds what was counted, and joins the window. The next one starts from nothing.
  claim result.recalls == old @recalls and @has_counted_nothing()
  claim result.broke_limit == (result.recalls > @policy.recall_limit)
  claim @fits(result)
  claim every level in 0..@policy.floors.size {
    every position in 0..@policy.cutoffs.size {
      recalls_of(result, level, position) == (old self).counted(level, position)
    }
  }

  claim @recent == (old @recent + [result])[max(0, old @recent.size + 1 - @policy.window)..]

  // The next period begins now, and what this one tried counts as tried.
  claim @beginning is some(next)
    and next.at == at
    and every level, age in idle_ages { next.idle_age_at(level) == age }
  claim every level in 0..@policy.floors.size {
    @tried_up_to(level)
      == if old @beginning is some(began) and began.at < at {
        max((old self).tried_up_to(level), began.idle_age_at(level))
      } else {
        (old self).tried_up_to(level)
      }
  }

  // The new pair is one that's allowed, and no other that's allowed is better.
  claim if @pair_index() is some(chosen) {
    @allows(chosen.level, chosen.position, result, old self)
  }

  claim every level in 0..@policy.floors.size {
    every position in 0..@policy.cutoffs.size {
      if @allows(level, position, result, old self) {
        @pair_index() is some(chosen) and chosen.is_no_worse(level, position, savings)
      }
    }
  }

  period = period_of(@recalls, @is_over_limit(), @band_totals())
  @begin_next_period(at, idle_ages)
  @periods_closed = count.add(@periods_closed, 1)
  @recent.push(period)
  if @recent.size > @policy.window { _ = @recent.remove(0) }

  best = @best_pair(period, savings)
  @cutoff = best.map(index => @policy.cutoffs[index.position])
  @level = best?.level else 0
  prove @pair_index() == best
  period
}
