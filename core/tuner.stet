// Chooses the cutoff and the floor, from the recalls that each pair would have caused in recent
// periods.

import bytes { Bytes }
import ./count
import ./floors { Floors }
import ./histogram { Cutoffs, Histogram }

pub type Count = Int where it >= 0

pub data Policy {
  cutoffs: Cutoffs,
  // An item that's smaller than the floor in force stays in fast storage.
  floors: Floors = [0],
  // The most recalls that one period may have.
  recall_limit: Count,
  // How many of the latest periods the pair is chosen from.
  window: Int where it >= 1 = 30,
  // The pair has to have kept the limit in at least this percentage of those, and in the last one.
  percentile: Int where 1 <= it <= 100 = 100,
  // There's no cutoff until this many periods have closed.
  warm_up: Int where it >= 1 = 7,
}

// What happened in a period that has closed.
pub data Period {
  // How many recalls were reported, and whether that was more than the limit.
  recalls: Int,
  broke_limit: Bool,
  // How many recalls each of the policy's cutoffs would have caused with the lowest floor, in the
  // same order.
  recalls_by_cutoff: List<Int>,
  // The same for each of the other floors, lowest first.
  higher_recalls: List<List<Int>> = [],
}

// How many recalls each pair would have caused, in the order of a plan's alternatives.
pub fn Period.recalls_by_pair(self) -> List<Int> {
  spec width = @recalls_by_cutoff.size
  spec is_even = width > 0 and every row in @higher_recalls { row.size == width }
  claim if is_even { lists_floors(result, self, @higher_recalls.size + 1) }

  var recalls = copy @recalls_by_cutoff
  for row in @higher_recalls { recalls.extend(row) }

  recalls
}

// How many recalls the pair of the floor at this level and the cutoff at this position would have
// caused. It's not a method, since callers would get that along with Period.
pub fn recalls_of(period: Period, level: Int, position: Int) -> Int {
  proved require 0 <= level <= period.higher_recalls.size
  proved require 0 <= position < period.recalls_by_cutoff.size
  proved require level == 0 or position < period.higher_recalls[level - 1].size
  claim never panics

  if level == 0 {
    period.recalls_by_cutoff[position]
  } else {
    period.higher_recalls[level - 1][position]
  }
}

// When a period began, and for each floor, the longest that an unpinned item which it covered had
// been idle by then. The period tries that floor with the cutoffs up to that age, so long as it
// ends later.
pub data Beginning { at: Moment, idle_age: Duration, higher_idle_ages: List<Duration> = [] }

pub fn Beginning.idle_age_at(self, level: Int) -> Duration {
  proved require 0 <= level <= @higher_idle_ages.size

  if level == 0 { @idle_age } else { @higher_idle_ages[level - 1] }
}

// What's kept for each floor is in two fields, one for the lowest and a `higher_` list for the
// rest. That way, what was saved before there were floors reads back as it is, with no `upgrade`.
pub type Tuner {
  pub readonly policy: Policy,
  // With no cutoff nothing moves, so none counts as longer than any other.
  pub readonly cutoff: Duration? = none,
  // The level of the floor in force, or 0 if there's no cutoff.
  pub readonly level: Count = 0,
  // The periods in the window, oldest first.
  pub readonly recent: List<Period> = [],
  pub readonly periods_closed: Count = 0,
  // Read these by `tried_up_to`. The first is none until a period has been closed with a time.
  tried_age: Duration? = none,
  higher_tried_ages: List<Duration> = [],
  // The rest are for the period that's open.
  pub readonly beginning: Beginning? = none,
  pub readonly recalls: Count = 0,
  pub readonly ages_at_use: Histogram,
  pub readonly higher_ages_at_use: List<Histogram> = [],
}
  claim @ages_at_use.cutoffs == @policy.cutoffs
  claim @higher_ages_at_use.size == @policy.floors.size - 1
  claim @higher_tried_ages.size == @policy.floors.size - 1
  claim if @beginning is some(began) { began.higher_idle_ages.size == @policy.floors.size - 1 }
  claim every band in @higher_ages_at_use { band.cutoffs == @policy.cutoffs }
  claim every period in @recent { period.recalls_by_cutoff.size == @policy.cutoffs.size }
  claim every period in @recent {
    period.higher_recalls.size == @policy.floors.size - 1
      and every row in period.higher_recalls { row.size == @policy.cutoffs.size }
  }
  claim @recent.size == min(@periods_closed, @policy.window)
  // The pair in force is one of the policy's, and there's none during the warm-up. Saved data is
  // tested against these claims, so damage can't bring in any other pair.
  claim if @cutoff is some(cutoff) {
    @policy.cutoffs.has(cutoff) and @periods_closed >= @policy.warm_up
  }
  claim @level < @policy.floors.size and (@level == 0 or @cutoff is not none)
  // The pair in force has always been tried.
  claim if @cutoff is some(cutoff) and @level == 0 and @tried_age is some(age) { cutoff <= age }
  claim if @cutoff is some(cutoff) and @level > 0 { cutoff <= @higher_tried_ages[@level - 1] }
  // A close sets both of these, so saved data that has just one is damaged.
  claim (@tried_age is none) == (@beginning is none)
  // No count is negative, and a longer cutoff never has more recalls than a shorter one.
  claim every period in @recent {
    period.recalls >= 0 and every i, recalls in period.recalls_by_cutoff {
      recalls >= 0 and (i == 0 or recalls <= period.recalls_by_cutoff[i - 1])
    }
  }
  // The same goes for each higher floor, which never has more recalls than the one below it.
  claim every period in @recent {
    every n, row in period.higher_recalls {
      every i, recalls in row {
        below = if n == 0 { period.recalls_by_cutoff[i] } else { period.higher_recalls[n - 1][i] }
        0 <= recalls <= below and (i == 0 or recalls <= row[i - 1])
      }
    }
  }

pub Tuner is Bytes

pub fn Tuner.new(policy: Policy) -> Tuner {
  claim result.has_counted_nothing()

  empty = Histogram.new(policy.cutoffs)
  Tuner {
    policy,
    higher_tried_ages: List.filled(policy.floors.size - 1, 0s),
    ages_at_use: empty,
    higher_ages_at_use: List.filled(policy.floors.size - 1, empty),
  }
}

pub fn Tuner.floor(self) -> Int? {
  if @cutoff is none { none } else { @policy.floors[@level] }
}

// The cutoffs up to this age have been tried with the floor at this level, and no others. Earlier
// versions didn't save it, so the cutoff that they saved stands in for it. An `upgrade` couldn't do
// that, since it isn't run on a tenant inside a caller's own record unless that record says
// `is_saved`.
pub fn Tuner.tried_up_to(self, level: Int) -> Duration {
  proved require 0 <= level < @policy.floors.size

  if level == 0 { @tried_age else @cutoff else 0s } else { @higher_tried_ages[level - 1] }
}

// Counts a use that would have been a recall under any cutoff of up to this age, with any floor of
// up to this level.
pub fn Tuner.count_use(edit self, age: Duration, top: Int) {
  proved require 0 <= top < @policy.floors.size
  claim every level in 0..@policy.floors.size {
    every i, cutoff in @policy.cutoffs {
      @counted(level, i) == (old self).counted(level, i) + Int(age >= cutoff and level <= top)
    }
  }

  // Every band has the same buckets. Searching a fixed one lets the processor do this while it's
  // still finding `top`.
  bucket = @ages_at_use.bucket_of(age)
  if top == 0 {
    @ages_at_use.add_to(bucket, 1)
  } else {
    @higher_ages_at_use[top - 1].add_to(bucket, 1)
  }

  proof histogram.reaching_after_change((old self).bands(), @bands(), top)
}

pub fn Tuner.count_recall(edit self) { @recalls = count.add(@recalls, 1) }

// Whether the open period's reported recalls are more than the limit as it stands.
pub fn Tuner.is_over_limit(self) -> Bool { @recalls > @policy.recall_limit }

pub fn Tuner.set_recall_limit(edit self, limit: Count) { @policy.recall_limit = limit }

// The period that a close at this time has already ended, if that's the latest close.
pub fn Tuner.repeated_period(self, at: Moment) -> read Period? {
  if @beginning?.at == at { @recent.last() } else { none }
}

// `savings` has a row for each floor, with a number for each cutoff.
pub fn Tuner.close_period(edit self, next: Beginning, savings: [List<Int>]) -> Period {
  proved require next.higher_idle_ages.size == @policy.floors.size - 1
  proved require @has_every_pair(savings)
  claim @policy == old @policy and @periods_closed == old @periods_closed + 1

  // The period holds what was counted, and joins the window. The next one starts from nothing.
  claim result.recalls == old @recalls and @has_counted_nothing()
  claim result.broke_limit == (result.recalls > @policy.recall_limit)
  claim @fits(result)
  claim every level in 0..@policy.floors.size {
    every i in 0..@policy.cutoffs.size {
      recalls_of(result, level, i) == (old self).counted(level, i)
    }
  }

  claim @recent == (old @recent + [result])[max(0, old @recent.size + 1 - @policy.window)..]

  claim @beginning == next
  claim every level in 0..@policy.floors.size {
    @tried_up_to(level)
      == if old @beginning is some(began) and began.at < next.at {
        max((old self).tried_up_to(level), began.idle_age_at(level))
      } else {
        (old self).tried_up_to(level)
      }
  }

  // The new pair is one that's allowed, and no other that's allowed is better.
  claim if @pair() is some(chosen) { @allows(chosen.level, chosen.position, result, old self) }
  claim every level in 0..@policy.floors.size {
    every i in 0..@policy.cutoffs.size {
      if @allows(level, i, result, old self) {
        @pair() is some(chosen) and chosen.is_no_worse(level, i, savings)
      }
    }
  }

  totals = histogram.totals_by_floor([@ages_at_use] + @higher_ages_at_use, @policy.cutoffs)
  period = Period {
    recalls: @recalls,
    broke_limit: @is_over_limit(),
    recalls_by_cutoff: totals[0],
    higher_recalls: totals[1..],
  }

  tried = List.filled_by(@policy.floors.size, level => @tried_after_close(level, next.at))
  @tried_age = tried[0]
  @higher_tried_ages = tried[1..]

  @beginning = next
  @recalls = 0
  @ages_at_use = Histogram.new(@policy.cutoffs)
  @higher_ages_at_use = List.filled(@higher_ages_at_use.size, @ages_at_use)
  @periods_closed = count.add(@periods_closed, 1)
  @recent.push(period)
  if @recent.size > @policy.window { _ = @recent.remove(0) }

  best = @best_pair(period, savings)
  @cutoff = best.map(pair => @policy.cutoffs[pair.position])
  @level = best?.level else 0
  prove @pair() == best
  period
}

fn Tuner.tried_after_close(self, level: Int, end: Moment) -> Duration {
  proved require 0 <= level < @policy.floors.size

  if @beginning is some(began) and began.at < end {
    max(@tried_up_to(level), began.idle_age_at(level))
  } else {
    @tried_up_to(level)
  }
}

// A floor and a cutoff, by where they are in the policy.
pub data Pair { level: Int, position: Int }

fn Tuner.best_pair(self, latest: Period, savings: [List<Int>]) -> Pair? {
  proved require @recent.last() == latest and @has_every_pair(savings)
  proved require latest.broke_limit == (latest.recalls > @policy.recall_limit)
  claim if result is some(chosen) { @offers(chosen, latest) }
  claim every i in 0..@policy.cutoffs.size {
    every level in 0..@policy.floors.size { @cannot_beat(result, level, i, latest, savings) }
  }

  if @periods_closed < @policy.warm_up { return none }
  shortest = @shortest_cautious(latest)

  // The first of a tie stays, so the order of these loops is the rule for ties.
  var best: Pair? = none
  for position in 0..@policy.cutoffs.size {
    for level, row in savings {
      invariant if best is some(chosen) {
        @offers(chosen, latest)
          and (chosen.position < position or (chosen.position == position and chosen.level < level))
      }

      invariant every i in 0..position {
        every other in 0..@policy.floors.size { @cannot_beat(best, other, i, latest, savings) }
      }

      if best is some(earlier) and savings[earlier.level][earlier.position] >= row[position] {
        continue
      }

      if position >= shortest[level] and @is_eligible(level, position, latest) {
        best = Pair { level, position }
      }
    }
  }

  best
}

// Whether the pair has been tried, and is no bolder than the latest period leaves room for.
fn Tuner.is_eligible(self, level: Int, position: Int, latest: Period) -> Bool {
  proved require @has_pair(level, position)

  cutoff = @policy.cutoffs[position]

  // Recalls can break the limit while the histogram looks fine, as when they're of items that moved
  // under an earlier, shorter cutoff. If there's no cutoff now, any cutoff would be shorter.
  is_no_bolder = @cutoff is some(held) and cutoff >= held and level >= @level
  cutoff <= @tried_up_to(level) and (is_no_bolder or not latest.broke_limit)
}

// For each floor, the position of its shortest cautious cutoff, or the number of cutoffs if it has
// none. Asking about a pair reads the whole window, so this asks about few of them. It relies on a
// cautious pair staying so with a longer cutoff or a higher floor.
fn Tuner.shortest_cautious(self, latest: Period) -> List<Int> {
  proved require @recent.last() == latest
  claim result.size == @policy.floors.size
  claim every level, first in result {
    every i in 0..@policy.cutoffs.size { @keeps_limit(level, i, latest) == (i >= first) }
  }

  var shortest = List<Int>()
  var first = if @is_cautious(0, 0, latest) { 0 } else { @policy.cutoffs.size }
  for level in 0..@policy.floors.size {
    invariant first == @policy.cutoffs.size or @keeps_limit(max(level - 1, 0), first, latest)

    proof if first < @policy.cutoffs.size {
      stays_cautious(self, latest, max(level - 1, 0), first, level, first)
    }

    first = @first_cautious_below(first, level, latest)
    prove every i in 0..@policy.cutoffs.size { @keeps_limit(level, i, latest) == (i >= first) } by {
      if i >= first {
        stays_cautious(self, latest, level, first, level, i)
      } else {
        stays_cautious(self, latest, level, i, level, first - 1)
      }
    }

    shortest.push(first)
  }

  shortest
}

// Returns the first position before `end` whose cutoff is cautious with this floor, or else `end`.
fn Tuner.first_cautious_below(self, end: Int, level: Int, latest: Period) -> Int {
  proved require 0 <= end <= @policy.cutoffs.size and @has_pair(level, 0) and @fits(latest)
  claim 0 <= result <= end
  claim result == end or @keeps_limit(level, result, latest)
  claim result == 0 or not @keeps_limit(level, result - 1, latest)

  // A floor often has the same answer as the one below it, and then there's no need to search.
  if end == 0 or not @is_cautious(level, end - 1, latest) { return end }
  (end - 1).partition_point(position => not @is_cautious(level, position, latest))
}

// The latest period is never let off as an outlier, since it may be the start of a new pattern.
fn Tuner.is_cautious(self, level: Int, position: Int, latest: Period) -> Bool {
  proved require @has_pair(level, position) and @fits(latest)
  claim result == @keeps_limit(level, position, latest)

  limit = @policy.recall_limit
  if recalls_of(latest, level, position) > limit { return false }
  kept = @recent.count(period => recalls_of(period, level, position) <= limit)
  kept * 100 >= @recent.size * @policy.percentile
}

proof fn stays_cautious(
  tuner: Tuner,
  latest: Period,
  lower: Int,
  shorter: Int,
  level: Int,
  position: Int,
) {
  require tuner.recent.last() == latest and tuner.has_pair(level, position)
  require 0 <= lower <= level and 0 <= shorter <= position
  claim if tuner.keeps_limit(lower, shorter, latest) { tuner.keeps_limit(level, position, latest) }

  prove every period in tuner.recent {
    recalls_of(period, level, position) <= recalls_of(period, lower, shorter)
  } by {
    recalls_fall(tuner, period, lower, shorter, level, position)
  }
}

proof fn recalls_fall(
  tuner: Tuner,
  period: Period,
  lower: Int,
  shorter: Int,
  level: Int,
  position: Int,
) {
  require tuner.recent.has(period) and tuner.has_pair(level, position)
  require 0 <= lower <= level and 0 <= shorter <= position
  claim recalls_of(period, level, position) <= recalls_of(period, lower, shorter)
  decreases level + position

  if shorter < position {
    recalls_fall(tuner, period, lower, shorter, level, position - 1)
  } else if lower < level {
    recalls_fall(tuner, period, lower, shorter, level - 1, position)
  }
}

// Whether this pair may follow the one that was in force before, once the latest period is in the
// window.
pub spec fn Tuner.allows(self, level: Int, position: Int, latest: Period, before: Tuner) -> Bool {
  require @has_pair(level, position) and @fits(latest)

  is_no_shorter = before.cutoff is some(age) and @policy.cutoffs[position] >= age
  is_no_lower = before.floor() is some(floor) and @policy.floors[level] >= floor

  @periods_closed >= @policy.warm_up
    and @policy.cutoffs[position] <= @tried_up_to(level)
    and @keeps_limit(level, position, latest)
    and (latest.recalls <= @policy.recall_limit or (is_no_shorter and is_no_lower))
}

// Whether this pair would have kept the limit in the latest period, and in enough of the window.
spec fn Tuner.keeps_limit(self, level: Int, position: Int, latest: Period) -> Bool {
  require @has_pair(level, position) and @fits(latest)

  limit = @policy.recall_limit
  breaches = @recent.count(period => recalls_of(period, level, position) > limit)
  recalls_of(latest, level, position) <= limit
    and breaches * 100 <= @recent.size * (100 - @policy.percentile)
}

// How many of the open period's uses count against this pair.
pub spec fn Tuner.counted(self, level: Int, position: Int) -> Int {
  require @has_pair(level, position)

  histogram.reaching(@bands(), level, position)
}

pub spec fn Tuner.bands(self) -> [Histogram] { [@ages_at_use] + @higher_ages_at_use }

// Whether the open period has no recalls yet, either reported or under any pair.
pub spec fn Tuner.has_counted_nothing(self) -> Bool {
  @recalls == 0 and every level in 0..@policy.floors.size {
    every i in 0..@policy.cutoffs.size { @counted(level, i) == 0 }
  }
}

pub spec fn Tuner.has_pair(self, level: Int, position: Int) -> Bool {
  0 <= level < @policy.floors.size and 0 <= position < @policy.cutoffs.size
}

pub spec fn Tuner.has_every_pair(self, rows: [List<Int>]) -> Bool {
  rows.size == @policy.floors.size and every row in rows { row.size == @policy.cutoffs.size }
}

// Whether the period has a count for each pair.
pub spec fn Tuner.fits(self, period: Period) -> Bool {
  period.recalls_by_cutoff.size == @policy.cutoffs.size
    and period.higher_recalls.size == @policy.floors.size - 1
    and every row in period.higher_recalls { row.size == @policy.cutoffs.size }
}

// Whether these are the period's recalls for this many floors, one floor after another.
pub spec fn lists_floors(listed: [Int], period: Period, floor_count: Int) -> Bool {
  width = period.recalls_by_cutoff.size
  width > 0
    and period.higher_recalls.all(row => row.size == width)
    and floor_count <= period.higher_recalls.size + 1
    and listed.size == floor_count * width
    and every i, recalls in listed { recalls == recalls_of(period, i / width, i % width) }
}

// The pair in force.
pub spec fn Tuner.pair(self) -> Pair? {
  claim if result is some(pair) {
    @has_pair(pair.level, pair.position)
      and pair.level == @level
      and @cutoff == @policy.cutoffs[pair.position]
  } else {
    @cutoff is none
  }

  Pair { level: @level, position: try @policy.cutoffs.find(try @cutoff) }
}

spec fn Tuner.offers(self, pair: Pair, latest: Period) -> Bool {
  require @fits(latest)

  @has_pair(pair.level, pair.position) and @allows(pair.level, pair.position, latest, self)
}

// Whether the pair at this level and position can't be chosen, or is no better than the best one.
spec fn Tuner.cannot_beat(
  self,
  best: Pair?,
  level: Int,
  position: Int,
  latest: Period,
  savings: [List<Int>],
) -> Bool {
  require @has_pair(level, position) and @fits(latest) and @has_every_pair(savings)

  not @allows(level, position, latest, self)
    or (best is some(chosen)
      and @has_pair(chosen.level, chosen.position)
      and chosen.is_no_worse(level, position, savings))
}

// Whether this saves more than another pair, or as much and doesn't lose the tie.
pub spec fn Pair.is_no_worse(self, level: Int, position: Int, savings: [List<Int>]) -> Bool {
  require 0 <= @level < savings.size and 0 <= @position < savings[@level].size
  require 0 <= level < savings.size and 0 <= position < savings[level].size

  ours = savings[@level][@position]
  theirs = savings[level][position]
  ours > theirs
    or (ours == theirs and (@position < position or (@position == position and @level <= level)))
}
