import sim
import tasks

const policy = Policy { cutoffs: [1h, 2h, 4h], recall_limit: 1, window: 4, warm_up: 1 }

const beginning = Beginning { at: Moment.epoch(), idle_age: 0s }

// Has tried every cutoff already, so only its recalls and its policy decide.
fn tried_tuner(settings: Policy) -> Tuner {
  Tuner { ..Tuner.new(settings), tried_age: 4h, beginning }
}

// Here, a shorter cutoff always saves more.
fn Tuner.close(edit self) -> Period { @close_period(Moment.epoch(), [0s], [[30, 20, 10]]) }

// Closes a period in which items were used at these idle ages, and returns the new cutoff.
fn Tuner.run_period(edit self, ages: [Duration], recalls: Int = 0) -> Duration? {
  for age in ages { @count_use(age, 0) }
  for _ in 0..recalls { @count_recall() }
  _ = @close()
  @cutoff
}

test "the cutoff is the shortest that keeps the limit, which a period may reach" {
  var tuner = tried_tuner(policy)
  expect tuner.run_period([30m, 1h, 90m, 5h]) == 2h
  expect tuner.recent == [Period { recalls: 0, broke_limit: false, recalls_by_cutoff: [3, 1, 1] }]
}

test "there's no cutoff if even the longest would break the limit" {
  var tuner = tried_tuner(policy)
  expect tuner.run_period([]) == 1h
  expect tuner.run_period([4h, 9h]) is none
}

test "there's no cutoff during the warm-up, even if that's longer than the window" {
  var tuner = tried_tuner(Policy { ..policy, warm_up: 6 })
  for _ in 0..5 { expect tuner.run_period([]) is none }
  expect tuner.run_period([]) == 1h
}

test "a busy period keeps the cutoff long until it leaves the window" {
  var tuner = tried_tuner(policy)
  expect tuner.run_period([3h, 3h]) == 4h
  for _ in 0..3 { expect tuner.run_period([]) == 4h }
  expect tuner.run_period([]) == 1h
}

test "a percentile lets off an outlier, but not while it's the latest period" {
  (percentile, afterward) = each((75, 1h), (76, 4h))
  var tuner = tried_tuner(Policy { ..policy, percentile })
  for _ in 0..3 { expect tuner.run_period([]) == 1h }
  expect tuner.run_period([3h, 3h]) == 4h
  expect tuner.run_period([]) == afterward
}

test "recalls over the limit hold a cutoff that the histograms would shorten" {
  var tuner = tried_tuner(Policy { ..policy, window: 1 })
  expect tuner.run_period([3h, 3h]) == 4h
  expect tuner.run_period([], recalls: 2) == 4h
  expect tuner.run_period([], recalls: 1) == 1h
}

test "recalls over the limit let the cutoff grow, and don't start moves again" {
  var tuner = tried_tuner(Policy { ..policy, window: 1 })
  expect tuner.run_period([]) == 1h
  expect tuner.run_period([1h, 1h], recalls: 2) == 2h
  expect tuner.run_period([9h, 9h], recalls: 2) is none
  expect tuner.run_period([], recalls: 2) is none
}

test "a new limit is applied to the whole window when the period closes" {
  var tuner = tried_tuner(policy)
  expect tuner.run_period([3h, 3h]) == 4h
  tuner.set_recall_limit(2)
  expect tuner.cutoff == 4h
  expect tuner.run_period([]) == 1h
}

type Counted = uses_at_one_age | uses_at_two_ages | recalls | periods

// Starts one count at this number, as saved data could, adds one to it and returns the new count.
fn count_on_from(start: Count, counted: Counted) -> Int {
  tasks.isolated(() => {
    var tuner = tried_tuner(Policy { ..policy, window: 1 })
    _ = tuner.close()
    match counted {
      :uses_at_one_age | :uses_at_two_ages => {
        tuner.ages_at_use.add(1h, start)
        tuner.count_use(if counted is :uses_at_one_age { 1h } else { 2h }, 0)
        tuner.close().recalls_by_cutoff[0]
      }
      :recalls => {
        tuner.recalls = start
        tuner.count_recall()
        tuner.close().recalls
      }
      :periods => {
        tuner.periods_closed = start
        _ = tuner.close()
        tuner.periods_closed
      }
    }
  })
}

test "a count can reach the largest Int, and panics beyond it" {
  sim.allow_panics(1)
  counted = each(Counted.all)
  expect count_on_from(Int.max_value() - 1, counted) == Int.max_value()
  expect count_on_from(Int.max_value(), counted) fails tasks.StopReport { reason: :panic, .. }
}
