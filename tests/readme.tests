// Checks the example, the defaults and the ranges that README.md gives, as a user would meet them.

import coldcutoff { FreeingPlan, Policy, Tenant }
import sim
import tasks

const policy = Policy { cutoffs: [1h, 6h, 24h], recall_limit: 0 }
const start = Moment.epoch()

// Holds an item that's old enough to try every cutoff, from the second period on.
fn tenant_with_archive(settings: Policy) -> Tenant<Text> {
  var tenant = Tenant<Text>.new(settings)
  tenant.add("archive", 1, start - 10_000h)
  tenant
}

test "the example moves the backup, and keeps the notes" {
  var tenant = Tenant<Text>.new(Policy { ..policy, warm_up: 1 })
  tenant.add("backup.tar", 9000, start)
  tenant.add("notes.txt", 40, start)
  tenant.record_access("notes.txt", start + 4h)
  tenant.close_period(start + 7h)
  tenant.close_period(start + 8h)

  plan = tenant.plan(start + 8h)
  expect plan.cutoff == 6h and plan.moves == ["backup.tar"]
  expect plan.alternatives.map(other => other.saved_bytes) == [9040, 9000, 0]
  tenant.record_move("backup.tar")
  expect (tenant.fast_bytes, tenant.slow_bytes) == (40, 9000)
}

test "the example of freeing space takes the log first, and leaves the draft" {
  var tenant = Tenant<Text>.new(Policy { cutoffs: [1h, 6h], recall_limit: 0, warm_up: 1 })
  tenant.add("video.mp4", 500, start - 8h)
  tenant.add("old.log", 300, start - 10h)
  tenant.close_period(start)
  tenant.close_period(start + 1h)
  tenant.add("draft.txt", 900, start + 1h)

  expect tenant.plan_to_free(100, start + 1h)
    == FreeingPlan { moves: ["old.log"], freed_bytes: 300, shortfall: 0 }
  expect tenant.plan_to_free(1000, start + 1h)
    == FreeingPlan { moves: ["old.log", "video.mp4"], freed_bytes: 800, shortfall: 200 }
}

test "the defaults are a window of 30, a percentile of 100 and a warm-up of 7" {
  expect (policy.window, policy.percentile, policy.warm_up) == (30, 100, 7)
}

test "by default, the first cutoff comes with the seventh period" {
  var tenant = tenant_with_archive(policy)
  for n in 1..=7 {
    expect tenant.cutoff() is none
    tenant.close_period(start + n * 1h)
  }

  expect tenant.cutoff() == 1h
}

test "by default, a single busy period holds the cutoff for 30 periods" {
  var tenant = tenant_with_archive(policy)
  for n in 1..=30 { tenant.close_period(start + n * 1m) }
  tenant.add("report", 1, start)
  tenant.record_access("report", start + 6h)
  for n in 1..=30 {
    tenant.close_period(start + 6h + n * 1h)
    expect tenant.cutoff() == 24h
  }

  tenant.close_period(start + 37h)
  expect tenant.cutoff() == 1h
}

type Setting = recall_limit | window | percentile | warm_up | new_limit | size | new_size | amount

// Passes one number to the package, and lets a panic come back as a failure.
fn pass(setting: Setting, value: Int) {
  tasks.isolated(() => {
    var tenant = Tenant<Text>.new(policy)
    tenant.add("a", 1, start)
    match setting {
      :recall_limit => _ = Policy { ..policy, recall_limit: value }
      :window => _ = Policy { ..policy, window: value }
      :percentile => _ = Policy { ..policy, percentile: value }
      :warm_up => _ = Policy { ..policy, warm_up: value }
      :new_limit => tenant.set_recall_limit(value)
      :size => tenant.add("b", value, start)
      :new_size => tenant.resize("a", value)
      :amount => _ = tenant.plan_to_free(value, start)
    }
  })
}

test "a number can reach the end of its range, and panics beyond it" {
  sim.allow_panics(1)
  (setting, valid, invalid) = each(
    (Setting.recall_limit, 0, -1),
    (Setting.window, 1, 0),
    (Setting.percentile, 1, 0),
    (Setting.percentile, 100, 101),
    (Setting.warm_up, 1, 0),
    (Setting.new_limit, 0, -1),
    (Setting.size, 0, -1),
    (Setting.new_size, 0, -1),
    (Setting.amount, 0, -1),
  )

  expect pass(setting, valid) succeeds
  expect pass(setting, invalid) fails tasks.StopReport { reason: :panic, .. }
}

test "a limit, a window and a warm-up can be as large as an Int" {
  most = Int.max_value()
  largest = Policy { ..policy, recall_limit: most, window: most, warm_up: most }
  var tenant = tenant_with_archive(Policy { ..largest, recall_limit: 0 })
  tenant.set_recall_limit(most)
  tenant.close_period(start)
  tenant.close_period(start + 1h)
  expect tenant.policy() == largest and tenant.cutoff() is none
}

test "there can be a cutoff for every minute of a year" {
  cutoffs = List.filled_by(365 * 24 * 60, i => (i + 1) * 1m)
  var tenant = tenant_with_archive(Policy { ..policy, cutoffs, warm_up: 1 })
  tenant.close_period(start)
  tenant.add("report", 1, start)
  tenant.record_access("report", start + 8000h)
  tenant.close_period(start + 8000h)
  expect tenant.plan(start + 8000h).cutoff == 8000h + 1m
}

// Of 100 files, five are read each noon, in turn. So each is idle for 20 days at a time. One more
// is never read, and so tries the longer cutoff.
fn days_over_the_limit(warm_up: Int, knows_last_use: Bool) -> Int {
  day = 24h
  var tenant = Tenant<Int>.new(Policy { cutoffs: [7 * day, 30 * day], recall_limit: 1, warm_up })
  for file in 0..100 {
    first_read = start + (file / 5) * day + 12h
    tenant.add(file, 1, if knows_last_use { first_read - 20 * day } else { start })
  }

  tenant.add(100, 1, start)

  var breaches = 0
  for today in 0..60 {
    noon = start + today * day + 12h
    for turn in 0..5 {
      file = (today * 5 + turn) % 100
      if tenant.get(file)?.tier == :slow { tenant.record_recall(file, noon) }
      tenant.record_access(file, noon)
    }

    breaches += Int(tenant.close_period(noon + 12h).broke_limit)
    for file in tenant.plan(noon + 12h).moves { tenant.record_move(file) }
  }

  expect tenant.cutoff() == 30 * day
  breaches
}

test "a steady load keeps the limit, even if the warm-up is short and the files' ages are unknown" {
  expect days_over_the_limit(warm_up: 7, knows_last_use: false) == 0
  expect days_over_the_limit(warm_up: 31, knows_last_use: false) == 0
  expect days_over_the_limit(warm_up: 7, knows_last_use: true) == 0
}

test "an item's uses that arrive out of order can get too short a cutoff chosen" {
  (hours, cutoff) = each(([3, 6, 9, 12], 6h), ([12, 9, 6, 3], 1h))
  var tenant = tenant_with_archive(Policy { ..policy, recall_limit: 1, warm_up: 1 })
  tenant.close_period(start)
  tenant.add("log", 1, start)
  for hour in hours { tenant.record_access("log", start + hour * 1h) }
  tenant.close_period(start + 12h)
  expect tenant.cutoff() == cutoff
}

test "a use that's dated far ahead hides its item's uses until then" {
  var tenant = Tenant<Text>.new(policy)
  tenant.add("log", 1, start)
  tenant.record_access("log", start + 1000h)
  tenant.close_period(start + 1h)
  tenant.record_access("log", start + 500h)
  expect tenant.close_period(start + 500h).recalls_by_cutoff == [0, 0, 0]
  tenant.record_access("log", start + 1006h)
  expect tenant.close_period(start + 1006h).recalls_by_cutoff == [1, 1, 0]
}

test "closes that are dated far ahead mark pairs as tried for good" {
  var tenant = Tenant<Text>.new(Policy { ..policy, floors: [0, 100] })
  tenant.add("video", 100, start)
  for hours in [1000, 1001, 1, 2] { tenant.close_period(start + hours * 1h) }
  expect tenant.plan(start + 2h).alternatives.count(other => other.is_tried) == 6
}

test "one old item tries a cutoff for many new ones, even if they're loaded after it's in force" {
  var tenant = tenant_with_archive(Policy { ..policy, warm_up: 1 })
  is_loaded_first = each(true, false)
  if is_loaded_first { load(edit tenant) }
  tenant.close_period(start + 1m)
  tenant.close_period(start + 2m)
  if not is_loaded_first { load(edit tenant) }
  expect tenant.plan(start + 1h).moves.size == 2001
}

fn load(edit tenant: Tenant<Text>) {
  for n in 0..2000 { tenant.add("file {n}", 1, start) }
}
