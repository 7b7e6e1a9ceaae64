// Checks a policy's defaults, and the range of each number that a caller gives.

import coldcutoff { Policy, Tenant }
import sim
import tasks
import ./tenants { tenant_with_archive }

const policy = Policy { cutoffs: [1h, 6h, 24h], recall_limit: 0 }
const start = Moment.epoch()

test "the defaults are a window of 30, a percentile of 100 and a warm-up of 7" {
  expect (policy.window, policy.percentile, policy.warm_up) == (30, 100, 7)
}

test "by default, the first cutoff comes with the seventh period" {
  var tenant = tenant_with_archive(policy)
  for n in 1..=7 {
    expect tenant.cutoff() is none
    tenant.close_period(start + n * 1h)
  }

  expect tenant.cutoff() == 1h
}

test "by default, a single busy period holds the cutoff for 30 periods" {
  var tenant = tenant_with_archive(policy)
  for n in 1..=30 { tenant.close_period(start + n * 1m) }
  tenant.add("report", 1, start)
  tenant.record_access("report", start + 6h)
  for n in 1..=30 {
    tenant.close_period(start + 6h + n * 1h)
    expect tenant.cutoff() == 24h
  }

  tenant.close_period(start + 37h)
  expect tenant.cutoff() == 1h
}

type Setting = recall_limit | window | percentile | warm_up | new_limit | size | new_size | amount

// Passes one number to the package, and lets a panic come back as a failure.
fn pass(setting: Setting, value: Int) {
  tasks.isolated(() => {
    var tenant = Tenant<Text>.new(policy)
    tenant.add("a", 1, start)
    match setting {
      :recall_limit => _ = Policy { ..policy, recall_limit: value }
      :window => _ = Policy { ..policy, window: value }
      :percentile => _ = Policy { ..policy, percentile: value }
      :warm_up => _ = Policy { ..policy, warm_up: value }
      :new_limit => tenant.set_recall_limit(value)
      :size => tenant.add("b", value, start)
      :new_size => tenant.resize("a", value)
      :amount => _ = tenant.plan_to_free(value, start)
    }
  })
}

test "a number can reach the end of its range, and panics beyond it" {
  sim.allow_panics(1)
  (setting, valid, invalid) = each(
    (Setting.recall_limit, 0, -1),
    (Setting.window, 1, 0),
    (Setting.percentile, 1, 0),
    (Setting.percentile, 100, 101),
    (Setting.warm_up, 1, 0),
    (Setting.new_limit, 0, -1),
    (Setting.size, 0, -1),
    (Setting.new_size, 0, -1),
    (Setting.amount, 0, -1),
  )

  expect pass(setting, valid) succeeds
  expect pass(setting, invalid) fails tasks.StopReport { reason: :panic, .. }
}

test "a limit, a window and a warm-up can be as large as an Int" {
  most = Int.max_value()
  largest = Policy { ..policy, recall_limit: most, window: most, warm_up: most }
  var tenant = tenant_with_archive(Policy { ..largest, recall_limit: 0 })
  tenant.set_recall_limit(most)
  tenant.close_period(start)
  tenant.close_period(start + 1h)
  expect tenant.policy() == largest and tenant.cutoff() is none
}

test "there can be a cutoff for every minute of a year" {
  cutoffs = List.filled_by(365 * 24 * 60, i => (i + 1) * 1m)
  var tenant = tenant_with_archive(Policy { ..policy, cutoffs, warm_up: 1 })
  tenant.close_period(start)
  tenant.add("report", 1, start)
  tenant.record_access("report", start + 8000h)
  tenant.close_period(start + 8000h)
  expect tenant.plan(start + 8000h).cutoff == 8000h + 1m
}
