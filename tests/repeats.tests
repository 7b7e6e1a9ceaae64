// Checks that a close with the time of the latest one is a repeat, which changes nothing.

import bytes
import coldcutoff { Period, Policy, Tenant }
import ./storage
import ./tenants { close_for_cutoff, moves, restarted, tried }
import ./times { day, hour }

const policy = Policy { cutoffs: [1h, 6h], recall_limit: 0, warm_up: 1 }

test "repeating a close that broke the limit keeps its longer cutoff, even after a restart" {
  var tenant = Tenant<Text>.new(Policy { ..policy, percentile: 50 })
  tenant.add("A", 100, hour(-10))
  tenant.add("B", 100, hour(-2))
  for at in [0, 1] { tenant.close_period(hour(at)) }
  expect tenant.cutoff() == 1h
  tenant.record_move("B")
  tenant.record_recall("B", hour(1) + 30m)

  broken = Period { recalls: 1, broke_limit: true, recalls_by_cutoff: [1, 0] }
  expect tenant.close_period(hour(2)) == broken and tenant.cutoff() == 6h
  if each(false, true) { tenant = restarted(tenant) }
  expect tenant.close_period(hour(2)) == broken
  expect tenant.cutoff() == 6h and tenant.recent_periods().size == 3
  tenant.close_period(hour(2) + 1us)
  expect tenant.cutoff() == 1h and tenant.recent_periods().size == 4
}

test "a repeat leaves the warm-up and the open period alone, but only the latest close repeats" {
  var tenant = Tenant<Text>.new(Policy { ..policy, recall_limit: 1, warm_up: 3 })
  tenant.add("A", 100, hour(-10))
  for at in [0, 0, 1] { tenant.close_period(hour(at)) }
  tenant.record_access("A", hour(1))
  expect tenant.close_period(hour(1)).recalls_by_cutoff == [0, 0]
  expect tenant.cutoff() is none and tenant.recent_periods().size == 2

  expect tenant.close_period(hour(2)).recalls_by_cutoff == [1, 1]
  expect tenant.cutoff() == 1h
  tenant.close_period(hour(1))
  expect tenant.recent_periods().size == 4
}

test "a repeat returns its period as it was, even if the limit has changed since" {
  var tenant = Tenant<Text>.new(policy)
  tenant.add("A", 100, hour(-10))
  tenant.record_move("A")
  tenant.record_recall("A", hour(0))
  period = tenant.close_period(hour(0))
  tenant.set_recall_limit(1)
  expect period.broke_limit and tenant.close_period(hour(0)) == period
}

test "a repeat doesn't judge the window by a limit that has been lowered since" {
  var tenant = Tenant<Text>.new(policy)
  tenant.add("A", 100, hour(-10))
  for at in [0, 1] { tenant.close_period(hour(at)) }
  tenant.record_move("A")
  tenant.record_recall("A", hour(2))
  tenant.set_recall_limit(1)

  kept = Period { recalls: 1, broke_limit: false, recalls_by_cutoff: [1, 1] }
  expect tenant.close_period(hour(3)) == kept and tenant.cutoff() == 1h
  tenant.set_recall_limit(0)
  expect tenant.close_period(hour(3)) == kept and tenant.cutoff() == 1h
  expect moves(tenant, 3) == ["A"]
  expect close_for_cutoff(edit tenant, 4) is none
}

test "a repeat doesn't change what the open period tries" {
  var tenant = Tenant<Text>.new(policy)
  tenant.close_period(hour(0))
  tenant.add("A", 100, hour(-10))
  tenant.close_period(hour(0))
  expect close_for_cutoff(edit tenant, 1) is none
  expect tried(tenant) == [false, false]
  expect close_for_cutoff(edit tenant, 2) == 1h
  expect tried(tenant) == [true, true]
}

test "a weekly read keeps the limit, and gets the same answers, if each close is sent twice" {
  var once =
    Tenant<Int>.new(Policy { cutoffs: [day, 14 * day], recall_limit: 10, window: 8, warm_up: 8 })
  once.add(-1, 100, hour(0) - 100 * day)
  for id in 0..1000 { once.add(id, 100, hour(0)) }

  var twice = copy once
  for today in 0..147 {
    if today % 7 == 0 {
      storage.read_items(edit once, 1000, hour(9) + today * day)
      storage.read_items(edit twice, 1000, hour(9) + today * day)
    }

    end = hour(24) + today * day
    period = once.close_period(end)
    for _ in 0..2 { expect twice.close_period(end) == period }
    expect not period.broke_limit and twice.plan(end) == once.plan(end)
    storage.carry_out_plan(edit once, end)
    storage.carry_out_plan(edit twice, end)
  }

  expect twice.cutoff() == 14 * day and bytes.encode(twice) == bytes.encode(once)
}
