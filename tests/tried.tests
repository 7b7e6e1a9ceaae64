// Checks that a cutoff is only chosen once a period has tried it.

import coldcutoff { Policy, Tenant }
import ./tenants { close_for_cutoff, restarted, tried }
import ./times { day, hour }

fn new_tenant(cutoffs: [Duration]) -> Tenant<Text> {
  Tenant<Text>.new(Policy { cutoffs, recall_limit: 0, warm_up: 1 })
}

test "new files don't move under a cutoff that only looks safe because none had reached it" {
  var tenant = Tenant<Int>.new(Policy { cutoffs: [7 * day, 30 * day], recall_limit: 1 })
  for file in 1..=4 { tenant.add(file, 100, hour(0)) }

  for today in 1..=30 {
    now = hour(0) + today * day
    if today is 8 | 16 | 24 {
      for file in 1..=3 { tenant.record_access(file, now - 12h) }
    }

    expect not tenant.close_period(now).broke_limit
    expect tenant.cutoff() is none and tenant.plan(now).moves.is_empty()
  }

  end = hour(0) + 31 * day
  tenant.close_period(end)
  expect tenant.cutoff() == 30 * day and tenant.plan(end).moves == [4]
}

test "the first period tries nothing, and the second tries what an item had reached by then" {
  var tenant = new_tenant([1h, 6h, 24h])
  tenant.add("a", 100, hour(-10))
  expect close_for_cutoff(edit tenant, 1) is none
  expect tried(tenant) == [false, false, false]
  expect close_for_cutoff(edit tenant, 2) == 1h

  plan = tenant.plan(hour(2))
  expect plan.moves == ["a"]
  expect plan.alternatives.map(other => other.is_tried) == [true, true, false]
  expect plan.alternatives.map(other => other.saved_bytes) == [100, 100, 0]
}

test "a period still tries a cutoff after a restart, and it stays tried without its item" {
  var tenant = new_tenant([6h])
  tenant.add("a", 100, hour(0))
  expect close_for_cutoff(edit tenant, 6) is none
  tenant = restarted(tenant)
  expect close_for_cutoff(edit tenant, 7) == 6h
  tenant.remove("a")
  for at in [8, 9] { expect close_for_cutoff(edit tenant, at) == 6h }
}

test "a period that begins just before an item reaches a cutoff doesn't try it" {
  var tenant = new_tenant([6h])
  tenant.add("a", 100, hour(0))
  tenant.close_period(hour(6) - each(1s, 1us))
  expect close_for_cutoff(edit tenant, 7) is none
}

test "a slow item tries a cutoff, but not in a period that began while it was pinned" {
  var tenant = new_tenant([6h])
  tenant.add("a", 100, hour(0))
  tenant.pin("a", hour(8))
  tenant.record_move("a")
  for at in [10, 20] { expect close_for_cutoff(edit tenant, at) is none }
  tenant.unpin("a")
  expect close_for_cutoff(edit tenant, 30) is none
  expect close_for_cutoff(edit tenant, 40) == 6h
}

test "an old item that's added during a period only counts from the next" {
  var tenant = new_tenant([6h])
  for at in [10, 20] { expect close_for_cutoff(edit tenant, at) is none }
  tenant.add("a", 100, hour(0))
  expect close_for_cutoff(edit tenant, 30) is none
  expect close_for_cutoff(edit tenant, 40) == 6h
}

test "a period that ends earlier than it began closes as usual, but tries nothing" {
  var tenant = new_tenant([6h])
  tenant.add("a", 100, hour(0))
  for at in [10, 10, 5, 7] { expect close_for_cutoff(edit tenant, at) is none }
  expect close_for_cutoff(edit tenant, 8) == 6h
  expect tenant.recent_periods().size == 4
}

test "a cutoff that fails gives way to none, until a longer one has been tried" {
  var tenant = new_tenant([1h, 6h])
  tenant.add("a", 100, hour(0))
  tenant.add("b", 100, hour(0))
  expect close_for_cutoff(edit tenant, 1) is none
  expect close_for_cutoff(edit tenant, 2) == 1h
  tenant.record_access("b", hour(2) + 30m)
  for at in [3, 6] { expect close_for_cutoff(edit tenant, at) is none }
  expect close_for_cutoff(edit tenant, 7) == 6h
}
