// Checks what README.md warns of when times are wrong, and when many items are new.

import coldcutoff { Policy, Tenant }
import ./tenants { tenant_with_archive }

const policy = Policy { cutoffs: [1h, 6h, 24h], recall_limit: 0 }
const start = Moment.epoch()

test "an item's uses that arrive out of order can get too short a cutoff chosen" {
  (hours, cutoff) = each(([3, 6, 9, 12], 6h), ([12, 9, 6, 3], 1h))
  var tenant = tenant_with_archive(Policy { ..policy, recall_limit: 1, warm_up: 1 })
  tenant.close_period(start)
  tenant.add("log", 1, start)
  for hour in hours { tenant.record_access("log", start + hour * 1h) }
  tenant.close_period(start + 12h)
  expect tenant.cutoff() == cutoff
}

test "a use that's dated far ahead hides its item's uses until then" {
  var tenant = Tenant<Text>.new(policy)
  tenant.add("log", 1, start)
  tenant.record_access("log", start + 1000h)
  tenant.close_period(start + 1h)
  tenant.record_access("log", start + 500h)
  expect tenant.close_period(start + 500h).recalls_by_cutoff == [0, 0, 0]
  tenant.record_access("log", start + 1006h)
  expect tenant.close_period(start + 1006h).recalls_by_cutoff == [1, 1, 0]
}

test "closes that are dated far ahead mark pairs as tried for good" {
  var tenant = Tenant<Text>.new(Policy { ..policy, floors: [0, 100] })
  tenant.add("video", 100, start)
  for hours in [1000, 1001, 1, 2] { tenant.close_period(start + hours * 1h) }
  expect tenant.plan(start + 2h).alternatives.count(other => other.is_tried) == 6
}

test "one old item tries a cutoff for many new ones, even if they're loaded after it's in force" {
  var tenant = tenant_with_archive(Policy { ..policy, warm_up: 1 })
  is_loaded_first = each(true, false)
  if is_loaded_first { load(edit tenant) }
  tenant.close_period(start + 1m)
  tenant.close_period(start + 2m)
  if not is_loaded_first { load(edit tenant) }
  expect tenant.plan(start + 1h).moves.size == 2001
}

fn load(edit tenant: Tenant<Text>) {
  for n in 0..2000 { tenant.add("file {n}", 1, start) }
}
