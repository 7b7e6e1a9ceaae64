// Checks that programs and saved tenants from earlier versions carry on as they did.

import coldcutoff { Alternative, Period, Plan, Policy, Tenant }
import ./old_saves { Host, read_host, read_tenant }
import ./tenants { close_for_cutoff, restarted, tried }
import ./times { hour }

test "an earlier version's cutoff and the shorter ones count as tried, and its period tries none" {
  var tenant = each(
    read_tenant(old_saves.untimed_with_cutoff),
    copy read_host(old_saves.untimed_in_host).tenants[0],
  )
  if each(false, true) { tenant = restarted(tenant) }
  expect tenant.get("a")?.last_used == hour(0) and tenant.get("b")?.last_used == hour(4)
  expect tenant.recent_periods().map(period => period.recalls_by_cutoff) == [[1, 0, 0]]
  expect tenant.cutoff() == 6h and tried(tenant) == [true, true, false]
  expect tenant.floor() == 0 and tenant.policy().floors == [0]

  expect close_for_cutoff(edit tenant, 30) == 6h
  expect tried(tenant) == [true, true, false]
  expect close_for_cutoff(edit tenant, 31) == 6h
  expect tried(tenant) == [true, true, true]
}

test "an earlier version's cutoff stays tried after it's given up" {
  var tenant = read_tenant(old_saves.untimed_with_cutoff)
  tenant.record_access("a", hour(30))
  tenant.record_access("b", hour(30))
  expect close_for_cutoff(edit tenant, 30) is none
  expect close_for_cutoff(edit tenant, 31) is none
  expect tried(tenant) == [true, true, false]
}

test "an earlier version's tenant with no cutoff has tried none" {
  var tenant = read_tenant(old_saves.untimed_without_cutoff)
  expect tenant.cutoff() is none and tried(tenant) == [false, false, false]
  tenant.set_recall_limit(1)
  expect close_for_cutoff(edit tenant, 30) is none
  expect close_for_cutoff(edit tenant, 31) == 1h
}

test "an earlier version's next close is never a repeat, but it can be repeated" {
  var tenant = read_tenant(old_saves.untimed_with_cutoff)
  at = each(0, 4, 30)
  for _ in 0..2 {
    expect tenant.close_period(hour(at)).recalls_by_cutoff == [0, 0, 0]
    expect tenant.recent_periods().size == 2
  }
}

// This is the tenant that `old_saves.floorless_in_period` holds.
fn tenant_in_period() -> Tenant<Text> {
  var tenant = Tenant<Text>.new(Policy { cutoffs: [1h, 6h], recall_limit: 0, warm_up: 1 })
  tenant.add("A", 1000, hour(-2))
  tenant.add("B", 50, hour(-10))
  tenant.add("C", 10, hour(-2))
  tenant.close_period(hour(0))
  tenant.record_access("C", hour(0) + 30m)
  tenant
}

test "a tenant with no floors gives the answers that it did, whichever version began it" {
  var tenant = each(tenant_in_period(), read_tenant(old_saves.floorless_in_period))
  expect tenant == tenant_in_period() and tenant.policy().floors == [0]

  // These records name no floor, since such a program's wouldn't.
  expect tenant.close_period(hour(1))
    == Period { recalls: 0, broke_limit: false, recalls_by_cutoff: [1, 0] }
  alternatives = [(1h, 1050, 1), (6h, 50, 0)].map(((cutoff, size, recalls)) => Alternative {
    cutoff,
    is_tried: true,
    saved_bytes: size,
    bytes_to_move: size,
    latest_recalls: recalls,
    worst_recalls: recalls,
  })

  expect tenant.plan(hour(1)) == Plan<Text> { cutoff: 6h, moves: ["B"], alternatives }
  expect tenant.floor() == 0 and tenant.plan(hour(1)).floor() == 0
}

test "a tenant that was saved inside a caller's own record reads back too" {
  var tenant = tenant_in_period()
  tenant.close_period(hour(1))
  expect read_host(old_saves.floorless_in_host) == Host { tenants: [tenant] }
}

test "the latest close that an earlier version made can be repeated" {
  host = read_host(old_saves.floorless_in_host)
  var tenant = copy host.tenants[0]
  expect tenant.close_period(hour(1)).recalls_by_cutoff == [1, 0] and tenant == host.tenants[0]
}
