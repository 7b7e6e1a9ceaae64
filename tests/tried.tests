// Checks that a cutoff is only chosen once a period has tried it.

import bytes { Bytes }
import codec
import coldcutoff { Policy, Tenant }
import ./tenants { close_for_cutoff, restarted, tried }
import ./times { day, hour }

fn new_tenant(cutoffs: [Duration]) -> Tenant<Text> {
  Tenant<Text>.new(Policy { cutoffs, recall_limit: 0, warm_up: 1 })
}

test "new files don't move under a cutoff that only looks safe because none had reached it" {
  var tenant = Tenant<Int>.new(Policy { cutoffs: [7 * day, 30 * day], recall_limit: 1 })
  for file in 1..=4 { tenant.add(file, 100, hour(0)) }

  for today in 1..=30 {
    now = hour(0) + today * day
    if today is 8 | 16 | 24 {
      for file in 1..=3 { tenant.record_access(file, now - 12h) }
    }

    expect not tenant.close_period(now).broke_limit
    expect tenant.cutoff() is none and tenant.plan(now).moves.is_empty()
  }

  end = hour(0) + 31 * day
  tenant.close_period(end)
  expect tenant.cutoff() == 30 * day and tenant.plan(end).moves == [4]
}

test "the first period tries nothing, and the second tries what an item had reached by then" {
  var tenant = new_tenant([1h, 6h, 24h])
  tenant.add("a", 100, hour(-10))
  expect close_for_cutoff(edit tenant, 1) is none
  expect tried(tenant) == [false, false, false]
  expect close_for_cutoff(edit tenant, 2) == 1h

  plan = tenant.plan(hour(2))
  expect plan.moves == ["a"]
  expect plan.alternatives.map(other => other.is_tried) == [true, true, false]
  expect plan.alternatives.map(other => other.saved_bytes) == [100, 100, 0]
}

test "a period still tries a cutoff after a restart, and it stays tried without its item" {
  var tenant = new_tenant([6h])
  tenant.add("a", 100, hour(0))
  expect close_for_cutoff(edit tenant, 6) is none
  tenant = restarted(tenant)
  expect close_for_cutoff(edit tenant, 7) == 6h
  tenant.remove("a")
  for at in [8, 9] { expect close_for_cutoff(edit tenant, at) == 6h }
}

test "a period that begins just before an item reaches a cutoff doesn't try it" {
  var tenant = new_tenant([6h])
  tenant.add("a", 100, hour(0))
  tenant.close_period(hour(6) - each(1s, 1us))
  expect close_for_cutoff(edit tenant, 7) is none
}

test "a slow item tries a cutoff, but not in a period that began while it was pinned" {
  var tenant = new_tenant([6h])
  tenant.add("a", 100, hour(0))
  tenant.pin("a", hour(8))
  tenant.record_move("a")
  for at in [10, 20] { expect close_for_cutoff(edit tenant, at) is none }
  tenant.unpin("a")
  expect close_for_cutoff(edit tenant, 30) is none
  expect close_for_cutoff(edit tenant, 40) == 6h
}

test "an old item that's added during a period only counts from the next" {
  var tenant = new_tenant([6h])
  for at in [10, 20] { expect close_for_cutoff(edit tenant, at) is none }
  tenant.add("a", 100, hour(0))
  expect close_for_cutoff(edit tenant, 30) is none
  expect close_for_cutoff(edit tenant, 40) == 6h
}

test "a period that ends earlier than it began closes as usual, but tries nothing" {
  var tenant = new_tenant([6h])
  tenant.add("a", 100, hour(0))
  for at in [10, 10, 5, 7] { expect close_for_cutoff(edit tenant, at) is none }
  expect close_for_cutoff(edit tenant, 8) == 6h
  expect tenant.recent_periods().size == 4
}

test "a cutoff that fails gives way to none, until a longer one has been tried" {
  var tenant = new_tenant([1h, 6h])
  tenant.add("a", 100, hour(0))
  tenant.add("b", 100, hour(0))
  expect close_for_cutoff(edit tenant, 1) is none
  expect close_for_cutoff(edit tenant, 2) == 1h
  tenant.record_access("b", hour(2) + 30m)
  for at in [3, 6] { expect close_for_cutoff(edit tenant, at) is none }
  expect close_for_cutoff(edit tenant, 7) == 6h
}

// These three were saved by the last version whose closes had no time, so don't write them afresh.
// With cutoffs of 1, 6 and 24 hours, it added "a" and "b" at 0, had "b" accessed at 4, and closed.
const saved_with_cutoff = [
  "84f609e34c6951d65264416184b5b517b9a9e258e9186400e0c03b00416284b5b517b9a9e258e918641c00904e5a",
  "03e0c03b0000860b04bf348654c484429a7de2a103c48410d20ee200004301000085af16fb7f08a968ba69ea181e",
  "001864eb0300a493d60000000000d87507050000000060d71d140000000182c50268ba4400000000eb0300a493d6",
  "0000000000d87507050000000060d71d14000000001c00d87507050118c8",
]

// The same tenant, inside a Host.
const saved_in_host = [
  "81e79ba104f609e34c6951d65264416184b5b517b9a9e258e9186400e0c03b00416284b5b517b9a9e258e918641c",
  "00904e5a03e0c03b0000860b04bf348654c484429a7de2a103c48410d20ee200004301000085af16fb7f08a968ba",
  "69ea181e001864eb0300a493d60000000000d87507050000000060d71d140000000182c50268ba4400000000eb03",
  "00a493d60000000000d87507050000000060d71d14000000001c00d87507050118c8",
]

// It then had "b" accessed at 28, and closed again.
const saved_without_cutoff = [
  "84f609e34c6951d65264416184b5b517b9a9e258e9186400e0c03b00416284b5b517b9a9e258e918641c00f02578",
  "17e0c03b0000860b04bf348654c484429a7de2a203c48410d20ee200004301000000004301010185af16fb7f08a9",
  "68ba69ea181e001864eb0300a493d60000000000d87507050000000060d71d140000000182c50268ba4400000000",
  "eb0300a493d60000000000d87507050000000060d71d1400000000e00218c8",
]

data Host is Bytes { tenants: List<Tenant<Text>> }

fn read_saved<T: Bytes<bytes.Anywhere> + Owned>(lines: [Str]) -> T {
  saved = codec.from_hex(lines.join("")) else panic("the sample is hex")
  bytes.try_decode<T>(saved) else panic("the sample reads back")
}

test "an earlier version's cutoff and the shorter ones count as tried, and its period tries none" {
  var tenant = each(
    read_saved<Tenant<Text>>(saved_with_cutoff),
    copy read_saved<Host>(saved_in_host).tenants[0],
  )
  if each(false, true) { tenant = restarted(tenant) }
  expect tenant.get("a")?.last_used == hour(0) and tenant.get("b")?.last_used == hour(4)
  expect tenant.recent_periods().map(period => period.recalls_by_cutoff) == [[1, 0, 0]]
  expect tenant.cutoff() == 6h and tried(tenant) == [true, true, false]
  expect tenant.floor() == 0 and tenant.policy().floors == [0]

  expect close_for_cutoff(edit tenant, 30) == 6h
  expect tried(tenant) == [true, true, false]
  expect close_for_cutoff(edit tenant, 31) == 6h
  expect tried(tenant) == [true, true, true]
}

test "an earlier version's cutoff stays tried after it's given up" {
  var tenant = read_saved<Tenant<Text>>(saved_with_cutoff)
  tenant.record_access("a", hour(30))
  tenant.record_access("b", hour(30))
  expect close_for_cutoff(edit tenant, 30) is none
  expect close_for_cutoff(edit tenant, 31) is none
  expect tried(tenant) == [true, true, false]
}

test "an earlier version's tenant with no cutoff has tried none" {
  var tenant = read_saved<Tenant<Text>>(saved_without_cutoff)
  expect tenant.cutoff() is none and tried(tenant) == [false, false, false]
  tenant.set_recall_limit(1)
  expect close_for_cutoff(edit tenant, 30) is none
  expect close_for_cutoff(edit tenant, 31) == 1h
}

test "an earlier version's next close is never a repeat, but it can be repeated" {
  var tenant = read_saved<Tenant<Text>>(saved_with_cutoff)
  at = each(0, 4, 30)
  for _ in 0..2 {
    expect tenant.close_period(hour(at)).recalls_by_cutoff == [0, 0, 0]
    expect tenant.recent_periods().size == 2
  }
}
