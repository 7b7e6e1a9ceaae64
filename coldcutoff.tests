import bytes
import ./tests/old_saves { first_version, read_tenant }
import ./tests/tenants { restarted }
import ./tests/times { hour }

const policy = Policy { cutoffs: [1h, 2h, 4h], recall_limit: 0, window: 1, warm_up: 1 }

// Has "a" of 100 bytes and "b" of 20, both last used at hour 0.
fn two_items() -> Tenant<Text> {
  var tenant = Tenant<Text>.new(policy)
  tenant.add("a", 100, hour(0))
  tenant.add("b", 20, hour(0))
  tenant
}

// The same, once an older item has had every cutoff tried.
fn two_items_after_trial() -> Tenant<Text> {
  var tenant = two_items()
  tenant.add("older", 1, hour(-9))
  tenant.close_period(hour(-1))
  tenant.close_period(hour(0))
  tenant.remove("older")
  tenant
}

fn bytes_of(tenant: Tenant<Text>) -> (Int, Int, Int) {
  (tenant.fast_bytes, tenant.slow_bytes, tenant.total_bytes())
}

test "bytes follow an item as it's moved, resized, recalled and removed" {
  var tenant = two_items()
  expect bytes_of(tenant) == (120, 0, 120)
  tenant.record_move("a")
  expect bytes_of(tenant) == (20, 100, 120)
  tenant.resize("a", 70)
  tenant.resize("b", 25)
  expect bytes_of(tenant) == (25, 70, 95)
  tenant.record_recall("a", hour(1))
  expect bytes_of(tenant) == (95, 0, 95)
  tenant.record_move("b")
  expect tenant.remove("b")?.bytes == 25
  expect bytes_of(tenant) == (70, 0, 70)
  tenant.remove("a")
  expect bytes_of(tenant) == (0, 0, 0) and tenant.item_count() == 0
}

test "a refused report says why, and changes nothing" {
  var tenant = two_items()
  tenant.record_move("b")
  before = copy tenant
  expect tenant.add("a", 1, hour(1)) fails :duplicate_item
  expect tenant.record_move("b") fails :already_slow
  expect tenant.record_recall("a", hour(9)) fails :already_fast
  expect tenant.resize("c", 1) fails :unknown_item
  expect tenant.record_move("c") fails :unknown_item
  expect tenant.record_access("c", hour(9)) fails :unknown_item
  expect tenant.record_recall("c", hour(9)) fails :unknown_item
  expect tenant.remove("c") is none
  expect tenant == before
}

fn message(refusal: Refusal) -> Text { "{refusal}" }

test message {
  :unknown_item   => "the tenant has no item with that id"
  :duplicate_item => "the tenant already has an item with that id"
  :already_slow   => "the item is already in slow storage"
  :already_fast   => "the item is already in fast storage"
  :too_many_bytes => "the tenant's total would be more than 9223372036854775807 bytes"
}

test "the total can reach the largest Int, but not pass it" {
  var tenant = two_items()
  tenant.add("c", Int.max_value() - 120, hour(0))
  tenant.record_move("c")
  tenant.add("empty", 0, hour(0))
  expect tenant.add("d", 1, hour(0)) fails :too_many_bytes
  expect tenant.resize("b", 21) fails :too_many_bytes
  expect tenant.total_bytes() == Int.max_value()
}

test "a late report doesn't turn back an item's last use" {
  var tenant = two_items()
  tenant.record_access("a", hour(9))
  tenant.record_access("a", hour(4))
  expect tenant.get("a")?.last_used == hour(9)
}

test "a slow item that's read in place stays slow" {
  var tenant = two_items()
  tenant.record_move("a")
  tenant.record_access("a", hour(2))
  expect tenant.get("a") == Item { bytes: 100, tier: :slow, last_used: hour(2) }
}

test "a use counts against each cutoff that its idle age reached, even across periods" {
  var tenant = two_items_after_trial()
  tenant.record_access("a", hour(1))
  tenant.record_access("a", hour(3))
  expect tenant.close_period(hour(3)).recalls_by_cutoff == [2, 1, 0]
  expect tenant.cutoff() == 4h
  tenant.record_access("b", hour(4))
  expect tenant.close_period(hour(4)).recalls_by_cutoff == [1, 1, 1]
  expect tenant.cutoff() is none
}

test "the recent periods are those in the window, oldest first" {
  var tenant = Tenant<Text>.new(Policy { ..policy, window: 2 })
  tenant.add("a", 100, hour(0))
  tenant.record_move("a")
  tenant.record_recall("a", hour(2))
  expect tenant.recent_periods().is_empty()

  busy = Period { recalls: 1, broke_limit: true, recalls_by_cutoff: [1, 1, 0] }
  quiet = Period { recalls: 0, broke_limit: false, recalls_by_cutoff: [0, 0, 0] }
  tenant.close_period(hour(2))
  expect tenant.recent_periods() == [busy]
  tenant.close_period(hour(3))
  expect tenant.recent_periods() == [busy, quiet]
  tenant.close_period(hour(4))
  expect tenant.recent_periods() == [quiet, quiet]
}

test "a recall counts once, whether its access is reported before it, after it or not at all" {
  var tenant = two_items()
  tenant.record_move("a")
  if each(true, false) { tenant.record_access("a", hour(2)) }
  tenant.record_recall("a", hour(2))
  if each(true, false) { tenant.record_access("a", hour(2)) }
  expect tenant.close_period(hour(2))
    == Period { recalls: 1, broke_limit: true, recalls_by_cutoff: [1, 1, 0] }
}

test "the recall of an item that was moved early still holds the cutoff" {
  var tenant = two_items_after_trial()
  tenant.record_access("a", hour(3))
  tenant.close_period(hour(3))
  tenant.record_move("a")
  tenant.record_recall("a", hour(3) + 1m)
  expect tenant.close_period(hour(4)).recalls_by_cutoff == [0, 0, 0]
  expect tenant.cutoff() == 4h
  tenant.close_period(hour(5))
  expect tenant.cutoff() == 1h
}

test "nothing is proposed before there's a cutoff, but the savings are shown" {
  plan = two_items().plan(hour(3))
  expect plan.cutoff is none and plan.moves.is_empty()
  expect plan.alternatives.map(other => other.saved_bytes) == [120, 120, 0]
  expect plan.alternatives.all(
    other => other.latest_recalls is none and other.worst_recalls is none
  )
}

test "an item is proposed from the moment that it reaches the cutoff, until it has moved" {
  var tenant = two_items_after_trial()
  tenant.close_period(hour(1))
  expect tenant.plan(hour(1) - 1us).moves.is_empty()
  expect tenant.plan(hour(1)).moves == ["a", "b"]
  tenant.record_move("a")
  expect tenant.plan(hour(1)).moves == ["b"]
}

test "an item that's used after a plan was made should no longer move" {
  var tenant = two_items_after_trial()
  tenant.close_period(hour(5))
  plan = tenant.plan(hour(5))
  tenant.record_access("a", hour(5))
  expect plan.moves.filter(id => tenant.should_move(id, hour(5))) == ["b"]
}

test "times at the ends of the clock's range are ordinary times" {
  var tenant = Tenant<Text>.new(policy)
  tenant.add("ancient", 1, Moment.from_seconds(-576_460_752_303))
  tenant.add("future", 2, Moment.from_seconds(576_460_752_303))
  tenant.record_access("future", hour(0))
  expect tenant.close_period(hour(0)).recalls_by_cutoff == [0, 0, 0]
  for seconds in [576_460_752_303, -576_460_752_303] {
    tenant.close_period(Moment.from_seconds(seconds))
    expect tenant.plan(hour(0)).moves == ["ancient"]
  }
}

test "each alternative has its own savings and recalls" {
  var tenant = Tenant<Int>.new(Policy { ..policy, window: 2 })
  tenant.add(1, 1000, hour(0))
  tenant.add(2, 200, hour(2))
  tenant.add(3, 30, hour(0))
  tenant.record_access(3, hour(1))
  tenant.record_access(3, hour(3))
  tenant.close_period(hour(3))
  tenant.record_access(3, hour(4))
  tenant.record_move(1)
  tenant.close_period(hour(4))

  alternatives = tenant.plan(hour(5)).alternatives
  expect alternatives.map(other => other.cutoff) == [1h, 2h, 4h]
  expect alternatives.map(other => other.saved_bytes) == [1230, 1200, 1000]
  expect alternatives.map(other => other.bytes_to_move) == [230, 200, 0]
  expect alternatives.filter_map(other => other.latest_recalls) == [1, 0, 0]
  expect alternatives.filter_map(other => other.worst_recalls) == [2, 1, 0]
}

test "a pinned item is neither proposed nor counted as a saving, until it's unpinned" {
  var tenant = two_items_after_trial()
  tenant.close_period(hour(8))
  tenant.pin("a", hour(8))
  expect tenant.plan(hour(9)).moves == ["b"]
  expect tenant.plan(hour(9)).alternatives.map(other => other.saved_bytes) == [20, 20, 20]
  tenant.unpin("a")
  expect tenant.plan(hour(9)).moves == ["a", "b"]
  expect tenant.pin("c", hour(9)) fails :unknown_item
  expect tenant.unpin("c") fails :unknown_item
}

test "a use of a pinned item only counts against cutoffs that it reached before the pin" {
  var tenant = two_items()
  tenant.pin("a", hour(2))
  tenant.pin("a", hour(8))
  tenant.record_access("a", hour(9))
  tenant.record_access("a", hour(20))
  expect tenant.close_period(hour(20)).recalls_by_cutoff == [1, 1, 0]
}

test "an id that's removed and added again keeps nothing of its old item" {
  var tenant = Tenant<Text>.new(Policy { cutoffs: [1h, 6h], recall_limit: 0, warm_up: 1 })
  tenant.add("a", 100, hour(-10))
  for at in [0, 1] { tenant.close_period(hour(at)) }
  tenant.record_move("a")
  tenant.pin("a", hour(1))
  tenant.remove("a")
  tenant.add("a", 40, hour(1))
  expect bytes_of(tenant) == (40, 0, 40)
  expect not tenant.should_move("a", hour(2) - 1us) and tenant.should_move("a", hour(2))
}

// Has a slow item, a pinned one, a cutoff, and a use in the open period.
fn busy_tenant() -> Tenant<Text> {
  var tenant = two_items_after_trial()
  tenant.close_period(hour(1))
  tenant.record_move("a")
  tenant.record_access("b", hour(2))
  tenant.pin("b", hour(3))
  tenant
}

// Has its middle floor in force, and uses under each floor in its history and its open period.
fn tenant_with_floors() -> Tenant<Text> {
  var tenant = Tenant<Text>.new(Policy { ..policy, floors: [0, 20, 100], recall_limit: 2 })
  tenant.add("a", 100, hour(0))
  tenant.add("b", 20, hour(0))
  tenant.add("c", 1, hour(0))
  for n in 1..=3 {
    tenant.close_period(hour(n))
    for id in tenant.items.keys() { tenant.record_access(id, hour(n)) }
  }

  expect tenant.floor() == 20
  tenant
}

test "a tenant that's saved in the middle of a period reads back the same" {
  tenant = each(busy_tenant(), tenant_with_floors())
  expect restarted(tenant) == tenant
}

// The first version gave this a cutoff, and then no field had its default, so none can be lost
// unnoticed.
fn seasoned_tenant() -> Tenant<Text> {
  var tenant = Tenant<Text>.new(Policy { ..policy, recall_limit: 2, window: 3, percentile: 50 })
  tenant.add("a", 100, hour(0))
  tenant.add("b", 20, hour(0))
  for n in 1..=3 {
    tenant.record_move("a")
    tenant.record_recall("a", hour(n))
    if n == 2 { tenant.close_period(hour(n)) }
  }

  tenant.record_move("a")
  tenant.pin("b", hour(3))
  tenant
}

// This reads private fields, so it can't be with the others in tests/upgrading.tests.
test "a tenant that the first version saved still reads back" {
  tenant = read_tenant(first_version)
  same = seasoned_tenant()
  expect tenant == Tenant { ..same, tuner: tenant.tuner }
  expect tenant.policy() == same.policy() and tenant.recent_periods() == same.recent_periods()
  expect tenant.tuner.periods_closed == 1 and tenant.open_period_recalls() == 1
  expect tenant.tuner.ages_at_use == same.tuner.ages_at_use
  expect tenant.cutoff() == 1h and tenant.tuner.tried_up_to(0) == 1h
  expect tenant.tuner.beginning is none
}

test "damaged data is refused, or else gives a tenant that works and adds up" {
  saved = bytes.encode(
    each(busy_tenant(), seasoned_tenant(), read_tenant(first_version), tenant_with_floors())
  )
  for position in 0..saved.size {
    for bit in 0..8 {
      var damaged = copy saved
      damaged[position] ^= u8(1 << bit)
      var tenant = bytes.try_decode<Tenant<Text>>(damaged) else continue

      // Closing a period replaces the cutoff, so the one that was read is checked first.
      expect_sound(tenant)
      tenant.close_period(hour(9))
      expect_sound(tenant)
    }
  }
}

fn expect_sound(tenant: Tenant<Text>) {
  expect tenant.total_bytes() == tenant.items.values().sum(item => item.bytes)
  if tenant.plan(hour(9)).cutoff is some(cutoff) {
    expect tenant.floor() is some(floor)
      and tenant.policy().floors.find(floor) is some(level)
      and tenant.policy().cutoffs.has(cutoff)
      and cutoff <= tenant.tuner.tried_up_to(level)
    expect tenant.tuner.periods_closed >= tenant.policy().warm_up
  }

  for period in tenant.recent_periods() {
    expect period.recalls >= 0 and period.recalls_by_pair().all(recalls => recalls >= 0)
    rows = [period.recalls_by_cutoff] + period.higher_recalls
    expect rows.all(row => row.reversed().is_sorted())
    for i in 0..tenant.policy().cutoffs.size {
      expect rows.map(row => row[i]).reversed().is_sorted()
    }
  }

  for id, item in tenant.items { expect not tenant.plan(item.last_used).moves.has(id) }
}
