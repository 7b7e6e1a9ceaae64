// Checks the size floors. Lists are in a plan's order: (1h, 0), (6h, 0), (1h, 100), (6h, 100).

import coldcutoff { Floors, Policy, Tenant }

const policy = Policy { cutoffs: [1h, 6h], floors: [0, 100], recall_limit: 0, warm_up: 1 }

fn hour(n: Int) -> Moment { Moment.epoch() + n * 1h }

fn three_items(settings: Policy = policy) -> Tenant<Text> {
  var tenant = Tenant<Text>.new(settings)
  tenant.add("A", 1000, hour(-2))
  tenant.add("B", 50, hour(-10))
  tenant.add("C", 10, hour(-2))
  tenant
}

// Begins a period at 0, in which C is accessed.
fn access_c(edit tenant: Tenant<Text>) {
  tenant.close_period(hour(0))
  expect tenant.cutoff() is none
  tenant.record_access("C", hour(0) + 30m)
}

fn tried(tenant: Tenant<Text>) -> List<Bool> {
  tenant.plan(hour(1)).alternatives.map(other => other.is_tried)
}

fn savings(tenant: Tenant<Text>, at: Int) -> List<Int> {
  tenant.plan(hour(at)).alternatives.map(other => other.saved_bytes)
}

test "floors have to be rising and not negative, and there has to be one" {
  expect Floors.of([0]) is not none and Floors.of([1, Int.max_value()]) is not none
  expect Floors.of([]) is none
  expect Floors.of([-1, 5]) is none
  expect Floors.of([5, 5]) is none
  expect Floors.of([100, 0]) is none
}

test "the only floor is 0 by default" {
  expect Policy { cutoffs: [1h], recall_limit: 0 }.floors == [0]
}

test "a use counts against the floors that covered its item, in each recent period too" {
  var tenant = three_items()
  access_c(edit tenant)
  tenant.record_access("A", hour(1))
  tenant.record_access("B", hour(1))
  tenant.record_move("B")
  expect tenant.close_period(hour(1)).recalls_by_cutoff == [3, 1]
  expect tenant.recent_periods().map(period => period.recalls_by_pair())
    == [[0, 0, 0, 0], [3, 1, 1, 0]]
}

test "a small item's recall counts against every floor, but its next use doesn't" {
  var tenant = three_items()
  tenant.record_move("B")
  tenant.record_recall("B", hour(0))
  tenant.record_access("B", hour(1))
  expect tenant.close_period(hour(1)).recalls_by_pair() == [2, 1, 1, 1]
}

test "a use of an item that no floor covers counts against nothing, but is still its last use" {
  var tenant = three_items(Policy { ..policy, floors: [11, 100] })
  access_c(edit tenant)
  expect tenant.close_period(hour(1)).recalls_by_pair() == [0, 0, 0, 0]
  expect tenant.get("C")?.last_used == hour(0) + 30m
}

test "a plan shows each pair, going only by the items that its floor covers" {
  var tenant = three_items()
  access_c(edit tenant)
  tenant.close_period(hour(1))

  alternatives = tenant.plan(hour(1)).alternatives
  expect alternatives.map(other => (other.cutoff, other.floor))
    == [(1h, 0), (6h, 0), (1h, 100), (6h, 100)]
  expect alternatives.filter_map(other => other.latest_recalls) == [1, 0, 0, 0]
  expect savings(tenant, 1) == [1050, 50, 1000, 0]
  expect tried(tenant) == [true, true, true, false]
}

test "a period tries what was covered when it began, whatever is resized or moved during it" {
  var tenant = three_items()
  tenant.close_period(hour(0))
  tenant.resize("A", 1)
  if each(false, true) { tenant.resize("B", 100) }
  if each(false, true) { tenant.record_move("B") }
  tenant.close_period(hour(1))
  expect tried(tenant) == [true, true, true, false]
}

test "a small item that's already slow counts for every floor" {
  var tenant = three_items()
  tenant.record_move("B")
  access_c(edit tenant)
  tenant.close_period(hour(1))
  expect tried(tenant) == [true, true, true, true]
  expect savings(tenant, 1) == [1050, 50, 1050, 50]
  expect tenant.plan(hour(1)).alternatives.map(other => other.bytes_to_move) == [1000, 0, 1000, 0]
}
