// Checks the size floors. Lists are in a plan's order: (1h, 0), (6h, 0), (1h, 100), (6h, 100).

import coldcutoff { Floors, Policy, Tenant }
import ./tenants { close_for_recalls, moves, pair, restarted, savings, tried }
import ./times { hour }

const policy = Policy { cutoffs: [1h, 6h], floors: [0, 100], recall_limit: 0, warm_up: 1 }

fn one_large_two_small(settings: Policy = policy) -> Tenant<Text> {
  var tenant = Tenant<Text>.new(settings)
  tenant.add("A", 1000, hour(-2))
  tenant.add("B", 50, hour(-10))
  tenant.add("C", 10, hour(-2))
  tenant
}

// Begins a period at 0, in which C is accessed.
fn access_c(edit tenant: Tenant<Text>) {
  tenant.close_period(hour(0))
  expect pair(tenant) is none
  tenant.record_access("C", hour(0) + 30m)
}

test "floors have to be rising and not negative, and there has to be one" {
  expect Floors.of([0]) is not none and Floors.of([1, Int.max_value()]) is not none
  expect Floors.of([]) is none
  expect Floors.of([-1, 5]) is none
  expect Floors.of([5, 5]) is none
  expect Floors.of([100, 0]) is none
}

test "the only floor is 0 by default" {
  expect Policy { cutoffs: [1h], recall_limit: 0 }.floors == [0]
}

test "a use counts against the floors that covered its item, in each recent period too" {
  var tenant = one_large_two_small()
  access_c(edit tenant)
  tenant.record_access("A", hour(1))
  tenant.record_access("B", hour(1))
  tenant.record_move("B")
  expect tenant.close_period(hour(1)).recalls_by_cutoff == [3, 1]
  expect tenant.recent_periods().map(period => period.recalls_by_pair())
    == [[0, 0, 0, 0], [3, 1, 1, 0]]
}

test "a small item's recall counts against every floor, but its next use doesn't" {
  var tenant = one_large_two_small()
  tenant.record_move("B")
  tenant.record_recall("B", hour(0))
  tenant.record_access("B", hour(1))
  expect tenant.close_period(hour(1)).recalls_by_pair() == [2, 1, 1, 1]
}

test "a use of an item that no floor covers counts against nothing, but is still its last use" {
  var tenant = one_large_two_small(Policy { ..policy, floors: [11, 100] })
  access_c(edit tenant)
  expect tenant.close_period(hour(1)).recalls_by_pair() == [0, 0, 0, 0]
  expect tenant.get("C")?.last_used == hour(0) + 30m
}

test "a plan shows each pair, going only by the items that its floor covers" {
  var tenant = one_large_two_small()
  access_c(edit tenant)
  tenant.close_period(hour(1))

  alternatives = tenant.plan(hour(1)).alternatives
  expect alternatives.map(other => (other.cutoff, other.floor))
    == [(1h, 0), (6h, 0), (1h, 100), (6h, 100)]
  expect alternatives.filter_map(other => other.latest_recalls) == [1, 0, 0, 0]
  expect savings(tenant, 1) == [1050, 50, 1000, 0]
  expect tried(tenant) == [true, true, true, false]
}

test "a period tries what was covered when it began, whatever is resized or moved during it" {
  var tenant = one_large_two_small()
  tenant.close_period(hour(0))
  tenant.resize("A", 1)
  if each(false, true) { tenant.resize("B", 100) }
  if each(false, true) { tenant.record_move("B") }
  tenant.close_period(hour(1))
  expect tried(tenant) == [true, true, true, false]
}

test "a small item that's already slow counts for every floor" {
  var tenant = one_large_two_small()
  tenant.record_move("B")
  access_c(edit tenant)
  tenant.close_period(hour(1))
  expect tried(tenant) == [true, true, true, true]
  expect savings(tenant, 1) == [1050, 50, 1050, 50]
  expect tenant.plan(hour(1)).alternatives.map(other => other.bytes_to_move) == [1000, 0, 1000, 0]
}

test "a floor lets a large item move sooner, with or without restarts" {
  restarts = each(false, true)
  var tenant = one_large_two_small()
  access_c(edit tenant)
  if restarts { tenant = restarted(tenant) }
  expect close_for_recalls(edit tenant, 1) == [1, 0, 0, 0]
  if restarts { tenant = restarted(tenant) }
  expect pair(tenant) == (1h, 100) and moves(tenant, 1) == ["A"]
  expect savings(tenant, 1) == [1050, 50, 1000, 0] and tried(tenant) == [true, true, true, false]

  tenant.resize("A", 100)
  expect moves(tenant, 1) == ["A"] and tenant.should_move("A", hour(1))
  tenant.resize("A", 99)
  expect moves(tenant, 1).is_empty() and not tenant.should_move("A", hour(1))
}

test "the pair that saves the most is chosen, and a tie goes to the shorter cutoff" {
  (size, chosen, proposed) = each((50, (1h, 100), "A"), (51, (6h, 0), "B D"))
  var tenant = one_large_two_small()
  tenant.resize("A", 100)
  tenant.add("D", size, hour(-10))
  access_c(edit tenant)
  tenant.close_period(hour(1))
  expect savings(tenant, 1) == [150 + size, 50 + size, 100, 0]
  expect pair(tenant) == chosen and moves(tenant, 1).join(" ") == proposed
}

test "a tie within a cutoff goes to the lower floor, even if nothing is saved" {
  var tenant = Tenant<Text>.new(policy)
  tenant.add("A", 100, hour(-2))
  tenant.close_period(hour(0))
  if each(false, true) { tenant.remove("A") }
  tenant.close_period(hour(1))
  expect pair(tenant) == (1h, 0)
}

test "a floor doesn't help if the small item that's used is already slow" {
  (moved, recalls, chosen, proposed) =
    each(("B", [1, 0, 0, 0], (1h, 100), "A"), ("C", [1, 0, 1, 0], (6h, 0), "B"))

  var tenant = one_large_two_small()
  tenant.record_move("{moved}")
  access_c(edit tenant)
  expect close_for_recalls(edit tenant, 1) == recalls
  expect pair(tenant) == chosen and moves(tenant, 1) == [proposed]
}

test "a resize or a move after a use doesn't change its count" {
  var tenant = one_large_two_small()
  access_c(edit tenant)
  if each(true, false) { tenant.resize("C", 100) } else { tenant.record_move("C") }
  expect close_for_recalls(edit tenant, 1) == [1, 0, 0, 0]
  expect pair(tenant) == (1h, 100)
}

test "a resize just before a use changes which floors it counts against" {
  var tenant = one_large_two_small()
  tenant.close_period(hour(0))
  tenant.resize("C", 100)
  tenant.record_access("C", hour(0) + 30m)
  expect close_for_recalls(edit tenant, 1) == [1, 0, 1, 0]
  expect pair(tenant) == (6h, 0)
}

test "a rewrite only counts if its access is reported before it's emptied" {
  (is_access_first, recalls) = each((true, [1, 0]), (false, [0, 0]))
  var tenant = Tenant<Text>.new(Policy { ..policy, floors: [100] })
  tenant.add("A", 1000, hour(-2))
  tenant.close_period(hour(0))
  if is_access_first { tenant.record_access("A", hour(0) + 30m) }
  tenant.resize("A", 0)
  if not is_access_first { tenant.record_access("A", hour(0) + 30m) }
  tenant.resize("A", 1000)
  expect close_for_recalls(edit tenant, 1) == recalls
}

test "a period that breaks the limit holds a floor that the savings would lower" {
  var tenant = one_large_two_small(Policy { ..policy, window: 1 })
  access_c(edit tenant)
  tenant.close_period(hour(1))
  tenant.record_move("C")
  tenant.record_recall("C", hour(1) + 15m)

  period = tenant.close_period(hour(2))
  expect period.broke_limit and period.recalls_by_pair() == [0, 0, 0, 0]
  expect pair(tenant) == (1h, 100) and savings(tenant, 2) == [1050, 50, 1000, 0]
  tenant.close_period(hour(3))
  expect pair(tenant) == (1h, 0)
}

test "a period that breaks the limit gives no pair, rather than a lower floor" {
  var tenant = one_large_two_small()
  access_c(edit tenant)
  tenant.close_period(hour(1))
  tenant.record_move("A")
  tenant.record_recall("A", hour(1) + 30m)

  period = tenant.close_period(hour(2))
  expect period.broke_limit and period.recalls_by_pair() == [1, 0, 1, 0]
  expect pair(tenant) is none
  tenant.close_period(hour(3))
  expect pair(tenant) == (6h, 0)
}

test "a floor that covers nothing isn't tried" {
  var tenant = Tenant<Text>.new(Policy { ..policy, floors: [100] })
  tenant.add("B", 50, hour(-10))
  for at in 0..=2 {
    if at == 2 { tenant.resize("B", 100) }
    tenant.close_period(hour(at))
    expect pair(tenant) is none
  }

  tenant.close_period(hour(3))
  expect pair(tenant) == (1h, 100)
}

test "a floor and a pair's savings can be as large as an Int" {
  most = Int.max_value()
  var tenant = Tenant<Text>.new(Policy { ..policy, floors: [1, most] })
  tenant.add("A", most, hour(-2))
  tenant.add("empty", 0, hour(-2))
  for at in 0..=1 { tenant.close_period(hour(at)) }
  expect savings(tenant, 1) == [most, 0, most, 0]
  expect pair(tenant) == (1h, 1) and moves(tenant, 1) == ["A"]
}
