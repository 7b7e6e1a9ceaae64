// Checks that nothing is proposed while the open period's reported recalls are over the limit.

import coldcutoff { FreeingPlan, Policy, Tenant }
import ./storage
import ./tenants { moves, pair, restarted, savings }
import ./times { hour }

const policy = Policy { cutoffs: [1h, 6h], recall_limit: 1, warm_up: 1 }

// Has the cutoff of 1 hour in force, from a close at 1.
fn tenant_with_no_recalls() -> Tenant<Text> {
  var tenant = Tenant<Text>.new(policy)
  tenant.add("A", 100, hour(-2))
  tenant.add("B", 100, hour(-2))
  tenant.add("C", 100, hour(-10))
  for at in [0, 1] { tenant.close_period(hour(at)) }

  tenant
}

fn tenant_at_limit() -> Tenant<Text> {
  var tenant = tenant_with_no_recalls()
  tenant.record_move("A")
  tenant.record_move("B")
  tenant.record_recall("A", hour(2))
  tenant
}

fn tenant_over_limit() -> Tenant<Text> {
  var tenant = tenant_at_limit()
  tenant.record_recall("B", hour(3))
  tenant
}

test "plans go on while the recalls only reach the limit" {
  tenant = tenant_at_limit()
  expect tenant.open_period_recalls() == 1 and moves(tenant, 4) == ["A", "C"]
}

test "nothing is proposed once they pass it, even after a restart or a repeated close" {
  var tenant = tenant_over_limit()
  if each(false, true) { tenant = restarted(tenant) }
  if each(false, true) { tenant.close_period(hour(1)) }

  plan = tenant.plan(hour(4))
  expect tenant.open_period_recalls() == 2 and plan.moves.is_empty()
  expect not tenant.should_move("C", hour(4))
  expect tenant.plan_to_free(100, hour(4))
    == FreeingPlan<Text> { moves: [], freed_bytes: 0, shortfall: 100 }

  expect plan.cutoff == 1h and plan.floor() == 0 and tenant.cutoff() == 1h
  expect plan.alternatives.map(other => other.saved_bytes) == [300, 100]
  expect plan.alternatives.map(other => other.bytes_to_move) == [300, 100]
}

test "a new limit ends or starts the pause at once, and a close ends it" {
  var tenant = tenant_over_limit()
  tenant.set_recall_limit(2)
  expect moves(tenant, 4) == ["A", "B", "C"]
  tenant.set_recall_limit(1)
  expect moves(tenant, 4).is_empty()

  period = tenant.close_period(hour(4))
  expect period.broke_limit and period.recalls_by_cutoff == [2, 0] and tenant.cutoff() == 6h
  expect tenant.open_period_recalls() == 0 and moves(tenant, 4) == ["C"]
}

test "uses that only would have been recalls don't start a pause" {
  var tenant = tenant_with_no_recalls()
  tenant.record_access("A", hour(2))
  tenant.record_access("B", hour(3))
  expect tenant.open_period_recalls() == 0 and moves(tenant, 4) == ["A", "B", "C"]
}

// Has the cutoff of 1 hour and the floor of 100 in force, and a recall of A that broke the limit.
fn paused_tenant_with_floors() -> Tenant<Text> {
  var tenant = Tenant<Text>.new(Policy { ..policy, floors: [0, 100], recall_limit: 0 })
  tenant.add("A", 1000, hour(-2))
  tenant.add("B", 500, hour(-10))
  tenant.add("C", 10, hour(-2))
  tenant.close_period(hour(0))
  tenant.record_access("C", hour(0) + 30m)
  tenant.close_period(hour(1))
  expect pair(tenant) == (1h, 100)
  tenant.record_move("A")
  tenant.record_recall("A", hour(2))
  tenant
}

test "a pause leaves the floor in force, and each pair's savings" {
  tenant = paused_tenant_with_floors()
  plan = tenant.plan(hour(3))
  expect plan.moves.is_empty() and plan.cutoff == 1h and plan.floor() == 100
  expect savings(tenant, 3) == [1510, 500, 1500, 500]
  expect not tenant.should_move("B", hour(3))
  amount = each(0, 1)
  expect tenant.plan_to_free(amount, hour(3))
    == FreeingPlan<Text> { moves: [], freed_bytes: 0, shortfall: amount }
}

test "removing the item that was recalled neither ends the pause nor takes back its counts" {
  var tenant = paused_tenant_with_floors()
  tenant.remove("A")
  expect tenant.open_period_recalls() == 1 and moves(tenant, 3).is_empty()

  period = tenant.close_period(hour(3))
  expect period.broke_limit and period.recalls_by_pair() == [1, 0, 1, 0]
  expect pair(tenant) == (6h, 100) and moves(tenant, 3) == ["B"]
}

test "a refused recall neither starts a pause nor counts against a cutoff" {
  var tenant = Tenant<Text>.new(Policy { ..policy, recall_limit: 0 })
  tenant.add("A", 100, hour(-10))
  for at in [0, 1] { tenant.close_period(hour(at)) }
  expect tenant.record_recall("A", hour(2)) fails :already_fast
  expect tenant.record_recall("B", hour(2)) fails :unknown_item
  expect tenant.open_period_recalls() == 0 and moves(tenant, 2) == ["A"]

  period = tenant.close_period(hour(2))
  expect not period.broke_limit and period.recalls_by_pair() == [0, 0] and tenant.cutoff() == 1h
}

test "with hourly plans, items that begin to be read every 3 hours are only recalled once" {
  var tenant = Tenant<Int>.new(Policy { ..policy, recall_limit: 10 })
  for id in 0..1000 { tenant.add(id, 100, hour(-100)) }
  for at in [-24, 0] { tenant.close_period(hour(at)) }
  expect tenant.cutoff() == 1h

  for now in 0..24 {
    if now % 3 == 0 { storage.read_items(edit tenant, 1000, hour(now)) }
    storage.carry_out_plan(edit tenant, hour(now))
  }

  expect tenant.close_period(hour(24)).recalls == 1000
}
