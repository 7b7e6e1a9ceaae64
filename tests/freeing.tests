// Checks the request to free an amount of fast storage.

import bytes
import coldcutoff { FreeingPlan, Policy, Tenant }
import ./tenants { restarted }
import ./times { hour }

const policy = Policy { cutoffs: [1h, 6h], recall_limit: 0, warm_up: 1 }
const most = Int.max_value()

// A has been idle the longest and C the shortest, which isn't the order that they're added in.
fn cold_items(settings: Policy = policy) -> Tenant<Text> {
  var tenant = Tenant<Text>.new(settings)
  tenant.add("C", 200, hour(-5))
  tenant.add("A", 300, hour(-10))
  tenant.add("B", 500, hour(-8))
  tenant
}

fn warm_up(edit tenant: Tenant<Text>) {
  tenant.close_period(hour(0))
  tenant.close_period(hour(1))
  expect tenant.cutoff() == 1h
}

// The items in order, the bytes that they free, and the shortfall.
fn ask(tenant: Tenant<Text>, amount: Int, at: Moment = hour(1)) -> (Text, Int, Int) {
  FreeingPlan { moves, freed_bytes, shortfall } = tenant.plan_to_free(amount, at)
  (moves.join(" "), freed_bytes, shortfall)
}

test "asking changes nothing, and gives the same answer again and after a restart" {
  var tenant = cold_items()
  warm_up(edit tenant)
  saved = bytes.encode(tenant)
  for _ in 0..2 { expect ask(tenant, 600) == ("A B", 800, 0) }
  expect bytes.encode(tenant) == saved

  expect ask(restarted(tenant), 600) == ("A B", 800, 0)
  expect tenant.plan(hour(1)).moves.sorted() == ["A", "B", "C"] and tenant.fast_bytes == 1000
}

test "it stops as soon as the amount is reached, and looks for no closer fit" {
  var tenant = cold_items()
  warm_up(edit tenant)
  expect ask(tenant, 0) == ("", 0, 0)
  for amount in [1, 300] { expect ask(tenant, amount) == ("A", 300, 0) }
  for amount in [301, 800] { expect ask(tenant, amount) == ("A B", 800, 0) }
  for amount in [801, 1000] { expect ask(tenant, amount) == ("A B C", 1000, 0) }
}

test "falling short still gives the items" {
  var tenant = cold_items()
  warm_up(edit tenant)
  expect ask(tenant, 1500) == ("A B C", 1000, 500)
  expect ask(tenant, most) == ("A B C", 1000, most - 1000)
}

test "of items with the same last use, the larger comes first" {
  var tenant = cold_items()
  tenant.add("D", 600, hour(-8))
  warm_up(edit tenant)
  expect ask(tenant, 700) == ("A D", 900, 0)
  expect ask(tenant, 901) == ("A D B", 1400, 0)
}

test "of two items that are alike, just one is taken if that's enough" {
  var tenant = cold_items()
  tenant.add("D", 500, hour(-8))
  warm_up(edit tenant)
  expect ask(tenant, 700) is ("A B" | "A D", 800, 0)
}

test "an item of 0 bytes is left out" {
  var tenant = cold_items()
  tenant.add("Z", 0, hour(-20))
  warm_up(edit tenant)
  expect ask(tenant, 300) == ("A", 300, 0)
  expect ask(tenant, 1500) == ("A B C", 1000, 500)
}

test "the answer follows moves, resizes and removals" {
  var tenant = cold_items()
  warm_up(edit tenant)
  tenant.record_move("A")
  expect ask(tenant, 600) == ("B C", 700, 0)
  tenant.resize("B", 600)
  expect ask(tenant, 600) == ("B", 600, 0)
  tenant.remove("B")
  expect ask(tenant, 600) == ("C", 200, 400)
}

test "an access sends its item to the back" {
  var tenant = cold_items()
  warm_up(edit tenant)
  tenant.record_access("A", hour(2))
  expect ask(tenant, 600, hour(4)) == ("B C", 700, 0)
  expect ask(tenant, 701, hour(4)) == ("B C A", 1000, 0)
}

test "with no pair in force, the whole amount is short" {
  var tenant = cold_items()
  tenant.close_period(hour(0))
  amount = each(0, 600, most)
  expect ask(tenant, amount, hour(0)) == ("", 0, amount)
}

test "a pinned item is left out, even if that falls short" {
  var tenant = cold_items()
  warm_up(edit tenant)
  tenant.pin("A", hour(1))
  expect ask(tenant, 1000) == ("B C", 700, 300)
  tenant.unpin("A")
  expect ask(tenant, 1000) == ("A B C", 1000, 0)
}

test "an item that hasn't reached the cutoff is left out, even if that falls short" {
  var tenant = cold_items()
  tenant.add("future", 900, hour(1_000_000))
  warm_up(edit tenant)
  tenant.record_access("A", hour(2))
  expect ask(tenant, 1000, hour(3) - 1us) == ("B C", 700, 300)
  expect ask(tenant, 1000, hour(3)) == ("B C A", 1000, 0)
}

test "an item that's smaller than the floor is left out, even if that falls short" {
  var tenant = cold_items(Policy { ..policy, floors: [300] })
  tenant.add("D", 299, hour(-20))
  warm_up(edit tenant)
  expect ask(tenant, 1000) == ("A B", 800, 200)
}

test "the largest total can be freed" {
  var tenant = cold_items()
  tenant.add("D", most - 1000, hour(-2))
  warm_up(edit tenant)
  expect ask(tenant, each(1001, most)) == ("A B C D", most, 0)
}
