// Runs ten million items under 255 cutoffs and 16 floors, and then frees space among as many. It
// checks the plans against the tenant's own bytes, and prints how long each call took.

import coldcutoff { Policy, Tenant }
import random

const item_count = 10_000_000

fn main() {
  tune_and_plan()
  free_space()
}

fn tune_and_plan() {
  var tenant = Tenant<Int>.new(Policy {
    cutoffs: List.filled_by(255, i => (i + 1) * 1h),
    floors: List.filled_by(16, i => (1 << i) - 1),
    recall_limit: 700_000,
    warm_up: 1,
  })

  var rng = random.new(1)
  start = Moment.epoch()
  for id in 0..item_count {
    tenant.add(id, 1 << rng.below(20), start - rng.below(300 * 60) * 1m)
    if rng.below(4) == 0 { tenant.record_move(id) }
  }

  tenant.close_period(start)
  now = start + 1h
  var began = Clock.monotonic()
  for _ in 0..1_000_000 { tenant.record_access(rng.below(item_count), now) }
  print_time("a million accesses", edit began)
  tenant.close_period(now)
  print_time("a close", edit began)
  plan = tenant.plan(now)
  print_time("a plan", edit began)

  chosen = plan.alternatives.first_where(
    other => plan.cutoff == other.cutoff and plan.floor() == other.floor
  ) else panic("a pair is chosen")
  if chosen.floor == 0 { panic("leaving the small items alone saves more") }

  slow_before = tenant.slow_bytes
  for id in plan.moves { tenant.record_move(id) }
  if tenant.slow_bytes - slow_before != chosen.bytes_to_move {
    panic("the plan moves the bytes that it shows")
  }
}

// Every item is cold here, so all of them have to be put in order. Many have the same last use.
fn free_space() {
  var tenant = Tenant<Int>.new(Policy { cutoffs: [1h], recall_limit: 0, warm_up: 1 })
  var rng = random.new(2)
  start = Moment.epoch()
  for id in 0..item_count {
    tenant.add(id, 1 + rng.below(1 << 30), start - rng.below(300 * 60) * 1m)
  }

  now = start + 1h
  tenant.close_period(start)
  tenant.close_period(now)
  for amount in [1, tenant.fast_bytes / 10, Int.max_value()] {
    var began = Clock.monotonic()
    plan = tenant.plan_to_free(amount, now)
    print_time("a plan to free {amount} bytes", edit began)

    items = plan.moves.map(id => tenant.get(id) else panic("a proposed item exists"))
    if not items.map(item => (item.last_used, -item.bytes)).is_sorted() {
      panic("the items come longest idle first, and then largest")
    }

    if plan.freed_bytes != items.sum(item => item.bytes) {
      panic("it frees the bytes that it shows")
    }

    if plan.shortfall != max(amount - tenant.fast_bytes, 0) {
      panic("it's only short of the bytes that aren't there")
    }
  }
}

fn print_time(work: Str, edit began: MonotonicTime) {
  Console.print("{work} took {Clock.monotonic() - began}")
  began = Clock.monotonic()
}
