// Replays long histories under 255 cutoffs, 16 floors and a window of 2,016. It checks the pairs
// that are chosen, and that each replay is quick.

import coldcutoff { Policy, Tenant }
import random
import /tests/times { hour }

const policy = Policy {
  cutoffs: List.filled_by(255, i => (i + 1) * 1h),
  floors: List.filled_by(16, i => i),
  recall_limit: 0,
  window: 2016,
  warm_up: 1,
}

// This leaves room for a slow or busy machine. Counting the window for every pair takes over a
// minute.
const time_limit = 15s

// What's used in a busy period: one item that counts against every pair, one of any age and size,
// or one for each floor, so that each has its own shortest cutoff.
type Load = oldest | scattered | stepped

fn main() {
  one_busy_period()
  many_busy_periods()

  var rng = random.new(1)
  for load in Load.all {
    for percentile in [rng.between(1, 50), rng.between(51, 99), 100] {
      drawn_history(load, percentile, edit rng)
    }
  }
}

fn one_busy_period() {
  began = Clock.monotonic()
  var tenant = ten_old_items(policy)
  tenant.record_access(0, hour(0))
  for at in 0..=2016 {
    close(edit tenant, at, began)
    expect_pair(tenant, if at < 2016 { none } else { (1h, 0) })
  }

  Console.print("one busy period took {Clock.monotonic() - began}")
}

fn many_busy_periods() {
  began = Clock.monotonic()
  var tenant = ten_old_items(Policy { ..policy, percentile: 50 })
  for at in 0..=2107 {
    if at < 1100 {
      tenant.add(10 + at, 100, hour(-1000))
      tenant.record_access(10 + at, hour(at))
    }

    close(edit tenant, at, began)
    expect_pair(tenant, if at < 2107 { none } else { (1h, 0) })
  }

  Console.print("1,100 busy periods took {Clock.monotonic() - began}")
}

// Fills the window with more busy periods than the percentile lets off, at random. Quiet ones
// follow, which rule out no pair by themselves.
fn drawn_history(load: Load, percentile: Int, edit rng: random.Rng) {
  began = Clock.monotonic()
  busy_percent = rng.between(101 - percentile, 100)
  var tenant = ten_old_items(Policy { ..policy, percentile })
  for at in 0..policy.window {
    if rng.below(100) < busy_percent {
      match load {
        :oldest => use_item(edit tenant, 100, 1000, at)
        :scattered => use_item(edit tenant, rng.below(16), rng.below(256), at)
        :stepped => for size in 0..16 {
          use_item(edit tenant, size, 254 - 8 * size - rng.below(8), at)
        }
      }
    }

    close(edit tenant, at, began)
  }

  for quiet in 0..300 { close(edit tenant, policy.window + quiet, began) }

  Console.print(
    "the {load} load in {busy_percent}% of periods, at percentile {percentile}, "
      + "took {Clock.monotonic() - began}"
  )
  expect_pair(tenant, first_cautious_pair(tenant))
}

// Every pair has been tried and saves the same, so the tie decides among those that kept the limit.
fn first_cautious_pair(tenant: Tenant<Int>) -> (Duration, Int)? {
  pairs = policy.floors.flat_map(floor => policy.cutoffs.map(cutoff => (cutoff, floor)))
  periods = tenant.recent_periods().map(period => period.recalls_by_pair())
  var cautious = List<(Duration, Int)>()
  for i, pair in pairs {
    kept = periods.count(recalls => recalls[i] == 0)
    if kept * 100 >= periods.size * tenant.policy().percentile { cautious.push(pair) }
  }

  cautious.min()
}

// Reports the use of an item that had been idle for this many hours, and then forgets the item.
fn use_item(edit tenant: Tenant<Int>, size: Int, idle_hours: Int, at: Int) {
  tenant.add(-1, size, hour(at - idle_hours))
  tenant.record_access(-1, hour(at))
  tenant.remove(-1)
}

fn ten_old_items(settings: Policy) -> Tenant<Int> {
  var tenant = Tenant<Int>.new(settings)
  for id in 0..10 { tenant.add(id, 100, hour(-1000)) }

  tenant
}

fn close(edit tenant: Tenant<Int>, at: Int, began: MonotonicTime) {
  tenant.close_period(hour(at))
  if Clock.monotonic() - began > time_limit { panic("the replay ran out of time at close {at}") }
}

fn expect_pair(tenant: Tenant<Int>, pair: (Duration, Int)?) {
  if tenant.cutoff() != pair?.0 or tenant.floor() != pair?.1 { panic("the wrong pair was chosen") }
}
