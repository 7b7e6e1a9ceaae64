// Replays long histories under 255 cutoffs, 16 floors and a window of 2,016. It checks the pairs
// that are chosen, and that each replay is quick.

import coldcutoff { Policy, Tenant }

const policy = Policy {
  cutoffs: List.filled_by(255, i => (i + 1) * 1h),
  floors: List.filled_by(16, i => i),
  recall_limit: 0,
  window: 2016,
  warm_up: 1,
}

// This leaves room for a slow or busy machine. Counting the window for every pair takes over a
// minute.
const time_limit = 15s

fn hour(n: Int) -> Moment { Moment.epoch() + n * 1h }

fn main() {
  one_busy_period()
  many_busy_periods()
}

fn one_busy_period() {
  began = Clock.monotonic()
  var tenant = ten_old_items(policy)
  tenant.record_access(0, hour(0))
  for at in 0..=2016 {
    close(edit tenant, at, began)
    expect_pair(tenant, if at < 2016 { none } else { (1h, 0) })
  }

  Console.print("one busy period took {Clock.monotonic() - began}")
}

fn many_busy_periods() {
  began = Clock.monotonic()
  var tenant = ten_old_items(Policy { ..policy, percentile: 50 })
  for at in 0..=2107 {
    if at < 1100 {
      tenant.add(10 + at, 100, hour(-1000))
      tenant.record_access(10 + at, hour(at))
    }

    close(edit tenant, at, began)
    expect_pair(tenant, if at < 2107 { none } else { (1h, 0) })
  }

  Console.print("1,100 busy periods took {Clock.monotonic() - began}")
}

fn ten_old_items(settings: Policy) -> Tenant<Int> {
  var tenant = Tenant<Int>.new(settings)
  for id in 0..10 { tenant.add(id, 100, hour(-1000)) }

  tenant
}

fn close(edit tenant: Tenant<Int>, at: Int, began: MonotonicTime) {
  tenant.close_period(hour(at))
  if Clock.monotonic() - began > time_limit { panic("the replay ran out of time at close {at}") }
}

fn expect_pair(tenant: Tenant<Int>, pair: (Duration, Int)?) {
  if tenant.cutoff() != pair?.0 or tenant.floor() != pair?.1 { panic("the wrong pair was chosen") }
}
