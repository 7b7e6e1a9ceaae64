// Checks that a cutoff is only chosen once a period has tried it.

import coldcutoff { Policy, Tenant }

const day = 24h

fn hour(n: Int) -> Moment { Moment.epoch() + n * 1h }

test "new files don't move under a cutoff that only looks safe because none had reached it" {
  var tenant = Tenant<Int>.new(Policy { cutoffs: [7 * day, 30 * day], recall_limit: 1 })
  for file in 1..=4 { tenant.add(file, 100, hour(0)) }

  for today in 1..=30 {
    now = hour(0) + today * day
    if today is 8 | 16 | 24 {
      for file in 1..=3 { tenant.record_access(file, now - 12h) }
    }

    expect not tenant.close_period(now).broke_limit
    expect tenant.cutoff() is none and tenant.plan(now).moves.is_empty()
  }

  end = hour(0) + 31 * day
  tenant.close_period(end)
  expect tenant.cutoff() == 30 * day and tenant.plan(end).moves == [4]
}
