// Checks the settings that README.md gives for items that are read on a cycle. Closes are daily.

import coldcutoff { Policy, Tenant }
import ./storage
import ./times { day }

const policy = Policy { cutoffs: [day, 7 * day, 14 * day, 45 * day], recall_limit: 10 }
const start = Moment.from_seconds(1_735_689_600)  // This is the start of 1 January 2025.

// Reads 1,000 items at these times after the start, and carries out a plan after each day's close.
fn days_over_the_limit(
  settings: Policy,
  reads: [Duration],
  days: Int,
  last_used: Moment = start,
) -> Int {
  var tenant = Tenant<Int>.new(settings)
  tenant.add(-1, 100, start - 100 * day)
  for id in 0..1000 { tenant.add(id, 100, last_used) }

  var breaches = 0
  for today in 0..days {
    for read in reads {
      if read / day == today { storage.read_items(edit tenant, 1000, start + read) }
    }

    end = start + (today + 1) * day
    breaches += Int(tenant.close_period(end).broke_limit)
    storage.carry_out_plan(edit tenant, end)
  }

  expect tenant.slow_bytes > 0
  breaches
}

// These are at 9:00 on the first of each month, in 2025 and 2026.
fn monthly_reads() -> List<Duration> {
  months = [31, 28, 31, 30, 31, 30, 31, 31, 30, 31, 30, 31]
  List.filled_by(24, n => (n / 12 * 365 + months[..n % 12].sum()) * day + 9h)
}

test "a monthly report needs a window of 31 and a warm-up of 32, and not the defaults" {
  expect days_over_the_limit(policy, monthly_reads(), 730) == 13
  monthly = Policy { ..policy, window: 31, warm_up: 32 }
  expect days_over_the_limit(monthly, monthly_reads(), 730) == 0
}

test "a cutoff that only the longer months reach looks safe after February" {
  monthly = Policy { ..policy, cutoffs: [day, 30 * day, 45 * day], window: 31, warm_up: 32 }
  expect days_over_the_limit(monthly, monthly_reads(), 100) == 1
}

test "a tenant that begins a week before the report needs the longer warm-up" {
  reads = monthly_reads().map(read => read + 7 * day)
  (warm_up, breaches) = each((32, 1), (62, 0))
  expect days_over_the_limit(Policy { ..policy, window: 31, warm_up }, reads, 100) == breaches
}

type CycleHours = Int where 24 <= it <= 10 * 24

test "the settings for any other cycle keep the limit" (hours: CycleHours, offset: u8) {
  first = Int(offset) % hours * 1h
  reads = List.filled_by(40 * 24 / hours + 1, n => first + n * hours * 1h)
  knows_last_use = each(false, true)
  window = hours.ceil_div(24)
  settings = Policy {
    ..policy,
    cutoffs: List.filled_by(11, n => (n + 1) * day),
    window,
    warm_up: if knows_last_use or first < day { window + 1 } else { 2 * window },
  }

  last_used = if knows_last_use { start + first - hours * 1h } else { start }
  expect days_over_the_limit(settings, reads, 40, last_used) == 0
}

// Of 100 files, five are read each noon, in turn. So each is idle for 20 days at a time. One more
// is never read, and so tries the longer cutoff.
fn breaches_under_steady_load(warm_up: Int, knows_last_use: Bool) -> Int {
  var tenant = Tenant<Int>.new(Policy { cutoffs: [7 * day, 30 * day], recall_limit: 1, warm_up })
  for file in 0..100 {
    first_read = start + (file / 5) * day + 12h
    tenant.add(file, 1, if knows_last_use { first_read - 20 * day } else { start })
  }

  tenant.add(100, 1, start)

  var breaches = 0
  for today in 0..60 {
    noon = start + today * day + 12h
    for turn in 0..5 {
      storage.read_item(edit tenant, (today * 5 + turn) % 100, noon)
    }

    breaches += Int(tenant.close_period(noon + 12h).broke_limit)
    storage.carry_out_plan(edit tenant, noon + 12h)
  }

  expect tenant.cutoff() == 30 * day
  breaches
}

test "a steady load keeps the limit, even if the warm-up is short and the files' ages are unknown" {
  expect breaches_under_steady_load(warm_up: 7, knows_last_use: false) == 0
  expect breaches_under_steady_load(warm_up: 31, knows_last_use: false) == 0
  expect breaches_under_steady_load(warm_up: 7, knows_last_use: true) == 0
}
