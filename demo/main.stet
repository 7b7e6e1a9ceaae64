// Two tenants keep files on one host for a month. The newsroom seldom goes back to a file after its
// first few days, and the accountants keep returning to theirs, so each gets its own cutoff.

import bytes
import coldcutoff { Policy, Tenant }
import random

const day = 24h
const days = 30
const files_per_day = 100
const megabyte = 1_000_000

// A period is a day, so each tenant may have ten recalls a day.
const policy = Policy {
  cutoffs: [day, 2 * day, 4 * day, 7 * day, 14 * day, 21 * day],
  recall_limit: 10,
  warm_up: 14,
}

fn main() {
  var rng = random.new(1)
  for (name, days_of_interest) in [("newsroom", 3), ("accountants", 12)] {
    var tenant = Tenant<Int>.new(policy), now = Moment.epoch()
    for _ in 0..days {
      work_for_a_day(edit tenant, now, days_of_interest, edit rng)
      now += day

      tenant.close_period(now)
      for file in tenant.plan(now).moves {
        // A real program would move the file here.
        tenant.record_move(file)
      }

      tenant = restart(tenant)
    }

    print_report(name, tenant, now)
  }
}

// Adds the day's files, and reads many recent ones and a few of any age.
fn work_for_a_day(
  edit tenant: Tenant<Int>,
  now: Moment,
  days_of_interest: Int,
  edit rng: random.Rng,
) {
  for _ in 0..files_per_day {
    tenant.add(tenant.item_count(), rng.between(1, 9) * megabyte, now)
  }

  newest = tenant.item_count() - 1
  oldest_of_interest = max(0, tenant.item_count() - days_of_interest * files_per_day)
  for _ in 0..300 {
    read_file(edit tenant, rng.between(oldest_of_interest, newest), now)
  }

  for _ in 0..5 { read_file(edit tenant, rng.between(0, newest), now) }
}

fn read_file(edit tenant: Tenant<Int>, file: Int, now: Moment) {
  // A real program would fetch a slow file back here.
  if tenant.get(file)?.tier == :slow { tenant.record_recall(file, now) }
  tenant.record_access(file, now)
}

// A real program would keep these bytes in a file. This is also the call that puts Tenant and Item
// in saved/, which only records a generic type that a program saves.
fn restart(tenant: Tenant<Int>) -> Tenant<Int> {
  saved = bytes.encode(tenant)
  bytes.try_decode<Tenant<Int>>(saved) else panic("a saved tenant reads back")
}

fn print_report(name: Str, tenant: Tenant<Int>, now: Moment) {
  breaches = tenant.recent_periods().count(period => period.broke_limit)
  Console.print(
    "{name}: {tenant.slow_bytes / megabyte} of {tenant.total_bytes() / megabyte} MB moved, "
      + "over the limit on {breaches.with_noun("day", "days")}"
  )
  Console.print("  cutoff in days  MB saved  recalls on the worst day")

  plan = tenant.plan(now)
  for other in plan.alternatives {
    cutoff = "{other.cutoff / day}".pad_start(16)
    saved = "{other.saved_bytes / megabyte}".pad_start(10)
    recalls = (other.worst_recalls.map(count => "{count}") else "unknown").pad_start(26)
    mark = if plan.cutoff == other.cutoff { "  <- chosen" } else { "" }
    Console.print("{cutoff}{saved}{recalls}{mark}")
  }
}
