// Laws about many calls in a row. This file is only here for its proofs, and users can't import it.

import bytes
import ./coldcutoff { ByteCount, Count, FreeingPlan, Policy, Tenant }

pub type Report =
  | add(Text, ByteCount, Moment)
  | resize(Text, ByteCount)
  | remove(Text)
  | pin(Text, Moment)
  | unpin(Text)
  | move(Text)
  | access(Text, Moment)
  | recall(Text, Moment)
  | close_period(Moment)
  | set_recall_limit(Count)

fn apply(edit tenant: Tenant<Text>, report: Report) {
  match report {
    :add(id, size, last_used) => tenant.add(id, size, last_used)
    :resize(id, size) => tenant.resize(id, size)
    :remove(id) => tenant.remove(id)
    :pin(id, at) => tenant.pin(id, at)
    :unpin(id) => tenant.unpin(id)
    :move(id) => tenant.record_move(id)
    :access(id, at) => tenant.record_access(id, at)
    :recall(id, at) => tenant.record_recall(id, at)
    :close_period(at) => tenant.close_period(at)
    :set_recall_limit(limit) => tenant.set_recall_limit(limit)
  }
}

pub fn moves_after_pin(
  edit tenant: Tenant<Text>,
  id: Text,
  at: Moment,
  later: [Report],
  now: Moment,
) -> List<Text> {
  // A pin protects its item whatever is reported later, until the item is unpinned or removed.
  claim succeeds == ((old tenant).get(id) is not none)
  claim if succeeds { not result.has(id) }

  tenant.pin(id, at)
  for report in later {
    invariant tenant.get(id) is some(item) and item.pinned_since is not none

    if report == :unpin(id) or report == :remove(id) { break }
    apply(edit tenant, report) catch _ { continue }
  }

  tenant.plan(now).moves
}

pub fn moves_after_access(
  edit tenant: Tenant<Text>,
  id: Text,
  at: Moment,
  later: [Report],
  now: Moment,
) -> List<Text> {
  // An access protects its item for a whole cutoff, whatever is reported later and in whatever
  // order, until the item is removed.
  claim succeeds == ((old tenant).get(id) is not none)
  claim if succeeds and result.has(id) { tenant.cutoff() is some(cutoff) and now - at >= cutoff }

  tenant.record_access(id, at)
  for report in later {
    invariant tenant.get(id) is some(item) and item.last_used >= at

    if report == :remove(id) { break }
    apply(edit tenant, report) catch _ { continue }
  }

  tenant.plan(now).moves
}

pub fn moves_after_broken_limit(
  edit tenant: Tenant<Text>,
  began: Moment,
  later: [Report],
  now: Moment,
) -> List<Text> {
  // Once the limit is broken, nothing moves that could be recalled again, whatever is reported
  // later, until the period is really closed or the limit is raised.
  spec was_broken = (old tenant).was_last_closed_at(began)
    and (old tenant).open_period_recalls() > (old tenant).policy().recall_limit
  claim if was_broken { result.is_empty() }

  for report in later {
    invariant if was_broken {
      tenant.was_last_closed_at(began)
        and tenant.open_period_recalls() > tenant.policy().recall_limit
    }

    if report is :close_period(at) and at != began { break }
    if report is :set_recall_limit(limit) and limit > tenant.policy().recall_limit { break }
    apply(edit tenant, report) catch _ { continue }
  }

  tenant.plan(now).moves
}

pub fn run_period(edit tenant: Tenant<Text>, start: Moment, reports: [Report], end: Moment) {
  // A period tries a floor with just the cutoffs that a covered, unpinned item had reached at the
  // close that began it, whatever is reported during it, and none unless it ends later. What was
  // tried stays tried. If the first close here is a repeat, the original one began the period.
  claim every level, floor in (old tenant).policy().floors {
    every cutoff in (old tenant).policy().cutoffs {
      was_tried = (old tenant).has_tried_pair(cutoff, level)
        or (old tenant).is_trying_pair(cutoff, level, start)
      was_reached = any id: Text {
        (old tenant).get(id) is some(item)
          and item.pinned_since is none
          and (item.bytes >= floor or item.tier is :slow)
          and start - item.last_used >= cutoff
      }

      is_trying = if (old tenant).was_last_closed_at(start) {
        (old tenant).is_trying_pair(cutoff, level, end)
      } else {
        was_reached and start < end
      }

      tenant.has_tried_pair(cutoff, level) == (was_tried or is_trying)
    }
  }

  tenant.close_period(start)
  spec begun = tenant
  for report in reports {
    invariant tenant.was_last_closed_at(start)
    invariant every level in 0..begun.policy().floors.size {
      every cutoff in begun.policy().cutoffs {
        tenant.has_tried_pair(cutoff, level) == begun.has_tried_pair(cutoff, level)
          and tenant.is_trying_pair(cutoff, level, end) == begun.is_trying_pair(cutoff, level, end)
      }
    }

    if report is :close_period(at) and at != start { break }
    apply(edit tenant, report) catch _ { continue }
  }

  tenant.close_period(end)
}

pub fn retry_close(edit tenant: Tenant<Text>, at: Moment, reports: [Report]) -> Bool {
  // Repeating the latest close returns the same period and changes nothing, whatever has been
  // reported since, and however often it has been repeated.
  claim result

  period = tenant.close_period(at)
  for report in reports {
    invariant tenant.was_last_closed_at(at) and tenant.recent_periods().last() == period

    if report is :close_period(other) and other != at { break }
    apply(edit tenant, report) catch _ { continue }
  }

  before = copy tenant
  tenant.close_period(at) == period and tenant == before
}

pub fn cutoff_of_young_tenant(
  policy: Policy,
  start: Moment,
  reports: [Report],
  now: Moment,
) -> Duration? {
  // A cutoff never looks safe just because the items are too new to have been recalled under it. If
  // none dates from before the start, more than the cutoff has passed since, whatever is reported.
  claim if result is some(cutoff) { now - start > cutoff }

  var tenant = Tenant<Text>.new(policy)
  for report in reports {
    invariant every id: Text {
      if tenant.get(id) is some(item) { item.last_used >= start }
    }

    invariant every level in 0..tenant.policy().floors.size {
      every cutoff in tenant.policy().cutoffs {
        if tenant.has_tried_pair(cutoff, level) or tenant.is_trying_pair(cutoff, level, now) {
          now - start > cutoff
        }
      }
    }

    if report is :add(_, _, last_used) and last_used < start { break }
    if report is :close_period(at) and at > now { break }
    apply(edit tenant, report) catch _ { continue }
  }

  tenant.cutoff()
}

pub fn free_space(edit tenant: Tenant<Text>, amount: ByteCount, now: Moment) -> FreeingPlan<Text> {
  // A plan to free space can be carried out with no move refused, and frees just what it promised.
  claim succeeds
    and result == (old tenant).plan_to_free(amount, now)
    and tenant.fast_bytes == (old tenant).fast_bytes - result.freed_bytes

  plan = tenant.plan_to_free(amount, now)
  for done, id in plan.moves {
    invariant every i in done..plan.moves.size {
      tenant.get(plan.moves[i]) == (old tenant).get(plan.moves[i])
    }

    invariant tenant.fast_bytes
      == (old tenant).fast_bytes
        - plan.moves[..done].sum(moved => (old tenant).get(moved)?.bytes else 0)

    tenant.record_move(id)
  }

  plan
}

pub fn restart(tenant: Tenant<Text>) -> Tenant<Text>? {
  // A restart loses nothing, whenever the tenant was saved.
  claim result == tenant

  bytes.try_decode<Tenant<Text>>(bytes.encode(tenant))
}
