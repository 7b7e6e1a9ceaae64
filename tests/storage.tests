// What a caller's storage does, for the tests that carry out their plans.

import coldcutoff { Tenant }

// Reads the items from 0 to count - 1, and fetches back the slow ones.
pub fn read_items(edit tenant: Tenant<Int>, count: Int, at: Moment) {
  for id in 0..count {
    if tenant.get(id)?.tier == :slow { tenant.record_recall(id, at) }
    tenant.record_access(id, at)
  }
}

pub fn carry_out_plan(edit tenant: Tenant<Int>, now: Moment) {
  for id in tenant.plan(now).moves { tenant.record_move(id) }
}
