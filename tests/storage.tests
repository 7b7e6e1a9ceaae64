// What a caller's storage does, for the tests that carry out their plans.

import coldcutoff { Tenant }

// Reads an item, and fetches it back if it's slow.
pub fn read_item(edit tenant: Tenant<Int>, id: Int, at: Moment) {
  if tenant.get(id)?.tier == :slow { tenant.record_recall(id, at) }
  tenant.record_access(id, at)
}

// Reads the items from 0 to count - 1.
pub fn read_items(edit tenant: Tenant<Int>, count: Int, at: Moment) {
  for id in 0..count { read_item(edit tenant, id, at) }
}

pub fn carry_out_plan(edit tenant: Tenant<Int>, now: Moment) {
  for id in tenant.plan(now).moves { tenant.record_move(id) }
}
