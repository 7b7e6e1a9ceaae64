// What the tests do to a tenant, and ask of it. An Int for a time is in hours.

import bytes
import coldcutoff { Policy, Tenant }
import ./times { hour }

// Holds an item that's old enough to try every cutoff, from the second period on.
pub fn tenant_with_archive(settings: Policy) -> Tenant<Text> {
  var tenant = Tenant<Text>.new(settings)
  tenant.add("archive", 1, hour(-10_000))
  tenant
}

// The tenant as it is once it has been saved and read back.
pub fn restarted(tenant: Tenant<Text>) -> Tenant<Text> {
  bytes.try_decode<Tenant<Text>>(bytes.encode(tenant)) else panic("a saved tenant reads back")
}

// Closes a period, and returns the new cutoff.
pub fn close_for_cutoff(edit tenant: Tenant<Text>, at: Int) -> Duration? {
  tenant.close_period(hour(at))
  tenant.cutoff()
}

// Closes a period, and returns each pair's recalls.
pub fn close_for_recalls(edit tenant: Tenant<Text>, at: Int) -> List<Int> {
  tenant.close_period(hour(at)).recalls_by_pair()
}

// The pair in force, which a plan has to agree on.
pub fn pair(tenant: Tenant<Text>) -> (Duration, Int)? {
  plan = tenant.plan(hour(0))
  expect plan.cutoff == tenant.cutoff() and plan.floor() == tenant.floor()
  expect (tenant.cutoff() is none) == (tenant.floor() is none)
  (try tenant.cutoff(), try tenant.floor())
}

pub fn moves(tenant: Tenant<Text>, at: Int) -> List<Text> { tenant.plan(hour(at)).moves.sorted() }

pub fn savings(tenant: Tenant<Text>, at: Int) -> List<Int> {
  tenant.plan(hour(at)).alternatives.map(other => other.saved_bytes)
}

// Whether each pair has been tried.
pub fn tried(tenant: Tenant<Text>) -> List<Bool> {
  tenant.plan(hour(100)).alternatives.map(other => other.is_tried)
}
