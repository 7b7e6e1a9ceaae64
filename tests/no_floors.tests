// Checks that programs and saved tenants from before there were floors carry on as they did.

import bytes { Bytes }
import codec
import coldcutoff { Alternative, Period, Plan, Policy, Tenant }

fn hour(n: Int) -> Moment { Moment.epoch() + n * 1h }

fn tenant_in_period() -> Tenant<Text> {
  var tenant = Tenant<Text>.new(Policy { cutoffs: [1h, 6h], recall_limit: 0, warm_up: 1 })
  tenant.add("A", 1000, hour(-2))
  tenant.add("B", 50, hour(-10))
  tenant.add("C", 10, hour(-2))
  tenant.close_period(hour(0))
  tenant.record_access("C", hour(0) + 30m)
  tenant
}

// The last version without floors saved that tenant as this, so don't write these afresh.
const saved_in_period = [
  "84f609e34c6951d65266414184b5b517b9a9e258e919e8033cff4727ad01e0c03b00414284b5b517b9a9e258e918",
  "323cff67c46108e0c03b00414384b5b517b9a9e258e90a1b00d2496be0c03b0000880b04511fbf348654c4846485",
  "429a7de2a103c48410d20ee2000042000082ad429ccf001c0068c4610885af16fb7f08a968ba69ea181e001864eb",
  "0200a493d60000000000d87507050000000182c50268ba43000100eb0200a493d60000000000d875070500000000",
  "00e001192404",
]

// It then closed the period at 1, and saved the tenant inside a Host.
const saved_in_host = [
  "81e79ba104f609e34c6951d65266414184b5b517b9a9e258e919e8033cff4727ad01e0c03b00414284b5b517b9a9",
  "e258e918323cff67c46108e0c03b00414384b5b517b9a9e258e90a1b00d2496be0c03b0000880b04511fbf348654",
  "c4846485429a7de2a203c48410d20ee20000420000000042010082ad429ccf1b00a493d61c000c58380985af16fb",
  "7f08a968ba69ea181e001864eb0200a493d60000000000d87507050000000182c50268ba43000000eb0200a493d6",
  "0000000000d8750705000000001c0068c461081c00d875070502192404",
]

data Host is Bytes { tenants: List<Tenant<Text>> }

test "a tenant with no floors gives the answers that it did, whichever version began it" {
  saved = try codec.from_hex(saved_in_period.join(""))
  var tenant = each(tenant_in_period(), try bytes.try_decode<Tenant<Text>>(saved))
  expect tenant == tenant_in_period() and tenant.policy().floors == [0]

  // These records name no floor, since such a program's wouldn't.
  expect tenant.close_period(hour(1))
    == Period { recalls: 0, broke_limit: false, recalls_by_cutoff: [1, 0] }
  alternatives = [(1h, 1050, 1), (6h, 50, 0)].map(((cutoff, size, recalls)) => Alternative {
    cutoff,
    is_tried: true,
    saved_bytes: size,
    bytes_to_move: size,
    latest_recalls: recalls,
    worst_recalls: recalls,
  })

  expect tenant.plan(hour(1)) == Plan<Text> { cutoff: 6h, moves: ["B"], alternatives }
  expect tenant.floor() == 0 and tenant.plan(hour(1)).floor() == 0
}

test "a tenant that was saved inside a caller's own record reads back too" {
  var tenant = tenant_in_period()
  tenant.close_period(hour(1))
  saved = try codec.from_hex(saved_in_host.join(""))
  expect bytes.try_decode<Host>(saved) == Host { tenants: [tenant] }
}

test "the latest close that an earlier version made can be repeated" {
  saved = try codec.from_hex(saved_in_host.join(""))
  host = try bytes.try_decode<Host>(saved)
  var tenant = copy host.tenants[0]
  expect tenant.close_period(hour(1)).recalls_by_cutoff == [1, 0] and tenant == host.tenants[0]
}
