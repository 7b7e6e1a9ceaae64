// Tenants as earlier versions saved them, in hex. Users hold bytes like these, so never write them
// afresh to make a test pass.

import bytes { Bytes }
import codec
import coldcutoff { Tenant }

// A caller's own record, with its tenants inside.
pub data Host is Bytes { tenants: List<Tenant<Text>> }

pub fn read_tenant(sample: [Str]) -> Tenant<Text> { decode<Tenant<Text>>(sample) }

pub fn read_host(sample: [Str]) -> Host { decode<Host>(sample) }

fn decode<T: Bytes<bytes.Anywhere> + Owned>(sample: [Str]) -> T {
  saved = codec.from_hex(sample.join("")) else panic("the sample is hex")
  bytes.try_decode<T>(saved) else panic("the sample reads back")
}

// The first version saved this. It's `seasoned_tenant`, from coldcutoff.tests.
pub const first_version = [
  "84f609e34c6951d65264416184b5b517b9a9e258e918641c00ecba8302e0c02d2f416284b5b517b9a9e258e9",
  "14001c00ecba8302c03b001864860b04bf348654c484429a7de2a103c48410d20ee202004302000085af16fb",
  "7f08a968ba69ea03021832eb0300a493d600000000004827ad0100000000904e5a030000000182c50268ba44",
  "00010000eb0300a493d600000000004827ad0100000000904e5a03000000011b00a493d60114",
]

// These three are from the last version whose closes had no time. With cutoffs of 1, 6 and 24
// hours, it added "a" and "b" at 0, had "b" accessed at 4, and closed.
pub const untimed_with_cutoff = [
  "84f609e34c6951d65264416184b5b517b9a9e258e9186400e0c03b00416284b5b517b9a9e258e918641c00904e5a",
  "03e0c03b0000860b04bf348654c484429a7de2a103c48410d20ee200004301000085af16fb7f08a968ba69ea181e",
  "001864eb0300a493d60000000000d87507050000000060d71d140000000182c50268ba4400000000eb0300a493d6",
  "0000000000d87507050000000060d71d14000000001c00d87507050118c8",
]

// The same tenant, inside a Host.
pub const untimed_in_host = [
  "81e79ba104f609e34c6951d65264416184b5b517b9a9e258e9186400e0c03b00416284b5b517b9a9e258e918641c",
  "00904e5a03e0c03b0000860b04bf348654c484429a7de2a103c48410d20ee200004301000085af16fb7f08a968ba",
  "69ea181e001864eb0300a493d60000000000d87507050000000060d71d140000000182c50268ba4400000000eb03",
  "00a493d60000000000d87507050000000060d71d14000000001c00d87507050118c8",
]

// It then had "b" accessed at 28, and closed again.
pub const untimed_without_cutoff = [
  "84f609e34c6951d65264416184b5b517b9a9e258e9186400e0c03b00416284b5b517b9a9e258e918641c00f02578",
  "17e0c03b0000860b04bf348654c484429a7de2a203c48410d20ee200004301000000004301010185af16fb7f08a9",
  "68ba69ea181e001864eb0300a493d60000000000d87507050000000060d71d140000000182c50268ba4400000000",
  "eb0300a493d60000000000d87507050000000060d71d1400000000e00218c8",
]

// These two are from the last version without floors. The first is `tenant_in_period`, from
// upgrading.tests.
pub const floorless_in_period = [
  "84f609e34c6951d65266414184b5b517b9a9e258e919e8033cff4727ad01e0c03b00414284b5b517b9a9e258e918",
  "323cff67c46108e0c03b00414384b5b517b9a9e258e90a1b00d2496be0c03b0000880b04511fbf348654c4846485",
  "429a7de2a103c48410d20ee2000042000082ad429ccf001c0068c4610885af16fb7f08a968ba69ea181e001864eb",
  "0200a493d60000000000d87507050000000182c50268ba43000100eb0200a493d60000000000d875070500000000",
  "00e001192404",
]

// It then closed the period at 1, and saved the tenant inside a Host.
pub const floorless_in_host = [
  "81e79ba104f609e34c6951d65266414184b5b517b9a9e258e919e8033cff4727ad01e0c03b00414284b5b517b9a9",
  "e258e918323cff67c46108e0c03b00414384b5b517b9a9e258e90a1b00d2496be0c03b0000880b04511fbf348654",
  "c4846485429a7de2a203c48410d20ee20000420000000042010082ad429ccf1b00a493d61c000c58380985af16fb",
  "7f08a968ba69ea181e001864eb0200a493d60000000000d87507050000000182c50268ba43000000eb0200a493d6",
  "0000000000d8750705000000001c0068c461081c00d875070502192404",
]
