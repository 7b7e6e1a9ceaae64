// What's kept for each floor is saved in two fields: one for the lowest floor, and a `higher_` list
// for the rest. That way, what was saved before there were floors reads back as it is, with no
// `upgrade`. Only tuner/period.stet and tuner/state.stet name such fields, and all other code goes
// by a floor's level.

pub fn at_level<T>(lowest: read T, higher: [T], level: Int) -> read T {
  proved require 0 <= level <= higher.size

  if level == 0 { lowest } else { higher[level - 1] }
}

// Takes a value for each floor, and returns the two fields.
pub fn split<T: Owned + Copy>(values: [T]) -> (T, List<T>) {
  proved require values.size > 0

  (values[0], values[1..])
}
