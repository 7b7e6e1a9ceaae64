// The times that the tests use. This isn't a .tests file, since the scripts in test/ use it too.

pub const day = 24h

pub fn hour(n: Int) -> Moment { Moment.epoch() + n * 1h }
