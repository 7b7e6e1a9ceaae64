// What's known about one page, file or row.

pub type ByteCount = Int where it >= 0
pub type Tier = fast | slow

pub data Item { bytes: ByteCount, tier: Tier, last_used: Moment }

// A report that arrives late mustn't make the item look idler than it is.
pub fn Item.mark_used(edit self, at: Moment) { @last_used = max(@last_used, at) }
