// What's known about one page, file or row.

pub type ByteCount = Int where it >= 0
pub type Tier = fast | slow

pub data Item { bytes: ByteCount, tier: Tier, last_used: Moment }

// Returns how long the item had been idle. That's negative for a report that arrives after a later
// one, so it reaches no cutoff.
pub fn Item.mark_used(edit self, at: Moment) -> Duration {
  age = at - @last_used
  @last_used = max(@last_used, at)  // A late report mustn't make the item look idler than it is.
  age
}
