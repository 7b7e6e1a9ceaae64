// What's known about one page, file or row.

pub type ByteCount = Int where it >= 0
pub type Tier = fast | slow

pub data Item { bytes: ByteCount, tier: Tier, last_used: Moment }

pub fn Item.idle_age(self, now: Moment) -> Duration { now - @last_used }

pub fn Item.should_move(self, cutoff: Duration, now: Moment) -> Bool {
  @tier is :fast and @idle_age(now) >= cutoff
}

// Returns how long the item had been idle. That's negative for a report that arrives after a later
// one, so it reaches no cutoff.
pub fn Item.mark_used(edit self, at: Moment) -> Duration {
  age = @idle_age(at)
  @last_used = max(@last_used, at)  // A late report mustn't make the item look idler than it is.
  age
}
