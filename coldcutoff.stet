// Tunes how long items must sit idle before they move to slower storage, and how large they must
// be, to save as much space as a limit on recalls allows.
//
// Keep one Tenant for each tenant, and report to it what happens to that tenant's items. It never
// reads a clock or moves anything itself.

pub module

import bytes { Bytes }
import ./core/count
import ./core/floors
import ./core/histogram { Histogram }
import ./core/item as items
import ./core/plan as planning { cold_bytes, due_bytes }
import ./core/tuner as tuning { Beginning, Tuner }

pub type Alternative = planning.Alternative
pub type ByteCount = items.ByteCount
pub type Count = tuning.Count
pub type Cutoffs = histogram.Cutoffs
pub type Floors = floors.Floors
pub type Item = items.Item
pub type Period = tuning.Period
pub type Plan<Id: Owned> = planning.Plan<Id>
pub type Policy = tuning.Policy
pub type Tier = items.Tier

// Why a report was refused. A refused report changes nothing.
pub type Refusal = unknown_item | duplicate_item | already_slow | already_fast | too_many_bytes

Refusal is Shown {
  fn text(self) -> Text {
    match self {
      :unknown_item => "the tenant has no item with that id"
      :duplicate_item => "the tenant already has an item with that id"
      :already_slow => "the item is already in slow storage"
      :already_fast => "the item is already in fast storage"
      :too_many_bytes => "the tenant's total would be more than {Int.max_value()} bytes"
    }
  }
}

// One tenant's items, cutoff and floor. An Id is whatever names an item, such as a page number or a
// path.
pub type Tenant<Id: Key + Owned + Copy> {
  items: Map<Id, Item>,
  pub readonly fast_bytes: Int,
  pub readonly slow_bytes: Int,
  tuner: Tuner,
}
  // Each tier's count is exactly the size of the items that are in it.
  claim @fast_bytes == @items.values().sum(item => if item.tier is :fast { item.bytes } else { 0 })
  claim @slow_bytes == @items.values().sum(item => if item.tier is :slow { item.bytes } else { 0 })
  // Fast and slow bytes add up to the tenant's exact total, which fits in an Int.
  claim @fast_bytes + @slow_bytes == @items.values().sum(item => item.bytes)
  claim @fast_bytes + @slow_bytes <= Int.max_value()
  // Only adding and removing items changes how many there are.
  claim every pub method except [add, remove] { @item_count() == (old self).item_count() }
  // A pin lasts until its item is unpinned or removed.
  claim every pub method except [unpin, remove] { @keeps_pins_of(old self) }
  // An item's last use never goes back, which would make it look colder than it is.
  claim every pub method except [remove] { @keeps_uses_of(old self) }
  // The policy only changes when the caller sets a new limit.
  claim every pub method except [set_recall_limit] { @policy() == (old self).policy() }
  // The cutoff and the history only change when a period closes.
  claim every pub method except [close_period] {
    @cutoff() == (old self).cutoff()
      and @recent_periods() == (old self).recent_periods()
      and @tuner.periods_closed == old @tuner.periods_closed
  }
  // So does what has been tried, and no report changes what the open period tries.
  claim every pub method except [close_period] {
    @tuner.tried_up_to(0) == (old @tuner).tried_up_to(0)
      and @tuner.beginning == old @tuner.beginning
  }
  // Until then, only accesses and recalls change the period's counts.
  claim every pub method except [close_period, record_recall] {
    @tuner.recalls == old @tuner.recalls
  }
  claim every pub method except [close_period, record_recall, record_access] {
    @tuner.ages_at_use == old @tuner.ages_at_use
  }

// A tenant's history can take weeks to gather, so the caller can save it across a restart.
pub Tenant<Id: Bytes<For>> is Bytes

pub fn Tenant.new(policy: Policy) -> Tenant<Id> {
  claim never panics
  claim result.cutoff() is none and result.policy() == policy
  claim result.item_count() == 0 and every id: Id { result.get(id) is none }
  claim result.recent_periods().is_empty() and has_counted_nothing(result.tuner)
  claim result.tuner.beginning is none
    and every cutoff in policy.cutoffs { not result.has_tried(cutoff) }

  Tenant { items: Map(), fast_bytes: 0, slow_bytes: 0, tuner: Tuner.new(policy) }
}

pub fn Tenant.get(self, id: read Id) -> Item? { @items.get(id) }

pub fn Tenant.item_count(self) -> Int { @items.size }

pub fn Tenant.total_bytes(self) -> Int {
  claim result == @items.values().sum(item => item.bytes)

  @fast_bytes + @slow_bytes
}

// How long an item has to be idle to be proposed. This is none, and nothing is proposed, during the
// warm-up and whenever no pair that has been tried is cautious enough.
pub fn Tenant.cutoff(self) -> Duration? {
  claim if result is some(cutoff) { @policy().cutoffs.has(cutoff) and cutoff > 0s }
  claim if result is some(cutoff) { @has_tried(cutoff) }

  @tuner.cutoff
}

// How many bytes an item has to have to be proposed. This is none whenever the cutoff is.
pub fn Tenant.floor(self) -> Int? { @tuner.floor() }

pub fn Tenant.policy(self) -> read Policy { @tuner.policy }

// The periods that the pair in force was chosen from, oldest first.
pub fn Tenant.recent_periods(self) -> [Period] { @tuner.recent }

// Starts tracking an item that's in fast storage. For an item that's older than the Tenant, give
// the time that it was really last used, if you know it.
pub fn Tenant.add(edit self, id: read Id, bytes: ByteCount, last_used: Moment) fails Refusal {
  claim never panics
  claim succeeds
    == ((old self).get(id) is none and (old self).total_bytes() + bytes <= Int.max_value())
  claim if succeeds {
    @get(id) == Item { bytes, tier: :fast, last_used } and @differs_only_at(id, old self)
  } else {
    identical(self, old self)
  }

  claim if fails {
    if (old self).get(id) is none { fails :too_many_bytes } else { fails :duplicate_item }
  }

  claim @item_count() == (old self).item_count() + Int(succeeds)

  if @items.has(id) { fail :duplicate_item }
  if not @has_room_for(bytes) { fail :too_many_bytes }
  @items[id] = Item { bytes, tier: :fast, last_used }
  @fast_bytes += bytes
}

// Changes an item's size, in whichever tier it's in. This isn't a use, so report a write as an
// access too.
pub fn Tenant.resize(edit self, id: read Id, bytes: ByteCount) fails Refusal {
  claim never panics
  claim if (old self).get(id) is some(was)
      and (old self).total_bytes() - was.bytes + bytes <= Int.max_value() {
    succeeds and @get(id) == Item { ..was, bytes } and @differs_only_at(id, old self)
  } else {
    fails and identical(self, old self)
  }

  claim if fails {
    if (old self).get(id) is none { fails :unknown_item } else { fails :too_many_bytes }
  }

  item = @get(id) else fail :unknown_item
  growth = bytes - item.bytes
  if not @has_room_for(growth) { fail :too_many_bytes }
  @items[id].bytes = bytes
  match item.tier {
    :fast => @fast_bytes += growth
    :slow => @slow_bytes += growth
  }
}

// Stops tracking an item and returns it, or returns none if there's no such item.
pub fn Tenant.remove(edit self, id: read Id) -> ignorable Item? {
  claim never panics
  claim result == (old self).get(id) and @get(id) is none and @differs_only_at(id, old self)
  claim @item_count() == (old self).item_count() - Int(result is not none)

  item = try @items.swap_remove(id)
  match item.tier {
    :fast => @fast_bytes -= item.bytes
    :slow => @slow_bytes -= item.bytes
  }

  item
}

// Keeps an item from being proposed until it's unpinned. Pins don't nest, and a slow item stays
// slow until it's recalled.
pub fn Tenant.pin(edit self, id: read Id, at: Moment) fails Refusal {
  claim never panics
  claim if (old self).get(id) is some(was) {
    succeeds
      and @get(id) == Item { ..was, pinned_since: was.pinned_since else at }
      and @differs_only_at(id, old self)
  } else {
    fails :unknown_item and identical(self, old self)
  }

  edit item = @items.get(id) else fail :unknown_item
  if not item.is_pinned() { item.pinned_since = at }
}

pub fn Tenant.unpin(edit self, id: read Id) fails Refusal {
  claim never panics
  claim if (old self).get(id) is some(was) {
    succeeds and @get(id) == Item { ..was, pinned_since: none } and @differs_only_at(id, old self)
  } else {
    fails :unknown_item and identical(self, old self)
  }

  edit item = @items.get(id) else fail :unknown_item
  item.pinned_since = none
}

// Reports that an item has moved to slow storage. It needn't have been proposed, since the counts
// have to follow where the bytes really are.
pub fn Tenant.record_move(edit self, id: read Id) fails Refusal {
  claim never panics
  claim if (old self).get(id) is some(was) and was.tier is :fast {
    succeeds and @get(id) == Item { ..was, tier: :slow } and @differs_only_at(id, old self)
  } else {
    fails and identical(self, old self)
  }

  claim if fails {
    if (old self).get(id) is none { fails :unknown_item } else { fails :already_slow }
  }

  edit item = @items.get(id) else fail :unknown_item
  if item.tier is :slow { fail :already_slow }
  item.tier = :slow
  @fast_bytes -= item.bytes
  @slow_bytes += item.bytes
}

// Reports that an item was used. It stays in the tier that it's in.
pub fn Tenant.record_access(edit self, id: read Id, at: Moment) fails Refusal {
  claim never panics except [count.overflow]
  claim if (old self).get(id) is some(was) {
    succeeds
      and @get(id) == Item { ..was, last_used: max(was.last_used, at) }
      and @differs_only_at(id, old self)
  } else {
    fails :unknown_item and identical(self, old self)
  }

  claim if (old self).get(id) is some(was) { counted_use(old @tuner, @tuner, was, at) }

  edit item = @items.get(id) else fail :unknown_item
  record_use(edit @tuner, edit item, at)
}

// Reports that an item was fetched back to fast storage. That's a use of it too, or it would be
// proposed again at once.
pub fn Tenant.record_recall(edit self, id: read Id, at: Moment) fails Refusal {
  claim never panics except [count.overflow]
  claim if (old self).get(id) is some(was) and was.tier is :slow {
    succeeds
      and @get(id) == Item { ..was, tier: :fast, last_used: max(was.last_used, at) }
      and @differs_only_at(id, old self)
  } else {
    fails and identical(self, old self)
  }

  claim if fails {
    if (old self).get(id) is none { fails :unknown_item } else { fails :already_fast }
  }

  claim if succeeds and (old self).get(id) is some(was) {
    @tuner.recalls == old @tuner.recalls + 1 and counted_use(old @tuner, @tuner, was, at)
  }

  edit item = @items.get(id) else fail :unknown_item
  if item.tier is :fast { fail :already_fast }
  record_use(edit @tuner, edit item, at)
  @tuner.count_recall()
  item.tier = :fast
  @slow_bytes -= item.bytes
  @fast_bytes += item.bytes
}

// Ends the period that's open at this time, begins the next, and chooses its cutoff and floor. Call
// it at a steady interval, even if nothing has happened, since the recall limit is for one period.
// It looks at every item.
pub fn Tenant.close_period(edit self, at: Moment) -> ignorable Period {
  claim never panics except [count.overflow]

  // The period holds exactly what was counted, and the next one starts from nothing.
  claim result.recalls == old @tuner.recalls
  claim result.broke_limit == (result.recalls > @policy().recall_limit)
  claim result.recalls_by_cutoff.size == @policy().cutoffs.size
  claim every i, recalls in result.recalls_by_cutoff {
    recalls == (old @tuner.ages_at_use).reaching(i)
  }

  claim has_counted_nothing(@tuner)

  // Just that one period joins the history, and the oldest leaves only if the window is full.
  spec history = (old self).recent_periods() + [result]
  claim @recent_periods() == history[max(0, history.size - @policy().window)..]
  claim @tuner.periods_closed == old @tuner.periods_closed + 1

  // A cutoff has been tried if it had been before, or if this period tried it. One with no known
  // beginning tries nothing, and nor does one that doesn't end later than it began.
  claim every cutoff in @policy().cutoffs {
    @has_tried(cutoff) == ((old self).has_tried(cutoff) or (old self).is_trying(cutoff, at))
  }

  // The next period begins now, and is to try just the cutoffs that an unpinned item has reached.
  claim @tuner.beginning is some(next) and next.at == at and every cutoff in @policy().cutoffs {
    (next.idle_age >= cutoff) == any id: Id {
      @get(id) is some(item) and item.pinned_since is none and at - item.last_used >= cutoff
    }
  }

  // The new cutoff is one that's allowed, and no shorter one is.
  claim if @cutoff() is some(chosen) {
    any i, cutoff in @policy().cutoffs {
      cutoff == chosen and @tuner.allows(i, result, (old self).cutoff())
    }
  }

  claim every i, cutoff in @policy().cutoffs {
    if @tuner.allows(i, result, (old self).cutoff()) {
      @cutoff() is some(chosen) and chosen <= cutoff
    }
  }

  // A period that breaks the recall limit never shortens the cutoff, or sets one if there was none.
  claim if result.recalls > @policy().recall_limit and @cutoff() is some(next) {
    (old self).cutoff() is some(previous) and next >= previous
  }

  // If the cutoff in force would have broken the limit, it's given up for a longer one or for none,
  // even if the caller moved nothing and so had no recalls.
  claim every i, cutoff in @policy().cutoffs {
    if (old self).cutoff() == cutoff and result.recalls_by_cutoff[i] > @policy().recall_limit {
      if @cutoff() is some(next) { next > cutoff }
    }
  }

  // These two don't go through `allows`, in case that's wrong. The new cutoff would have kept the
  // limit in this period, and at a percentile of 100, in every recent one.
  claim if @cutoff() is some(chosen) {
    any i, cutoff in @policy().cutoffs {
      cutoff == chosen
        and result.recalls_by_cutoff[i] <= @policy().recall_limit
        and (@policy().percentile < 100 or @always_kept_limit(i))
    }
  }

  // And no space is wasted. If the warm-up is over and the limit wasn't broken, a tried cutoff that
  // always kept it is never passed over for a longer one, or for none.
  claim if @tuner.periods_closed >= @policy().warm_up and not result.broke_limit {
    every i, cutoff in @policy().cutoffs {
      if @has_tried(cutoff) and @always_kept_limit(i) {
        @cutoff() is some(chosen) and chosen <= cutoff
      }
    }
  }

  claim identical(@items, old @items)

  ages = items.longest_idle_ages(@items, @policy().floors, at)
  beginning = Beginning { at, idle_age: ages[0], higher_idle_ages: ages[1..] }

  // Adding up the savings is most of a close's work. With one floor, a longer cutoff never saves
  // more, so calling them all a tie gives the same choice.
  savings = if @policy().floors.size == 1 {
    List.filled(1, List.filled(@policy().cutoffs.size, 0))
  } else {
    planning.savings_of(@items, @policy(), at).saved
  }

  @tuner.close_period(beginning, savings)
}

// Returns the items to move, and what each pair would save. It looks at every item. An item
// counts as fast, and is proposed again, until its move is reported.
pub fn Tenant.plan(self, now: Moment) -> Plan<Id> {
  claim never panics
  claim result.cutoff == @cutoff()

  // A pinned item is never proposed.
  claim every id in result.moves { @get(id) is some(item) and item.pinned_since is none }

  // An item that was used more recently than the cutoff is never proposed.
  claim every id in result.moves {
    @get(id) is some(item) and @cutoff() is some(cutoff) and now - item.last_used >= cutoff
  }

  // Whatever the cutoff is, an item that's in use at this moment is never proposed.
  claim every id in result.moves { @get(id) is some(item) and item.last_used < now }

  // The items that should move are proposed, once each, and no others.
  claim every id: Id { result.moves.has(id) == @should_move(id, now) }
  claim every i, id in result.moves {
    every earlier in 0..i { result.moves[earlier] != id }
  }

  // Each cutoff's savings are exact.
  claim result.alternatives.size == @policy().cutoffs.size
  claim every i, other in result.alternatives {
    other.cutoff == @policy().cutoffs[i]
      and other.saved_bytes
        == @items.values().sum(item => cold_bytes(item, other.cutoff, other.floor, now))
      and other.bytes_to_move
        == @items.values().sum(item => due_bytes(item, other.cutoff, other.floor, now))
  }

  // So are its recalls in the latest period and in the worst recent one.
  claim every i, other in result.alternatives {
    if @recent_periods().last() is some(latest) {
      other.latest_recalls == latest.recalls_by_cutoff[i]
        and other.worst_recalls is some(worst)
        and @recent_periods().any(period => period.recalls_by_cutoff[i] == worst)
        and @recent_periods().all(period => period.recalls_by_cutoff[i] <= worst)
    } else {
      other.latest_recalls is none and other.worst_recalls is none
    }
  }

  claim every other in result.alternatives { other.is_tried == @has_tried(other.cutoff) }

  Plan {
    cutoff: @cutoff(),
    min_bytes: @floor() else 0,
    moves: if @cutoff() is some(cutoff) and @floor() is some(floor) {
      planning.moves(@items, cutoff, floor, now)
    } else {
      []
    },
    alternatives: planning.alternatives(@items, @tuner, now),
  }
}

// Whether a plan made now would propose this item. If a plan takes a while to carry out, ask this
// just before each move.
pub fn Tenant.should_move(self, id: read Id, now: Moment) -> Bool {
  claim never panics
  claim result
    == (@get(id) is some(item)
      and @cutoff() is some(cutoff)
      and item.tier is :fast
      and item.pinned_since is none
      and now - item.last_used >= cutoff)

  @get(id) is some(item)
    and @cutoff() is some(cutoff)
    and @floor() is some(floor)
    and item.should_move(cutoff, floor, now)
}

// Changes the limit, for the period that's open and those after it.
pub fn Tenant.set_recall_limit(edit self, limit: Count) {
  claim never panics
  claim @policy() == Policy { ..(old self).policy(), recall_limit: limit }
  claim identical(@items, old @items)

  @tuner.set_recall_limit(limit)
}

fn record_use(edit tuner: Tuner, edit item: Item, at: Moment) {
  age = item.mark_used(at)
  if item.top_level(tuner.policy.floors) is some(top) { tuner.count_use(age, top) }
}

fn Tenant.has_room_for(self, growth: Int) -> Bool { @total_bytes().checked_add(growth) is not none }

// Whether every item but this one is as it was.
pub spec fn Tenant.differs_only_at(self, id: Id, before: Tenant<Id>) -> Bool {
  every other: Id { other == id or @get(other) == before.get(other) }
}

// Whether the open period tries this cutoff, if it ends at this time.
pub spec fn Tenant.is_trying(self, cutoff: Duration, end: Moment) -> Bool {
  @tuner.beginning is some(began) and began.at < end and began.idle_age >= cutoff
}

pub spec fn Tenant.has_tried(self, cutoff: Duration) -> Bool { cutoff <= @tuner.tried_up_to(0) }

// Whether every item that was pinned still is.
spec fn Tenant.keeps_pins_of(self, before: Tenant<Id>) -> Bool {
  every id: Id {
    if before.get(id) is some(was) and was.pinned_since is not none {
      @get(id) is some(item) and item.pinned_since is not none
    }
  }
}

// Whether every item is still here, with the same last use or a later one.
spec fn Tenant.keeps_uses_of(self, before: Tenant<Id>) -> Bool {
  every id: Id {
    if before.get(id) is some(was) { @get(id) is some(item) and item.last_used >= was.last_used }
  }
}

// Whether the cutoff at this position would have kept the limit in every recent period.
spec fn Tenant.always_kept_limit(self, position: Int) -> Bool {
  require 0 <= position < @policy().cutoffs.size

  every period in @recent_periods() { period.recalls_by_cutoff[position] <= @policy().recall_limit }
}

// Whether the open period has no recalls yet, either reported or under any cutoff.
spec fn has_counted_nothing(tuner: Tuner) -> Bool {
  tuner.recalls == 0
    and every i in 0..tuner.policy.cutoffs.size { tuner.ages_at_use.reaching(i) == 0 }
}

// Whether a use of this item added one recall to each cutoff that would have moved it, and none to
// the rest. Those are the cutoffs that it reached by the time it was used, and by the time of any
// pin.
spec fn counted_use(before: Tuner, after: Tuner, item: Item, at: Moment) -> Bool {
  after.policy == before.policy and every i, cutoff in before.policy.cutoffs {
    had_moved = at - item.last_used >= cutoff
      and if item.pinned_since is some(pinned) { pinned - item.last_used >= cutoff }
    after.ages_at_use.reaching(i) == before.ages_at_use.reaching(i) + Int(had_moved)
  }
}
