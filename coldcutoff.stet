// Tunes how long items must sit idle before they move to slower storage, and how large they must
// be, to save as much space as a limit on recalls allows.
//
// Keep one Tenant for each tenant, and report to it what happens to that tenant's items. It never
// reads a clock or moves anything itself.

pub module

import bytes { Bytes }
import ./core/count
import ./core/floors
import ./core/freeing
import ./core/histogram { Histogram }
import ./core/item as items
import ./core/plan as planning
import ./core/tuner as tuning { Pair, Tuner, recalls_of }

part specs/close

pub type Alternative = planning.Alternative
pub type ByteCount = items.ByteCount
pub type Count = tuning.Count
pub type Cutoffs = histogram.Cutoffs
pub type Floors = floors.Floors
pub type FreeingPlan<Id: Owned> = freeing.FreeingPlan<Id>
pub type Item = items.Item
pub type Period = tuning.Period
pub type Plan<Id: Owned> = planning.Plan<Id>
pub type Policy = tuning.Policy
pub type Tier = items.Tier

// Why a report was refused. A refused report changes nothing.
pub type Refusal = unknown_item | duplicate_item | already_slow | already_fast | too_many_bytes

Refusal is Shown {
  fn text(self) -> Text {
    match self {
      :unknown_item => "the tenant has no item with that id"
      :duplicate_item => "the tenant already has an item with that id"
      :already_slow => "the item is already in slow storage"
      :already_fast => "the item is already in fast storage"
      :too_many_bytes => "the tenant's total would be more than {Int.max_value()} bytes"
    }
  }
}

// One tenant's items, cutoff and floor. An Id is whatever names an item, such as a page number or a
// path.
pub type Tenant<Id: Key + Owned + Copy> {
  items: Map<Id, Item>,
  pub readonly fast_bytes: Int,
  pub readonly slow_bytes: Int,
  tuner: Tuner,
}
  // Each tier's count is exactly the size of the items that are in it.
  claim @fast_bytes == @items.values().sum(item => if item.tier is :fast { item.bytes } else { 0 })
  claim @slow_bytes == @items.values().sum(item => if item.tier is :slow { item.bytes } else { 0 })
  // Fast and slow bytes add up to the tenant's exact total, which fits in an Int.
  claim @fast_bytes + @slow_bytes == @items.values().sum(item => item.bytes)
  claim @fast_bytes + @slow_bytes <= Int.max_value()
  // Only adding and removing items changes how many there are.
  claim every pub method except [add, remove] { @item_count() == (old self).item_count() }
  // A pin lasts until its item is unpinned or removed.
  claim every pub method except [unpin, remove] { @keeps_pins_of(old self) }
  // An item's last use never goes back, which would make it look colder than it is.
  claim every pub method except [remove] { @keeps_uses_of(old self) }
  // The policy only changes when the caller sets a new limit.
  claim every pub method except [set_recall_limit] { @policy() == (old self).policy() }
  // The pair and the history only change when a period closes.
  claim every pub method except [close_period] {
    @cutoff() == (old self).cutoff()
      and @floor() == (old self).floor()
      and @recent_periods() == (old self).recent_periods()
      and @tuner.periods_closed == old @tuner.periods_closed
  }
  // So does what has been tried, and no report changes what the open period tries.
  claim every pub method except [close_period] {
    @tuner.beginning == old @tuner.beginning and every level in 0..@policy().floors.size {
      @tuner.tried_up_to(level) == (old @tuner).tried_up_to(level)
    }
  }
  // Until then, only accesses and recalls change the period's counts.
  claim every pub method except [close_period, record_recall] {
    @open_period_recalls() == (old self).open_period_recalls()
  }
  claim every pub method except [close_period, record_recall, record_access] {
    @tuner.bands() == (old @tuner).bands()
  }

// A tenant's history can take weeks to gather, so the caller can save it across a restart.
pub Tenant<Id: Bytes<For>> is Bytes

pub fn Tenant.new(policy: Policy) -> Tenant<Id> {
  claim never panics
  claim result.cutoff() is none and result.policy() == policy
  claim result.item_count() == 0 and every id: Id { result.get(id) is none }
  claim result.recent_periods().is_empty() and result.tuner.has_counted_nothing()
  claim result.tuner.beginning is none and every level in 0..policy.floors.size {
    every cutoff in policy.cutoffs { not result.has_tried_pair(cutoff, level) }
  }

  Tenant { items: Map(), fast_bytes: 0, slow_bytes: 0, tuner: Tuner.new(policy) }
}

pub fn Tenant.get(self, id: read Id) -> Item? { @items.get(id) }

pub fn Tenant.item_count(self) -> Int { @items.size }

pub fn Tenant.total_bytes(self) -> Int {
  claim result == @items.values().sum(item => item.bytes)

  @fast_bytes + @slow_bytes
}

// How long an item has to be idle to be proposed. This is none, and nothing is proposed, during the
// warm-up and whenever the latest close found no pair that it could choose.
pub fn Tenant.cutoff(self) -> Duration? {
  claim if result is some(cutoff) { @policy().cutoffs.has(cutoff) and cutoff > 0s }
  claim if result is some(cutoff) {
    any level, floor in @policy().floors { @floor() == floor and @has_tried_pair(cutoff, level) }
  }

  claim result == @tuner.pair_index().map(index => @policy().cutoffs[index.position])

  @tuner.cutoff
}

// How many bytes an item has to have to be proposed. This is none whenever the cutoff is.
pub fn Tenant.floor(self) -> Int? {
  claim (result is none) == (@tuner.cutoff is none)
  claim if result is some(floor) { @policy().floors.has(floor) }
  claim result == @tuner.pair_index().map(index => @policy().floors[index.level])

  @tuner.floor()
}

pub fn Tenant.policy(self) -> read Policy { @tuner.policy }

// The periods that the pair in force was chosen from, oldest first.
pub fn Tenant.recent_periods(self) -> [Period] { @tuner.recent }

// How many recalls have been reported in the period that's open. Nothing is proposed while that's
// more than the limit.
pub fn Tenant.open_period_recalls(self) -> Int { @tuner.recalls }

// Starts tracking an item that's in fast storage. For an item that's older than the Tenant, give
// the time that it was really last used, if you know it.
pub fn Tenant.add(edit self, id: read Id, bytes: ByteCount, last_used: Moment) fails Refusal {
  claim never panics
  claim succeeds
    == ((old self).get(id) is none and (old self).total_bytes() + bytes <= Int.max_value())
  claim if succeeds {
    @get(id) == Item { bytes, tier: :fast, last_used } and @differs_only_at(id, old self)
  } else {
    identical(self, old self)
  }

  claim if fails {
    if (old self).get(id) is none { fails :too_many_bytes } else { fails :duplicate_item }
  }

  claim @item_count() == (old self).item_count() + Int(succeeds)

  if @items.has(id) { fail :duplicate_item }
  if not @has_room_for(bytes) { fail :too_many_bytes }
  @items[id] = Item { bytes, tier: :fast, last_used }
  @fast_bytes += bytes
}

// Changes an item's size, in whichever tier it's in. This isn't a use, so report a write as an
// access too, and do that first. A use goes by the size just before its report, so a resize to
// below a floor would hide it from that floor. Too short a cutoff could then be chosen, and the
// item be moved and recalled again and again.
pub fn Tenant.resize(edit self, id: read Id, bytes: ByteCount) fails Refusal {
  claim never panics
  claim if (old self).get(id) is some(was)
      and (old self).total_bytes() - was.bytes + bytes <= Int.max_value() {
    succeeds and @get(id) == Item { ..was, bytes } and @differs_only_at(id, old self)
  } else {
    fails and identical(self, old self)
  }

  claim if fails {
    if (old self).get(id) is none { fails :unknown_item } else { fails :too_many_bytes }
  }

  item = @get(id) else fail :unknown_item
  growth = bytes - item.bytes
  if not @has_room_for(growth) { fail :too_many_bytes }
  @items[id].bytes = bytes
  match item.tier {
    :fast => @fast_bytes += growth
    :slow => @slow_bytes += growth
  }
}

// Stops tracking an item and returns it, or returns none if there's no such item.
pub fn Tenant.remove(edit self, id: read Id) -> ignorable Item? {
  claim never panics
  claim result == (old self).get(id) and @get(id) is none and @differs_only_at(id, old self)
  claim @item_count() == (old self).item_count() - Int(result is not none)

  item = try @items.swap_remove(id)
  match item.tier {
    :fast => @fast_bytes -= item.bytes
    :slow => @slow_bytes -= item.bytes
  }

  item
}

// Keeps an item from being proposed until it's unpinned. Pins don't nest, and a slow item stays
// slow until it's recalled.
pub fn Tenant.pin(edit self, id: read Id, at: Moment) fails Refusal {
  claim never panics
  claim if (old self).get(id) is some(was) {
    succeeds
      and @get(id) == Item { ..was, pinned_since: was.pinned_since else at }
      and @differs_only_at(id, old self)
  } else {
    fails :unknown_item and identical(self, old self)
  }

  edit item = @items.get(id) else fail :unknown_item
  if not item.is_pinned() { item.pinned_since = at }
}

pub fn Tenant.unpin(edit self, id: read Id) fails Refusal {
  claim never panics
  claim if (old self).get(id) is some(was) {
    succeeds and @get(id) == Item { ..was, pinned_since: none } and @differs_only_at(id, old self)
  } else {
    fails :unknown_item and identical(self, old self)
  }

  edit item = @items.get(id) else fail :unknown_item
  item.pinned_since = none
}

// Reports that an item has moved to slow storage. It needn't have been proposed, since the counts
// have to follow where the bytes really are.
pub fn Tenant.record_move(edit self, id: read Id) fails Refusal {
  claim never panics
  claim if (old self).get(id) is some(was) and was.tier is :fast {
    succeeds and @get(id) == Item { ..was, tier: :slow } and @differs_only_at(id, old self)
  } else {
    fails and identical(self, old self)
  }

  claim if fails {
    if (old self).get(id) is none { fails :unknown_item } else { fails :already_slow }
  }

  edit item = @items.get(id) else fail :unknown_item
  if item.tier is :slow { fail :already_slow }
  item.tier = :slow
  @fast_bytes -= item.bytes
  @slow_bytes += item.bytes
}

// Reports that an item was used. It stays in the tier that it's in.
pub fn Tenant.record_access(edit self, id: read Id, at: Moment) fails Refusal {
  claim never panics except [count.overflow]
  claim if (old self).get(id) is some(was) {
    succeeds
      and @get(id) == Item { ..was, last_used: max(was.last_used, at) }
      and @differs_only_at(id, old self)
  } else {
    fails :unknown_item and identical(self, old self)
  }

  claim if (old self).get(id) is some(was) { counted_use(old @tuner, @tuner, was, at) }

  edit item = @items.get(id) else fail :unknown_item
  record_use(edit @tuner, edit item, at)
}

// Reports that an item was fetched back to fast storage. That's a use of it too, or it would be
// proposed again at once.
pub fn Tenant.record_recall(edit self, id: read Id, at: Moment) fails Refusal {
  claim never panics except [count.overflow]
  claim if (old self).get(id) is some(was) and was.tier is :slow {
    succeeds
      and @get(id) == Item { ..was, tier: :fast, last_used: max(was.last_used, at) }
      and @differs_only_at(id, old self)
  } else {
    fails and identical(self, old self)
  }

  claim if fails {
    if (old self).get(id) is none { fails :unknown_item } else { fails :already_fast }
  }

  claim if succeeds and (old self).get(id) is some(was) {
    @open_period_recalls() == (old self).open_period_recalls() + 1
      and counted_use(old @tuner, @tuner, was, at)
  }

  edit item = @items.get(id) else fail :unknown_item
  if item.tier is :fast { fail :already_fast }
  record_use(edit @tuner, edit item, at)
  @tuner.count_recall()
  item.tier = :fast
  @slow_bytes -= item.bytes
  @fast_bytes += item.bytes
}

// Ends the period that's open at this time, begins the next, and chooses its cutoff and floor. Call
// it at a steady interval, even if nothing has happened, since the recall limit is for one period.
// It looks at every item.
//
// A close with exactly the time of the latest close is a repeat. It changes nothing and returns
// that close's period again, so retry a close with its original time.
pub fn Tenant.close_period(edit self, at: Moment) -> ignorable Period {
  // These hold of every close, even a repeat. specs/close.stet defines their terms.
  claim never panics except [count.overflow]
  claim identical(@items, old @items)
  claim @was_last_closed_at(at) and @recent_periods().last() == result and @tuner.fits(result)
  claim @marked_tried_pairs(old self, at)
  claim if result.recalls > @policy().recall_limit { @got_no_bolder(old self) }

  // A repeat changes nothing.
  spec is_repeat = (old self).was_last_closed_at(at)
  claim if is_repeat { identical(self, old self) }

  // Any other close ends a period, and chooses a pair.
  claim if not is_repeat {
    (old self).has_counted(result) and @added_to_history(old self, result)
  }

  claim if not is_repeat { @began_period(at) }
  claim if not is_repeat { @chose_best_allowed_pair(old self, result, at) }
  claim if not is_repeat { @chose_within_limit(result) }
  claim if not is_repeat { @wasted_no_space(result, at) }
  claim if not is_repeat { @gave_up_failing_pair(old self, result) } by {
    tuning.no_bolder_pairs_kept_limit(@tuner, result)
  }

  if @tuner.repeated_period(at) is some(repeated) { return repeated }

  idle_ages = items.longest_idle_ages(@items, @policy().floors, at)
  @tuner.close_period(at, idle_ages, planning.ranking(@items, @policy(), at))
}

// Returns the items to move, and what each pair would save. It looks at every item. An item
// counts as fast, and is proposed again, until its move is reported. While the open period's
// recalls are over the limit, there are no items to move, and the rest is as usual.
pub fn Tenant.plan(self, now: Moment) -> Plan<Id> {
  claim never panics
  claim result.cutoff == @cutoff() and result.floor() == @floor()

  // A pinned item is never proposed.
  claim every id in result.moves { @get(id) is some(item) and item.pinned_since is none }

  // An item that was used more recently than the cutoff is never proposed.
  claim every id in result.moves {
    @get(id) is some(item) and @cutoff() is some(cutoff) and now - item.last_used >= cutoff
  }

  // An item that's smaller than the floor is never proposed.
  claim every id in result.moves {
    @get(id) is some(item) and @floor() is some(floor) and item.bytes >= floor
  }

  // Nothing is proposed while the open period's recalls are over the limit.
  claim if @open_period_recalls() > @policy().recall_limit { result.moves.is_empty() }

  // Whatever the cutoff is, an item that's in use at this moment is never proposed.
  claim every id in result.moves { @get(id) is some(item) and item.last_used < now }

  // The items that should move are proposed, once each, and no others.
  claim every id: Id { result.moves.has(id) == @should_move(id, now) }
  claim every i, id in result.moves {
    every earlier in 0..i { result.moves[earlier] != id }
  }

  // Each pair has its place among the alternatives, and what's shown there is exact.
  spec width = @policy().cutoffs.size
  claim result.alternatives.size == @policy().floors.size * width
  claim every i, other in result.alternatives {
    planning.describes(other, i / width, i % width, @items, @tuner, now)
  }

  Plan {
    cutoff: @cutoff(),
    min_bytes: @floor() else 0,
    moves: if @pair_to_propose_by() is some(pair) {
      planning.moves(@items, pair.cutoff, pair.floor, now)
    } else {
      []
    },
    alternatives: planning.alternatives(@items, @tuner, now),
  }
}

// Returns the items to move to free this many bytes, longest idle first, and stops as soon as they
// add up to that. It only takes items that `plan` would propose, so it can fall short. It looks at
// every item.
pub fn Tenant.plan_to_free(self, amount: ByteCount, now: Moment) -> FreeingPlan<Id> {
  claim never panics

  // However much is asked for, it never takes an item that a plan would leave alone, one that's in
  // use at this moment or one that frees nothing. Nor does it promise bytes that aren't there.
  claim every id in result.moves { @should_move(id, now) }
  claim every id in result.moves {
    @get(id) is some(item) and item.last_used < now and item.bytes > 0
  }

  claim result.freed_bytes <= @fast_bytes

  // While the open period's recalls are over the limit, it's wholly short.
  claim if @open_period_recalls() > @policy().recall_limit {
    result.moves.is_empty() and result.shortfall == amount
  }

  // The bytes are exactly those of the proposed items, each once, and the shortfall is exact.
  claim result.moves.all_distinct(id => id)
  claim result.freed_bytes == freeing.size_of(result.moves, @items)
  claim result.shortfall
    == if result.freed_bytes < amount { amount - result.freed_bytes } else { 0 }

  // They come in order, and without the last of them, the amount wouldn't be reached.
  claim every i, id in result.moves {
    every earlier in 0..i { freeing.may_precede(result.moves[earlier], id, @items, now) }
  }

  claim if result.moves.last() is some(id) {
    @get(id) is some(item) and result.freed_bytes - item.bytes < amount
  }

  // An item that could help is only left out if the amount is reached before its turn.
  claim every id: Id {
    if @should_move(id, now) and @get(id)?.bytes != 0 and not result.moves.has(id) {
      result.shortfall == 0
        and every taken in result.moves { freeing.may_precede(taken, id, @items, now) }
    }
  }

  if @pair_to_propose_by() is some(pair) {
    freeing.plan(@items, pair.cutoff, pair.floor, amount, now)
  } else {
    FreeingPlan { moves: [], freed_bytes: 0, shortfall: amount }
  }
}

// Whether a plan made now would propose this item. If a plan takes a while to carry out, ask this
// just before each move.
pub fn Tenant.should_move(self, id: read Id, now: Moment) -> Bool {
  claim never panics
  claim result
    == (@get(id) is some(item)
      and @cutoff() is some(cutoff)
      and @floor() is some(floor)
      and item.bytes >= floor
      and item.tier is :fast
      and item.pinned_since is none
      and now - item.last_used >= cutoff
      and @open_period_recalls() <= @policy().recall_limit)

  @get(id) is some(item)
    and @pair_to_propose_by() is some(pair)
    and item.should_move(pair.cutoff, pair.floor, now)
}

// Changes the limit, for the period that's open and those after it. If the open period's recalls
// are over the new limit, proposals stop at once, and if they no longer are, they start again.
pub fn Tenant.set_recall_limit(edit self, limit: Count) {
  claim never panics
  claim @policy() == Policy { ..(old self).policy(), recall_limit: limit }
  claim identical(@items, old @items)

  @tuner.set_recall_limit(limit)
}

// The pair in force, or none if nothing may be proposed.
fn Tenant.pair_to_propose_by(self) -> Pair? {
  if @tuner.is_over_limit() { return none }
  Pair { cutoff: try @cutoff(), floor: try @floor() }
}

fn record_use(edit tuner: Tuner, edit item: Item, at: Moment) {
  claim counted_use(old tuner, tuner, old item, at)

  age = item.mark_used(at)
  if item.top_level(tuner.policy.floors) is some(top) { tuner.count_use(age, top) }
}

fn Tenant.has_room_for(self, growth: Int) -> Bool { @total_bytes().checked_add(growth) is not none }

// Whether every item but this one is as it was.
pub spec fn Tenant.differs_only_at(self, id: Id, before: Tenant<Id>) -> Bool {
  every other: Id { other == id or @get(other) == before.get(other) }
}

// Whether the latest close had this time, so that another with it would be a repeat.
pub spec fn Tenant.was_last_closed_at(self, at: Moment) -> Bool {
  @tuner.periods_closed > 0 and @tuner.beginning is some(began) and began.at == at
}

// Whether the open period tries this cutoff with the floor at this level, if it ends at this time.
pub spec fn Tenant.is_trying_pair(self, cutoff: Duration, level: Int, end: Moment) -> Bool {
  require 0 <= level < @policy().floors.size

  @tuner.beginning is some(began) and began.at < end and began.idle_age_at(level) >= cutoff
}

pub spec fn Tenant.has_tried_pair(self, cutoff: Duration, level: Int) -> Bool {
  require 0 <= level < @policy().floors.size

  cutoff <= @tuner.tried_up_to(level)
}

// The same two for the lowest floor, which is all that a caller with no floors needs in its claims.
pub spec fn Tenant.is_trying(self, cutoff: Duration, end: Moment) -> Bool {
  @is_trying_pair(cutoff, 0, end)
}

pub spec fn Tenant.has_tried(self, cutoff: Duration) -> Bool { @has_tried_pair(cutoff, 0) }

// Whether every item that was pinned still is.
spec fn Tenant.keeps_pins_of(self, before: Tenant<Id>) -> Bool {
  every id: Id {
    if before.get(id) is some(was) and was.pinned_since is not none {
      @get(id) is some(item) and item.pinned_since is not none
    }
  }
}

// Whether every item is still here, with the same last use or a later one.
spec fn Tenant.keeps_uses_of(self, before: Tenant<Id>) -> Bool {
  every id: Id {
    if before.get(id) is some(was) { @get(id) is some(item) and item.last_used >= was.last_used }
  }
}

// Whether a use of this item added one recall to each pair that would have moved it, and none to
// the rest. Those have a floor that covered it, and a cutoff that it reached by the time it was
// used, and by the time of any pin.
spec fn counted_use(before: Tuner, after: Tuner, item: Item, at: Moment) -> Bool {
  after.policy == before.policy and every level, floor in before.policy.floors {
    every position, cutoff in before.policy.cutoffs {
      had_moved = item.is_covered_by(floor)
        and at - item.last_used >= cutoff
        and if item.pinned_since is some(pinned) { pinned - item.last_used >= cutoff }
      after.counted(level, position) == before.counted(level, position) + Int(had_moved)
    }
  }
}
