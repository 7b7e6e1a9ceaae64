// Compares the package with a slow model that has no histograms. For each cutoff, the model runs a
// storage of its own, moves items there as time passes, and counts the recalls that follow.
// Each counts for the floors that covered its item.

import bytes { encode }
import coldcutoff { Alternative, Policy, Tenant }
import random
import ./times { hour }

// The model's times are in hours.
const cutoffs = [1, 2, 5, 9]

// Floors and most items have one of these sizes, so that an item is often at a floor or beside one,
// and savings often tie.
const sizes = [0, 1, 49, 50, 51, 99, 100, 101, 950]

data Pair { cutoff: Int, floor: Int }

data Entry {
  id: Int,
  bytes: Int,
  last_used: Int,
  is_pinned: Bool = false,
  is_slow: Bool = false,
  // The cutoffs under which the item would be in slow storage now.
  slow_under: List<Int> = [],
}

data Model {
  policy: Policy,
  now: Int = 0,
  entries: List<Entry> = [],
  pair: Pair? = none,
  real_recalls: Int = 0,
  // A period lists a pair once for each recall that it would have caused.
  open_period: List<Pair> = [],
  closed_periods: List<List<Pair>> = [],
  // When the open period began, and the items as they stood then.
  began: Int? = none,
  entries_at_beginning: List<Entry> = [],
  tried: List<Pair> = [],
}

fn Entry.is_cold(self, cutoff: Int, now: Int) -> Bool {
  not @is_pinned and now - @last_used >= cutoff
}

fn Entry.is_covered(self, floor: Int) -> Bool { @bytes >= floor or @is_slow }

fn Entry.is_saved_by(self, pair: Pair, now: Int) -> Bool {
  @is_cold(pair.cutoff, now) and @is_covered(pair.floor)
}

fn Model.pairs(self) -> List<Pair> {
  @policy.floors.flat_map(floor => cutoffs.map(cutoff => Pair { cutoff, floor }))
}

fn Model.savings(self, pair: Pair, now: Int) -> Int {
  @entries.filter(entry => entry.is_saved_by(pair, now)).sum(entry => entry.bytes)
}

fn Model.move_under_each_cutoff(edit self) {
  for edit entry in @entries {
    for cutoff in cutoffs {
      if entry.is_cold(cutoff, @now) { entry.slow_under.push_unique(cutoff) }
    }
  }
}

fn Model.use_entry(edit self, position: Int, at: Int) {
  pairs = @pairs()
  edit entry = @entries[position]
  @open_period.extend(
    pairs.filter(pair => entry.slow_under.has(pair.cutoff) and entry.is_covered(pair.floor))
  )
  entry.slow_under = []
  entry.last_used = at
}

fn Model.recent_recalls(self, pair: Pair) -> List<Int> {
  @closed_periods.last_items(@policy.window).map(period => period.count(hit => hit == pair))
}

fn Model.close_period(edit self, at: Int) {
  if @began == at { return }
  if @began is some(began) and at > began {
    for pair in @pairs() {
      if @entries_at_beginning.any(entry => entry.is_saved_by(pair, began)) {
        @tried.push_unique(pair)
      }
    }
  }

  @began = at
  @entries_at_beginning = @entries

  @closed_periods.push(replace(edit @open_period, []))
  limit = @policy.recall_limit
  var choices = @tried.filter(pair => {
    recalls = @recent_recalls(pair)
    rank = (recalls.size * @policy.percentile).ceil_div(100)
    recalls.sorted()[rank - 1] <= limit and recalls[recalls.size - 1] <= limit
  })

  if @closed_periods.size < @policy.warm_up { choices.clear() }
  if @real_recalls > limit {
    choices.retain(
      choice => @pair is some(held) and choice.cutoff >= held.cutoff and choice.floor >= held.floor
    )
  }

  @pair = choices.min_by(pair => (-@savings(pair, at), pair.cutoff, pair.floor))
  @real_recalls = 0
}

fn Model.alternative(self, pair: Pair) -> Alternative {
  cold = @entries.filter(entry => entry.is_saved_by(pair, @now))
  recalls = @recent_recalls(pair)
  Alternative {
    cutoff: pair.cutoff * 1h,
    floor: pair.floor,
    is_tried: @tried.has(pair),
    saved_bytes: cold.sum(entry => entry.bytes),
    bytes_to_move: cold.filter(entry => not entry.is_slow).sum(entry => entry.bytes),
    latest_recalls: recalls.last(),
    worst_recalls: recalls.max(),
  }
}

fn Model.due_entries(self) -> List<Entry> {
  if @real_recalls > @policy.recall_limit { return [] }
  pair = @pair else return []
  @entries.filter(entry => not entry.is_slow and entry.is_saved_by(pair, @now))
}

// Picks the entries that free this amount, one at a time.
fn Model.entries_to_free(self, amount: Int) -> List<Entry> {
  var left = @due_entries().filter(entry => entry.bytes > 0)
  var taken = List<Entry>()
  while taken.sum(entry => entry.bytes) < amount {
    next = left.find_max_by(entry => (@now - entry.last_used, entry.bytes)) else break
    taken.push(left.remove(next))
  }

  taken
}

fn random_floors(edit rng: random.Rng) -> List<Int> {
  var shuffled = copy sizes[..]
  rng.shuffle(edit shuffled)
  shuffled.first_items(rng.between(1, 4)).sorted()
}

// Makes one random report about an item, to both.
fn report(edit tenant: Tenant<Int>, edit model: Model, edit rng: random.Rng) {
  id = rng.below(6)
  bytes = if rng.below(4) == 0 { rng.below(1000) } else { sizes[rng.below(sizes.size)] }
  now = model.now
  position = model.entries.find_where(entry => entry.id == id) else {
    last_used = now - rng.below(4)
    tenant.add(id, bytes, hour(last_used))
    model.entries.push(Entry { id, bytes, last_used })
    return
  }

  edit entry = model.entries[position]
  match rng.below(16) {
    0 => {
      tenant.remove(id)
      _ = model.entries.remove(position)
    }
    1 => {
      tenant.resize(id, bytes)
      entry.bytes = bytes
    }
    2 => {
      tenant.pin(id, hour(now))
      entry.is_pinned = true
    }
    3..=4 => {
      tenant.unpin(id)
      entry.is_pinned = false
    }
    5 => tenant.record_access(id, hour(entry.last_used - 3))  // A late report changes nothing.
    6..=8 if not entry.is_slow => {
      tenant.record_move(id)
      entry.is_slow = true
    }
    6..=13 if entry.is_slow => {
      tenant.record_recall(id, hour(now))
      model.real_recalls += 1
      model.use_entry(position, now)
      model.entries[position].is_slow = false
    }
    else => {
      tenant.record_access(id, hour(now))
      model.use_entry(position, now)
    }
  }
}

fn expect_agreement(tenant: Tenant<Int>, model: Model) {
  fast = model.entries.filter(entry => not entry.is_slow)
  expect tenant.fast_bytes == fast.sum(entry => entry.bytes)
  expect tenant.fast_bytes + tenant.slow_bytes == model.entries.sum(entry => entry.bytes)
  expect tenant.item_count() == model.entries.size and tenant.policy() == model.policy
  expect tenant.open_period_recalls() == model.real_recalls
  for position, cutoff in cutoffs {
    expect tenant.recent_periods().map(period => period.recalls_by_cutoff[position])
      == model.recent_recalls(Pair { cutoff, floor: model.policy.floors[0] })
  }

  by_pair = tenant.recent_periods().map(period => period.recalls_by_pair())
  for position, pair in model.pairs() {
    expect by_pair.map(recalls => recalls[position]) == model.recent_recalls(pair)
  }

  plan = tenant.plan(hour(model.now))
  due = model.due_entries().map(entry => entry.id)
  expect plan.cutoff == model.pair.map(pair => pair.cutoff * 1h)
  expect plan.floor() == model.pair?.floor and tenant.floor() == plan.floor()
  expect plan.moves.sorted() == due.sorted()
  expect model.entries.all(
    entry => tenant.should_move(entry.id, hour(model.now)) == due.has(entry.id)
  )
  expect plan.alternatives == model.pairs().map(pair => model.alternative(pair))
}

fn expect_same_freeing(tenant: Tenant<Int>, model: Model, amount: Int) {
  plan = tenant.plan_to_free(amount, hour(model.now))
  taken = model.entries_to_free(amount)
  expect plan.freed_bytes == taken.sum(entry => entry.bytes)
  expect plan.shortfall == if plan.freed_bytes < amount { amount - plan.freed_bytes } else { 0 }

  // Items with the same last use and size may come in either order.
  expect plan.moves.size == taken.size and Set.of(plan.moves).size == taken.size
  for i, id in plan.moves {
    expect tenant.get(id)?.last_used == hour(taken[i].last_used)
    expect tenant.get(id)?.bytes == taken[i].bytes and tenant.should_move(id, hour(model.now))
  }
}

fn expect_repeat(edit tenant: Tenant<Int>, at: Int) {
  saved = encode(tenant)
  period = tenant.close_period(hour(at))
  expect encode(tenant) == saved and tenant.recent_periods().last() == period
}

test "a tenant agrees with a storage that's run under every cutoff" (seed: u32) {
  var rng = random.new(seed)
  policy = Policy {
    cutoffs: cutoffs.map(hours => hours * 1h),
    floors: if each(false, true) { random_floors(edit rng) } else { [0] },
    recall_limit: rng.below(4),
    window: rng.between(1, 6),
    percentile: rng.between(1, 100),
    warm_up: rng.between(1, 4),
  }

  var tenant = Tenant<Int>.new(policy), model = Model { policy }
  for _ in 0..300 {
    match rng.below(60) {
      0 => {
        model.policy.recall_limit = rng.below(4)
        tenant.set_recall_limit(model.policy.recall_limit)
      }
      1..=4 => {
        // Some closes come from a clock that's behind or ahead.
        at = model.now + if rng.below(4) == 0 { rng.between(-6, 6) } else { 0 }
        tenant.close_period(hour(at))
        model.close_period(at)
      }
      5..=20 => model.now += rng.between(1, 3)
      21..=22 => if model.began is some(latest) { expect_repeat(edit tenant, latest) }
      else => report(edit tenant, edit model, edit rng)
    }

    model.move_under_each_cutoff()
    expect_agreement(tenant, model)
    for amount in [sizes[rng.below(sizes.size)], rng.below(2000), Int.max_value()] {
      expect_same_freeing(tenant, model, amount)
    }
  }
}

test "it still agrees over a long window, through busy and quiet stretches" (seed: u32) {
  var rng = random.new(seed)
  policy = Policy {
    cutoffs: cutoffs.map(hours => hours * 1h),
    floors: if each(false, true) { random_floors(edit rng) } else { [0] },
    recall_limit: rng.below(4),
    window: rng.between(7, 120),
    percentile: rng.between(80, 100),
    warm_up: rng.between(1, 120),
  }

  var tenant = Tenant<Int>.new(policy), model = Model { policy }, reports_per_period = 0
  for _ in 0..160 {
    if rng.below(10) == 0 { reports_per_period = rng.below(3) * 4 }
    for _ in 0..reports_per_period {
      report(edit tenant, edit model, edit rng)
      model.move_under_each_cutoff()
    }

    model.now += rng.between(1, 3)
    model.move_under_each_cutoff()
    tenant.close_period(hour(model.now))
    model.close_period(model.now)
    expect_agreement(tenant, model)
  }
}
