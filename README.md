# coldcutoff
Tunes how long items must sit idle before moving to slower storage, and how large they must be, saving as much space as a limit on costly recalls allows. The items can be memory pages, files or rows. You report what happens to them, and the package says which to move. It reads no clock and touches no storage.

## Using it
Add this folder to your program with `stet add DIR storage/coldcutoff`. Keep one `Tenant` for each of your tenants.

```stet
import storage/coldcutoff { Policy, Tenant }

fn main() {
  policy = Policy { cutoffs: [1h, 6h, 24h], recall_limit: 0, warm_up: 1 }
  var tenant = Tenant<Text>.new(policy)

  start = Clock.now()
  tenant.add("backup.tar", 9000, start)
  tenant.add("notes.txt", 40, start)
  tenant.record_access("notes.txt", start + 4h)  // A recall, had the cutoff been an hour.
  tenant.close_period(start + 7h)                // By now, the backup has been idle for six hours.
  tenant.close_period(start + 8h)                // So this period tries that cutoff, and it's chosen.

  plan = tenant.plan(start + 8h)
  for name in plan.moves {
    Console.print("moving {name}")
    tenant.record_move(name)
  }

  for other in plan.alternatives { Console.print("{other.cutoff / 1h}h saves {other.saved_bytes}") }
  Console.print("fast {tenant.fast_bytes}, slow {tenant.slow_bytes}")
}
```
```
moving backup.tar
1h saves 9040
6h saves 9000
24h saves 0
fast 40, slow 9000
```
demo/main.stet runs two tenants for a month. Build it with `stet build demo/main.stet -o tmp/demo`.

| Call | What it does |
|-|-|
| `add(id, bytes, last_used)`, `resize(id, bytes)`, `remove(id)` | Report items and their sizes. For a write, report the access first and then the resize. An id can be of any type that keys a Map. |
| `record_access(id, at)` | Reports a use. The item stays in its tier. |
| `record_move(id)`, `record_recall(id, at)` | Report that an item went to slow storage, or was fetched back. |
| `pin(id, at)`, `unpin(id)` | Keep an item from being proposed, or release it. |
| `close_period(at)` | Ends a period at that time, and begins the next. It chooses the next cutoff and floor, and returns the recalls that each pair of them would have caused. Call it at a steady interval, such as daily. To retry one, see below. |
| `plan(now)` | Returns the items to move, and each pair's savings, its recalls and whether it `is_tried`. |
| `plan_to_free(amount, now)` | Returns just enough items to free that many bytes, longest idle first. |
| `should_move(id, now)` | Checks one item again. Use it if items may be used or pinned while you carry out a plan. |
| `set_recall_limit(limit)` | Changes the limit, and keeps the history. |
| `cutoff()`, `floor()`, `policy()`, `recent_periods()`, `open_period_recalls()`, `get(id)`, `item_count()`, `fast_bytes`, `slow_bytes`, `total_bytes()` | Read the state. |

A report that can't be right, such as the recall of a fast item, fails with a `Refusal`. To keep a tenant across a restart, save `bytes.encode(tenant)`, and read it with `bytes.try_decode<Tenant<Text>>(saved)`. What an earlier version saved reads back too, but that version may not be able to read what this one saves.

**Only the latest close can be retried, and only with its original time.** A close with exactly that time is a *repeat*. It changes nothing and returns that close's period again, and what you've reported since stays in the open period. Any other time, earlier or later, closes another period, which uses up the warm-up and the window and can shorten the cutoff. So keep the time for a retry, and don't read the clock again.

**Nothing is proposed while `open_period_recalls()` is more than your limit.** That's the recalls that you've reported since the latest close. During this *pause*, a plan has no moves, `should_move` says no, and `plan_to_free` is wholly short. The cutoff in force and a plan's alternatives stay as they are. Changing the limit starts or ends a pause at once. Closing the period ends it too, but a repeat doesn't.

## How the cutoff is chosen
Each use goes into a histogram, by how long its item had been idle. It would have been a recall under every cutoff up to that age, supposing that items move as soon as they reach the cutoff. When a period closes, a tenant with no size floors takes the shortest tried cutoff that would have kept the limit in that period and in enough recent ones. If the reported recalls broke the limit, it leaves out those shorter than the cutoff in force. If none is left, there's no cutoff, and nothing is proposed.

A cutoff that no item has reached yet shows no recalls, so it has to be tried first. A period *tries* a cutoff if, at the close that began it, an unpinned item in either tier had already been idle that long. The cutoff counts as tried from that period's close, even in the warm-up, and stays tried for good. A tenant's first period tries nothing, and nor does one that ends earlier than it began. To have savings start sooner, give `add` an old item's real last use.

| Policy field | Default | Meaning |
|-|-|-|
| `cutoffs` | | The cutoffs to choose from, positive and rising. `Cutoffs.of(list)` checks a list from outside. |
| `floors` | `[0]` | The size floors to choose from, in bytes, not negative and rising. `Floors.of(list)` checks a list from outside. |
| `recall_limit` | | The most recalls that one period may have. |
| `window` | 30 | How many periods count as recent. |
| `percentile` | 100 | The percentage of them in which the chosen pair has to have kept the limit. |
| `warm_up` | 7 | How many periods have to close before there's a cutoff. |

A pattern that hasn't been seen yet can still break the limit. So make `window` and `warm_up` cover your longest cycle.

**The defaults don't cover a monthly report.** With daily closes, a window of 30 forgets one report a day before the next in a 31-day month, so its items move and are all recalled. Use `window: 31, warm_up: 32`. For any cycle:
- Set `window` to the longest gap between two reads, in periods, rounded up. Leave `percentile` at 100, or the read can be let off as an outlier.
- Set `warm_up` to one more than that, so that it lasts until a read has shown a whole gap. That's enough if the items are read in the tenant's first period, or you give `add` their real last use. Otherwise use twice the window, which is 62 for a monthly report.
- Have a cutoff that's longer than the longest gap, such as 45 days, or nothing will move. Have none that only some gaps reach: 30 days looks safe after February.

Trying a cutoff can't foresee everything. One old item is enough to try it for thousands of new ones, and a bulk load meets the cutoff that's already in force. Either can move many items too soon, and their recalls go on after the cutoff has grown.

**Closes that are wrongly dated far ahead can mark pairs of a cutoff and a floor as tried for good,** since every item then looks old. Check the time that you give `close_period`.

## Leaving small items alone
A tiny item uses up as much of the recall limit as a huge one. Give the policy some size floors, and it can leave small items in fast storage so that large ones move sooner.

```stet
import storage/coldcutoff { Policy, Tenant }

fn main() {
  policy = Policy { cutoffs: [1h, 6h], floors: [0, 100], recall_limit: 0, warm_up: 1 }
  var tenant = Tenant<Text>.new(policy)

  start = Clock.now()
  tenant.add("video.mp4", 1000, start - 2h)
  tenant.add("old.log", 50, start - 10h)
  tenant.add("icon.png", 10, start - 2h)
  tenant.close_period(start)
  tenant.record_access("icon.png", start + 30m)  // A recall under 1h, unless there's a floor.
  period = tenant.close_period(start + 1h)
  Console.print("recalls {period.recalls_by_pair()}")

  plan = tenant.plan(start + 1h)
  for other in plan.alternatives {
    mark = if plan.cutoff == other.cutoff and plan.floor() == other.floor { ", chosen" } else { "" }
    Console.print("{other.cutoff / 1h}h from {other.floor} bytes saves {other.saved_bytes}{mark}")
  }

  for name in plan.moves { Console.print("move {name}") }
}
```
```
recalls [1, 0, 0, 0]
1h from 0 bytes saves 1050
6h from 0 bytes saves 50
1h from 100 bytes saves 1000, chosen
6h from 100 bytes saves 0
move video.mp4
```
A *pair* is one of your cutoffs with one of your floors. A floor *covers* an item that has at least that many bytes or is already slow, since raising the floor brings nothing back. Only covered items are proposed, or count in a pair's savings.
- A use counts against a pair if it counts against the cutoff, and the floor covered the item just before that report.
- A period tries a pair as it does a cutoff, going by the items that the floor covered when it began.
- A pair is *allowed* once the warm-up is over, if it has been tried and would have kept the limit as above. After a period that broke the limit, its cutoff can't be shorter than the one in force, nor its floor lower.
- A close chooses the allowed pair that saves the most at that time, even if that's nothing. A tie goes to the shorter cutoff, and then the lower floor. If no pair is allowed, there's no cutoff and no floor.

A plan's `alternatives` and a period's `recalls_by_pair()` list the lowest floor first, and within a floor, the shortest cutoff. A period's `recalls_by_cutoff` is for the lowest floor. The floors are fixed for a tenant's life.

**Report a write's access before its resize.** A resize has no time, so a use goes by the size just before its report. If you empty a file and report the resize to 0 first, the access counts against no floor above 0. The file then looks unused, so too short a cutoff is chosen, and it's moved and recalled again and again.

Floors added a field to `Policy`, `Period`, `Plan` and `Alternative`. An earlier program can still build and compare those without it, but a pattern that listed all their fields has to end with `..`.

**The limit still counts recalls whatever their sizes, so floors can greatly raise the bytes that are fetched back.** In one simulation of 8,000 files, floors took the share of slow bytes from 38% to 66%, and the bytes fetched back on a median day from 88 MB to about 1 GB.

## Freeing just the space that you need
When fast storage is nearly full, ask `plan_to_free` for an amount of bytes, from 0 to 2^63 - 1.

```stet
import storage/coldcutoff { Policy, Tenant }

fn main() {
  var tenant = Tenant<Text>.new(Policy { cutoffs: [1h, 6h], recall_limit: 0, warm_up: 1 })

  start = Clock.now()
  tenant.add("video.mp4", 500, start - 8h)
  tenant.add("old.log", 300, start - 10h)
  tenant.close_period(start)
  tenant.close_period(start + 1h)
  tenant.add("draft.txt", 900, start + 1h)  // This hasn't reached the cutoff.

  for amount in [100, 1000] {
    plan = tenant.plan_to_free(amount, start + 1h)
    Console.print("{plan.moves.join(", ")}: frees {plan.freed_bytes}, {plan.shortfall} short")
  }
}
```
```
old.log: frees 300, 0 short
old.log, video.mp4: frees 800, 200 short
```
It returns a `FreeingPlan`, and changes nothing, so report each move as you make it.
- `moves` lists the items longest idle first. Of two with the same last use, the larger comes first. It stops as soon as their sizes add up to the amount or more, and doesn't look for a closer fit. Items of 0 bytes are left out.
- `freed_bytes` is the sum of their sizes.
- `shortfall` is how far that is below the amount, or 0 if it isn't. Falling short is no failure, and you still get the items.

**It only takes items that `plan` would propose, so check `shortfall`.** However much you ask for, it leaves an item that's pinned, was used more recently than the cutoff or is smaller than the floor. While there's no pair in force, or the open period's recalls are over your limit, the whole amount is short.

## Speed
Only `plan`, `plan_to_free` and `close_period` look at every item. Ten million items with Int ids and 255 cutoffs took 700 MB, 0.2 µs for an access, 0.03 s for a close and 0.3 s for a plan. With 16 floors a close took 0.2 s, and the rest were about the same. With all ten million cold, `plan_to_free` took under a second for any amount, or up to 1.5 s with paths as ids.

A close also reads the window. With 255 cutoffs, 16 floors and a window of 2,016, replaying 2,016 closes took under half a second if the busy periods were alike, and up to 3 s if each floor needed a cutoff of its own.

## What's proved
These are proved of the calls that you make on a `Tenant`.

**What's proposed**
- While the open period's reported recalls are over the limit, a plan, `should_move` and `plan_to_free` propose nothing. That lasts until the period is closed or the limit is raised.
- At any other time, a plan proposes exactly the fast, unpinned items that have been idle for the cutoff and are no smaller than the floor, once each. So it never has a pinned item, a small one or a recently used one, whatever order the accesses were reported in. With no pair in force, it proposes nothing.
- A plan lists the pairs in order, and shows each one's exact savings and bytes to move, whether it has been tried, and its recalls in the latest period and the worst recent one.
- `plan_to_free` takes only items that `plan` would propose, once each, and none of 0 bytes. It takes the longest idle first, and the larger of two with the same last use. It skips none, and stops as soon as it reaches the amount.
- The `freed_bytes` and `shortfall` that it returns are exact. If you report its moves straight away, none is refused, and the fast bytes fall by just `freed_bytes`.

**How the cutoff and the floor are chosen**
- Repeating the latest close changes nothing and returns the same period, whatever was reported in between. Any other close closes a period.
- A use counts once against each pair whose floor covered the item and whose cutoff the item had reached, and against no other. If the item is pinned, it has to have reached the cutoff by the time of its pin.
- Closing a period returns exactly those counts and the reported recalls, and adds just that period to `recent_periods()`.
- A period tries exactly the pairs that the rules above say, whatever is reported during it. A new tenant has tried none, and a tried pair stays tried.
- Closing a period sets the allowed pair that saves the most, with ties settled as above, or none if none is allowed. Nothing else changes the pair.
- The pair in force is one of the policy's and has been tried, and there's none during the warm-up. So a new tenant whose items are all new can't choose a cutoff until more than that long has passed.
- If a period's reported recalls break the limit, its close never shortens the cutoff or lowers the floor, or sets them if there were none. A later close may.
- If the pair in force would have broken the limit in a period, that period's close gives it up for a longer cutoff, a higher floor or none.

**What a tenant keeps**
- Fast and slow bytes are each exact, and add up to the tenant's total.
- A pin lasts until its item is unpinned or removed, and no call turns back an item's last use.
- A valid report is accepted, and changes no other item. A refused one gives the right reason, and changes nothing. Only `set_recall_limit` changes the policy.
- A tenant that this version saves reads back the same.

**Panics**
- Adding, resizing, removing, pinning, unpinning, reporting a move and making either kind of plan never panic, if their sizes and amounts aren't negative.
- Reporting an access or a recall, or closing a period, can only panic when it adds to a count of uses, recalls or periods.

### Where the proofs stop
- They go by the times that you give, so check those. A use that's dated far ahead hides that item's uses until then. Closes that are dated far ahead can get a cutoff chosen that no item has really reached.
- An access that arrives after a later one of the same item counts against no cutoff, which can get too short a cutoff chosen. So report each item's uses in order.
- A pair is chosen from past periods. Nothing proves that the next period will keep the limit.
- A tenant that was saved before `close_period` took a time keeps its cutoff. That one and the shorter ones count as tried, even if no item ever reached them.
- Each rule is proved with Int ids, Text ids or both. The code is the same for every type.
- They suppose that memory doesn't run out.

### Only tested
- A tenant that an earlier version saved still reads back, with the right cutoffs counted as tried. Its latest close can be repeated, if that had a time.
- A program with no floors gets the answers that it did before there were floors, apart from repeats and pauses.
- A count can reach 2^63 - 1 before it panics.
- Closes stay quick with a long window, whichever periods are busy.
- The settings for a monthly report and for other cycles.
- The defaults, the ranges of a policy's fields, the text of each refusal, the examples' results and the demo.

The tests also compare the whole package with a model that runs a separate storage under every cutoff, with up to four floors and windows of up to 120 periods.

### Checked at run time
- A negative size or amount, or an invalid policy, panics. So does a count of uses, recalls or periods that passes 2^63 - 1.
- `bytes.try_decode` returns none for a tenant whose bytes don't add up, whose pair isn't one of its policy's, hasn't been tried or comes before the warm-up is over, or whose history has a negative count or more recalls for a longer cutoff or a higher floor. There's no checksum, so other damage can get through, such as a changed last use that gets a busy item proposed. Add one if your storage may damage data.
