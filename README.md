# coldcutoff
Memory pages, files and database rows can move to slower, cheaper storage once they go unused, but fetching one back is costly. That fetch is a *recall*. This package chooses the *cutoff*, which is how long an item has to sit idle before it moves, so as to save as much space as your limit on recalls allows. It can also choose a *floor*, which is how large an item has to be to move.

You report what happens to your items, and the package proposes which to move. It reads no clock and touches no storage.

## The routine
Add this folder to your program with `stet add DIR storage/coldcutoff`. Keep one `Tenant` for each of your tenants, and give it a `Policy` with the cutoffs to choose from and your limit. Then repeat four steps.

1. **Report** each item that's added, used or recalled.
2. **Close** a *period* at a steady interval, such as daily. Your limit is for one period, and each close chooses the cutoff for the next.
3. **Plan,** to get the items to move and the space that each cutoff would save.
4. **Move** those items, and report each move. An item is proposed again until you do.

```stet
import storage/coldcutoff { Policy, Tenant }

fn main() {
  policy = Policy { cutoffs: [1h, 6h, 24h], recall_limit: 0, warm_up: 1 }
  var tenant = Tenant<Text>.new(policy)

  // Report. With a cutoff of an hour, this access would have been a recall.
  start = Clock.now()
  tenant.add("backup.tar", 9000, start)
  tenant.add("notes.txt", 40, start)
  tenant.record_access("notes.txt", start + 4h)

  // Close. The backup is past six hours for all of the second period, and nobody needs it.
  tenant.close_period(start + 7h)
  tenant.close_period(start + 8h)

  // Plan.
  plan = tenant.plan(start + 8h)
  for other in plan.alternatives {
    mark = if plan.cutoff == other.cutoff { ", chosen" } else { "" }
    Console.print("{other.cutoff / 1h}h saves {other.saved_bytes}{mark}")
  }

  // Move.
  for name in plan.moves {
    Console.print("moving {name}")
    tenant.record_move(name)
  }

  Console.print("fast {tenant.fast_bytes}, slow {tenant.slow_bytes}")
}
```
```
1h saves 9040
6h saves 9000, chosen
24h saves 0
moving backup.tar
fast 40, slow 9000
```
For a longer example, `stet run demo/main.stet` runs two tenants for a month.

| Call | What it does |
|-|-|
| `add(id, bytes, last_used)`, `resize(id, bytes)`, `remove(id)` | These report items and their sizes. A new item is in fast storage. |
| `record_access(id, at)` | This reports a use. The item stays where it is. |
| `record_move(id)`, `record_recall(id, at)` | These report that an item went to slow storage, or was fetched back. |
| `pin(id, at)`, `unpin(id)` | These keep an item from being proposed, and release it. |
| `close_period(at)` | This ends a period and begins the next. It returns the recalls that you reported, and those that each cutoff would have caused. |
| `plan(now)` | This returns the items to move, and the savings and recalls of each alternative. |
| `should_move(id, now)` | This checks one item again, in case it was used or pinned after you made the plan. |
| `plan_to_free(amount, now)` | This returns just enough items to free that many bytes. |
| `set_recall_limit(limit)` | This changes the limit, and keeps the history. |
| `cutoff()`, `floor()`, `policy()`, `recent_periods()`, `open_period_recalls()`, `get(id)`, `item_count()`, `fast_bytes`, `slow_bytes`, `total_bytes()` | These read the tenant's state. |

An id can be of any type that can key a Map, can be copied and owns its data. Integers, `Text`, `List<u8>` and UUIDs work, and so do tuples, records and variants of them. `Str` and `[u8]` don't, since they borrow, and nor do floats or `Path`.

A report that can't be right, such as the recall of a fast item, fails with a `Refusal`.

To keep a tenant across a restart, save `bytes.encode(tenant)`, and read it back with `bytes.try_decode<Tenant<Text>>(saved)`.

## How the cutoff is chosen
A close chooses a cutoff and a floor together, as a *pair*. Unless you give more floors, the only one is 0, and a pair is just a cutoff.

| Policy field | Default | Meaning |
|-|-|-|
| `cutoffs` | | The cutoffs to choose from have to be positive and rising. `Cutoffs.of(list)` checks a list from outside. |
| `floors` | `[0]` | The floors, in bytes, have to be rising and not negative. `Floors.of(list)` checks those. |
| `recall_limit` | | One period may have this many recalls. |
| `window` | 30 | This many periods count as recent. |
| `percentile` | 100 | A pair has to have kept the limit in this percentage of them. |
| `warm_up` | 7 | There's no cutoff until this many periods have closed. |

**Each use counts as a recall against every pair that would have moved its item.** Those are the pairs whose cutoff the item had reached, and whose floor covered it. A floor *covers* an item that has at least that many bytes or is already slow, since raising the floor brings nothing back.

**A pair has to be tried before it can be chosen,** since one that no item has reached yet shows no recalls. A period *tries* a pair if, at the close that began it, an unpinned item that the floor covers had already been idle for the cutoff. The pair counts as tried for good from that period's close, even in the warm-up. A tenant's first period tries nothing, and nor does one that ends earlier than it began. To have savings start sooner, give `add` an old item's real last use.

**A close chooses the allowed pair that saves the most** at that time, even if that's nothing. A tie goes to the shorter cutoff, and then the lower floor. If none is allowed, there's no pair, and nothing is proposed. A pair is *allowed* if all of these hold:
- The warm-up is over, and the pair has been tried.
- It would have kept the limit in the latest period, and in enough recent ones.
- If your reported recalls have just broken the limit, there's a pair in force, and this one has no shorter a cutoff and no lower a floor.

**Nothing is proposed while the recalls that you've reported since the latest close are over your limit.** During this *pause*, the pair in force and a plan's alternatives stay as they are. The pause ends with its period, and changing the limit starts or ends one at once.

## Leaving small items alone
A tiny item uses up as much of the recall limit as a huge one. Give the policy some floors, and it can leave small items in fast storage so that large ones move sooner. The floors are fixed for a tenant's life.

```stet
import storage/coldcutoff { Policy, Tenant }

fn main() {
  policy = Policy { cutoffs: [1h, 6h], floors: [0, 100], recall_limit: 0, warm_up: 1 }
  var tenant = Tenant<Text>.new(policy)

  start = Clock.now()
  tenant.add("video.mp4", 1000, start - 2h)
  tenant.add("old.log", 50, start - 10h)
  tenant.add("icon.png", 10, start - 2h)
  tenant.close_period(start)
  tenant.record_access("icon.png", start + 30m)  // A recall under 1h, unless there's a floor.
  period = tenant.close_period(start + 1h)
  Console.print("recalls {period.recalls_by_pair()}")

  plan = tenant.plan(start + 1h)
  for other in plan.alternatives {
    mark = if plan.cutoff == other.cutoff and plan.floor() == other.floor { ", chosen" } else { "" }
    Console.print("{other.cutoff / 1h}h from {other.floor} bytes saves {other.saved_bytes}{mark}")
  }

  for name in plan.moves { Console.print("move {name}") }
}
```
```
recalls [1, 0, 0, 0]
1h from 0 bytes saves 1050
6h from 0 bytes saves 50
1h from 100 bytes saves 1000, chosen
6h from 100 bytes saves 0
move video.mp4
```
A plan's `alternatives` and a period's `recalls_by_pair()` list the lowest floor first, and within a floor, the shortest cutoff. A period's `recalls_by_cutoff` is for the lowest floor.

## Freeing just the space that you need
When fast storage is nearly full, ask `plan_to_free` for an amount of bytes, from 0 to 2^63 - 1.

```stet
import storage/coldcutoff { Policy, Tenant }

fn main() {
  var tenant = Tenant<Text>.new(Policy { cutoffs: [1h, 6h], recall_limit: 0, warm_up: 1 })

  start = Clock.now()
  tenant.add("video.mp4", 500, start - 8h)
  tenant.add("old.log", 300, start - 10h)
  tenant.close_period(start)
  tenant.close_period(start + 1h)
  tenant.add("draft.txt", 900, start + 1h)  // This hasn't reached the cutoff.

  for amount in [100, 1000] {
    plan = tenant.plan_to_free(amount, start + 1h)
    Console.print("{plan.moves.join(", ")}: frees {plan.freed_bytes}, {plan.shortfall} short")
  }
}
```
```
old.log: frees 300, 0 short
old.log, video.mp4: frees 800, 200 short
```
It takes the longest idle items first, and the larger of two with the same last use, and leaves out items of 0 bytes. It stops as soon as their sizes reach the amount, and doesn't look for a closer fit. If it runs out of items first, you still get them, and `shortfall` has the bytes that are missing. Asking changes nothing, so report each move as usual.

## Pitfalls
**Retry only the latest close, and only with its original time.** A close with exactly that time is a *repeat*. It changes nothing and returns the same period again, and what you've reported since stays in the open period. Any other time closes another period, which uses up the warm-up and the window and can shorten the cutoff.

**Check the times that you give.** A use that's dated far ahead hides that item's uses until then. Closes that are dated far ahead make every item look old, which can mark pairs as tried for good.

**Report each item's uses in order.** An access that arrives after a later one counts against no pair, which can get too short a cutoff chosen.

**Report a write's access before its resize,** since a use goes by the size just before its report. If you empty a file and report that first, the access counts against no floor above 0, and the file can be moved and recalled again and again.

**Make the window and the warm-up cover your longest cycle.** The defaults don't cover a monthly report. With daily closes, they forget it a day too soon in a 31-day month, so its items move and are all recalled. Use `window: 31, warm_up: 32` for that, and follow these steps for any cycle:
- Set `window` to the longest gap between two reads, in periods, rounded up. Leave `percentile` at 100, or the read can be let off as an outlier.
- Set `warm_up` to one more than that, if the items are read in the tenant's first period or you give `add` their real last use. Otherwise use twice the window, which is 62 for a monthly report.
- Have a cutoff that's longer than the longest gap, such as 45 days, or nothing will move. Have none that only some gaps reach: 30 days looks safe after February.

**Many new items can move too soon.** One old item is enough to try a cutoff for thousands of new ones, and a bulk load meets the cutoff that's already in force. Their recalls go on after the cutoff has grown.

**Floors can greatly raise the bytes that are fetched back,** since the limit counts recalls whatever their sizes. In one simulation of 8,000 files, floors took the share of slow bytes from 38% to 66%, and the bytes fetched back on a median day from 88 MB to about 1 GB.

**Check the `shortfall` of a request to free space.** It only takes items that `plan` would propose, however much you ask for. With no pair in force, or during a pause, the whole amount is short.

**Saved data has no checksum,** so add one if your storage may damage it. A changed last use can read back unnoticed, and get a busy item proposed.

## Speed
Only `plan`, `plan_to_free` and `close_period` look at every item. Ten million items with Int ids and 255 cutoffs took 700 MB, 0.2 µs for an access, 0.03 s for a close and 0.3 s for a plan. With 16 floors a close took 0.2 s. With all ten million cold, `plan_to_free` took under a second, or up to 1.5 s with file names as ids.

Both a close and a plan also read the window, however few items there are. With 255 cutoffs, 16 floors and a full window of 2,016, one plan for ten items took about 0.1 s. Replaying all 2,016 closes took under half a second, or up to 3 s if each floor needed a cutoff of its own.

## What's proved
These are proved of the calls that you make on a `Tenant`, with Int ids, Text ids or both. The proofs go by the times that you give, and suppose that memory doesn't run out. A pair is chosen from past periods, so nothing proves that the next period will keep the limit.

**What's proposed**
- Nothing is proposed during a pause, or with no pair in force.
- At any other time, a plan proposes exactly the fast, unpinned items that have been idle for the cutoff and are no smaller than the floor, once each. That holds whatever order the accesses were reported in.
- A plan lists the pairs in order, and shows each one's exact savings and bytes to move, whether it has been tried, and its recalls in the latest period and the worst recent one.
- `plan_to_free` takes only items that `plan` would propose, once each, in the order above. It skips none but those of 0 bytes, and stops as soon as it reaches the amount. Its `freed_bytes` and `shortfall` are exact. If you report its moves straight away, none is refused, and the fast bytes fall by just `freed_bytes`.

**What's chosen**
- Uses are counted, pairs are tried and the best allowed pair is chosen exactly as described above. A use of a pinned item only counts against the cutoffs that it reached before its pin.
- A repeat changes nothing and returns the same period. Any other close returns exactly what was counted, and adds just that period to `recent_periods()`.
- Only a close changes the pair. The pair is one of the policy's and has been tried, and there's none during the warm-up. So a new tenant whose items are all new can't choose a cutoff until more than that long has passed.
- If a period's reported recalls break the limit, its close never shortens the cutoff or lowers the floor, or sets them if there were none. A later close may.
- If the pair in force would have broken the limit in a period, that period's close gives it up for a longer cutoff, a higher floor or none.

**What a tenant keeps**
- Fast and slow bytes are each exact, and add up to the tenant's total.
- A pin lasts until its item is unpinned or removed, and no call turns back an item's last use.
- A valid report is accepted, and changes no other item. A refused one gives the right reason, and changes nothing. Only `set_recall_limit` changes the policy.
- A tenant that this version saves reads back the same.

**Panics**
- Reporting an access or a recall, or closing a period, can only panic when it adds to a count of uses, recalls or periods.
- The other reports and both kinds of plan never panic, if their sizes and amounts aren't negative.

### Only tested
- A tenant that an earlier version saved reads back, with the right cutoffs counted as tried. Its latest close can be repeated, if that had a time.
- A program with no floors gets the answers that it did before there were floors, apart from repeats and pauses.
- A count can reach 2^63 - 1 before it panics.
- Closes stay quick with a long window, whichever periods are busy.
- The settings above for a monthly report and for other cycles keep the limit.
- The defaults, the ranges of a policy's fields, the text of each refusal, the examples' results and the demo are right.
- The whole package agrees with a slow model that runs a separate storage under every cutoff, with up to four floors and windows of up to 120 periods.

### Checked at run time
- A negative size or amount, or an invalid policy, panics.
- `bytes.try_decode` returns none if a tenant's bytes don't add up, or if its pair isn't one of its policy's, hasn't been tried or comes during the warm-up. It does the same if the history has a negative count, or more recalls for a longer cutoff or a higher floor.

## Upgrading from an earlier version
Your saved tenants read back, but an earlier version may not be able to read what this one saves.

- **If your program ran `stet accept` on the first version,** it stops with `old-bytes`, and says that some saved `Tuner` values may not be readable. Run the command in that message that ends with `Tuner:same`, and not the one that ends with `:lost`. Then commit saved/. Your data reads back whole. For a program in src/main.stet, the command is:
  ```
  stet accept src/main.stet from_deps/storage_coldcutoff/core/tuner.Tuner:same
  ```
- **A tenant that was saved before `close_period` took a time** keeps its cutoff. That one and the shorter ones count as tried, even if no item ever reached them.
- **A tenant that was saved before there were floors** has just the floor 0.
- **Floors added a field** to `Policy`, `Period`, `Plan` and `Alternative`. You can still build and compare those without it, but a pattern that listed all their fields has to end with `..`.
