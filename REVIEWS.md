# Reviews
These describe the commits that they name. Since then, the owner has accepted gap 1, gaps 2, 9 and 11 have been fixed, and README.md explains 8 and 10. Gaps 12 and 13 are still open.

## 2027-01-08, at 051c257
**No bug found.**

### What I tried
All of it was through callers that aren't committed.
- A million random calls on 4,000 tenants, against a separate model of the written rules. They had many ties, odd text as ids, totals up to 2^63 - 1, late reports, times at both ends of the clock, changes of limit and restarts. Every answer agreed.
- 2,500 tenants saved by five earlier commits, from the first version on. Each read back with the same items, history, cutoff and moves. Tenants with optional, tuple, record, byte-list and u64 ids read back too. A save that was cut short, doubled or read with the wrong id type was refused.
- `plan_to_free` on ten million cold items, in seven patterns of ages, sizes and ids: at most 0.7 s for 0, 1 or 2^63 - 1 bytes. Saving them took 0.1 s, and reading them back 2.1 s.
- Policies of up to a million pairs, and windows of up to 10,080 periods.
- README.md's three examples, which print what they show, and the demo.

### Gaps for the owner to decide
None breaks a written rule, but each could hurt a user. Unless it says otherwise, times are in hours, the cutoffs are 1 and 6, the limit is 0 and the warm-up is 1.

Still open:
1. **A request to free space can fall short, or free nothing, while unpinned items are fast.** This is the question in NOTES.md. With 100 cold bytes and 900 that were used 59 minutes ago, asking for 1,000 is 900 short. And one use of an item that had been idle for 11 hours left no pair for the next 30 closes. A request in that time is wholly short, however old the items are, so it's no help if storage fills then. The ticket asks for that second part.
2. **Closes get slow when a long window holds a busy period.** With 255 cutoffs, 16 floors, ten items and a window of 2,016, running 2,016 closes took 0.05 s if the first period kept the limit, and 79 s if no pair would have kept it. That's 40 ms a close, so it only matters to someone who replays a long history. README.md's timings don't mention the window.

Accepted in earlier tickets, and still so:

3. **A use that's dated far ahead, or arrives late, hides recalls.** After one access dated 100,000, an item that was used every 3 hours got the cutoff 1 chosen. Uses at 3, 6, 9 and 12 count [4, 0] recalls, but [1, 1] in reverse order.
4. **Two closes that are dated far ahead try a cutoff for good.** Closes at 100,000, 100,001 and then 2 chose a cutoff of 720 for an item that was 2 hours old.
5. **One old item tries a cutoff for all, even if it has 0 bytes.** It got the cutoff 1 chosen, and 1,000 new items were then proposed an hour after they were added.
6. **Saved data has no checksum.** Of 1,632 single-bit flips, 277 read back, and one had a request to free space take an item that had just been used.
7. **The limit ignores sizes.** With floors of 0 and 100 and a limit of 1, two uses of 1-byte items ruled out the pair (1, 0). The pair (1, 100) moved 1 GB, and fetching that back kept the limit.

## 2027-01-08, second review, at 85b909e
**No bug found.** I looked where the review above didn't, and its seven gaps still stand.

### What I tried
All of it was through separate programs that got the package by `stet add`, and aren't committed.
- Releasing an importer, proving its copy of the package, calling it from Python with totals of 2^63 - 1, and sharing a tenant among 1,000 tasks.
- Upgrading importers from five earlier commits, each with its own saved/ and a map of tenants on disk. All read back the same, but see gap 12.
- Ten forged saves, such as sizes whose sum wraps around, which were all refused. Of five million saves with up to three bytes changed, added or dropped, 254,824 read back. Each of those could plan, close and be saved again with no panic.
- Ten more id types, including variants, UUIDs and arrays. Policies that were edited into invalid ones at run time, and negative sizes, limits and amounts, all panic as README.md says.
- Up to 1,000 days of carrying out every plan and reporting the recalls, under steady, weekly and monthly loads.
- Speed with four million page addresses as ids, 12 million removals, two million 225-byte paths and 100,000 tenants. No call was slow.

### More gaps for the owner to decide
None breaks a written rule. Each plan is carried out, and unless it says otherwise, times and the policy are as above.

8. **The default window is a day too short for a monthly report.** Close daily, with cutoffs of 1, 7, 14 and 45 days, a limit of 10 and the other defaults. There's one old item, and 1,000 that are read on the first of each month. After every 31-day month, all 1,000 had just moved and were recalled, which was 14 times in two years. A warm-up of 32 left 13 of those, and a window of 31 as well left none. README.md says to cover a monthly report, but not that 30 doesn't.
9. **A repeated close counts as a quiet period.** It uses up the warm-up and the window, so it can shorten the cutoff with no time passing. With daily closes, cutoffs of 1 and 14 days, a limit of 10, and a window and warm-up of 8, a weekly read of 1,000 items never broke the limit. With each close sent twice, it broke it in all 20 weeks. And at a percentile of 50, a broken limit raised the cutoff from 1 to 6, and the same close again put it back to 1. A ticket has such a period close as usual, but README.md doesn't warn against retrying a close.
10. **A file that's emptied and rewritten hides its uses from a floor.** With the floor 100, one old item, and 100 files of 1,000 bytes that are rewritten every 3 hours, 720 hourly periods broke the limit once if the access was reported first. If the resize to 0 came first, they broke it 22 times, since the cutoff kept going back to 1. The rule is the ticket's, but nothing tells a caller to report the access before a resize that shrinks.
11. **Plans go on while the open period is already over the limit.** With the cutoff 1 in force, 1,000 items moved at 2 and were all recalled at 3. With no close since 1, a plan at 4 proposed all 1,000 again. That matters to someone who plans hourly and closes daily.
12. **A program that ran `stet accept` on the first version (c4c7890) doesn't build after upgrading.** Check stops with `old-bytes`, and says that some saved `Tuner` values may not be readable. After the `stet accept … Tuner:same` that it prints, the data read back whole. README.md doesn't mention that step. The four later versions didn't need it.
13. **`Tenant<Str>` doesn't compile,** though a Str keys a Map and README.md allows any such type. Text works.
