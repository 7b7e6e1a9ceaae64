# Reviews

## 2027-01-08, at 051c257
**No bug found.**

### What I tried
All of it was through callers that aren't committed.
- A million random calls on 4,000 tenants, against a separate model of the written rules. They had many ties, odd text as ids, totals up to 2^63 - 1, late reports, times at both ends of the clock, changes of limit and restarts. Every answer agreed.
- 2,500 tenants saved by five earlier commits, from the first version on. Each read back with the same items, history, cutoff and moves. Tenants with optional, tuple, record, byte-list and u64 ids read back too. A save that was cut short, doubled or read with the wrong id type was refused.
- `plan_to_free` on ten million cold items, in seven patterns of ages, sizes and ids: at most 0.7 s for 0, 1 or 2^63 - 1 bytes. Saving them took 0.1 s, and reading them back 2.1 s.
- Policies of up to a million pairs, and windows of up to 10,080 periods.
- README.md's three examples, which print what they show, and the demo.

### Gaps for the owner to decide
None breaks a written rule, but each could hurt a user. Unless it says otherwise, times are in hours, the cutoffs are 1 and 6, the limit is 0 and the warm-up is 1.

Still open:
1. **A request to free space can fall short, or free nothing, while unpinned items are fast.** This is the question in NOTES.md. With 100 cold bytes and 900 that were used 59 minutes ago, asking for 1,000 is 900 short. And one use of an item that had been idle for 11 hours left no pair for the next 30 closes. A request in that time is wholly short, however old the items are, so it's no help if storage fills then. The ticket asks for that second part.
2. **Closes get slow when a long window holds a busy period.** With 255 cutoffs, 16 floors, ten items and a window of 2,016, running 2,016 closes took 0.05 s if the first period kept the limit, and 79 s if no pair would have kept it. That's 40 ms a close, so it only matters to someone who replays a long history. README.md's timings don't mention the window.

Accepted in earlier tickets, and still so:

3. **A use that's dated far ahead, or arrives late, hides recalls.** After one access dated 100,000, an item that was used every 3 hours got the cutoff 1 chosen. Uses at 3, 6, 9 and 12 count [4, 0] recalls, but [1, 1] in reverse order.
4. **Two closes that are dated far ahead try a cutoff for good.** Closes at 100,000, 100,001 and then 2 chose a cutoff of 720 for an item that was 2 hours old.
5. **One old item tries a cutoff for all, even if it has 0 bytes.** It got the cutoff 1 chosen, and 1,000 new items were then proposed an hour after they were added.
6. **Saved data has no checksum.** Of 1,632 single-bit flips, 277 read back, and one had a request to free space take an item that had just been used.
7. **The limit ignores sizes.** With floors of 0 and 100 and a limit of 1, two uses of 1-byte items ruled out the pair (1, 0). The pair (1, 100) moved 1 GB, and fetching that back kept the limit.
