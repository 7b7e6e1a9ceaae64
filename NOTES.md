# Notes

## Open questions about the spec
- **What does the recall limit count?** We take it to be a number of recalls for one tenant in one period, whatever the items' sizes. The caller decides how long a period is, by closing it.
- **What is "every possible cutoff"?** We take it to be a list that the caller gives, of any length. Those are also the edges of the histograms' buckets, so no count is an estimate.
- **How cautious is "cautious"?** By default, the cutoff has to have kept the limit in every recent period. The caller can ask for a smaller share of them, but the latest period always counts.
- **Is an access to a slow item a recall?** Not by itself, since some storage can be read in place. The spec lists accesses and recalls apart, so an item is slow until its recall is reported.

## Rules that must always hold
1. An item that I've pinned is never proposed.
2. An item that I've used more recently than the cutoff is never proposed.
3. A period that breaks my recall limit never shortens the cutoff.
4. My fast and slow bytes always add up to the exact total of my items.
5. The cutoff saves as much space as my limit allows: it would have kept the limit in recent periods, and no shorter one that's allowed would have.
6. The recalls and the space that I'm shown for each cutoff are exact.
7. A report that's refused changes nothing.
