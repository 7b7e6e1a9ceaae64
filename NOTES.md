# Notes

## Open questions about the spec
None.

## Rules that must always hold
1. An item is never proposed if I've pinned it, if I've used it more recently than the cutoff, or if it's smaller than the floor in force. That holds even if a request to free space then falls short.
2. Nothing is proposed while the open period's reported recalls are over my limit.
3. A period that breaks my recall limit never shortens the cutoff and never lowers the floor.
4. My fast and slow bytes always add up to the exact total of my items.
5. The pair in force is one of my policy's and has been tried, and there's none during the warm-up, even if my tenant was read from damaged data. At the close that chose it, it would have kept my limit as my policy asks, and no other allowed pair had larger savings.
6. The recalls and the space that I'm shown for each pair are exact. For the recalls, each item's uses have to arrive in order.
7. When I ask to free space, the items come longest idle first, each once, and without the last of them the amount wouldn't be reached. The bytes to be freed are exactly the sum of their sizes, and the shortfall is exact.
8. A refused report changes nothing, and nor does a request to free space, or a repeat of my latest close, whatever I've reported since.
9. A tenant that I've saved, in this version or an earlier one, reads back with nothing lost.

## Other rules
- A policy can have any number of cutoffs and floors, so long as it has one of each.
- A tenant's total can't be more than 2^63 - 1 bytes.
- An item that has been idle for exactly the cutoff has reached it.
- The move of any fast item can be reported, even a pinned one or one that wasn't proposed.
- An access to a slow item isn't a reported recall by itself.
- A recall is also a use. If its access is reported too, with the same time, the two count once. A resize isn't a use.
- An access that's dated before the item's last use is accepted, and changes nothing. So an item whose use is dated in the future isn't proposed until a cutoff after that date.
- A use of an item that no floor covers is still its last use.
- Pins don't nest, and don't reset an item's idle age or bring it back from slow storage.
- A pair's savings leave out pinned items, and include cold items that have already moved, however small.
- A new recall limit only changes the pair when the open period closes, and the whole window is then judged by it. A repeat returns its period as it was, even if the limit has changed since.
- The next period begins at the time of its close, even if that's earlier than the close before.
- If a tenant was saved before closes had a time, its open period tries nothing, and its next close is never a repeat. If it had no cutoff, none counts as tried.
