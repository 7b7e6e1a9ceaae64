# Notes

## Open questions about the spec
None.

## Rules that must always hold
1. An item is never proposed if I've pinned it, if I've used it more recently than the cutoff, or if it's smaller than the floor in force. That holds even if a request to free space then falls short.
2. Nothing is proposed while the open period's reported recalls are over my limit.
3. A period that breaks my recall limit never shortens the cutoff and never lowers the floor.
4. My fast and slow bytes always add up to the exact total of my items.
5. The pair in force is one of my policy's and has been tried, and there's none during the warm-up, even if my tenant was read from damaged data. At the close that chose it, it would have kept my limit as my policy asks, and no other allowed pair had larger savings.
6. The recalls and the space that I'm shown for each pair are exact. For the recalls, each item's uses have to arrive in order.
7. When I ask to free space, the items come longest idle first, each once, and without the last of them the amount wouldn't be reached. The bytes to be freed are exactly the sum of their sizes, and the shortfall is exact.
8. A refused report changes nothing, and nor does a request to free space, or a repeat of my latest close, whatever I've reported since.
9. A tenant that I've saved, in this version or an earlier one, reads back with nothing lost.

## Other rules
- The limit counts one tenant's recalls in one period, whatever their sizes.
- The possible cutoffs and floors are the caller's lists, of any length.
- By default, a pair has to have kept the limit in every recent period. The caller can ask for a smaller share of them, but the latest always counts.
- An access to a slow item is no recall by itself. The item is slow until its recall is reported.
- Saved data has no checksum. That's left to the caller's storage.
- An item that has been idle for exactly the cutoff is cold. A period with exactly the limit's recalls keeps the limit.
- An item counts as fast, and is proposed again, until its move is reported.
- The move of any fast item can be reported, even a pinned one or one that wasn't proposed.
- A recall is also a use. If its access is reported too, with the same time, the two count once. A resize isn't a use.
- An access that's dated before the item's last use is accepted, and changes nothing. So an item whose use is dated in the future isn't proposed until a cutoff after that date.
- Pins don't nest, and don't reset an item's idle age or bring it back from slow storage.
- A use of a pinned item counts only against the cutoffs that the item reached before it was pinned.
- A pair's savings leave out pinned items, and include cold items that have already moved, however small.
- A use of a fast item that's smaller than every floor counts against no pair, but is still its last use.
- A new recall limit starts or ends a pause at once. It only changes the pair when the open period closes, and the whole window is then judged by it.
- A tenant's total can't be more than 2^63 - 1 bytes. An item can be of 0 bytes.
- A tenant that was saved before closes had a time keeps its cutoff. That one and the shorter ones count as tried, and if it has none, none do. Its open period has no known beginning and tries nothing, and its next close is never a repeat.
- A tenant that was saved before there were floors has just the floor 0.
- A close that isn't a repeat is accepted with any time, and the next period begins then, even if that's earlier than the last close.
- A repeat returns its period as it was, even if the limit has changed since.
- A request to free space takes the larger first of two items with the same last use, and leaves out items of 0 bytes.
- While there's no pair in force, a request to free space proposes nothing, and its whole amount is short.
- The amount to free can be from 0 to 2^63 - 1. A negative one panics, as a negative size does.
